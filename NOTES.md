# Notes

## Open questions
None.

## Rules that must always hold
1. Every string reads back byte for byte, whatever I do to the others, and after any repacking.
2. Comparing and sorting agree with ordinary byte order.
3. A comparison reads a block only when the stored prefixes and lengths can't settle it. Ordering, grouping and matching read none when those settle the whole answer.
4. A block is never freed while one of my strings is in it, and never kept once none is.
5. A block's dead bytes are exactly those that none of my strings uses, and the rest are live, after every call.
6. Repacking takes the most wasteful blocks first, and gives back all of their dead bytes. Strings that shared bytes still share them.
7. An ordering has just the positions that I gave, in byte order or its reverse, with ties in the order that I gave.
8. Two positions have the same group exactly when their strings are equal. A match is the first equal string, and is none only if there isn't one.
9. Sharing repeats changes no string and never raises the live bytes, and equal strings then use one copy, also after repacking.
10. A lower-cased string reads back with its "A" to "Z" lowered and its other bytes as they were, also after repacking.
11. Lower-casing a string that has none of "A" to "Z" changes nothing, and says so.
12. When I lower-case every row in turn, and rows share only whole strings, the live bytes at most double.

## Other rules
- The most wasteful block is the one with the most dead bytes. Of two with as many, the one with fewer live bytes is repacked first.
- A block with no dead bytes is never repacked, and the room left in a block isn't counted as dead.
- Sorting keeps equal strings in their order.
- A repack doesn't promise which block a string moves to.
- A substring is cut at byte offsets, even inside a UTF-8 character.
- Rule 3 is about each comparison, and `==` on two vectors is one, so it looks at all their entries before any block. It allows reading ahead: a long sort whose prefixes mostly tie reads every string once more to index it, a search may prefetch a string that ties with its target and then not need it, and `are_equal` on neighbors prefetches later ones that tie.
- Once any part of an ordering, a grouping or a match needs a block, that call may read any of its strings.
- A vector that's matched in itself may read its blocks just as it would if it were matched in a copy.
- Lower-casing changes the bytes where they lie, and leaves the live and dead bytes as they were, unless another string uses one of the capitals. Just then it gets a copy, so the last string on some bytes gets none.
- While I make no change except lower-casing, rows that were on the very same bytes and need a copy get one between them. Strings that only overlap each get their own. Any other call that edits the vector ends that, even if it changes no string.
- Sharing repeats keeps the copy at the lowest position, even where another would free more. It shares only what's there: an equal string that's added later gets a copy of its own.
- Suffix arrays are allowed, but aren't the main use, so their costs in README.md are accepted. So is the memory that the largest block size takes.
- `shrink_entries` changes no block's id, so it can't give back the ids below the highest in use.
