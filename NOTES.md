# Notes

## Open questions
None.

## Rules that must always hold
1. Every string reads back byte for byte, whatever I do to the others, and after any repacking.
2. Comparing, sorting and ordering agree with ordinary byte order, or its reverse if I ask for that. An ordering has just the positions that I gave, and equal strings always stay in the order that they had.
3. A block is read only when the stored prefixes and lengths can't settle the answer. That goes for each comparison, of which `==` on two vectors is one, and for the whole of an ordering, a grouping or a match. Once any part of those three needs a block, the call may read any of its strings, and a vector that's matched in itself may be read as a copy of it would be. Reading ahead is allowed: a long sort whose prefixes mostly tie reads every string once more to index it, and a search or `are_equal` on neighbors may prefetch a string that ties and then not need it.
4. A block is never freed while one of my strings is in it, and never kept once none is.
5. A block's dead bytes are exactly those that none of my strings uses, and the rest are live, after every call. The room that's left in a block is neither.
6. Repacking takes the blocks with the most dead bytes first, and gives back all of those bytes. Of two blocks with as many, it takes the one with fewer live bytes, and it never takes a block with none. Strings that shared bytes still share them.
7. Two positions have the same group exactly when their strings are equal. A match is the first equal string, and is none only if there isn't one.
8. Sharing repeats changes no string and never raises the live bytes, and equal strings then use one copy, also after repacking.
9. Lower-casing lowers a string's "A" to "Z" and no other byte. If it has none, nothing changes, and the call says so. The bytes change where they lie, with the live and dead bytes as they were, unless another string uses one of those capitals. Just then it gets a copy, so the last string on some bytes gets none. Rows that were on the very same bytes get one copy between them until I make any other call that edits the vector, even one that changes no string, while strings that only overlap each get their own. So when I lower-case every row in turn, and rows share only whole strings, the live bytes at most double.

## Other rules
- A repack doesn't promise which block a string moves to.
- Sharing repeats keeps the copy at the lowest position, even where another would free more. It shares only what's there, so an equal string that's added later gets a copy of its own.
