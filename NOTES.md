# Notes

## Open questions
- **Is a string text or bytes?** SPEC.md speaks of bytes and byte order, so it's any bytes. A substring is cut at byte offsets, even inside a UTF-8 character.
- **Which block is "most wasteful"?** We take the one with the most dead bytes, and not the largest share of them, since that gives back the most memory.
- **Does a substring replace its string, or stand beside it?** Both are offered, so several entries may refer to the same bytes. A byte is dead once none does.
- **Does rule 3 cover reading ahead?** We take it to be about each comparison, and `==` on two vectors is one, so it looks at all their entries before any block. A long sort whose prefixes mostly tie reads every string once more to index it, a search may prefetch a string that ties with its target and then not need it, and `are_equal` on neighbors prefetches later ones that tie.
- **Are millions of huge, overlapping substrings in scope, as in a suffix array?** We take them to be allowed, but not to be the main use. Keeping dead bytes exact costs a step for each 4 KiB of such a string (README.md has times). A tree of counts would remove that, at some cost to short strings.

## Rules that must always hold
1. Every string reads back byte for byte, whatever I do to the others, and after any repacking.
2. Comparing and sorting agree with ordinary byte order.
3. A comparison reads a block only when the stored prefixes and lengths can't settle it.
4. A block is never freed while one of my strings is in it, and never kept once none is.
5. A block's dead bytes are exactly those that none of my strings uses.
6. Repacking takes the most wasteful blocks first, and gives back all of their dead bytes. Strings that shared bytes still share them.

## Other rules
- Of two blocks with as many dead bytes, the one with fewer live bytes is repacked first.
- A block with no dead bytes is never repacked, and the room left in a block isn't counted as dead.
- Sorting keeps equal strings in their order.
- A repack doesn't promise which block a string moves to.
