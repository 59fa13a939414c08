# Reviews

## 2027-01-08, after lower-casing

I found no wrong answer, lost string or panic on a valid call. I found one case that's far too slow.

### Bug: grouping takes minutes when many rows share a few large strings

**Input.** Two strings of one length, which differ only in the middle, are spread over ten million rows, as a join would do with two versions of a document. The vector has 1 MB of live bytes.

```stet
var column = PackedStrings(), text = List.filled(500_000, u8('a'))
column.push(text)
text[250_000] = 'b'
column.push(text)
column.select(List.filled_by(10_000_000, i => i % 2))
groups = column.groups()
```

**Right answer.** Two groups of five million, within seconds. There are only two stored strings to tell apart, and README.md gives about half a second for grouping ten million. It warns only of data that misleads the sample, and any sample of this column has both strings.

**What it did.** It gave the right groups after 240 s, on four cores. The time depends on where the strings differ:

| Size of each string | The byte that differs | `groups` | `share_repeats` | `order_all` |
|-|-|-:|-:|-:|
| 200,000 | the first | 0.2 s | | 0.3 s |
| 200,000 | the last | 0.3 s | 0.3 s | |
| 200,000 | the middle one | 90 s | 90 s | 10 s |
| 500,000 | the middle one | 240 s | | |

`matches_in` is slow too. With 200,000 bytes, matching just one million such rows in themselves took 18 s. Matching ten million in a separate vector of the two strings took 23 s, even where they differ in the first byte.

### For the owner to decide

README.md or NOTES.md allows each of these, but they could hurt a user.

1. **Lower-casing shared strings can use up the memory.** This is the open question in NOTES.md. Each row gets a copy of its own, though the ticket says that nothing is added to a block. Should rows that shared a string go on sharing it once they're all lowered?
   - Ten million addresses, 250,000 of them distinct, went from 9.5 MB of live bytes after `share_repeats` to 380 MB.
   - Two strings of 200,000 bytes with one capital each, selected into 10,000 rows, went from 400 KB to 2 GB.
   - Twenty such strings, three of them with a capital, selected into a million rows, have 4 MB. Lower-casing those got the program killed, on a machine with 24 GB.
2. **Lower-casing shared strings misses the ticket's speed goal.** On the benchmark's shared log it took 1.2 to 1.3 times as long as overwriting. On plain names it was faster than overwriting, as README.md says.
3. **Sorting the suffixes of a text that repeats itself is slow.** NOTES.md accepts the cost of suffix arrays that's in README.md, but this cost isn't there. The suffixes of 2 MB of random letters sorted in 0.1 s, and those of the same 1 MB twice over took 7.7 s.

### What I tried

- A caller in a project of its own ran 1.4 million random steps beside a plain list, on vectors of up to a few hundred thousand strings and blocks of 1 byte to 4 GiB. The steps mixed overwriting, lower-casing, substrings, filters, sorting, sharing and repacking. After each it checked every string and the live bytes, and along the way searches, orderings, groups, matches and the choice of blocks to repack. The strings had runs of 00 and FF, long ties, and sizes on either side of 12, 2048 and 4096.
- I timed the column's calls, sorting, filtering and repacking on fixed-width records, overlapping windows of a text, prefixes, suffixes, mostly empty strings, and rare look-alikes that a sample would miss.
- Positions, ranges, masks and block counts that are out of bounds all panic in a built program. slow/largest_string.stet passes.
- I read each claim that README.md calls proved. The public claims on repacking don't rest on its check at run time: in a copy without that check, they were still proved.
