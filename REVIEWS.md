# Reviews

## 2027-01-08, after lower-casing

I found no wrong answer, lost string or panic on a valid call. I found one case that's far too slow.

### Bug: grouping takes minutes when many rows share a few large strings

**Input.** Two strings of one length, which differ only in the middle, are spread over ten million rows, as a join would do with two versions of a document. The vector has 1 MB of live bytes.

```stet
var column = PackedStrings(), text = List.filled(500_000, u8('a'))
column.push(text)
text[250_000] = 'b'
column.push(text)
column.select(List.filled_by(10_000_000, i => i % 2))
groups = column.groups()
```

**Right answer.** Two groups of five million, within seconds. There are only two stored strings to tell apart, and README.md gives about half a second for grouping ten million. It warns only of data that misleads the sample, and any sample of this column has both strings.

**What it did.** It gave the right groups after 240 s, on four cores. The time depends on where the strings differ:

| Size of each string | The byte that differs | `groups` | `share_repeats` | `order_all` |
|-|-|-:|-:|-:|
| 200,000 | the first | 0.2 s | | 0.3 s |
| 200,000 | the last | 0.3 s | 0.3 s | |
| 200,000 | the middle one | 90 s | 90 s | 10 s |
| 500,000 | the middle one | 240 s | | |

`matches_in` is slow too. With 200,000 bytes, matching just one million such rows in themselves took 18 s. Matching ten million in a separate vector of the two strings took 23 s, even where they differ in the first byte.

### For the owner to decide

README.md or NOTES.md allows each of these, but they could hurt a user.

1. **Lower-casing shared strings can use up the memory.** This is the open question in NOTES.md. Each row gets a copy of its own, though the ticket says that nothing is added to a block. Should rows that shared a string go on sharing it once they're all lowered?
   - Ten million addresses, 250,000 of them distinct, went from 9.5 MB of live bytes after `share_repeats` to 380 MB.
   - Two strings of 200,000 bytes with one capital each, selected into 10,000 rows, went from 400 KB to 2 GB.
   - Twenty such strings, three of them with a capital, selected into a million rows, have 4 MB. Lower-casing those got the program killed, on a machine with 24 GB.
2. **Lower-casing shared strings misses the ticket's speed goal.** On the benchmark's shared log it took 1.2 to 1.3 times as long as overwriting. On plain names it was faster than overwriting, as README.md says.
3. **Sorting the suffixes of a text that repeats itself is slow.** NOTES.md accepts the cost of suffix arrays that's in README.md, but this cost isn't there. The suffixes of 2 MB of random letters sorted in 0.1 s, and those of the same 1 MB twice over took 7.7 s.

### What I tried

- A caller in a project of its own ran 1.4 million random steps beside a plain list, on vectors of up to a few hundred thousand strings and blocks of 1 byte to 4 GiB. The steps mixed overwriting, lower-casing, substrings, filters, sorting, sharing and repacking. After each it checked every string and the live bytes, and along the way searches, orderings, groups, matches and the choice of blocks to repack. The strings had runs of 00 and FF, long ties, and sizes on either side of 12, 2048 and 4096.
- I timed the column's calls, sorting, filtering and repacking on fixed-width records, overlapping windows of a text, prefixes, suffixes, mostly empty strings, and rare look-alikes that a sample would miss.
- Positions, ranges, masks and block counts that are out of bounds all panic in a built program. slow/largest_string.stet passes.
- I read each claim that README.md calls proved. The public claims on repacking don't rest on its check at run time: in a copy without that check, they were still proved.

## 2027-01-08, a second look at the same code

I found no wrong answer, lost string or panic on a valid call. I found two more cases that are far too slow. Times are from a built program on four cores.

### Bug 1: cutting a text into fields, a line at a time, takes quadratic time

**Input.** A file's text is string 0. Each line's fields are taken as substrings, used, and dropped before the next line. The vector never has more than four strings.

```stet
line = "customer-0000000001,order-number-0000000007,Paris\n"
var fields = PackedStrings.of([line.repeat(400_000)])
for at in 0..400_000 * 50 by 50 {
  fields.push_substring(0, at, at + 19)
  fields.push_substring(0, at + 20, at + 43)
  fields.push_substring(0, at + 44, at + 49)
  fields.truncate(1)
}
```

**Right answer.** It should take a second at most, since pushing a copy of each field takes 0.1 s. SPEC.md has users filter and take substrings "mostly by changing entries alone". README.md allows a few passes over the entries, of which there are four, and says that the cost of counting "only shows with millions of huge substrings". These have at most 23 bytes.

**What it did.** The fields read back right, but this 20 MB text took 141 s. Doubling the text takes at least four times as long.

| Text | As above | With `remove` for each field, in place of `truncate` | With `push` of a copy, in place of `push_substring` |
|-|-:|-:|-:|
| 5 MB | 4.8 s | 0.5 s | 0.03 s |
| 10 MB | 22 s | 1.9 s | 0.05 s |
| 20 MB | 141 s | 7.0 s | 0.12 s |
| 40 MB | 721 s, on a busy machine | 25 s | 0.23 s |

Dropping the fields by `retain_by_mask` or `select([0])` is as slow as `truncate`: 21 s and 22 s at 10 MB.

### Bug 2: sorting takes minutes when many rows share a few large strings

The review above found this of grouping, but ordering its two strings took only 10 s. With twenty, `sort` and `order_all` take minutes too.

**Input.** Twenty versions of a document are spread over ten million rows. The vector has 10 MB of live bytes.

```stet
var column = PackedStrings()
for version in 0..20 {
  var text = List.filled(500_000, u8('a'))
  text[20_000 * (version + 1)] = 'b'
  column.push(text)
}

column.select(List.filled_by(10_000_000, i => i % 20))
column.sort()
```

**Right answer.** Twenty runs of 500,000 rows, within seconds. There are only twenty stored strings, which sort in 2 ms by themselves. README.md gives about half a second for ten million, and warns only that long ties take more room and one core.

**What it did.** It gave the right order after 286 s. With `1` in place of `20_000`, it took 0.25 s. Twenty versions of 500 KB of random bytes, each a bit away from the last, took 169 s to `sort` and 171 s to `order_all`.

### For the owner to decide

1. **Cutting a line off a text is quadratic by `set_substring`, but not by `narrow`.** On the 40 MB text, `set_substring(0, 0, 50, size_at(0))` until it's empty took 21 s, and `narrow(0, 50, size_at(0))` took 0.02 s. README.md gives the step for each 4 KiB, but says that it needs millions of huge substrings, and this vector has one.
2. **A vector that once had many blocks stays slow after it's emptied,** even after `shrink_entries`. I loaded ten million addresses, emptied the vector, and then 2,000 times pushed ten strings and called `truncate(0)`. That takes 2 ms on a new vector. It took 14 ms with the default blocks, 0.2 s with blocks of 4 KiB, and 18 s with blocks of 64 bytes.
3. **A very large block size doubles the memory.** With the largest, pushing 4.4 GB of strings left the program holding 8.5 GB, and `repack_all` then peaked at 12.9 GB. README.md gives no cost for a large block.

### What I tried

All of it was from a project of its own that had added the package. Apart from the above, it found nothing.

- A full block of 4 GiB with four million strings, through substrings, lower-casing, grouping, repacking, sorting and searching, so that offsets went past 2³¹.
- Random changes beside a plain list, on 500 and 70,000 strings, as native code and by `stet run --js` and `--wasm`. All three gave the same answers and byte counts.
- Eight columns grouped, ordered, matched, sorted and repacked at once, inside the caller's own parallel loops, and grouped in tasks. The answers were the same as one at a time, and on one core.
- Copies of a vector's own strings passed back to it, and a copy of a vector kept while the original was lower-cased and repacked.
- Thirty million changes with repacks between them, in which the memory leveled off.
- The times of calls on half a million tiny vectors, of a million short orderings in a long one, and of grouping and sorting ten million binary keys, some made to collide in the hash.
- README.md's two examples print what they say, and slow/importer.sh passes.
