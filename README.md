# packedstrings

This Stet package holds millions of strings, such as a column of names, in less memory than separate strings take, and sorts and compares them quickly. On four cores it sorts ten million names in about 0.4 s.

Each string has an entry of 16 bytes. A string of up to 12 bytes fits in its entry, and a longer one is kept in a large block beside many others. Sorting, filtering and taking substrings change only the entries. The bytes in a block that no string uses any more are called dead, and you get them back by repacking.

## Load a column, sort it and drop the repeats

Add the package to your project with `stet add DIR local/packedstrings`, where DIR is this folder.

```stet
import local/packedstrings { PackedStrings }

fn main() {
  var names = PackedStrings()
  for line in "Margaret Hamilton\nAda\nCharles Babbage\nMargaret Hamilton\nAda".lines() {
    names.push(line)
  }

  // Sorting makes equal strings neighbors, so keep each that differs from the one before it.
  names.sort()
  is_first = List.filled_by(names.size(), row => row == 0 or not names.are_equal(row - 1, row))
  names.retain_by_mask(is_first)
  for name in names.iter() { Console.print(name.utf8_lossy()) }

  // Repacking gives back the dead bytes, and shrinking gives back the room for the dropped entries.
  Console.print("{names.dead_bytes()} dead bytes before")
  names.repack_all()
  names.shrink_entries()
  Console.print("{names.dead_bytes()} dead bytes after")
}
```

It prints:

```text
Ada
Charles Babbage
Margaret Hamilton
17 dead bytes before
0 dead bytes after
```

A block is freed by itself when its last string goes. To do less work than `repack_all`, call `repack(max_blocks)`, which takes the most wasteful blocks first. demo/main.stet shows the blocks as they change.

## Order and count the rows of a table

Keep a vector for each column. These calls move nothing and return row numbers, so each string stays with its row.

```stet
import local/packedstrings { PackedStrings }

fn main() {
  names = PackedStrings.of(["Margaret Hamilton", "Ada", "Margaret Burbidge", "Alan", "Ada"])
  cities = PackedStrings.of(["Paris", "London", "Paris", "London", "Turin"])

  // By city, and within a city by name, from Z to A. The column that matters most comes last.
  for row in cities.order(names.order_all(:descending)) {
    Console.print("{cities.at(row).utf8_lossy()}: {names.at(row).utf8_lossy()}")
  }

  groups = cities.groups()
  for number, row in groups.first_positions {
    Console.print("{groups.counts[number]} in {cities.at(row).utf8_lossy()}")
  }
}
```

It prints:

```text
London: Alan
London: Ada
Paris: Margaret Hamilton
Paris: Margaret Burbidge
Turin: Ada
2 in Paris
2 in London
1 in Turin
```

demo/table.stet also joins that table with another, by `matches_in`. To save memory without dropping any row, call `share_repeats`, which makes equal strings use one copy, and then repack.

## Calls

packedstrings.stet documents each of these.

| To | Call |
|-|-|
| Make one | `PackedStrings()`, `PackedStrings.of(texts)`. Both take a `block_size`, which is 64 KiB by default |
| Read | `size()`, `is_empty()`, `at(i)`, `get(i)`, `size_at(i)`, `iter()` |
| Add, overwrite or remove | `push(s)`, `insert(i, s)`, `set(i, s)`, `remove(i)`, `truncate(count)` |
| Lower-case | `lower_case(i)`, which returns whether the string changed |
| Reorder | `swap(i, j)`, `reverse()`, `sort()`, `select(positions)` |
| Filter | `retain(keep)`, `retain_by_mask(mask)` |
| Take a substring | `narrow(i, start, end)`, `push_substring(source, start, end)`, `set_substring(i, source, start, end)` |
| Compare | `compare(i, j)`, `are_equal(i, j)`, `compare_to(i, s)`, `is_equal_to(i, s)`, `starts_with(i, s)`, and `==` on whole vectors |
| Search | `find(s)`, and once it's sorted, `lower_bound(s)` |
| Order rows | `order(positions, direction)`, `order_all(direction)`. The direction is `:ascending`, the default, or `:descending` |
| Count or join | `groups()`, `matches_in(other)` |
| See the waste | `live_bytes()`, `dead_bytes()`, `block_usage()` |
| Get memory back | `share_repeats()`, `repack(max_blocks)`, `repack_all()`, `shrink_entries()` |

## Limits

- Strings are bytes, and their order is that of the bytes. Pass text or bytes in, and call `utf8()` or `utf8_lossy()` on what you read.
- A substring's offsets count bytes, so it can be cut inside a UTF-8 character. `lower_case` changes only "A" to "Z".
- A string can have up to 2³² − 1 bytes, and a longer one fails with `TooLong`. Up to 2³² entries can share one byte, and a vector can have up to 2³² blocks.
- A position or a range that's out of bounds panics, as it does with a List. So does a negative count, or a mask of the wrong size. `get` returns none instead.
- `lower_bound` doesn't check that the vector is sorted.
- Many calls use several cores on a long vector, and give the same results as on one. `retain` calls your test in order, on your thread.

## Costs that can surprise you

- `sort` needs room for one or two more copies of the entries, and for up to five if nearly all the strings have the same long beginning. Grouping, matching and `share_repeats` need about 35 bytes for each string as they work.
- A repack passes over all the entries, so ask for many blocks at a time.
- `shrink_entries` changes no block's id, so the vector keeps about 70 bytes for each freed block whose id is below one in use.
- Strings come to share bytes by `select`, `share_repeats` and substrings. After a large change to such strings, the next change to a single one may take a few passes over the entries, and up to about 80 bytes for each.
- `lower_case` has to copy a string if another uses one of its capitals. Lower-casing every row in turn can double the live bytes, and can do more if substrings overlap or you make other changes in between.
- Making or dropping a huge substring takes a step for each 4 KiB of it. So pushing the rest of a text as a new string for each line takes quadratic time, while `narrow` pays only for the bytes that it cuts off.
- The suffixes of a text that repeats itself are slow to sort. Those of 1 MB twice over take 7 s, against 0.1 s without the repeat.
- A very large block size can double the memory. With the largest, 4.4 GB of strings take over 8 GB.

[COSTS.md](COSTS.md) has the finer costs, and tables of times and memory.

## What's proved

These are proved of the code that ships, for every vector that these calls can make. The claims are on the calls in packedstrings.stet, apart from the one on `sort`'s equal strings, which is in storage/sorting.stet. Your own proofs can use the calls' claims, as those in slow/importer/ do.

- Every string reads back byte for byte. Each change leaves just the strings that it says it does, and a repack changes none. A string is refused only if it's too long, and that changes nothing.
- Every comparison, `==` and `find` give the answers that byte order does. So does `lower_bound`, if the vector is sorted, which it doesn't check.
- `sort` leaves the same strings in byte order, and equal ones in the order that they had.
- An ordering has just the positions that you gave, in byte order or its reverse, with ties in the order that you gave.
- Two positions have the same group exactly when their strings are equal. Groups are numbered in order of first appearance, with their true first positions and counts.
- A match is the first equal string, and is none only if there isn't one.
- Sharing repeats changes no string, and points each long one at the bytes of the first string that equals it. It never raises the live bytes, and reports how far they fell.
- Lower-casing lowers just that string's "A" to "Z", and says whether it had any. If it had none, nothing changes. Unless another string uses one of its capitals, no string moves and every block keeps its live and dead bytes.
- A block is kept for exactly as long as an entry refers to it.
- A block's live bytes are exactly those that some string uses, the rest are dead, and the totals add up.
- Reordering, filtering, taking substrings and sharing repeats copy nothing into a block.
- A repack's report adds up the blocks that had the most dead bytes, and the vector's dead bytes fall by just what it reports. It takes as many blocks as you ask for unless no dead bytes are left, and `repack_all` leaves none.
- Nothing that a sort, a repack or lower-casing cached is ever out of date.
- A comparison reads a block only if both sides have the same first 4 bytes. For `compare` and `compare_to`, both also have to be longer than that, and for `are_equal` and `is_equal_to`, they have to have the same length. For `==`, every pair of strings has to have the same first 4 bytes and length. For `starts_with`, your prefix has to be over 4 bytes, and no longer than the string.

The proofs are about the calls that return. They count the bytes in blocks, but say nothing of time or of any other memory, and they don't count a prefetch as reading a block. `retain` is proved only if the function that you give it neither fails nor changes anything, while `retain_by_mask` has no such limit.

## What's only tested

- A valid call doesn't panic. `stet add` mentions 197 unproved guards, which check your positions and the package's own indexes and sums at run time. It also mentions three calls of `panic`, which check the package itself.
- Strings that share bytes still do after a repack. Every repack also checks that as it runs.
- Repacking keeps to the block size, and moves no bytes but those that it reports. Of two blocks with as many dead bytes, it takes the one with less to copy.
- No block is read in the other cases that prefixes and lengths settle. That covers `sort`, `find`, `lower_bound`, ordering, grouping and matching, and comparisons whose first 4 bytes tie but which can have only one answer.
- When lower-casing needs copies, rows on the very same bytes get one between them. So lower-casing every row in turn at most doubles the live bytes, if rows share only whole strings.
- A filter is asked about each string once, in order, and one that fails changes nothing.

The tests also compare the vector with a plain list through generated changes, run it on ten million strings and on the largest string, and check that awkward data doesn't make it far slower.
