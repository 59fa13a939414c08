# packedstrings

A Stet package: a vector of many strings, each held in an entry of 16 bytes. A string of up to 12 bytes lives in its entry. A longer one lives in a shared block, and its entry has its length, its first 4 bytes and its location. Spare bits usually hold a hint too, which orders strings that all begin alike, as web addresses do. Reordering, filtering and taking substrings copy nothing into a block, and a comparison reads one only when the entries can't settle it. The vector counts the dead bytes in each block, frees a block when its last string goes, and repacks the most wasteful blocks when you ask.

Add it with `stet add DIR local/packedstrings`, where DIR is this folder.

```stet
import local/packedstrings { PackedStrings }

fn main() {
  var names = PackedStrings.of(["Dr. Margaret Hamilton", "Charles Babbage", "Ada"])
  names.narrow(0, 4, names.size_at(0))  // Drops the "Dr. ".
  names.set(1, "Alan Turing")
  names.sort()
  for name in names.iter() { Console.print(name.utf8_lossy()) }

  Console.print("{names.dead_bytes()} dead bytes")  // 19
  names.repack(max_blocks: 1)
  Console.print("{names.dead_bytes()} dead bytes")  // 0
}
```

demo/main.stet is a longer example, which shows the blocks as they change: `stet build demo/main.stet -o tmp/demo && tmp/demo`.

## A column of a table

Keep a vector for each column. These calls work on row numbers, so each string stays with its row.

```stet
names = PackedStrings.of(["Margaret Hamilton", "Ada", "Margaret Burbidge", "Alan", "Ada"])
cities = PackedStrings.of(["Paris", "London", "Paris", "London", "Turin"])

// By city, and within a city by name, from Z to A. The column that matters most comes last.
for row in cities.order(names.order_all(:descending)) {  // 3, 1, 0, 2, 4
  Console.print("{cities.at(row).utf8_lossy()}: {names.at(row).utf8_lossy()}")
}

groups = cities.groups()  // groups.numbers is 0, 1, 0, 1, 2.
for number, row in groups.first_positions {  // 2 in Paris, 2 in London, 1 in Turin
  Console.print("{groups.counts[number]} in {cities.at(row).utf8_lossy()}")
}
```

demo/table.stet runs that, and joins the table with another by `matches_in`.

## Calls

packedstrings.stet documents them.

| To | Call |
|-|-|
| Make one | `PackedStrings()`, `PackedStrings.of(texts)`. Both take a `block_size`, which is 64 KiB by default |
| Read | `size()`, `is_empty()`, `at(i)`, `get(i)`, `size_at(i)`, `iter()` |
| Add, overwrite or remove | `push(s)`, `insert(i, s)`, `set(i, s)`, `remove(i)`, `truncate(count)` |
| Lower-case | `lower_case(i)`, which returns whether the string changed |
| Reorder | `swap(i, j)`, `reverse()`, `sort()`, `select(positions)` |
| Filter | `retain(keep)`, `retain_by_mask(mask)` |
| Take a substring | `narrow(i, start, end)`, `push_substring(source, start, end)`, `set_substring(i, source, start, end)` |
| Compare | `compare(i, j)`, `are_equal(i, j)`, `compare_to(i, s)`, `is_equal_to(i, s)`, `starts_with(i, s)`, and `==` on whole vectors |
| Search | `find(s)`, and once it's sorted, `lower_bound(s)` |
| Order rows | `order(positions, direction)`, `order_all(direction)`. The direction is `:ascending`, the default, or `:descending` |
| Count or join | `groups()`, `matches_in(other)` |
| See the waste | `live_bytes()`, `dead_bytes()`, `block_usage()` |
| Get memory back | `share_repeats()`, `repack(max_blocks)`, `repack_all()`, `shrink_entries()` |

- Strings are bytes. Pass text or bytes in, and call `utf8()` or `utf8_lossy()` on what you read. A substring's offsets count bytes, so it can be cut inside a UTF-8 character.
- A string can have up to 2³² − 1 bytes, and a longer one fails with `TooLong`. Up to 2³² entries can share one byte.
- A position or a range that's out of bounds panics, as with a List. `get` returns none instead.
- `sort`, `find`, `select`, the filters, ordering, grouping, matching, sharing and repacking use several cores on a long vector, with the same results as on one. `retain` calls your test in order, on your thread.
- Ordering, grouping and matching only read, and need nothing sorted. If prefixes and lengths settle the whole answer, they read no block.
- `share_repeats` points each long string at the bytes of the first that equals it, and returns how far the live bytes fell. It frees the blocks that it empties, and leaves the other dead bytes for a repack. It's a bulk change, as below.
- `lower_case` turns "A" to "Z" into "a" to "z" where they lie, so the live and dead bytes stay as they were. The exception is a string with a capital that another string uses too, after `select`, `share_repeats` or taking a substring. It gets a lowered copy, so that the other doesn't change. While you make no other change, rows that were on the very same bytes get one copy between them. So if rows share only whole strings, lower-casing them all at most doubles the live bytes. Strings that only overlap each get their own.
- A repack ranks all the blocks and passes over all the entries, so ask for many blocks at a time. Calls in a row share their passes, by keeping the positions of some entries until your next change.
- Where entries share bytes, removing them one at a time takes up to two 8-byte counts for each shared range in each 4 KiB of a block. Bulk changes, and a long run of lower-casing shared rows, put off making those, so the first `set`, `set_substring`, `lower_case`, `remove`, `narrow` or `truncate` after one may take a few passes over the entries, with up to about 80 bytes of room for each. Live and dead bytes are exact throughout.
- A change to a few strings doesn't cost more because their block is large, or because the vector once had many blocks. So cutting a text into fields a line at a time takes time in proportion to the text.
- The vector keeps about 70 bytes for each block that it has had at one time, and a repack and `block_usage` pass over them all. `shrink_entries` gives back those with higher ids than any block in use.
- Counting a shared string takes a step for each 4 KiB of it. That shows when you make or drop millions of huge substrings: on all ten million suffixes of a 10 MB text, a filter takes a second or two, and the first `set` after it about 13 s. `narrow`, and `set_substring` from a string to itself, only pay for the bytes that they cut off.
- Sorting the suffixes of a text that repeats itself is slow: those of 1 MB twice over take 7 s, against 0.1 s without the repeat.
- A very large block size can double the memory: with the largest, 4.4 GB of strings take over 8 GB.
- `sort` needs room for a second copy of the entries, and usually up to as much again for ties. If nearly all the strings share a long beginning that a few break off from, the ties can take about four times as much, and are sorted on one core. If most prefixes tie, a long vector then keeps about 6 bytes a string to speed up `lower_bound`, until you change a string or its position, or call `shrink_entries`.

## Speed

Ten million made-up names of about 16 bytes, and then as many web addresses of about 45, on four cores. Run it with `stet build bench/main.stet -o tmp/bench && tmp/bench`.

| Median of three runs | Names | Addresses |
|-|-:|-:|
| Push each | 380 ms | 440 ms |
| Search from end to end, 10 times | 70 ms | 80 ms |
| Overwrite a million | 130 ms | 140 ms |
| Compare ten million random pairs | 620 ms | 690 ms |
| Sort | 390 ms | 480 ms |
| Look up a million | 870 ms | 1010 ms |
| Drop the repeats | 400 ms | 330 ms |
| Repack 8 blocks, 50 times | 40 ms | 70 ms |
| Repack everything | 100 ms | 250 ms |
| Push a substring of each | 80 ms | 160 ms |
| Drop the originals | 80 ms | 200 ms |
| Narrow each | 120 ms | 180 ms |
| Select at random, with repeats | 50 ms | 90 ms |
| Repack everything again | 150 ms | 480 ms |
| Read each | 120 ms | 410 ms |
| **All of it** | 3600 ms | 5040 ms |
| Memory once loaded | 321 MB | 668 MB |
| Peak memory | 534 MB | 1003 MB |

A column's calls, on ten million strings: the same names and addresses, a log of 250,000 addresses in turn, one address throughout, and addresses that differ only in their last 7 bytes. Each has its time and how far it raised the peak memory, which includes its result. To measure one, run `stet build bench/column.stet -o tmp/column && tmp/column log groups`.

| Median of five runs | Names | Addresses | Log | All equal | Differing ends |
|-|-:|-:|-:|-:|-:|
| `sort`, to compare | 370 ms, 210 MB | 420 ms, 210 MB | 250 ms, 180 MB | 200 ms, 160 MB | 350 ms, 180 MB |
| `order_all` | 310 ms, 200 MB | 320 ms, 210 MB | 190 ms, 170 MB | 140 ms, 160 MB | 260 ms, 170 MB |
| `order`, of ten million random positions | 330 ms, 200 MB | 580 ms, 210 MB | 470 ms, 170 MB | 410 ms, 160 MB | 580 ms, 180 MB |
| `groups` | 490 ms, 340 MB | 410 ms, 370 MB | 320 ms, 350 MB | 300 ms, 180 MB | 360 ms, 360 MB |
| `matches_in`, a copy | 400 ms, 340 MB | 360 ms, 360 MB | 320 ms, 350 MB | 270 ms, 200 MB | 350 ms, 360 MB |
| `share_repeats` | 380 ms, 340 MB | 330 ms, 370 MB | 310 ms, 350 MB | 280 ms, 180 MB | 340 ms, 360 MB |

- None copies the strings, and each frees its working room before it returns. As after a sort, the allocator may hold on to some of that for reuse.
- Ordering is a sort of positions. It takes 8 bytes for each in its result, 8 more as it works, and the same room for ties as `sort`.
- The other three hash the strings, and take about 35 bytes for each as they work. `groups` returns 8 bytes for each string and 16 for each group.
- A sample decides how much of each string is hashed. Strings whose hashes then collide are settled on one core, by a Map. That's usually a few dozen, but data that misleads the sample is slower, and takes a Map's entry for each such string.
- After sharing, the first `set` took 200 to 650 ms on these, and repacking everything up to 840 ms.

Ten million rows that share a few large strings, as after a join. The strings differ in one byte each. test/built/time_limits.stet times most of these.

| One run | 20 of 500 KB | 100 of 2 KB | 2 of 200 KB |
|-|-:|-:|-:|
| `sort` | 750 ms, 160 MB | 1230 ms, 160 MB | 430 ms, 160 MB |
| `order_all` | 710 ms, 240 MB | 1130 ms, 240 MB | 410 ms, 240 MB |
| `groups` | 260 ms, 80 MB | 260 ms, 80 MB | 190 ms, 80 MB |
| `matches_in`, itself | 450 ms, 90 MB | 430 ms, 90 MB | 280 ms, 90 MB |
| `share_repeats` | 300 ms, 160 MB | 290 ms, 160 MB | 210 ms, 160 MB |

- These work on the distinct entries, once the strings are large and each is in dozens of rows. That's for rows on the very same bytes. Strings that only overlap are each read.
- Finding those entries takes one core. In grouping, matching and sharing, it adds about 35 bytes for each other row on each side.
- `==` skips a pair of large strings that it has already compared, and `find` one that it has met in the same 16,384 rows.

Lower-casing ten million strings in turn, beside `set(i, at(i).lower_ascii())`. To measure one, run `stet build bench/lowering.stet -o tmp/lowering && tmp/lowering names lower_case 2`, where 2 means every second string.

| Median of three runs, on a slower machine than the first two tables | `lower_case` | Overwriting |
|-|-:|-:|
| Every name | 650 ms | 830 ms |
| Every second name | 320 ms | 470 ms |
| Every name, after a sort | 850 ms | 2790 ms |
| Every name, with no capitals left | 240 ms | 840 ms |
| Every address, in capitals | 700 ms | 990 ms |
| Every name, after `share_repeats` | 3790 ms | 4200 ms |
| Every address of a log, after `share_repeats` | 1640 ms | 1460 ms |
| Every second one of those | 1130 ms | 1000 ms |

- On every second name, overwriting leaves 75 MB of dead bytes, and with a repack raises the peak by 140 MB. `lower_case` leaves none, and doesn't raise it.
- A string that needs a copy costs the check that found it shared, a search for an earlier copy, and an overwrite. So where nearly all of them do, it can take up to about twice as long as overwriting.
- Each copy that another row may yet need is remembered, in about 60 bytes, until your next change of another kind, or `shrink_entries`.
- Each call reads its string as far as the first capital, even if other rows have the same bytes.

## What's proved, and what's tested

**Proved,** of the code that ships, for every vector that these calls can make. The claims are on the methods in packedstrings.stet, apart from the one on `sort`'s equal strings, which is in storage/sorting.stet. Your own proofs can use the methods' claims, as those in slow/importer/ do.
- Every string reads back byte for byte. Each change leaves just the strings that it says it does, and a repack changes none. A string is refused only if it's too long, and that changes nothing.
- Every comparison, `==` and `find` give the answers that byte order does. So does `lower_bound`, if the vector is sorted, which it doesn't check.
- `sort` leaves the same strings in byte order, and equal ones in the order that they had.
- An ordering has just the positions that you gave, in byte order or its reverse, with ties in the order that you gave.
- Two positions have the same group exactly when their strings are equal. Groups are numbered in order of first appearance, with their true first positions and counts.
- A match is the first equal string, and is none only if there isn't one.
- Sharing repeats changes no string, and points each long one at the bytes of the first string that equals it. It never raises the live bytes, and reports how far they fell.
- Lower-casing lowers just that string's "A" to "Z", and says whether it had any. If it had none, nothing changes. Unless another string uses one of its capitals, no string moves and every block keeps its live and dead bytes.
- A block is kept for exactly as long as an entry refers to it.
- A block's live bytes are exactly those that some string uses, the rest are dead, and the totals add up.
- Reordering, filtering, taking substrings and sharing repeats copy nothing into a block.
- A repack's report adds up the blocks that had the most dead bytes, and the vector's dead bytes fall by just what it reports. It takes as many blocks as you ask for unless no dead bytes are left, and `repack_all` leaves none.
- Nothing that a sort, a repack or lower-casing cached is ever out of date.
- A comparison reads a block only if both sides have the same first 4 bytes, and also:
  - for `compare` and `compare_to`, both are longer than that;
  - for `are_equal` and `is_equal_to`, both have the same length;
  - for `==`, every pair of strings has the same first 4 bytes and the same length;
  - for `starts_with`, your prefix is over 4 bytes, and no longer than the string.

**Where the proofs stop:**
- They're about the calls that return. That a valid call doesn't panic is only tested.
- `retain` is proved only if the function that you give it neither fails nor changes anything. `retain_by_mask` has no such limit.
- A prefetch isn't counted as reading a block.
- They count the bytes in blocks, but say nothing of time or of any other memory.
- They don't limit the bytes that lower-casing adds when a capital is shared. That's only tested, as below.

**Only tested:**
- Repeats and substrings that share bytes still do after a repack. Every repack also checks that, as below.
- Repacking keeps to the block size, moves no bytes but those that it reports, and of two blocks with as many dead bytes takes the one with less to copy.
- No block is read in the other cases that prefixes and lengths settle. That covers `sort`, `find`, `lower_bound`, ordering, grouping and matching, and comparisons whose first 4 bytes tie but which can have only one answer. Those tests take the blocks away.
- Rows on the very same bytes get one lowered copy between them, and lower-casing every row at most doubles the live bytes if rows share only whole strings.
- A filter is asked about each string once, in order, and one that fails changes nothing.

The tests also compare the vector with a plain list, through generated sequences of changes. test/ does that with long vectors on several threads, has a run on ten million strings, and checks that long substrings, runs of repacks, a column's calls and lower-casing stay cheap. It also draws runs of small changes beside large or freed blocks, and columns that share large strings, and checks that neither costs much more for that. slow/ has a run on the largest string, and proves a user's program in a project of its own.

**Checked at run time:** your positions and ranges, and the package's own indexes and sums. Those are the 197 unproved guards that `stet add` mentions. With valid arguments, one should fail only if more than 2³² entries share a byte, or a vector needs more than 2³² blocks. The three calls of `panic` are checks on the package itself. One is that a repack leaves as many live bytes as it found, so that shared bytes stay shared. The other two are that shared bytes have been counted before a string is dropped or lower-cased.
