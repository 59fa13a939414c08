# Costs

README.md has the costs that are likeliest to surprise you. This page has the finer ones, and measured times.

## How strings are stored

Each string has an entry of 16 bytes, which holds all of a string of up to 12. A longer string's entry has its length, its first 4 bytes and its location in a block. Spare bits usually hold a hint too, which orders strings that all begin alike, as web addresses do. So most comparisons read no block.

- `sort`, `find`, `select`, the filters, ordering, grouping, matching, sharing and repacking use several cores on a long vector.
- `sort` needs room for a second copy of the entries, and usually up to as much again for ties. If nearly all the strings share a long beginning that a few break off from, the ties can take about four times as much, and are sorted on one core.
- If most prefixes tie, a long vector keeps about 6 bytes a string after a sort, to speed up `lower_bound`. They go when you change a string or its position, or call `shrink_entries`.
- A repack ranks all the blocks and passes over all the entries. Calls in a row reuse their passes, by keeping the positions of some entries until your next change.
- The vector keeps about 70 bytes for each block that it has had at one time, and a repack and `block_usage` pass over them all. `shrink_entries` changes no block's id, so it gives back only those with higher ids than any block in use.

## Strings that share bytes

- Where entries share bytes, removing them one at a time takes up to two 8-byte counts for each shared range in each 4 KiB of a block. Bulk changes, `share_repeats` among them, and a long run of lower-casing shared rows put off making those. So the first `set`, `set_substring`, `lower_case`, `remove`, `narrow` or `truncate` after one may take a few passes over the entries, with up to about 80 bytes of room for each. Live and dead bytes are exact throughout.
- A change to a few strings doesn't cost more because their block is large, or because the vector once had many blocks. So cutting a text into fields a line at a time takes time in proportion to the text.
- Counting a shared string takes a step for each 4 KiB of it. That shows when you make or drop millions of huge substrings: on all ten million suffixes of a 10 MB text, a filter takes a second or two, and the first `set` after it about 13 s. `narrow`, and `set_substring` from a string to itself, only pay for the bytes that they cut off.

## Loading, sorting, filtering and repacking

These are ten million made-up names of about 16 bytes, and then as many web addresses of about 45, on four cores. Run it with `stet build bench/main.stet -o tmp/bench && tmp/bench`.

| Median of three runs | Names | Addresses |
|-|-:|-:|
| Push each | 380 ms | 440 ms |
| Search from end to end, 10 times | 70 ms | 80 ms |
| Overwrite a million | 130 ms | 140 ms |
| Compare ten million random pairs | 620 ms | 690 ms |
| Sort | 390 ms | 480 ms |
| Look up a million | 870 ms | 1010 ms |
| Drop the repeats | 400 ms | 330 ms |
| Repack 8 blocks, 50 times | 40 ms | 70 ms |
| Repack everything | 100 ms | 250 ms |
| Push a substring of each | 80 ms | 160 ms |
| Drop the originals | 80 ms | 200 ms |
| Narrow each | 120 ms | 180 ms |
| Select at random, with repeats | 50 ms | 90 ms |
| Repack everything again | 150 ms | 480 ms |
| Read each | 120 ms | 410 ms |
| **All of it** | 3600 ms | 5040 ms |
| Memory once loaded | 321 MB | 668 MB |
| Peak memory | 534 MB | 1003 MB |

## Ordering, grouping and matching

These are a column's calls, on ten million strings: the same names and addresses, a log of 250,000 addresses in turn, one address throughout, and addresses that differ only in their last 7 bytes. Each has its time and how far it raised the peak memory, which includes its result. To measure one, run `stet build bench/column.stet -o tmp/column && tmp/column log groups`.

| Median of five runs | Names | Addresses | Log | All equal | Differing ends |
|-|-:|-:|-:|-:|-:|
| `sort`, to compare | 370 ms, 210 MB | 420 ms, 210 MB | 250 ms, 180 MB | 200 ms, 160 MB | 350 ms, 180 MB |
| `order_all` | 310 ms, 200 MB | 320 ms, 210 MB | 190 ms, 170 MB | 140 ms, 160 MB | 260 ms, 170 MB |
| `order`, of ten million random positions | 330 ms, 200 MB | 580 ms, 210 MB | 470 ms, 170 MB | 410 ms, 160 MB | 580 ms, 180 MB |
| `groups` | 490 ms, 340 MB | 410 ms, 370 MB | 320 ms, 350 MB | 300 ms, 180 MB | 360 ms, 360 MB |
| `matches_in`, a copy | 400 ms, 340 MB | 360 ms, 360 MB | 320 ms, 350 MB | 270 ms, 200 MB | 350 ms, 360 MB |
| `share_repeats` | 380 ms, 340 MB | 330 ms, 370 MB | 310 ms, 350 MB | 280 ms, 180 MB | 340 ms, 360 MB |

- None copies the strings, and each frees its working room before it returns. As after a sort, the allocator may hold on to some of that for reuse.
- Ordering is a sort of positions. It takes 8 bytes for each in its result, 8 more as it works, and the same room for ties as `sort`.
- The other three hash the strings, and take about 35 bytes for each as they work. `groups` returns 8 bytes for each string and 16 for each group.
- A sample decides how much of each string is hashed. Strings whose hashes then collide are settled on one core, by a Map. That's usually a few dozen, but data that misleads the sample is slower, and takes a Map's entry for each such string.
- After sharing, the first `set` took 200 to 650 ms on these, and repacking everything up to 840 ms.

## Rows that share large strings

These are ten million rows that share a few large strings, as after a join. The strings differ in one byte each. test/built/time_limits.stet times most of these.

| One run | 20 of 500 KB | 100 of 2 KB | 2 of 200 KB |
|-|-:|-:|-:|
| `sort` | 750 ms, 160 MB | 1230 ms, 160 MB | 430 ms, 160 MB |
| `order_all` | 710 ms, 240 MB | 1130 ms, 240 MB | 410 ms, 240 MB |
| `groups` | 260 ms, 80 MB | 260 ms, 80 MB | 190 ms, 80 MB |
| `matches_in`, itself | 450 ms, 90 MB | 430 ms, 90 MB | 280 ms, 90 MB |
| `share_repeats` | 300 ms, 160 MB | 290 ms, 160 MB | 210 ms, 160 MB |

- These work on the distinct entries, once the strings are large and each is in dozens of rows. That's for rows on the very same bytes. Strings that only overlap are each read.
- Finding those entries takes one core. In grouping, matching and sharing, it adds about 35 bytes for each other row on each side.
- `==` skips a pair of large strings that it has already compared, and `find` one that it has met in the same 16,384 rows.

## Lower-casing

This is lower-casing ten million strings in turn, beside `set(i, at(i).lower_ascii())`. To measure one, run `stet build bench/lowering.stet -o tmp/lowering && tmp/lowering names lower_case 2`, where 2 means every second string.

| Median of three runs, on a slower machine than the first two tables | `lower_case` | Overwriting |
|-|-:|-:|
| Every name | 650 ms | 830 ms |
| Every second name | 320 ms | 470 ms |
| Every name, after a sort | 850 ms | 2790 ms |
| Every name, with no capitals left | 240 ms | 840 ms |
| Every address, in capitals | 700 ms | 990 ms |
| Every name, after `share_repeats` | 3790 ms | 4200 ms |
| Every address of a log, after `share_repeats` | 1640 ms | 1460 ms |
| Every second one of those | 1130 ms | 1000 ms |

- On every second name, overwriting leaves 75 MB of dead bytes, and with a repack raises the peak by 140 MB. `lower_case` leaves none, and doesn't raise it.
- A string that needs a copy costs the check that found it shared, a search for an earlier copy, and an overwrite. So where nearly all of them do, it can take up to about twice as long as overwriting.
- Each copy that another row may yet need is remembered, in about 60 bytes, until your next change of another kind, or `shrink_entries`.
- Each call reads its string as far as the first capital, even if other rows have the same bytes.
