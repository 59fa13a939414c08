// Sorts rows into the byte order of their strings, and keeps equal ones in the order that they had.
//
// A long list is dealt into buckets, between keys that are sampled from it, and the cores take the
// buckets. Rows are ordered by their stored prefixes first, and only ties are read from blocks.
part sorting_by_rank, sorting_ties, proofs/sorting, proofs/sorting_ties
part proofs/sorting_by_rank, proofs/sorting_stably

import parallel
import random
import sorted/numbers
import ./blocks { Blocks, prefetch_distance }
import ./buckets { Batch, in_bucket, range_of }
import ./distinct { Distinct, max_dealt_agreement, min_rows_per_rank }
import ./entry { Entry, agree_for, padded_word, prefix_size, word_at }
import ./order
import ./sources { Source }
import ./stability
import ./ties {
  Tie, are_in_turn, are_runs_of, are_sorted_but_for, is_shuffle_within, one_tie_is_broken,
  push_ties,
}
import ./windows { IndexMask, Window, is_window_of, window_at, window_size }

// The splitters make a complete binary tree. There's a bucket for the keys that equal each, and one
// for each gap.
const tree_depth = 9
const tree_size = 1 << tree_depth
const bucket_count = 2 * tree_size
const samples_per_splitter = 8

// How many times a bucket that's still too large for one core is dealt again.
const max_redeals = 3

pub spec fn are_in_order<S: Source>(source: S, rows: [S.Row]) -> Bool {
  every j, later in rows {
    every i in 0..j { not is_before(source, later, rows[i]) }
  }
}

pub spec fn is_before<S: Source>(source: S, a: S.Row, b: S.Row) -> Bool {
  source.string_of(a).less(source.string_of(b))
}

// Rows with equal strings are in the order that they had before.
pub spec fn keeps_equals<S: Source>(source: S, rows: [S.Row], before: [S.Row]) -> Bool {
  every string: List<u8> {
    identical(rows_with(source, rows, string), rows_with(source, before, string))
  }
}

pub spec fn rows_with<S: Source>(source: S, rows: [S.Row], string: [u8]) -> [S.Row] {
  opaque

  rows.filter(row => source.string_of(row) == string)
}

// A list of up to `max_undealt` rows is sorted on one core.
pub fn sort<S: Source>(source: S, edit rows: [S.Row], max_undealt: Size = 1 << 14) {
  claim is_permutation(rows, old rows), if source.holds_all(old rows) { are_in_order(source, rows) }
  claim if source.holds_all(old rows) { keeps_equals(source, rows, old rows) }

  if rows.size <= max_undealt { return sort_bucket(source, edit rows, 0) }
  sort_by_dealing(source, edit rows, 0, max(rows.size / 16, max_undealt), max_redeals)
}

fn sort_by_dealing<S: Source>(
  source: S,
  edit rows: [S.Row],
  known: Size,
  max_bucket: Size,
  redeals: Size,
) {
  require not rows.is_empty(), redeals <= max_redeals
  decreases redeals

  spec was_fit = are_tied(source, old rows, known) and (known == 0 or known >= prefix_size)

  claim is_permutation(rows, old rows), if was_fit { are_in_order(source, rows) }
  claim if source.holds_all(old rows) { keeps_equals(source, rows, old rows) }

  // Rows that don't all tie are dealt by their prefixes. A tie may need no dealing, and otherwise
  // is dealt by the bytes that follow all that it agrees on.
  var agreed: Size = 0
  if known > 0 or have_one_prefix(source, rows) {
    proof if was_fit and known == 0 { one_prefix_is_a_tie(source, rows) }
    tied = max(known, prefix_size)
    if end_together(source, rows, tied) {
      proof if was_fit { sizes_settle_a_tie(source, rows, rows, tied) }
      return
    }

    if sort_without_keys(source, edit rows, tied) { return }
    most = max_common_size(source, rows, tied)
    is_deep = most > max_dealt_agreement or redeals == 0
    if is_deep and sort_by_rank(source, edit rows, rows.size / min_rows_per_rank) { return }
    agreed = common_size(source, rows, tied, most)
  }

  max_sorted = if redeals == 0 { rows.size } else { max_bucket }
  var large = deal(source, edit rows, agreed, max_sorted)
  while not large.is_empty() and redeals > 0 {
    invariant if was_fit {
      are_left_tied(source, rows, large, 0) and have_whole_prefixes(large)
    }

    // Each pass reorders one bucket.
    invariant is_permutation(rows, old rows)

    // It keeps the order of the equal strings in that bucket.
    invariant if source.holds_all(old rows) { keeps_equals(source, rows, old rows) }

    decreases large.size

    spec (before, all) = (rows, large)
    tie = large.remove(large.size - 1)
    sort_by_dealing(source, edit rows[tie.start..tie.end], tie.agreed, max_bucket, redeals - 1)

    proof keeping_a_part_keeps_the_whole(source, before, rows, tie.start, tie.end)
    proof if was_fit { last_tie_is_settled(source, before, rows, large, tie, []) }
  }
}

fn have_one_prefix<S: Source>(source: S, rows: [S.Row]) -> Bool {
  require not rows.is_empty()

  claim if result {
    every row in rows { source.entry(row).head() == source.entry(rows[0]).head() }
  }

  first_head = source.entry(rows[0]).head()
  parallel.find_where(rows, row => source.entry(row).head() != first_head) is none
}

// Whether the strings all have one size, of at most `agreed`, so that a tie of them is all equal.
fn end_together<S: Source>(source: S, rows: [S.Row], agreed: Size) -> Bool {
  require not rows.is_empty()

  claim if result {
    every row in rows {
      source.entry(row).size() == source.entry(rows[0]).size() <= agreed
    }
  }

  size = source.entry(rows[0]).size()
  size <= agreed and parallel.find_where(rows, row => source.entry(row).size() != size) is none
}

// Puts the rows in order of bucket, and sorts the buckets of up to `max_sorted` rows. Returns
// the others.
fn deal<S: Source>(source: S, edit rows: [S.Row], agreed: Size, max_sorted: Size) -> List<Tie> {
  require not rows.is_empty()

  claim is_permutation(rows, old rows), are_in_turn(result, 0, rows.size)
  claim max_sorted < rows.size or result.is_empty()
  claim if agreed == 0 or agreed >= prefix_size { have_whole_prefixes(result) }
  claim if are_tied(source, old rows, agreed) { are_left_tied(source, rows, result, 0) }
  claim if source.holds_all(old rows) { keeps_equals(source, rows, old rows) }

  splitters = Splitters.sample(source, rows, agreed)
  spec unsorted = rows
  spec labels = splitters.labels(source, unsorted, agreed)
  batches = parallel.filled_by(buckets.batch_count(rows.size), number => {
    splitters.deal_batch(source, rows, agreed, number)
  })

  bounds = buckets.bounds_of(batches, bucket_count)
  proof buckets.batches_make_buckets(batches, unsorted, labels, bounds)
  parallel.parts(edit rows, bounds, (bucket, edit part) => {
    invariant every done in 0..bucket {
      is_finished(
        source,
        range_of(rows, bounds, done),
        in_bucket(unsorted, labels, done, unsorted.size),
        depth_of(done, agreed),
        max_sorted,
      )
    }

    finish_bucket(source, batches, bucket, edit part, agreed, max_sorted)
  })

  proof if source.holds_all(unsorted) {
    finished_buckets_keep_equals(source, splitters, unsorted, rows, bounds, agreed, max_sorted)
  }

  large = large_buckets(bounds, agreed, max_sorted)
  proof finished_buckets_leave_ties(
    source, splitters, unsorted, rows, bounds, agreed, max_sorted, large,
  )
  large
}

fn finish_bucket<S: Source>(
  source: S,
  batches: [Batch<S.Row>],
  bucket: Size,
  edit part: [S.Row],
  agreed: Size,
  max_sorted: Size,
) {
  spec dealt = buckets.gathered(batches, bucket, batches.size)

  claim if part.size == dealt.size {
    is_finished(source, part, dealt, depth_of(bucket, agreed), max_sorted)
  }

  buckets.gather(batches, bucket, edit part)
  if part.size <= max_sorted { sort_bucket(source, edit part, agreed_in(bucket, agreed)) }
}

fn large_buckets(bounds: [Int], agreed: Size, max_sorted: Size) -> List<Tie> {
  require bounds.size == bucket_count + 1

  claim are_large_buckets(result, bounds, agreed, max_sorted, bucket_count)

  var large = List<Tie>()
  for bucket in 0..bucket_count {
    tie = Tie { start: bounds[bucket], end: bounds[bucket + 1], agreed: agreed_in(bucket, agreed) }
    if tie.end - tie.start > max(max_sorted, 1) { large.push(tie) }
  }

  large
}

fn Splitters.deal_batch<S: Source>(
  self,
  source: S,
  rows: [S.Row],
  agreed: Size,
  number: Size,
) -> Batch<S.Row> {
  require number < buckets.batch_count(rows.size)

  claim result.is_dealt_from(rows, @labels(source, rows, agreed), number, bucket_count)

  batch = buckets.batch_of(rows, number)
  labels = @classify(keys_of(source, batch, agreed))
  Batch.deal(batch, labels, bucket_count, batch[0])
}

// A quick limit on how far the strings can all agree. If it's over `max_dealt_agreement`, none of
// them is shorter than that limit.
fn max_common_size<S: Source>(source: S, rows: [S.Row], known: Size) -> Size {
  require not rows.is_empty()

  first = source.string(rows[0])
  sampled = common_size_with(first, source, sample_of(rows, 16), known, first.size)
  if sampled <= max_dealt_agreement { return sampled }
  parallel.reduce(
    rows,
    sampled,
    (most, row) => min(most, Size(source.entry(row).size())),
    (a, b) => min(a, b),
  )
}

fn sample_of<Row: Plain>(rows: [Row], count: Size) -> List<Row> {
  require not rows.is_empty()

  var rng = random.new(rows.size)
  List.filled_by(count, _ => rows[rng.below(rows.size)])
}

// How far the strings all agree, given that they do for `known` bytes. It stops at `most`.
fn common_size<S: Source>(source: S, rows: [S.Row], known: Size, most: Size) -> Size {
  require not rows.is_empty()

  claim result >= known, if are_tied(source, rows, known) { are_tied(source, rows, result) }

  first = source.string(rows[0])
  sizes = parallel.filled_by(buckets.batch_count(rows.size), number => {
    common_size_with(first, source, buckets.batch_of(rows, number), known, most)
  })

  common = max(sizes.min() else 0, known)
  proof if are_tied(source, rows, known) {
    batches_agree_with_the_first(source, rows, known, sizes, common)
  }

  common
}

fn common_size_with<S: Source>(
  first: [u8],
  source: S,
  batch: [S.Row],
  known: Size,
  most: Size,
) -> Size {
  claim if all_agree_with(first, source, batch, known) {
    all_agree_with(first, source, batch, result)
  }

  var common: Size = min(first.size, most)
  for index, next in batch {
    if common <= known { return known }
    if source.entry_ahead(batch, index) is some(later) { source.blocks().prefetch(later, 0) }

    common = agreement(first, source.string(next), known, common)
  }

  common
}

// How far two strings agree, up to `limit`, given that they do for `known` bytes.
inline fn agreement(a: [u8], b: [u8], known: Size, limit: Size) -> Size {
  require limit <= a.size

  claim result <= limit, if agree_for(a, b, known) { agree_for(a, b, result) }

  is_one_word = limit <= min(known + 8, b.size)
  if is_one_word and word_at(a[..limit], known) == word_at(b[..limit], known) { return limit }

  a[..limit].common_prefix(b).size
}

// The stored prefixes, or if those tie, the 8 bytes that follow what's agreed.
fn keys_of<S: Source>(source: S, rows: [S.Row], agreed: Size) -> List<u64> {
  claim result.size == rows.size, every i, key in result { key == key_of(source, rows[i], agreed) }

  if agreed == 0 { return rows.map(row => u64(source.entry(row).head())) }
  List.filled_by(rows.size, index => {
    if source.entry_ahead(rows, index) is some(later) { source.blocks().prefetch(later, agreed) }

    word_at(source.string(rows[index]), agreed)
  })
}

// The strings in an odd bucket all have the same key.
fn agreed_in(bucket: Int, agreed: Size) -> Size {
  if bucket % 2 == 0 { agreed } else if agreed == 0 { prefix_size } else { agreed + 8 }
}

// In `tree`, the root is at 1, and the children of k are at 2k and 2k + 1. `rising` has the same
// keys from left to right, and then the one at 0, which no key is above.
type Splitters { rising: [u64; tree_size], tree: [u64; tree_size] }
  claim @tree[0] == u64.max_value()
  claim every rank in 0..tree_size { @rising[rank] == @tree[node_for(rank)] }

type Rank = Int where 0 <= it < tree_size

inline fn node_for(rank: Rank) -> Rank {
  leaf = u64(tree_size + rank + 1)
  Int(leaf >> (leaf.trailing_zeros() + 1))
}

fn Splitters.sample<S: Source>(source: S, rows: [S.Row], agreed: Size) -> Splitters {
  require not rows.is_empty()

  count = min(tree_size * samples_per_splitter, rows.size)
  var keys = keys_of(source, sample_of(rows, count), agreed)
  numbers.sort_u64s(edit keys)

  var rising = [u64(0); tree_size], tree = [u64.max_value(); tree_size]
  for rank in 0..tree_size - 1 { tree[node_for(rank)] = keys[(rank + 1) * count / tree_size] }
  for rank in 0..tree_size { rising[rank] = tree[node_for(rank)] }
  Splitters { rising, tree }
}

// Returns each key's bucket. It takes them all down the tree a few levels at a time, so that no
// step waits for the one before.
fn Splitters.classify(self, keys: [u64]) -> List<u16> {
  claim result.size == keys.size, every i, label in result { label == @label(keys[i]) }

  var out = List.filled(keys.size, u16(1))
  for round in 0..tree_depth / 3 {
    invariant out.size == keys.size, every i, node in out { node == @descend(keys[i], 3 * round) }

    for index, key in keys {
      out[index] = u16(@child(@child(@child(out[index], key), key), key))
    }
  }

  for index, key in keys {
    rank = out[index] - tree_size
    out[index] = 2 * rank + u16(Int(@rising[rank] == key))
  }

  out
}

inline fn Splitters.child(self, node: Int, key: u64) -> Int { 2 * node + Int(@tree[node] < key) }
