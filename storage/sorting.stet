// Sorts entries into byte order, and keeps equal strings in the order that they had.
//
// A long list is dealt into buckets, between keys that are sampled from it, and the cores share the
// buckets. Entries are ordered by their stored prefixes first, and only ties are read from blocks.
part sorting_ties, proofs/sorting, proofs/sorting_ties

import parallel
import random
import sorted/numbers
import ./blocks { Blocks, prefetch_distance }
import ./buckets { Batch, in_bucket, range_of }
import ./entry { Entry, agree_for, padded_word, prefix_size, word_at }
import ./order
import ./runs { Tie, are_in_turn, are_runs_of, are_sorted_but_for, is_shuffle_within }
import ./windows { IndexMask, Window, is_window_of, window_at, window_size }

// The splitters make a complete binary tree. There's a bucket for the keys that equal each, and one
// for each gap.
const tree_depth = 9
const tree_size = 1 << tree_depth
const bucket_count = 2 * tree_size
const samples_per_splitter = 8

// How many times a bucket that's still too large for one core is dealt again.
const max_redeals = 3

pub spec fn are_in_order(blocks: Blocks, entries: [Entry]) -> Bool {
  every j, later in entries {
    every i in 0..j { not is_before(blocks, later, entries[i]) }
  }
}

pub spec fn is_before(blocks: Blocks, a: Entry, b: Entry) -> Bool {
  blocks.string_of(a).less(blocks.string_of(b))
}

// A list of up to `max_undealt` entries is sorted on one core.
pub fn sort(blocks: Blocks, edit entries: [Entry], max_undealt: Size = 1 << 14) {
  claim is_permutation(entries, old entries),
    if blocks.holds_all(old entries) { are_in_order(blocks, entries) }

  if entries.size <= max_undealt { return sort_bucket(blocks, edit entries, 0) }
  sort_by_dealing(blocks, edit entries, 0, max(entries.size / 16, max_undealt), max_redeals)
}

fn sort_by_dealing(
  blocks: Blocks,
  edit entries: [Entry],
  known: Size,
  max_bucket: Size,
  redeals: Size,
) {
  require not entries.is_empty(), redeals <= max_redeals
  decreases redeals

  spec was_fit = are_tied(blocks, old entries, known) and (known == 0 or known >= prefix_size)

  claim is_permutation(entries, old entries), if was_fit { are_in_order(blocks, entries) }

  is_tie = known > 0 or have_one_prefix(entries)
  proof if was_fit and is_tie and known == 0 { one_prefix_is_a_tie(blocks, entries) }
  if is_tie and sort_without_keys(blocks, edit entries, max(known, prefix_size)) { return }

  agreed = if is_tie { common_size(blocks, entries, max(known, prefix_size)) } else { 0 }
  max_sorted = if redeals == 0 { entries.size } else { max_bucket }
  var large = deal(blocks, edit entries, agreed, max_sorted)
  while not large.is_empty() and redeals > 0 {
    invariant if was_fit {
      are_left_tied(blocks, entries, large, 0) and have_whole_prefixes(large)
    }

    decreases large.size

    spec (before, all) = (entries, large)
    tie = large.remove(large.size - 1)
    sort_by_dealing(blocks, edit entries[tie.start..tie.end], tie.agreed, max_bucket, redeals - 1)

    proof if was_fit { last_tie_is_settled(blocks, before, entries, large, tie, []) }
  }
}

fn have_one_prefix(entries: [Entry]) -> Bool {
  require not entries.is_empty()

  claim if result {
    every entry in entries { entry.head() == entries[0].head() }
  }

  first_head = entries[0].head()
  parallel.find_where(entries, entry => entry.head() != first_head) is none
}

// Puts the entries in order of bucket, and sorts the buckets of up to `max_sorted` entries. Returns
// the others.
fn deal(blocks: Blocks, edit entries: [Entry], agreed: Size, max_sorted: Size) -> List<Tie> {
  require not entries.is_empty()

  claim is_permutation(entries, old entries), are_in_turn(result, 0, entries.size)
  claim max_sorted < entries.size or result.is_empty()
  claim if agreed == 0 or agreed >= prefix_size { have_whole_prefixes(result) }
  claim if are_tied(blocks, old entries, agreed) { are_left_tied(blocks, entries, result, 0) }

  splitters = Splitters.sample(blocks, entries, agreed)
  spec unsorted = entries
  spec labels = splitters.labels(blocks, unsorted, agreed)
  batches = parallel.filled_by(buckets.batch_count(entries.size), number => {
    splitters.deal_batch(blocks, entries, agreed, number)
  })

  bounds = buckets.bounds_of(batches, bucket_count)
  proof buckets.batches_make_buckets(batches, unsorted, labels, bounds)
  parallel.parts(edit entries, bounds, (bucket, edit part) => {
    invariant entries.size == unsorted.size
    invariant every done in 0..bucket {
      is_finished(
        blocks,
        range_of(entries, bounds, done),
        in_bucket(unsorted, labels, done, unsorted.size),
        depth_of(done, agreed),
        max_sorted,
      )
    }

    finish_bucket(blocks, batches, bucket, edit part, agreed, max_sorted)
  })

  large = large_buckets(bounds, agreed, max_sorted)
  proof finished_buckets_leave_ties(
    blocks, splitters, unsorted, entries, bounds, agreed, max_sorted, large,
  )
  large
}

fn finish_bucket(
  blocks: Blocks,
  batches: [Batch<Entry>],
  bucket: Size,
  edit part: [Entry],
  agreed: Size,
  max_sorted: Size,
) {
  spec dealt = buckets.gathered(batches, bucket, batches.size)

  claim if part.size == dealt.size {
    is_finished(blocks, part, dealt, depth_of(bucket, agreed), max_sorted)
  }

  buckets.gather(batches, bucket, edit part)
  if part.size <= max_sorted { sort_bucket(blocks, edit part, agreed_in(bucket, agreed)) }
}

fn large_buckets(bounds: [Int], agreed: Size, max_sorted: Size) -> List<Tie> {
  require bounds.size == bucket_count + 1

  claim are_large_buckets(result, bounds, agreed, max_sorted, bucket_count)

  var large = List<Tie>()
  for bucket in 0..bucket_count {
    tie = Tie { start: bounds[bucket], end: bounds[bucket + 1], agreed: agreed_in(bucket, agreed) }
    if tie.end - tie.start > max(max_sorted, 1) { large.push(tie) }
  }

  large
}

fn Splitters.deal_batch(
  self,
  blocks: Blocks,
  entries: [Entry],
  agreed: Size,
  number: Size,
) -> Batch<Entry> {
  require number < buckets.batch_count(entries.size)

  claim result.is_dealt_from(entries, @labels(blocks, entries, agreed), number, bucket_count)

  batch = buckets.batch_of(entries, number)
  labels = @classify(keys_of(blocks, batch, agreed))
  Batch.deal(batch, labels, bucket_count, Entry.short(""))
}

// How far the strings all agree, given that they do for `known` bytes.
fn common_size(blocks: Blocks, entries: [Entry], known: Size) -> Size {
  require not entries.is_empty()

  claim result >= known, if are_tied(blocks, entries, known) { are_tied(blocks, entries, result) }

  first = blocks.string(entries[0])
  sizes = parallel.filled_by(buckets.batch_count(entries.size), number => {
    common_size_with(first, blocks, buckets.batch_of(entries, number), known)
  })

  common = max(sizes.min() else 0, known)
  proof if are_tied(blocks, entries, known) {
    batches_agree_with_the_first(blocks, entries, known, sizes, common)
  }

  common
}

fn common_size_with(first: [u8], blocks: Blocks, batch: [Entry], known: Size) -> Size {
  claim if all_agree_with(first, blocks, batch, known) {
    all_agree_with(first, blocks, batch, result)
  }

  var common: Size = first.size
  for index, next in batch {
    if common <= known { return known }
    if batch.get(index + prefetch_distance) is some(later) { blocks.prefetch(later, 0) }
    common = agreement(first, blocks.string(next), known, common)
  }

  common
}

// How far two strings agree, up to `limit`, given that they do for `known` bytes.
inline fn agreement(a: [u8], b: [u8], known: Size, limit: Size) -> Size {
  require limit <= a.size

  claim result <= limit, if agree_for(a, b, known) { agree_for(a, b, result) }

  is_one_word = limit <= min(known + 8, b.size)
  if is_one_word and word_at(a[..limit], known) == word_at(b[..limit], known) { return limit }

  a[..limit].common_prefix(b).size
}

// The stored prefixes, or if those tie, the 8 bytes that follow what's agreed.
fn keys_of(blocks: Blocks, entries: [Entry], agreed: Size) -> List<u64> {
  claim result.size == entries.size,
    every i, key in result { key == key_of(blocks, entries[i], agreed) }

  if agreed == 0 { return entries.map(entry => u64(entry.head())) }
  List.filled_by(entries.size, index => {
    if entries.get(index + prefetch_distance) is some(later) { blocks.prefetch(later, agreed) }
    word_at(blocks.string(entries[index]), agreed)
  })
}

// The strings in an odd bucket all have the same key.
fn agreed_in(bucket: Int, agreed: Size) -> Size {
  if bucket % 2 == 0 { agreed } else if agreed == 0 { prefix_size } else { agreed + 8 }
}

// In `tree`, the root is at 1, and the children of k are at 2k and 2k + 1. `rising` has the same
// keys from left to right, and then the one at 0, which no key is above.
type Splitters { rising: [u64; tree_size], tree: [u64; tree_size] }
  claim @tree[0] == u64.max_value()
  claim every rank in 0..tree_size { @rising[rank] == @tree[node_for(rank)] }

type Rank = Int where 0 <= it < tree_size

inline fn node_for(rank: Rank) -> Rank {
  leaf = u64(tree_size + rank + 1)
  Int(leaf >> (leaf.trailing_zeros() + 1))
}

fn Splitters.sample(blocks: Blocks, entries: [Entry], agreed: Size) -> Splitters {
  require not entries.is_empty()

  var rng = random.new(entries.size)
  count = min(tree_size * samples_per_splitter, entries.size)
  var keys = keys_of(blocks, List.filled_by(count, _ => entries[rng.below(entries.size)]), agreed)
  numbers.sort_u64s(edit keys)

  var rising = [u64(0); tree_size], tree = [u64.max_value(); tree_size]
  for rank in 0..tree_size - 1 { tree[node_for(rank)] = keys[(rank + 1) * count / tree_size] }
  for rank in 0..tree_size { rising[rank] = tree[node_for(rank)] }
  Splitters { rising, tree }
}

// Returns each key's bucket. It takes them all down the tree a few levels at a time, so that no
// step waits for the one before.
fn Splitters.classify(self, keys: [u64]) -> List<u16> {
  claim result.size == keys.size, every i, label in result { label == @label(keys[i]) }

  var out = List.filled(keys.size, u16(1))
  for round in 0..tree_depth / 3 {
    invariant out.size == keys.size, every i, node in out { node == @descend(keys[i], 3 * round) }

    for index, key in keys {
      out[index] = u16(@child(@child(@child(out[index], key), key), key))
    }
  }

  for index, key in keys {
    rank = out[index] - tree_size
    out[index] = 2 * rank + u16(Int(@rising[rank] == key))
  }

  out
}

inline fn Splitters.child(self, node: Int, key: u64) -> Int { 2 * node + Int(@tree[node] < key) }
