// Sorts entries into byte order, and keeps equal strings in the order that they had.
//
// A long list is dealt into buckets, between keys that are sampled from it, and the cores share the
// buckets. Entries are ordered by their stored prefixes first, and only ties are read from blocks.
part sorting_ties, proofs/sorting_ties

import parallel
import random
import sorted/numbers
import ./blocks { Blocks, prefetch_distance }
import ./buckets { Batch }
import ./entry { Entry, agree_for, prefix_size, word_at }
import ./order
import ./runs { Tie, are_in_turn, are_runs_of, are_sorted_but_for, is_shuffle_within }
import ./windows { IndexMask, Window, is_window_of, window_at, window_size }

// The splitters make a complete binary tree. There's a bucket for the keys that equal each, and one
// for each gap.
const tree_depth = 9
const tree_size = 1 << tree_depth
const bucket_count = 2 * tree_size
const samples_per_splitter = 8

// How many times a bucket that's still too large for one core is dealt again.
const max_redeals = 3

pub spec fn are_in_order(blocks: Blocks, entries: [Entry]) -> Bool {
  every j, later in entries {
    every i in 0..j { not is_before(blocks, later, entries[i]) }
  }
}

pub spec fn is_before(blocks: Blocks, a: Entry, b: Entry) -> Bool {
  blocks.string_of(a).less(blocks.string_of(b))
}

// A list of up to `max_undealt` entries is sorted on one core.
pub fn sort(blocks: Blocks, edit entries: [Entry], max_undealt: Size = 1 << 14) {
  if entries.size <= max_undealt { return sort_bucket(blocks, edit entries, 0) }
  sort_by_dealing(blocks, edit entries, 0, max(entries.size / 16, max_undealt), max_redeals)
}

fn sort_by_dealing(
  blocks: Blocks,
  edit entries: [Entry],
  known: Size,
  max_bucket: Size,
  redeals: Int,
) {
  first_head = entries[0].head()
  is_tie = known > 0 or parallel.find_where(entries, entry => entry.head() != first_head) is none
  if is_tie and sort_without_keys(blocks, edit entries, max(known, prefix_size)) { return }

  agreed = if is_tie { common_size(blocks, entries, max(known, prefix_size)) } else { 0 }
  splitters = Splitters.sample(blocks, entries, agreed)
  bounds = deal(
    blocks,
    edit entries,
    splitters,
    agreed,
    if redeals == 0 { entries.size } else { max_bucket },
  )
  for bucket in 0..bucket_count {
    edit part = entries[bounds[bucket]..bounds[bucket + 1]]
    if part.size > max_bucket and redeals > 0 {
      // allow(may-not-terminate): each call has one redeal fewer.
      sort_by_dealing(blocks, edit part, agreed_in(bucket, agreed), max_bucket, redeals - 1)
    }
  }
}

// Puts the entries in order of bucket, and sorts the buckets of up to `max_bucket` entries. Returns
// where each bucket starts, and where the last ends.
fn deal(
  blocks: Blocks,
  edit entries: [Entry],
  splitters: Splitters,
  agreed: Size,
  max_bucket: Size,
) -> List<Int> {
  batches = parallel.filled_by(buckets.batch_count(entries.size), number => {
    splitters.deal_batch(blocks, entries, agreed, number)
  })

  bounds = buckets.bounds_of(batches, bucket_count)
  parallel.parts(edit entries, bounds, (bucket, edit part) => {
    buckets.gather(batches, bucket, edit part)
    if part.size <= max_bucket { sort_bucket(blocks, edit part, agreed_in(bucket, agreed)) }
  })

  bounds
}

fn Splitters.deal_batch(
  self,
  blocks: Blocks,
  entries: [Entry],
  agreed: Size,
  number: Size,
) -> Batch<Entry> {
  require number < buckets.batch_count(entries.size)

  batch = buckets.batch_of(entries, number)
  var labels = List.filled(batch.size, u16(0))
  @classify(keys_of(blocks, batch, agreed), edit labels)
  Batch.deal(batch, labels, bucket_count, Entry.short(""))
}

// How far the strings all agree, given that they do for `known` bytes.
fn common_size(blocks: Blocks, entries: [Entry], known: Size) -> Size {
  first = blocks.string(entries[0])
  sizes = parallel.map(entries.chunks(1 << 14).list(), batch => {
    var common: Size = first.size
    for index, entry in batch {
      if common <= known { break }
      if batch.get(index + prefetch_distance) is some(later) { blocks.prefetch(later, 0) }
      string = blocks.string(entry)
      is_one_word = common <= min(known + 8, string.size)
      if is_one_word and word_at(string[..common], known) == word_at(first[..common], known) {
        continue
      }

      common = first[..common].common_prefix(string).size
    }

    common
  })

  max(sizes.min() else 0, known)
}

// The stored prefixes, or if those tie, the 8 bytes that follow what's agreed.
fn keys_of(blocks: Blocks, entries: [Entry], agreed: Size) -> List<u64> {
  if agreed == 0 { return entries.map(entry => u64(entry.head())) }
  List.filled_by(entries.size, index => {
    if entries.get(index + prefetch_distance) is some(later) { blocks.prefetch(later, agreed) }
    word_at(blocks.string(entries[index]), agreed)
  })
}

// The strings in an odd bucket all have the same key.
fn agreed_in(bucket: Int, agreed: Size) -> Size {
  if bucket % 2 == 0 { agreed } else if agreed == 0 { prefix_size } else { agreed + 8 }
}

// In `tree`, the root is at 1, and the children of k are at 2k and 2k + 1.
type Splitters { rising: [u64; tree_size], tree: [u64; tree_size] }

fn Splitters.sample(blocks: Blocks, entries: [Entry], agreed: Size) -> Splitters {
  var rng = random.new(entries.size)
  count = min(tree_size * samples_per_splitter, entries.size)
  var keys = keys_of(blocks, List.filled_by(count, _ => entries[rng.below(entries.size)]), agreed)
  numbers.sort_u64s(edit keys)

  var rising = [u64.max_value(); tree_size], tree = [u64(0); tree_size]
  for rank in 1..tree_size {
    rising[rank - 1] = keys[rank * count / tree_size]
    tree[(tree_size + rank) >> (u64(rank).trailing_zeros() + 1)] = rising[rank - 1]
  }

  Splitters { rising, tree }
}

// Takes all the keys down the tree a level at a time, so that no step waits for the one before.
fn Splitters.classify(self, keys: [u64], edit out: [u16]) {
  require keys.size == out.size

  out.fill(1)
  for _ in 0..tree_depth / 3 {
    for index, key in keys {
      out[index] = u16(@child(@child(@child(out[index], key), key), key))
    }
  }

  for index, key in keys {
    rank = out[index] - tree_size
    out[index] = 2 * rank + u16(Int(@rising[rank] == key))
  }
}

inline fn Splitters.child(self, node: Int, key: u64) -> Int { 2 * node + Int(@tree[node] < key) }
