// Finds a string, or where it belongs among sorted entries.
//
// A binary search of a long vector waits for memory twice at most of its steps, for an entry and
// then for its block. A tree of keys has few steps, and only reads a string where keys tie.
part proofs/searching

import parallel
import ./blocks { Blocks }
import ./distinct { Rereads }
import ./entry {
  Entry, agree_for, padded_byte, padded_half, padded_word, common_prefix_size, word_at,
}
import ./order { Probe }

pub spec fn is_first_place(place: Int?, strings: [[u8]], string: [u8]) -> Bool {
  (if place is some(found) { 0 <= found < strings.size and strings[found] == string })
    and every i in 0..(place else strings.size) { strings[i] != string }
}

pub spec fn are_sorted(strings: [[u8]]) -> Bool {
  every j in 0..strings.size {
    every i in 0..j { not strings[j].less(strings[i]) }
  }
}

// The strings before the bound, and only those, are less than this one.
pub spec fn is_lower_bound(bound: Int, strings: [[u8]], string: [u8]) -> Bool {
  0 <= bound <= strings.size
    and every i in 0..strings.size { strings[i].less(string) == (i < bound) }
}

const batch_size = 1 << 14

// The first position that has this string.
pub fn find(blocks: Blocks, entries: [Entry], string: [u8]) -> Int? {
  spec strings = blocks.strings_of(entries)

  claim if blocks.holds_all(entries) { is_first_place(result, strings, string) }

  probe = Probe(blocks, string)
  if find_in_batch(blocks, entries, 0, probe) is some(found) { return found }

  // Each round is longer than all before it, so an early match doesn't cost a whole pass.
  var start: Size = batch_size
  while start < entries.size {
    (first, end) = (start, min(4 * start, entries.size))
    found = parallel.filled_by((end - first).ceil_div(batch_size), number => {
      find_in_batch(blocks, entries, first + number * batch_size, probe)
    })

    for number, position in found {
      invariant if blocks.holds_all(entries) {
        every i in 0..min(first + number * batch_size, entries.size) { strings[i] != string }
      }

      if position is not none { return position }
    }

    start = end
  }

  none
}

fn find_in_batch(blocks: Blocks, entries: [Entry], start: Size, probe: Probe) -> Int? {
  spec end = min(start + batch_size, entries.size)

  claim if result is some(found) { start <= found < end }
  claim if blocks.holds_all(entries) and probe.suits(blocks) {
    (if result is some(found) { blocks.string_of(entries[found]) == probe.string })
      and every i in start..(result else end) { blocks.string_of(entries[i]) != probe.string }
  }

  var rereads = Rereads<Entry>(blocks.live_bytes / (entries.size / batch_size + 1))
  for position in start..min(start + batch_size, entries.size) {
    invariant if blocks.holds_all(entries) {
      every earlier in rereads.seen { blocks.string_of(earlier) != probe.string }
    }

    entries.prefetch(position + 128)
    next = entries[position]
    if not probe.may_match(next) or rereads.is_repeat(next, probe.string.size) { continue }
    if probe.matches(blocks, next) { return position }
  }

  none
}

// A shorter vector fits in a core's cache, so it gains little from a tree.
pub const min_tree_size = 1 << 13

// With these, a tree takes about 6 bytes for each string.
const leaf_size = 16
const fanout = 16

// Keys leave out at most this much of a common prefix, so that huge strings aren't read through.
const max_skipped = 1024

// A string's next 23 bytes, padded with zeros, and then how many it has left, up to 24. So two
// strings with the same key are either equal, or both go on past it.
type Key { high: u64, middle: u64, low: u64 }

inline fn Key.new(string: [u8], offset: Size) -> Key {
  claim result.describes(string, offset)

  left = min(string.size - offset, 24)
  low = (word_at(string, offset + 16) & ~u64(255)) | u64(left)
  Key { high: word_at(string, offset), middle: word_at(string, offset + 8), low }
}

inline fn Key.is_cut_short(self) -> Bool { (@low & 255) == 24 }

inline fn Key.is_below(self, other: Key) -> Bool {
  by_rest = (@middle < other.middle) | ((@middle == other.middle) & (@low < other.low))
  (@high < other.high) | ((@high == other.high) & by_rest)
}

// The keys that divide a range of entries into equal steps. They skip the bytes that the strings at
// both ends begin with, since any string that belongs between those has them too.
type Node { skipped: Size, keys: [Key; fanout - 1] }

fn Node.new(blocks: Blocks, entries: [Entry], start: Size, step: Size) -> Node {
  require start < entries.size

  claim result.divides(blocks.strings_of(entries), start, step)

  var samples = [entries[start]; fanout + 1]
  for k in 1..fanout + 1 {
    samples[k] = entries[min(start + k * step, entries.size - 1)]
  }

  for sample in samples { blocks.prefetch_rest(sample, 0) }

  skipped = skipped_between(blocks, samples[0], samples[fanout])
  var keys = [Key { high: 0, middle: 0, low: 0 }; fanout - 1]
  for k in 1..fanout { keys[k - 1] = Key(blocks.string(samples[k]), skipped) }
  Node { skipped, keys }
}

// The lowest level has a key for every entry, so its keys are only the next 4 bytes.
type Leaf { skipped: u32, keys: [u32; leaf_size - 1] }

inline fn leaf_key(string: [u8], offset: Size) -> u32 {
  claim result == padded_half(string, offset)

  u32(word_at(string, offset) >> 32)
}

fn Leaf.new(blocks: Blocks, entries: [Entry], start: Size) -> Leaf {
  require start < entries.size

  claim result.divides(blocks.strings_of(entries), start)

  last = entries.size - 1
  for later in entries[min(start + 2 * leaf_size, last)..].first_items(leaf_size) {
    blocks.prefetch_rest(later, 0)
  }

  skipped = skipped_between(blocks, entries[start], entries[min(start + leaf_size, last)])
  var keys = [u32(0); leaf_size - 1]
  for k in 1..leaf_size {
    keys[k - 1] = leaf_key(blocks.string(entries[min(start + k, last)]), skipped)
  }

  Leaf { skipped: u32(skipped), keys }
}

fn skipped_between(blocks: Blocks, first: Entry, last: Entry) -> Size {
  claim result <= max_skipped
  claim begin_alike(blocks.string_of(first), blocks.string_of(last), result)

  blocks.string(first).first_items(max_skipped).common_prefix(blocks.string(last)).size
}

type Level { step: Size, nodes: List<Node> }

// It's only good for as long as the entries have the same strings in the same order.
pub type SearchTree { leaves: List<Leaf>, levels: List<Level> }

// Whether entries leave most neighbors unsettled, by a sample. If not, a search seldom needs a
// block, and making a tree would read blocks that the sort had no need of.
pub fn is_worth_a_tree(sorted: [Entry]) -> Bool {
  claim if result { sorted.size >= min_tree_size }

  if sorted.size < min_tree_size { return false }
  var unsettled = 0
  for sample in 0..256 {
    position = sorted.size / 256 * sample
    unsettled += Int(order.needs_blocks(sorted[position], sorted[position + 1]))
  }

  unsettled > 128
}

pub fn SearchTree.new(blocks: Blocks, sorted: [Entry]) -> SearchTree {
  require not sorted.is_empty()

  spec strings = blocks.strings_of(sorted)

  claim result.indexes(strings)

  var levels = List<Level>(), step: Size = leaf_size
  while step < sorted.size {
    invariant step == width_of(levels, levels.size), step > 0
    invariant every i, level in levels {
      level.step == width_of(levels, i) and level.divides(strings)
    }

    width = step * fanout
    nodes = parallel.filled_by(sorted.size.ceil_div(width), number => {
      Node(blocks, sorted, number * width, step)
    })

    levels.push(Level { step, nodes })
    step = width
  }

  leaves = parallel.filled_by(sorted.size.ceil_div(leaf_size), number => {
    Leaf(blocks, sorted, number * leaf_size)
  })

  SearchTree { leaves, levels }
}

// The number of strings that are less than this one.
pub fn SearchTree.lower_bound(self, blocks: Blocks, sorted: [Entry], string: [u8]) -> Int {
  spec strings = blocks.strings_of(sorted)
  spec is_fit = blocks.holds_all(sorted) and are_sorted(strings) and @indexes(strings)

  claim if is_fit { is_lower_bound(result, strings, string) } by {
    neighbors_fix_the_bound(result, strings, string)
  }

  probe = Probe(blocks, string)
  last = sorted.size - 1
  if not probe.is_after(blocks, sorted[0]) { return 0 }
  if probe.is_after(blocks, sorted[last]) { return sorted.size }

  // The string is after the entry that starts range `number`, and not after the one that ends it.
  var number: Size = 0
  for depth, level in reverse @levels {
    spec width = width_of(@levels, depth)

    invariant if is_fit { falls_within(string, strings, number * width, width) }

    level.nodes.prefetch(number)
    start = number * fanout * level.step
    prove if is_fit {
      level.step > 0 and falls_within(string, strings, start, fanout * level.step)
    }

    prove if is_fit { start < strings.size }
    prove if is_fit {
      number < level.nodes.size and level.nodes[number].divides(strings, start, level.step)
    }

    number =
      number * fanout + level.nodes[number].steps_before(blocks, sorted, probe, start, level.step)
  }

  // The leaf's entries are fetched along with it, in case its keys tie.
  start = number * leaf_size
  @leaves.prefetch(number)
  for line in 0..leaf_size / 4 + 1 { sorted.prefetch(start + line * 4) }
  start + 1 + @leaves[number].steps_before(blocks, sorted, probe, start)
}

// How many of a node's steps lie wholly before the probe.
inline fn Node.steps_before(
  self,
  blocks: Blocks,
  sorted: [Entry],
  probe: Probe,
  start: Int,
  step: Size,
) -> Int {
  spec strings = blocks.strings_of(sorted)
  spec is_fit = can_search(blocks, sorted, probe)
    and @divides(strings, start, step)
    and falls_within(probe.string, strings, start, fanout * step)

  claim 0 <= result < fanout
  claim if is_fit {
    falls_within(probe.string, strings, start + result * step, step)
  }

  key = Key(probe.string, @skipped)
  (below, tied) = @place_of(key)
  proof if is_fit {
    node_keys_place_a_string(self, strings, start, step, probe.string, key, below, tied)
  }

  if tied == 0 { return below }
  below + count_before(blocks, sorted, probe, start + below * step, step, tied)
}

// How many of a node's keys are below this one, and how many more can't be told from it.
inline fn Node.place_of(self, key: Key) -> (Int, Int) {
  claim 0 <= result.0, 0 <= result.1, result.0 + result.1 < fanout
  claim @places(key, result.0, result.1)

  var below = 0
  for stride in [8, 4, 2, 1] {
    below += stride * Int(@keys[below + stride - 1].is_below(key))
  }

  var tied = 0
  while below + tied < fanout - 1 and @keys[below + tied] == key and key.is_cut_short() {
    tied += 1
  }

  (below, tied)
}

inline fn Leaf.steps_before(
  self,
  blocks: Blocks,
  sorted: [Entry],
  probe: Probe,
  start: Int,
) -> Int {
  spec strings = blocks.strings_of(sorted)
  spec is_fit = can_search(blocks, sorted, probe)
    and @divides(strings, start)
    and falls_within(probe.string, strings, start, leaf_size)

  claim 0 <= result < leaf_size
  claim if is_fit { falls_within(probe.string, strings, start + result, 1) }

  key = leaf_key(probe.string, @skipped)
  var below = 0, tied = 0
  for seen, other in @keys {
    invariant 0 <= below, 0 <= tied, below + tied <= seen
    invariant if is_fit { sample(strings, start + below).less(probe.string) }
    invariant if is_fit and below + tied < seen {
      not sample(strings, start + below + tied + 1).less(probe.string)
    }

    proof if is_fit {
      leaf_key_orders_a_string(self, strings, start, probe.string, seen)
    }

    below += Int(other < key)
    tied += Int(other == key)
  }

  below + count_before(blocks, sorted, probe, start + below, 1, tied)
}

// Of the `count` entries that follow `start` at this step, how many are before the probe. All
// that might be read are fetched at once.
inline fn count_before(
  blocks: Blocks,
  sorted: [Entry],
  probe: Probe,
  start: Int,
  step: Int,
  count: Int,
) -> Int {
  require 0 <= count < fanout

  spec strings = blocks.strings_of(sorted)
  spec is_fit = can_search(blocks, sorted, probe)
    and falls_within(probe.string, strings, start, (count + 1) * step)

  claim 0 <= result <= count
  claim if is_fit {
    falls_within(probe.string, strings, start + result * step, step)
  }

  last = sorted.size - 1
  for k in 1..count + 1 { probe.prefetch(blocks, sorted[min(start + k * step, last)]) }
  var low = 0, high = count
  while low < high {
    invariant 0 <= low <= high <= count
    invariant if is_fit { sample(strings, start + low * step).less(probe.string) }
    invariant if is_fit {
      not sample(strings, start + (high + 1) * step).less(probe.string)
    }

    middle = (low + high) / 2
    if probe.is_after(blocks, sorted[min(start + (middle + 1) * step, last)]) {
      low = middle + 1
    } else {
      high = middle
    }
  }

  low
}

// The same without a tree. It's a binary search that fetches ahead for both of its next steps.
pub fn lower_bound(blocks: Blocks, sorted: [Entry], string: [u8]) -> Int {
  spec strings = blocks.strings_of(sorted)
  spec is_fit = blocks.holds_all(sorted) and are_sorted(strings)

  claim if is_fit { is_lower_bound(result, strings, string) }

  probe = Probe(blocks, string)
  var low: Size = 0, high = sorted.size
  while low < high {
    invariant if is_fit and low > 0 { strings[low - 1].less(string) }
    invariant if is_fit and high < sorted.size { not strings[high].less(string) }

    middle = (low + high) / 2
    if sorted.size >= min_tree_size {
      (left, right) = ((low + middle) / 2, min((middle + 1 + high) / 2, high - 1))
      for twice in [low + left, left + 1 + middle, middle + 1 + right, right + 1 + high] {
        sorted.prefetch(twice / 2)
      }

      probe.prefetch(blocks, sorted[left])
      probe.prefetch(blocks, sorted[right])
    }

    if probe.is_after(blocks, sorted[middle]) { low = middle + 1 } else { high = middle }
  }

  low
}
