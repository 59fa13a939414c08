// Finds, for each of our strings, the first of theirs that equals it.
//
// Each string is hashed to a key, and a table of their keys proposes a match, which is then
// compared. The few proposals that turn out wrong are settled by a Map, on one core.
//
// That reads a string for each row, so rows that repeat a large entry are left out first.
part proofs/matching

import parallel
import random
import ./blocks { prefetch_distance }
import ./buckets
import ./distinct { Distinct }
import ./entry { Entry }
import ./hashing { Look, Reach, are_keys, key_for, key_of, look_of, write_keys }
import ./key_table { KeyTable }
import ./order
import ./sources { Column, Source }

// If `is_one`, the two are the same vector, so entries that have the same place have equal strings.
pub data Pair { ours: Column, theirs: Column, is_one: Bool }

// Each step of a match is taken for this many strings in turn, which then are still in the cache.
const chunk_size = 1 << 11

// It stands for a match that has yet to be settled.
const in_doubt = -1

// For each of our positions, the first of theirs that has its string, or their size if none does.
pub fn Pair.first_matches(self) -> List<Int> {
  claim if @is_sound() { @are_first_matches(result) }

  // One vector is thinned only once.
  ours = Distinct.thinned(@ours.blocks, @ours.entries)
  others = if @is_one { none } else { Distinct.thinned(@theirs.blocks, @theirs.entries) }
  theirs = if @is_one { ours } else { others }
  pair = Pair { ours: thinned(@ours, ours), theirs: thinned(@theirs, theirs), is_one: @is_one }
  var firsts = pair.first_matches_by(pair.choose_reach())

  // The matches become rows of their whole column, and then each of our rows gets one.
  spec half_thinned = Pair { ours: pair.ours, theirs: @theirs, is_one: false }
  if theirs is some(kept) {
    proof if @is_sound() { thinning_theirs_keeps_matches(half_thinned, kept, firsts) }
    firsts = kept.positions_of(firsts)
  }

  kept = ours else return firsts
  proof if @is_sound() { thinning_ours_keeps_matches(self, kept, firsts) }
  kept.spread(firsts)
}

// The rows of a column that are left to be matched.
fn thinned(column: Column, kept: Distinct?) -> Column {
  if kept is some(found) {
    Column { blocks: column.blocks, entries: found.entries }
  } else {
    column
  }
}

// Any reach gives the same answer.
fn Pair.first_matches_by(self, reach: Reach) -> List<Int> {
  claim if @is_sound() { @are_first_matches(result) }

  their_keys = hashing.all_keys(@theirs, reach)
  table = KeyTable(their_keys)
  var firsts = @propose(table, their_keys, reach)
  proof if @is_sound() { verdicts_are_true(self, table, their_keys, reach, firsts) }
  doubts = positions_where(firsts, first => first == in_doubt)
  if doubts.is_empty() { return firsts }

  // In one vector, a string that's in doubt can only equal others that are.
  if @is_one {
    @settle(doubts, doubts, edit firsts)
  } else {
    wanted = Set.of(doubts.map(doubt => key_of(@ours, doubt, reach)))
    @settle(doubts, positions_where(their_keys, key => wanted.has(key)), edit firsts)
  }

  firsts
}

// The table's answer for each of our strings, or `in_doubt` where that isn't a match.
fn Pair.propose(self, table: KeyTable, their_keys: [u64], reach: Reach) -> List<Int> {
  spec is_fit = @is_sound()
    and their_keys.size == @theirs.entries.size
    and are_keys(their_keys, @theirs, 0, reach)

  claim result.size == @ours.entries.size
  claim if is_fit {
    every position, first in result { first == @verdict(table, reach, position) }
  }

  var firsts = List.filled(@ours.entries.size, 0)
  firsts.parallel_chunks(chunk_size, (start, edit chunk) => {
    var keys = List.filled(chunk.size, u64(0))
    if @is_one {
      keys.copy_from(their_keys[start..][..chunk.size])
    } else {
      write_keys(@ours, start, reach, edit keys)
    }

    @match_chunk(table, keys, start, edit chunk)
  })

  firsts
}

fn Pair.match_chunk(self, table: KeyTable, keys: [u64], start: Size, edit firsts: [Int]) {
  require firsts.size == keys.size

  claim if @is_sound() {
    every index, first in firsts {
      first == @checked(start + index, table.bound_for(keys[index]))
    }
  }

  for index, key in keys {
    if keys.get(index + 2 * prefetch_distance) is some(later) { table.prefetch(later) }
    firsts[index] = table.earliest(key)
    @theirs.prefetch_entry(firsts[index])
  }

  for index in 0..firsts.size {
    ahead = index + prefetch_distance
    if firsts.get(ahead) is some(later) { @prefetch(start + ahead, later) }
    if not @confirms(start + index, firsts[index]) { firsts[index] = in_doubt }
  }
}

inline fn Pair.confirms(self, ours: Int, theirs: Int) -> Bool {
  theirs == @theirs.entries.size or @are_equal(ours, theirs)
}

inline fn Pair.prefetch(self, ours: Int, theirs: Int) {
  b = @theirs.entries.get(theirs) else return
  a = @ours.entries[ours]
  if @need_blocks(a, b) {
    @ours.blocks.prefetch_rest(a, 0)
    @theirs.blocks.prefetch_rest(b, 0)
  }
}

inline fn Pair.need_blocks(self, a: Entry, b: Entry) -> Bool {
  not a.is_inline() and not order.differ_across(a, b) and not (@is_one and a.has_same_start(b))
}

inline fn positions_where<T>(items: [T], test: pure fn(T) -> Bool) -> List<Int> {
  claim every position in result { 0 <= position < items.size and test(items[position]) }
  claim every position, item in items {
    if test(item) { result.has(position) }
  }

  batches = parallel.filled_by(
    buckets.batch_count(items.size),
    number => positions_in_batch(items, number, test),
  )
  prove every position, item in items {
    if test(item) { batches[position / buckets.batch_size].has(position) }
  }

  batches.flatten()
}

inline fn positions_in_batch<T>(items: [T], number: Size, test: pure fn(T) -> Bool) -> List<Int> {
  claim every position in result { 0 <= position < items.size and test(items[position]) }
  claim every position, item in items {
    if position / buckets.batch_size == number and test(item) { result.has(position) }
  }

  var positions = List<Int>()
  start = number * buckets.batch_size
  for position in start..min(start + buckets.batch_size, items.size) {
    if test(items[position]) { positions.push(position) }
  }

  positions
}

const min_reach = 64

// Hashes only as much as it takes to tell a sample apart, since strings may be huge, and overlap.
// The reach is 0 unless two of the sample prove that the answer needs a block.
fn Pair.choose_reach(self) -> Reach {
  (ours, theirs) = (sample(@ours.entries.size, seed: 1), sample(@theirs.entries.size, seed: 2))
  if not @has_tie(ours, theirs, 0, (a, b) => @need_blocks(@ours.entries[a], @theirs.entries[b])) {
    return 0
  }

  var reach: Reach = min_reach
  while reach < entry.max_size and @has_tie(ours, theirs, reach, (a, b) => not @are_equal(a, b)) {
    reach *= 4
  }

  reach
}

// Two samples of this size are likely to show any tie that more than 1 string in 60 is part of.
// They begin with the first positions, since a tie with one of those would put all the later ones
// in doubt.
fn sample(size: Size, seed: u64) -> List<Int> {
  var rng = random.new(seed)
  count = min(size, 8 * size.isqrt())
  List.filled_by(count, index => if index < 64 { index } else { rng.below(size) })
}

// Whether one of ours passes a test with the first of theirs that has its key.
fn Pair.has_tie(
  self,
  ours: [Int],
  theirs: [Int],
  reach: Reach,
  test: fn(Int, Int) -> Bool,
) -> Bool {
  var by_key = Map<u64, Int>()
  for position in reverse theirs { by_key[key_of(@theirs, position, reach)] = position }
  ours.any(
    position => by_key.get(key_of(@ours, position, reach)) is some(first) and test(position, first)
  )
}

// Reads the blocks only if both strings are long, and have the same prefix and length.
inline fn Pair.are_equal(self, ours: Int, theirs: Int) -> Bool {
  claim @ours.has(ours) and @theirs.has(theirs)
  claim if @is_sound() {
    result == (@ours.string_of(ours) == @theirs.string_of(theirs))
  }

  (a, b) = (@ours.entries[ours], @theirs.entries[theirs])
  proof if @is_sound() {
    order.differ_across_is_right(a, b, @ours.string_of(ours), @theirs.string_of(theirs))
  }

  if @is_one { return order.are_equal(@ours.blocks, a, b) }
  not order.differ_across(a, b)
    and (a.is_inline() or @ours.blocks.string(a) == @theirs.blocks.string(b))
}

// Finds the matches of some of our positions. `rivals` has to have all that they could be.
fn Pair.settle(self, doubts: [Int], rivals: [Int], edit firsts: [Int]) {
  spec is_fit = @is_sound() and @has_rivals_of(doubts, rivals)

  claim every position, first in firsts { doubts.has(position) or first == (old firsts)[position] }
  claim if is_fit {
    every doubt in doubts {
      doubt < firsts.size and @is_first_match(doubt, firsts[doubt])
    }
  }

  missing = @theirs.entries.size
  var by_look = Map<Look, Int>(), tied = List<Int>()
  for done, rival in rivals {
    invariant if is_fit { @indexes_looks(by_look, rivals[..done]) }

    keep_least(edit by_look, Look(@theirs, rival), rival)
  }

  for done, doubt in doubts {
    invariant every position in tied { doubts.has(position) }
    invariant every position, first in firsts {
      doubts.has(position) or first == (old firsts)[position]
    }

    invariant if is_fit {
      every position in doubts[..done] {
        position < firsts.size
          and (tied.has(position) or @is_first_match(position, firsts[position]))
      }
    }

    first = by_look.get(Look(@ours, doubt)) else missing
    firsts[doubt] = first
    if not @confirms(doubt, first) { tied.push(doubt) }
  }

  if tied.is_empty() { return }

  // These keys are borrowed from the blocks.
  var by_string = Map<[u8], Int>()
  for done, rival in rivals {
    invariant if is_fit { @indexes_strings(by_string, rivals[..done]) }

    keep_least(edit by_string, @theirs.string(rival), rival)
  }

  for done, doubt in tied {
    invariant every position, first in firsts {
      doubts.has(position) or first == (old firsts)[position]
    }

    invariant if is_fit {
      every position in doubts {
        position < firsts.size
          and (tied[done..].has(position) or @is_first_match(position, firsts[position]))
      }
    }

    firsts[doubt] = by_string.get(@ours.string(doubt)) else missing
  }
}

inline fn keep_least<K: Key + Copy>(edit map: Map<K, Int>, key: K, position: Int) {
  from key

  edit least = map.get_or_insert(key, position)
  least = min(least, position)
}
