// Finds, for each of our strings, the first of theirs that equals it.
//
// Each string is hashed to a key, and a table of their keys proposes a match, which is then
// compared. The few proposals that turn out wrong are settled by a Map, on one core.
import parallel
import random
import ./blocks { prefetch_distance }
import ./buckets
import ./entry { Entry }
import ./hashing { Look, Reach, key_of, write_keys }
import ./key_table { KeyTable }
import ./order
import ./sources { Column, Source }

// If `is_one`, the two are the same vector, so entries that have the same place have equal strings.
pub data Pair { ours: Column, theirs: Column, is_one: Bool }

// Each step of a match is taken for this many strings in turn, which then are still in the cache.
const chunk_size = 1 << 11

// It stands for a match that has yet to be settled.
const in_doubt = -1

// For each of our positions, the first of theirs that has its string, or their size if none does.
pub fn Pair.first_matches(self) -> List<Int> { @first_matches_by(@choose_reach()) }

// Any reach gives the same answer.
fn Pair.first_matches_by(self, reach: Reach) -> List<Int> {
  var their_keys = List.filled(@theirs.entries.size, u64(0))
  their_keys.parallel_chunks(chunk_size, (start, edit chunk) => {
    write_keys(@theirs, start, reach, edit chunk)
  })

  table = KeyTable(their_keys)
  var firsts = List.filled(@ours.entries.size, 0)
  firsts.parallel_chunks(chunk_size, (start, edit chunk) => {
    var keys = List.filled(chunk.size, u64(0))
    if @is_one {
      keys.copy_from(their_keys[start..][..chunk.size])
    } else {
      write_keys(@ours, start, reach, edit keys)
    }

    @match_chunk(table, keys, start, edit chunk)
  })

  doubts = positions_where(firsts, first => first == in_doubt)
  if doubts.is_empty() { return firsts }

  // In one vector, a string that's in doubt can only equal others that are.
  if @is_one {
    @settle(doubts, doubts, edit firsts)
  } else {
    wanted = Set.of(doubts.map(doubt => key_of(@ours, doubt, reach)))
    @settle(doubts, positions_where(their_keys, key => wanted.has(key)), edit firsts)
  }

  firsts
}

fn Pair.match_chunk(self, table: KeyTable, keys: [u64], start: Size, edit firsts: [Int]) {
  require firsts.size == keys.size

  for index, key in keys {
    if keys.get(index + 2 * prefetch_distance) is some(later) { table.prefetch(later) }
    firsts[index] = table.earliest(key)
    @theirs.prefetch_entry(firsts[index])
  }

  for index in 0..firsts.size {
    ahead = index + prefetch_distance
    if firsts.get(ahead) is some(later) { @prefetch(start + ahead, later) }
    if not @confirms(start + index, firsts[index]) { firsts[index] = in_doubt }
  }
}

inline fn Pair.confirms(self, ours: Int, theirs: Int) -> Bool {
  theirs == @theirs.entries.size or @are_equal(ours, theirs)
}

inline fn Pair.prefetch(self, ours: Int, theirs: Int) {
  b = @theirs.entries.get(theirs) else return
  a = @ours.entries[ours]
  if @need_blocks(a, b) {
    @ours.blocks.prefetch_rest(a, 0)
    @theirs.blocks.prefetch_rest(b, 0)
  }
}

inline fn Pair.need_blocks(self, a: Entry, b: Entry) -> Bool {
  not a.is_inline() and not order.differ_across(a, b) and not (@is_one and a.has_place_of(b))
}

inline fn positions_where<T>(items: [T], test: pure fn(T) -> Bool) -> List<Int> {
  parallel
    .filled_by(buckets.batch_count(items.size), number => {
      var positions = List<Int>()
      for index, item in buckets.batch_of(items, number) {
        if test(item) { positions.push(number * buckets.batch_size + index) }
      }

      positions
    })
    .flatten()
}

const min_reach = 64

// Hashes only as much as it takes to tell a sample apart, since strings may be huge, and overlap.
// The reach is 0 unless two of the sample prove that the answer needs a block.
fn Pair.choose_reach(self) -> Reach {
  (ours, theirs) = (sample(@ours.entries.size, seed: 1), sample(@theirs.entries.size, seed: 2))
  if not @has_tie(ours, theirs, 0, (a, b) => @need_blocks(@ours.entries[a], @theirs.entries[b])) {
    return 0
  }

  var reach: Reach = min_reach
  while reach < entry.max_size and @has_tie(ours, theirs, reach, (a, b) => not @are_equal(a, b)) {
    reach *= 4
  }

  reach
}

// Two samples of this size are likely to show any tie that more than 1 string in 60 is part of.
// They begin with the first positions, since a tie with one of those would put all the later ones
// in doubt.
fn sample(size: Size, seed: u64) -> List<Int> {
  var rng = random.new(seed)
  count = min(size, 8 * size.isqrt())
  List.filled_by(count, index => if index < 64 { index } else { rng.below(size) })
}

// Whether one of ours passes a test with the first of theirs that has its key.
fn Pair.has_tie(
  self,
  ours: [Int],
  theirs: [Int],
  reach: Reach,
  test: fn(Int, Int) -> Bool,
) -> Bool {
  var by_key = Map<u64, Int>()
  for position in reverse theirs { by_key[key_of(@theirs, position, reach)] = position }
  ours.any(
    position => by_key.get(key_of(@ours, position, reach)) is some(first) and test(position, first)
  )
}

// Reads the blocks only if both strings are long, and have the same prefix and length.
inline fn Pair.are_equal(self, ours: Int, theirs: Int) -> Bool {
  (a, b) = (@ours.entries[ours], @theirs.entries[theirs])
  if @is_one { return order.are_equal(@ours.blocks, a, b) }
  not order.differ_across(a, b)
    and (a.is_inline() or @ours.blocks.string(a) == @theirs.blocks.string(b))
}

// Finds the matches of some of our positions. `rivals` has to have all that they could be, in
// order.
fn Pair.settle(self, doubts: [Int], rivals: [Int], edit firsts: [Int]) {
  missing = @theirs.entries.size
  var by_look = Map<Look, Int>(), tied = List<Int>()
  for rival in reverse rivals { by_look[Look(@theirs.entries[rival])] = rival }
  for doubt in doubts {
    first = by_look.get(Look(@ours.entries[doubt])) else missing
    firsts[doubt] = first
    if first < missing and not @are_equal(doubt, first) { tied.push(doubt) }
  }

  if tied.is_empty() { return }

  // These keys are borrowed from the blocks.
  var by_string = Map<[u8], Int>()
  for rival in reverse rivals { by_string[@theirs.string(rival)] = rival }
  for doubt in tied {
    firsts[doubt] = by_string.get(@ours.string(doubt)) else missing
  }
}
