// Many rows can have the very same entry, as after a join, so a pass that reads each row's string
// could read one large string millions of times. These tell it which rows to skip, and read no
// block themselves.
//
// - Sorting and matching need every row, so they first collect the `Distinct` entries, work on
//   those alone, and spread the answers over the rows.
// - `find` and `==` may stop at any row, so they keep `Rereads` as they go.
import parallel
import ./blocks { Blocks, prefetch_distance }
import ./entry { Entry }
import ./sources { Source }

// Looking an entry up costs about the same for each of them, but what it saves doesn't. So each has
// its own limits, and is slower on some columns with another's.

// A match would hash each row's string and then compare it, so even 1,000 bytes are worth leaving
// out. A string weighs 1 for each `weight_unit` bytes. Collecting takes one core, so the rows have
// to weigh over `min_mean_weight` on average, and `min_thinning` times as much as what's left.
const weight_unit = 256
const min_mean_weight = 2
const min_thinning = 32

// `find` and `==` would read each string just once, so a lookup only pays for a larger one.
const min_remembered_size = 1024

// A sort would read only as far as strings agree, on all cores. Sorting by rank takes one core, so
// it's only faster if they agree for more than `max_dealt_agreement` bytes. It also compares each
// distinct string many times, so it needs more rows for each than a match does.
pub const max_dealt_agreement = 4096
pub const min_rows_per_rank = 64

pub data Distinct {
  entries: List<Entry>,
  positions: List<Int>,  // The first row that has each of those.
  numbers: List<Int>,    // Which of them each row has.
}

pub spec fn Distinct.is_of(self, all: [Entry]) -> Bool {
  @positions.size == @entries.size
    and @numbers.size == all.size
    and (every number, position in @positions {
      0 <= position < all.size
        and all[position] == @entries[number]
        and every earlier in 0..number { @positions[earlier] < position }
    })
    and every position, number in @numbers {
      0 <= number < @entries.size
        and @entries[number] == all[position]
        and @positions[number] <= position
    }
}

// Returns none if the rows have more than `max_count` different entries.
pub fn Distinct.up_to<S: Source>(max_count: Int, source: S, rows: [S.Row]) -> Distinct? {
  claim if result is some(found) { found.is_of(rows.map(row => source.entry(row))) }

  collect(source, rows, _ => 1, max_count)
}

// Leaves out the repeats of large entries, for a match. Returns none where that wouldn't pay.
pub fn Distinct.thinned(blocks: Blocks, all: [Entry]) -> Distinct? {
  claim if result is some(found) { found.is_of(all) }

  total = parallel.reduce(all, 0, (sum, entry) => sum + weight_of(entry), (a, b) => a + b)
  if total <= min_mean_weight * all.size { return none }
  collect(blocks, all, entry => weight_of(entry), total / min_thinning)
}

inline fn weight_of(entry: Entry) -> Int { entry.size() / weight_unit }

// Gives up once the distinct entries weigh more than `max_weight`. One that weighs nothing isn't
// looked up, so it's listed again for each row that has it.
inline fn collect<S: Source>(
  source: S,
  rows: [S.Row],
  weigh: pure fn(Entry) -> Int,
  max_weight: Int,
) -> Distinct? {
  spec all = rows.map(row => source.entry(row))

  claim if result is some(found) { found.is_of(all) }

  var found = Distinct { entries: [], positions: [], numbers: [] }
  var by_entry = Map<Entry, Int>(), weight = 0
  found.numbers.reserve_exact(rows.size)
  for position, row in rows {
    // The rows so far are collected, and each entry that's looked up has its number.
    invariant found.is_of(all[..position])
    invariant every known, number in by_entry { found.entries.get(number) == known }

    if rows.get(position + prefetch_distance) is some(later) { source.prefetch_entry(later) }
    (stored, next) = (source.entry(row), found.entries.size)
    number = if weigh(stored) > 0 { by_entry.get_or_insert(stored, next) } else { next }
    found.numbers.push(number)
    if number < next { continue }
    weight += weigh(stored)
    if weight > max_weight { return none }
    found.entries.push(stored)
    found.positions.push(position)
  }

  found
}

// Turns indexes of `entries` into rows. The end of one is the end of the other.
pub fn Distinct.positions_of(self, numbers: [Int]) -> List<Int> {
  claim result == numbers.map(number => @positions.get(number) else @numbers.size)

  parallel.map(numbers, number => @positions.get(number) else @numbers.size)
}

// Turns an answer for each of `entries` into one for each row.
pub fn Distinct.spread(take self, answers: [Int]) -> List<Int> {
  claim result.size == old @numbers.size
  claim every row, number in old @numbers { answers.get(number) == result[row] }

  var rows = take @numbers
  rows.parallel_each((_, edit number) => number = answers[number])
  rows
}

pub type Rereads<K: Key + Plain> { unread: Int, pub readonly seen: Set<K> }

// It remembers nothing until the pass has read this many bytes. Strings that share no bytes come to
// no more than the live ones, so they seldom cost any time or room here.
pub fn Rereads.new(live_bytes: Size) -> Rereads<K> {
  claim result.seen.is_empty()

  Rereads { unread: live_bytes, seen: Set() }
}

// Notes that the string with this key and size is about to be read. It returns true only if that
// was noted before.
pub inline fn Rereads.is_repeat(edit self, key: K, size: Size) -> Bool {
  claim if result { (old @seen).has(key) }
  claim every other in @seen { other == key or (old @seen).has(other) }

  if size < min_remembered_size { return false }
  if @unread < size { return not @seen.add(key) }
  @unread -= size
  false
}
