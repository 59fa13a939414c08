// Leaves the repeats of large entries out of a column, so that work which reads each row's string
// reads one that many rows share just once. It reads no block itself.
import parallel
import ./entry { Entry }

// A string weighs 1 for each this many bytes. A smaller one is read about as fast as its entry is
// looked up, so it weighs nothing, and is never left out.
const weight_unit = 256

// Thinning takes one core. It only pays if the rows weigh this much on average, and the distinct
// entries weigh this many times less in all.
const min_mean_weight = 2
const min_repeats = 32

inline fn weight_of(entry: Entry) -> Int { entry.size() / weight_unit }

pub data Thinned {
  entries: List<Entry>,
  positions: List<Int>,  // Where each of those first was in the column.
  numbers: List<Int>,    // Which of them each row of the column has.
}

pub spec fn Thinned.is_of(self, all: [Entry]) -> Bool {
  @positions.size == @entries.size
    and @numbers.size == all.size
    and (every number, position in @positions {
      0 <= position < all.size
        and all[position] == @entries[number]
        and every earlier in 0..number { @positions[earlier] < position }
    })
    and every position, number in @numbers {
      0 <= number < @entries.size
        and @entries[number] == all[position]
        and @positions[number] <= position
    }
}

// Turns indexes of `entries` into positions in the column. The end of one is the end of the other.
pub fn Thinned.positions_of(self, numbers: [Int]) -> List<Int> {
  claim result == numbers.map(number => @positions.get(number) else @numbers.size)

  parallel.map(numbers, number => @positions.get(number) else @numbers.size)
}

// Returns none where it wouldn't pay.
pub fn thin(all: [Entry]) -> Thinned? {
  claim if result is some(thinned) { thinned.is_of(all) }

  total = parallel.reduce(all, 0, (sum, entry) => sum + weight_of(entry), (a, b) => a + b)
  if total <= min_mean_weight * all.size { return none }
  thin_within(all, total / min_repeats)
}

// Gives up once the distinct entries weigh more than `max_weight`.
fn thin_within(all: [Entry], max_weight: Int) -> Thinned? {
  claim if result is some(thinned) { thinned.is_of(all) }

  var thinned = Thinned { entries: [], positions: [], numbers: [] }
  var by_entry = Map<Entry, Int>(), weight = 0
  for position, entry in all {
    // The rows so far are thinned, and each large entry among them can be looked up.
    invariant thinned.is_of(all[..position])
    invariant every known, number in by_entry { thinned.entries.get(number) == known }

    next = thinned.entries.size
    number = if weight_of(entry) > 0 { by_entry.get_or_insert(entry, next) } else { next }
    thinned.numbers.push(number)
    if number < next { continue }
    weight += weight_of(entry)
    if weight > max_weight { return none }
    thinned.entries.push(entry)
    thinned.positions.push(position)
  }

  thinned
}
