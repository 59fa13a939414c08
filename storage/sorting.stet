// Sorts entries into byte order, by radix sorts on more and more of their strings.
//
// The first pass uses the stored prefixes alone. Strings that tie are then sorted by their next few
// bytes, and so on. That reads each from its block once in a pass, and not once in each comparison.
import ./blocks { Blocks, prefetch_distance }
import ./entry { Entry, prefix_size }
import ./order

// The first pass sorts by 16 bits at a time.
const digit_values = 1 << 16

// How many more bytes each pass after the first looks at.
const key_size = 7

// A tie is finished by comparisons if it has this few strings, or if they've agreed for this many
// bytes, since a comparison crosses a long common prefix much faster than passes do.
const small_tie = 8
const max_agreed = 128

// The strings in start..end have the same first `agreed` bytes, if short ones are padded with
// zeros.
type Tie { start: Size, end: Size, agreed: Size }

type Keyed { key: Int, entry: Entry }

pub fn sort(blocks: Blocks, edit entries: [Entry]) {
  sort_by_head(edit entries)

  var ties = List<Tie>(), start = 0
  while start < entries.size {
    end = end_of_run(entries, start, entry => entry.head())
    if end - start > 1 { ties.push(Tie { start, end, agreed: prefix_size }) }
    while ties.pop() is some(tie) { break_tie(blocks, edit entries, tie, edit ties) }
    start = end
  }
}

// On a long list, two counting sorts are faster than `sort_by_int`, and need half the memory.
fn sort_by_head(edit entries: [Entry]) {
  if entries.size < digit_values {
    entries.sort_by_int(entry => entry.head())
    return
  }

  var scratch = List.filled(entries.size, Entry.short(""))
  counting_sort(entries, edit scratch, entry => u16.wrap(entry.head()))
  counting_sort(scratch, edit entries, entry => u16(entry.head() >> 16))
}

fn counting_sort(source: [Entry], edit target: [Entry], digit: fn(Entry) -> u16) {
  require source.size == target.size

  var next_slot = List.filled(digit_values + 1, 0)
  for entry in source { next_slot[Int(digit(entry)) + 1] += 1 }
  for value in 1..digit_values { next_slot[value] += next_slot[value - 1] }
  for entry in source {
    edit slot = next_slot[digit(entry)]
    target[slot] = entry
    slot += 1
  }
}

// Sorts a tie by its next bytes at least, and adds any ties that are left in it to `ties`.
fn break_tie(blocks: Blocks, edit entries: [Entry], tie: Tie, edit ties: List<Tie>) {
  edit tied = entries[tie.start..tie.end]
  if tied.size <= small_tie or tie.agreed >= max_agreed or has_one_location(tied) {
    tied.sort_with((a, b) => order.compare(blocks, a, b) == :less)
    return
  }

  var keyed = List.filled_by(tied.size, index => {
    if tied.get(index + prefetch_distance) is some(later) { blocks.prefetch(later, tie.agreed) }
    Keyed { key: key_at(blocks.string(tied[index]), tie.agreed), entry: tied[index] }
  })

  keyed.sort_by_int(item => item.key)
  for index, item in keyed { tied[index] = item.entry }

  agreed = tie.agreed + key_size
  var start = 0
  while start < keyed.size {
    end = end_of_run(keyed, start, item => item.key)
    if end - start > 1 and tied[start].size > agreed {
      ties.push(Tie { start: tie.start + start, end: tie.start + end, agreed })
    }

    start = end
  }
}

// A number that orders strings that agree before `offset`. It has their next bytes, padded with
// zeros, and then their length, to tell real zeros from padding. So two strings with the same key
// are either equal, or both go on past it.
fn key_at(string: [u8], offset: Size) -> Int {
  next = string[min(offset, string.size)..].load_le64_padded().swap_bytes() >> 8

  // Only in the first tie can a string end before `offset`, and then by at most the prefix's size.
  length_rank = prefix_size + min(string.size - offset, key_size + 1)
  Int(next) * 16 + length_rank
}

// Whether there are long strings here, and they all begin at one place. The entries may then settle
// the whole order, so making keys could read a block needlessly.
fn has_one_location(entries: [Entry]) -> Bool {
  first = entries.first_where(entry => not entry.is_inline()) else return false
  entries.all(entry => entry.is_inline() or entry.tail() == first.tail())
}

// Where the items from `start` on stop having the same key.
fn end_of_run<T>(items: [T], start: Int, key: fn(T) -> Int) -> Int {
  first_key = key(items[start])
  var end = start + 1
  while end < items.size and key(items[end]) == first_key { end += 1 }
  end
}
