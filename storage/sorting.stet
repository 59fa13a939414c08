// Sorts entries into byte order, by radix sorts on more and more of their strings.
//
// The first pass uses the stored prefixes alone. Strings that tie are then sorted by their next few
// bytes, and so on. That reads each from its block once in a pass, and not once in each comparison.
import ./blocks { Blocks }
import ./entry { Entry, prefix_size }
import ./order

// How many more bytes each pass after the first looks at.
const key_size = 7

// A tie is finished by comparisons if it has this few strings, or if they've agreed for this many
// bytes, since a comparison crosses a long common prefix much faster than passes do.
const small_tie = 8
const max_agreed = 128

// The strings in start..end have the same first `agreed` bytes, if short ones are padded with
// zeros.
type Tie { start: Size, end: Size, agreed: Size }

type Keyed { key: Int, entry: Entry }

pub fn sort(blocks: Blocks, edit entries: [Entry]) {
  entries.sort_by_int(entry => entry.head())

  var ties = List<Tie>()
  each_run(
    entries,
    entry => entry.head(),
    (start, end) => { ties.push(Tie { start, end, agreed: prefix_size }) },
  )

  while ties.pop() is some(tie) {
    edit tied = entries[tie.start..tie.end]
    if tied.size <= small_tie or tie.agreed >= max_agreed or has_one_location(tied) {
      tied.sort_with((a, b) => order.compare(blocks, a, b) == :less)
      continue
    }

    var keyed = tied.map(entry => Keyed { key: key_at(blocks.string(entry), tie.agreed), entry })
    keyed.sort_by_int(item => item.key)
    for index, item in keyed { tied[index] = item.entry }
    each_run(
      keyed,
      item => item.key,
      (start, end) => {
        agreed = tie.agreed + key_size
        if keyed[start].entry.size > agreed {
          ties.push(Tie { start: tie.start + start, end: tie.start + end, agreed })
        }
      },
    )
  }
}

// A number that orders strings that agree before `offset`. It has their next bytes, padded with
// zeros, and then their length, to tell real zeros from padding. So two strings with the same key
// are either equal, or both go on past it.
fn key_at(string: [u8], offset: Size) -> Int {
  next = string[min(offset, string.size)..].load_le64_padded().swap_bytes() >> 8

  // Only in the first tie can a string end before `offset`, and then by at most the prefix's size.
  length_rank = prefix_size + min(string.size - offset, key_size + 1)
  Int(next) * 16 + length_rank
}

// Whether there are long strings here, and they all begin at one place. The entries may then settle
// the whole order, so making keys could read a block needlessly.
fn has_one_location(entries: [Entry]) -> Bool {
  first = entries.first_where(entry => not entry.is_inline()) else return false
  entries.all(entry => entry.is_inline() or entry.tail() == first.tail())
}

// Visits the start and end of each run of two or more neighbors that have the same key.
fn each_run<T>(items: [T], key: fn(T) -> Int, visit: fn(Size, Size)) {
  var start = 0
  for end in 1..items.size + 1 {
    if end < items.size and key(items[end]) == key(items[start]) { continue }
    if end - start > 1 { visit(start, end) }
    start = end
  }
}
