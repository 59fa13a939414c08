// Sorts one bucket. The next bytes of strings that tie are copied to windows, and sorted there. So
// a string is read from its block once for each window, and not once in each comparison.
part of sorting

// A string's next bytes, padded with zeros, and then a byte for its length, to tell real zeros from
// padding. So two strings with the same window are either equal, or both go on past it.
type Window = [u64; 4]

const window_size = 31

// The 32 bytes from 32 - n on are a mask that keeps n bytes.
const byte_masks: List<u8> = List.filled_by(64, at => if at < 32 { u8(255) } else { 0 })

// Strings that have agreed for this many more bytes than their bucket are finished by comparisons,
// which cross a long common prefix much faster than windows do.
const max_windowed = 256

fn sort_bucket(blocks: Blocks, edit entries: [Entry], agreed: Size) {
  if entries.size < 2 { return }
  var ties = List<Tie>()
  if agreed > 0 {
    ties.push(Tie { start: 0, end: entries.size, agreed })
  } else {
    entries.sort_by_int(entry => entry.head())
    each_run(
      entries.size,
      index => entries[index].head() == entries[index - 1].head(),
      (start, end) => { ties.push(Tie { start, end, agreed: prefix_size }) },
    )
  }

  while ties.pop() is some(tie) {
    edit tied = entries[tie.start..tie.end]
    if tied.size <= 3 or tie.agreed - agreed >= max_windowed {
      sort_by_comparing(blocks, edit tied)
    } else if not sort_without_keys(blocks, edit tied, tie.agreed) {
      break_tie(blocks, edit tied, tie, edit ties)
    }
  }
}

fn sort_by_comparing(blocks: Blocks, edit entries: [Entry]) {
  entries.sort_with((a, b) => order.compare(blocks, a, b) == :less)
}

// Sorts a tie if its entries may settle the whole order, so that making keys could read a block
// needlessly. Returns whether it did.
fn sort_without_keys(blocks: Blocks, edit tied: [Entry], agreed: Size) -> Bool {
  if tied.all(entry => entry.size() <= agreed) {
    tied.sort_by_int(entry => entry.size())
  } else if has_one_location(tied) {
    sort_by_comparing(blocks, edit tied)
  } else {
    return false
  }

  true
}

// Whether there are long strings here, and they all begin at one place.
fn has_one_location(entries: [Entry]) -> Bool {
  first = entries.first_where(entry => not entry.is_inline()) else return false
  entries.all(entry => entry.is_inline() or entry.has_place_of(first))
}

// Sorts a tie by its next windows, and adds any ties that are left in it to `ties`.
simd fn break_tie(blocks: Blocks, edit tied: [Entry], tie: Tie, edit ties: List<Tie>) {
  windows = List.filled_by(tied.size, index => {
    if tied.get(index + prefetch_distance) is some(later) {
      blocks.prefetch_rest(later, tie.agreed)
    }

    window_at(blocks, tied[index], tie.agreed)
  })

  index_mask = (u64(1) << u64(tied.size).bit_width()) - 1
  var items = List.filled_by(tied.size, index => u64(index))
  agreed = tie.agreed + window_size
  sort_windows(windows, edit items, index_mask, (start, end, index) => {
    if tied[index].size() > agreed {
      ties.push(Tie { start: tie.start + start, end: tie.start + end, agreed })
    }
  })

  unsorted = tied.list()
  for index, item in items { tied[index] = unsorted[Int(item & index_mask)] }
}

inline fn window_at(blocks: Blocks, entry: Entry, offset: Size) -> Window {
  left = entry.size() - offset
  bytes = blocks.string_and_beyond(entry)
  var window = [u64(0); 4]
  if offset + 32 <= bytes.size {
    next = bytes[offset..offset + 32]
    masks = byte_masks[32 - left.clamp(0, 32)..][..32]
    for k in 0..4 { window[k] = next.load_be64(8 * k) & masks.load_be64(8 * k) }
  } else {
    for k in 0..min(left.ceil_div(8), 4) {
      window[k] = word_at(bytes[..entry.size()], offset + 8 * k)
    }
  }

  // A string can end before `offset` only by the padding in the keys that it was dealt by.
  max_padding = 8 * (max_redeals + 1) + prefix_size
  window[3] = (window[3] & ~u64(255)) | u64(max_padding + min(left, window_size + 1))
  window
}

// Sorts items by the windows whose indexes are in their low bits. The high bits take a key, so that
// the items sort as plain numbers. `on_tie` gets each run of equal windows, and the index of one.
inline fn sort_windows(
  windows: [Window],
  edit items: [u64],
  index_mask: u64,
  on_tie: fn(Size, Size, Int),
) {
  var runs: List<(Size, Size)> = [(0, items.size)]
  while runs.pop() is some((start, end)) {
    edit run = items[start..end]
    if not write_keys(windows, edit run, index_mask) {
      on_tie(start, end, Int(run[0] & index_mask))
      continue
    }

    if run.size == 2 {
      (run[0], run[1]) = (min(run[0], run[1]), max(run[0], run[1]))
      continue
    }

    numbers.sort_u64s(edit run)
    each_run(
      run.size,
      index => (run[index] ^ run[index - 1]) <= index_mask,
      (low, high) => { runs.push((start + low, start + high)) },
    )
  }
}

// Keys each item by its window, from the first bit where any two differ. Returns false if none do.
inline fn write_keys(windows: [Window], edit items: [u64], index_mask: u64) -> Bool {
  first = windows[Int(items[0] & index_mask)]
  var differing = [u64(0); 4]
  for item in items[1..] {
    window = windows[Int(item & index_mask)]
    for k in 0..4 { differing[k] |= window[k] ^ first[k] }
  }

  word = differing.find_where(bits => bits != 0) else return false
  shift = differing[word].leading_zeros()
  for edit item in items {
    window = windows[Int(item & index_mask)]
    following = if word < 3 { window[word + 1] } else { 0 }
    key = (window[word] <<% shift) | (following >> 1 >> (63 - shift))
    item = (key & ~index_mask) | (item & index_mask)
  }

  true
}

// Visits the start and end of each run of two or more indexes that tie.
inline fn each_run(count: Size, ties_with_previous: fn(Int) -> Bool, visit: fn(Size, Size)) {
  var start: Size = 0
  while start + 1 < count {
    var end: Size = start + 1
    while end < count and ties_with_previous(end) { end += 1 }
    if end - start > 1 { visit(start, end) }
    start = end
  }
}
