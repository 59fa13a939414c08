// Sorts one bucket. The next bytes of strings that tie are copied to windows, and sorted there. So
// a string is read from its block once for each window, and not once in each comparison.
part of sorting

// Strings that have agreed for this many more bytes than their bucket are finished by comparisons,
// which cross a long common prefix much faster than windows do.
const max_windowed = 256

fn sort_bucket(blocks: Blocks, edit entries: [Entry], agreed: Size) {
  if entries.size < 2 { return }
  var ties = List<Tie>()
  if agreed > 0 {
    ties.push(Tie { start: 0, end: entries.size, agreed })
  } else {
    entries.sort_by_int(entry => entry.head())
    runs.push_ties(entries, entry => u64(entry.head()), 0, prefix_size, edit ties)
  }

  while ties.pop() is some(tie) {
    edit tied = entries[tie.start..tie.end]
    if tied.size <= 3 or tie.agreed - agreed >= max_windowed {
      sort_by_comparing(blocks, edit tied)
    } else if not sort_without_keys(blocks, edit tied, tie.agreed) {
      break_tie(blocks, edit tied, tie, edit ties)
    }
  }
}

fn sort_by_comparing(blocks: Blocks, edit entries: [Entry]) {
  entries.sort_with((a, b) => order.compare(blocks, a, b) == :less)
}

// Sorts a tie if its entries may settle the whole order, so that making keys could read a block
// needlessly. Returns whether it did.
fn sort_without_keys(blocks: Blocks, edit tied: [Entry], agreed: Size) -> Bool {
  if tied.all(entry => entry.size() <= agreed) {
    tied.sort_by_int(entry => entry.size())
  } else if has_one_location(tied) {
    sort_by_comparing(blocks, edit tied)
  } else {
    return false
  }

  true
}

// Whether there are long strings here, and they all begin at one place.
fn has_one_location(entries: [Entry]) -> Bool {
  first = entries.first_where(entry => not entry.is_inline()) else return false
  entries.all(entry => entry.is_inline() or entry.has_place_of(first))
}

// Sorts a tie by its next windows, and adds any ties that are left in it to `ties`.
simd fn break_tie(blocks: Blocks, edit tied: [Entry], tie: Tie, edit ties: List<Tie>) {
  views = List.filled_by(tied.size, index => {
    if tied.get(index + prefetch_distance) is some(later) {
      blocks.prefetch_rest(later, tie.agreed)
    }

    window_at(blocks, tied[index], tie.agreed)
  })

  index_mask = windows.index_mask_for(tied.size)
  var items = List.filled_by(tied.size, index => u64(index))
  agreed = tie.agreed + window_size
  for run in windows.sort(views, edit items, index_mask) {
    if tied[Int(items[run.start] & index_mask)].size() > agreed {
      ties.push(Tie { start: tie.start + run.start, end: tie.start + run.end, agreed })
    }
  }

  unsorted = tied.list()
  for index, item in items { tied[index] = unsorted[Int(item & index_mask)] }
}
