// Sorts one bucket. The next bytes of strings that tie are copied to windows, and sorted there. So
// a string is read from its block once for each window, and not once in each comparison.
part of sorting

// Strings that have agreed for this many more bytes than their bucket are finished by comparisons,
// which cross a long common prefix much faster than windows do.
const max_windowed = 256

fn sort_bucket(blocks: Blocks, edit entries: [Entry], agreed: Size) {
  spec was_fit = are_tied(blocks, old entries, agreed)

  claim is_permutation(entries, old entries), if was_fit { are_in_order(blocks, entries) }

  if entries.size < 2 { return }
  var ties: List<Tie> = if agreed > 0 {
    [Tie { start: 0, end: entries.size, agreed }]
  } else {
    sort_by_prefix(edit entries)
  }

  proof if was_fit and agreed == 0 { prefixes_leave_ties(blocks, old entries, entries, ties) }
  limit = agreed + max_windowed
  proof deeper_ties_are_less_work(ties, 0, entries.size, agreed - 1, limit)

  // The last invariant shows that the ties always run out before the passes do.
  for _passes_left in reverse 0..entries.size * (max_windowed + 1) {
    invariant is_permutation(entries, old entries), are_in_turn(ties, 0, entries.size)
    invariant if was_fit { are_left_tied(blocks, entries, ties, 0) }
    invariant work_left(ties, limit) <= _passes_left

    if ties.is_empty() { break }
    spec (before, all) = (entries, ties)
    tie = ties.remove(ties.size - 1)
    spec rest = ties
    settle_tie(blocks, edit entries[tie.start..tie.end], tie, limit, edit ties)

    spec added = ties[rest.size..]
    proof {
      if was_fit {
        last_tie_is_settled(blocks, before, entries, rest, tie, added)
      }
    }
  }

  prove ties.is_empty()
}

fn sort_by_prefix(edit entries: [Entry]) -> List<Tie> {
  claim is_permutation(entries, old entries), are_runs_of(result, heads_of(entries), 0, prefix_size)

  var ties = List<Tie>()
  entries.sort_by_int(entry => entry.head())
  runs.push_ties(entries, entry => u64(entry.head()), 0, prefix_size, edit ties)
  ties
}

// Sorts a tie, apart from any deeper ties in it, which it adds to `ties`.
inline fn settle_tie(
  blocks: Blocks,
  edit tied: [Entry],
  tie: Tie,
  limit: Int,
  edit ties: List<Tie>,
) {
  require tied.size == tie.end - tie.start

  claim is_permutation(tied, old tied), (old ties).is_prefix_of(ties)
  claim are_in_turn(ties[old ties.size..], tie.start, tie.end)
  claim if tied.size >= 2 {
    work_left(ties[old ties.size..], limit) < work_left([tie], limit)
  }

  claim if are_tied(blocks, old tied, tie.agreed) {
    are_left_tied(blocks, tied, ties[old ties.size..], tie.start)
  }

  if tied.size <= 3 or tie.agreed >= limit {
    sort_by_comparing(blocks, edit tied)
  } else if not sort_without_keys(blocks, edit tied, tie.agreed) {
    break_tie(blocks, edit tied, tie, edit ties)
    proof deeper_ties_are_less_work(ties[old ties.size..], tie.start, tie.end, tie.agreed, limit)
  }
}

fn sort_by_comparing(blocks: Blocks, edit entries: [Entry]) {
  claim is_permutation(entries, old entries),
    if blocks.holds_all(old entries) { are_in_order(blocks, entries) }

  proof if blocks.holds_all(entries) { comparing_orders_entries(blocks, entries) }
  entries.sort_with((a, b) => order.compare(blocks, a, b) == :less)
}

// Sorts a tie if its entries may settle the whole order, so that making keys could read a block
// needlessly. Returns whether it did.
fn sort_without_keys(blocks: Blocks, edit tied: [Entry], agreed: Size) -> Bool {
  claim is_permutation(tied, old tied), result or tied == old tied
  claim if result and are_tied(blocks, old tied, agreed) { are_in_order(blocks, tied) }

  if tied.all(entry => entry.size() <= agreed) {
    tied.sort_by_int(entry => entry.size())
    proof if are_tied(blocks, old tied, agreed) {
      sizes_settle_a_tie(blocks, old tied, tied, agreed)
    }
  } else if has_one_location(tied) {
    sort_by_comparing(blocks, edit tied)
  } else {
    return false
  }

  true
}

// Whether there are long strings here, and they all begin at one place.
fn has_one_location(entries: [Entry]) -> Bool {
  first = entries.first_where(entry => not entry.is_inline()) else return false
  entries.all(entry => entry.is_inline() or entry.has_place_of(first))
}

// Sorts a tie by its next windows, and adds any ties that are left in it to `ties`.
simd fn break_tie(blocks: Blocks, edit tied: [Entry], tie: Tie, edit ties: List<Tie>) {
  require tied.size >= 2, tied.size == tie.end - tie.start

  spec was_fit = are_tied(blocks, old tied, tie.agreed)

  claim is_permutation(tied, old tied), (old ties).is_prefix_of(ties)
  claim are_in_turn(ties[old ties.size..], tie.start, tie.end)
  claim every added in ties[old ties.size..] { added.agreed > tie.agreed }
  claim if was_fit {
    are_left_tied(blocks, tied, ties[old ties.size..], tie.start)
  }

  views = windows_of(blocks, tied, tie.agreed)
  index_mask = windows.index_mask_for(tied.size)
  var items = List.filled_by(tied.size, index => u64(index))
  spec unsorted_items = items
  equal = windows.sort(views, edit items, index_mask)
  unsorted = tied.list()
  for index, item in items { tied[index] = unsorted[Int(item & index_mask)] }

  proof indexes_shuffle_entries(unsorted, tied, unsorted_items, items, index_mask)
  push_deeper_ties(tied, tie, equal, edit ties)
  proof if was_fit {
    windows_leave_ties(
      blocks,
      unsorted,
      tied,
      windows.windows_for(views, items, index_mask),
      tie,
      equal,
      ties[old ties.size..],
    )
  }
}

inline fn windows_of(blocks: Blocks, entries: [Entry], offset: Size) -> List<Window> {
  claim result.size == entries.size
  claim every i, window in result {
    if blocks.holds(entries[i]) { is_window_of(window, blocks.string_of(entries[i]), offset) }
  }

  List.filled_by(entries.size, index => {
    if entries.get(index + prefetch_distance) is some(later) { blocks.prefetch_rest(later, offset) }
    window_at(blocks, entries[index], offset)
  })
}

// A run of equal windows is still a tie if its strings go on past them.
inline fn push_deeper_ties(sorted: [Entry], tie: Tie, equal: [Tie], edit ties: List<Tie>) {
  proved require are_in_turn(equal, 0, sorted.size)
  claim (old ties).is_prefix_of(ties), are_deeper_ties(ties[old ties.size..], sorted, tie, equal)

  spec var added = List<Tie>()
  for run in equal {
    agreed = tie.agreed + window_size
    if sorted[run.start].size() > agreed {
      deeper = Tie { start: tie.start + run.start, end: tie.start + run.end, agreed }
      ties.push(deeper)
      spec added = added + [deeper]
    }
  }
}
