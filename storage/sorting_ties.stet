// Sorts one bucket. The next bytes of strings that tie are copied to windows, and sorted there. So
// a string is read from its block once for each window, and not once in each comparison.
part of sorting

// Strings that have agreed for this many more bytes than their bucket are finished by comparisons,
// which cross a long common prefix much faster than windows do.
const max_windowed = 256

fn sort_bucket<S: Source>(source: S, edit rows: [S.Row], agreed: Size) {
  spec was_fit = are_tied(source, old rows, agreed)

  claim is_permutation(rows, old rows), if was_fit { are_in_order(source, rows) }
  claim if source.holds_all(old rows) { keeps_equals(source, rows, old rows) }

  if rows.size < 2 { return }
  var ties: List<Tie> = if agreed > 0 {
    [Tie { start: 0, end: rows.size, agreed }]
  } else {
    sort_by_prefix(source, edit rows)
  }

  proof if was_fit and agreed == 0 { prefixes_leave_ties(source, old rows, rows, ties) }
  limit = agreed + max_windowed
  proof deeper_ties_are_less_work(ties, 0, rows.size, agreed - 1, limit)

  // The last invariant shows that the ties always run out before the passes do.
  for _passes_left in reverse 0..rows.size * (max_windowed + 1) {
    invariant is_permutation(rows, old rows), are_in_turn(ties, 0, rows.size)
    invariant if was_fit { are_left_tied(source, rows, ties, 0) }
    invariant work_left(ties, limit) <= _passes_left

    if ties.is_empty() { break }
    spec (before, all) = (rows, ties)
    tie = ties.remove(ties.size - 1)
    spec rest = ties
    settle_tie(source, edit rows[tie.start..tie.end], tie, limit, edit ties)

    proof keeping_a_part_keeps_the_whole(source, before, rows, tie.start, tie.end)
    spec added = ties[rest.size..]
    proof {
      if was_fit { last_tie_is_settled(source, before, rows, rest, tie, added) }
    }
  }

  prove ties.is_empty()
}

fn sort_by_prefix<S: Source>(source: S, edit rows: [S.Row]) -> List<Tie> {
  claim is_permutation(rows, old rows), are_runs_of(result, heads_of(source, rows), 0, prefix_size)
  claim if source.holds_all(old rows) { keeps_equals(source, rows, old rows) }

  var ties = List<Tie>()
  rows.sort_by_int(row => source.entry(row).head())
  proof if source.holds_all(old rows) {
    stable_sort_keeps_equals(
      source,
      old rows,
      rows,
      (a, b) => source.entry(a).head() < source.entry(b).head(),
    )
  }

  push_ties(rows, row => u64(source.entry(row).head()), 0, prefix_size, edit ties)
  ties
}

// Sorts a tie, apart from any deeper ties in it, which it adds to `ties`.
inline fn settle_tie<S: Source>(
  source: S,
  edit tied: [S.Row],
  tie: Tie,
  limit: Int,
  edit ties: List<Tie>,
) {
  require tied.size == tie.end - tie.start

  claim is_permutation(tied, old tied), (old ties).is_prefix_of(ties)
  claim are_in_turn(ties[old ties.size..], tie.start, tie.end)
  claim if source.holds_all(old tied) { keeps_equals(source, tied, old tied) }
  claim if tied.size >= 2 {
    work_left(ties[old ties.size..], limit) < work_left([tie], limit)
  }

  claim if are_tied(source, old tied, tie.agreed) {
    are_left_tied(source, tied, ties[old ties.size..], tie.start)
  }

  max_distinct = max_distinct_in(tie, limit)
  if max_distinct > 0 and sort_by_rank(source, edit tied, max_distinct) { return }
  if tied.size <= 3 or tie.agreed >= limit {
    sort_by_comparing(source, edit tied)
  } else if not sort_without_keys(source, edit tied, tie.agreed) {
    break_tie(source, edit tied, tie, edit ties)
    proof deeper_ties_are_less_work(ties[old ties.size..], tie.start, tie.end, tie.agreed, limit)
  }
}

// With how many different entries a tie is still best sorted by rank. Most ties end within two
// windows, so those aren't counted. Comparing has no limit on its cost, so any repeat pays there.
inline fn max_distinct_in(tie: Tie, limit: Int) -> Int {
  size = tie.end - tie.start
  if size <= 3 or limit - tie.agreed > max_windowed - 2 * window_size { return 0 }
  if tie.agreed >= limit { size - 1 } else { size / min_rows_per_rank }
}

fn sort_by_comparing<S: Source>(source: S, edit rows: [S.Row]) {
  claim is_permutation(rows, old rows), if source.holds_all(old rows) { are_in_order(source, rows) }
  claim if source.holds_all(old rows) { keeps_equals(source, rows, old rows) }

  proof if source.holds_all(rows) { comparing_orders_rows(source, rows) }
  prove if source.holds_all(rows) {
    is_strict_weak_order(rows, (a, b) => source.compare(a, b) == :less)
  }

  rows.sort_with((a, b) => source.compare(a, b) == :less)
  proof if source.holds_all(old rows) {
    prove keeps_ties(rows, old rows, (a, b) => source.compare(a, b) == :less)
    prove are_in_order(source, rows)
    comparing_keeps_equals(source, old rows, rows)
  }
}

// Sorts a tie if its entries may settle the whole order, so that making keys could read a block
// needlessly. Returns whether it did.
fn sort_without_keys<S: Source>(source: S, edit tied: [S.Row], agreed: Size) -> Bool {
  claim is_permutation(tied, old tied), result or tied == old tied
  claim if result and are_tied(source, old tied, agreed) { are_in_order(source, tied) }
  claim if source.holds_all(old tied) { keeps_equals(source, tied, old tied) }

  if tied.all(row => source.entry(row).size() <= agreed) {
    tied.sort_by_int(row => source.entry(row).size())
    proof if source.holds_all(old tied) {
      stable_sort_keeps_equals(
        source,
        old tied,
        tied,
        (a, b) => source.entry(a).size() < source.entry(b).size(),
      )
    }

    proof if are_tied(source, old tied, agreed) {
      sizes_settle_a_tie(source, old tied, tied, agreed)
    }
  } else if has_one_location(source, tied) {
    sort_by_comparing(source, edit tied)
  } else {
    return false
  }

  true
}

// Whether there are long strings here, and they all begin at one place.
fn has_one_location<S: Source>(source: S, rows: [S.Row]) -> Bool {
  first = rows.first_where(row => not source.entry(row).is_inline()) else return false
  rows.all(
    row => source.entry(row).is_inline() or source.entry(row).has_same_start(source.entry(first))
  )
}

// Sorts a tie by its next windows, and adds any ties that are left in it to `ties`.
simd fn break_tie<S: Source>(source: S, edit tied: [S.Row], tie: Tie, edit ties: List<Tie>) {
  require tied.size >= 2, tied.size == tie.end - tie.start

  spec was_fit = are_tied(source, old tied, tie.agreed)

  claim is_permutation(tied, old tied), (old ties).is_prefix_of(ties)
  claim are_in_turn(ties[old ties.size..], tie.start, tie.end)
  claim if source.holds_all(old tied) { keeps_equals(source, tied, old tied) }
  claim every added in ties[old ties.size..] { added.agreed > tie.agreed }
  claim if was_fit {
    are_left_tied(source, tied, ties[old ties.size..], tie.start)
  }

  views = windows_of(source, tied, tie.agreed)
  index_mask = windows.index_mask_for(tied.size)
  var items = List.filled_by(tied.size, index => u64(index))
  spec unsorted_items = items
  prove windows.keep_their_order(views, items, index_mask)
  equal = windows.sort(views, edit items, index_mask)
  unsorted = tied.list()
  for index, item in items { tied[index] = unsorted[Int(item & index_mask)] }

  proof indexes_shuffle_rows(unsorted, tied, unsorted_items, items, index_mask)
  proof if source.holds_all(unsorted) {
    windows_keep_equals(
      source, unsorted, tied, views, tie.agreed, unsorted_items, items, index_mask,
    )
  }

  push_deeper_ties(source, tied, tie, equal, edit ties)
  proof if was_fit {
    windows_leave_ties(
      source,
      unsorted,
      tied,
      windows.windows_for(views, items, index_mask),
      tie,
      equal,
      ties[old ties.size..],
    )
  }
}

inline fn windows_of<S: Source>(source: S, rows: [S.Row], offset: Size) -> List<Window> {
  claim result.size == rows.size
  claim every i, window in result {
    if source.holds(rows[i]) { is_window_of(window, source.string_of(rows[i]), offset) }
  }

  List.filled_by(rows.size, index => {
    if source.entry_ahead(rows, index) is some(later) {
      source.blocks().prefetch_rest(later, offset)
    }

    window_at(source.blocks(), source.entry(rows[index]), offset)
  })
}

// A run of equal windows is still a tie if its strings go on past them.
inline fn push_deeper_ties<S: Source>(
  source: S,
  sorted: [S.Row],
  tie: Tie,
  equal: [Tie],
  edit ties: List<Tie>,
) {
  proved require are_in_turn(equal, 0, sorted.size)
  claim (old ties).is_prefix_of(ties),
    are_deeper_ties(source, ties[old ties.size..], sorted, tie, equal)

  spec var added = List<Tie>()
  for run in equal {
    agreed = tie.agreed + window_size
    if source.entry(sorted[run.start]).size() > agreed {
      deeper = Tie { start: tie.start + run.start, end: tie.start + run.end, agreed }
      ties.push(deeper)
      spec added = added + [deeper]
    }
  }
}
