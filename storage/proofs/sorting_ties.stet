// Each way of breaking a tie leaves the rows in order, apart from deeper ties.
part of sorting

spec fn are_tied<S: Source>(source: S, rows: [S.Row], agreed: Int) -> Bool {
  source.holds_all(rows) and every a in rows {
    every b in rows { agree(source, a, b, agreed) }
  }
}

spec fn agree<S: Source>(source: S, a: S.Row, b: S.Row, count: Int) -> Bool {
  opaque

  claim result or count > 0

  agree_for(source.string_of(a), source.string_of(b), count)
}

// The rows, which begin at `offset`, are in order except within these ties.
spec fn are_left_tied<S: Source>(source: S, rows: [S.Row], ties: [Tie], offset: Int) -> Bool {
  source.holds_all(rows)
    and are_sorted_but_for(rows, (a, b) => is_before(source, a, b), ties, offset)
    and every tie in ties { is_true_tie(source, rows, tie, offset) }
}

spec fn is_true_tie<S: Source>(source: S, rows: [S.Row], tie: Tie, offset: Int) -> Bool {
  (start, end) = (tie.start - offset, tie.end - offset)
  0 <= start and end <= rows.size and every i in start..end {
    every j in start..end { agree(source, rows[i], rows[j], tie.agreed) }
  }
}

spec fn heads_of<S: Source>(source: S, rows: [S.Row]) -> [u64] {
  rows.map(row => u64(source.entry(row).head()))
}

// Each row counts for the bytes that it may yet be tied for.
spec fn work_left(ties: [Tie], limit: Int) -> Int {
  claim result >= 0

  ties.sum(tie => max(tie.end - tie.start, 0) * (1 + max(limit - tie.agreed, 0)))
}

proof fn deeper_ties_are_less_work(ties: [Tie], start: Int, end: Int, agreed: Int, limit: Int) {
  require are_in_turn(ties, start, end),
    start <= end,
    agreed < limit,
    every tie in ties { tie.agreed > agreed }
  decreases ties.size

  claim work_left(ties, limit) <= (end - start) * (limit - agreed)

  if ties.last() is some(last) {
    deeper_ties_are_less_work(ties[..ties.size - 1], start, last.start, agreed, limit)
  }
}

proof fn heads_order_rows<S: Source>(source: S, a: S.Row, b: S.Row) {
  require source.holds(a), source.holds(b)

  claim if source.entry(a).head() < source.entry(b).head() { not is_before(source, b, a) }
  claim if source.entry(a).head() == source.entry(b).head() { agree(source, a, b, prefix_size) }

  order.heads_order_strings(source.entry(a), source.string_of(a), source.string_of(b))
}

proof fn prefixes_leave_ties<S: Source>(source: S, unsorted: [S.Row], rows: [S.Row], ties: [Tie]) {
  require source.holds_all(unsorted),
    is_permutation(rows, unsorted),
    are_runs_of(ties, heads_of(source, rows), 0, prefix_size)

  claim are_left_tied(source, rows, ties, 0)

  prove every a in rows {
    every b in rows {
      (if source.entry(a).head() < source.entry(b).head() { not is_before(source, b, a) })
        and if source.entry(a).head() == source.entry(b).head() { agree(source, a, b, prefix_size) }
    }
  } by {
    heads_order_rows(source, a, b)
  }
}

proof fn sizes_settle_a_tie<S: Source>(source: S, unsorted: [S.Row], rows: [S.Row], agreed: Size) {
  require are_tied(source, unsorted, agreed), is_permutation(rows, unsorted)
  require every j, later in rows {
    source.entry(later).size() <= agreed
      and every i in 0..j { source.entry(rows[i]).size() <= source.entry(later).size() }
  }

  claim are_in_order(source, rows)

  prove every j, later in rows {
    every i in 0..j { not is_before(source, later, rows[i]) }
  } by {
    entry.sizes_decide(source.string_of(later), source.string_of(rows[i]), agreed)
  }
}

proof fn last_tie_is_settled<S: Source>(
  source: S,
  before: [S.Row],
  after: [S.Row],
  rest: [Tie],
  tie: Tie,
  added: [Tie],
) {
  require are_in_turn(rest + [tie], 0, before.size), are_left_tied(source, before, rest + [tie], 0)
  require is_shuffle_within(after, before, tie.start, tie.end)
  require if are_tied(source, before[tie.start..tie.end], tie.agreed) {
    are_left_tied(source, after[tie.start..tie.end], added, tie.start)
  }

  claim are_left_tied(source, after, rest + added, 0)

  one_tie_is_broken(before, after, (a, b) => is_before(source, a, b), rest, tie, [], added)
}

proof fn indexes_shuffle_rows<T: Exact>(
  unsorted: [T],
  sorted: [T],
  unsorted_items: [u64],
  items: [u64],
  index_mask: IndexMask,
) {
  spec (before, after) =
    (windows.indexes_in(unsorted_items, index_mask), windows.indexes_in(items, index_mask))

  require unsorted_items.size == unsorted.size,
    sorted.size == items.size,
    is_permutation(after, before)
  require unsorted.size <= index_mask, every i, item in unsorted_items { item == i }
  require every i, item in items { unsorted.get(Int(item & index_mask)) == sorted[i] }

  claim is_permutation(sorted, unsorted)

  buckets.sorting_keys_permutes_items(unsorted, before, after, index => Int(index), sorted)
}

spec fn is_deeper_tie(deeper: Tie, tie: Tie, run: Tie) -> Bool {
  deeper.start == tie.start + run.start
    and deeper.end == tie.start + run.end
    and deeper.agreed == tie.agreed + window_size
}

spec fn are_deeper_ties<S: Source>(
  source: S,
  added: [Tie],
  sorted: [S.Row],
  tie: Tie,
  equal: [Tie],
) -> Bool {
  are_in_turn(added, tie.start, tie.start + sorted.size)
    and (every deeper in added {
      any run in equal { is_deeper_tie(deeper, tie, run) }
    })
    and every run in equal {
      run.start < sorted.size
        and (source.entry(sorted[run.start]).size() <= tie.agreed + window_size
          or any deeper in added { is_deeper_tie(deeper, tie, run) })
    }
}

spec fn windows_tell<S: Source>(
  source: S,
  a: S.Row,
  b: S.Row,
  x: Window,
  y: Window,
  agreed: Int,
) -> Bool {
  (if windows.is_below(x, y) { not is_before(source, b, a) })
    and if x == y {
      agree(source, a, b, agreed)
        and (source.entry(a).size() > agreed or source.string_of(a) == source.string_of(b))
    }
}

proof fn windows_leave_ties<S: Source>(
  source: S,
  unsorted: [S.Row],
  sorted: [S.Row],
  views: [Window],
  tie: Tie,
  equal: [Tie],
  added: [Tie],
) {
  require are_tied(source, unsorted, tie.agreed),
    is_permutation(sorted, unsorted),
    views.size == sorted.size
  require every i, window in views {
    is_window_of(window, source.string_of(sorted[i]), tie.agreed)
  }

  require windows.are_left_to_sort(views, [], equal),
    are_deeper_ties(source, added, sorted, tie, equal)

  claim are_left_tied(source, sorted, added, tie.start)

  agreed = tie.agreed + window_size
  prove every i, a in sorted {
    every j, b in sorted { windows_tell(source, a, b, views[i], views[j], agreed) }
  } by {
    windows.windows_order_strings(
      source.string_of(a),
      source.string_of(b),
      tie.agreed,
      views[i],
      views[j],
    )
  }

  prove every deeper in added { is_true_tie(source, sorted, deeper, tie.start) }
  prove every run in equal {
    every at in run.start..run.end {
      source.entry(sorted[run.start]).size() > agreed
        or source.string_of(sorted[at]) == source.string_of(sorted[run.start])
    }
  }

  prove every j, later in sorted {
    every i in 0..j {
      not is_before(source, later, sorted[i])
        or any deeper in added { deeper.has_both(tie.start + i, tie.start + j) }
    }
  } by {
    prove any run in equal { run.has_both(i, j) }
  }
}

proof fn comparing_orders_rows<S: Source>(source: S, rows: [S.Row]) {
  require source.holds_all(rows)

  claim every a in rows {
    every b in rows {
      source.compare(a, b) returns _ and (source.compare(a, b) == :less) == is_before(source, a, b)
    }
  }
}
