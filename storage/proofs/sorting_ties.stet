// Each way of breaking a tie leaves the entries in order, apart from deeper ties.
part of sorting

spec fn are_tied(blocks: Blocks, entries: [Entry], agreed: Int) -> Bool {
  blocks.holds_all(entries) and every a in entries {
    every b in entries { agree(blocks, a, b, agreed) }
  }
}

spec fn agree(blocks: Blocks, a: Entry, b: Entry, count: Int) -> Bool {
  opaque

  claim result or count > 0

  agree_for(blocks.string_of(a), blocks.string_of(b), count)
}

// The entries, which begin at `offset`, are in order except within these ties.
spec fn are_left_tied(blocks: Blocks, entries: [Entry], ties: [Tie], offset: Int) -> Bool {
  blocks.holds_all(entries)
    and are_sorted_but_for(entries, (a, b) => is_before(blocks, a, b), ties, offset)
    and every tie in ties { is_true_tie(blocks, entries, tie, offset) }
}

spec fn is_true_tie(blocks: Blocks, entries: [Entry], tie: Tie, offset: Int) -> Bool {
  (start, end) = (tie.start - offset, tie.end - offset)
  0 <= start and end <= entries.size and every i in start..end {
    every j in start..end { agree(blocks, entries[i], entries[j], tie.agreed) }
  }
}

spec fn heads_of(entries: [Entry]) -> [u64] { entries.map(entry => u64(entry.head())) }

// Each entry counts for the bytes that it may yet be tied for.
spec fn work_left(ties: [Tie], limit: Int) -> Int {
  claim result >= 0

  ties.sum(tie => max(tie.end - tie.start, 0) * (1 + max(limit - tie.agreed, 0)))
}

proof fn deeper_ties_are_less_work(ties: [Tie], start: Int, end: Int, agreed: Int, limit: Int) {
  require are_in_turn(ties, start, end),
    start <= end,
    agreed < limit,
    every tie in ties { tie.agreed > agreed }
  decreases ties.size

  claim work_left(ties, limit) <= (end - start) * (limit - agreed)

  if ties.last() is some(last) {
    deeper_ties_are_less_work(ties[..ties.size - 1], start, last.start, agreed, limit)
  }
}

proof fn heads_order_entries(blocks: Blocks, a: Entry, b: Entry) {
  require blocks.holds(a), blocks.holds(b)

  claim if a.head() < b.head() { not is_before(blocks, b, a) }
  claim if a.head() == b.head() { agree(blocks, a, b, prefix_size) }

  order.heads_order_strings(a, blocks.string_of(a), blocks.string_of(b))
}

proof fn prefixes_leave_ties(blocks: Blocks, unsorted: [Entry], entries: [Entry], ties: [Tie]) {
  require blocks.holds_all(unsorted),
    is_permutation(entries, unsorted),
    are_runs_of(ties, heads_of(entries), 0, prefix_size)

  claim are_left_tied(blocks, entries, ties, 0)

  prove every a in entries {
    every b in entries {
      (if a.head() < b.head() { not is_before(blocks, b, a) })
        and if a.head() == b.head() { agree(blocks, a, b, prefix_size) }
    }
  } by {
    heads_order_entries(blocks, a, b)
  }
}

proof fn shuffling_keeps_a_tie(blocks: Blocks, before: [Entry], after: [Entry], agreed: Int) {
  require are_tied(blocks, before, agreed), is_permutation(after, before)

  claim are_tied(blocks, after, agreed)
}

proof fn sizes_settle_a_tie(blocks: Blocks, unsorted: [Entry], entries: [Entry], agreed: Size) {
  require are_tied(blocks, unsorted, agreed), is_permutation(entries, unsorted)
  require every j, later in entries {
    later.size() <= agreed and every i in 0..j { entries[i].size() <= later.size() }
  }

  claim are_in_order(blocks, entries)

  shuffling_keeps_a_tie(blocks, unsorted, entries, agreed)
  prove every j, later in entries {
    every i in 0..j { not is_before(blocks, later, entries[i]) }
  } by {
    entry.sizes_decide(blocks.string_of(later), blocks.string_of(entries[i]), agreed)
  }
}

proof fn last_tie_is_settled(
  blocks: Blocks,
  before: [Entry],
  after: [Entry],
  rest: [Tie],
  tie: Tie,
  added: [Tie],
) {
  require are_in_turn(rest + [tie], 0, before.size), are_left_tied(blocks, before, rest + [tie], 0)
  require is_shuffle_within(after, before, tie.start, tie.end)
  require if are_tied(blocks, before[tie.start..tie.end], tie.agreed) {
    are_left_tied(blocks, after[tie.start..tie.end], added, tie.start)
  }

  claim are_left_tied(blocks, after, rest + added, 0)

  prove is_true_tie(blocks, before, tie, 0)

  runs.one_tie_is_broken(before, after, (a, b) => is_before(blocks, a, b), rest, tie, [], added)
}

proof fn indexes_shuffle_entries(
  unsorted: [Entry],
  sorted: [Entry],
  unsorted_items: [u64],
  items: [u64],
  index_mask: IndexMask,
) {
  spec (before, after) =
    (windows.indexes_in(unsorted_items, index_mask), windows.indexes_in(items, index_mask))

  require unsorted_items.size == unsorted.size,
    sorted.size == items.size,
    is_permutation(after, before)
  require unsorted.size <= index_mask, every i, item in unsorted_items { item == i }
  require every i, item in items { unsorted.get(Int(item & index_mask)) == sorted[i] }

  claim is_permutation(sorted, unsorted)

  buckets.sorting_keys_permutes_items(unsorted, before, after, index => Int(index), sorted)
}

spec fn is_deeper_tie(deeper: Tie, tie: Tie, run: Tie) -> Bool {
  deeper.start == tie.start + run.start
    and deeper.end == tie.start + run.end
    and deeper.agreed == tie.agreed + window_size
}

spec fn are_deeper_ties(added: [Tie], sorted: [Entry], tie: Tie, equal: [Tie]) -> Bool {
  are_in_turn(added, tie.start, tie.start + sorted.size)
    and (every deeper in added {
      any run in equal { is_deeper_tie(deeper, tie, run) }
    })
    and every run in equal {
      run.start < sorted.size
        and (sorted[run.start].size() <= tie.agreed + window_size
          or any deeper in added { is_deeper_tie(deeper, tie, run) })
    }
}

spec fn windows_tell(
  blocks: Blocks,
  a: Entry,
  b: Entry,
  x: Window,
  y: Window,
  agreed: Int,
) -> Bool {
  (if windows.is_below(x, y) { not is_before(blocks, b, a) })
    and if x == y {
      agree(blocks, a, b, agreed)
        and (a.size() > agreed or blocks.string_of(a) == blocks.string_of(b))
    }
}

proof fn windows_leave_ties(
  blocks: Blocks,
  unsorted: [Entry],
  sorted: [Entry],
  views: [Window],
  tie: Tie,
  equal: [Tie],
  added: [Tie],
) {
  require are_tied(blocks, unsorted, tie.agreed),
    is_permutation(sorted, unsorted),
    views.size == sorted.size
  require every i, window in views {
    is_window_of(window, blocks.string_of(sorted[i]), tie.agreed)
  }

  require windows.are_left_to_sort(views, [], equal), are_deeper_ties(added, sorted, tie, equal)

  claim are_left_tied(blocks, sorted, added, tie.start)

  agreed = tie.agreed + window_size
  prove every i, a in sorted {
    every j, b in sorted { windows_tell(blocks, a, b, views[i], views[j], agreed) }
  } by {
    windows.windows_order_strings(
      blocks.string_of(a),
      blocks.string_of(b),
      tie.agreed,
      views[i],
      views[j],
    )
  }

  prove every deeper in added { is_true_tie(blocks, sorted, deeper, tie.start) }
  prove every run in equal {
    every at in run.start..run.end {
      sorted[run.start].size() > agreed
        or blocks.string_of(sorted[at]) == blocks.string_of(sorted[run.start])
    }
  }

  prove every j, later in sorted {
    every i in 0..j {
      not is_before(blocks, later, sorted[i])
        or any deeper in added { deeper.has_both(tie.start + i, tie.start + j) }
    }
  } by {
    prove any run in equal { run.has_both(i, j) }
  }
}

proof fn comparing_orders_entries(blocks: Blocks, entries: [Entry]) {
  require blocks.holds_all(entries)

  claim every a in entries {
    every b in entries {
      order.compare(blocks, a, b) returns _
        and (order.compare(blocks, a, b) == :less) == is_before(blocks, a, b)
    }
  }
}
