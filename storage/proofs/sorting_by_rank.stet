// A stable sort by rank is a stable sort by string.
part of sorting

// One rank is below another just when its string is.
spec fn are_ranks(ranks: Map<Entry, Int>, blocks: Blocks) -> Bool {
  every a, a_rank in ranks {
    every b, b_rank in ranks {
      (a_rank < b_rank) == blocks.string_of(a).less(blocks.string_of(b))
    }
  }
}

// All the strings before this one are less than it.
spec fn begins_a_string(blocks: Blocks, sorted: [Entry], first: Int) -> Bool {
  0 <= first < sorted.size and every i in 0..first { is_before(blocks, sorted[i], sorted[first]) }
}

spec fn is_order_by(indexes: [Int], ranks: [Int]) -> Bool {
  is_permutation(indexes, range_list(0, ranks.size))
    and (every index in indexes { 0 <= index < ranks.size })
    and every j, later in indexes {
      every i in 0..j {
        ranks[indexes[i]] < ranks[later]
          or (ranks[indexes[i]] == ranks[later] and indexes[i] <= later)
      }
    }
}

proof fn ranks_sort_rows<S: Source>(
  source: S,
  unsorted: [S.Row],
  rows: [S.Row],
  ranks: [Int],
  origins: [Int],
) {
  require ranks.size == unsorted.size, rows.size == origins.size, is_order_by(origins, ranks)
  require every index, origin in origins { identical(rows[index], unsorted[origin]) }
  require if source.holds_all(unsorted) {
    every i, a in unsorted {
      every j, b in unsorted { (ranks[i] < ranks[j]) == is_before(source, a, b) }
    }
  }

  claim is_permutation(rows, unsorted)
  claim if source.holds_all(unsorted) {
    are_in_order(source, rows) and keeps_equals(source, rows, unsorted)
  }

  if unsorted.size == 0 { return }
  all = range_list(0, unsorted.size)
  prove identical(rows, origins.map(index => unsorted.get(index) else unsorted[0]))
  prove identical(unsorted, all.map(index => unsorted.get(index) else unsorted[0]))
  if not source.holds_all(unsorted) { return }
  prove every string: List<u8> {
    identical(rows_with(source, rows, string), rows_with(source, unsorted, string))
  } by {
    stability.same_order_filters_alike(
      rows,
      unsorted,
      origins,
      row => source.string_of(row) == string,
    )
  }
}
