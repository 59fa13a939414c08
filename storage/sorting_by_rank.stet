// Sorts rows that share a few strings, as after a join. The distinct entries are sorted and given
// ranks, so a large string isn't read again for each row that has it.
part of sorting

// Sorts the rows if they have at most `max_distinct` different entries. Returns whether it did.
fn sort_by_rank<S: Source>(source: S, edit rows: [S.Row], max_distinct: Int) -> Bool {
  claim is_permutation(rows, old rows), result or rows == old rows
  claim if result and source.holds_all(old rows) { are_in_order(source, rows) }
  claim if source.holds_all(old rows) { keeps_equals(source, rows, old rows) }

  found = Distinct.up_to(max_distinct, source, rows) else return false
  by_entry = ranks_of(source.blocks(), found.entries)
  found_ranks = found.entries.map(stored => by_entry[stored])
  ranks = found.spread(found_ranks)
  origins = order_by_rank(ranks)
  unsorted = rows.list()
  for index, origin in origins { rows[index] = unsorted[origin] }

  proof ranks_sort_rows(source, unsorted, rows, ranks, origins)
  true
}

// Ranks are in the order of the strings, and equal strings have the same one, wherever they are.
fn ranks_of(blocks: Blocks, take entries: List<Entry>) -> Map<Entry, Int> {
  spec was_fit = blocks.holds_all(old entries)

  claim if was_fit { are_ranks(result, blocks) }

  sort_by_comparing(blocks, edit entries)
  var ranks = Map<Entry, Int>(), rank = 0
  for index, next in entries {
    invariant 0 <= rank <= index
    invariant if was_fit and rank < entries.size { begins_a_string(blocks, entries, rank) }
    invariant if was_fit {
      every i in rank..index {
        blocks.string_of(entries[i]) == blocks.string_of(entries[rank])
      }
    }

    invariant if was_fit {
      every stored, first in ranks {
        begins_a_string(blocks, entries, first)
          and blocks.string_of(entries[first]) == blocks.string_of(stored)
      }
    }

    if not order.are_equal(blocks, entries[rank], next) { rank = index }
    ranks[next] = rank
  }

  ranks
}

// The indexes in order of rank, and then of index.
fn order_by_rank(ranks: [Int]) -> List<Int> {
  claim is_order_by(result, ranks)

  var indexes = List.filled_by(ranks.size, index => index)

  // This can't index, since std's sorts are only proved for a key that never panics.
  indexes.sort_by_int(index => ranks.get(index) else 0)

  indexes
}
