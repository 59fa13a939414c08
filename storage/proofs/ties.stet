// A list is sorted by putting one tie at a time in order, apart from the smaller ties inside it.
part of ties

// Any two of these are in order, unless they're in the same tie. The first is at `offset`.
pub spec fn are_sorted_but_for<T: Exact>(
  items: [T],
  is_less: fn(T, T) -> Bool,
  ties: [Tie],
  offset: Int,
) -> Bool {
  every j, later in items {
    every i in 0..j {
      not is_less(later, items[i]) or any tie in ties { tie.has_both(offset + i, offset + j) }
    }
  }
}

pub spec fn is_shuffle_within<T: Exact>(after: [T], before: [T], start: Int, end: Int) -> Bool {
  0 <= start <= end <= before.size
    and after.size == before.size
    and is_permutation(after[start..end], before[start..end])
    and every at, item in after { start <= at < end or identical(item, before[at]) }
}

pub proof fn shuffling_a_part_shuffles_the_whole<T: Exact>(
  after: [T],
  before: [T],
  start: Int,
  end: Int,
) {
  require is_shuffle_within(after, before, start, end)

  claim is_permutation(after, before)
  claim every at in start..end {
    any from in start..end { identical(before[from], after[at]) }
  }
}

pub proof fn smaller_ties_are_in_turn(
  earlier: [Tie],
  tie: Tie,
  later: [Tie],
  added: [Tie],
  size: Int,
) {
  require are_in_turn(earlier + [tie] + later, 0, size), are_in_turn(added, tie.start, tie.end)

  claim are_in_turn(earlier + added + later, 0, size)
  claim every other in earlier { other.end <= tie.start },
    every other in later { tie.end <= other.start }
}

pub proof fn one_tie_is_broken<T: Exact>(
  before: [T],
  after: [T],
  is_less: fn(T, T) -> Bool,
  earlier: [Tie],
  tie: Tie,
  later: [Tie],
  added: [Tie],
) {
  require are_in_turn(earlier + [tie] + later, 0, before.size),
    are_sorted_but_for(before, is_less, earlier + [tie] + later, 0)
  require is_shuffle_within(after, before, tie.start, tie.end)
  require are_sorted_but_for(after[tie.start..tie.end], is_less, added, tie.start)

  claim are_sorted_but_for(after, is_less, earlier + added + later, 0)

  prove every j, item in after {
    every i in 0..j {
      not is_less(item, after[i]) or any other in earlier + added + later { other.has_both(i, j) }
    }
  }
}

// How many neighbors are still tied. It falls whenever a tie is split.
pub spec fn tied_neighbors(ties: [Tie]) -> Int {
  claim result >= 0

  ties.sum(tie => max(tie.end - tie.start - 1, 0))
}

pub proof fn smaller_ties_have_fewer_neighbors(ties: [Tie], start: Int, end: Int) {
  require are_in_turn(ties, start, end)
  decreases ties.size

  claim tied_neighbors(ties) <= max(end - start - 1, 0)
  claim if ties.last() is some(last) and (last.start > start or last.end < end) {
    tied_neighbors(ties) < end - start - 1
  }

  if ties.last() is some(last) {
    smaller_ties_have_fewer_neighbors(ties[..ties.size - 1], start, last.start)
  }
}
