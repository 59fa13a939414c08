// The ranges that a sort has yet to put in order.
part proofs/ties

// The strings in start..end have the same first `agreed` bytes, if short ones are padded with
// zeros.
pub data Tie { start: Size, end: Size, agreed: Size }

pub spec fn Tie.has_both(self, i: Int, j: Int) -> Bool { @start <= i and j < @end }

// Each has two or more items in start..end, and they follow each other without overlapping.
pub spec fn are_in_turn(ties: [Tie], start: Int, end: Int) -> Bool {
  every j, tie in ties {
    start <= tie.start
      and tie.start + 2 <= tie.end <= end
      and every i in 0..j { ties[i].end <= tie.start }
  }
}

// These are just the runs of equal keys, if the first key is at `offset`.
pub spec fn are_runs_of(ties: [Tie], keys: [u64], offset: Int, agreed: Int) -> Bool {
  are_in_turn(ties, offset, offset + keys.size)
    and (every tie in ties {
      tie.agreed == agreed
        and every at in tie.start..tie.end { keys[at - offset] == keys[tie.start - offset] }
    })
    and every j, key in keys {
      every i in 0..j {
        keys[i] < key or any tie in ties { tie.has_both(offset + i, offset + j) }
      }
    }
}

pub spec fn rise(keys: [u64]) -> Bool {
  every j, key in keys {
    every i in 0..j { keys[i] <= key }
  }
}

// Adds a tie for each run of two or more items that have the same key.
pub inline fn push_ties<T>(
  sorted: [T],
  key_of: pure fn(T) -> u64,
  offset: Size,
  agreed: Size,
  edit ties: List<Tie>,
) {
  spec keys = sorted.map(item => key_of(item))

  claim (old ties).is_prefix_of(ties),
    are_in_turn(ties[old ties.size..], offset, offset + sorted.size)
  claim if rise(keys) { are_runs_of(ties[old ties.size..], keys, offset, agreed) }

  var start: Size = 0
  spec var added = List<Tie>()
  while start < sorted.size {
    invariant start <= sorted.size,
      ties == old ties + added,
      are_in_turn(added, offset, offset + start)
    invariant start == 0 or start == sorted.size or keys[start - 1] != keys[start]

    key = key_of(sorted[start])
    var end: Size = start + 1
    while end < sorted.size and key_of(sorted[end]) == key {
      invariant start < end <= sorted.size, every at in start..end { keys[at] == key }

      end += 1
    }

    tie = Tie { start: offset + start, end: offset + end, agreed }
    if end - start > 1 {
      ties.push(tie)
      spec added = added + [tie]
    }

    start = end
  }
}
