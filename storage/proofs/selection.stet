// How a selection's words stand for its positions.
part of selection

// How many positions the words before this one select.
pub spec fn Selection.rank(self, number: Int) -> Int { positions_before(@mask(), 64 * number).size }

pub spec fn is_run_of(run: [Int], all: [Int], start: Int, end: Int) -> Bool {
  0 <= start <= end <= all.size and run == all[start..end]
}

pub spec fn bit_total(words: [u64]) -> Int { words.sum(word => word.count_ones()) }

spec fn are_seen_in(words: [Seen], positions: [Int]) -> Bool {
  every at in 0..64 * words.size {
    has_bit(words[at / 64].once, at % 64) == (positions.count_of(at) > 0)
      and has_bit(words[at / 64].twice, at % 64) == (positions.count_of(at) > 1)
  }
}

spec fn Seen.is_sum_of(self, a: Seen, b: Seen) -> Bool {
  every k in 0..64 {
    has_bit(@once, k) == (has_bit(a.once, k) or has_bit(b.once, k))
      and has_bit(@twice, k)
        == (has_bit(a.twice, k)
          or has_bit(b.twice, k)
          or (has_bit(a.once, k) and has_bit(b.once, k)))
  }
}

pub proof fn positions_rise(mask: [Bool], end: Int) {
  decreases end

  spec all = positions_before(mask, end)
  claim every j in 0..all.size {
    all[j] >= j and every i in 0..j { all[i] < all[j] }
  }

  claim every at in 0..min(end, mask.size) { mask[at] == all.has(at) }

  if end > 0 { positions_rise(mask, end - 1) }
}

proof fn gap_adds_none(mask: [Bool], start: Int, end: Int) {
  require 0 <= start <= end, every at in start..min(end, mask.size) { not mask[at] }
  decreases end

  claim positions_before(mask, end) == positions_before(mask, start)

  if end > start { gap_adds_none(mask, start, end - 1) }
}

pub proof fn none_past_the_end(mask: [Bool], end: Int) {
  require end >= mask.size

  claim positions_before(mask, end) == positions_before(mask, mask.size)
}

pub proof fn ranks_rise(mask: [Bool], start: Int, end: Int) {
  require 0 <= min(start, mask.size) <= end
  decreases end

  claim positions_before(mask, start).is_prefix_of(positions_before(mask, end))

  if end > start { ranks_rise(mask, start, end - 1) }
}

proof fn bits_continue_positions(mask: [Bool], number: Int, bits: u64, from: Int) {
  require number >= 0, 64 * number <= from <= 64 * number + 64
  require every at in 64 * number..64 * number + 64 {
    has_bit(bits, at - 64 * number) == (from <= at < mask.size and mask[at])
  }

  decreases bits

  claim positions_before(mask, 64 * number + 64)
    == positions_before(mask, from) + bit_positions(number, bits)
  claim bit_positions(number, bits).size == bits.count_ones()

  if bits == 0 {
    gap_adds_none(mask, from, 64 * number + 64)
  } else {
    next = 64 * number + bits.trailing_zeros()
    prove from <= next < mask.size and mask[next]
    gap_adds_none(mask, from, next)
    bits_continue_positions(mask, number, bits & (bits - 1), next + 1)
  }
}

pub proof fn word_lists_its_positions(mask: [Bool], number: Int, word: u64) {
  require number >= 0
  require every at in 64 * number..64 * number + 64 {
    has_bit(word, at - 64 * number) == (at < mask.size and mask[at])
  }

  spec earlier = positions_before(mask, 64 * number)
  spec so_far = positions_before(mask, 64 * (number + 1))
  claim so_far == earlier + bit_positions(number, word),
    so_far.size == earlier.size + word.count_ones()
  claim is_run_of(
    bit_positions(number, word),
    positions_before(mask, mask.size),
    earlier.size,
    so_far.size,
  )

  bits_continue_positions(mask, number, word, 64 * number)
  ranks_rise(mask, 64 * (number + 1), mask.size)
}

proof fn bits_count_positions(selected: Selection, first: Int, end: Int) {
  require 0 <= first <= end <= selected.words.size
  decreases end

  claim selected.rank(end) == selected.rank(first) + bit_total(selected.words[first..end])

  if end > first {
    bits_count_positions(selected, first, end - 1)
    word_lists_its_positions(selected.mask(), end - 1, selected.words[end - 1])
  }
}

pub proof fn all_are_picked(mask: [Bool], end: Int) {
  require positions_before(mask, end).size == end
  decreases end

  claim positions_before(mask, end) == range_list(0, end)

  if end > 0 { all_are_picked(mask, end - 1) }
}

pub proof fn range_is_picked(mask: [Bool], start: Int, stop: Int, end: Int) {
  require 0 <= start,
    end <= mask.size,
    every position, is_in in mask { is_in == (start <= position < stop) }
  decreases end

  claim positions_before(mask, end) == range_list(start, min(stop, end))

  if end > 0 { range_is_picked(mask, start, stop, end - 1) }
}

pub proof fn position_is_listed_once(mask: [Bool], end: Int, position: Int) {
  decreases end

  claim positions_before(mask, end).count_of(position)
    == Int(position < end and mask.get(position) == true)

  if end > 0 { position_is_listed_once(mask, end - 1, position) }
}
