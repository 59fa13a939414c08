// Hints never contradict byte order, whatever the landmark.
part of landmark

pub proof fn lower_hint_is_less(landmark: Landmark, x: [u8], y: [u8], low: Hint, high: Hint) {
  require agree_for(x, y, prefix_size), landmark.gives(x, low), landmark.gives(y, high)

  claim if low < high { x.less(y) }

  (x_rank, y_rank) = (Int(low) / (1 << 24), Int(high) / (1 << 24))
  both = min(agreed_at(x_rank), agreed_at(y_rank))
  at = prefix_size + both

  entry.next_word_decides(x, y, at)

  // Strings of different ranks are on either side of the landmark, where the first leaves it.
  if x_rank < y_rank {
    prove padded_byte(x, at) <= landmark.byte(both) <= padded_byte(y, at)
  }
}

proof fn bytes_of_word(landmark: Landmark, string: [u8], k: Int) {
  require 0 <= k < word_count

  claim every i in 8 * k..8 * k + 8 {
    landmark.byte(i) == byte_of(landmark.words[k], i - 8 * k)
      and padded_byte(string, prefix_size + i)
        == byte_of(u64(padded_word(string, prefix_size + 8 * k)), i - 8 * k)
  }
}

proof fn first_differing_byte(a: u64, b: u64, index: Int) {
  require a != b, index == (a ^ b).leading_zeros() / 8

  claim 0 <= index < 8
  claim every i in 0..8 {
    if i < index { byte_of(a, i) == byte_of(b, i) }
  }

  claim byte_of(a, index) != byte_of(b, index), (a > b) == (byte_of(a, index) > byte_of(b, index))
}
