// Padding strings with zeros, and reading them as words, keeps their order.
part of entry

pub proof fn first_byte_decides(x: [u8], y: [u8], at: Int) {
  require at >= 0, agree_for(x, y, at), padded_byte(x, at) < padded_byte(y, at)

  claim x.less(y)

  same = min(at, x.size)
  prove every i in 0..same { padded_byte(x, i) == padded_byte(y, i) and x[i] == y[i] }
  less_past(x, y, same)
}

pub proof fn sizes_decide(x: [u8], y: [u8], count: Int) {
  require agree_for(x, y, count), count >= min(x.size, y.size)

  claim x.less(y) == (x.size < y.size), (x == y) == (x.size == y.size)

  same = min(x.size, y.size)
  prove every i in 0..same { padded_byte(x, i) == padded_byte(y, i) and x[i] == y[i] }
  less_past(x, y, same)
}

pub proof fn next_half_decides(x: [u8], y: [u8], at: Int) {
  require at >= 0, agree_for(x, y, at)

  claim if padded_half(x, at) < padded_half(y, at) { x.less(y) }
  claim if padded_half(x, at) == padded_half(y, at) { agree_for(x, y, at + 4) }

  first = if padded_byte(x, at) != padded_byte(y, at) {
    at
  } else if padded_byte(x, at + 1) != padded_byte(y, at + 1) {
    at + 1
  } else if padded_byte(x, at + 2) != padded_byte(y, at + 2) {
    at + 2
  } else {
    at + 3
  }

  if padded_half(x, at) < padded_half(y, at) { first_byte_decides(x, y, first) }
}

pub proof fn next_word_decides(x: [u8], y: [u8], at: Int) {
  require at >= 0, agree_for(x, y, at)

  claim if padded_word(x, at) < padded_word(y, at) { x.less(y) }
  claim if padded_word(x, at) == padded_word(y, at) { agree_for(x, y, at + 8) }

  unfold padded_word(x, at)
  unfold padded_word(y, at)
  next_half_decides(x, y, at)
  if padded_half(x, at) == padded_half(y, at) { next_half_decides(x, y, at + 4) }
}

pub proof fn seven_bytes_agree(x: [u8], y: [u8], at: Int) {
  require at >= 0, agree_for(x, y, at), padded_word(x, at) / 256 == padded_word(y, at) / 256

  claim agree_for(x, y, at + 7)

  unfold padded_word(x, at)
  unfold padded_word(y, at)
  next_half_decides(x, y, at)
}
