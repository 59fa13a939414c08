// Padding strings with zeros, and reading them as words, keeps their order.
part of entry

pub proof fn first_byte_decides(x: [u8], y: [u8], at: Int) {
  require at >= 0, agree_for(x, y, at), padded_byte(x, at) < padded_byte(y, at)

  claim x.less(y)
}

pub proof fn sizes_decide(x: [u8], y: [u8], count: Int) {
  require agree_for(x, y, count), count >= min(x.size, y.size)

  claim x.less(y) == (x.size < y.size), (x == y) == (x.size == y.size)

  same = min(x.size, y.size)
  less_past(x, y, same)
}

pub proof fn next_half_decides(x: [u8], y: [u8], at: Int) {
  require at >= 0, agree_for(x, y, at)

  claim if padded_half(x, at) < padded_half(y, at) { x.less(y) }
  claim if padded_half(x, at) == padded_half(y, at) { agree_for(x, y, at + 4) }
}

pub proof fn next_word_decides(x: [u8], y: [u8], at: Int) {
  require at >= 0, agree_for(x, y, at)

  claim if padded_word(x, at) < padded_word(y, at) { x.less(y) }
  claim if padded_word(x, at) == padded_word(y, at) { agree_for(x, y, at + 8) }
}

pub proof fn seven_bytes_agree(x: [u8], y: [u8], at: Int) {
  require at >= 0, agree_for(x, y, at), padded_word(x, at) / 256 == padded_word(y, at) / 256

  claim agree_for(x, y, at + 7)
}
