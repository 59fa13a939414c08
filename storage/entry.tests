test "an entry keeps its span on either side of what leaves room for a hint" {
  size = each(13, hinted_sizes - 1, hinted_sizes)
  offset = each(0, hinted_offsets - 1, hinted_offsets, hinted_flag, max_size - hinted_sizes)
  span = Span { block: u32.max_value(), offset: u32(offset), size: u32(size) }
  var entry = Entry.hinted(List.filled(size, u8(255)), Span { ..span, offset: 0 }, hinted_flag - 1)
  entry.relocate(span)
  expect entry.span() == span
  expect (entry.hint() is not none) == (size < hinted_sizes and offset < hinted_offsets)
}

test "a word is the next 8 bytes, padded with zeros" (string: List<u8>) {
  padded = string + List.filled(10, u8(0))
  for offset in 0..string.size + 2 { expect word_at(string, offset) == padded.load_be64(offset) }
}
