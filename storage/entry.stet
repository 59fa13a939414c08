// The 16 bytes that stand for one string.
//
//     short:  | size | the whole string, padded with zeros |
//     long:   | size |  prefix   |   block    |   offset   |
//     byte:   0      4           8            12           16

pub const max_inline_size = 12
pub const prefix_size = 4
pub const max_size = 0xffff_ffff

// A string's 8 bytes from `offset` on, padded with zeros, as a number that sorts as they do.
pub inline fn word_at(string: [u8], offset: Size) -> u64 {
  if offset >= string.size { return 0 }
  if string.size < 8 { return string[offset..].load_le64_padded().swap_bytes() }
  start = min(offset, string.size - 8)
  string.load_be64(start) <<% (8 * (offset - start))
}

// Where a long string's bytes are. They include its prefix, so that it can be lent as one slice.
pub data Span { block: u32, offset: u32, size: u32 }

pub fn Span.end(self) -> Int { Int(@offset) + @size }

pub fn Span.has_start_of(self, other: Span) -> Bool {
  other.block == @block and @offset <= other.offset < @end()
}

pub fn Span.part(self, start: Int, end: Int) -> Span {
  require 0 <= start <= end <= @size

  Span { block: @block, offset: u32(@offset + start), size: u32(end - start) }
}

pub type Entry { pub readonly size: u32, payload: [u8; max_inline_size] }
  // Comparisons rely on a short string's padding being zeros.
  claim every i in 0..max_inline_size { i < @size or @payload[i] == 0 }

pub fn Entry.short(string: [u8]) -> Entry {
  require string.size <= max_inline_size

  claim result.is_inline() and result.stored_bytes() == string and result.describes(string)

  var payload = [u8(0); max_inline_size]
  payload[..string.size].copy_from(string)
  Entry { size: u32(string.size), payload }
}

// The entry for a string whose bytes are at `span`.
pub fn Entry.long(string: [u8], span: Span) -> Entry {
  require string.size > max_inline_size, string.size == span.size

  claim result.span() == span and result.describes(string)

  var entry = Entry { size: span.size, payload: [0; max_inline_size] }
  entry.payload[..prefix_size].copy_from(string[..prefix_size])
  entry.relocate(span)
  entry
}

// Points a long string's entry at another copy of the same bytes.
pub fn Entry.relocate(edit self, span: Span) {
  require not @is_inline(), @size == span.size

  claim @span() == span and @stored_bytes() == (old self).stored_bytes()

  @payload.store_le32(4, span.block)
  @payload.store_le32(8, span.offset)
}

pub fn Entry.is_inline(self) -> Bool { @size <= max_inline_size }

// Returns none for a string that's stored inline.
pub fn Entry.span(self) -> Span? {
  if @is_inline() { return none }
  Span { block: @payload.load_le32(4), offset: @payload.load_le32(8), size: @size }
}

// As much of the string as the entry has: all of a short one, or the prefix of a long one.
pub fn Entry.stored_bytes(self) -> [u8] {
  if @is_inline() { @payload[..@size] } else { @payload[..prefix_size] }
}

// The first 4 bytes of the string, padded with zeros, as a number that sorts as they do.
pub fn Entry.head(self) -> u32 { @payload.load_be32(0) }

// The same for the next 8 bytes of a short string. For a long one, it stands for its location.
pub fn Entry.tail(self) -> u64 { @payload.load_be64(prefix_size) }

// Whether this could be the string's entry: it has its size, and its bytes as far as they go.
pub spec fn Entry.describes(self, string: [u8]) -> Bool {
  @size == string.size and every i in 0..max_inline_size {
    if i < @size and (@is_inline() or i < prefix_size) { @payload[i] == string[i] }
  }
}
