// The 16 bytes that stand for one string.
//
//     short:  | size | the whole string, padded with zeros     |
//     long:   | size |  prefix   |   block    |     offset     |
//     hinted: | hint |  prefix   |   block    | size  | offset |
//     byte:   0      4           8            12               16
//
// A long string whose size and offset are small has room for a hint (landmark.stet). The top bits
// of its first and last words are then both set. They can't be otherwise, since a size and an
// offset add up to at most max_size.
part proofs/entry

pub const max_inline_size = 12
pub const prefix_size = 4
pub const max_size = 0xffff_ffff

const hinted_flag = 0x8000_0000
const hinted_sizes = 1 << 11
const hinted_offsets = 1 << 20

pub type Hint = u32 where it < hinted_flag

// A string's 8 bytes from `offset` on, padded with zeros, as a number that sorts as they do.
pub inline fn word_at(string: [u8], offset: Size) -> u64 {
  claim result == padded_word(string, offset)

  if offset >= string.size { return 0 }
  if string.size < 8 { return string[offset..].load_le64_padded().swap_bytes() }
  start = min(offset, string.size - 8)
  string.load_be64(start) <<% (8 * (offset - start))
}

pub spec fn padded_byte(string: [u8], at: Int) -> u8 {
  if 0 <= at < string.size { string[at] } else { 0 }
}

pub spec fn padded_half(string: [u8], at: Int) -> Int {
  0x100_0000 * Int(padded_byte(string, at))
    + 0x1_0000 * Int(padded_byte(string, at + 1))
    + 0x100 * Int(padded_byte(string, at + 2))
    + Int(padded_byte(string, at + 3))
}

pub spec fn padded_word(string: [u8], at: Int) -> Int {
  opaque

  claim 0 <= result < 1 << 64

  0x1_0000_0000 * padded_half(string, at) + padded_half(string, at + 4)
}

// Whether two strings have the same first `count` bytes, if they're padded with zeros.
pub spec fn agree_for(x: [u8], y: [u8], count: Int) -> Bool {
  every i in 0..count { padded_byte(x, i) == padded_byte(y, i) }
}

// The size of `common_prefix`, which a lemma can't call, since its lists may be of any length.
pub spec fn common_prefix_size(x: [u8], y: [u8]) -> Int {
  opaque

  claim 0 <= result <= min(x.size, y.size), x[..result] == y[..result]
  claim result == min(x.size, y.size) or x[result] != y[result]

  shorter = min(x.size, y.size)
  range_list(0, shorter).find_where(i => x.get(i) != y.get(i)) else shorter
}

// Where a long string's bytes are. They include its prefix, so that it can be lent as one slice.
pub data Span { block: u32, offset: u32, size: u32 }

pub fn Span.end(self) -> Int { Int(@offset) + @size }

pub spec fn Span.covers(self, block: Int, at: Int) -> Bool {
  block == @block and @offset <= at < @end()
}

pub spec fn Span.is_part_of(self, whole: Span, start: Int, end: Int) -> Bool {
  0 <= start <= end <= whole.size
    and @block == whole.block
    and @offset == whole.offset + start
    and @size == end - start
}

pub spec fn Span.is_within(self, whole: Span) -> Bool {
  @block == whole.block and whole.offset <= @offset and @end() <= whole.end()
}

pub fn Span.covers_start_of(self, other: Span) -> Bool {
  other.block == @block and @offset <= other.offset < @end()
}

pub fn Span.part(self, start: Int, end: Int) -> Span {
  require 0 <= start <= end <= @size

  Span { block: @block, offset: u32(@offset + start), size: u32(end - start) }
}

pub type Entry { header: u32, payload: [u8; max_inline_size] }
  // Comparisons rely on a short string's padding being zeros.
  claim every i in 0..max_inline_size { i < @header or @payload[i] == 0 }
  // Only a long string has a hint.
  claim @is_inline() == (@size() <= max_inline_size)

pub inline fn Entry.short(string: [u8]) -> Entry {
  require string.size <= max_inline_size

  claim result.is_inline() and result.stored_bytes() == string and result.describes(string)

  var payload = [u8(0); max_inline_size]
  payload.store_be32(0, u32(word_at(string, 0) >> 32))
  payload.store_be64(prefix_size, word_at(string, prefix_size))
  Entry { header: u32(string.size), payload }
}

// The entry for a string whose bytes are at `span`.
pub inline fn Entry.long(string: [u8], span: Span) -> Entry {
  require string.size > max_inline_size, string.size == span.size, span.end() <= max_size

  claim result.span() == span and result.describes(string)

  Entry.located(string.load_be32(0), span, none)
}

// The same, with a hint if there's room for it.
pub inline fn Entry.hinted(string: [u8], span: Span, hint: Hint) -> Entry {
  require string.size > max_inline_size, string.size == span.size, span.end() <= max_size

  claim result.span() == span and result.describes(string)
  claim result.hint() is none or result.hint() == hint

  Entry.located(string.load_be32(0), span, hint)
}

// Points a long string's entry at another copy of the same bytes.
pub inline fn Entry.relocate(edit self, span: Span) {
  require not @is_inline(), @size() == span.size, span.end() <= max_size

  claim @span() == span and @stored_bytes() == (old self).stored_bytes()
  claim @hint() is none or @hint() == (old self).hint()
  claim @is_move_of(old self), @place() == span

  self = Entry.located(@head(), span, @hint())
}

// Lower-cases a short string. Its padding stays zeros.
pub inline fn Entry.lower_short(edit self) {
  require @is_inline()

  claim @is_inline(), @stored_bytes() == (old self).stored_bytes().map(byte => byte.lower_ascii())

  for edit byte in @payload { byte = byte.lower_ascii() }
}

// It says all that the other does about its string, except perhaps for the hint.
pub spec fn Entry.is_move_of(self, other: Entry) -> Bool {
  opaque

  not @is_inline()
    and not other.is_inline()
    and @size() == other.size()
    and @stored_bytes() == other.stored_bytes()
    and (@hint() is none or @hint() == other.hint())
}

inline fn Entry.located(head: u32, span: Span, hint: Hint?) -> Entry {
  require span.size > max_inline_size, span.end() <= max_size

  var header = span.size, last = span.offset
  if hint is some(bits) and span.size < hinted_sizes and span.offset < hinted_offsets {
    header = hinted_flag + bits
    last = hinted_flag + span.size * hinted_offsets + span.offset
  }

  var payload = [u8(0); max_inline_size]
  payload.store_be32(0, head)
  payload.store_le32(4, span.block)
  payload.store_le32(8, last)
  Entry { header, payload }
}

pub fn Entry.is_inline(self) -> Bool { @header <= max_inline_size }

fn Entry.last_word(self) -> u32 { @payload.load_le32(8) }

inline fn Entry.is_hinted(self) -> Bool { (@header & @last_word()) >= hinted_flag }

// Whether the two are told apart by their prefixes or their hints. If so, `rank` orders them.
pub inline fn Entry.ranks_apart_from(self, other: Entry) -> Bool {
  if @head() != other.head() { return true }
  flags = @header & @last_word() & other.header & other.last_word()
  flags >= hinted_flag and @header != other.header
}

pub inline fn Entry.rank(self) -> u64 { u64(@head()) * (1 << 32) + u64(@header) }

pub inline fn Entry.hint(self) -> Hint? {
  if @is_hinted() { @header % hinted_flag } else { none }
}

pub inline fn Entry.size(self) -> u32 {
  hinted_size = @last_word() / hinted_offsets % hinted_sizes
  if @is_hinted() { hinted_size } else { @header }
}

inline fn Entry.offset(self) -> u32 {
  if @is_hinted() { @last_word() % hinted_offsets } else { @last_word() }
}

// Returns none for a string that's stored inline.
pub inline fn Entry.span(self) -> Span? {
  if @is_inline() { return none }
  Span { block: @payload.load_le32(4), offset: @offset(), size: @size() }
}

// The bytes in blocks that an entry refers to, which for a short string are none.
pub spec fn Entry.place(self) -> Span {
  opaque

  claim (result.size == 0) == @is_inline()

  @span() else Span { block: 0, offset: 0, size: 0 }
}

// These two take no branch, which matters where short and long strings are mixed.

pub inline fn Entry.block_or(self, if_inline: Size) -> Int {
  claim result == if @is_inline() { if_inline } else { @place().block }

  is_long = Int(not @is_inline())
  if_inline + is_long * (Int(@payload.load_le32(4)) - if_inline)
}

// For a short string, it's no bytes at the start of block 0.
pub inline fn Entry.span_or_empty(self) -> Span {
  claim result == @place()

  mask = u32.wrap(-Int(not @is_inline()))
  Span { block: @payload.load_le32(4) & mask, offset: @offset() & mask, size: @size() & mask }
}

// A quick test, with no branches, that every entry passes if its string has these three.
pub inline fn Entry.may_have(self, size: Size, head: u32, hint: Hint) -> Bool {
  (@head() == head) & ((@header == size) | (@header == hinted_flag + hint))
}

// Whether the two differ in nothing but their location. It's only a guess, for prefetching.
pub inline fn Entry.looks_like(self, other: Entry) -> Bool {
  is_apart = (not @is_inline()) & (@tail() != other.tail())
  is_apart & (@rank() == other.rank()) & (@size() == other.size())
}

// As much of the string as the entry has: all of a short one, or the prefix of a long one.
pub fn Entry.stored_bytes(self) -> [u8] {
  if @is_inline() { @payload[..@header] } else { @payload[..prefix_size] }
}

// The first 4 bytes of the string, padded with zeros, as a number that sorts as they do.
pub fn Entry.head(self) -> u32 { @payload.load_be32(0) }

// The same for the next 8 bytes of a short string.
pub fn Entry.tail(self) -> u64 { @payload.load_be64(prefix_size) }

// Whether both are long, and begin at the same byte of a block. Their sizes may differ.
pub inline fn Entry.has_same_start(self, other: Entry) -> Bool {
  @span() is some(a) and other.span() is some(b) and a.block == b.block and a.offset == b.offset
}

// Whether this could be the string's entry: it has its size, and its bytes as far as they go.
pub spec fn Entry.describes(self, string: [u8]) -> Bool {
  @size() == string.size and every i in 0..max_inline_size {
    if i < @size() and (@is_inline() or i < prefix_size) { @payload[i] == string[i] }
  }
}
