// Lower-cases a string where it lies, which is only safe if no other string uses its capitals.
part of blocks

const capitals = ascii_set_where(byte => byte is 'A'..='Z')

pub inline fn find_capital(string: [u8]) -> Int? { string.find_in(capitals) }

// Whether another entry refers to one of this one's capitals, of which the first is at `first`.
pub inline fn Blocks.shares_a_capital(self, entry: Entry, first: Int) -> Bool {
  span = entry.span() else return false
  shares = @slots[span.block].shares else panic("a string was lower-cased before count_shares")
  shares.was_used() and has_shared_capital(@bytes(span), span.offset, first, shares)
}

// The string begins at `offset` in its block. Each unshared stretch of it is looked up only once.
inline fn has_shared_capital(string: [u8], offset: u32, first: Int, shares: Shares) -> Bool {
  var capital = first
  loop {
    end = min(shares.unshared_until(offset + capital) - offset, string.size)
    if end == capital { return true }
    skipped = find_capital(string[end..]) else return false
    capital = end + skipped
  }
}

// Lowers a string's capitals, and gives its entry the new prefix and hint.
pub inline fn Blocks.lower_in_place(edit self, edit entry: Entry) {
  span = entry.span() else return entry.lower_short()
  edit string = @contents[span.block][span.offset..span.end()]
  for edit byte in string { byte = byte.lower_ascii() }
  entry = Entry.hinted(string, span, @landmark.hint(string))
}
