// Lower-cases a string where it lies, which is only safe if no other string uses its capitals.
// Otherwise it gets a copy, which later strings from the same place share.
part of blocks

const capitals = ascii_set_where(byte => byte is 'A'..='Z')

pub inline fn find_capital(string: [u8]) -> Int? {
  claim if result is some(first) {
    is_first_capital(string, first)
  } else {
    every byte in string { not is_capital(byte) }
  }

  string.find_in(capitals)
}

// Whether another entry refers to one of this one's capitals, of which the first is at `first`.
pub inline fn Blocks.shares_a_capital(self, entry: Entry, first: Int) -> Bool {
  claim every held: Held {
    if @accounts_for(held) and is_first_capital(@string_of(entry), first) {
      result == @has_capital_held_twice(entry.place(), held)
    }
  }

  span = entry.span() else return false
  shares = @slots[span.block].shares else panic("a string was lower-cased before count_shares")
  shares.was_used() and has_shared_capital(@bytes(span), span.offset, first, shares)
}

// The string begins at `offset` in its block. Each unshared stretch of it is looked up only once.
inline fn has_shared_capital(string: [u8], offset: u32, first: Int, shares: Shares) -> Bool {
  claim if is_first_capital(string, first) {
    result == any i, byte in string { is_capital(byte) and shares.extra_at(offset + i) > 0 }
  }

  var capital = first
  loop {
    invariant if is_first_capital(string, first) {
      0 <= capital < string.size and is_capital(string[capital]) and every i in 0..capital {
        not is_capital(string[i]) or shares.extra_at(offset + i) == 0
      }
    }

    decreases string.size - capital

    end = min(shares.unshared_until(offset + capital) - offset, string.size)
    if end == capital { return true }
    skipped = find_capital(string[end..]) else return false
    capital = end + skipped
  }
}

// Lowers a string's capitals, and gives its entry the new prefix and hint.
pub inline fn Blocks.lower_in_place(edit self, edit entry: Entry) {
  claim entry.place() == (old entry).place(), @has_lowered(old self, entry.place())
  claim if (old self).holds(old entry) {
    @holds(entry) and @string_of(entry) == lowered((old self).string_of(old entry))
  }

  span = entry.span() else return entry.lower_short()
  edit string = @contents[span.block][span.offset..span.end()]
  lower(edit string)
  entry = Entry.hinted(string, span, @landmark.hint(string))
}

inline fn lower(edit string: [u8]) {
  claim string == lowered(old string)

  for edit byte in string { byte = byte.lower_ascii() }
}

// What a run of lower-casing remembers. It's only good until another kind of change.
pub type Lowering {
  pub copies: Copies,
  reuses: Size,
  mixed_block: u32?,  // The one block that may have both copies and strings with capitals.
}

pub fn Lowering.new(blocks: Blocks) -> Lowering {
  claim every place: Span { result.copies.get(place) is none }

  Lowering { copies: Copies(u32(blocks.block_size)), reuses: 0, mixed_block: blocks.open }
}

// Accounts for one more use of a copy. The run never releases or lowers a string in a block of
// copies, so a long one puts off counting there, as a bulk change would.
pub inline fn Blocks.reuse(edit self, lowered_copy: Entry, edit run: Lowering, entries: [Entry]) {
  claim @has_bytes_of(old self), identical(run.copies, old run.copies)
  claim every held: Held {
    if (old self).accounts_for(held) and held.keeps_alive(lowered_copy.place()) {
      @accounts_for(held.plus(lowered_copy.place()))
    }
  }

  run.reuses += 1
  is_long = not @is_small(:reuse(run.reuses), entries)
  if is_long and lowered_copy.span_or_empty().block != run.mixed_block {
    @leave_one_uncounted(lowered_copy)
  } else {
    @share(lowered_copy)
  }
}
