// The terms that claims about lower-casing use, and that it keeps the counts exact.
part of blocks

pub spec fn is_capital(byte: u8) -> Bool { 'A' <= byte <= 'Z' }

spec fn lowered_byte(byte: u8) -> u8 {
  if is_capital(byte) { byte - 'A' + 'a' } else { byte }
}

pub spec fn lowered(string: [u8]) -> [u8] { string.map(byte => lowered_byte(byte)) }

spec fn is_first_capital(string: [u8], first: Int) -> Bool {
  0 <= first < string.size
    and is_capital(string[first])
    and every i in 0..first { not is_capital(string[i]) }
}

spec fn Blocks.has_capital_at(self, id: Int, at: Int) -> Bool {
  0 <= at < @size_of(id) and is_capital(@contents[id][at])
}

pub spec fn Blocks.has_capital_in_both(self, a: Span, b: Span) -> Bool {
  any at in Int(a.offset)..a.end() { @has_capital_at(a.block, at) and b.covers(a.block, at) }
}

pub spec fn Blocks.has_capital_held_twice(self, span: Span, held: Held) -> Bool {
  any at in Int(span.offset)..span.end() {
    @has_capital_at(span.block, at) and held.count_at(span.block, at) > 1
  }
}

// Each block has as many bytes as it had, and as many of them are live.
pub spec fn Blocks.has_usage_of(self, earlier: Blocks) -> Bool {
  @live_bytes == earlier.live_bytes
    and @dead_bytes == earlier.dead_bytes
    and @slots.size == earlier.slots.size
    and every id, block in @slots {
      block.live_bytes == earlier.slots[id].live_bytes and @size_of(id) == earlier.size_of(id)
    }
}

// Nothing has changed since `earlier` but the capitals in this span.
pub spec fn Blocks.has_lowered(self, earlier: Blocks, span: Span) -> Bool {
  @has_usage_of(earlier)
    and @slots == earlier.slots
    and @open == earlier.open
    and @vacant == earlier.vacant
    and @landmark == earlier.landmark
    and every id, bytes in earlier.contents {
      every at, byte in bytes {
        @contents[id][at] == if span.covers(id, at) { lowered_byte(byte) } else { byte }
      }
    }
}

pub proof fn lowering_keeps_counts(before: Blocks, after: Blocks, span: Span, held: Held) {
  require after.has_lowered(before, span), before.accounts_for(held)

  claim after.accounts_for(held)
}
