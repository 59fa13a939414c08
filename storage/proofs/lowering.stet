// The terms that claims about lower-casing use, and that it keeps the counts and its copies true.
part of blocks

pub spec fn is_capital(byte: u8) -> Bool { 'A' <= byte <= 'Z' }

spec fn lowered_byte(byte: u8) -> u8 {
  if is_capital(byte) { byte - 'A' + 'a' } else { byte }
}

pub spec fn lowered(string: [u8]) -> [u8] { string.map(byte => lowered_byte(byte)) }

spec fn is_first_capital(string: [u8], first: Int) -> Bool {
  0 <= first < string.size
    and is_capital(string[first])
    and every i in 0..first { not is_capital(string[i]) }
}

spec fn Blocks.has_capital_at(self, id: Int, at: Int) -> Bool {
  0 <= at < @size_of(id) and is_capital(@contents[id][at])
}

spec fn Blocks.has_capital_in_both(self, a: Span, b: Span) -> Bool {
  any at in Int(a.offset)..a.end() { @has_capital_at(a.block, at) and b.covers(a.block, at) }
}

// Another entry has one of the very bytes where this one has a capital.
pub spec fn Blocks.has_shared_capital_at(self, entries: [Entry], position: Int) -> Bool {
  0 <= position < entries.size and any other, stored in entries {
    other != position and @has_capital_in_both(entries[position].place(), stored.place())
  }
}

spec fn Blocks.has_capital_held_twice(self, span: Span, held: Held) -> Bool {
  any at in Int(span.offset)..span.end() {
    @has_capital_at(span.block, at) and held.count_at(span.block, at) > 1
  }
}

// Each block has as many bytes as it had, and as many of them are live.
pub spec fn Blocks.has_usage_of(self, earlier: Blocks) -> Bool {
  @live_bytes == earlier.live_bytes
    and @dead_bytes == earlier.dead_bytes
    and @slots.size == earlier.slots.size
    and every id, block in @slots {
      block.live_bytes == earlier.slots[id].live_bytes and @size_of(id) == earlier.size_of(id)
    }
}

// Nothing has changed since `earlier` but the capitals in this span.
spec fn Blocks.has_lowered(self, earlier: Blocks, span: Span) -> Bool {
  @has_usage_of(earlier)
    and @slots == earlier.slots
    and @open == earlier.open
    and @vacant == earlier.vacant
    and @landmark == earlier.landmark
    and every id, bytes in earlier.contents {
      every at, byte in bytes {
        @contents[id][at] == if span.covers(id, at) { lowered_byte(byte) } else { byte }
      }
    }
}

proof fn lowering_keeps_counts(before: Blocks, after: Blocks, span: Span, held: Held) {
  require after.has_lowered(before, span), before.accounts_for(held)

  claim after.accounts_for(held)
}

proof fn capitals_are_shared_by_count(blocks: Blocks, entries: [Entry], position: Int) {
  require 0 <= position < entries.size

  spec (span, held) = (entries[position].place(), Held.by_entries(entries))
  claim blocks.has_shared_capital_at(entries, position) == blocks.has_capital_held_twice(span, held)

  prove every at in Int(span.offset)..span.end() {
    (held.count_at(span.block, at) > 1) == any other, stored in entries {
      other != position and stored.place().covers(span.block, at)
    }
  }
}

proof fn lowering_is_served(
  before: Blocks,
  after: Blocks,
  earlier: [Entry],
  entries: [Entry],
  position: Int,
) {
  require 0 <= position < earlier.size, entries.size == earlier.size

  spec changed = entries[position]

  require before.serves(earlier), not before.has_shared_capital_at(earlier, position)
  require entries == earlier.with_item_at(position, changed)
  require changed.place() == earlier[position].place(), after.holds(changed)
  require after.has_lowered(before, changed.place())

  claim after.serves(entries), Held.by_entries(entries) == Held.by_entries(earlier)
  claim after.strings_of(entries)
    == before.strings_of(earlier).with_item_at(position, after.string_of(changed))

  lowering_keeps_counts(before, after, changed.place(), Held.by_entries(earlier))
  prove every other, stored in earlier {
    if other != position {
      after.holds(stored) and after.string_of(stored) == before.string_of(stored)
    }
  }
}

spec fn has_capital(string: [u8]) -> Bool { string.any(byte => is_capital(byte)) }

pub spec fn Lowering.is_true_of(self, blocks: Blocks, entries: [Entry]) -> Bool {
  every place: Span {
    if @copies.get(place) is some(known) { blocks.is_lowered_copy(entries, place, known) }
  }
}

// The vector has this copy, which is the lowered form of any string at that place that needs one.
spec fn Blocks.is_lowered_copy(self, entries: [Entry], place: Span, known: Entry) -> Bool {
  opaque

  string = @string_of(known)
  entries.has(known) and not has_capital(string) and every stored in entries {
    if stored.place() == place and has_capital(@string_of(stored)) {
      string == lowered(@string_of(stored))
    }
  }
}

// Just this string has changed, and it had a capital.
spec fn is_one_lowered(
  before: Blocks,
  after: Blocks,
  earlier: [Entry],
  entries: [Entry],
  position: Int,
) -> Bool {
  strings = before.strings_of(earlier)
  0 <= position < strings.size
    and has_capital(strings[position])
    and after.strings_of(entries) == strings.with_item_at(position, lowered(strings[position]))
    and every other, stored in entries { other == position or stored == earlier[other] }
}

proof fn lowering_keeps_copies(
  before: Blocks,
  after: Blocks,
  earlier: [Entry],
  entries: [Entry],
  position: Int,
  run: Lowering,
) {
  require is_one_lowered(before, after, earlier, entries, position), run.is_true_of(before, earlier)

  claim run.is_true_of(after, entries)

  prove every place: Span {
    if run.copies.get(place) is some(known) { after.is_lowered_copy(entries, place, known) }
  }
}

proof fn new_copy_is_true(
  before: Blocks,
  after: Blocks,
  earlier: [Entry],
  entries: [Entry],
  position: Int,
) {
  require is_one_lowered(before, after, earlier, entries, position),
    not earlier[position].is_inline()

  claim after.is_lowered_copy(entries, earlier[position].place(), entries[position])
}
