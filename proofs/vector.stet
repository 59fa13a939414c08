// What the blocks and the sort claim, put in the terms of the vector's own claims.
part of packedstrings

// The memo has been settled, and no string has changed.
spec fn PackedStrings.is_ready_since(self, before: PackedStrings) -> Bool {
  @memo is :nothing
    and @entries == before.entries
    and @blocks.has_bytes_of(before.blocks)
    and @became(before, before.strings())
}

proof fn capitals_are_shared_by_count(vector: PackedStrings, position: Int) {
  require 0 <= position < vector.entries.size

  spec (span, held) = (vector.entries[position].place(), Held.by_entries(vector.entries))
  claim vector.shares_a_capital(position) == vector.blocks.has_capital_held_twice(span, held)

  prove every at in Int(span.offset)..span.end() {
    (held.count_at(span.block, at) > 1) == any other, stored in vector.entries {
      other != position and stored.place().covers(span.block, at)
    }
  }
}

spec fn has_capital(string: [u8]) -> Bool { string.any(byte => blocks.is_capital(byte)) }

spec fn PackedStrings.has_lowered_copies(self, copies: Copies) -> Bool {
  every place: Span {
    if copies.get(place) is some(lowered) { is_lowered_copy(@blocks, @entries, place, lowered) }
  }
}

// The vector has this copy, which is the lowered form of any string at that place that needs one.
spec fn is_lowered_copy(store: Blocks, entries: [Entry], place: Span, lowered: Entry) -> Bool {
  opaque

  string = store.string_of(lowered)
  entries.has(lowered) and not has_capital(string) and every stored in entries {
    if stored.place() == place and has_capital(store.string_of(stored)) {
      string == blocks.lowered(store.string_of(stored))
    }
  }
}

// Just this string has changed, and it had a capital.
spec fn PackedStrings.has_lowered(self, before: PackedStrings, position: Int) -> Bool {
  strings = before.strings()
  0 <= position < strings.size
    and has_capital(strings[position])
    and @strings() == strings.with_item_at(position, blocks.lowered(strings[position]))
    and every other, stored in @entries { other == position or stored == before.entries[other] }
}

proof fn lowering_keeps_a_copy(
  before: PackedStrings,
  after: PackedStrings,
  position: Int,
  place: Span,
  lowered: Entry,
) {
  require after.has_lowered(before, position),
    is_lowered_copy(before.blocks, before.entries, place, lowered)

  claim is_lowered_copy(after.blocks, after.entries, place, lowered)
}

proof fn lowering_keeps_copies(
  before: PackedStrings,
  after: PackedStrings,
  position: Int,
  copies: Copies,
) {
  require after.has_lowered(before, position), before.has_lowered_copies(copies)

  claim after.has_lowered_copies(copies)

  prove every place: Span {
    if copies.get(place) is some(lowered) {
      is_lowered_copy(after.blocks, after.entries, place, lowered)
    }
  } by {
    if copies.get(place) is some(known) {
      lowering_keeps_a_copy(before, after, position, place, known)
    }
  }
}

proof fn new_copy_is_true(before: PackedStrings, after: PackedStrings, position: Int) {
  require after.has_lowered(before, position), not before.entries[position].is_inline()

  spec place = before.entries[position].place()
  claim is_lowered_copy(after.blocks, after.entries, place, after.entries[position])
}

proof fn lowering_is_served(before: PackedStrings, after: PackedStrings, position: Int) {
  require 0 <= position < before.entries.size, after.entries.size == before.entries.size

  spec changed = after.entries[position]

  require before.blocks.serves(before.entries), not before.shares_a_capital(position)
  require after.entries == before.entries.with_item_at(position, changed)
  require changed.place() == before.entries[position].place(), after.blocks.holds(changed)
  require after.blocks.has_lowered(before.blocks, changed.place())

  claim after.blocks.serves(after.entries), after.has_layout_of(before)
  claim after.strings() == before.strings().with_item_at(position, after.blocks.string_of(changed))

  held = Held.by_entries(before.entries)
  blocks.lowering_keeps_counts(before.blocks, after.blocks, changed.place(), held)
  prove every other, stored in before.entries {
    if other != position {
      after.blocks.holds(stored)
        and after.blocks.string_of(stored) == before.blocks.string_of(stored)
    }
  }
}

proof fn usage_is_exact(vector: PackedStrings, usage: [BlockUsage]) {
  require vector.is_sound(), vector.blocks.has_usage(usage)

  claim are_blocks_of(usage, vector.entries)

  entries = vector.entries
  counted = if vector.memo is :substrings_from(start) { start } else { entries.size }
  held = Held.by_entries(entries[..counted])
  blocks.usage_has_the_held_bytes(vector.blocks, held, usage)
  prove every id: u32 {
    every at: Int { is_in_use(entries, id, at) == (held.count_at(id, at) > 0) }
  }
}

proof fn rows_are_positions(vector: PackedStrings, rows: [Int], string: [u8]) {
  require every row in rows { 0 <= row < vector.size() }

  claim vector.those_with(rows, string) == sorting.rows_with(vector.column(), rows, string)
  claim vector.those_with(rows.reversed(), string) == vector.those_with(rows, string).reversed()

  stability.filter_of_reversed(rows, row => vector.strings().get(row) == string)
}

// A stable sort keeps the order of ties, and so does one between two reversals.
proof fn ties_are_as_given(
  vector: PackedStrings,
  given: [Int],
  unsorted: [Int],
  sorted: [Int],
  rows: [Int],
) {
  require every row in unsorted { 0 <= row < vector.size() }
  require is_permutation(sorted, unsorted), sorting.keeps_equals(vector.column(), sorted, unsorted)
  require (given == unsorted and rows == sorted)
    or (given == unsorted.reversed() and rows == sorted.reversed())

  claim every string: List<u8> {
    vector.those_with(rows, string) == vector.those_with(given, string)
  } by {
    rows_are_positions(vector, unsorted, string)
    rows_are_positions(vector, sorted, string)
  }
}
