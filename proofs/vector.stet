// What the blocks and the sort claim, put in the terms of the vector's own claims.
part of packedstrings

proof fn usage_is_exact(vector: PackedStrings, usage: [BlockUsage]) {
  require vector.is_sound(), vector.blocks.has_usage(usage)

  claim are_blocks_of(usage, vector.entries)

  entries = vector.entries
  counted = if vector.memo is :substrings_from(start) { start } else { entries.size }
  held = Held.by_entries(entries[..counted])
  blocks.usage_has_the_held_bytes(vector.blocks, held, usage)
  prove every id: u32 {
    every at: Int { is_in_use(entries, id, at) == (held.count_at(id, at) > 0) }
  }
}

proof fn rows_are_positions(vector: PackedStrings, rows: [Int], string: [u8]) {
  require every row in rows { 0 <= row < vector.size() }

  claim vector.those_with(rows, string) == sorting.rows_with(vector.column(), rows, string)
  claim vector.those_with(rows.reversed(), string) == vector.those_with(rows, string).reversed()

  stability.filter_of_reversed(rows, row => vector.strings().get(row) == string)
}

// A stable sort keeps the order of ties, and so does one between two reversals.
proof fn ties_are_as_given(
  vector: PackedStrings,
  given: [Int],
  unsorted: [Int],
  sorted: [Int],
  rows: [Int],
) {
  require every row in unsorted { 0 <= row < vector.size() }
  require is_permutation(sorted, unsorted), sorting.keeps_equals(vector.column(), sorted, unsorted)
  require (given == unsorted and rows == sorted)
    or (given == unsorted.reversed() and rows == sorted.reversed())

  claim every string: List<u8> {
    vector.those_with(rows, string) == vector.those_with(given, string)
  } by {
    rows_are_positions(vector, unsorted, string)
    rows_are_positions(vector, sorted, string)
  }
}
