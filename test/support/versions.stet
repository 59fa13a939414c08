// Versions of a large document, spread over many rows as a join would leave them.
import packedstrings { PackedStrings }

// String k is all a's, but for one other byte at step × (k + 1).
pub fn versions(count: Int, size: Int, step: Int, odd_byte: u8 = 'b') -> PackedStrings {
  var vector = PackedStrings()
  for k in 0..count {
    vector.push(List.filled_by(size, at => if at == step * (k + 1) { odd_byte } else { 'a' }))
  }

  vector
}

// The rows have the strings in turn.
pub fn spread(take vector: PackedStrings, rows: Int) -> PackedStrings {
  // allow(slow-guard): this isn't timed.
  vector.select(List.filled_by(rows, row => row % vector.size()))
  vector
}
