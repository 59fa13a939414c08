// Hashes a string to a key. Equal strings have the same key, in any vector.
import splitmix
import ./blocks { prefetch_distance }
import ./entry { Entry, max_inline_size, max_size, padded_half, padded_word, prefix_size }
import ./sources { Column, Source }

// What an entry says of its string, in any vector. Equal strings have the same look.
pub type Look { size: u32, head: u32, tail: u64 }

pub inline fn Look.new(column: Column, position: Int) -> Look {
  claim if column.holds(position) { result == look_of(column.string_of(position)) }

  entry = column.entries[position]
  Look {
    size: entry.size(),
    head: entry.head(),
    tail: if entry.is_inline() { entry.tail() } else { 0 },
  }
}

pub spec fn look_of(string: [u8]) -> Look {
  opaque

  tail = if string.size <= max_inline_size { padded_word(string, prefix_size) } else { 0 }
  Look { size: u32.of(string.size) else 0, head: u32(padded_half(string, 0)), tail: u64(tail) }
}

// How many bytes from each end of a long string go into its key. With none, no block is read.
pub type Reach = Size where it == 0 or it >= 8

pub inline fn key_of(column: Column, position: Int, reach: Reach) -> u64 {
  claim if column.holds(position) { result == key_for(column.string_of(position), reach) }

  stored = column.entries[position]
  is_read = reach > 0 and not stored.is_inline()
  hashed(Look(column, position), if is_read { column.blocks.string(stored) } else { [] }, reach)
}

// It's all that proofs need to know: a key depends on nothing but the string.
pub spec fn key_for(string: [u8], reach: Reach) -> u64 {
  opaque

  is_read = reach > 0 and max_inline_size < string.size <= max_size
  hashed(look_of(string), if is_read { string } else { [] }, reach)
}

inline fn hashed(look: Look, bytes: [u8], reach: Reach) -> u64 {
  require bytes.is_empty() or (bytes.size >= 8 and reach > 0)

  key = stirred(0, (u64(look.size) << 32) | u64(look.head), look.tail)
  if bytes.is_empty() { return splitmix.mix(key) }
  if bytes.size <= 2 * reach { return splitmix.mix(with_bytes(key, bytes)) }
  splitmix.mix(with_bytes(with_bytes(key, bytes[..reach]), bytes.last_items(reach)))
}

// The last two words may overlap the ones before, or each other.
inline fn with_bytes(key: u64, bytes: [u8]) -> u64 {
  require bytes.size >= 8

  var sum = key
  for pair in 0..(bytes.size - 1) / 16 {
    sum = stirred(sum, bytes.load_le64(16 * pair), bytes.load_le64(16 * pair + 8))
  }

  stirred(sum, bytes.load_le64(max(bytes.size - 16, 0)), bytes.load_le64(bytes.size - 8))
}

inline fn stirred(sum: u64, first: u64, second: u64) -> u64 {
  (x, y) = (first ^ 0xa076_1d64_78bd_642f, second ^ sum ^ 0xe703_7ed1_a0b4_28db)
  (x *% y) ^ x.mul_high(y)
}

// These are the keys of the strings from `start` on.
pub spec fn are_keys(keys: [u64], column: Column, start: Size, reach: Reach) -> Bool {
  every position in start..start + keys.size {
    if column.holds(position) {
      keys[position - start] == key_for(column.string_of(position), reach)
    }
  }
}

pub fn write_keys(column: Column, start: Size, reach: Reach, edit keys: [u64]) {
  claim are_keys(keys, column, start, reach)

  for index in 0..keys.size {
    if reach > 0 and column.entries.get(start + index + prefetch_distance) is some(later) {
      column.blocks.prefetch_rest(later, 0)
    }

    keys[index] = key_of(column, start + index, reach)
  }
}

pub fn all_keys(column: Column, reach: Reach) -> List<u64> {
  claim result.size == column.entries.size, are_keys(result, column, 0, reach)

  var keys = List.filled(column.entries.size, u64(0))
  keys.parallel_chunks(1 << 14, (start, edit chunk) => {
    write_keys(column, start, reach, edit chunk)
  })

  keys
}
