// Hashes a string to a key. Equal strings have the same key, in any vector.
import splitmix
import ./blocks { prefetch_distance }
import ./entry { Entry }
import ./sources { Column }

// What an entry says of its string, in any vector. Equal strings have the same look.
pub type Look { size: u32, head: u32, tail: u64 }

pub inline fn Look.new(entry: Entry) -> Look {
  Look {
    size: entry.size(),
    head: entry.head(),
    tail: if entry.is_inline() { entry.tail() } else { 0 },
  }
}

// How many bytes from each end of a long string go into its key. With none, no block is read.
pub type Reach = Size where it == 0 or it >= 8

pub inline fn key_of(column: Column, position: Int, reach: Reach) -> u64 {
  stored = column.entries[position]
  look = Look(stored)
  key = stirred(0, (u64(look.size) << 32) | u64(look.head), look.tail)
  if reach == 0 or stored.is_inline() { return splitmix.mix(key) }
  string = column.blocks.string(stored)
  if string.size <= 2 * reach { return splitmix.mix(with_bytes(key, string)) }
  splitmix.mix(with_bytes(with_bytes(key, string[..reach]), string.last_items(reach)))
}

// The last two words may overlap the ones before, or each other.
inline fn with_bytes(key: u64, bytes: [u8]) -> u64 {
  require bytes.size >= 8

  var sum = key
  for pair in 0..(bytes.size - 1) / 16 {
    sum = stirred(sum, bytes.load_le64(16 * pair), bytes.load_le64(16 * pair + 8))
  }

  stirred(sum, bytes.load_le64(max(bytes.size - 16, 0)), bytes.load_le64(bytes.size - 8))
}

inline fn stirred(sum: u64, first: u64, second: u64) -> u64 {
  (x, y) = (first ^ 0xa076_1d64_78bd_642f, second ^ sum ^ 0xe703_7ed1_a0b4_28db)
  (x *% y) ^ x.mul_high(y)
}

pub fn write_keys(column: Column, start: Size, reach: Reach, edit keys: [u64]) {
  for index in 0..keys.size {
    if reach > 0 and column.entries.get(start + index + prefetch_distance) is some(later) {
      column.blocks.prefetch_rest(later, 0)
    }

    keys[index] = key_of(column, start + index, reach)
  }
}
