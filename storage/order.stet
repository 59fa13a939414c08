// Comparisons. Each asks what the entries settle by themselves, and reads a block only if that's
// nothing. The functions named `settled_…` aren't given the blocks, and return none in that case.
part order_laws

import ./blocks { Blocks }
import ./entry { Entry, prefix_size }

pub type Order = less | equal | greater

pub fn compare(blocks: Blocks, a: Entry, b: Entry) -> Order {
  settled_order(a, b) else byte_order(blocks.string(a), blocks.string(b))
}

pub fn compare_to(blocks: Blocks, entry: Entry, string: [u8]) -> Order {
  settled_order_to(entry, string) else byte_order(blocks.string(entry), string)
}

pub fn are_equal(blocks: Blocks, a: Entry, b: Entry) -> Bool {
  settled_equal(a, b) else (blocks.string(a) == blocks.string(b))
}

// For entries of two vectors, where having the same location means nothing.
pub fn are_equal_across(a_blocks: Blocks, a: Entry, b_blocks: Blocks, b: Entry) -> Bool {
  a.size == b.size and a.head() == b.head() and a_blocks.string(a) == b_blocks.string(b)
}

pub fn is_equal_to(blocks: Blocks, entry: Entry, string: [u8]) -> Bool {
  entry.size == string.size and starts_with(blocks, entry, string)
}

pub fn starts_with(blocks: Blocks, entry: Entry, prefix: [u8]) -> Bool {
  settled_starts_with(entry, prefix) else blocks.string(entry).starts_with(prefix)
}

fn settled_order(a: Entry, b: Entry) -> Order? {
  if a.head() != b.head() { return number_order(a.head(), b.head()) }

  match (a.is_inline(), b.is_inline()) {
    (true, true) if a.tail() != b.tail() => number_order(a.tail(), b.tail())
    (true, true) => number_order(a.size, b.size)

    // A short string with nothing but zeros past the prefix comes first, whatever the block holds.
    (true, false) => if a.tail() == 0 { :less } else { none }
    (false, true) => if b.tail() == 0 { :greater } else { none }

    // If they begin at the same place in a block, one is a prefix of the other.
    (false, false) => if a.tail() == b.tail() { number_order(a.size, b.size) } else { none }
  }
}

fn settled_order_to(entry: Entry, string: [u8]) -> Order? {
  stored = entry.stored_bytes()
  if entry.is_inline() or not string.starts_with(stored) { return byte_order(stored, string) }

  // No byte in the block can be below 0 or above 255.
  if string.size < entry.size and string[prefix_size..].all(byte => byte == 0) { return :greater }
  if string.size > entry.size and string[prefix_size..entry.size].all(byte => byte == 255) {
    return :less
  }

  none
}

fn settled_equal(a: Entry, b: Entry) -> Bool? {
  if a.size != b.size or a.head() != b.head() { return false }
  if a.tail() == b.tail() { return true }
  if a.is_inline() { false } else { none }
}

fn settled_starts_with(entry: Entry, prefix: [u8]) -> Bool? {
  if entry.size < prefix.size { return false }
  stored = entry.stored_bytes()
  if prefix.size <= stored.size { return stored.starts_with(prefix) }
  if prefix.starts_with(stored) { none } else { false }
}

fn number_order(a: u64, b: u64) -> Order {
  if a < b { :less } else if a == b { :equal } else { :greater }
}

fn byte_order(a: [u8], b: [u8]) -> Order {
  if a.less(b) { :less } else if a == b { :equal } else { :greater }
}
