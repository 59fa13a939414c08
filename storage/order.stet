// Comparisons. Each asks what the entries settle by themselves, and reads a block only if that's
// nothing. The functions named `settled_…` aren't given the blocks, and return none in that case.
part proofs/order

import ./blocks { Blocks }
import ./entry {
  Entry, Hint, agree_for, next_word_decides, padded_half, prefix_size, common_prefix_size,
  sizes_decide, word_at,
}
import ./landmark { Landmark, lower_hint_is_less }

pub type Order = less | equal | greater

// Ordinary byte order, which every comparison is proved to give.
pub spec fn true_order(x: [u8], y: [u8]) -> Order {
  if x == y { :equal } else if x.less(y) { :less } else { :greater }
}

// The common cases are inlined, so that a caller's loop can wait for many entries at once.
pub inline fn compare(blocks: Blocks, a: Entry, b: Entry) -> Order {
  claim if blocks.holds(a) and blocks.holds(b) {
    result == true_order(blocks.string_of(a), blocks.string_of(b))
  } by {
    entries_tell_the_truth(blocks, a, b)
  }

  if a.ranks_apart_from(b) { return unequal_order(a.rank(), b.rank()) }
  compare_tied(blocks, a, b)
}

fn compare_tied(blocks: Blocks, a: Entry, b: Entry) -> Order {
  settled_order(a, b) else order_by_words(blocks.string(a), blocks.string(b))
}

pub fn needs_blocks(a: Entry, b: Entry) -> Bool { settled_order(a, b) is none }

pub fn compare_to(blocks: Blocks, entry: Entry, string: [u8]) -> Order {
  claim if blocks.holds(entry) { result == true_order(blocks.string_of(entry), string) } by {
    settled_order_to_is_byte_order(entry, blocks.string_of(entry), string)
  }

  settled_order_to(entry, string) else order_by_words(blocks.string(entry), string)
}

pub inline fn are_equal(blocks: Blocks, a: Entry, b: Entry) -> Bool {
  claim if blocks.holds(a) and blocks.holds(b) {
    result == (blocks.string_of(a) == blocks.string_of(b))
  } by {
    entries_tell_the_truth(blocks, a, b)
  }

  if a.ranks_apart_from(b) { return false }
  settled_equal(a, b) else (blocks.string(a) == blocks.string(b))
}

// Fetches the middle one of three entries' strings, if it may have to be compared with either
// other.
pub inline fn prefetch_if_tied(blocks: Blocks, before: Entry, entry: Entry, after: Entry) {
  if entry.looks_like(before) | entry.looks_like(after) { blocks.prefetch_rest(entry, 0) }
}

// Whether entries of two vectors must have different strings. Locations and hints mean nothing
// here.
pub inline fn differ_across(a: Entry, b: Entry) -> Bool {
  (a.size() != b.size()) | (a.head() != b.head()) | (a.is_inline() & (a.tail() != b.tail()))
}

pub fn is_equal_to(blocks: Blocks, entry: Entry, string: [u8]) -> Bool {
  claim if blocks.holds(entry) { result == (blocks.string_of(entry) == string) }

  entry.size() == string.size and starts_with(blocks, entry, string)
}

pub fn starts_with(blocks: Blocks, entry: Entry, prefix: [u8]) -> Bool {
  claim if blocks.holds(entry) { result == blocks.string_of(entry).starts_with(prefix) }

  settled_starts_with(entry, prefix) else blocks.string(entry).starts_with(prefix)
}

// A string from outside, made ready to be compared with many entries.
pub type Probe { pub readonly string: [u8], head: u32, hint: Hint }

pub spec fn Probe.suits(self, blocks: Blocks) -> Bool {
  @head == padded_half(@string, 0) and blocks.landmark.gives(@string, @hint)
}

pub inline fn Probe.new(blocks: Blocks, string: [u8]) -> Probe {
  from string

  claim result.string == string, result.suits(blocks)

  Probe { string, head: u32(word_at(string, 0) >> 32), hint: blocks.landmark.hint(string) }
}

// If this is false, the entry has some other string.
pub inline fn Probe.may_match(self, entry: Entry) -> Bool {
  claim every blocks: Blocks {
    if @suits(blocks) and blocks.holds(entry) and blocks.string_of(entry) == @string { result }
  }

  entry.may_have(@string.size, @head, @hint)
}

pub inline fn Probe.matches(self, blocks: Blocks, entry: Entry) -> Bool {
  claim if @suits(blocks) and blocks.holds(entry) { result == (blocks.string_of(entry) == @string) }

  @may_match(entry) and is_equal_to(blocks, entry, @string)
}

pub inline fn Probe.is_after(self, blocks: Blocks, entry: Entry) -> Bool {
  claim if @suits(blocks) and blocks.holds(entry) {
    result == blocks.string_of(entry).less(@string)
  } by {
    probe_tells_the_truth(blocks, self, entry)
  }

  if entry.head() != @head { return entry.head() < @head }
  if entry.hint() is some(stored) and stored != @hint { return stored < @hint }
  compare_to(blocks, entry, @string) == :less
}

// Fetches an entry's string ahead of `is_after`, if that's sure to read it. Lengths can only settle
// a probe whose prefix is followed by nothing, 0 or 255.
pub inline fn Probe.prefetch(self, blocks: Blocks, entry: Entry) {
  if @string.size <= prefix_size or @string[prefix_size] is 0 | 255 { return }
  if entry.head() == @head and (entry.hint() else @hint) == @hint { blocks.prefetch_rest(entry, 0) }
}

fn settled_order(a: Entry, b: Entry) -> Order? {
  if a.head() != b.head() { return number_order(a.head(), b.head()) }

  match (a.is_inline(), b.is_inline()) {
    (true, true) if a.tail() != b.tail() => number_order(a.tail(), b.tail())
    (true, true) => number_order(a.size(), b.size())

    // A short string with nothing but zeros past the prefix comes first, whatever the block holds.
    (true, false) => if a.tail() == 0 { :less } else { none }
    (false, true) => if b.tail() == 0 { :greater } else { none }

    // If they begin at the same place in a block, one is a prefix of the other.
    (false, false) => if a.has_same_start(b) { number_order(a.size(), b.size()) } else { none }
  }
}

fn settled_order_to(entry: Entry, string: [u8]) -> Order? {
  stored = entry.stored_bytes()
  if entry.is_inline() or not string.starts_with(stored) { return byte_order(stored, string) }

  // No byte in the block can be below 0 or above 255.
  if string.size < entry.size() and string[prefix_size..].all(byte => byte == 0) { return :greater }
  if string.size > entry.size() and string[prefix_size..entry.size()].all(byte => byte == 255) {
    return :less
  }

  none
}

fn settled_equal(a: Entry, b: Entry) -> Bool? {
  if a.size() != b.size() or a.head() != b.head() { return false }
  if a.is_inline() { return a.tail() == b.tail() }
  if a.has_same_start(b) { true } else { none }
}

fn settled_starts_with(entry: Entry, prefix: [u8]) -> Bool? {
  if entry.size() < prefix.size { return false }
  stored = entry.stored_bytes()
  if prefix.size <= stored.size { return stored.starts_with(prefix) }
  if prefix.starts_with(stored) { none } else { false }
}

fn number_order(a: u64, b: u64) -> Order {
  if a < b { :less } else if a == b { :equal } else { :greater }
}

// This takes no branch, since either answer is as likely.
inline fn unequal_order(a: u64, b: u64) -> Order { Order.all[2 * Int(a > b)] }

fn byte_order(a: [u8], b: [u8]) -> Order {
  if a.less(b) { :less } else if a == b { :equal } else { :greater }
}

// Most strings differ within a few words, which is too soon for a call to pay.
inline fn order_by_words(a: [u8], b: [u8]) -> Order {
  claim same as byte_order

  shorter = min(a.size, b.size)
  var at: Size = if shorter > 64 { a.common_prefix(b).size } else { 0 }
  while at < shorter {
    proof next_word_decides(a, b, at)
    proof next_word_decides(b, a, at)
    (x, y) = (word_at(a, at), word_at(b, at))
    if x != y { return unequal_order(x, y) }
    at += 8
  }

  proof sizes_decide(a, b, at)
  number_order(u64(a.size), u64(b.size))
}
