import ./blocks { unreadable_blocks }

// Byte order as a dictionary would give it, with none of the code that's under test.
fn plain_order(a: [u8], b: [u8]) -> Order {
  for i in 0..min(a.size, b.size) {
    if a[i] != b[i] {
      return if a[i] < b[i] { :less } else { :greater }
    }
  }

  if a.size < b.size { :less } else if a.size == b.size { :equal } else { :greater }
}

// Strings of one repeated byte, with at most one that's different, at the layout's boundaries.
fn awkward_strings() -> List<List<u8>> {
  var strings = Set<List<u8>>()
  for size in [0, 1, 3, 4, 5, 11, 12, 13, 14] {
    for filler in [u8(0), 'a', 255] {
      for odd in [u8(0), 'b', 255] {
        for odd_at in [0, 3, 4, size - 1, size] {
          strings.add(List.filled_by(size, i => if i == odd_at { odd } else { filler }))
        }
      }
    }
  }

  strings.keys()
}

// The least and the greatest that a string could be, to someone who knows only part of it.
data Bounds { least: List<u8>, greatest: List<u8> }

fn known_from_entry(string: [u8]) -> Bounds {
  known = if string.size <= 12 { string.size } else { 4 }
  Bounds {
    least: List.filled_by(string.size, i => if i < known { string[i] } else { 0 }),
    greatest: List.filled_by(string.size, i => if i < known { string[i] } else { 255 }),
  }
}

fn known_fully(string: [u8]) -> Bounds { Bounds { least: string.list(), greatest: string.list() } }

fn has_one_order(a: Bounds, b: Bounds) -> Bool {
  plain_order(a.least, b.greatest) == plain_order(a.greatest, b.least)
}

fn may_or_may_not_be_equal(a: Bounds, b: Bounds) -> Bool {
  a.least.size == b.least.size and not has_one_order(a, b)
}

fn Bounds.first_bytes(self, count: Size) -> Bounds {
  Bounds { least: @least.first_items(count).list(), greatest: @greatest.first_items(count).list() }
}

// Where what's known leaves one answer, these two tests compare without the blocks. Reading one
// would then panic.

test "two entries compare in byte order, and need no block if only one answer is possible" {
  var blocks = Blocks(64)
  no_blocks = unreadable_blocks()
  strings = awkward_strings()
  bounds = strings.map(string => known_from_entry(string))
  lefts = strings.map(string => blocks.add(string))
  rights = strings.map(string => blocks.add(string))
  for i, left in lefts {
    for j, right in rights {
      expected = plain_order(strings[i], strings[j])
      expect compare(blocks, left, right) == expected
      expect are_equal(blocks, left, right) == (expected == :equal)
      if has_one_order(bounds[i], bounds[j]) { expect compare(no_blocks, left, right) == expected }
      if not may_or_may_not_be_equal(bounds[i], bounds[j]) {
        expect are_equal(no_blocks, left, right) == (expected == :equal)
      }
    }
  }
}

test "an entry compares with outside bytes in the same way" {
  var blocks = Blocks(64)
  no_blocks = unreadable_blocks()
  strings = awkward_strings()
  for string in strings {
    stored = blocks.add(string)
    bounds = known_from_entry(string)
    for other in strings {
      expected = plain_order(string, other)
      expect compare_to(blocks, stored, other) == expected
      expect is_equal_to(blocks, stored, other) == (expected == :equal)
      expect starts_with(blocks, stored, other) == string.starts_with(other)

      probe = Probe(blocks, other)
      expect probe.is_after(blocks, stored) == (expected == :less)
      expect probe.matches(blocks, stored) == (expected == :equal)

      exact = known_fully(other)
      if has_one_order(bounds, exact) {
        expect compare_to(no_blocks, stored, other) == expected
        expect probe.is_after(no_blocks, stored) == (expected == :less)
      }

      if not may_or_may_not_be_equal(bounds, exact) {
        expect probe.matches(no_blocks, stored) == (expected == :equal)
        expect is_equal_to(no_blocks, stored, other) == (expected == :equal)
      }

      if not may_or_may_not_be_equal(bounds.first_bytes(other.size), exact) {
        expect starts_with(no_blocks, stored, other) == string.starts_with(other)
      }
    }
  }
}

test "entries that begin at the same place are settled by their lengths" {
  var blocks = Blocks(64)
  no_blocks = unreadable_blocks()
  whole = blocks.add("abcdefghijklmnopqrstuvwxyz")
  front = blocks.counted_part(whole, 0, 20)
  expect compare(no_blocks, front, whole) == :less and compare(no_blocks, whole, front) == :greater
  expect compare(no_blocks, whole, whole) == :equal and are_equal(no_blocks, whole, whole)
}

test "hints settle strings that differ soon after what they all begin with" {
  var blocks = Blocks(64)
  no_blocks = unreadable_blocks()
  sites =
    ["mango", "apple", "apricot", "melon"].map(site => blocks.add("https://www.{site}.example"))
  for (low, high) in [(1, 2), (2, 0), (0, 3)] {
    expect compare(no_blocks, sites[low], sites[high]) == :less
    expect not are_equal(no_blocks, sites[low], sites[high])
  }
}
