import random
import ./blocks { Blocks, unreadable_blocks }
import ./entry { Entry }

fn expect_sorts(strings: [List<u8>]) {
  var blocks = Blocks(256)
  unsorted = strings.map(string => blocks.add(string))
  var entries = copy unsorted, dealt = copy unsorted
  sort(blocks, edit entries)
  expect entries.map(entry => blocks.string(entry).list()) == strings.sorted()

  // Equal strings that are stored apart have different entries, so this tests stability too.
  expect entries == unsorted.sorted_by(entry => blocks.string(entry).list())
  sort(blocks, edit dealt, max_undealt: 8)
  expect dealt == entries
}

test "any strings sort as a plain list of them does" (strings: List<List<u8>>) {
  expect_sorts(strings)
}

// Each string is a front part of one stem, and then a few more bytes, so ties are large and deep.
test "strings that agree for a long way sort as a plain list does" (seed: u32) {
  var rng = random.new(seed)
  alphabet = [u8(0), 0, 1, 255]
  stem = List.filled_by(1 << rng.below(9), _ => alphabet[rng.below(4)])
  expect_sorts(List.filled_by(200, _ => {
    front = stem[..rng.below(stem.size + 1)].list()
    front + List.filled_by(rng.below(4), _ => alphabet[rng.below(4)])
  }))
}

// Some versions are equal but stored apart, so their rows have to stay mixed as they were.
test "rows that share strings that agree for a long way sort as a plain list does" (seed: u32) {
  var rng = random.new(seed), blocks = Blocks(256)
  size = [100, 400, 2 * max_dealt_agreement][rng.below(3)]
  versions = List.filled_by(1 + rng.below(8), _ => {
    var string = List.filled(size - rng.below(2), u8('a'))
    string[[5, 40, 70, size - 3, size - 2][rng.below(5)]] = 'b'
    blocks.add(string)
  })

  unsorted = List.filled_by(rng.below(600), _ => versions[rng.below(versions.size)])
  expected = unsorted.sorted_by(entry => blocks.string(entry))
  for max_undealt in [8, 1000] {
    var entries = copy unsorted
    sort(blocks, edit entries, max_undealt)
    expect entries == expected
  }
}

test "strings of zeros sort by their lengths" {
  expect_sorts(List.filled_by(600, i => List.filled(i * 7 % 150, u8(0))))
}

test "a list that's long enough to be dealt in several batches" {
  var rng = random.new(1)
  expect_sorts(List.filled_by(65_536 + 100, i => rng.bytes(i % 16)))
}

test "no block is read when the entries settle the order" {
  var blocks = Blocks(256), entries = List<Entry>()
  repeated = blocks.add("same string, many times")
  for number in reverse 10..40 {
    entries.extend([blocks.add("{number} is a long string"), blocks.add("same"), repeated])
  }

  expected = entries.map(entry => blocks.string(entry).list()).sorted()
  sort(unreadable_blocks(), edit entries, max_undealt: each(8, 1000))
  expect entries.map(entry => blocks.string(entry).list()) == expected
}

test "nor is one read when every string begins at the same place" {
  var blocks = Blocks(256)
  whole = blocks.add("a".repeat(60))
  var entries = List.filled_by(40, cut => blocks.counted_part(whole, 0, 60 - cut))
  expected = entries.reversed()
  sort(unreadable_blocks(), edit entries, max_undealt: each(8, 1000))
  expect entries == expected
}
