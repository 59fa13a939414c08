import random { Rng }

// A front part of the stem and then a few more bytes, so that many strings are equal or tie.
fn branch_of(stem: [u8], edit rng: Rng) -> List<u8> {
  alphabet = [u8(0), 0, 1, 255]
  front = stem[..rng.below(stem.size + 1)].list()
  front + List.filled_by(rng.below(4), _ => alphabet[rng.below(4)])
}

test "both searches agree with a search of a plain list" {
  count = each(1, 2, 8, 9, 127, 128, 129, 2049, min_tree_size)
  var rng = random.new(count), blocks = Blocks(256)
  stem = rng.bytes(each(0, 14, 90))
  strings = List.filled_by(count, _ => branch_of(stem, edit rng)).sorted()
  entries = strings.map(string => blocks.add(string))
  tree = SearchTree(blocks, entries)
  for _ in 0..500 {
    wanted = branch_of(stem, edit rng)
    expected = strings.partition_point(string => string < wanted)
    expect tree.lower_bound(blocks, entries, wanted) == expected
    expect lower_bound(blocks, entries, wanted) == expected
  }
}

test "strings that agree for longer than a key skips are still found" {
  var blocks = Blocks(4096)
  strings = List.filled_by(300, number => "a".repeat(max_skipped + 20) + number.zero_pad(3))
  entries = strings.map(string => blocks.add(string))
  tree = SearchTree(blocks, entries)
  for position, string in strings { expect tree.lower_bound(blocks, entries, string) == position }
}

test "a string is found on either side of where each batch and round ends, and first" {
  var blocks = Blocks(4096)
  entries = List.filled_by(70_000, number => blocks.add("the string {number % 69_000}"))
  for edge in 0..69_000 by 1 << 14 {
    for position in max(edge - 2, 0)..edge + 3 {
      expect find(blocks, entries, "the string {position}") == position
      expect find(blocks, entries[..position + 1], "the string {position}") == position
      expect find(blocks, entries[..position], "the string {position}") is none
    }
  }
}
