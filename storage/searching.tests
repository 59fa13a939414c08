import random { Rng }

// A front part of the stem and then a few more bytes, so that many strings are equal or tie.
fn branch_of(stem: [u8], edit rng: Rng) -> List<u8> {
  alphabet = [u8(0), 0, 1, 255]
  front = stem[..rng.below(stem.size + 1)].list()
  front + List.filled_by(rng.below(4), _ => alphabet[rng.below(4)])
}

test "both searches agree with a search of a plain list" {
  count = each(1, 2, 8, 9, 127, 128, 129, 2049, min_tree_size)
  var rng = random.new(count), blocks = Blocks(256)
  stem = rng.bytes(each(0, 14, 90))
  strings = List.filled_by(count, _ => branch_of(stem, edit rng)).sorted()
  entries = strings.map(string => blocks.add(string))
  tree = SearchTree(blocks, entries)
  for _ in 0..500 {
    wanted = branch_of(stem, edit rng)
    expected = strings.partition_point(string => string < wanted)
    expect tree.lower_bound(blocks, entries, wanted) == expected
    expect lower_bound(blocks, entries, wanted) == expected
  }
}

test "strings that agree for longer than a key skips are still found" {
  var blocks = Blocks(4096)
  strings = List.filled_by(300, number => "a".repeat(max_skipped + 20) + number.zero_pad(3))
  entries = strings.map(string => blocks.add(string))
  tree = SearchTree(blocks, entries)
  for position, string in strings { expect tree.lower_bound(blocks, entries, string) == position }
}
