import random

test "hints never contradict byte order, whatever the landmark" (seed: u32) {
  var rng = random.new(seed)
  alphabet = [u8(0), 1, 254, 255]
  stem = List.filled_by(reach + 12, _ => alphabet[rng.below(4)])
  strings = List.filled_by(100, _ => {
    front = stem[..prefix_size + rng.below(reach + 9)].list()
    front + List.filled_by(rng.below(6), _ => alphabet[rng.below(4)])
  })

  for landmark in [strings[0], stem, rng.bytes(20)] {
    expect strings.sorted().map(string => Landmark(landmark).hint(string)).is_sorted()
  }
}
