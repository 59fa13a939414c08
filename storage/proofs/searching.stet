// What a search may conclude about sorted strings from the few that it looks at.
part of searching

// The tree was made from these strings.
pub spec fn SearchTree.indexes(self, strings: [[u8]]) -> Bool {
  0 < strings.size <= width_of(@levels, @levels.size)
    and (every i, level in @levels {
      level.step == width_of(@levels, i) and level.divides(strings)
    })
    and @leaves.size * leaf_size >= strings.size
    and every number, leaf in @leaves { leaf.divides(strings, number * leaf_size) }
}

// How many entries a range has, once a search has only the lowest `depth` levels left.
spec fn width_of(levels: [Level], depth: Int) -> Int {
  if 0 < depth <= levels.size { levels[depth - 1].step * fanout } else { leaf_size }
}

spec fn Level.divides(self, strings: [[u8]]) -> Bool {
  @step > 0
    and @nodes.size * fanout * @step >= strings.size
    and every number, node in @nodes { node.divides(strings, number * fanout * @step, @step) }
}

spec fn Node.divides(self, strings: [[u8]], start: Int, step: Int) -> Bool {
  opaque

  begin_alike(sample(strings, start), sample(strings, start + fanout * step), @skipped)
    and every k, key in @keys {
      key.describes(sample(strings, start + (k + 1) * step), @skipped)
    }
}

spec fn Leaf.divides(self, strings: [[u8]], start: Int) -> Bool {
  opaque

  begin_alike(sample(strings, start), sample(strings, start + leaf_size), @skipped)
    and every k, key in @keys { key == padded_half(sample(strings, start + k + 1), @skipped) }
}

spec fn Key.describes(self, string: [u8], offset: Int) -> Bool {
  opaque

  @high == padded_word(string, offset)
    and @middle == padded_word(string, offset + 8)
    and @low / 256 == padded_word(string, offset + 16) / 256
    and @low % 256 == min(string.size - offset, 24)
}

// The last range of a level may reach past the end, where the last string stands in.
spec fn sample(strings: [[u8]], position: Int) -> [u8] {
  if position >= 0 and strings.size > 0 { strings[min(position, strings.size - 1)] } else { [] }
}

spec fn falls_within(string: [u8], strings: [[u8]], start: Int, width: Int) -> Bool {
  sample(strings, start).less(string) and not sample(strings, start + width).less(string)
}

spec fn begin_alike(x: [u8], y: [u8], size: Int) -> Bool {
  0 <= size <= min(x.size, y.size) and every i in 0..size { x[i] == y[i] }
}

spec fn can_search(blocks: Blocks, sorted: [Entry], probe: Probe) -> Bool {
  blocks.holds_all(sorted) and are_sorted(blocks.strings_of(sorted)) and probe.suits(blocks)
}

proof fn neighbors_fix_the_bound(bound: Int, strings: [[u8]], string: [u8]) {
  require are_sorted(strings), 0 <= bound <= strings.size
  require bound == 0 or strings[bound - 1].less(string)
  require bound == strings.size or not strings[bound].less(string)

  claim is_lower_bound(bound, strings, string)
}

// A string that's between two others begins with all that both of them do.
proof fn between_begins_alike(low: [u8], x: [u8], high: [u8], size: Int) {
  require begin_alike(low, high, size), not x.less(low), not high.less(x)

  claim begin_alike(low, x, size)

  same = min(common_prefix_size(low, x), size)
  less_past(x, low, same)
  less_past(high, x, same)
}

// So a string agrees with each sample in a range on all that the range's keys skip.
proof fn range_begins_alike(
  strings: [[u8]],
  start: Int,
  width: Int,
  size: Int,
  string: [u8],
  at: Int,
) {
  require are_sorted(strings), falls_within(string, strings, start, width)
  require begin_alike(sample(strings, start), sample(strings, start + width), size)
  require start <= at <= start + width

  claim begin_alike(sample(strings, at), string, size)

  (low, high) = (sample(strings, start), sample(strings, start + width))
  between_begins_alike(low, string, high, size)
  between_begins_alike(low, sample(strings, at), high, size)
}

proof fn keys_order_strings(x: [u8], y: [u8], skipped: Int, x_key: Key, y_key: Key) {
  require begin_alike(x, y, skipped), x_key.describes(x, skipped), y_key.describes(y, skipped)

  claim if x_key.is_below(y_key) { x.less(y) }
  claim if x_key == y_key and not x_key.is_cut_short() { x == y }

  entry.next_word_decides(x, y, skipped)
  if x_key.high != y_key.high { return }
  entry.next_word_decides(x, y, skipped + 8)
  if x_key.middle != y_key.middle { return }
  entry.next_word_decides(x, y, skipped + 16)
  if x_key.low / 256 != y_key.low / 256 or x.size >= skipped + 24 { return }

  // The byte that gave way to the length was only padding.
  prove padded_word(x, skipped + 16) % 256 == 0

  if padded_word(x, skipped + 16) == padded_word(y, skipped + 16) {
    entry.sizes_decide(x, y, skipped + 24)
  }
}

proof fn node_key_orders_a_string(
  node: Node,
  strings: [[u8]],
  start: Int,
  step: Size,
  string: [u8],
  key: Key,
  k: Int,
) {
  require are_sorted(strings),
    node.divides(strings, start, step),
    key.describes(string, node.skipped)
  require falls_within(string, strings, start, fanout * step), 0 <= k < fanout - 1

  spec other = sample(strings, start + (k + 1) * step)
  claim begin_alike(other, string, node.skipped), node.keys[k].describes(other, node.skipped)
  claim if node.keys[k] != key or not key.is_cut_short() {
    other.less(string) == node.keys[k].is_below(key)
  }

  range_begins_alike(strings, start, fanout * step, node.skipped, string, start + (k + 1) * step)
  keys_order_strings(other, string, node.skipped, node.keys[k], key)
  keys_order_strings(string, other, node.skipped, key, node.keys[k])
}

spec fn Node.places(self, key: Key, below: Int, tied: Int) -> Bool {
  after = below + tied
  0 <= below <= after < fanout
    and (below == 0 or @keys[below - 1].is_below(key))
    and (below == fanout - 1 or not @keys[below].is_below(key))
    and (tied == 0 or @keys[below] == key)
    and (after == fanout - 1 or @keys[after] != key or not key.is_cut_short())
}

proof fn node_keys_place_a_string(
  node: Node,
  strings: [[u8]],
  start: Int,
  step: Size,
  string: [u8],
  key: Key,
  below: Int,
  tied: Int,
) {
  require are_sorted(strings),
    node.divides(strings, start, step),
    key.describes(string, node.skipped)
  require falls_within(string, strings, start, fanout * step), node.places(key, below, tied)

  claim falls_within(string, strings, start + below * step, (tied + 1) * step)

  after = below + tied
  if below > 0 {
    node_key_orders_a_string(node, strings, start, step, string, key, below - 1)
  }

  if after == fanout - 1 { return }
  node_key_orders_a_string(node, strings, start, step, string, key, after)

  // A node's keys never fall, so the one after those that tie is above them.
  node_key_orders_a_string(node, strings, start, step, string, key, below)
  (earlier, later) = (start + (below + 1) * step, start + (after + 1) * step)
  keys_order_strings(
    sample(strings, later),
    sample(strings, earlier),
    node.skipped,
    node.keys[after],
    node.keys[below],
  )
}

proof fn leaf_key_orders_a_string(leaf: Leaf, strings: [[u8]], start: Int, string: [u8], k: Int) {
  require are_sorted(strings), leaf.divides(strings, start), 0 <= k < leaf_size - 1
  require falls_within(string, strings, start, leaf_size)

  spec other = sample(strings, start + k + 1)
  spec key = padded_half(string, leaf.skipped)
  claim if leaf.keys[k] != key { other.less(string) == (leaf.keys[k] < key) }

  range_begins_alike(strings, start, leaf_size, leaf.skipped, string, start + k + 1)
  entry.next_half_decides(other, string, leaf.skipped)
  entry.next_half_decides(string, other, leaf.skipped)
}
