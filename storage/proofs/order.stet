// Whatever an entry settles by itself is true of every string that it could stand for.
part of order

// Two long strings that begin at the same place in a block agree as far as both go.
spec fn agree_if_same_place(a: Entry, b: Entry, x: [u8], y: [u8]) -> Bool {
  if a.span() is some(p) and b.span() is some(q) and p.block == q.block and p.offset == q.offset {
    every i in 0..min(x.size, y.size) { x[i] == y[i] }
  }
}

pub proof fn settled_order_is_byte_order(a: Entry, b: Entry, x: [u8], y: [u8]) {
  require a.describes(x), b.describes(y), agree_if_same_place(a, b, x, y)

  claim if settled_order(a, b) is some(order) {
    (order == :less) == x.less(y) and (order == :equal) == (x == y)
  }

  same = common_prefix_size(x, y)
  less_past(x, y, same)
}

// So the shortcut in `compare` is covered too, where it doesn't rest on hints.
pub proof fn ranks_order_prefixes(a: Entry, b: Entry) {
  require a.head() != b.head()

  claim settled_order(a, b) == unequal_order(a.rank(), b.rank())
}

pub proof fn settled_equal_is_equality(a: Entry, b: Entry, x: [u8], y: [u8]) {
  require a.describes(x), b.describes(y), agree_if_same_place(a, b, x, y)

  claim if settled_equal(a, b) is some(answer) { answer == (x == y) }
}

pub proof fn settled_order_to_is_byte_order(entry: Entry, x: [u8], y: [u8]) {
  require entry.describes(x), y.size <= Size.max_items()

  claim if settled_order_to(entry, y) is some(order) {
    (order == :less) == x.less(y) and (order == :equal) == (x == y)
  }

  stored = entry.stored_bytes()
  less_past(x, y, common_prefix_size(x, y))
  less_past(stored, y, common_prefix_size(stored, y))
}

pub proof fn settled_starts_with_is_right(entry: Entry, x: [u8], prefix: [u8]) {
  require entry.describes(x)

  claim if settled_starts_with(entry, prefix) is some(answer) { answer == x.starts_with(prefix) }
}

// A stored prefix orders strings as their own first bytes do.
pub proof fn heads_order_strings(a: Entry, x: [u8], y: [u8]) {
  require a.describes(x)

  claim a.head() == padded_half(x, 0)
  claim if a.head() < padded_half(y, 0) { x.less(y) }
  claim if a.head() > padded_half(y, 0) { y.less(x) }
  claim (a.head() == padded_half(y, 0)) == agree_for(x, y, prefix_size)
}

proof fn hints_order_strings(mark: Landmark, x: [u8], y: [u8], x_hint: Hint, y_hint: Hint) {
  require agree_for(x, y, prefix_size), mark.gives(x, x_hint), mark.gives(y, y_hint)

  claim if x_hint != y_hint { x != y and x.less(y) == (x_hint < y_hint) }

  lower_hint_is_less(mark, y, x, y_hint, x_hint)
}

// Every shortcut in comparing two entries of one vector.
proof fn entries_tell_the_truth(blocks: Blocks, a: Entry, b: Entry) {
  require blocks.holds(a), blocks.holds(b)

  spec x = blocks.string_of(a)
  spec y = blocks.string_of(b)
  claim if a.ranks_apart_from(b) {
    unequal_order(a.rank(), b.rank()) == true_order(x, y) and x != y
  }

  claim if settled_order(a, b) is some(order) { order == true_order(x, y) }
  claim if settled_equal(a, b) is some(answer) { answer == (x == y) }

  settled_order_is_byte_order(a, b, x, y)
  settled_equal_is_equality(a, b, x, y)
  heads_order_strings(a, x, y)
  heads_order_strings(b, y, x)
  if a.head() == b.head() and a.hint() is some(x_hint) and b.hint() is some(y_hint) {
    hints_order_strings(blocks.landmark, x, y, x_hint, y_hint)
  }
}

proof fn probe_tells_the_truth(blocks: Blocks, probe: Probe, a: Entry) {
  require probe.suits(blocks), blocks.holds(a)

  spec x = blocks.string_of(a)
  spec y = probe.string
  claim if a.head() != probe.head { x.less(y) == (a.head() < probe.head) }
  claim if a.head() == probe.head and a.hint() is some(hint) and hint != probe.hint {
    x.less(y) == (hint < probe.hint)
  }

  claim if x == y { a.may_have(probe.string.size, probe.head, probe.hint) }

  if a.head() == probe.head and a.hint() is some(hint) {
    hints_order_strings(blocks.landmark, x, y, hint, probe.hint)
  }
}

pub proof fn differ_across_is_right(a: Entry, b: Entry, x: [u8], y: [u8]) {
  require a.describes(x), b.describes(y)

  claim if differ_across(a, b) { x != y }
  claim if not differ_across(a, b) { x.size == y.size and agree_for(x, y, prefix_size) }
  claim if not differ_across(a, b) and a.is_inline() { x == y }

  if a.is_inline() { settled_equal_is_equality(a, b, x, y) }
}

pub proof fn compare_returns(blocks: Blocks, a: Entry, b: Entry) {
  require blocks.holds(a), blocks.holds(b)

  claim compare(blocks, a, b) returns _
}
