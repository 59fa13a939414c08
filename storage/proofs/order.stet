// Whatever an entry settles by itself is true of every string that it could stand for.
part of order

// Two long strings that begin at the same place in a block agree as far as both go.
spec fn agree_if_same_place(a: Entry, b: Entry, x: [u8], y: [u8]) -> Bool {
  if a.span() is some(p) and b.span() is some(q) and p.block == q.block and p.offset == q.offset {
    every i in 0..min(x.size, y.size) { x[i] == y[i] }
  }
}

pub proof fn settled_order_is_byte_order(a: Entry, b: Entry, x: [u8], y: [u8]) {
  require a.describes(x), b.describes(y), agree_if_same_place(a, b, x, y)

  claim if settled_order(a, b) is some(order) {
    (order == :less) == x.less(y) and (order == :equal) == (x == y)
  }

  same = x.common_prefix(y).size
  less_past(x, y, same)
  prove if settled_order(a, b) is some(order) { (order == :less) == x.less(y) } by {
    cases min(same, 12)
  }
}

// So the shortcut in `compare` is covered too, where it doesn't rest on hints.
pub proof fn ranks_order_prefixes(a: Entry, b: Entry) {
  require a.head() != b.head()

  claim settled_order(a, b) == unequal_order(a.rank(), b.rank())
}

pub proof fn settled_equal_is_equality(a: Entry, b: Entry, x: [u8], y: [u8]) {
  require a.describes(x), b.describes(y), agree_if_same_place(a, b, x, y)

  claim if settled_equal(a, b) is some(answer) { answer == (x == y) }
}

pub proof fn settled_order_to_is_byte_order(entry: Entry, x: [u8], y: [u8]) {
  require entry.describes(x)

  claim if settled_order_to(entry, y) is some(order) {
    (order == :less) == x.less(y) and (order == :equal) == (x == y)
  }

  stored = entry.stored_bytes()
  less_past(x, y, x.common_prefix(y).size)
  less_past(stored, y, stored.common_prefix(y).size)
}

pub proof fn settled_starts_with_is_right(entry: Entry, x: [u8], prefix: [u8]) {
  require entry.describes(x)

  claim if settled_starts_with(entry, prefix) is some(answer) { answer == x.starts_with(prefix) }
}
