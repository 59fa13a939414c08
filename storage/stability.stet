// Only proofs use these. Some items keep their order if a filter finds the same list of them before
// and after, which still says all that it should where items are repeated.

// Each item came from its index in `sources`, and those that pass the test are in their old order.
pub spec fn keeps_those<T: Exact>(
  items: [T],
  original: [T],
  sources: [Int],
  test: fn(T) -> Bool,
) -> Bool {
  is_permutation(sources, range_list(0, original.size))
    and items.size == sources.size
    and every j, later in sources {
      0 <= later < original.size and identical(items[j], original[later]) and every i in 0..j {
        if test(items[i]) and test(items[j]) { sources[i] <= later }
      }
    }
}

proof fn filter_of_map<T: Exact>(
  original: [T],
  sources: [Int],
  items: [T],
  test: fn(T) -> Bool,
  passes: [Bool],
) {
  require passes == original.map(test), items.size == sources.size
  require every j, source in sources {
    0 <= source < original.size and identical(items[j], original[source])
  }

  decreases sources.size

  spec kept = sources.filter(source => passes.get(source) == true)
  claim items.filter(test).size == kept.size
  claim every k, source in kept {
    0 <= source < original.size and identical(items.filter(test)[k], original[source])
  }

  if sources.size > 0 {
    filter_of_map(original, sources[..sources.size - 1], items[..items.size - 1], test, passes)
  }
}

pub proof fn same_order_filters_alike<T: Exact>(
  items: [T],
  original: [T],
  sources: [Int],
  test: fn(T) -> Bool,
) {
  require keeps_those(items, original, sources, test)

  claim identical(items.filter(test), original.filter(test))

  passes = original.map(test)
  all = range_list(0, original.size)
  filter_of_map(original, sources, items, test, passes)
  filter_of_map(original, all, original, test, passes)
  permutation_filter(sources, all, source => passes.get(source) == true)
  permutation_sorted(
    sources.filter(source => passes.get(source) == true),
    all.filter(source => passes.get(source) == true),
    (a, b) => a < b,
  )
}

spec fn is_ahead<T: Exact>(items: [T], before: fn(T, T) -> Bool, a: Int, b: Int) -> Bool {
  0 <= a < items.size
    and 0 <= b < items.size
    and not before(items[b], items[a])
    and (a < b or before(items[a], items[b]))
}

// An insertion sort of the first `count` indexes.
spec fn sorted_indexes<T: Exact>(items: [T], before: fn(T, T) -> Bool, count: Int) -> [Int] {
  require count <= items.size
  decreases count
  claim is_permutation(result, range_list(0, count)), every index in result { 0 <= index < count }

  if count <= 0 { return [] }
  earlier = sorted_indexes(items, before, count - 1)
  at = earlier.find_where(index => before(items[count - 1], items[index])) else earlier.size
  earlier[..at] + [count - 1] + earlier[at..]
}

proof fn indexes_are_sorted<T: Exact>(items: [T], before: fn(T, T) -> Bool, count: Int) {
  require is_strict_weak_order(items, before), count <= items.size
  decreases count

  spec indexes = sorted_indexes(items, before, count)
  claim every j, later in indexes {
    every i in 0..j { is_ahead(items, before, indexes[i], later) }
  }

  if count <= 0 { return }
  indexes_are_sorted(items, before, count - 1)
  (earlier, last) = (sorted_indexes(items, before, count - 1), count - 1)
  at = earlier.find_where(index => before(items[last], items[index])) else earlier.size
  prove indexes == earlier[..at] + [last] + earlier[at..]
  prove every i in 0..at { is_ahead(items, before, earlier[i], last) }
  prove every i in at..earlier.size { before(items[last], items[earlier[i]]) }
  prove every i in at..earlier.size { is_ahead(items, before, last, earlier[i]) }
}

// So each of std's sorts keeps the order of any items that all tie.
pub proof fn stable_sort_filters_alike<T: Exact>(
  items: [T],
  original: [T],
  before: fn(T, T) -> Bool,
  test: fn(T) -> Bool,
) {
  require is_strict_weak_order(original, before),
    items.sorted(before),
    keeps_ties(items, original, before)
  require every a in original {
    every b in original {
      if test(a) and test(b) { not before(a, b) }
    }
  }

  claim identical(items.filter(test), original.filter(test))

  sources = sorted_indexes(original, before, original.size)
  indexes_are_sorted(original, before, original.size)
  sorted = sources.map(source => original[source])
  keeps_ties_by_indexes(sorted, original, sources, before)
  stable_sorts_agree(items, sorted, original, before)
  same_order_filters_alike(items, original, sources, test)
}

pub proof fn wider_filter_changes_nothing<T: Exact>(
  items: [T],
  wider: fn(T) -> Bool,
  test: fn(T) -> Bool,
) {
  require every item in items {
    if test(item) { wider(item) }
  }

  decreases items.size

  claim identical(items.filter(wider).filter(test), items.filter(test))

  if items.size > 0 {
    wider_filter_changes_nothing(items[..items.size - 1], wider, test)
  }
}

pub proof fn filter_of_reversed<T: Exact>(items: [T], test: fn(T) -> Bool) {
  decreases items.size

  claim identical(items.reversed().filter(test), items.filter(test).reversed())

  if items.size > 0 {
    filter_of_reversed(items[..items.size - 1], test)
    prove identical(items.reversed(), items[items.size - 1..] + items[..items.size - 1].reversed())
  }
}
