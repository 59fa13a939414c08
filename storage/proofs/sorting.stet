// Whatever keys are sampled, buckets are in byte order, and those for one key are ties.
part of sorting

spec fn key_of<S: Source>(source: S, a: S.Row, agreed: Int) -> u64 {
  opaque

  if agreed == 0 {
    u64(source.entry(a).head())
  } else {
    u64(padded_word(source.string_of(a), agreed))
  }
}

// The node that a key reaches after this many steps down the tree.
spec fn Splitters.descend(self, key: u64, steps: Int) -> Int {
  decreases steps
  claim result >= 1

  if steps <= 0 { return 1 }
  node = @descend(key, steps - 1)
  2 * node + Int(node < tree_size and @tree[node] < key)
}

spec fn Splitters.label(self, key: u64) -> u16 {
  opaque

  claim result < bucket_count

  rank = @descend(key, tree_depth) - tree_size
  if 0 <= rank < tree_size { u16(2 * rank + Int(@rising[rank] == key)) } else { 0 }
}

spec fn Splitters.labels<S: Source>(self, source: S, rows: [S.Row], agreed: Int) -> [u16] {
  rows.map(a => @label(key_of(source, a, agreed)))
}

// A key is at most the splitter where it last went left.
proof fn descent_is_in_order(splitters: Splitters, low: u64, high: u64, steps: Int) {
  require low <= high, 0 <= steps <= tree_depth
  decreases steps

  spec node = splitters.descend(high, steps)
  claim 1 << steps <= splitters.descend(low, steps) <= node < 2 << steps
  claim high <= splitters.tree[last_left_turn(node)]

  if steps == 0 { return }
  descent_is_in_order(splitters, low, high, steps - 1)
  left_turns_are_remembered(splitters.descend(high, steps - 1))
}

spec fn last_left_turn(node: Int) -> Int {
  claim 0 <= result < tree_size

  if node < 1 or node >= 2 * tree_size { return 0 }
  next = u64(node + 1)
  Int(next >> (next.trailing_zeros() + 1))
}

proof fn left_turns_are_remembered(node: Int) {
  require 1 <= node < tree_size

  claim last_left_turn(2 * node) == node, last_left_turn(2 * node + 1) == last_left_turn(node)
}

proof fn labels_follow_keys(splitters: Splitters, low: u64, high: u64) {
  require low <= high

  claim splitters.label(low) <= splitters.label(high)
  claim if splitters.label(low) == splitters.label(high) and splitters.label(low) % 2 == 1 {
    low == high
  }

  descent_is_in_order(splitters, low, high, tree_depth)
}

// How far the strings in a bucket are sure to agree.
spec fn depth_of(bucket: Int, agreed: Int) -> Int {
  key_size = if agreed == 0 { prefix_size } else { 8 }
  if bucket % 2 == 0 { agreed } else { agreed + key_size }
}

spec fn Splitters.tell<S: Source>(self, source: S, a: S.Row, b: S.Row, agreed: Int) -> Bool {
  (x, y) = (@label(key_of(source, a, agreed)), @label(key_of(source, b, agreed)))
  (if x < y { not is_before(source, b, a) })
    and if x == y { agree(source, a, b, depth_of(x, agreed)) }
}

proof fn labels_order_rows<S: Source>(
  splitters: Splitters,
  source: S,
  a: S.Row,
  b: S.Row,
  agreed: Size,
) {
  require source.holds(a), source.holds(b), agree(source, a, b, agreed)

  claim splitters.tell(source, a, b, agreed)

  (x, y) = (key_of(source, a, agreed), key_of(source, b, agreed))
  if x <= y { labels_follow_keys(splitters, x, y) } else { labels_follow_keys(splitters, y, x) }
  if agreed == 0 {
    heads_order_rows(source, a, b)
  } else {
    entry.next_word_decides(source.string_of(a), source.string_of(b), agreed)
  }
}

proof fn one_prefix_is_a_tie<S: Source>(source: S, rows: [S.Row]) {
  require source.holds_all(rows),
    every a in rows { source.entry(a).head() == source.entry(rows[0]).head() }

  claim are_tied(source, rows, prefix_size)
}

spec fn all_agree_with<S: Source>(first: [u8], source: S, rows: [S.Row], count: Int) -> Bool {
  every a in rows { agree_for(first, source.string_of(a), count) }
}

proof fn batches_agree_with_the_first<S: Source>(
  source: S,
  rows: [S.Row],
  known: Size,
  sizes: [Size],
  common: Size,
) {
  require rows.size > 0, are_tied(source, rows, known), sizes.size == buckets.batch_count(rows.size)
  require common == known or every size in sizes { common <= size }

  spec first = source.string_of(rows[0])

  require every number, size in sizes {
    batch = buckets.part_for(rows, number)
    if all_agree_with(first, source, batch, known) { all_agree_with(first, source, batch, size) }
  }

  claim are_tied(source, rows, common)

  if common == known { return }

  prove every at, a in rows { agree_for(first, source.string_of(a), common) } by {
    (number, index) = (at / buckets.batch_size, at % buckets.batch_size)
    prove all_agree_with(first, source, buckets.part_for(rows, number), known)
  }
}

spec fn have_whole_prefixes(ties: [Tie]) -> Bool {
  every tie in ties { tie.agreed == 0 or tie.agreed >= prefix_size }
}

spec fn is_finished<S: Source>(
  source: S,
  part: [S.Row],
  dealt: [S.Row],
  agreed: Int,
  max_sorted: Int,
) -> Bool {
  opaque

  is_permutation(part, dealt)
    and (if source.holds_all(dealt) { keeps_equals(source, part, dealt) })
    and if part.size <= max_sorted and are_tied(source, dealt, agreed) {
      are_in_order(source, part)
    }
}

spec fn is_bucket(tie: Tie, bounds: [Int], bucket: Int, agreed: Int) -> Bool {
  bounds.get(bucket) == tie.start
    and bounds.get(bucket + 1) == tie.end
    and tie.agreed == depth_of(bucket, agreed)
}

spec fn are_large_buckets(
  large: [Tie],
  bounds: [Int],
  agreed: Int,
  max_sorted: Int,
  end: Int,
) -> Bool {
  rise = every j, bound in bounds {
    every i in 0..j { bounds[i] <= bound }
  }

  0 <= end < bounds.size
    and (if rise { are_in_turn(large, 0, bounds[end]) })
    and (every tie in large {
      tie.end - tie.start > max_sorted
        and any bucket in 0..end { is_bucket(tie, bounds, bucket, agreed) }
    })
    and every bucket in 0..end {
      bounds[bucket + 1] - bounds[bucket] <= max(max_sorted, 1)
        or any tie in large { is_bucket(tie, bounds, bucket, agreed) }
    }
}

// Each row is in the range of the bucket that it's labeled for, and the labels tell the truth.
spec fn are_dealt<S: Source>(
  source: S,
  rows: [S.Row],
  labels: [u16],
  bounds: [Int],
  agreed: Int,
) -> Bool {
  labels.size == rows.size
    and bounds.size == bucket_count + 1
    and (every j, bound in bounds {
      0 <= bound <= rows.size and every i in 0..j { bounds[i] <= bound }
    })
    and (every at, label in labels {
      label < bucket_count and bounds[label] <= at < bounds[label + 1]
    })
    and every i, a in rows {
      every j, b in rows {
        (if labels[i] < labels[j] { not is_before(source, b, a) })
          and if labels[i] == labels[j] { agree(source, a, b, depth_of(labels[i], agreed)) }
      }
    }
}

proof fn bucket_is_a_tie<S: Source>(
  source: S,
  rows: [S.Row],
  labels: [u16],
  bounds: [Int],
  agreed: Size,
  bucket: Int,
) {
  require source.holds_all(rows),
    are_dealt(source, rows, labels, bounds, agreed),
    0 <= bucket < bucket_count

  spec (start, end) = (bounds[bucket], bounds[bucket + 1])
  claim every i in start..end {
    every j in start..end { agree(source, rows[i], rows[j], depth_of(bucket, agreed)) }
  }

  claim are_tied(source, range_of(rows, bounds, bucket), depth_of(bucket, agreed))
}

proof fn sorted_buckets_leave_ties<S: Source>(
  source: S,
  rows: [S.Row],
  labels: [u16],
  bounds: [Int],
  agreed: Size,
  max_sorted: Size,
  large: [Tie],
) {
  require source.holds_all(rows), are_dealt(source, rows, labels, bounds, agreed)
  require are_large_buckets(large, bounds, agreed, max_sorted, bucket_count)
  require every bucket in 0..bucket_count {
    range_of(rows, bounds, bucket).size > max_sorted
      or are_in_order(source, range_of(rows, bounds, bucket))
  }

  claim are_left_tied(source, rows, large, 0)
}

proof fn finished_buckets_leave_ties<S: Source>(
  source: S,
  splitters: Splitters,
  unsorted: [S.Row],
  rows: [S.Row],
  bounds: [Int],
  agreed: Size,
  max_sorted: Size,
  large: [Tie],
) {
  spec labels = splitters.labels(source, unsorted, agreed)

  require bounds.size == bucket_count + 1,
    buckets.are_bounds(bounds, unsorted, labels),
    rows.size == unsorted.size
  require are_large_buckets(large, bounds, agreed, max_sorted, bucket_count)
  require every bucket in 0..bucket_count {
    is_finished(
      source,
      range_of(rows, bounds, bucket),
      in_bucket(unsorted, labels, bucket, unsorted.size),
      depth_of(bucket, agreed),
      max_sorted,
    )
  }

  claim is_permutation(rows, unsorted)
  claim if are_tied(source, unsorted, agreed) { are_left_tied(source, rows, large, 0) }

  buckets.buckets_make_the_list(
    unsorted,
    labels,
    a => splitters.label(key_of(source, a, agreed)),
    bounds,
    rows,
  )
  if not are_tied(source, unsorted, agreed) { return }
  prove every a in rows {
    every b in rows { splitters.tell(source, a, b, agreed) }
  } by {
    labels_order_rows(splitters, source, a, b, agreed)
  }

  now = splitters.labels(source, rows, agreed)
  prove are_dealt(source, rows, now, bounds, agreed)
  prove every bucket in 0..bucket_count {
    range_of(rows, bounds, bucket).size > max_sorted
      or are_in_order(source, range_of(rows, bounds, bucket))
  } by {
    (part, dealt) =
      (range_of(rows, bounds, bucket), in_bucket(unsorted, labels, bucket, unsorted.size))
    unfold is_finished(source, part, dealt, depth_of(bucket, agreed), max_sorted)
    bucket_is_a_tie(source, rows, now, bounds, agreed, bucket)
  }

  sorted_buckets_leave_ties(source, rows, now, bounds, agreed, max_sorted, large)
}
