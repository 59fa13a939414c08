// Whatever keys are sampled, buckets are in byte order, and those for one key are ties.
part of sorting

spec fn key_of(blocks: Blocks, a: Entry, agreed: Int) -> u64 {
  opaque

  if agreed == 0 { u64(a.head()) } else { u64(padded_word(blocks.string_of(a), agreed)) }
}

// The node that a key reaches after this many steps down the tree.
spec fn Splitters.descend(self, key: u64, steps: Int) -> Int {
  decreases steps
  claim result >= 1

  if steps <= 0 { return 1 }
  node = @descend(key, steps - 1)
  2 * node + Int(node < tree_size and @tree[node] < key)
}

spec fn Splitters.label(self, key: u64) -> u16 {
  opaque

  claim result < bucket_count

  rank = @descend(key, tree_depth) - tree_size
  if 0 <= rank < tree_size { u16(2 * rank + Int(@rising[rank] == key)) } else { 0 }
}

spec fn Splitters.labels(self, blocks: Blocks, entries: [Entry], agreed: Int) -> [u16] {
  entries.map(a => @label(key_of(blocks, a, agreed)))
}

// A key is at most the splitter where it last went left.
proof fn descent_is_in_order(splitters: Splitters, low: u64, high: u64, steps: Int) {
  require low <= high, 0 <= steps <= tree_depth
  decreases steps

  spec node = splitters.descend(high, steps)
  claim 1 << steps <= splitters.descend(low, steps) <= node < 2 << steps
  claim high <= splitters.tree[last_left_turn(node)]

  if steps == 0 { return }
  descent_is_in_order(splitters, low, high, steps - 1)
  left_turns_are_remembered(splitters.descend(high, steps - 1))
}

spec fn last_left_turn(node: Int) -> Int {
  claim 0 <= result < tree_size

  if node < 1 or node >= 2 * tree_size { return 0 }
  next = u64(node + 1)
  Int(next >> (next.trailing_zeros() + 1))
}

proof fn left_turns_are_remembered(node: Int) {
  require 1 <= node < tree_size

  claim last_left_turn(2 * node) == node, last_left_turn(2 * node + 1) == last_left_turn(node)
}

proof fn labels_follow_keys(splitters: Splitters, low: u64, high: u64) {
  require low <= high

  claim splitters.label(low) <= splitters.label(high)
  claim if splitters.label(low) == splitters.label(high) and splitters.label(low) % 2 == 1 {
    low == high
  }

  descent_is_in_order(splitters, low, high, tree_depth)
}

// How far the strings in a bucket are sure to agree.
spec fn depth_of(bucket: Int, agreed: Int) -> Int {
  key_size = if agreed == 0 { prefix_size } else { 8 }
  if bucket % 2 == 0 { agreed } else { agreed + key_size }
}

spec fn Splitters.tell(self, blocks: Blocks, a: Entry, b: Entry, agreed: Int) -> Bool {
  (x, y) = (@label(key_of(blocks, a, agreed)), @label(key_of(blocks, b, agreed)))
  (if x < y { not is_before(blocks, b, a) })
    and if x == y { agree(blocks, a, b, depth_of(x, agreed)) }
}

proof fn labels_order_entries(
  splitters: Splitters,
  blocks: Blocks,
  a: Entry,
  b: Entry,
  agreed: Size,
) {
  require blocks.holds(a), blocks.holds(b), agree(blocks, a, b, agreed)

  claim splitters.tell(blocks, a, b, agreed)

  (x, y) = (key_of(blocks, a, agreed), key_of(blocks, b, agreed))
  if x <= y { labels_follow_keys(splitters, x, y) } else { labels_follow_keys(splitters, y, x) }
  if agreed == 0 {
    heads_order_entries(blocks, a, b)
  } else {
    entry.next_word_decides(blocks.string_of(a), blocks.string_of(b), agreed)
  }
}

proof fn one_prefix_is_a_tie(blocks: Blocks, entries: [Entry]) {
  require blocks.holds_all(entries), every a in entries { a.head() == entries[0].head() }

  claim are_tied(blocks, entries, prefix_size)
}

spec fn all_agree_with(first: [u8], blocks: Blocks, entries: [Entry], count: Int) -> Bool {
  every a in entries { agree_for(first, blocks.string_of(a), count) }
}

proof fn batches_agree_with_the_first(
  blocks: Blocks,
  entries: [Entry],
  known: Size,
  sizes: [Size],
  common: Size,
) {
  require entries.size > 0,
    are_tied(blocks, entries, known),
    sizes.size == buckets.batch_count(entries.size)
  require common == known or every size in sizes { common <= size }

  spec first = blocks.string_of(entries[0])

  require every number, size in sizes {
    batch = buckets.part_for(entries, number)
    if all_agree_with(first, blocks, batch, known) { all_agree_with(first, blocks, batch, size) }
  }

  claim are_tied(blocks, entries, common)

  if common == known { return }

  prove every at, a in entries { agree_for(first, blocks.string_of(a), common) } by {
    (number, index) = (at / buckets.batch_size, at % buckets.batch_size)
    prove all_agree_with(first, blocks, buckets.part_for(entries, number), known)
  }
}

spec fn have_whole_prefixes(ties: [Tie]) -> Bool {
  every tie in ties { tie.agreed == 0 or tie.agreed >= prefix_size }
}

spec fn is_finished(
  blocks: Blocks,
  part: [Entry],
  dealt: [Entry],
  agreed: Int,
  max_sorted: Int,
) -> Bool {
  opaque

  is_permutation(part, dealt)
    and if part.size <= max_sorted and are_tied(blocks, dealt, agreed) {
      are_in_order(blocks, part)
    }
}

spec fn is_bucket(tie: Tie, bounds: [Int], bucket: Int, agreed: Int) -> Bool {
  bounds.get(bucket) == tie.start
    and bounds.get(bucket + 1) == tie.end
    and tie.agreed == depth_of(bucket, agreed)
}

spec fn are_large_buckets(
  large: [Tie],
  bounds: [Int],
  agreed: Int,
  max_sorted: Int,
  end: Int,
) -> Bool {
  rise = every j, bound in bounds {
    every i in 0..j { bounds[i] <= bound }
  }

  0 <= end < bounds.size
    and (if rise { are_in_turn(large, 0, bounds[end]) })
    and (every tie in large {
      tie.end - tie.start > max_sorted
        and any bucket in 0..end { is_bucket(tie, bounds, bucket, agreed) }
    })
    and every bucket in 0..end {
      bounds[bucket + 1] - bounds[bucket] <= max(max_sorted, 1)
        or any tie in large { is_bucket(tie, bounds, bucket, agreed) }
    }
}

// Each entry is in the range of the bucket that it's labeled for, and the labels tell the truth.
spec fn are_dealt(
  blocks: Blocks,
  entries: [Entry],
  labels: [u16],
  bounds: [Int],
  agreed: Int,
) -> Bool {
  labels.size == entries.size
    and bounds.size == bucket_count + 1
    and (every j, bound in bounds {
      0 <= bound <= entries.size and every i in 0..j { bounds[i] <= bound }
    })
    and (every at, label in labels {
      label < bucket_count and bounds[label] <= at < bounds[label + 1]
    })
    and every i, a in entries {
      every j, b in entries {
        (if labels[i] < labels[j] { not is_before(blocks, b, a) })
          and if labels[i] == labels[j] { agree(blocks, a, b, depth_of(labels[i], agreed)) }
      }
    }
}

proof fn bucket_is_a_tie(
  blocks: Blocks,
  entries: [Entry],
  labels: [u16],
  bounds: [Int],
  agreed: Size,
  bucket: Int,
) {
  require blocks.holds_all(entries),
    are_dealt(blocks, entries, labels, bounds, agreed),
    0 <= bucket < bucket_count

  spec (start, end) = (bounds[bucket], bounds[bucket + 1])
  claim every i in start..end {
    every j in start..end {
      agree(blocks, entries[i], entries[j], depth_of(bucket, agreed))
    }
  }

  claim are_tied(blocks, range_of(entries, bounds, bucket), depth_of(bucket, agreed))
}

proof fn sorted_buckets_leave_ties(
  blocks: Blocks,
  entries: [Entry],
  labels: [u16],
  bounds: [Int],
  agreed: Size,
  max_sorted: Size,
  large: [Tie],
) {
  require blocks.holds_all(entries), are_dealt(blocks, entries, labels, bounds, agreed)
  require are_large_buckets(large, bounds, agreed, max_sorted, bucket_count)
  require every bucket in 0..bucket_count {
    range_of(entries, bounds, bucket).size > max_sorted
      or are_in_order(blocks, range_of(entries, bounds, bucket))
  }

  claim are_left_tied(blocks, entries, large, 0)
}

proof fn finished_buckets_leave_ties(
  blocks: Blocks,
  splitters: Splitters,
  unsorted: [Entry],
  entries: [Entry],
  bounds: [Int],
  agreed: Size,
  max_sorted: Size,
  large: [Tie],
) {
  spec labels = splitters.labels(blocks, unsorted, agreed)

  require bounds.size == bucket_count + 1,
    buckets.are_bounds(bounds, unsorted, labels),
    entries.size == unsorted.size
  require are_large_buckets(large, bounds, agreed, max_sorted, bucket_count)
  require every bucket in 0..bucket_count {
    is_finished(
      blocks,
      range_of(entries, bounds, bucket),
      in_bucket(unsorted, labels, bucket, unsorted.size),
      depth_of(bucket, agreed),
      max_sorted,
    )
  }

  claim is_permutation(entries, unsorted)
  claim if are_tied(blocks, unsorted, agreed) { are_left_tied(blocks, entries, large, 0) }

  buckets.buckets_make_the_list(
    unsorted,
    labels,
    a => splitters.label(key_of(blocks, a, agreed)),
    bounds,
    entries,
  )
  if not are_tied(blocks, unsorted, agreed) { return }
  prove every a in entries {
    every b in entries { splitters.tell(blocks, a, b, agreed) }
  } by {
    labels_order_entries(splitters, blocks, a, b, agreed)
  }

  now = splitters.labels(blocks, entries, agreed)
  prove are_dealt(blocks, entries, now, bounds, agreed)
  prove every bucket in 0..bucket_count {
    range_of(entries, bounds, bucket).size > max_sorted
      or are_in_order(blocks, range_of(entries, bounds, bucket))
  } by {
    (part, dealt) =
      (range_of(entries, bounds, bucket), in_bucket(unsorted, labels, bucket, unsorted.size))
    unfold is_finished(blocks, part, dealt, depth_of(bucket, agreed), max_sorted)
    bucket_is_a_tie(blocks, entries, now, bounds, agreed, bucket)
  }

  sorted_buckets_leave_ties(blocks, entries, now, bounds, agreed, max_sorted, large)
}
