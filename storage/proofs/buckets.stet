// Dealing puts each item in its bucket, and loses or repeats none.
part of buckets

spec fn count_in(labels: [u16], bucket: Int, end: Int) -> Int {
  decreases end
  claim result >= 0

  if 0 < end <= labels.size {
    count_in(labels, bucket, end - 1) + Int(labels[end - 1] == bucket)
  } else {
    0
  }
}

spec fn count_below(labels: [u16], bucket: Int) -> Int {
  decreases bucket
  claim result >= 0

  if bucket <= 0 {
    0
  } else {
    count_below(labels, bucket - 1) + count_in(labels, bucket - 1, labels.size)
  }
}

pub spec fn total_start<T: Plain>(batches: [Batch<T>], bucket: Int, end: Int) -> Int {
  decreases end

  if end <= 0 or end > batches.size { return 0 }
  total_start(batches, bucket, end - 1) + (batches[end - 1].starts.get(bucket) else 0)
}

// The items from `index` on are in place, at the ends of their buckets.
spec fn are_dealt_from<T: Plain>(
  index: Int,
  source: [T],
  labels: [u16],
  slots: [u32],
  items: [T],
) -> Bool {
  every bucket, slot in slots {
    start = count_below(labels, bucket)
    all = in_bucket(source, labels, bucket, source.size)
    slot == start + count_in(labels, bucket, index)
      and start + all.size <= items.size
      and every at in Int(slot)..start + all.size { identical(items[at], all[at - start]) }
  }
}

proof fn buckets_grow<T: Plain>(items: [T], labels: [u16], bucket: Int, start: Int, end: Int) {
  require labels.size == items.size, 0 <= start <= end <= items.size
  decreases end

  claim in_bucket(items, labels, bucket, end).size == count_in(labels, bucket, end)
  claim identical(
    in_bucket(items, labels, bucket, end),
    in_bucket(items, labels, bucket, start)
      + in_bucket(items[start..], labels[start..], bucket, end - start),
  )

  if end > 0 {
    buckets_grow(items, labels, bucket, min(start, end - 1), end - 1)
  }
}

proof fn later_items_are_ignored<T: Plain>(
  items: [T],
  labels: [u16],
  bucket: Int,
  end: Int,
  size: Int,
) {
  require labels.size == items.size, 0 <= end <= size <= items.size
  decreases end

  claim identical(
    in_bucket(items, labels, bucket, end),
    in_bucket(items[..size], labels[..size], bucket, end),
  )

  if end > 0 {
    later_items_are_ignored(items, labels, bucket, end - 1, size)
  }
}

proof fn counts_step(labels: [u16], bucket: Int, end: Int) {
  require 0 <= end <= labels.size
  decreases end

  claim labels[..end].count(label => label < bucket)
    == labels[..end].count(label => label < bucket - 1) + count_in(labels, bucket - 1, end)

  if end > 0 { counts_step(labels, bucket, end - 1) }
}

proof fn count_below_counts(labels: [u16], bucket: Int) {
  decreases bucket

  claim count_below(labels, bucket) == labels.count(label => label < bucket)
  claim every lower in 0..bucket {
    count_below(labels, lower + 1) <= count_below(labels, bucket)
  }

  if bucket > 0 {
    count_below_counts(labels, bucket - 1)
    counts_step(labels, bucket, labels.size)
  }
}

proof fn bucket_ranges<T: Plain>(source: [T], labels: [u16], count: Int) {
  require labels.size == source.size

  claim every bucket in 0..count {
    count_below(labels, bucket + 1) <= source.size
      and count_below(labels, bucket + 1)
        == count_below(labels, bucket) + count_in(labels, bucket, source.size)
      and in_bucket(source, labels, bucket, source.size).size
        == count_in(labels, bucket, source.size)
      and every lower in 0..bucket {
        count_below(labels, lower + 1) <= count_below(labels, bucket)
      }
  } by {
    count_below_counts(labels, bucket)
    buckets_grow(source, labels, bucket, 0, source.size)
  }
}

proof fn one_more_is_dealt<T: Plain>(
  index: Int,
  source: [T],
  labels: [u16],
  earlier_slots: [u32],
  earlier_items: [T],
  slots: [u32],
  items: [T],
) {
  require labels.size == source.size, 0 <= index < source.size, slots.size == earlier_slots.size
  require are_dealt_from(index + 1, source, labels, earlier_slots, earlier_items)
  require every bucket, slot in slots {
    slot == earlier_slots[bucket] - Int(bucket == labels[index])
  }

  require labels[index] < slots.size, slots[labels[index]] < earlier_items.size
  require identical(items, earlier_items.with_item_at(slots[labels[index]], source[index]))

  claim are_dealt_from(index, source, labels, slots, items)

  bucket = Int(labels[index])
  bucket_ranges(source, labels, slots.size)
  buckets_grow(source, labels, bucket, 0, index)
  buckets_grow(source, labels, bucket, index + 1, source.size)
}

// These are the batches of a whole list.
pub spec fn deal_all<T: Plain>(
  batches: [Batch<T>],
  items: [T],
  labels: [u16],
  bucket_count: Int,
) -> Bool {
  labels.size == items.size
    and batches.size == items.size.ceil_div(batch_size)
    and every number, batch in batches { batch.is_dealt_from(items, labels, number, bucket_count) }
}

pub spec fn Batch.is_dealt_from(
  self,
  items: [T],
  labels: [u16],
  number: Int,
  bucket_count: Int,
) -> Bool {
  @deals(part_for(items, number), part_for(labels, number), bucket_count)
}

pub spec fn part_for<T: Plain>(items: [T], number: Int) -> [T] {
  start = number * batch_size
  if 0 <= start <= items.size { items[start..min(start + batch_size, items.size)] } else { [] }
}

proof fn batches_make_a_bucket<T: Plain>(
  batches: [Batch<T>],
  items: [T],
  labels: [u16],
  bucket_count: Int,
  bucket: Int,
  end: Int,
) {
  require deal_all(batches, items, labels, bucket_count),
    0 <= bucket < bucket_count,
    0 <= end <= batches.size
  decreases end

  spec so_far = in_bucket(items, labels, bucket, min(end * batch_size, items.size))
  claim identical(gathered(batches, bucket, end), so_far), total_start(batches, 0, end) == 0
  claim total_start(batches, bucket + 1, end) == total_start(batches, bucket, end) + so_far.size

  if end == 0 { return }
  (start, stop) = ((end - 1) * batch_size, min(end * batch_size, items.size))
  batches_make_a_bucket(batches, items, labels, bucket_count, bucket, end - 1)
  buckets_grow(items, labels, bucket, start, stop)
  later_items_are_ignored(items[start..], labels[start..], bucket, stop - start, stop - start)
}

// Each bucket has a range of just its size, and together they fill the list.
pub spec fn are_bounds<T: Plain>(bounds: [Int], items: [T], labels: [u16]) -> Bool {
  bounds.size > 0
    and bounds[0] == 0
    and bounds[bounds.size - 1] == items.size
    and (every j in 0..bounds.size {
      0 <= bounds[j] <= items.size and every i in 0..j { bounds[i] <= bounds[j] }
    })
    and every bucket in 0..bounds.size - 1 {
      bounds[bucket + 1] == bounds[bucket] + in_bucket(items, labels, bucket, items.size).size
    }
}

pub proof fn batches_make_buckets<T: Plain>(
  batches: [Batch<T>],
  items: [T],
  labels: [u16],
  bounds: [Int],
) {
  spec count = bounds.size - 1

  require count >= 0,
    deal_all(batches, items, labels, count),
    every label in labels { label < count }
  require count > 0,
    every bucket, bound in bounds { bound == total_start(batches, bucket, batches.size) }

  claim are_bounds(bounds, items, labels)
  claim every bucket in 0..count {
    identical(gathered(batches, bucket, batches.size), in_bucket(items, labels, bucket, items.size))
  }

  prove every bucket in 0..count {
    identical(gathered(batches, bucket, batches.size), in_bucket(items, labels, bucket, items.size))
      and bounds[bucket + 1] == bounds[bucket] + in_bucket(items, labels, bucket, items.size).size
  } by {
    batches_make_a_bucket(batches, items, labels, count, bucket, batches.size)
  }

  bucket_ranges(items, labels, count + 1)
  prove every bucket in 0..count + 1 { bounds[bucket] == count_below(labels, bucket) }
  count_below_counts(labels, count)
}

// The range of a list that a bucket was given.
pub spec fn range_of<T: Plain>(items: [T], bounds: [Int], bucket: Int) -> [T] {
  if 0 <= bucket < bounds.size - 1 and 0 <= bounds[bucket] <= bounds[bucket + 1] <= items.size {
    items[bounds[bucket]..bounds[bucket + 1]]
  } else {
    []
  }
}

pub proof fn bucket_is_a_filter<T: Plain>(
  items: [T],
  labels: [u16],
  label_of: fn(T) -> u16,
  bucket: Int,
  end: Int,
) {
  require labels == items.map(label_of), 0 <= end <= items.size
  decreases end

  claim identical(
    in_bucket(items, labels, bucket, end),
    items[..end].filter(item => label_of(item) == bucket),
  )

  if end > 0 { bucket_is_a_filter(items, labels, label_of, bucket, end - 1) }
}

proof fn first_buckets_have_an_item<T: Plain>(
  items: [T],
  labels: [u16],
  label_of: fn(T) -> u16,
  bounds: [Int],
  dealt: [T],
  end: Int,
  item: T,
) {
  require labels == items.map(label_of),
    are_bounds(bounds, items, labels),
    dealt.size == items.size,
    0 <= end < bounds.size
  require every bucket in 0..end {
    is_permutation(range_of(dealt, bounds, bucket), in_bucket(items, labels, bucket, items.size))
  }

  decreases end

  claim dealt[..bounds[end]].count_of(item)
    == if label_of(item) < end { items.count_of(item) } else { 0 }

  if end == 0 { return }
  (last, own) = (range_of(dealt, bounds, end - 1), in_bucket(items, labels, end - 1, items.size))
  first_buckets_have_an_item(items, labels, label_of, bounds, dealt, end - 1, item)
  bucket_is_a_filter(items, labels, label_of, end - 1, items.size)
  permutation_count_of(last, own, item)
}

// If each bucket's range has its items, in any order, the list has all of them in order of bucket.
pub proof fn buckets_make_the_list<T: Plain>(
  items: [T],
  labels: [u16],
  label_of: fn(T) -> u16,
  bounds: [Int],
  dealt: [T],
) {
  spec count = bounds.size - 1

  require labels == items.map(label_of), are_bounds(bounds, items, labels), dealt.size == items.size
  require every label in labels { label < count }
  require every bucket in 0..count {
    is_permutation(range_of(dealt, bounds, bucket), in_bucket(items, labels, bucket, items.size))
  }

  claim is_permutation(dealt, items)
  claim every at, item in dealt {
    label_of(item) < count and bounds[label_of(item)] <= at < bounds[label_of(item) + 1]
  }

  prove every item in dealt + items { dealt.count_of(item) == items.count_of(item) } by {
    first_buckets_have_an_item(items, labels, label_of, bounds, dealt, count, item)
  }

  prove every at, item in dealt {
    label_of(item) < count and bounds[label_of(item)] <= at < bounds[label_of(item) + 1]
  } by {
    bucket = (bounds.find_where(bound => bound > at) else 0) - 1
    bucket_is_a_filter(items, labels, label_of, bucket, items.size)
    permutation_all(
      range_of(dealt, bounds, bucket),
      in_bucket(items, labels, bucket, items.size),
      other => label_of(other) == bucket,
    )
  }
}

// Items that are fetched by the indexes in their shuffled keys are the same items.
pub proof fn sorting_keys_permutes_items<T: Exact>(
  unsorted: [T],
  unsorted_keys: [u64],
  keys: [u64],
  index_in: fn(u64) -> Int,
  sorted: [T],
) {
  require unsorted_keys.size == unsorted.size,
    sorted.size == keys.size,
    is_permutation(keys, unsorted_keys)
  require every i, key in unsorted_keys { index_in(key) == i }
  require every i, key in keys {
    0 <= index_in(key) < unsorted.size and identical(unsorted[index_in(key)], sorted[i])
  }

  claim is_permutation(sorted, unsorted),
    every key in keys { unsorted_keys.get(index_in(key)) == key }

  if unsorted.size == 0 { return }
  prove identical(sorted, keys.map(key => unsorted.get(index_in(key)) else unsorted[0]))
  prove identical(unsorted, unsorted_keys.map(key => unsorted.get(index_in(key)) else unsorted[0]))
}
