// Deals a long list into buckets on all cores, as the first step of sorting it.
//
// A core may only write to its own part of a list, so each batch is first dealt by itself. A bucket
// is then gathered from the batches, and can be sorted while it's still in the cache.
part proofs/buckets

// A batch fits in a core's cache.
pub const batch_size = 1 << 15

pub fn batch_count(size: Size) -> Size { size.ceil_div(batch_size) }

pub inline fn batch_of<T>(items: [T], number: Size) -> [T] {
  require number < batch_count(items.size)

  items[number * batch_size..min((number + 1) * batch_size, items.size)]
}

// Items in order of bucket, with where each bucket starts, and where the last ends.
pub type Batch<T: Plain> { items: List<T>, starts: List<u32> }

pub spec fn Batch.piece(self, bucket: Int) -> [T] {
  if 0 <= bucket < @starts.size - 1 and @starts[bucket] <= @starts[bucket + 1] <= @items.size {
    @items[@starts[bucket]..@starts[bucket + 1]]
  } else {
    []
  }
}

pub inline fn Batch.items_in(self, bucket: Size) -> [T] {
  claim identical(result, @piece(bucket))

  @items[@starts[bucket]..@starts[bucket + 1]]
}

// Those of the first `end` items that are in a bucket, in order. `labels` has each item's bucket.
pub spec fn in_bucket<T: Plain>(items: [T], labels: [u16], bucket: Int, end: Int) -> [T] {
  decreases end

  if end <= 0 or end > min(items.size, labels.size) { return [] }
  earlier = in_bucket(items, labels, bucket, end - 1)
  if labels[end - 1] == bucket { earlier + [items[end - 1]] } else { earlier }
}

pub spec fn Batch.deals(self, source: [T], labels: [u16], bucket_count: Int) -> Bool {
  opaque

  @starts.size == bucket_count + 1 and @starts[0] == 0 and every bucket in 0..bucket_count {
    @starts[bucket] <= @starts[bucket + 1] <= @items.size
      and identical(@piece(bucket), in_bucket(source, labels, bucket, source.size))
  }
}

// A counting sort, which keeps the order of the items in each bucket.
pub fn Batch.deal(source: [T], labels: [u16], bucket_count: Size, blank: T) -> Batch<T> {
  require labels.size == source.size

  claim result.deals(source, labels, bucket_count)

  var slots = bucket_ends(labels, bucket_count), items = List.filled(source.size, blank)
  proof bucket_ranges(source, labels, bucket_count + 1)
  for index in reverse 0..source.size {
    spec (earlier_slots, earlier_items) = (slots, items)
    edit slot = slots[labels[index]]
    slot -= 1
    items[slot] = source[index]
    proof one_more_is_dealt(index, source, labels, earlier_slots, earlier_items, slots, items)
  }

  Batch { items, starts: slots }
}

fn bucket_ends(labels: [u16], bucket_count: Size) -> List<u32> {
  claim result.size == bucket_count + 1
  claim every bucket, end in result { end == count_below(labels, bucket + 1) }

  var ends = List.filled(bucket_count + 1, u32(0))
  for done, label in labels {
    invariant every bucket, count in ends { count == count_in(labels, bucket, done) }

    ends[label] += 1
  }

  for next in 1..bucket_count + 1 {
    invariant every bucket in 0..next { ends[bucket] == count_below(labels, bucket + 1) }
    invariant every bucket in next..ends.size {
      ends[bucket] == count_in(labels, bucket, labels.size)
    }

    ends[next] += ends[next - 1]
  }

  ends
}

pub spec fn gathered<T: Plain>(batches: [Batch<T>], bucket: Int, end: Int) -> [T] {
  decreases end

  if 0 < end <= batches.size {
    gathered(batches, bucket, end - 1) + batches[end - 1].piece(bucket)
  } else {
    []
  }
}

// Where each bucket starts in the whole list, and where the last ends.
pub fn bounds_of<T: Plain>(batches: [Batch<T>], bucket_count: Size) -> List<Int> {
  claim result.size == bucket_count + 1
  claim every bucket, bound in result { bound == total_start(batches, bucket, batches.size) }

  var bounds = List.filled(bucket_count + 1, 0)
  for batch in batches {
    for next, start in batch.starts[..bucket_count + 1] { bounds[next] += start }
  }

  bounds
}

// Copies a bucket's items to the start of `target`.
pub fn gather<T: Plain>(batches: [Batch<T>], bucket: Size, edit target: [T]) {
  spec all = gathered(batches, bucket, batches.size)

  claim all.size <= target.size and identical(target[..all.size], all)

  var filled: Size = 0
  for done, batch in batches {
    invariant filled <= target.size and identical(target[..filled], gathered(batches, bucket, done))

    if batches.get(done + 4) is some(later) { later.items.prefetch(later.starts[bucket]) }
    piece = batch.items[batch.starts[bucket]..batch.starts[bucket + 1]]
    target[filled..filled + piece.size].copy_from(piece)
    filled += piece.size
  }
}
