// Sorting references, by keys or in buckets, brings each block's together in order of offset.
part of references

spec fn is_batch_of(positions: [Int], mask: [Bool], batch: Int) -> Bool {
  positions_before(mask, (batch + 1) * batch_size)
    == positions_before(mask, batch * batch_size) + positions
}

proof fn batches_join_up(mask: [Bool], batches: [List<Int>], end: Int) {
  require 0 <= end <= batches.size,
    every number, batch in batches { is_batch_of(batch, mask, number) }
  decreases end

  claim batches[..end].flat_map(batch => batch) == positions_before(mask, end * batch_size)

  if end > 0 { batches_join_up(mask, batches, end - 1) }
}

spec fn place_in_order(span: Span, by_bucket: Bool) -> Int {
  bucket = if by_bucket { Int(span.block % bucket_count) } else { 0 }
  (bucket * (1 << 32) + span.block) * (1 << 32) + span.offset
}

spec fn are_in_order(references: [Reference], by_bucket: Bool) -> Bool {
  every j, later in references {
    every i in 0..j {
      place_in_order(references[i].span, by_bucket) <= place_in_order(later.span, by_bucket)
    }
  }
}

spec fn is_sorting_of(sorted: [Reference], unsorted: [Reference]) -> Bool {
  opaque

  is_permutation(sorted, unsorted) and are_in_order(sorted, false)
}

spec fn are_together(sorted: [Reference]) -> Bool {
  opaque

  every k, later in sorted {
    every i in 0..k {
      if sorted[i].span.block == later.span.block {
        sorted[i].span.offset <= later.span.offset
          and every j in i..k { sorted[j].span.block == later.span.block }
      }
    }
  }
}

spec fn is_whole_run(sorted: [Reference], start: Int, end: Int) -> Bool {
  0 <= start < end <= sorted.size and every at, reference in sorted {
    (reference.span.block == sorted[start].span.block) == (start <= at < end)
  }
}

proof fn ordered_blocks_are_together(sorted: [Reference], by_bucket: Bool) {
  require are_in_order(sorted, by_bucket)

  claim are_together(sorted)
}

proof fn run_is_a_bundle(sorted: [Reference], spans: [Span], start: Int, end: Int) {
  require spans.size <= 1 << 48,
    is_permutation(sorted, references_to(spans)),
    are_together(sorted),
    is_whole_run(sorted, start, end)

  claim is_bundle_of(sorted[start..end], spans)

  block = sorted[start].span.block
  prove sorted[..start].filter(other => other.span.block == block) == []
  prove sorted[end..].filter(other => other.span.block == block) == []
  prove sorted[start..end].filter(other => other.span.block == block) == sorted[start..end]
  prove sorted.filter(other => other.span.block == block) == sorted[start..end]
}

proof fn runs_are_bundles(bundles: Bundles, spans: [Span]) {
  spec (sorted, bounds) = (bundles.references, bundles.bounds)

  require spans.size <= 1 << 48, is_permutation(sorted, references_to(spans)), are_together(sorted)
  require every k in 1..bounds.size { is_whole_run(sorted, bounds[k - 1], bounds[k]) }

  claim bundles.are_of(spans)

  prove every k in 0..bundles.count() { is_bundle_of(bundles.at(k), spans) } by {
    run_is_a_bundle(sorted, spans, bounds[k], bounds[k + 1])
  }
}

// A bundle names each of its spans once, by its true index.
pub proof fn bundle_has_true_indexes(bundle: [Reference], spans: [Span]) {
  require is_bundle_of(bundle, spans)

  claim every member in bundle { spans.get(member.index) == member.span }
  claim every j, later in bundle {
    every i in 0..j { bundle[i].index != later.index }
  }
}

proof fn sorted_buckets_are_in_order(unsorted: [Reference], bounds: [Int], sorted: [Reference]) {
  spec labels = unsorted.map(reference => bucket_of(reference))

  require buckets.are_bounds(bounds, unsorted, labels),
    bounds.size == bucket_count + 1,
    sorted.size == unsorted.size
  require every bucket in 0..bucket_count {
    is_sorting_of(
      range_of(sorted, bounds, bucket),
      in_bucket(unsorted, labels, bucket, unsorted.size),
    )
  }

  claim is_permutation(sorted, unsorted), are_in_order(sorted, true)

  prove every bucket in 0..bucket_count {
    is_permutation(
      range_of(sorted, bounds, bucket),
      in_bucket(unsorted, labels, bucket, unsorted.size),
    ) and are_in_order(range_of(sorted, bounds, bucket), false)
  }

  buckets.buckets_make_the_list(unsorted, labels, reference => bucket_of(reference), bounds, sorted)
  prove every j, later in sorted {
    every i in 0..j {
      place_in_order(sorted[i].span, true) <= place_in_order(later.span, true)
    }
  } by {
    bucket = Int(bucket_of(later))
    if bucket_of(sorted[i]) == bucket {
      own = range_of(sorted, bounds, bucket)
      prove own[i - bounds[bucket]] == sorted[i] and own[j - bounds[bucket]] == later
    }
  }
}

spec fn KeyLayout.fits(self, span: Span, index: u64) -> Bool {
  opaque

  @offset_bits + @index_bits < 64
    and index >> @index_bits == 0
    and u64(span.offset) >> @offset_bits == 0
    and u64(span.block) >> (63 - @offset_bits - @index_bits) == 0
}

proof fn high_bits_decide(a: u64, b: u64, a_low: u64, b_low: u64, shift: BitCount, room: Int) {
  require 0 <= room,
    room + shift < 64,
    a >> room == 0,
    b >> room == 0,
    a_low >> shift == 0,
    b_low >> shift == 0

  spec (x, y) = ((a <<% shift) | a_low, (b <<% shift) | b_low)
  claim x >> (room + shift) == 0, y >> (room + shift) == 0, (x & ((u64(1) << shift) - 1)) == a_low
  claim if x <= y { a < b or (a == b and a_low <= b_low) }
}

proof fn keys_order_spans(layout: KeyLayout, a: Span, a_index: u64, b: Span, b_index: u64) {
  require layout.fits(a, a_index), layout.fits(b, b_index)

  claim layout.index_in(layout.key(a, a_index)) == a_index
  claim if layout.key(a, a_index) <= layout.key(b, b_index) {
    place_in_order(a, false) <= place_in_order(b, false)
  }

  (shift, room) = (layout.offset_bits, 63 - layout.offset_bits - layout.index_bits)
  high_bits_decide(u64(a.block), u64(b.block), u64(a.offset), u64(b.offset), shift, room)
  high_bits_decide(
    (u64(a.block) <<% shift) | u64(a.offset),
    (u64(b.block) <<% shift) | u64(b.offset),
    a_index,
    b_index,
    layout.index_bits,
    room + shift,
  )
}

proof fn sorted_keys_sort_references(
  layout: KeyLayout,
  unsorted: [Reference],
  unsorted_keys: [u64],
  keys: [u64],
  sorted: [Reference],
) {
  require unsorted.size <= 1 << 48,
    unsorted_keys.size == unsorted.size,
    keys.size == unsorted.size,
    sorted.size == unsorted.size
  require every i, reference in unsorted {
    layout.fits(reference.span, u64(i)) and unsorted_keys[i] == layout.key(reference.span, u64(i))
  }

  require is_permutation(keys, unsorted_keys), every i in 1..keys.size { keys[i - 1] <= keys[i] }
  require every i, key in keys { unsorted.get(layout.index_in(key)) == sorted[i] }

  claim is_permutation(sorted, unsorted), are_in_order(sorted, false)

  prove every i, key in unsorted_keys { layout.index_in(key) == i } by {
    keys_order_spans(layout, unsorted[i].span, u64(i), unsorted[i].span, u64(i))
  }

  buckets.sorting_keys_permutes_items(
    unsorted,
    unsorted_keys,
    keys,
    key => layout.index_in(key),
    sorted,
  )
  prove every j in 0..keys.size {
    every i in 0..j { keys[i] <= keys[j] }
  }

  prove every j, later in sorted {
    every i in 0..j {
      place_in_order(sorted[i].span, false) <= place_in_order(later.span, false)
    }
  } by {
    keys_order_spans(
      layout,
      sorted[i].span,
      u64(layout.index_in(keys[i])),
      later.span,
      u64(layout.index_in(keys[j])),
    )
  }
}
