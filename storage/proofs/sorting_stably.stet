// Each step of a sort treats equal strings alike, and keeps the order of the rows that it can't
// tell apart.
part of sorting

proof fn stable_sort_keeps_equals<S: Source>(
  source: S,
  unsorted: [S.Row],
  rows: [S.Row],
  before: fn(S.Row, S.Row) -> Bool,
) {
  require is_strict_weak_order(unsorted, before),
    rows.sorted(before),
    keeps_ties(rows, unsorted, before)
  require every a in unsorted {
    every b in unsorted {
      if source.string_of(a) == source.string_of(b) { not before(a, b) }
    }
  }

  claim keeps_equals(source, rows, unsorted)

  prove every string: List<u8> {
    identical(rows_with(source, rows, string), rows_with(source, unsorted, string))
  } by {
    stability.stable_sort_filters_alike(
      rows,
      unsorted,
      before,
      row => source.string_of(row) == string,
    )
  }
}

proof fn keeping_a_part_keeps_the_whole<S: Source>(
  source: S,
  before: [S.Row],
  after: [S.Row],
  start: Int,
  end: Int,
) {
  require is_shuffle_within(after, before, start, end)

  claim if keeps_equals(source, after[start..end], before[start..end]) {
    keeps_equals(source, after, before)
  }
}

proof fn windows_keep_equals<S: Source>(
  source: S,
  unsorted: [S.Row],
  sorted: [S.Row],
  views: [Window],
  agreed: Size,
  unsorted_items: [u64],
  items: [u64],
  index_mask: IndexMask,
) {
  spec (before, after) =
    (windows.indexes_in(unsorted_items, index_mask), windows.indexes_in(items, index_mask))

  require unsorted_items.size == unsorted.size,
    sorted.size == items.size,
    is_permutation(after, before)
  require unsorted.size <= index_mask, every i, item in unsorted_items { item == i }
  require every i, item in items { unsorted.get(Int(item & index_mask)) == sorted[i] }
  require views.size == unsorted.size, windows.keep_their_order(views, items, index_mask)
  require every i, window in views { is_window_of(window, source.string_of(unsorted[i]), agreed) }

  claim keeps_equals(source, sorted, unsorted)

  origins = after.map(index => Int(index))
  permutation_map(after, before, index => Int(index))
  prove before.map(index => Int(index)) == range_list(0, unsorted.size)
  prove every j, later in origins {
    0 <= later < unsorted.size and identical(sorted[j], unsorted[later])
  }

  prove every j, later in origins {
    every i in 0..j {
      if source.string_of(sorted[i]) == source.string_of(sorted[j]) { origins[i] <= later }
    }
  } by {
    if source.string_of(sorted[i]) == source.string_of(sorted[j]) {
      windows.a_string_has_one_window(
        source.string_of(sorted[i]),
        agreed,
        views[origins[i]],
        views[later],
      )
    }
  }

  prove every string: List<u8> {
    identical(rows_with(source, sorted, string), rows_with(source, unsorted, string))
  } by {
    stability.same_order_filters_alike(
      sorted,
      unsorted,
      origins,
      row => source.string_of(row) == string,
    )
  }
}

// All the rows with this string are in one bucket, before it's sorted and after.
proof fn one_bucket_has_a_string<S: Source>(
  source: S,
  unsorted: [S.Row],
  rows: [S.Row],
  dealt: [S.Row],
  start: Int,
  end: Int,
  is_in_bucket: fn(S.Row) -> Bool,
  string: [u8],
) {
  require 0 <= start <= end <= rows.size, identical(dealt, unsorted.filter(is_in_bucket))
  require every row in unsorted {
    if source.string_of(row) == string { is_in_bucket(row) }
  }

  require every at, row in rows {
    if source.string_of(row) == string { start <= at < end }
  }

  claim identical(rows_with(source, rows, string), rows_with(source, rows[start..end], string))
  claim identical(rows_with(source, unsorted, string), rows_with(source, dealt, string))

  filter_none(rows[..start], row => source.string_of(row) == string)
  filter_none(rows[end..], row => source.string_of(row) == string)
  stability.wider_filter_changes_nothing(
    unsorted,
    is_in_bucket,
    row => source.string_of(row) == string,
  )
}

proof fn equal_strings_have_one_key<S: Source>(source: S, a: S.Row, b: S.Row, agreed: Size) {
  require source.holds(a), source.holds(b)

  claim if source.string_of(a) == source.string_of(b) {
    key_of(source, a, agreed) == key_of(source, b, agreed)
  }
}

proof fn finished_buckets_keep_equals<S: Source>(
  source: S,
  splitters: Splitters,
  unsorted: [S.Row],
  rows: [S.Row],
  bounds: [Int],
  agreed: Size,
  max_sorted: Size,
) {
  spec labels = splitters.labels(source, unsorted, agreed)

  require source.holds_all(unsorted), rows.size == unsorted.size
  require bounds.size == bucket_count + 1, buckets.are_bounds(bounds, unsorted, labels)
  require every bucket in 0..bucket_count {
    is_finished(
      source,
      range_of(rows, bounds, bucket),
      in_bucket(unsorted, labels, bucket, unsorted.size),
      depth_of(bucket, agreed),
      max_sorted,
    )
  }

  claim keeps_equals(source, rows, unsorted)

  buckets.buckets_make_the_list(
    unsorted,
    labels,
    a => splitters.label(key_of(source, a, agreed)),
    bounds,
    rows,
  )
  prove every a in unsorted {
    every b in unsorted {
      if source.string_of(a) == source.string_of(b) {
        key_of(source, a, agreed) == key_of(source, b, agreed)
      }
    }
  } by {
    equal_strings_have_one_key(source, a, b, agreed)
  }

  prove every string: List<u8> {
    identical(rows_with(source, rows, string), rows_with(source, unsorted, string))
  } by {
    bucket = if unsorted.first_where(row => source.string_of(row) == string) is some(row) {
      Int(splitters.label(key_of(source, row, agreed)))
    } else {
      0
    }

    (part, dealt) =
      (range_of(rows, bounds, bucket), in_bucket(unsorted, labels, bucket, unsorted.size))
    buckets.bucket_is_a_filter(
      unsorted,
      labels,
      a => splitters.label(key_of(source, a, agreed)),
      bucket,
      unsorted.size,
    )
    one_bucket_has_a_string(
      source,
      unsorted,
      rows,
      dealt,
      bounds[bucket],
      bounds[bucket + 1],
      a => splitters.label(key_of(source, a, agreed)) == bucket,
      string,
    )
    unfold is_finished(source, part, dealt, depth_of(bucket, agreed), max_sorted)
    prove source.holds_all(dealt)
  }
}

proof fn comparing_keeps_equals<S: Source>(source: S, unsorted: [S.Row], rows: [S.Row]) {
  require source.holds_all(unsorted), is_permutation(rows, unsorted), are_in_order(source, rows)
  require keeps_ties(rows, unsorted, (a, b) => source.compare(a, b) == :less)

  claim keeps_equals(source, rows, unsorted)

  prove source.holds_all(rows)

  stable_sort_keeps_equals(source, unsorted, rows, (a, b) => is_before(source, a, b))
}
