// Windows order their strings, and keys order their windows.
part of windows

proof fn masking_pads_a_word(string: [u8], offset: Size, next: [u8], masks: [u8], at: Int) {
  require next.size == 32, masks.size == 32, 0 <= at <= 24
  require every i in 0..32 {
    if offset + i < string.size {
      masks[i] == 255 and next[i] == string[offset + i]
    } else {
      masks[i] == 0
    }
  }

  claim (next.load_be64(at) & masks.load_be64(at)) == padded_word(string, offset + at) by {
    cases min(max(string.size - offset - at, 0), 8)
  }
}

pub proof fn windows_order_strings(x: [u8], y: [u8], offset: Size, a: Window, b: Window) {
  require agree_for(x, y, offset), is_window_of(a, x, offset), is_window_of(b, y, offset)

  claim if is_below(a, b) { x.less(y) }
  claim if a == b {
    agree_for(x, y, offset + window_size) and (x == y or x.size > offset + window_size)
  }

  entry.next_word_decides(x, y, offset)
  if a[0] != b[0] { return }
  entry.next_word_decides(x, y, offset + 8)
  if a[1] != b[1] { return }
  entry.next_word_decides(x, y, offset + 16)
  if a[2] != b[2] { return }
  entry.next_word_decides(x, y, offset + 24)
  if a[3] / 256 != b[3] / 256 { return }
  if x.size <= offset + window_size { entry.sizes_decide(x, y, offset + window_size) }
}

spec fn are_all_equal(windows: [Window]) -> Bool {
  every window in windows { window == windows[0] }
}

// The windows rise strictly, except within the runs that are pending, and those that are all equal.
pub spec fn are_left_to_sort(windows: [Window], pending: [Tie], equal: [Tie]) -> Bool {
  are_in_turn(pending + equal, 0, windows.size)
    and (every run in equal {
      every at in run.start..run.end { windows[at] == windows[run.start] }
    })
    and are_sorted_but_for(windows, (a, b) => not is_below(b, a), pending + equal, 0)
}

spec fn is_split(
  windows: [Window],
  run: [u64],
  before: [u64],
  index_mask: u64,
  start: Int,
  added: [Tie],
) -> Bool {
  opaque

  is_permutation(indexes_in(run, index_mask), indexes_in(before, index_mask))
    and are_in_turn(added, start, start + run.size)
    and tied_neighbors(added) < run.size - 1
    and are_sorted_but_for(
      windows_for(windows, run, index_mask),
      (a, b) => not is_below(b, a),
      added,
      start,
    )
}

spec fn are_keyed(windows: [Window], items: [u64], index_mask: u64) -> Bool {
  every a in items {
    every b in items { keys_agree(windows, a, b, index_mask) }
  }
}

spec fn keys_agree(windows: [Window], a: u64, b: u64, index_mask: u64) -> Bool {
  opaque

  if (a | index_mask) < (b | index_mask) {
    is_below(window_for(windows, a, index_mask), window_for(windows, b, index_mask))
  }
}

spec fn differences(windows: [Window], word: Int, end: Int) -> u64 {
  require 0 <= word < 4, end <= windows.size
  decreases end

  if end <= 1 {
    0
  } else {
    differences(windows, word, end - 1) | (windows[end - 1][word] ^ windows[0][word])
  }
}

// No window differs from the first in a higher bit than the differences have, and one does in that.
proof fn highest_difference(windows: [Window], word: Int, end: Int) {
  require 0 <= word < 4, 1 <= end <= windows.size
  decreases end

  spec shift = differences(windows, word, end).leading_zeros()
  claim every i in 0..end {
    (windows[i][word] ^ windows[0][word]).leading_zeros() >= shift
  }

  claim any i in 0..end {
    (windows[i][word] ^ windows[0][word]).leading_zeros() == shift
  }

  if end == 1 { return }

  highest_difference(windows, word, end - 1)
  (earlier, last) = (differences(windows, word, end - 1), windows[end - 1][word] ^ windows[0][word])
  prove (earlier | last).leading_zeros() == min(earlier.leading_zeros(), last.leading_zeros())
}

proof fn no_differences_mean_equal_words(windows: [Window]) {
  require windows.size > 0

  claim every k in 0..4 {
    every window in windows {
      if differences(windows, k, windows.size) == 0 { window[k] == windows[0][k] }
    }
  } by {
    highest_difference(windows, k, windows.size)
  }
}

spec fn begins_as(window: Window, first: Window, word: Int, shift: Int) -> Bool {
  0 <= word < 4
    and (every k in 0..word { window[k] == first[k] })
    and (window[word] ^ first[word]).leading_zeros() >= shift
}

proof fn shifted_words_keep_their_order(
  a: u64,
  a_next: u64,
  b: u64,
  b_next: u64,
  first: u64,
  shift: Int,
) {
  require 0 <= shift < 64,
    (a ^ first).leading_zeros() >= shift,
    (b ^ first).leading_zeros() >= shift

  spec (x, y) = (bits_from(a, a_next, shift), bits_from(b, b_next, shift))
  claim if x < y { a < b or (a == b and a_next < b_next) }
  claim if (a ^ b).leading_zeros() == shift { x >> 63 != y >> 63 }

  low = (u64(1) << shift) - 1
  prove (a ^ b).leading_zeros() >= shift
  prove if a > b { (a <<% shift) > (b <<% shift) }
  prove (x & ~low) == (a <<% shift)
  prove (y & ~low) == (b <<% shift)
  prove if x < y { (x & ~low) <= (y & ~low) }
  prove if a_next >= b_next { a_next >> 1 >> (63 - shift) >= b_next >> 1 >> (63 - shift) }

  prove x == (a <<% shift) + (a_next >> 1 >> (63 - shift))
  prove y == (b <<% shift) + (b_next >> 1 >> (63 - shift))
}

proof fn masked_keys_keep_their_order(
  a: u64,
  a_item: u64,
  b: u64,
  b_item: u64,
  index_mask: IndexMask,
) {
  spec (x, y) = (with_key(a_item, a, index_mask), with_key(b_item, b, index_mask))
  claim if (x | index_mask) < (y | index_mask) { a < b } by bits
  claim if a >> 63 != b >> 63 { (x | index_mask) != (y | index_mask) } by bits
}

proof fn two_keys_follow_their_windows(
  a: Window,
  a_item: u64,
  b: Window,
  b_item: u64,
  first: Window,
  index_mask: IndexMask,
  word: Int,
  shift: Int,
) {
  require begins_as(a, first, word, shift), begins_as(b, first, word, shift), 0 <= shift < 64

  spec (x, y) =
    (keyed(a, a_item, index_mask, word, shift), keyed(b, b_item, index_mask, word, shift))
  claim (x & index_mask) == (a_item & index_mask), (y & index_mask) == (b_item & index_mask)
  claim if (x | index_mask) < (y | index_mask) { is_below(a, b) }
  claim if (a[word] ^ b[word]).leading_zeros() == shift { (x | index_mask) != (y | index_mask) }

  (a_next, b_next) =
    (if word < 3 { a[word + 1] } else { 0 }, if word < 3 { b[word + 1] } else { 0 })
  shifted_words_keep_their_order(a[word], a_next, b[word], b_next, first[word], shift)
  masked_keys_keep_their_order(
    bits_from(a[word], a_next, shift),
    a_item,
    bits_from(b[word], b_next, shift),
    b_item,
    index_mask,
  )
}

proof fn keys_follow_windows(
  windows: [Window],
  before: [u64],
  items: [u64],
  index_mask: IndexMask,
  differing: Window,
  word: Int,
  shift: Int,
) {
  spec all = windows_for(windows, before, index_mask)

  require before.size > 0,
    items.size == before.size,
    0 <= word < 4,
    0 <= shift < 64,
    shift == differing[word].leading_zeros()
  require every k in 0..4 {
    differing[k] == differences(all, k, all.size) and (k >= word or differing[k] == 0)
  }

  require every i, item in items { item == keyed(all[i], before[i], index_mask, word, shift) }

  claim indexes_in(items, index_mask) == indexes_in(before, index_mask),
    are_keyed(windows, items, index_mask)
  claim any item in items { (item | index_mask) != (items[0] | index_mask) }

  prove every k in 0..word {
    every window in all { window[k] == all[0][k] }
  } by {
    highest_difference(all, k, all.size)
  }

  highest_difference(all, word, all.size)
  prove every i, item in items { (item & index_mask) == (before[i] & index_mask) }
  prove every i, a in items {
    every j, b in items { keys_agree(windows, a, b, index_mask) }
  } by {
    two_keys_follow_their_windows(
      all[i],
      before[i],
      all[j],
      before[j],
      all[0],
      index_mask,
      word,
      shift,
    )
  }

  odd = all.find_where(window => (window[word] ^ all[0][word]).leading_zeros() == shift) else 0
  two_keys_follow_their_windows(
    all[odd],
    before[odd],
    all[0],
    before[0],
    all[0],
    index_mask,
    word,
    shift,
  )
}

proof fn sorted_items_have_rising_keys(items: [u64], index_mask: IndexMask) {
  require every i in 1..items.size { items[i - 1] <= items[i] }

  spec keys = items.map(item => item | index_mask)
  claim rise(keys)
}

proof fn sorted_keys_split_a_run(
  windows: [Window],
  before: [u64],
  unsorted: [u64],
  run: [u64],
  index_mask: u64,
  start: Int,
  added: [Tie],
) {
  spec keys = run.map(item => item | index_mask)

  require run.size >= 2,
    is_permutation(run, unsorted),
    indexes_in(unsorted, index_mask) == indexes_in(before, index_mask)
  require are_keyed(windows, unsorted, index_mask), are_runs_of(added, keys, start, 0)
  require any item in unsorted { (item | index_mask) != (unsorted[0] | index_mask) }

  claim is_split(windows, run, before, index_mask, start, added)

  smaller_ties_have_fewer_neighbors(added, start, start + run.size)
  sorted = windows_for(windows, run, index_mask)
  prove every j, later in sorted {
    every i in 0..j {
      if keys[i] < keys[j] { is_below(sorted[i], later) }
    }
  }
}

proof fn same_indexes_have_same_windows(
  windows: [Window],
  a: [u64],
  b: [u64],
  index_mask: IndexMask,
) {
  require is_permutation(indexes_in(a, index_mask), indexes_in(b, index_mask))

  claim is_permutation(windows_for(windows, a, index_mask), windows_for(windows, b, index_mask))

  permutation_map(
    indexes_in(a, index_mask),
    indexes_in(b, index_mask),
    index => window_for(windows, index, index_mask),
  )
  prove windows_for(windows, a, index_mask)
    == windows_for(windows, indexes_in(a, index_mask), index_mask)
  prove windows_for(windows, b, index_mask)
    == windows_for(windows, indexes_in(b, index_mask), index_mask)
}

proof fn run_is_split(
  windows: [Window],
  before: [u64],
  items: [u64],
  index_mask: IndexMask,
  rest: [Tie],
  run: Tie,
  added: [Tie],
  equal: [Tie],
) {
  spec (earlier, now) =
    (windows_for(windows, before, index_mask), windows_for(windows, items, index_mask))
  spec (start, end) = (run.start, run.end)

  require are_left_to_sort(earlier, rest + [run], equal),
    items.size == before.size,
    start <= end <= items.size
  require every at, item in items { start <= at < end or item == before[at] }
  require is_split(windows, items[start..end], before[start..end], index_mask, start, added)

  claim are_left_to_sort(now, rest + added, equal),
    tied_neighbors(rest + added) < tied_neighbors(rest + [run])
  claim is_permutation(indexes_in(items, index_mask), indexes_in(before, index_mask))

  prove indexes_in(items, index_mask)[start..end] == indexes_in(items[start..end], index_mask)
  prove indexes_in(before, index_mask)[start..end] == indexes_in(before[start..end], index_mask)
  shuffling_a_part_shuffles_the_whole(
    indexes_in(items, index_mask),
    indexes_in(before, index_mask),
    start,
    end,
  )

  same_indexes_have_same_windows(windows, items[start..end], before[start..end], index_mask)
  prove now[start..end] == windows_for(windows, items[start..end], index_mask)
  prove earlier[start..end] == windows_for(windows, before[start..end], index_mask)
  one_tie_is_broken(earlier, now, (a, b) => not is_below(b, a), rest, run, equal, added)
}

proof fn run_is_all_equal(
  windows: [Window],
  items: [u64],
  index_mask: IndexMask,
  rest: [Tie],
  run: Tie,
  equal: [Tie],
) {
  spec all = windows_for(windows, items, index_mask)

  require are_left_to_sort(all, rest + [run], equal), run.start <= run.end <= items.size
  require are_all_equal(windows_for(windows, items[run.start..run.end], index_mask))

  claim are_left_to_sort(all, rest, [run] + equal)
}

proof fn sorted_keys_keep_the_order(
  windows: [Window],
  unsorted: [u64],
  run: [u64],
  index_mask: IndexMask,
) {
  require is_permutation(run, unsorted), are_keyed(windows, unsorted, index_mask)
  require every j, later in run {
    every i in 0..j { run[i] <= later }
  }

  claim keep_their_order(windows, run, index_mask)
}

// No window in a run equals one outside it.
proof fn split_run_keeps_the_order(
  windows: [Window],
  before: [u64],
  items: [u64],
  index_mask: IndexMask,
  rest: [Tie],
  run: Tie,
  equal: [Tie],
) {
  spec (earlier, now) =
    (windows_for(windows, before, index_mask), windows_for(windows, items, index_mask))
  spec (start, end) = (run.start, run.end)

  require are_left_to_sort(earlier, rest + [run], equal),
    items.size == before.size,
    start <= end <= items.size
  require every at, item in items { start <= at < end or item == before[at] }
  require is_permutation(
    indexes_in(items[start..end], index_mask),
    indexes_in(before[start..end], index_mask),
  )
  require keep_their_order(windows, items[start..end], index_mask)

  claim if keep_their_order(windows, before, index_mask) {
    keep_their_order(windows, items, index_mask)
  }

  same_indexes_have_same_windows(windows, items[start..end], before[start..end], index_mask)
  prove now[start..end] == windows_for(windows, items[start..end], index_mask)
  prove every inside in start..end {
    every at in 0..items.size { start <= at < end or earlier[at] != earlier[inside] }
  }

  prove every inside in start..end {
    every at in 0..items.size { start <= at < end or now[at] != now[inside] }
  }
}

pub proof fn a_string_has_one_window(string: [u8], offset: Int, a: Window, b: Window) {
  require is_window_of(a, string, offset), is_window_of(b, string, offset)

  claim a == b
}
