// Windows are copies of the next bytes of strings that tie, which sort without reading a block.
part proofs/windows

import sorted/numbers
import ./blocks { Blocks }
import ./entry { Entry, agree_for, padded_byte, padded_word, word_at }
import ./ties {
  Tie, are_in_turn, are_runs_of, are_sorted_but_for, is_shuffle_within, one_tie_is_broken,
  push_ties, rise, shuffling_a_part_shuffles_the_whole, smaller_ties_are_in_turn,
  smaller_ties_have_fewer_neighbors, tied_neighbors,
}

// A string's next bytes, padded with zeros, and then a byte for its length, to tell real zeros from
// padding. So two strings with the same window are either equal, or both go on past it.
pub type Window = [u64; 4]

pub const window_size = 31

// The 32 bytes from 32 - n on are a mask that keeps n bytes.
const byte_masks: List<u8> = List.filled_by(64, at => if at < 32 { u8(255) } else { 0 })

// A string can end before a window begins only by the padding in the few keys that it was dealt by.
const max_padding = 128

pub spec fn is_window_of(window: Window, string: [u8], offset: Int) -> Bool {
  opaque

  (every k in 0..3 { window[k] == padded_word(string, offset + 8 * k) })
    and window[3] / 256 == padded_word(string, offset + 24) / 256
    and window[3] % 256 == max_padding + min(string.size - offset, window_size + 1)
}

pub spec fn is_below(a: Window, b: Window) -> Bool {
  if a[0] != b[0] {
    a[0] < b[0]
  } else if a[1] != b[1] {
    a[1] < b[1]
  } else if a[2] != b[2] {
    a[2] < b[2]
  } else {
    a[3] < b[3]
  }
}

pub inline fn window_at(blocks: Blocks, entry: Entry, offset: Size) -> Window {
  spec string = blocks.string_of(entry)

  claim if blocks.holds(entry) { is_window_of(result, string, offset) }

  left = entry.size() - offset
  bytes = blocks.string_and_beyond(entry)
  var window = words_at(bytes, entry.size(), offset)
  window[3] = (window[3] & ~u64(255)) | u64(max_padding + min(left, window_size + 1))
  window
}

// Four words of a string that's the first `size` of these bytes.
inline fn words_at(bytes: [u8], size: Size, offset: Size) -> Window {
  require size <= bytes.size

  claim every k in 0..4 { result[k] == padded_word(bytes[..size], offset + 8 * k) }

  var words = [u64(0); 4]
  if offset + 32 <= bytes.size {
    next = bytes[offset..offset + 32]
    masks = byte_masks[32 - (size - offset).clamp(0, 32)..][..32]
    for k in 0..4 {
      words[k] = next.load_be64(8 * k) & masks.load_be64(8 * k)
      proof masking_pads_a_word(bytes[..size], offset, next, masks, 8 * k)
    }
  } else {
    for k in 0..4 { words[k] = word_at(bytes[..size], offset + 8 * k) }
  }

  words
}

// An item has an index in these low bits, and a key in the rest.
pub type IndexMask = u64 where it < 1 << 63 and (it & (it +% 1)) == 0

pub fn index_mask_for(count: Size) -> IndexMask {
  claim result >= count

  (u64(1) << u64(count).bit_width()) - 1
}

pub spec fn window_for(windows: [Window], item: u64, index_mask: u64) -> Window {
  windows.get(Int(item & index_mask)) else [u64(0); 4]
}

pub spec fn indexes_in(items: [u64], index_mask: u64) -> [u64] {
  items.map(item => item & index_mask)
}

pub spec fn windows_for(windows: [Window], items: [u64], index_mask: u64) -> [Window] {
  items.map(item => window_for(windows, item, index_mask))
}

// Items with equal windows are in order of index.
pub spec fn keep_their_order(windows: [Window], items: [u64], index_mask: u64) -> Bool {
  opaque

  every j, later in items {
    every i in 0..j {
      if window_for(windows, items[i], index_mask) == window_for(windows, later, index_mask) {
        (items[i] & index_mask) <= (later & index_mask)
      }
    }
  }
}

// Sorts items by the windows whose indexes are in their low bits. The high bits take a key, so that
// the items sort as plain numbers. Returns the runs of equal windows, in order.
pub inline fn sort(windows: [Window], edit items: [u64], index_mask: IndexMask) -> List<Tie> {
  require items.size >= 2

  claim is_permutation(indexes_in(items, index_mask), indexes_in(old items, index_mask))
  claim are_left_to_sort(windows_for(windows, items, index_mask), [], result)
  claim if keep_their_order(windows, old items, index_mask) {
    keep_their_order(windows, items, index_mask)
  }

  var pending: List<Tie> = [Tie { start: 0, end: items.size, agreed: 0 }], equal = List<Tie>()

  // The last invariant shows that the runs always run out before the passes do.
  for _passes_left in reverse 0..items.size {
    invariant are_left_to_sort(windows_for(windows, items, index_mask), pending, equal.reversed())
    invariant tied_neighbors(pending) <= _passes_left
    invariant if keep_their_order(windows, old items, index_mask) {
      keep_their_order(windows, items, index_mask)
    }

    if pending.is_empty() { break }
    spec (before, earlier, was_pending) = (items, equal.reversed(), pending)
    run = pending.remove(pending.size - 1)
    spec rest = pending
    if split_run(windows, edit items[run.start..run.end], index_mask, run.start, edit pending) {
      proof run_is_split(
        windows,
        before,
        items,
        index_mask,
        rest,
        run,
        pending[rest.size..],
        earlier,
      )
      proof split_run_keeps_the_order(windows, before, items, index_mask, rest, run, earlier)
    } else {
      equal.push(run)
      proof run_is_all_equal(windows, items, index_mask, rest, run, earlier)
    }
  }

  equal.reverse()
  equal
}

// Sorts a run by one key, and adds the smaller runs whose keys tie. Returns false if all of its
// windows are equal.
inline fn split_run(
  windows: [Window],
  edit run: [u64],
  index_mask: IndexMask,
  start: Size,
  edit pending: List<Tie>,
) -> Bool {
  require run.size >= 2

  claim (old pending).is_prefix_of(pending)
  claim if result {
    is_split(windows, run, old run, index_mask, start, pending[old pending.size..])
      and keep_their_order(windows, run, index_mask)
  } else {
    run == old run
      and pending == old pending
      and are_all_equal(windows_for(windows, run, index_mask))
  }

  if not write_keys(windows, edit run, index_mask) { return false }
  spec keyed = run
  if run.size == 2 {
    (run[0], run[1]) = (min(run[0], run[1]), max(run[0], run[1]))
    prove (run[0] | index_mask) < (run[1] | index_mask)
  } else {
    numbers.sort_u64s(edit run)
    proof sorted_items_have_rising_keys(run, index_mask)
    push_ties(run, item => item | index_mask, start, 0, edit pending)
  }

  proof sorted_keys_keep_the_order(windows, keyed, run, index_mask)
  proof sorted_keys_split_a_run(
    windows,
    old run,
    keyed,
    run,
    index_mask,
    start,
    pending[old pending.size..],
  )
  true
}

// Keys each item by its window, from the first bit where any two differ. Returns false if none do.
inline fn write_keys(windows: [Window], edit items: [u64], index_mask: IndexMask) -> Bool {
  require not items.is_empty()

  claim indexes_in(items, index_mask) == indexes_in(old items, index_mask)
  claim if result {
    are_keyed(windows, items, index_mask)
      and any item in items { (item | index_mask) != (items[0] | index_mask) }
  } else {
    items == old items and are_all_equal(windows_for(windows, items, index_mask))
  }

  differing = differing_bits(windows, items, index_mask)
  proof no_differences_mean_equal_words(windows_for(windows, items, index_mask))
  word = differing.find_where(bits => bits != 0) else return false
  shift = differing[word].leading_zeros()
  for index in 0..items.size {
    invariant every i, item in items {
      item
        == if i < index {
          keyed(
            window_for(windows, (old items)[i], index_mask),
            (old items)[i],
            index_mask,
            word,
            shift,
          )
        } else {
          (old items)[i]
        }
    }

    items[index] =
      keyed(windows[Int(items[index] & index_mask)], items[index], index_mask, word, shift)
  }

  proof keys_follow_windows(windows, old items, items, index_mask, differing, word, shift)
  true
}

// The bits in which any of the items' windows differs from the first's.
inline fn differing_bits(windows: [Window], items: [u64], index_mask: IndexMask) -> Window {
  require not items.is_empty()

  spec all = windows_for(windows, items, index_mask)

  claim every k in 0..4 { result[k] == differences(all, k, all.size) }

  first = windows[Int(items[0] & index_mask)]
  var differing = [u64(0); 4]
  for index in 1..items.size {
    window = windows[Int(items[index] & index_mask)]
    for k in 0..4 { differing[k] |= window[k] ^ first[k] }
  }

  differing
}

inline fn keyed(window: Window, item: u64, index_mask: u64, word: Int, shift: Int) -> u64 {
  require 0 <= word < 4, 0 <= shift < 64

  following = if word < 3 { window[word + 1] } else { 0 }
  with_key(item, bits_from(window[word], following, shift), index_mask)
}

inline fn bits_from(word: u64, following: u64, shift: Int) -> u64 {
  require 0 <= shift < 64

  (word <<% shift) | (following >> 1 >> (63 - shift))
}

inline fn with_key(item: u64, key: u64, index_mask: u64) -> u64 {
  (key & ~index_mask) | (item & index_mask)
}
