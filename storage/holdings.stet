// The spans that a vector holds, and the counts that follow from them. Only proofs use these. They
// count from scratch, a byte at a time, what the blocks keep up to date.
import ./entry { Entry, Span }
import ./selection { picked }

pub spec data Held { spans: List<Span> }

pub spec fn Held.by_entries(entries: [Entry]) -> Held {
  Held { spans: entries.map(entry => entry.place()) }
}

pub spec fn Held.plus(self, span: Span) -> Held { Held { spans: @spans + [span] } }

pub spec fn Held.joined(self, other: Held) -> Held { Held { spans: @spans + other.spans } }

pub spec fn Held.up_to(self, count: Int) -> Held {
  Held { spans: @spans[..max(min(count, @spans.size), 0)] }
}

pub spec fn Held.past(self, count: Int) -> Held {
  Held { spans: @spans[max(min(count, @spans.size), 0)..] }
}

// How many of the spans have this byte of this block.
pub spec fn Held.count_at(self, block: Int, at: Int) -> Int {
  opaque

  claim result >= 0

  @spans.count(span => span.covers(block, at))
}

// How many of a block's bytes in start..end are in some span.
pub spec fn Held.live_in(self, block: Int, start: Int, end: Int) -> Int {
  claim 0 <= result <= max(end - start, 0)

  range_list(start, end).count(at => @count_at(block, at) > 0)
}

// The total size of the spans in a block.
pub spec fn Held.size_in(self, block: Int) -> Int {
  claim result >= 0

  @spans.sum(span => if span.block == block { Int(span.size) } else { 0 })
}

pub spec fn Held.fits(self, block: Int, size: Int) -> Bool {
  every at: Int {
    if @count_at(block, at) > 0 { 0 <= at < size }
  }
}

pub spec fn Held.is_disjoint_in(self, block: Int) -> Bool {
  every at: Int { @count_at(block, at) <= 1 }
}

pub spec fn Held.is_sum_of(self, a: Held, b: Held) -> Bool {
  every block: Int {
    every at: Int {
      @count_at(block, at) == a.count_at(block, at) + b.count_at(block, at)
    }
  }
}

pub spec fn Held.keeps_alive(self, span: Span) -> Bool {
  every at in Int(span.offset)..span.end() { @count_at(span.block, at) > 0 }
}

pub spec fn Held.counts_as(self, other: Held) -> Bool {
  every block: Int {
    every at: Int { @count_at(block, at) == other.count_at(block, at) }
  }
}

pub proof fn plus_counts(held: Held, span: Span) {
  claim every block: Int {
    every at: Int {
      held.plus(span).count_at(block, at) == held.count_at(block, at) + Int(span.covers(block, at))
    }
  }
}

pub proof fn same_bytes_live(a: Held, b: Held, block: Int, start: Int, end: Int) {
  require every at in start..end { (a.count_at(block, at) > 0) == (b.count_at(block, at) > 0) }

  claim a.live_in(block, start, end) == b.live_in(block, start, end)
}

pub proof fn none_live(held: Held, block: Int, start: Int, end: Int) {
  claim (held.live_in(block, start, end) == 0)
    == every at in start..end { held.count_at(block, at) == 0 }
}

pub proof fn all_live(held: Held, block: Int, start: Int, end: Int) {
  require start <= end, every at in start..end { held.count_at(block, at) > 0 }

  claim held.live_in(block, start, end) == end - start
}

pub proof fn live_splits(held: Held, block: Int, start: Int, middle: Int, end: Int) {
  require start <= middle <= end

  claim held.live_in(block, start, end)
    == held.live_in(block, start, middle) + held.live_in(block, middle, end)
}

pub proof fn entries_stay_alive(entries: [Entry]) {
  claim every entry in entries { Held.by_entries(entries).keeps_alive(entry.place()) }
}

pub proof fn joined_counts(a: Held, b: Held) { claim a.joined(b).is_sum_of(a, b) }

spec fn Held.total_count(self, block: Int, size: Int) -> Int {
  range_list(0, size).sum(at => @count_at(block, at))
}

proof fn plus_adds_to_total(held: Held, span: Span, block: Int, size: Int) {
  require size >= 0
  decreases size

  claim held.plus(span).total_count(block, size)
    == held.total_count(block, size)
      + if span.block == block { max(min(span.end(), size) - span.offset, 0) } else { 0 }

  if size > 0 {
    plus_adds_to_total(held, span, block, size - 1)
    unfold held.plus(span).count_at(block, size - 1)
  }
}

// Adding up by span or by byte comes to the same.
proof fn sizes_are_total_count(held: Held, block: u32, size: Size) {
  require held.fits(block, size)
  decreases held.spans.size

  claim held.size_in(block) == held.total_count(block, size)

  if held.spans.last() is some(last) {
    rest = held.up_to(held.spans.size - 1)
    sizes_are_total_count(rest, block, size)
    plus_adds_to_total(rest, last, block, size)
    prove if last.block == block and last.size > 0 { held.count_at(block, last.end() - 1) > 0 }
  }
}

proof fn total_count_bounds_live(held: Held, block: Int, size: Int) {
  decreases size

  claim held.total_count(block, size) >= held.live_in(block, 0, size)
  claim (held.total_count(block, size) == held.live_in(block, 0, size))
    == every at in 0..size { held.count_at(block, at) <= 1 }

  if size > 0 { total_count_bounds_live(held, block, size - 1) }
}

// A block's spans add up to its live bytes just when none of them overlap.
pub proof fn sizes_show_overlap(held: Held, block: u32, size: Size) {
  require held.fits(block, size)

  claim held.size_in(block) >= held.live_in(block, 0, size)
  claim (held.size_in(block) == held.live_in(block, 0, size)) == held.is_disjoint_in(block)
  claim if held.size_in(block) == 0 { held.fits(block, 0) }

  sizes_are_total_count(held, block, size)
  total_count_bounds_live(held, block, size)
}

pub spec fn Held.picked_from(entries: [Entry], mask: [Bool]) -> Held {
  Held.by_entries(picked(entries, mask))
}

spec fn picked_count(entries: [Entry], mask: [Bool], end: Int, block: Int, at: Int) -> Int {
  require end <= entries.size, end <= mask.size

  range_list(0, end)
    .count(position => mask[position] and entries[position].place().covers(block, at))
}

proof fn positions_count_by_mask(entries: [Entry], mask: [Bool], end: Int, block: Int, at: Int) {
  require end <= entries.size, end <= mask.size
  decreases end

  claim selection.positions_before(mask, end)
      .count(position => entries[position].place().covers(block, at))
    == picked_count(entries, mask, end, block, at)

  if end > 0 { positions_count_by_mask(entries, mask, end - 1, block, at) }
}

proof fn picked_count_by_mask(entries: [Entry], mask: [Bool], block: Int, at: Int) {
  require mask.size == entries.size

  claim Held.picked_from(entries, mask).count_at(block, at)
    == picked_count(entries, mask, entries.size, block, at)

  positions_count_by_mask(entries, mask, entries.size, block, at)
}

proof fn masks_split_a_count(
  entries: [Entry],
  kept: [Bool],
  dropped: [Bool],
  end: Int,
  block: Int,
  at: Int,
) {
  require kept.size == entries.size, dropped.size == entries.size, 0 <= end <= entries.size
  require every position in 0..entries.size { kept[position] != dropped[position] }
  decreases end

  claim entries[..end].count(entry => entry.place().covers(block, at))
    == picked_count(entries, kept, end, block, at) + picked_count(entries, dropped, end, block, at)

  if end > 0 {
    masks_split_a_count(entries, kept, dropped, end - 1, block, at)
  }
}

pub proof fn masks_split_counts(entries: [Entry], kept: [Bool], dropped: [Bool]) {
  require kept.size == entries.size, dropped.size == entries.size
  require every position in 0..entries.size { kept[position] != dropped[position] }

  spec (a, b) = (Held.picked_from(entries, kept), Held.picked_from(entries, dropped))
  claim Held.by_entries(entries).is_sum_of(a, b)

  prove every block: Int {
    every at: Int {
      Held.by_entries(entries).count_at(block, at) == a.count_at(block, at) + b.count_at(block, at)
    }
  } by {
    masks_split_a_count(entries, kept, dropped, entries.size, block, at)
    picked_count_by_mask(entries, kept, block, at)
  }
}

// A block's counts don't depend on which entries of other blocks are picked.
pub proof fn masks_agree_on_a_block(entries: [Entry], a: [Bool], b: [Bool], block: u32) {
  require a.size == entries.size, b.size == entries.size
  require every position, entry in entries {
    if not entry.is_inline() and entry.place().block == block { a[position] == b[position] }
  }

  claim every at: Int {
    Held.picked_from(entries, a).count_at(block, at)
      == Held.picked_from(entries, b).count_at(block, at)
  } by {
    picked_count_by_mask(entries, a, block, at)
    picked_count_by_mask(entries, b, block, at)
  }
}

pub proof fn next_can_go_last(held: Held, gone: Held, done: Int) {
  require 0 <= done < gone.spans.size

  claim held.joined(gone.past(done))
    .counts_as(held.joined(gone.past(done + 1)).plus(gone.spans[done]))
}

pub proof fn disjoint_live_adds_up(all: Held, a: Held, b: Held, block: u32, size: Size) {
  require all.is_sum_of(a, b), all.is_disjoint_in(block)
  decreases size

  claim all.live_in(block, 0, size) == a.live_in(block, 0, size) + b.live_in(block, 0, size)

  if size > 0 { disjoint_live_adds_up(all, a, b, block, size - 1) }
}

pub proof fn picking_a_whole_block(entries: [Entry], mask: [Bool], block: u32) {
  require mask.size == entries.size
  require every position, entry in entries {
    if not entry.is_inline() and entry.place().block == block { mask[position] }
  }

  claim every at: Int {
    Held.picked_from(entries, mask).count_at(block, at)
      == Held.by_entries(entries).count_at(block, at)
  }

  others = mask.map(is_picked => not is_picked)
  masks_split_counts(entries, mask, others)
}

pub proof fn entries_split(entries: [Entry], at: Int) {
  require 0 <= at <= entries.size

  spec (front, back) = (Held.by_entries(entries[..at]), Held.by_entries(entries[at..]))
  claim Held.by_entries(entries).is_sum_of(front, back)
}

pub proof fn parts_add_no_live_bytes(held: Held, parts: Held) {
  require every span in parts.spans { held.keeps_alive(span) }

  claim every block: Int {
    every at: Int {
      if parts.count_at(block, at) > 0 { held.count_at(block, at) > 0 }
    }
  }
}

pub proof fn entry_can_go_last(entries: [Entry], position: Int) {
  require 0 <= position < entries.size

  claim Held.by_entries(entries)
    .counts_as(Held.by_entries(entries.without(position)).plus(entries[position].place()))
}

pub proof fn order_is_ignored(a: [Entry], b: [Entry]) {
  require is_permutation(a, b)

  claim Held.by_entries(a).counts_as(Held.by_entries(b))
}

pub spec fn are_used_and_repeated(
  used: [Bool],
  repeated: [Bool],
  positions: [Int],
  size: Int,
) -> Bool {
  used.size == size
    and repeated.size == size
    and (every position in positions { 0 <= position < size })
    and every at in 0..size {
      used[at] == (positions.count_of(at) > 0) and repeated[at] == (positions.count_of(at) > 1)
    }
}

// How many of the positions below `end` are those of entries that have this byte.
spec fn selected_count(entries: [Entry], positions: [Int], end: Int, block: Int, at: Int) -> Int {
  require end <= entries.size

  positions.count(position => 0 <= position < end and entries[position].place().covers(block, at))
}

proof fn selected_count_steps(entries: [Entry], positions: [Int], last: Int, block: Int, at: Int) {
  require 0 <= last < entries.size

  claim selected_count(entries, positions, last + 1, block, at)
    == selected_count(entries, positions, last, block, at)
      + if entries[last].place().covers(block, at) { positions.count_of(last) } else { 0 }
}

proof fn repeats_count_a_byte(
  entries: [Entry],
  positions: [Int],
  used: [Bool],
  repeated: [Bool],
  end: Int,
  block: Int,
  at: Int,
) {
  require are_used_and_repeated(used, repeated, positions, entries.size), 0 <= end <= entries.size
  decreases end

  spec once = picked_count(entries, used, end, block, at)
  spec twice = picked_count(entries, repeated, end, block, at)
  spec all = selected_count(entries, positions, end, block, at)
  claim twice <= once <= all, twice > 0 or all == once

  if end == 0 { return }
  repeats_count_a_byte(entries, positions, used, repeated, end - 1, block, at)
  selected_count_steps(entries, positions, end - 1, block, at)
}

pub proof fn repeats_only_add_copies(
  entries: [Entry],
  positions: [Int],
  used: [Bool],
  repeated: [Bool],
) {
  require are_used_and_repeated(used, repeated, positions, entries.size)

  spec (once, twice) = (Held.picked_from(entries, used), Held.picked_from(entries, repeated))
  spec all = Held.by_entries(positions.map(position => entries[position]))
  claim every block: Int {
    every at: Int {
      twice.count_at(block, at) <= once.count_at(block, at) <= all.count_at(block, at)
        and (twice.count_at(block, at) > 0 or all.count_at(block, at) == once.count_at(block, at))
    }
  } by {
    unfold all.count_at(block, at)
    prove all.count_at(block, at) == selected_count(entries, positions, entries.size, block, at)
    repeats_count_a_byte(entries, positions, used, repeated, entries.size, block, at)
    picked_count_by_mask(entries, used, block, at)
    picked_count_by_mask(entries, repeated, block, at)
  }
}

// Each position that's used has one use fewer among the later ones.
pub spec fn are_later_uses(later: [Int], positions: [Int], used: [Bool]) -> Bool {
  every at, is_used in used { positions.count_of(at) == Int(is_used) + later.count_of(at) }
}

proof fn later_uses_count_a_byte(
  entries: [Entry],
  positions: [Int],
  used: [Bool],
  repeated: [Bool],
  later: [Int],
  end: Int,
  block: Int,
  at: Int,
) {
  require are_used_and_repeated(used, repeated, positions, entries.size), 0 <= end <= entries.size
  require are_later_uses(later, positions, used)
  decreases end

  claim selected_count(entries, positions, end, block, at)
    == picked_count(entries, used, end, block, at) + selected_count(entries, later, end, block, at)

  if end == 0 { return }
  later_uses_count_a_byte(entries, positions, used, repeated, later, end - 1, block, at)

  // Each count gains its uses of the last position. A user's project needs all of these steps.
  last = end - 1
  selected_count_steps(entries, positions, last, block, at)
  selected_count_steps(entries, later, last, block, at)
}

// A selection has each entry that it uses once, and then once more for each later use.
pub proof fn later_uses_are_the_copies(
  entries: [Entry],
  positions: [Int],
  used: [Bool],
  repeated: [Bool],
  later: [Int],
) {
  require are_used_and_repeated(used, repeated, positions, entries.size)
  require are_later_uses(later, positions, used),
    every position in later { 0 <= position < entries.size }

  spec once = Held.picked_from(entries, used)
  spec copies = Held.by_entries(later.map(position => entries[position]))
  spec all = Held.by_entries(positions.map(position => entries[position]))
  claim once.joined(copies).counts_as(all), every span in copies.spans { once.keeps_alive(span) }

  joined_counts(once, copies)
  prove every block: Int {
    every at: Int {
      all.count_at(block, at) == once.count_at(block, at) + copies.count_at(block, at)
    }
  } by {
    prove all.count_at(block, at) == selected_count(entries, positions, entries.size, block, at)
    prove copies.count_at(block, at) == selected_count(entries, later, entries.size, block, at)
    later_uses_count_a_byte(entries, positions, used, repeated, later, entries.size, block, at)
    picked_count_by_mask(entries, used, block, at)
  }

  repeats_only_add_copies(entries, positions, used, repeated)
  entries_stay_alive(later.map(position => entries[position]))
}
