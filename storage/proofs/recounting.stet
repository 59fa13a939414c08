// A census, or a sum of sizes, gives the counts that counting a byte at a time would.
part of blocks

spec fn are_rising(ids: [u32]) -> Bool {
  every j in 0..ids.size {
    every i in 0..j { ids[i] < ids[j] }
  }
}

spec fn Blocks.confirms(self, census: Census, held: Held) -> Bool {
  opaque

  census.id < @contents.size
    and census.live_bytes == held.live_in(census.id, 0, @contents[census.id].size)
    and (census.has_overlap or held.is_disjoint_in(census.id))
}

spec fn Blocks.mark_words(self, id: u32) -> Int {
  if id < @contents.size { @contents[id].size.ceil_div(64) } else { 0 }
}

spec fn Blocks.is_layout(self, ids: [u32], tallies: [Tally], word_count: Int) -> Bool {
  tallies.size == @slots.size
    and (every id in ids {
      id < tallies.size and tallies[id].first_word + @mark_words(id) <= word_count
    })
    and every a in ids {
      every b in ids {
        if a < b {
          tallies[a].first_word + @mark_words(a) <= tallies[b].first_word
        }
      }
    }
}

spec fn Blocks.are_marked(self, held: Held, ids: [u32], tallies: [Tally], marks: [u64]) -> Bool {
  opaque

  @is_layout(ids, tallies, marks.size) and every id in ids {
    tallies[id].referenced == held.size_in(id)
      and marks_show(held, id, marks, tallies[id].first_word, @mark_words(id))
  }
}

spec fn marks_show(held: Held, id: u32, marks: [u64], first: Int, count: Int) -> Bool {
  every at in 0..64 * count {
    is_set(marks, 64 * first + at) == (held.count_at(id, at) > 0)
  }
}

proof fn nothing_is_marked_at_first(
  blocks: Blocks,
  ids: [u32],
  tallies: [Tally],
  marks: [u64],
  held: Held,
) {
  require blocks.is_layout(ids, tallies, marks.size - 1), held.spans.size == 0
  require every tally in tallies { tally.referenced == 0 }, every word in marks { word == 0 }

  claim blocks.are_marked(held, ids, tallies, marks)
}

proof fn one_more_is_marked(
  blocks: Blocks,
  held: Held,
  span: Span,
  ids: [u32],
  earlier_tallies: [Tally],
  earlier_marks: [u64],
  tallies: [Tally],
  marks: [u64],
) {
  require blocks.are_marked(held, ids, earlier_tallies, earlier_marks),
    ids.has(span.block),
    blocks.has(span)
  require tallies.size == earlier_tallies.size,
    span.block < tallies.size,
    marks.size == earlier_marks.size
  require every id, tally in tallies {
    tally.first_word == earlier_tallies[id].first_word
      and tally.referenced
        == earlier_tallies[id].referenced + if id == span.block { Int(span.size) } else { 0 }
  }

  require every at in 0..64 * marks.size {
    is_set(marks, at)
      == (is_set(earlier_marks, at)
        or span.covers(span.block, at - 64 * tallies[span.block].first_word))
  }

  claim blocks.are_marked(held.plus(span), ids, tallies, marks)

  plus_counts(held, span)
}

proof fn low_bits_count_live_bytes(held: Held, id: u32, word: u64, start: Int, count: Int) {
  require 0 <= count <= 64, count == 64 or word >> count == 0
  require every k in 0..count { has_bit(word, k) == (held.count_at(id, start + k) > 0) }
  decreases count

  claim word.count_ones() == held.live_in(id, start, start + count)

  if count == 0 { return }
  prove word.count_ones() == (word >> 1).count_ones() + Int(has_bit(word, 0))
  low_bits_count_live_bytes(held, id, word >> 1, start + 1, count - 1)
}

proof fn marks_count_live_bytes(held: Held, id: u32, marks: [u64], first: Int, count: Int) {
  require first >= 0,
    count >= 0,
    first + count <= marks.size,
    marks_show(held, id, marks, first, count)
  decreases count

  claim selection.bit_total(marks[first..first + count]) == held.live_in(id, 0, 64 * count)

  if count == 0 { return }
  marks_count_live_bytes(held, id, marks, first, count - 1)
  low_bits_count_live_bytes(held, id, marks[first + count - 1], 64 * (count - 1), 64)
}

proof fn marks_confirm_a_census(
  blocks: Blocks,
  found: Held,
  held: Held,
  ids: [u32],
  tallies: [Tally],
  marks: [u64],
  census: Census,
) {
  spec id = census.id

  require blocks.are_marked(found, ids, tallies, marks),
    ids.has(id),
    id < tallies.size,
    blocks.has_all(held)
  require every at: Int { found.count_at(id, at) == held.count_at(id, at) }

  spec (first, count) = (tallies[id].first_word, blocks.mark_words(id))

  require first + count <= marks.size,
    census.live_bytes == selection.bit_total(marks[first..first + count])
  require census.has_overlap == (tallies[id].referenced > census.live_bytes)

  claim blocks.confirms(census, held)

  size = blocks.contents[id].size
  marks_count_live_bytes(found, id, marks, first, count)
  live_splits(found, id, 0, size, 64 * count)
  holdings.sizes_show_overlap(found, id, size)
}

proof fn picked_entry_fits(blocks: Blocks, entries: [Entry], mask: [Bool], position: Int) {
  require mask.size == entries.size, 0 <= position < mask.size, mask[position]
  require blocks.has_all(Held.picked_from(entries, mask)), not entries[position].is_inline()

  claim blocks.has(entries[position].place())

  span = entries[position].place()
  selection.positions_rise(mask, mask.size)
  entries_stay_alive(picked(entries, mask))
  prove Held.picked_from(entries, mask).count_at(span.block, span.end() - 1) > 0
}

spec fn are_sizes_of(sizes: [Int], held: Held, start: Int, end: Int) -> Bool {
  every id, size in sizes {
    size == held.up_to(end).size_in(id) - held.up_to(start).size_in(id)
  }
}

// The first `done` of the spans in `gone` have been released since `earlier`.
spec fn Blocks.has_released(self, earlier: Blocks, gone: Held, done: Int) -> Bool {
  @has_shrunk_from(earlier) and every held: Held {
    if earlier.accounts_for(held.joined(gone)) { @accounts_for(held.joined(gone.past(done))) }
  }
}

// One block's counts are exact, and it has all the bytes that are held in it.
spec fn Blocks.settles(self, held: Held, id: Int) -> Bool {
  0 <= id < @slots.size and block_settles(@slots[id], @contents[id].size, held, id)
}

spec fn block_settles(block: Block, size: Int, held: Held, id: Int) -> Bool {
  opaque

  block.accounts_for(held, id, size) and held.fits(id, size)
}

spec fn Blocks.has_same_block(self, earlier: Blocks, id: Int) -> Bool {
  0 <= id < min(@slots.size, earlier.slots.size)
    and @slots[id] == earlier.slots[id]
    and @contents[id] == earlier.contents[id]
}

spec fn Blocks.lost_if_disjoint(self, earlier: Blocks, id: Int, size: Int) -> Bool {
  0 <= id < earlier.slots.size
    and if size == 0 or earlier.slots[id].may_overlap() {
      @has_same_block(earlier, id)
    } else {
      @block_has_lost(earlier, id, size)
    }
}

spec fn Blocks.follows_census(self, earlier: Blocks, census: Census) -> Bool {
  id = census.id
  id < min(@slots.size, earlier.slots.size)
    and @slots[id].live_bytes == census.live_bytes
    and if census.live_bytes == 0 {
      @is_blank(id)
    } else {
      @contents[id] == earlier.contents[id]
        and (@slots[id].shares is none or not (census.has_overlap or @slots[id].may_overlap()))
    }
}

spec fn Blocks.has_recounted(self, earlier: Blocks, held: Held, ids: [u32]) -> Bool {
  @is_tidy() and @has_shrunk_from(earlier) and every id in 0..@slots.size {
    if ids.has(u32(id)) { @settles(held, id) } else { @has_same_block(earlier, id) }
  }
}

proof fn census_settles_a_block(
  counted: Blocks,
  earlier: Blocks,
  after: Blocks,
  held: Held,
  census: Census,
) {
  require counted.confirms(census, held),
    counted.has_all(held),
    earlier.has_same_block(counted, census.id)
  require after.follows_census(earlier, census)

  claim after.settles(held, census.id)

  none_live(held, census.id, 0, counted.contents[census.id].size)
}

proof fn settled_blocks_account(blocks: Blocks, held: Held) {
  require blocks.is_tidy(), every id in 0..blocks.slots.size { blocks.settles(held, id) }
  require every id: Int {
    every at: Int {
      if held.count_at(id, at) > 0 { 0 <= id < blocks.slots.size }
    }
  }

  claim blocks.accounts_for(held)
}

proof fn no_live_bytes_means_none_held(blocks: Blocks, held: Held) {
  require blocks.accounts_for(held), blocks.live_bytes == 0

  claim every id: Int {
    every at: Int { held.count_at(id, at) == 0 }
  }
}

proof fn dropping_nothing_keeps_counts(blocks: Blocks, entries: [Entry], mask: [Bool]) {
  require blocks.serves(entries), mask.size == entries.size
  require blocks.live_bytes == 0 or positions_before(mask, mask.size).size == mask.size

  spec (all, left) = (Held.by_entries(entries), Held.picked_from(entries, mask))
  claim blocks.accounts_for(left)

  if blocks.live_bytes == 0 {
    holdings.masks_split_counts(entries, mask, mask.map(is_kept => not is_kept))
    no_live_bytes_means_none_held(blocks, all)
  } else {
    selection.all_are_picked(mask, mask.size)
  }
}

proof fn disjoint_block_is_settled(
  before: Blocks,
  after: Blocks,
  all: Held,
  left: Held,
  gone: Held,
  id: u32,
) {
  require before.accounts_for(all),
    all.is_sum_of(left, gone),
    after.lost_if_disjoint(before, id, gone.size_in(id))

  claim gone.size_in(id) == 0 or before.slots[id].live_bytes > 0,
    left.fits(id, after.contents[id].size)
  claim if gone.size_in(id) == 0 or not before.slots[id].may_overlap() { after.settles(left, id) }

  size = before.contents[id].size
  holdings.sizes_show_overlap(gone, id, size)
  none_live(left, id, 0, size)
  if gone.size_in(id) == 0 {
    same_bytes_live(all, left, id, 0, size)
  } else if not before.slots[id].may_overlap() {
    holdings.disjoint_live_adds_up(all, left, gone, id, size)
  }
}

proof fn disjoint_blocks_are_settled(
  before: Blocks,
  after: Blocks,
  entries: [Entry],
  mask: [Bool],
  gone: Held,
  sizes: [Int],
) {
  spec (all, left) = (Held.by_entries(entries), Held.picked_from(entries, mask))

  require before.accounts_for(all), all.is_sum_of(left, gone)
  require sizes.size == before.slots.size, sizes.size == after.slots.size
  require every id, size in sizes {
    size == gone.size_in(id) and after.lost_if_disjoint(before, id, size)
  }

  claim after.has_all(left)
  claim every id, size in sizes { size == 0 or before.slots[id].live_bytes > 0 }
  claim every id, size in sizes {
    if size == 0 or not before.slots[id].may_overlap() { after.settles(left, id) }
  }

  prove every id, size in sizes {
    (size == 0 or before.slots[id].live_bytes > 0)
      and left.fits(id, after.contents[id].size)
      and if size == 0 or not before.slots[id].may_overlap() { after.settles(left, id) }
  } by {
    disjoint_block_is_settled(before, after, all, left, gone, u32(id))
  }
}

// What `leave_uncounted` does: each block that has some of the copies loses its counts of shares.
pub spec fn Blocks.has_uncounted(self, earlier: Blocks, copies: Held) -> Bool {
  if earlier.live_bytes == 0 { return self == earlier }
  @has_bytes_of(earlier) and (if earlier.is_tidy() { @is_tidy() }) and every id, block in @slots {
    block
      == if copies.size_in(id) > 0 {
        Block { ..earlier.slots[id], shares: none }
      } else {
        earlier.slots[id]
      }
  }
}

// Bytes that are live may then have any number of references, where one of the copies has them.
pub proof fn uncounting_keeps_counts(
  before: Blocks,
  after: Blocks,
  held: Held,
  copies: Held,
  now: Held,
) {
  require before.accounts_for(held), after.has_uncounted(before, copies)
  require every id: Int {
    every at: Int {
      if copies.count_at(id, at) > 0 {
        held.count_at(id, at) > 0 and now.count_at(id, at) > 0
      } else {
        now.count_at(id, at) == held.count_at(id, at)
      }
    }
  }

  claim after.accounts_for(now)

  if before.live_bytes == 0 { return }
}

// Since `earlier`, some blocks have had their shared bytes counted from scratch.
pub spec fn Blocks.has_reshared(self, earlier: Blocks, held: Held) -> Bool {
  @has_bytes_of(earlier) and (if earlier.is_tidy() { @is_tidy() }) and every id, block in @slots {
    block.live_bytes == earlier.slots[id].live_bytes
      and (block.shares == earlier.slots[id].shares
        or (block.shares is some(shares) and are_shares_of(shares, held, id)))
  }
}

pub proof fn counting_shares_keeps_counts(before: Blocks, after: Blocks, held: Held) {
  require before.accounts_for(held), after.has_reshared(before, held)

  claim after.accounts_for(held)
}

spec fn held_by(bundle: [Reference]) -> Held { Held { spans: bundle.map(member => member.span) } }

spec fn counts_whole_block(bundle: [Reference], held: Held) -> Bool {
  bundle.size > 0 and every at: Int {
    held_by(bundle).count_at(bundle[0].span.block, at) == held.count_at(bundle[0].span.block, at)
  }
}

proof fn bundle_counts_a_byte(bundle: [Reference], spans: [Span], at: Int) {
  require is_bundle_of(bundle, spans)

  spec id = bundle[0].span.block
  claim held_by(bundle).count_at(id, at) == Held { spans }.count_at(id, at)

  unfold is_bundle_of(bundle, spans)
  unfold Held { spans }.count_at(id, at)
}

proof fn bundle_counts_whole_block(
  bundle: [Reference],
  spans: [Span],
  entries: [Entry],
  wanted: BlockSet,
) {
  spec mask = wanted.mask_of(entries)

  require is_bundle_of(bundle, spans), Held { spans } == Held.picked_from(entries, mask)

  claim counts_whole_block(bundle, Held.by_entries(entries))

  id = bundle[0].span.block
  references.bundle_has_true_indexes(bundle, spans)
  holdings.picking_a_whole_block(entries, mask, id)
  prove every at: Int {
    held_by(bundle).count_at(id, at) == Held { spans }.count_at(id, at)
  } by {
    bundle_counts_a_byte(bundle, spans, at)
  }
}

proof fn uncounted_tail_is_accounted_for(
  before: Blocks,
  after: Blocks,
  entries: [Entry],
  mask: [Bool],
  start: Size,
) {
  require before.serves_up_to(entries, start), mask.size == entries.size
  require every position, is_in in mask { is_in == (position >= start) }
  require after.has_uncounted(before, Held.picked_from(entries, mask))

  claim after.accounts_for(Held.by_entries(entries))

  (front, tail) = (Held.by_entries(entries[..start]), Held.by_entries(entries[start..]))
  selection.range_is_picked(mask, start, mask.size, mask.size)
  holdings.parts_add_no_live_bytes(front, tail)
  uncounting_keeps_counts(before, after, front, tail, Held.by_entries(entries))
}

proof fn uncounted_selection_is_accounted_for(
  released: Blocks,
  after: Blocks,
  entries: [Entry],
  positions: [Int],
  used: [Bool],
  repeated: [Bool],
) {
  require holdings.are_used_and_repeated(used, repeated, positions, entries.size)
  require released.accounts_for(Held.picked_from(entries, used))
  require after.has_uncounted(released, Held.picked_from(entries, repeated))

  spec selected = Held.by_entries(positions.map(position => entries[position]))
  claim after.accounts_for(selected)

  holdings.repeats_only_add_copies(entries, positions, used, repeated)
  uncounting_keeps_counts(
    released,
    after,
    Held.picked_from(entries, used),
    Held.picked_from(entries, repeated),
    selected,
  )
}
