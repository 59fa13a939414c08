// The blocks that a repack chooses can be emptied in turn, and what it remembers stays true.
part of blocks

// It lists each block below `end` that has any bytes, in order.
spec fn Blocks.is_usage(self, usage: [BlockUsage], end: Int) -> Bool {
  (every j, block in usage {
    @is_used_as(block) and block.id < end and every i in 0..j { usage[i].id < block.id }
  })
    and every id in 0..end {
      @size_of(id) == 0 or any block in usage { block.id == id }
    }
}

spec fn Blocks.is_used_as(self, block: BlockUsage) -> Bool {
  @size_of(block.id) > 0
    and block.live_bytes == @slots[block.id].live_bytes
    and block.dead_bytes == @dead_in(block.id)
}

pub spec fn Blocks.has_usage(self, usage: [BlockUsage]) -> Bool { @is_usage(usage, @slots.size) }

pub proof fn usage_has_the_held_bytes(blocks: Blocks, held: Held, usage: [BlockUsage]) {
  require blocks.accounts_for(held), blocks.has_usage(usage)

  claim every block in usage {
    block.live_bytes > 0
      and block.live_bytes == held.live_in(block.id, 0, block.live_bytes + block.dead_bytes)
  }
}

spec fn Blocks.are_listed_once(self, listed: [BlockUsage]) -> Bool {
  every j, block in listed {
    @is_used_as(block) and every i in 0..j { listed[i].id != block.id }
  }
}

proof fn wasteful_blocks_are_listed(blocks: Blocks, usage: [BlockUsage], wasteful: [BlockUsage]) {
  spec with_waste = usage.filter(block => block.dead_bytes > 0)

  require blocks.is_usage(usage, blocks.slots.size), is_permutation(wasteful, with_waste)

  claim blocks.are_listed_once(wasteful)
  claim wasteful.sum(block => Int(block.dead_bytes)) == usage.sum(block => Int(block.dead_bytes))
}

proof fn the_first_are_the_worst(
  blocks: Blocks,
  usage: [BlockUsage],
  wasteful: [BlockUsage],
  report: Repacked,
) {
  require blocks.has_usage(usage),
    is_permutation(wasteful, usage.filter(block => block.dead_bytes > 0))
  require every j, later in wasteful {
    every i in 0..j { wasteful[i].dead_bytes >= later.dead_bytes }
  }

  require report.blocks <= wasteful.size <= Size.max_items(),
    report.adds_up(wasteful[..report.blocks])

  claim blocks.has_its_worst_in(report)

  wasteful_blocks_are_listed(blocks, usage, wasteful)
}

proof fn chosen_blocks_are_distinct(blocks: Blocks, chosen: [BlockUsage], ids: [u32]) {
  spec unsorted = chosen.map(block => block.id)

  require blocks.are_listed_once(chosen), is_permutation(ids, unsorted)
  require every j, later in ids {
    every i in 0..j { ids[i] <= later }
  }

  claim are_rising(ids), every id in ids { blocks.size_of(id) > 0 }
  claim blocks.dead_among(ids) == chosen.sum(block => Int(block.dead_bytes))

  permutation_distinct(ids, unsorted, id => id)
}

proof fn closing_keeps_counts(before: Blocks, after: Blocks, entries: [Entry]) {
  require before.serves(entries),
    after.is_tidy(),
    after.has_bytes_of(before),
    after.slots == before.slots

  claim after.serves(entries), after.strings_of(entries) == before.strings_of(entries)
}

proof fn next_wave_is_ready(
  first: Blocks,
  now: Blocks,
  first_entries: [Entry],
  entries: [Entry],
  ids: [u32],
  start: Int,
  end: Int,
) {
  require first.can_evacuate(first_entries, ids), 0 <= start <= end <= ids.size
  require now.has_evacuated(first, entries, first_entries, ids[..start])

  spec wave = ids[start..end]
  claim now.can_evacuate(entries, wave), now.dead_among(wave) == first.dead_among(wave)
}

// Each position of an entry in this block is listed once, and no other is.
spec fn are_positions_in(positions: [Int], entries: [Entry], id: u32) -> Bool {
  opaque

  every position: Int {
    positions.count_of(position) == Int(is_in_block(entries, position, id))
  }
}

spec fn Lookahead.has_forgotten(self, earlier: Lookahead, ids: [u32]) -> Bool {
  every id, positions in @positions { not ids.has(id) and earlier.positions.get(id) == positions }
}

spec fn Lookahead.positions_of(self, ids: [u32]) -> [Int] {
  last = ids.last() else return []
  earlier = @positions_of(ids[..ids.size - 1])
  if @positions.get(last) is some(known) { earlier + known } else { earlier }
}

proof fn filtering_finds_a_blocks_positions(entries: [Entry], mask: [Bool], id: u32) {
  require mask.size == entries.size,
    every at in 0..mask.size {
      if is_in_block(entries, at, id) { mask[at] }
    }

  spec own = positions_before(mask, mask.size).filter(at => is_in_block(entries, at, id))
  claim are_positions_in(own, entries, id)

  prove every position: Int {
    own.count_of(position) == Int(is_in_block(entries, position, id))
  } by {
    selection.position_is_listed_once(mask, mask.size, position)
  }
}

proof fn known_positions_are_listed_once(
  lookahead: Lookahead,
  blocks: Blocks,
  entries: [Entry],
  ids: [u32],
  position: Int,
) {
  require lookahead.is_true_of(blocks, entries),
    are_rising(ids),
    every id in ids { lookahead.positions.has(id) }
  require Int.min_value() <= position <= Int.max_value()
  decreases ids.size

  claim lookahead.positions_of(ids).count_of(position)
    == Int(mask_for(entries, ids).get(position) == true)

  if ids.last() is some(id) {
    known_positions_are_listed_once(lookahead, blocks, entries, ids[..ids.size - 1], position)
    unfold are_positions_in(lookahead.positions[id], entries, id)
  }
}

proof fn known_positions_are_the_referrers(
  lookahead: Lookahead,
  blocks: Blocks,
  entries: [Entry],
  ids: [u32],
  known: [Int],
) {
  require lookahead.is_true_of(blocks, entries),
    are_rising(ids),
    every id in ids { lookahead.positions.has(id) }
  require every j, later in known {
    Int.min_value() <= later <= Int.max_value() and every i in 0..j { known[i] <= later }
  }

  require is_permutation(known, lookahead.positions_of(ids)), entries.size <= 1 << 48

  spec referrers = referrers_of(entries, ids)
  claim known == referrers

  prove every position in known + referrers {
    known.count_of(position) == referrers.count_of(position)
  } by {
    known_positions_are_listed_once(lookahead, blocks, entries, ids, position)
    selection.position_is_listed_once(mask_for(entries, ids), entries.size, position)
  }

  selection.positions_rise(mask_for(entries, ids), entries.size)
  permutation_sorted(known, referrers, (a, b) => a < b)
}

proof fn lookahead_outlasts_a_wave(
  knew: Lookahead,
  knows: Lookahead,
  before: Blocks,
  after: Blocks,
  earlier_entries: [Entry],
  entries: [Entry],
  wave: [u32],
) {
  require knew.is_true_of(before, earlier_entries), knows.has_forgotten(knew, wave)
  require after.has_evacuated(before, entries, earlier_entries, wave)

  claim knows.is_true_of(after, entries)
}
