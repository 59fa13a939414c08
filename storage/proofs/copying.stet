// A repack's pieces are copied to just where they were placed, and are counted as live there.
part of blocks

pub spec fn Blocks.size_of(self, id: Int) -> Int {
  if 0 <= id < @contents.size { @contents[id].size } else { 0 }
}

// Nothing will be added to this block.
spec fn Blocks.is_closed(self, id: u32) -> Bool { @size_of(id) > 0 and @open != id }

spec fn Blocks.bytes_at(self, span: Span) -> [u8] {
  if @has(span) {
    @contents[span.block][span.offset..span.end()]
  } else {
    repeated_byte(0, span.size)
  }
}

// Placing the pieces

spec fn have_sizes_of(targets: [Span], pieces: [Span]) -> Bool {
  targets.size <= pieces.size
    and every index, target in targets { target.size == pieces[index].size }
}

// Each target begins where its block ends, once those before it have been added.
spec fn Blocks.stacks(self, targets: [Span]) -> Bool {
  last = targets.last() else return true
  earlier = targets[..targets.size - 1]
  @stacks(earlier) and last.offset == @size_with(earlier, last.block)
}

spec fn Blocks.size_with(self, targets: [Span], id: Int) -> Int {
  @size_of(id) + Held { spans: targets }.size_in(id)
}

spec fn are_apart(fillings: [Filling]) -> Bool {
  every j, later in fillings {
    every i in 0..j { fillings[i].id != later.id }
  }
}

spec fn is_filled(fillings: [Filling], id: Int) -> Bool {
  any filling in fillings { filling.id == id }
}

spec fn Blocks.is_plan(self, fillings: [Filling], targets: [Span]) -> Bool {
  opaque

  @stacks(targets)
    and are_apart(fillings)
    and (every target in targets { is_filled(fillings, target.block) })
    and every filling in fillings {
      filling.size == @size_with(targets, filling.id)
        and filling.start <= filling.end <= targets.size
        and every index, target in targets {
          target.block != filling.id or filling.start <= index < filling.end
        }
    }
}

spec fn Blocks.has_made_room(self, earlier: Blocks, fillings: [Filling]) -> Bool {
  @is_tidy()
    and @only_adds_slots_to(earlier)
    and @landmark == earlier.landmark
    and (if @open is some(id) { not earlier.is_closed(id) })
    and every filling in fillings {
      filling.id < @slots.size and not @vacant.has(filling.id) and not earlier.is_closed(filling.id)
    }
}

// The targets that were added follow each other in this block.
spec fn Filling.has_taken(self, before: Filling, earlier: [Span], targets: [Span]) -> Bool {
  @id == before.id
    and @start == before.start
    and earlier.is_prefix_of(targets)
    and @size
      == (if targets.size == earlier.size { before.size } else { targets[targets.size - 1].end() })
    and every index in earlier.size..targets.size {
      targets[index].block == @id
        and targets[index].offset
          == if index == earlier.size { before.size } else { targets[index - 1].end() }
    }
}

proof fn plan_takes_a_new_block(blocks: Blocks, fillings: [Filling], targets: [Span], id: u32) {
  require blocks.is_plan(fillings, targets),
    blocks.size_of(id) == 0,
    not is_filled(fillings, id),
    targets.size <= 1 << 48

  spec more = fillings + [Filling { id, start: targets.size, end: targets.size, size: 0 }]
  claim blocks.is_plan(more, targets)
}

proof fn taken_targets_stack(
  blocks: Blocks,
  before: Filling,
  after: Filling,
  earlier: [Span],
  targets: [Span],
) {
  require blocks.stacks(earlier),
    before.size == blocks.size_with(earlier, before.id),
    after.has_taken(before, earlier, targets)
  decreases targets.size

  claim blocks.stacks(targets), after.size == blocks.size_with(targets, after.id)
  claim every id: u32 {
    id == after.id or blocks.size_with(targets, id) == blocks.size_with(earlier, id)
  }

  if targets.size == earlier.size { return }

  (rest, last) = (targets[..targets.size - 1], targets[targets.size - 1])
  taken_targets_stack(blocks, before, Filling { ..after, size: last.offset }, earlier, rest)
}

proof fn plan_takes_more_pieces(
  blocks: Blocks,
  fillings: [Filling],
  earlier: [Span],
  index: Int,
  after: Filling,
  targets: [Span],
) {
  require blocks.is_plan(fillings, earlier), 0 <= index < fillings.size
  require after.has_taken(fillings[index], earlier, targets), after.end == targets.size

  claim blocks.is_plan(fillings.with_item_at(index, after), targets)

  taken_targets_stack(blocks, fillings[index], after, earlier, targets)
}

// Copying them

// The bytes of those pieces in start..end whose targets are in this block.
spec fn Blocks.arrivals(
  self,
  pieces: [Span],
  targets: [Span],
  id: Int,
  start: Int,
  end: Int,
) -> [u8] {
  decreases end

  if end <= max(start, 0) or end > min(pieces.size, targets.size) { return [] }
  earlier = @arrivals(pieces, targets, id, start, end - 1)
  if targets[end - 1].block == id { earlier + @bytes_at(pieces[end - 1]) } else { earlier }
}

spec fn Blocks.fills(
  self,
  filling: Filling,
  pieces: [Span],
  targets: [Span],
  before: [u8],
  after: [u8],
) -> Bool {
  after == before + @arrivals(pieces, targets, filling.id, filling.start, filling.end)
}

spec fn Blocks.live_total(self) -> Int { @slots.sum(block => Int(block.live_bytes)) }

// The blocks that are being filled count their new bytes as live, and the others are as they were.
spec fn Blocks.expects(self, earlier: Blocks, fillings: [Filling]) -> Bool {
  @slots.size == earlier.slots.size
    and @landmark == earlier.landmark
    and @open == earlier.open
    and @vacant == earlier.vacant
    and @dead_bytes == earlier.dead_bytes
    and @live_bytes - @live_total() == earlier.live_bytes - earlier.live_total()
    and (every id in 0..@slots.size { is_filled(fillings, id) or @has_same_block(earlier, id) })
    and every filling in fillings {
      id = filling.id
      id < @slots.size
        and @slots[id].shares == earlier.slots[id].shares
        and @slots[id].live_bytes
          == earlier.slots[id].live_bytes + filling.size - earlier.contents[id].size
    }
}

spec fn Blocks.has_lent(self, earlier: Blocks, fillings: [Filling], lent: [List<u8>]) -> Bool {
  @expects(earlier, fillings)
    and lent.size == fillings.size
    and every index, filling in fillings { lent[index] == earlier.contents[filling.id] }
}

spec fn Blocks.has_filled(
  self,
  earlier: Blocks,
  fillings: [Filling],
  pieces: [Span],
  targets: [Span],
) -> Bool {
  @expects(earlier, fillings) and every filling in fillings {
    earlier.fills(filling, pieces, targets, earlier.contents[filling.id], @contents[filling.id])
  }
}

// Each target is new, has its piece's bytes, and is accounted for.
spec fn Blocks.has_copied(self, earlier: Blocks, pieces: [Span], targets: [Span]) -> Bool {
  opaque

  targets.size == pieces.size
    and @has_grown_from(earlier)
    and @landmark == earlier.landmark
    and @dead_bytes == earlier.dead_bytes
    and (every id: u32 {
      if earlier.is_closed(id) { @is_closed(id) and @has_same_block(earlier, id) }
    })
    and (every index, target in targets {
      target.size == pieces[index].size
        and not earlier.is_closed(target.block)
        and @has(target)
        and @bytes_at(target) == earlier.bytes_at(pieces[index])
    })
    and every held: Held {
      if earlier.accounts_for(held) { @accounts_for(held.joined(Held { spans: targets })) }
    }
}

proof fn same_sources_arrive_alike(
  a: Blocks,
  b: Blocks,
  pieces: [Span],
  targets: [Span],
  id: Int,
  start: Int,
  end: Int,
) {
  require every piece in pieces {
    a.has_same_block(b, piece.block) or piece.block >= max(a.slots.size, b.slots.size)
  }

  decreases end

  claim a.arrivals(pieces, targets, id, start, end) == b.arrivals(pieces, targets, id, start, end)

  if end > 0 {
    same_sources_arrive_alike(a, b, pieces, targets, id, start, end - 1)
  }
}

proof fn no_others_arrive(
  blocks: Blocks,
  pieces: [Span],
  targets: [Span],
  id: Int,
  start: Int,
  stop: Int,
  end: Int,
) {
  require pieces.size == targets.size, 0 <= start, 0 <= end <= targets.size
  require every index, target in targets { target.block != id or start <= index < stop }
  decreases end

  claim blocks.arrivals(pieces, targets, id, 0, end)
    == blocks.arrivals(pieces, targets, id, start, min(stop, end))

  if end > 0 {
    no_others_arrive(blocks, pieces, targets, id, start, stop, end - 1)
  }
}

// The pieces arrive just where they were placed, and each new byte is in one target.
proof fn arrivals_meet_their_targets(
  blocks: Blocks,
  pieces: [Span],
  targets: [Span],
  id: u32,
  end: Int,
) {
  require have_sizes_of(targets, pieces), 0 <= end <= targets.size, blocks.stacks(targets[..end])
  decreases end

  spec (added, base, placed) = (
    blocks.arrivals(pieces, targets, id, 0, end),
    blocks.size_of(id),
    Held { spans: targets[..end] },
  )
  claim added.size == placed.size_in(id)
  claim every at: Int {
    placed.count_at(id, at) == Int(base <= at < base + added.size)
  }

  claim every index in 0..end {
    target = targets[index]
    target.block != id
      or (base <= target.offset
        and target.end() <= base + added.size
        and added[target.offset - base..target.end() - base] == blocks.bytes_at(pieces[index]))
  }

  if end == 0 { return }
  arrivals_meet_their_targets(blocks, pieces, targets, id, end - 1)
}

// One block has gained just the bytes that these spans have in it, and they're live.
spec fn Blocks.has_gained(self, earlier: Blocks, id: Int, placed: Held) -> Bool {
  (base, size) = (earlier.size_of(id), @size_of(id))
  0 <= id < min(@slots.size, earlier.slots.size)
    and earlier.contents[id].is_prefix_of(@contents[id])
    and @slots[id].shares == earlier.slots[id].shares
    and @slots[id].live_bytes == earlier.slots[id].live_bytes + size - base
    and every at: Int { placed.count_at(id, at) == Int(base <= at < size) }
}

proof fn filling_copies_to_a_block(
  before: Blocks,
  placed: Blocks,
  after: Blocks,
  fillings: [Filling],
  pieces: [Span],
  targets: [Span],
  id: u32,
) {
  require targets.size == pieces.size,
    have_sizes_of(targets, pieces),
    before.is_plan(fillings, targets)
  require placed.only_adds_slots_to(before), after.has_filled(placed, fillings, pieces, targets)
  require id < placed.slots.size, every piece in pieces { piece.block < before.slots.size }

  claim after.has_gained(placed, id, Held { spans: targets })
  claim every index, target in targets {
    target.block != id
      or (after.has(target) and after.bytes_at(target) == before.bytes_at(pieces[index]))
  }

  arrivals_meet_their_targets(before, pieces, targets, id, targets.size)
  same_sources_arrive_alike(placed, before, pieces, targets, id, 0, targets.size)
  if fillings.first_where(other => other.id == id) is some(filling) {
    no_others_arrive(placed, pieces, targets, id, filling.start, filling.end, targets.size)
  }
}

proof fn same_dead_bytes_add_up_alike(a: Blocks, b: Blocks, end: Int) {
  require a.slots.size == b.slots.size, 0 <= end <= a.slots.size
  require every id in 0..end {
    a.contents[id].size - a.slots[id].live_bytes == b.contents[id].size - b.slots[id].live_bytes
  }

  decreases end

  claim a.contents[..end].sum(bytes => bytes.size)
      - a.slots[..end].sum(block => Int(block.live_bytes))
    == b.contents[..end].sum(bytes => bytes.size)
      - b.slots[..end].sum(block => Int(block.live_bytes))

  if end > 0 { same_dead_bytes_add_up_alike(a, b, end - 1) }
}

proof fn gaining_keeps_counts(before: Blocks, after: Blocks, held: Held, placed: Held) {
  require before.accounts_for(held), after.is_tidy(), after.slots.size == before.slots.size
  require every id in 0..after.slots.size { after.has_gained(before, id, placed) }
  require every span in placed.spans { span.block < after.slots.size }

  claim after.accounts_for(held.joined(placed))

  more = held.joined(placed)
  holdings.joined_counts(held, placed)
  prove every id, bytes in after.contents {
    more.live_in(id, 0, bytes.size) == after.slots[id].live_bytes
  } by {
    all_live(more, id, before.contents[id].size, bytes.size)
    live_splits(more, id, 0, before.contents[id].size, bytes.size)
  }
}

proof fn filling_copies_the_pieces(
  before: Blocks,
  placed: Blocks,
  after: Blocks,
  fillings: [Filling],
  pieces: [Span],
  targets: [Span],
) {
  require before.is_tidy(),
    targets.size == pieces.size,
    have_sizes_of(targets, pieces),
    before.is_plan(fillings, targets)
  require placed.has_made_room(before, fillings),
    after.has_filled(placed, fillings, pieces, targets)
  require placed.dead_bytes == before.dead_bytes,
    every piece in pieces { before.is_closed(piece.block) }

  claim after.has_copied(before, pieces, targets)

  copies = Held { spans: targets }
  prove every target in targets { is_filled(fillings, target.block) } by {
    unfold before.is_plan(fillings, targets)
  }

  prove every id in 0..after.slots.size { after.has_gained(placed, id, copies) } by {
    filling_copies_to_a_block(before, placed, after, fillings, pieces, targets, u32(id))
  }

  prove every index, target in targets {
    after.has(target) and after.bytes_at(target) == before.bytes_at(pieces[index])
  } by {
    filling_copies_to_a_block(before, placed, after, fillings, pieces, targets, target.block)
  }

  same_dead_bytes_add_up_alike(after, placed, after.slots.size)
  prove after.is_tidy()
  prove every held: Held {
    if before.accounts_for(held) { after.accounts_for(held.joined(copies)) }
  } by {
    empty_slots_count_nothing(before, placed, held)
    gaining_keeps_counts(placed, after, held, copies)
  }

  unfold after.has_copied(before, pieces, targets)
}
