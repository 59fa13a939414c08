// Storing, counting or releasing one span keeps the counts exact, and the other strings as they
// were.
part of blocks

spec fn Blocks.differs_only_in(self, earlier: Blocks, id: Int) -> Bool {
  0 <= id < @slots.size
    and @slots.size == earlier.slots.size
    and @landmark == earlier.landmark
    and every other in 0..@slots.size {
      other == id
        or (@slots[other] == earlier.slots[other] and @contents[other] == earlier.contents[other])
    }
}

// Any blocks that have been added since `earlier` are empty, and the others are as they were.
spec fn Blocks.only_adds_slots_to(self, earlier: Blocks) -> Bool {
  @slots.size >= earlier.slots.size and every id in 0..@slots.size {
    if id < earlier.slots.size {
      @slots[id] == earlier.slots[id] and @contents[id] == earlier.contents[id]
    } else {
      @is_blank(id)
    }
  }
}

spec fn Blocks.is_blank(self, id: Int) -> Bool {
  0 <= id < @slots.size
    and @slots[id].live_bytes == 0
    and not @slots[id].may_overlap()
    and @contents[id].size == 0
}

// What `mark_dead` does to a block.
spec fn Blocks.has_lost(self, earlier: Blocks, id: Int, size: Int) -> Bool {
  @differs_only_in(earlier, id) and @block_has_lost(earlier, id, size)
}

spec fn Blocks.block_has_lost(self, earlier: Blocks, id: Int, size: Int) -> Bool {
  0 <= id < min(@slots.size, earlier.slots.size)
    and @slots[id].live_bytes == earlier.slots[id].live_bytes - size
    and if @slots[id].live_bytes == 0 {
      @is_blank(id)
    } else {
      @slots[id].shares == earlier.slots[id].shares and @contents[id] == earlier.contents[id]
    }
}

proof fn empty_slots_count_nothing(before: Blocks, after: Blocks, held: Held) {
  require after.only_adds_slots_to(before)

  claim if before.accounts_for(held) and after.is_tidy() { after.accounts_for(held) }
}

proof fn storing_keeps_counts(before: Blocks, after: Blocks, held: Held, span: Span) {
  require before.accounts_for(held), after.is_tidy(), after.differs_only_in(before, span.block)
  require span.offset == before.contents[span.block].size,
    span.end() == after.contents[span.block].size
  require after.slots[span.block].shares == before.slots[span.block].shares
  require after.slots[span.block].live_bytes == before.slots[span.block].live_bytes + span.size

  claim after.accounts_for(held.plus(span))

  more = held.plus(span)
  plus_counts(held, span)
  prove every id, bytes in before.contents {
    more.live_in(id, 0, bytes.size) == held.live_in(id, 0, bytes.size)
  }

  all_live(more, span.block, span.offset, span.end())
}

// The same bytes are live, so only the counts of shared bytes need to be right.
proof fn resharing_keeps_counts(before: Blocks, after: Blocks, held: Held, now: Held) {
  require before.accounts_for(held), after.is_tidy(), after.has_bytes_of(before)
  require every id: Int {
    every at: Int { (held.count_at(id, at) > 0) == (now.count_at(id, at) > 0) }
  }

  require every id, block in after.slots {
    block.live_bytes == before.slots[id].live_bytes
      and if block.shares is some(shares) { are_shares_of(shares, now, id) }
  }

  claim after.accounts_for(now)
}

pub proof fn only_counts_matter(blocks: Blocks, held: Held, now: Held) {
  require held.counts_as(now)

  claim if blocks.accounts_for(held) { blocks.accounts_for(now) }
}

// The bytes of a span that outlive it are those that were shared.
proof fn shared_bytes_survive(shares: Shares, held: Held, span: Span, size: Size) {
  require are_shares_of(shares, held.plus(span), span.block), span.end() <= size

  claim held.live_in(span.block, 0, size)
    == held.plus(span).live_in(span.block, 0, size)
      - span.size
      + shares.shared_bytes(span.offset, span.end())

  (more, id, start, end) = (held.plus(span), span.block, Int(span.offset), span.end())
  plus_counts(held, span)
  same_bytes_live(held, more, id, 0, start)
  same_bytes_live(held, more, id, end, size)
  all_live(more, id, start, end)
  count_same(range_list(start, end), at => shares.extra_at(at) > 0, at => held.count_at(id, at) > 0)
}

// One block has lost references. `reshared` has its new counts, and `after` its new live bytes. If
// that freed it, nothing refers to it any more.
proof fn marking_dead_keeps_counts(
  before: Blocks,
  reshared: Blocks,
  after: Blocks,
  held: Held,
  now: Held,
  id: u32,
  died: Int,
) {
  require before.accounts_for(held), after.is_tidy()
  require reshared.differs_only_in(before, id), reshared.has_bytes_of(before)
  require after.has_lost(reshared, id, died)
  require every at: Int { now.count_at(id, at) <= held.count_at(id, at) }
  require every block: Int {
    block == id or every at: Int { now.count_at(block, at) == held.count_at(block, at) }
  }

  require after.slots[id].live_bytes == now.live_in(id, 0, before.contents[id].size)
  require if reshared.slots[id].shares is some(shares) { are_shares_of(shares, now, id) }

  claim after.accounts_for(now)

  none_live(now, id, 0, before.contents[id].size)
}

proof fn entry_survives(before: Blocks, after: Blocks, entry: Entry) {
  require before.holds(entry)
  require if not entry.is_inline() {
    id = entry.place().block
    after.landmark == before.landmark
      and id < after.contents.size
      and before.contents[id].is_prefix_of(after.contents[id])
  }

  claim after.holds(entry), after.string_of(entry) == before.string_of(entry)
}

pub proof fn growing_keeps_strings(before: Blocks, after: Blocks, entries: [Entry]) {
  require before.holds_all(entries), after.has_grown_from(before) or after.has_bytes_of(before)

  claim after.holds_all(entries), after.strings_of(entries) == before.strings_of(entries)
}

pub proof fn shrinking_keeps_strings(before: Blocks, after: Blocks, entries: [Entry]) {
  require before.holds_all(entries), after.has_shrunk_from(before)
  require after.accounts_for(Held.by_entries(entries))

  claim after.serves(entries), after.strings_of(entries) == before.strings_of(entries)

  held = Held.by_entries(entries)
  prove every entry in entries {
    after.holds(entry) and after.string_of(entry) == before.string_of(entry)
  } by {
    prove entry.is_inline() or held.count_at(entry.place().block, entry.place().offset) > 0
  }
}

proof fn empty_span_counts_nothing(blocks: Blocks, held: Held, span: Span) {
  claim if span.size == 0 {
    blocks.accounts_for(held) == blocks.accounts_for(held.plus(span))
  }

  if span.size > 0 { return }
  plus_counts(held, span)
}

proof fn splitting_keeps_counts(blocks: Blocks, held: Held, whole: Span, a: Span, b: Span) {
  require blocks.accounts_for(held.plus(whole))
  require (a.is_part_of(whole, 0, a.size) and b.is_part_of(whole, a.size, whole.size))
    or (b.is_part_of(whole, 0, b.size) and a.is_part_of(whole, b.size, whole.size))

  claim blocks.accounts_for(held.plus(a).plus(b))

  only_counts_matter(blocks, held.plus(whole), held.plus(a).plus(b))
}

// Only empty slots have gone since `earlier`, from the end.
pub spec fn Blocks.has_dropped_slots_of(self, earlier: Blocks) -> Bool {
  @landmark == earlier.landmark
    and @slots.size <= earlier.slots.size
    and @slots == earlier.slots[..@slots.size]
    and @contents == earlier.contents[..@slots.size]
    and every id in @slots.size..earlier.slots.size { earlier.contents[id].size == 0 }
}

proof fn empty_slots_add_nothing(blocks: Blocks, count: Int) {
  require blocks.is_tidy(), 0 <= count <= blocks.slots.size
  require every id in count..blocks.slots.size { blocks.contents[id].size == 0 }

  claim blocks.slots[..count].sum(block => Int(block.live_bytes)) == blocks.live_bytes
  claim blocks.contents[..count].sum(bytes => bytes.size) == blocks.live_bytes + blocks.dead_bytes
}

pub proof fn dropping_slots_keeps_strings(before: Blocks, after: Blocks, entries: [Entry]) {
  require before.serves(entries), after.has_dropped_slots_of(before), after.is_tidy()

  claim after.serves(entries), after.strings_of(entries) == before.strings_of(entries)

  prove every entry in entries {
    after.holds(entry) and after.string_of(entry) == before.string_of(entry)
  }
}
