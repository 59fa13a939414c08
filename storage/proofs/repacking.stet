// A repack moves every entry out of the blocks that it frees, and each still has its string.
part of blocks

spec fn mask_for(entries: [Entry], ids: [u32]) -> [Bool] {
  entries.map(entry => not entry.is_inline() and ids.has(entry.place().block))
}

spec fn referrers_of(entries: [Entry], ids: [u32]) -> [Int] {
  positions_before(mask_for(entries, ids), entries.size)
}

spec fn is_in_block(entries: [Entry], position: Int, id: u32) -> Bool {
  0 <= position < entries.size
    and not entries[position].is_inline()
    and entries[position].place().block == id
}

spec fn Blocks.dead_in(self, id: u32) -> Int {
  if id < @slots.size { @contents[id].size - @slots[id].live_bytes } else { 0 }
}

spec fn Blocks.dead_among(self, ids: [u32]) -> Int { ids.sum(id => @dead_in(id)) }

spec fn Blocks.can_evacuate(self, entries: [Entry], ids: [u32]) -> Bool {
  @serves(entries) and are_rising(ids) and every id in ids { @is_closed(id) }
}

spec fn Blocks.has_evacuated(
  self,
  earlier: Blocks,
  entries: [Entry],
  earlier_entries: [Entry],
  ids: [u32],
) -> Bool {
  @serves(entries)
    and @strings_of(entries) == earlier.strings_of(earlier_entries)
    and @dead_bytes == earlier.dead_bytes - earlier.dead_among(ids)
    and every id: u32 {
      if earlier.is_closed(id) and not ids.has(id) {
        @is_closed(id)
          and @dead_in(id) == earlier.dead_in(id)
          and have_same_referrers(entries, earlier_entries, id)
      }
    }
}

spec fn have_same_referrers(a: [Entry], b: [Entry], id: u32) -> Bool {
  every position: Int { is_in_block(a, position, id) == is_in_block(b, position, id) }
}

spec fn Blocks.has_freed(self, earlier: Blocks, ids: [u32]) -> Bool {
  @is_tidy()
    and @has_shrunk_from(earlier)
    and (@open == earlier.open or @open is none)
    and @dead_bytes == earlier.dead_bytes - earlier.dead_among(ids)
    and every id in 0..@slots.size {
      if ids.has(u32(id)) { @is_blank(id) } else { @has_same_block(earlier, id) }
    }
}

spec fn have_leaders(parts: [Part], count: Int) -> Bool {
  every part in parts {
    part.leader < count
      and leader_of(parts, part.index) == part.leader
      and leader_of(parts, part.leader) == part.leader
  }
}

spec fn Blocks.has_followed(self, earlier: Blocks, placed: [Span], done: [Part]) -> Bool {
  @has_bytes_of(earlier)
    and @open == earlier.open
    and @dead_bytes == earlier.dead_bytes
    and (if earlier.is_tidy() { @is_tidy() })
    and (every id, block in @slots {
      block == earlier.slots[id] or block == Block { ..earlier.slots[id], shares: none }
    })
    and every part in done {
      placed.get(part.leader) is some(target)
        and target.block < @slots.size
        and @slots[target.block].shares is none
    }
}

spec fn are_following(targets: [Span], placed: [Span], all: [Part], done: [Part]) -> Bool {
  targets.size == placed.size and every index, target in targets {
    placed.get(leader_of(all, index)) == target
      or (target == placed[index]
        and all.any(part => part.index == index)
        and every part in done { part.index != index })
  }
}

// The lists that one call of `evacuate` works out. `placed` is where each piece was copied to.
spec data Move {
  before: List<Entry>,
  after: List<Entry>,
  ids: List<u32>,
  spans: List<Span>,
  pieces: List<Span>,
  parts: List<Part>,
  placed: List<Span>,
  targets: List<Span>,
}

spec fn Move.positions(self) -> [Int] { referrers_of(@before, @ids) }

spec fn Move.is_whole(self) -> Bool {
  count = @spans.size
  Held { spans: @spans } == Held.picked_from(@before, mask_for(@before, @ids))
    and are_pieces_of(@pieces, @spans, @parts)
    and @placed.size == count
    and are_following(@targets, @placed, @parts, @parts)
    and are_relocated(@after, @before, @positions(), @pieces, @targets, count)
}

spec fn Move.moved(self) -> Held { Held.picked_from(@after, mask_for(@before, @ids)) }

proof fn leaders_lead_themselves(pieces: [Span], spans: [Span], parts: [Part]) {
  require are_pieces_of(pieces, spans, parts)

  claim have_leaders(parts, spans.size)
}

proof fn moved_entry_reads_back(
  before: Blocks,
  after: Blocks,
  entry: Entry,
  moved: Entry,
  piece: Span,
  target: Span,
) {
  require before.holds(entry),
    entry.place().is_within(piece),
    before.has(piece),
    is_relocated(moved, entry, piece, target)
  require after.has(target),
    after.bytes_at(target) == before.bytes_at(piece),
    after.landmark == before.landmark

  claim after.holds(moved), after.string_of(moved) == before.string_of(entry)
}

// A piece ends where one of its strings does, so its block has all of it.
proof fn piece_is_in_its_block(
  blocks: Blocks,
  pieces: [Span],
  spans: [Span],
  parts: [Part],
  index: Int,
) {
  require 0 <= index < pieces.size,
    pieces[index].size > 0,
    overlaps.is_needed(pieces, spans, parts, index)
  require every span in spans { blocks.has(span) }

  claim blocks.has(pieces[index])
}

proof fn each_entry_reads_back(move: Move, before: Blocks, copied: Blocks, position: Int) {
  require move.is_whole(),
    before.holds_all(move.before),
    copied.has_copied(before, move.pieces, move.placed)
  require 0 <= position < move.before.size

  spec (entry, moved) = (move.before[position], move.after[position])
  claim copied.holds(moved), copied.string_of(moved) == before.string_of(entry)
  claim moved == entry
    or (move.ids.has(entry.place().block) and not before.is_closed(moved.place().block))

  if move.positions().find(position) is some(index) {
    leader = leader_of(move.parts, index)
    prove overlaps.is_led(move.pieces, move.spans, move.parts, index),
      move.spans[index] == entry.place()
    prove move.targets[index] == move.placed[leader]
    piece_is_in_its_block(before, move.pieces, move.spans, move.parts, leader)
    moved_entry_reads_back(before, copied, entry, moved, move.pieces[leader], move.placed[leader])
  } else {
    entry_survives(before, copied, entry)
  }
}

// Each string lies in the copy of its leader's piece, as it did in that piece.
spec fn Move.lands(self, moved: [Span]) -> Bool {
  count = @spans.size
  moved.size == count
    and @placed.size == count
    and are_pieces_of(@pieces, @spans, @parts)
    and every index in 0..count {
      leader = leader_of(@parts, index)
      @placed[index].size == @pieces[index].size
        and 0 <= leader < count
        and is_moved(moved[index], @spans[index], @pieces[leader], @placed[leader])
    }
}

proof fn moved_strings_use_the_copies(move: Move, moved: [Span], id: Int, at: Int) {
  require move.lands(moved)

  claim (Held { spans: moved }.count_at(id, at) > 0)
    == (Held { spans: move.placed }.count_at(id, at) > 0)

  if moved.find_where(span => span.covers(id, at)) is some(index) {} else if move.placed.find_where(
    span => span.covers(id, at)
  ) is some(index) {
    piece = move.pieces[index]
    unfold overlaps.is_needed(move.pieces, move.spans, move.parts, index)
    prove any other, span in move.spans {
      leader_of(move.parts, other) == index
        and span.covers(piece.block, at - move.placed[index].offset + piece.offset)
    }
  }
}

proof fn lone_strings_are_their_copies(move: Move, moved: [Span], id: Int, at: Int) {
  require move.lands(moved),
    every part in move.parts {
      move.placed.get(part.leader) is some(target) and target.block != id
    }

  claim Held { spans: moved }.count_at(id, at) == Held { spans: move.placed }.count_at(id, at)
}

proof fn copies_are_accounted_for(move: Move, before: Blocks, copied: Blocks, followed: Blocks) {
  require move.is_whole(),
    before.serves(move.before),
    copied.has_copied(before, move.pieces, move.placed)
  require followed.has_followed(copied, move.placed, move.parts)

  spec (all, moved, placed) =
    (Held.by_entries(move.before), move.moved(), Held { spans: move.placed })
  claim followed.accounts_for(all.joined(moved)),
    every span in moved.spans { not before.is_closed(span.block) }

  prove every index, span in move.spans {
    leader = leader_of(move.parts, index)
    0 <= leader < move.spans.size
      and is_moved(moved.spans[index], span, move.pieces[leader], move.placed[leader])
  } by {
    prove overlaps.is_led(move.pieces, move.spans, move.parts, index)
  }

  prove every id: Int {
    every at: Int {
      (moved.count_at(id, at) > 0) == (placed.count_at(id, at) > 0)
    }
  } by {
    moved_strings_use_the_copies(move, moved.spans, id, at)
  }

  prove every id, block in followed.slots {
    every at: Int {
      if block.shares is not none { moved.count_at(id, at) == placed.count_at(id, at) }
    }
  } by {
    lone_strings_are_their_copies(move, moved.spans, id, at)
  }

  holdings.joined_counts(all, moved)
  holdings.joined_counts(all, placed)
  resharing_keeps_counts(copied, followed, all.joined(placed), all.joined(moved))
}

// Nothing is held in these blocks any more, and the same as before in the others.
spec fn has_left(now: Held, held: Held, ids: [u32]) -> Bool {
  every id: Int {
    every at: Int {
      now.count_at(id, at)
        == if 0 <= id < 1 << 32 and ids.has(u32(id)) { 0 } else { held.count_at(id, at) }
    }
  }
}

proof fn entries_have_left(move: Move) {
  require move.is_whole(), every span in move.moved().spans { not move.ids.has(span.block) }

  spec (all, moved) = (Held.by_entries(move.before), move.moved())
  claim has_left(Held.by_entries(move.after), all.joined(moved), move.ids)

  mask = mask_for(move.before, move.ids)
  (others, sources) =
    (mask.map(is_moved_out => not is_moved_out), Held.picked_from(move.before, mask))
  holdings.masks_split_counts(move.before, mask, others)
  holdings.masks_split_counts(move.after, mask, others)
  holdings.joined_counts(all, moved)
  prove picked(move.before, others) == picked(move.after, others)
  prove every id in move.ids {
    every at: Int { sources.count_at(id, at) == all.count_at(id, at) }
  } by {
    holdings.picking_a_whole_block(move.before, mask, id)
  }

  prove every id in move.ids {
    every at: Int { moved.count_at(id, at) == 0 }
  } by {
    unfold moved.count_at(id, at)
  }

  prove every span in sources.spans { move.ids.has(span.block) }
  prove every id: Int {
    every at: Int {
      if sources.count_at(id, at) > 0 { 0 <= id < 1 << 32 and move.ids.has(u32(id)) }
    }
  }
}

proof fn freeing_keeps_counts(before: Blocks, after: Blocks, held: Held, now: Held, ids: [u32]) {
  require before.accounts_for(held), after.has_freed(before, ids), has_left(now, held, ids)

  claim after.accounts_for(now)
}

proof fn evacuation_is_sound(
  move: Move,
  before: Blocks,
  copied: Blocks,
  followed: Blocks,
  after: Blocks,
) {
  require move.is_whole(), before.can_evacuate(move.before, move.ids)
  require copied.has_copied(before, move.pieces, move.placed),
    followed.has_followed(copied, move.placed, move.parts)
  require if followed.is_tidy() and every id in move.ids { followed.is_closed(id) } {
    after.has_freed(followed, move.ids)
  }

  claim after.has_evacuated(before, move.after, move.before, move.ids)

  prove every position, entry in move.before {
    moved = move.after[position]
    copied.holds(moved)
      and copied.string_of(moved) == before.string_of(entry)
      and (moved == entry
        or (move.ids.has(entry.place().block) and not before.is_closed(moved.place().block)))
  } by {
    each_entry_reads_back(move, before, copied, position)
  }

  prove every id: u32 {
    if before.is_closed(id) {
      followed.is_closed(id) and followed.dead_in(id) == before.dead_in(id)
    }
  }

  growing_keeps_strings(copied, followed, move.after)
  copies_are_accounted_for(move, before, copied, followed)
  entries_have_left(move)
  freeing_keeps_counts(
    followed,
    after,
    Held.by_entries(move.before).joined(move.moved()),
    Held.by_entries(move.after),
    move.ids,
  )
  shrinking_keeps_strings(followed, after, move.after)
  prove followed.dead_among(move.ids) == before.dead_among(move.ids)
}
