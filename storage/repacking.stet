// Repacking copies the live bytes of some blocks to others, in the order of their entries, so that
// strings that are read in turn are then near each other.
part of blocks

// What a call of `repack` did. reclaimed_bytes are the dead bytes that those blocks had.
pub data Repacked { blocks: Size, moved_bytes: Size, reclaimed_bytes: Size }

// A block that's to be given those of the pieces in start..end that have it as their target.
type Filling { id: u32, start: Size, end: Size, size: Size }

// What a run of repacks remembers, so that most of them need no pass over the entries. It's only
// good until something else changes those.
pub type Lookahead {
  pub readonly blocks_repacked: Size,
  positions: Map<u32, List<Int>>,  // The entries of each block that's likely to be chosen next.
}

// It has just the entries of each block that it knows, and none of those can be given any more.
pub spec fn Lookahead.is_true_of(self, blocks: Blocks, entries: [Entry]) -> Bool {
  every id, positions in @positions {
    blocks.is_closed(id) and are_positions_in(positions, entries, id)
  }
}

pub fn Lookahead.new() -> Lookahead { Lookahead { blocks_repacked: 0, positions: Map() } }

// `entries` has to be all the entries that refer to these blocks.
pub fn Blocks.repack(
  edit self,
  edit entries: [Entry],
  max_blocks: Int,
  edit lookahead: Lookahead,
) -> Repacked {
  require max_blocks >= 0

  spec was_sound =
    (old self).serves(old entries) and (old lookahead).is_true_of(old self, old entries)

  claim if was_sound { @serves(entries) and lookahead.is_true_of(self, entries) }
  claim if was_sound { @strings_of(entries) == (old self).strings_of(old entries) }
  claim if was_sound { @dead_bytes == old @dead_bytes - result.reclaimed_bytes }
  claim (old self).has_its_worst_in(result)
  claim if was_sound { result.blocks == max_blocks or @dead_bytes == 0 }
  claim @live_bytes == old @live_bytes, result.blocks <= max_blocks
  claim lookahead.blocks_repacked == old lookahead.blocks_repacked + result.blocks

  usage = @usage()
  wasteful = by_waste(usage)
  chosen = wasteful.first_items(max_blocks)
  ids = chosen.map(block => block.id).sorted()
  proof wasteful_blocks_are_listed(self, usage, wasteful)
  proof chosen_blocks_are_distinct(self, chosen, ids)
  if @open is some(id) and ids.has(id) { @open = none }
  proof if was_sound { closing_keeps_counts(old self, self, entries) }

  // The longer a run of small repacks has gone on, the further it looks ahead.
  reach = min(8 * lookahead.blocks_repacked, @wave_size())
  if reach >= 3 * ids.size and not lookahead.has_all(ids) {
    lookahead.positions = @positions_by_block(entries, wasteful.first_items(reach))
  }

  prove if was_sound {
    @can_evacuate(entries, ids) and lookahead.is_true_of(self, entries)
  }

  prove @dead_among(ids) == (old self).dead_among(ids)
  @evacuate_in_waves(edit entries, ids, edit lookahead)
  spec evacuated = self
  lookahead.blocks_repacked += ids.size
  if not ids.is_empty() { @list_uncounted() }
  proof if was_sound { closing_keeps_counts(evacuated, self, entries) }
  report = Repacked {
    blocks: chosen.size,
    moved_bytes: chosen.sum(block => Int(block.live_bytes)),
    reclaimed_bytes: chosen.sum(block => Int(block.dead_bytes)),
  }

  proof the_first_are_the_worst(old self, usage, wasteful, report)
  report
}

// The ids are in order, since blocks with neighboring ids often have neighboring entries.
fn Blocks.evacuate_in_waves(
  edit self,
  edit entries: [Entry],
  ids: [u32],
  edit lookahead: Lookahead,
) {
  spec was_fit =
    (old self).can_evacuate(old entries, ids) and (old lookahead).is_true_of(old self, old entries)

  claim if was_fit {
    @has_evacuated(old self, entries, old entries, ids) and lookahead.is_true_of(self, entries)
  }

  claim @live_bytes == old @live_bytes

  wave_size = @wave_size()
  var done: Size = 0
  while done < ids.size {
    invariant if was_fit {
      @has_evacuated(old self, entries, old entries, ids[..done])
        and lookahead.is_true_of(self, entries)
    }

    wave = ids[done..min(done + wave_size, ids.size)]
    spec (before, earlier_entries, knew) = (self, entries, lookahead)
    proof if was_fit {
      next_wave_is_ready(old self, before, old entries, entries, ids, done, done + wave.size)
    }

    positions = @positions_for(entries, wave, edit lookahead)
    @evacuate(edit entries, wave, positions)
    proof if was_fit {
      lookahead_outlasts_a_wave(knew, lookahead, before, self, earlier_entries, entries, wave)
    }

    done += wave.size
  }
}

fn Blocks.positions_for(
  self,
  entries: [Entry],
  ids: [u32],
  edit lookahead: Lookahead,
) -> List<Int> {
  spec was_true = (old lookahead).is_true_of(self, entries) and are_rising(ids)

  claim if was_true { result == referrers_of(entries, ids) }
  claim lookahead.has_forgotten(old lookahead, ids)

  if lookahead.take_positions(ids) is some(known) {
    proof if was_true {
      known_positions_are_the_referrers(old lookahead, self, entries, ids, known)
    }

    return known
  }

  wanted = BlockSet(@slots.size, ids)
  wanted.positions_in(entries)
}

// The blocks with dead bytes, those with the most first. A tie goes to the one with less to copy.
fn by_waste(usage: [BlockUsage]) -> List<BlockUsage> {
  claim is_permutation(result, usage.filter(block => block.dead_bytes > 0))
  claim every j, later in result {
    every i in 0..j { result[i].dead_bytes >= later.dead_bytes }
  }

  var wasteful = usage.filter(block => block.dead_bytes > 0)
  wasteful.sort_by_int(block => block.live_bytes)
  wasteful.sort_by_int(block => -block.dead_bytes)
  wasteful
}

// It leaves out the open block, since a repack may give that more entries.
fn Blocks.positions_by_block(self, entries: [Entry], blocks: [BlockUsage]) -> Map<u32, List<Int>> {
  claim every id, positions in result {
    @open != id and blocks.any(block => block.id == id) and are_positions_in(positions, entries, id)
  }

  ids = blocks.map(block => block.id).filter(id => @open != id)
  wanted = BlockSet(@slots.size, ids)
  positions = wanted.positions_in(entries)
  var lists = List.filled(@slots.size, List<Int>())
  for index, span in spans_at(entries, positions) {
    invariant lists.size == @slots.size
    invariant every id, list in lists {
      list == positions[..index].filter(at => is_in_block(entries, at, u32(id)))
    }

    lists[span.block].push(positions[index])
  }

  spec found = lists
  var by_block = Map<u32, List<Int>>()
  for id in ids {
    invariant lists.size == found.size,
      every other, list in lists { by_block.has(u32(other)) or list == found[other] }
    invariant every known, list in by_block {
      ids.has(known) and are_positions_in(list, entries, known)
    }

    proof filtering_finds_a_blocks_positions(entries, wanted.mask_of(entries), id)
    if not by_block.has(id) { by_block[id] = lists[id].take() }
  }

  by_block
}

fn Lookahead.has_all(self, ids: [u32]) -> Bool { ids.all(id => @positions.has(id)) }

// Forgets these blocks, whose ids are about to be freed. If it knew them all, it returns the
// positions of their entries, in order.
fn Lookahead.take_positions(edit self, ids: [u32]) -> List<Int>? {
  claim @has_forgotten(old self, ids)
  claim if result is some(known) {
    (old self).has_all(ids)
      and known.is_sorted()
      and is_permutation(known, (old self).positions_of(ids))
  }

  var positions = List<Int>(), knew_all = true
  for done, id in ids {
    invariant @has_forgotten(old self, ids[..done])
    invariant if knew_all {
      (old self).has_all(ids[..done]) and positions == (old self).positions_of(ids[..done])
    }

    if @positions.swap_remove(id) is some(known) {
      positions.extend(known)
    } else {
      knew_all = false
    }
  }

  if not knew_all { return none }
  numbers.sort_ints(edit positions)
  positions
}

// Empties and frees some blocks. `positions` has to be all the entries that refer to them, in
// order.
fn Blocks.evacuate(edit self, edit entries: [Entry], ids: [u32], positions: [Int]) {
  spec was_fit =
    (old self).can_evacuate(old entries, ids) and positions == referrers_of(old entries, ids)

  claim if was_fit { @has_evacuated(old self, entries, old entries, ids) }
  claim @live_bytes == old @live_bytes

  var pieces = spans_at(entries, positions)
  spec spans = pieces
  parts: List<List<Part>> = if ids.any(id => @slots[id].may_overlap()) {
    overlaps.find(pieces)
  } else {
    []
  }

  overlaps.merge_pieces(edit pieces, parts)
  prove every index, piece in pieces {
    if was_fit { ids.has(piece.block) }
  } by {
    prove overlaps.is_led(pieces, spans, all_of(parts), index)
  }

  live_before = @live_bytes
  var targets = @copy_pieces(pieces)
  spec (copied, placed) = (self, targets)
  @follow_leaders(edit targets, parts)
  spec followed = self
  relocate(edit entries, positions, pieces, targets)
  @free_all(ids)
  if @live_bytes != live_before { panic("a repack didn't move exactly the live bytes") }

  proof if was_fit {
    move = Move {
      before: old entries,
      after: entries,
      ids,
      spans,
      pieces,
      parts: all_of(parts),
      placed,
      targets,
    }

    selection.positions_rise(mask_for(old entries, ids), entries.size)
    leaders_lead_themselves(pieces, spans, all_of(parts))
    evacuation_is_sound(move, old self, copied, followed, self)
  }
}

fn Blocks.free_all(edit self, ids: [u32]) {
  spec was_fit = (old self).is_tidy()
    and are_rising(ids)
    and every id in ids { (old self).is_closed(id) }

  claim if was_fit { @has_freed(old self, ids) }

  for done, id in ids {
    invariant if was_fit { @has_freed(old self, ids[..done]) }

    @mark_dead(id, @slots[id].live_bytes)
  }
}

// Gives each part its leader's target. Counting the bytes that they share there is put off.
fn Blocks.follow_leaders(edit self, edit targets: [Span], parts: [List<Part>]) {
  spec all = all_of(parts)

  claim if have_leaders(all, targets.size) {
    @has_followed(old self, old targets, all) and are_following(targets, old targets, all, all)
  }

  for number, batch in parts {
    spec earlier = all_of(parts[..number])

    invariant if have_leaders(all, targets.size) {
      @has_followed(old self, old targets, earlier)
        and are_following(targets, old targets, all, earlier)
    }

    for done, part in batch {
      spec so_far = all_of(parts[..number]) + batch[..done]

      invariant if have_leaders(all, targets.size) {
        @has_followed(old self, old targets, so_far)
          and are_following(targets, old targets, all, so_far)
      }

      target = copy targets[part.leader]
      targets[part.index] = target
      @slots[target.block].shares = none
    }
  }
}

// Copies pieces of blocks that aren't the open one, and returns where each went.
fn Blocks.copy_pieces(edit self, pieces: [Span]) -> List<Span> {
  spec was_fit = (old self).is_tidy()
    and every piece in pieces { (old self).is_closed(piece.block) }

  claim result.size == pieces.size, if was_fit { @has_copied(old self, pieces, result) }

  was_open = @open
  (targets, fillings) = @place_pieces(pieces)
  spec placed = self
  @fill_blocks(fillings, pieces, targets)
  if was_open is some(id) and @open != id { @contents[id].shrink_to_fit() }
  proof if was_fit {
    filling_copies_the_pieces(old self, placed, self, fillings, pieces, targets)
  }

  targets
}

// Each block's bytes are lent to its filling, so that one core can add to them.
fn Blocks.fill_blocks(edit self, fillings: [Filling], pieces: [Span], targets: [Span]) {
  require targets.size == pieces.size

  spec was_fit = are_apart(fillings) and every filling in fillings {
    every piece in pieces { piece.block != filling.id }
  }

  claim if was_fit { @has_filled(old self, fillings, pieces, targets) }

  var lent = @lend_bytes(fillings)
  spec (lender, unfilled) = (self, lent)
  lent.parallel_each((index, edit bytes) => {
    invariant every done in 0..index {
      @fills(fillings[done], pieces, targets, unfilled[done], lent[done])
    }

    bytes = @filled(bytes.take(), fillings[index], pieces, targets)
  })

  spec full = lent
  for index, filling in fillings {
    invariant if was_fit {
      every done in 0..index { @contents[fillings[done].id] == full[done] }
    }

    invariant every id, bytes in @contents {
      is_filled(fillings, id) or bytes == lender.contents[id]
    }

    @contents[filling.id] = lent[index].take()
  }

  prove every index, filling in fillings {
    if was_fit {
      (old self).fills(filling, pieces, targets, unfilled[index], full[index])
    }
  } by {
    same_sources_arrive_alike(
      lender,
      old self,
      pieces,
      targets,
      filling.id,
      filling.start,
      filling.end,
    )
  }
}

// Takes the bytes out of the blocks that are to be filled, and counts what they'll be given as
// live.
fn Blocks.lend_bytes(edit self, fillings: [Filling]) -> List<List<u8>> {
  claim result.size == fillings.size,
    if are_apart(fillings) { @has_lent(old self, fillings, result) }

  var lent = List<List<u8>>()
  for filling in fillings {
    var bytes = @contents[filling.id].take()
    added = filling.size - bytes.size
    bytes.reserve_exact(added)
    lent.push(bytes)
    @slots[filling.id].live_bytes += added
    @live_bytes += added
  }

  lent
}

fn Blocks.filled(
  self,
  take start: List<u8>,
  filling: Filling,
  pieces: [Span],
  targets: [Span],
) -> List<u8> {
  require targets.size == pieces.size

  claim @fills(filling, pieces, targets, start, result)

  var bytes = start
  for index in filling.start..filling.end {
    if pieces.get(index + prefetch_distance) is some(later) { @prefetch_span(later) }
    if targets[index].block == filling.id { bytes.extend(@bytes(pieces[index])) }
  }

  bytes
}

// Chooses a place for each piece, as `store` would.
fn Blocks.place_pieces(edit self, pieces: [Span]) -> (List<Span>, List<Filling>) {
  spec was_tidy = (old self).is_tidy()

  claim result.0.size == pieces.size, have_sizes_of(result.0, pieces)
  claim if was_tidy {
    @has_made_room(old self, result.1) and (old self).is_plan(result.1, result.0)
  }

  var targets = List<Span>(), fillings = List<Filling>()
  var open: Size? = none  // This is an index into `fillings`.
  targets.reserve_exact(pieces.size)
  if @open is some(id) {
    open = 0
    fillings.push(Filling { id, start: 0, end: 0, size: @contents[id].size })
  }

  while pieces.get(targets.size) is some(first) {
    decreases pieces.size - targets.size

    var index = fillings.size
    if open is some(last) and fillings[last].size + first.size <= @block_size {
      index = last
    } else {
      id = @new_block()
      proof if was_tidy { plan_takes_a_new_block(old self, fillings, targets, id) }
      fillings.push(Filling { id, start: targets.size, end: targets.size, size: 0 })
      if first.size <= @block_size { (open, @open) = (index, id) }
    }

    spec (earlier_fillings, earlier_targets) = (fillings, targets)
    fillings[index].take_pieces(pieces, max(@block_size, first.size), edit targets)
    proof if was_tidy {
      plan_takes_more_pieces(
        old self,
        earlier_fillings,
        earlier_targets,
        index,
        fillings[index],
        targets,
      )
    }
  }

  (targets, fillings)
}

// Gives this block the next pieces that have no target, for as long as they fit within the limit.
inline fn Filling.take_pieces(edit self, pieces: [Span], limit: Size, edit targets: List<Span>) {
  require targets.size < pieces.size

  claim if have_sizes_of(old targets, pieces) { have_sizes_of(targets, pieces) }
  claim @end == targets.size, @has_taken(old self, old targets, targets)
  claim if old @size + pieces[old targets.size].size <= limit { targets.size > old targets.size }

  var size = @size
  for piece in pieces[targets.size..] {
    if size + piece.size > limit { break }
    targets.push(Span { block: @id, offset: u32(size), size: piece.size })
    size += piece.size
  }

  (@end, @size) = (targets.size, size)
}

// Where a string is once the piece that has it has been copied to `target`.
spec fn is_moved(moved: Span, span: Span, piece: Span, target: Span) -> Bool {
  moved.block == target.block
    and moved.size == span.size
    and moved.offset == target.offset + span.offset - piece.offset
}

spec fn is_relocated(moved: Entry, entry: Entry, piece: Span, target: Span) -> Bool {
  is_moved(moved.place(), entry.place(), piece, target) and moved.is_move_of(entry)
}

spec fn are_places(positions: [Int], size: Int) -> Bool {
  every j, later in positions {
    0 <= later < size and every i in 0..j { positions[i] < later }
  }
}

// The first `done` of the positions have been relocated, and no other entry has changed.
spec fn are_relocated(
  now: [Entry],
  before: [Entry],
  positions: [Int],
  pieces: [Span],
  targets: [Span],
  done: Int,
) -> Bool {
  now.size == before.size
    and 0 <= done <= min(positions.size, min(pieces.size, targets.size))
    and (every i in 0..done {
      0 <= positions[i] < now.size
        and is_relocated(now[positions[i]], before[positions[i]], pieces[i], targets[i])
    })
    and every at, entry in now {
      entry == before[at] or any i in 0..done { positions[i] == at }
    }
}

const relocation_batch = 1 << 12

// Points each of these entries into the copy of its piece.
fn relocate(edit entries: [Entry], positions: [Int], pieces: [Span], targets: [Span]) {
  require pieces.size == positions.size, targets.size == positions.size

  claim if are_places(positions, entries.size) {
    are_relocated(entries, old entries, positions, pieces, targets, positions.size)
  }

  spec before = entries
  var bounds = List.filled_by(
    positions.size.ceil_div(relocation_batch),
    batch => positions[batch * relocation_batch],
  )
  bounds.push(entries.size)
  parallel.parts(edit entries, bounds, (batch, edit part) => {
    invariant if are_places(positions, before.size) {
      are_relocated(
        entries,
        before,
        positions,
        pieces,
        targets,
        min(batch * relocation_batch, positions.size),
      )
    }

    start = batch * relocation_batch
    relocate_batch(
      edit part,
      positions,
      pieces,
      targets,
      start,
      min(start + relocation_batch, positions.size),
    )
  })
}

// `part` begins with the entry at positions[start].
fn relocate_batch(
  edit part: [Entry],
  positions: [Int],
  pieces: [Span],
  targets: [Span],
  start: Int,
  end: Int,
) {
  require pieces.size == positions.size,
    targets.size == positions.size,
    0 <= start < end <= positions.size

  spec rise = every j in start..end {
    every i in start..j { positions[i] < positions[j] }
  }

  claim if rise {
    is_batch_relocated(part, old part, positions, pieces, targets, start, end)
  }

  first = positions[start]
  for index in start..end {
    if positions.get(index + prefetch_distance) is some(later) { part.prefetch(later - first) }
    shift(edit part[positions[index] - first], pieces[index], targets[index])
  }
}

spec fn is_batch_relocated(
  now: [Entry],
  before: [Entry],
  positions: [Int],
  pieces: [Span],
  targets: [Span],
  start: Int,
  done: Int,
) -> Bool {
  first = positions.get(start) else return false
  now.size == before.size
    and done <= min(positions.size, min(pieces.size, targets.size))
    and (every i in start..done {
      at = positions[i] - first
      0 <= at < now.size and is_relocated(now[at], before[at], pieces[i], targets[i])
    })
    and every at, entry in now {
      entry == before[at] or any i in start..done { positions[i] - first == at }
    }
}

inline fn shift(edit entry: Entry, piece: Span, target: Span) {
  claim is_relocated(entry, old entry, piece, target)

  span = entry.span_or_empty()
  entry.relocate(Span {
    block: target.block,
    offset: target.offset + (span.offset - piece.offset),
    size: span.size,
  })
}
