// Repacking copies the live bytes of some blocks to others, in the order of their entries, so that
// strings that are read in turn are then near each other.
part of blocks

// What a call of `repack` did. reclaimed_bytes are the dead bytes that those blocks had.
pub data Repacked { blocks: Size, moved_bytes: Size, reclaimed_bytes: Size }

// A block that's to be given those of the pieces in start..end that have it as their target.
type Filling { id: u32, start: Size, end: Size, size: Size, bytes: List<u8> = [] }

// What a run of repacks remembers, so that most of them need no pass over the entries. It's only
// good until something else changes those.
pub type Lookahead {
  blocks_repacked: Size,
  positions: Map<u32, List<Int>>,  // The entries of each block that's likely to be chosen next.
}

pub fn Lookahead.new() -> Lookahead { Lookahead { blocks_repacked: 0, positions: Map() } }

// `entries` has to be all the entries that refer to these blocks.
pub fn Blocks.repack(
  edit self,
  edit entries: [Entry],
  max_blocks: Int,
  edit lookahead: Lookahead,
) -> Repacked {
  require max_blocks >= 0

  wasteful = by_waste(@usage())
  chosen = wasteful.first_items(max_blocks)
  ids = chosen.map(block => block.id)
  if @open is some(id) and ids.has(id) { @open = none }

  // The longer a run of small repacks has gone on, the further it looks ahead.
  reach = min(8 * lookahead.blocks_repacked, @wave_size())
  if reach >= 3 * ids.size and not lookahead.has_all(ids) {
    lookahead.positions = @positions_by_block(entries, wasteful.first_items(reach))
  }

  // Blocks with neighboring ids often have neighboring entries.
  for wave in ids.sorted().chunks(@wave_size()) {
    positions =
      lookahead.take_positions(wave) else BlockSet(@slots.size, wave).positions_in(entries)
    @evacuate(edit entries, wave, positions)
  }

  lookahead.blocks_repacked += ids.size
  if not ids.is_empty() { @list_uncounted() }
  Repacked {
    blocks: chosen.size,
    moved_bytes: chosen.sum(block => Int(block.live_bytes)),
    reclaimed_bytes: chosen.sum(block => Int(block.dead_bytes)),
  }
}

// The blocks with dead bytes, those with the most first. A tie goes to the one with less to copy.
fn by_waste(usage: [BlockUsage]) -> List<BlockUsage> {
  var wasteful = usage.filter(block => block.dead_bytes > 0)
  wasteful.sort_by_int(block => block.live_bytes)
  wasteful.sort_by_int(block => -block.dead_bytes)
  wasteful
}

// It leaves out the open block, since a repack may give that more entries.
fn Blocks.positions_by_block(self, entries: [Entry], wanted: [BlockUsage]) -> Map<u32, List<Int>> {
  ids = wanted.map(block => block.id).filter(id => @open != id)
  positions = BlockSet(@slots.size, ids).positions_in(entries)
  var lists = List.filled(@slots.size, List<Int>())
  for index, span in spans_at(entries, positions) { lists[span.block].push(positions[index]) }
  Map.of(ids, id => (id, lists[id].take()))
}

fn Lookahead.has_all(self, ids: [u32]) -> Bool { ids.all(id => @positions.has(id)) }

// Forgets these blocks, whose ids are about to be freed. If it knew them all, it returns the
// positions of their entries, in order.
fn Lookahead.take_positions(edit self, ids: [u32]) -> List<Int>? {
  known = ids.filter_map(id => @positions.swap_remove(id))
  if known.size < ids.size { return none }
  var positions = known.flatten()
  numbers.sort_ints(edit positions)
  positions
}

// Empties and frees some blocks. `positions` has to be all the entries that refer to them, in
// order.
fn Blocks.evacuate(edit self, edit entries: [Entry], ids: [u32], positions: [Int]) {
  var pieces = spans_at(entries, positions)
  parts: List<List<Part>> = if ids.any(id => @slots[id].may_overlap()) {
    overlaps.find(pieces)
  } else {
    []
  }

  overlaps.merge_pieces(edit pieces, parts)

  live_before = @live_bytes
  var targets = @copy_pieces(pieces)
  @follow_leaders(edit targets, parts)
  relocate(edit entries, positions, pieces, targets)
  for id in ids { @mark_dead(id, @slots[id].live_bytes) }
  if @live_bytes != live_before { panic("a repack didn't move exactly the live bytes") }
}

fn Blocks.follow_leaders(edit self, edit targets: [Span], parts: [List<Part>]) {
  for batch in parts {
    for part in batch {
      targets[part.index] = targets[part.leader]
      @slots[targets[part.leader].block].shares = none
    }
  }
}

// Copies pieces of blocks that aren't the open one, and returns where each went.
fn Blocks.copy_pieces(edit self, pieces: [Span]) -> List<Span> {
  var fillings = List<Filling>()
  was_open = @open
  targets = @place_pieces(pieces, edit fillings)
  for edit filling in fillings {
    filling.bytes = @contents[filling.id].take()
    added = filling.size - filling.bytes.size
    filling.bytes.reserve_exact(added)
    @slots[filling.id].live_bytes += added
    @live_bytes += added
  }

  fillings.parallel_each((_, edit filling) => {
    var bytes = filling.bytes.take()
    for index in filling.start..filling.end {
      if pieces.get(index + prefetch_distance) is some(later) { @prefetch_span(later) }
      if targets[index].block == filling.id { bytes.extend(@bytes(pieces[index])) }
    }

    filling.bytes = bytes
  })

  for filling in take fillings { @contents[filling.id] = filling.bytes }
  if was_open is some(id) and @open != id { @contents[id].shrink_to_fit() }
  targets
}

// Chooses a place for each piece, as `store` would.
fn Blocks.place_pieces(edit self, pieces: [Span], edit fillings: List<Filling>) -> List<Span> {
  var targets = List<Span>(), open: Int? = none  // This is an index into `fillings`.
  targets.reserve_exact(pieces.size)
  if @open is some(id) {
    open = fillings.size
    fillings.push(Filling { id, start: 0, end: 0, size: @contents[id].size })
  }

  while pieces.get(targets.size) is some(first) {
    var index = fillings.size
    if open is some(last) and fillings[last].size + first.size <= @block_size {
      index = last
    } else {
      fillings.push(Filling { id: @new_block(), start: targets.size, end: 0, size: 0 })
      if first.size <= @block_size { (open, @open) = (index, fillings[index].id) }
    }

    (block, limit) = (fillings[index].id, max(@block_size, first.size))
    var size = fillings[index].size
    for piece in pieces[targets.size..] {
      if size + piece.size > limit { break }
      targets.push(Span { block, offset: u32(size), size: piece.size })
      size += piece.size
    }

    (fillings[index].end, fillings[index].size) = (targets.size, size)
  }

  targets
}

// Where a string is once the piece that has it has been copied to `target`.
spec fn is_moved(moved: Span, span: Span, piece: Span, target: Span) -> Bool {
  moved.block == target.block
    and moved.size == span.size
    and moved.offset == target.offset + span.offset - piece.offset
}

spec fn is_relocated(moved: Entry, entry: Entry, piece: Span, target: Span) -> Bool {
  is_moved(moved.place(), entry.place(), piece, target) and moved.is_move_of(entry)
}

spec fn are_places(positions: [Int], size: Int) -> Bool {
  every j, later in positions {
    0 <= later < size and every i in 0..j { positions[i] < later }
  }
}

// The first `done` of the positions have been relocated, and no other entry has changed.
spec fn are_relocated(
  now: [Entry],
  before: [Entry],
  positions: [Int],
  pieces: [Span],
  targets: [Span],
  done: Int,
) -> Bool {
  now.size == before.size
    and 0 <= done <= min(positions.size, min(pieces.size, targets.size))
    and (every i in 0..done {
      0 <= positions[i] < now.size
        and is_relocated(now[positions[i]], before[positions[i]], pieces[i], targets[i])
    })
    and every at, entry in now {
      entry == before[at] or any i in 0..done { positions[i] == at }
    }
}

const relocation_batch = 1 << 12

// Points each of these entries into the copy of its piece.
fn relocate(edit entries: [Entry], positions: [Int], pieces: [Span], targets: [Span]) {
  require pieces.size == positions.size, targets.size == positions.size

  claim if are_places(positions, entries.size) {
    are_relocated(entries, old entries, positions, pieces, targets, positions.size)
  }

  spec before = entries
  var bounds = List.filled_by(
    positions.size.ceil_div(relocation_batch),
    batch => positions[batch * relocation_batch],
  )
  bounds.push(entries.size)
  parallel.parts(edit entries, bounds, (batch, edit part) => {
    invariant if are_places(positions, before.size) {
      are_relocated(
        entries,
        before,
        positions,
        pieces,
        targets,
        min(batch * relocation_batch, positions.size),
      )
    }

    start = batch * relocation_batch
    relocate_batch(
      edit part,
      positions,
      pieces,
      targets,
      start,
      min(start + relocation_batch, positions.size),
    )
  })
}

// `part` begins with the entry at positions[start].
fn relocate_batch(
  edit part: [Entry],
  positions: [Int],
  pieces: [Span],
  targets: [Span],
  start: Int,
  end: Int,
) {
  require pieces.size == positions.size,
    targets.size == positions.size,
    0 <= start < end <= positions.size

  spec rise = every j in start..end {
    every i in start..j { positions[i] < positions[j] }
  }

  claim if rise {
    is_batch_relocated(part, old part, positions, pieces, targets, start, end)
  }

  first = positions[start]
  for index in start..end {
    invariant if rise {
      is_batch_relocated(part, old part, positions, pieces, targets, start, index)
    }

    if positions.get(index + prefetch_distance) is some(later) { part.prefetch(later - first) }
    shift(edit part[positions[index] - first], pieces[index], targets[index])
  }
}

spec fn is_batch_relocated(
  now: [Entry],
  before: [Entry],
  positions: [Int],
  pieces: [Span],
  targets: [Span],
  start: Int,
  done: Int,
) -> Bool {
  first = positions.get(start) else return false
  now.size == before.size
    and done <= min(positions.size, min(pieces.size, targets.size))
    and (every i in start..done {
      at = positions[i] - first
      0 <= at < now.size and is_relocated(now[at], before[at], pieces[i], targets[i])
    })
    and every at, entry in now {
      entry == before[at] or any i in start..done { positions[i] - first == at }
    }
}

inline fn shift(edit entry: Entry, piece: Span, target: Span) {
  claim is_relocated(entry, old entry, piece, target)

  span = entry.span_or_empty()
  entry.relocate(Span {
    block: target.block,
    offset: target.offset + (span.offset - piece.offset),
    size: span.size,
  })
}
