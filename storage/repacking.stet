// Repacking copies a block's live bytes elsewhere and releases them. It never frees a block itself:
// as with any other change, the block goes when its last reference does.
part of blocks

// What a call of `repack` did. reclaimed_bytes are the dead bytes that those blocks had.
pub data Repacked { blocks: Size, moved_bytes: Size, reclaimed_bytes: Size }

// An entry that's waiting to be moved.
type Move { position: Size, span: Span }

// `entries` has to be all the entries that refer to these blocks.
pub fn Blocks.repack(edit self, edit entries: [Entry], max_blocks: Int) -> Repacked {
  require max_blocks >= 0

  chosen = most_wasteful(@usage(), max_blocks)
  if not chosen.is_empty() { @evacuate(edit entries, chosen) }
  Repacked {
    blocks: chosen.size,
    moved_bytes: chosen.sum(block => Int(block.live_bytes)),
    reclaimed_bytes: chosen.sum(block => Int(block.dead_bytes)),
  }
}

// Picks up to `count` blocks, those with the most dead bytes first. A tie goes to the one with less
// to copy.
fn most_wasteful(usage: [BlockUsage], count: Int) -> List<BlockUsage> {
  require count >= 0

  var wasteful = usage.filter(block => block.dead_bytes > 0)
  wasteful.sort_by(block => (-block.dead_bytes, block.live_bytes))
  wasteful.truncate(count)
  wasteful
}

fn Blocks.evacuate(edit self, edit entries: [Entry], chosen: [BlockUsage]) {
  @count_shares(entries)
  var is_chosen = List.filled(@slots.size, false)
  for block in chosen { is_chosen[block.id] = true }
  if @open is some(id) and is_chosen[id] { @open = none }

  // A chosen block's id may be reused during this loop, but only by entries that it has passed.
  var may_overlap = List<Move>()
  for position in 0..entries.size {
    span = entries[position].span() else continue
    if not is_chosen[span.block] { continue }
    if entries.get(position + prefetch_distance) is some(later) { @prefetch(later, 0) }
    if @slots[span.block].may_overlap() {
      may_overlap.push(Move { position, span })
    } else {
      entries[position].relocate(@duplicate(span))
      @release_span(span)
    }
  }

  @move_keeping_overlaps(edit entries, may_overlap)
}

// Splits the entries into groups whose spans overlap, and moves each group as one.
fn Blocks.move_keeping_overlaps(edit self, edit entries: [Entry], take moves: List<Move>) {
  moves.sort_by_int(move => move.span.offset)
  moves.sort_by_int(move => move.span.block)

  var first = 0
  while first < moves.size {
    var union = copy moves[first].span, after = first + 1
    while after < moves.size and union.has_start_of(moves[after].span) {
      union.size = max(union.size, u32(moves[after].span.end() - union.offset))
      after += 1
    }

    @move_group(edit entries, moves[first..after], union)
    first = after
  }
}

// The group is in order of offset, and its spans cover exactly `union`.
fn Blocks.move_group(edit self, edit entries: [Entry], group: [Move], union: Span) {
  target = @duplicate(union)

  // Each new byte comes with one reference, which goes to the first entry that covers it.
  var covered = 0
  for move in group {
    start = Int(move.span.offset) - union.offset
    end = start + move.span.size
    if start < covered { @share_span(target.part(start, min(end, covered))) }
    covered = max(covered, end)
    entries[move.position].relocate(target.part(start, end))
    @release_span(move.span)
  }
}

// Copies a span's bytes out of a block that isn't the open one.
fn Blocks.duplicate(edit self, span: Span) -> Span {
  id = @block_with_room(span.size)
  offset = u32(@contents[id].size)
  @contents.edit_two(span.block, id, (edit source, edit target) => {
    target.extend(source[span.offset..span.end()])
  })

  @slots[id].live_bytes += span.size
  @live_bytes += span.size
  Span { block: id, offset, size: span.size }
}
