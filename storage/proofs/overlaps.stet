// The parts that are found for each cluster, and for each block, agree with each other.
part of overlaps

spec fn Cluster.is_of(self, members: [Reference]) -> Bool {
  (any member in members { member.index == @leader })
    and (every member in members { member.span.is_within(@union) })
    and every at in Int(@union.offset)..@union.end() {
      any member in members { member.span.covers(@union.block, at) }
    }
}

spec fn Cluster.parts(self, members: [Reference]) -> [Part] {
  members.filter(member => @needs_part(member)).map(member => @part(member))
}

spec fn Part.piece(self, spans: [Span]) -> Span {
  Span { block: spans.get(@index)?.block else 0, offset: @offset, size: @size }
}

pub spec fn are_parts_of(parts: [Part], spans: [Span]) -> Bool {
  opaque

  claim result or parts.size > 0

  every part in parts {
    part.has_a_leader(parts, spans)
      and part.is_covered(parts, spans)
      and every other in parts { part.agrees_with(other, spans) }
  }
}

spec fn Part.has_a_leader(self, parts: [Part], spans: [Span]) -> Bool {
  @index < spans.size
    and @leader < spans.size
    and spans[@index].block == spans[@leader].block
    and (@index == @leader or @size == 0)
    and ((any other in parts { other.index == @leader })
      or (spans[@index].is_within(spans[@leader]) and @offset == spans[@leader].offset))
}

spec fn Part.is_covered(self, parts: [Part], spans: [Span]) -> Bool {
  every at in Int(@offset)..Int(@offset) + @size { has_follower_at(parts, spans, @index, at) }
}

spec fn has_follower_at(parts: [Part], spans: [Span], leader: Int, at: Int) -> Bool {
  any other in parts {
    other.leader == leader and spans.get(other.index) is some(span) and span.covers(span.block, at)
  }
}

spec fn Part.agrees_with(self, other: Part, spans: [Span]) -> Bool {
  (other.index != @index or other == self)
    and if other.index == @leader {
      other.leader == other.index
        and other.offset == @offset
        and @index < spans.size
        and spans[@index].is_within(other.piece(spans))
    }
}

spec fn are_among(parts: [Part], members: [Reference]) -> Bool {
  every part in parts {
    (any member in members { member.index == part.index })
      and any member in members { member.index == part.leader }
  }
}

spec fn are_in_block(parts: [Part], spans: [Span], block: u32) -> Bool {
  every part in parts { part.index < spans.size and spans[part.index].block == block }
}

proof fn cluster_has_its_parts(cluster: Cluster, members: [Reference], spans: [Span]) {
  require cluster.is_of(members), every member in members { spans.get(member.index) == member.span }

  spec parts = cluster.parts(members)
  claim are_parts_of(parts, spans), are_among(parts, members)

  prove every part in parts { part.has_a_leader(parts, spans) }
}

proof fn clusters_have_their_own_parts(
  earlier: [Part],
  later: [Part],
  bundle: [Reference],
  start: Int,
  end: Int,
  spans: [Span],
) {
  require are_parts_of(earlier, spans), are_parts_of(later, spans), 0 <= start <= end <= bundle.size
  require are_among(earlier, bundle[..start]), are_among(later, bundle[start..end])
  require every j, member in bundle {
    every i in 0..j { bundle[i].index != member.index }
  }

  claim are_parts_of(earlier + later, spans), are_among(earlier + later, bundle[..end])
}

pub proof fn batch_is_next(batches: [List<Part>], number: Int) {
  require 0 <= number < batches.size

  claim all_of(batches[..number + 1]) == all_of(batches[..number]) + batches[number]
  claim every part in batches[number] { all_of(batches).has(part) }
}

proof fn blocks_have_their_own_parts(
  batches: [List<Part>],
  bundles: Bundles,
  spans: [Span],
  end: Int,
) {
  require bundles.are_of(spans), batches.size == bundles.count(), 0 <= end <= batches.size
  require every k, batch in batches {
    are_parts_of(batch, spans) and are_in_block(batch, spans, bundles.at(k)[0].span.block)
  }

  decreases end

  claim are_parts_of(all_of(batches[..end]), spans)
  claim every part in all_of(batches[..end]) {
    part.index < spans.size
      and any k in 0..end { spans[part.index].block == bundles.at(k)[0].span.block }
  }

  if end == 0 { return }
  blocks_have_their_own_parts(batches, bundles, spans, end - 1)
  batch_is_next(batches, end - 1)
  unfold are_parts_of(batches[end - 1], spans)
}

spec fn piece_for(parts: [Part], spans: [Span], index: Int) -> Span {
  require 0 <= index < spans.size

  if part_at(parts, index) is some(part) { part.piece(spans) } else { spans[index] }
}

spec fn pieces_for(parts: [Part], spans: [Span]) -> [Span] {
  range_list(0, spans.size).map(index => piece_for(parts, spans, index))
}

spec fn are_merged(pieces: [Span], spans: [Span], all: [Part], done: [Part]) -> Bool {
  pieces.size == spans.size and every index, piece in pieces {
    piece == piece_for(all, spans, index)
      or (piece == spans[index] and every part in done { part.index != index })
  }
}

proof fn parts_make_a_piece(parts: [Part], spans: [Span], index: Int) {
  require are_parts_of(parts, spans), 0 <= index < spans.size

  spec pieces = pieces_for(parts, spans)
  claim is_led(pieces, spans, parts, index), is_needed(pieces, spans, parts, index)

  prove every part in parts { part_at(parts, part.index) == part }
}

proof fn parts_make_pieces(parts: [Part], spans: [Span]) {
  require are_parts_of(parts, spans)

  spec pieces = pieces_for(parts, spans)
  claim are_pieces_of(pieces, spans, parts)

  prove every index in 0..spans.size {
    is_led(pieces, spans, parts, index) and is_needed(pieces, spans, parts, index)
  } by {
    parts_make_a_piece(parts, spans, index)
  }
}
