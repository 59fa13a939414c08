// Finds the strings that share bytes, so that a repack copies those bytes once.
//
// Strings that overlap move as one piece, at the turn of the first, which is their leader.
part proofs/overlaps

import parallel
import ./entry { Span }
import ./references { Bundles, Reference, bundle_by_block, is_bundle, is_bundle_of }

// The string at `index` moves in a piece that begins at `offset`, and it brings `size` bytes of
// that. So the size is 0 unless it's the leader. A leader that covers the rest needs no Part.
pub data Part { index: Size, leader: Size, offset: u32, size: u32 }

// The parts of each block that these spans are in.
pub fn find(spans: [Span]) -> List<List<Part>> {
  claim are_parts_of(all_of(result), spans)

  bundles = bundle_by_block(spans)
  all: ProofOnly<List<Span>> = proof_only(spans)
  batches = parallel.filled_by(bundles.count(), k => find_in_block(bundles.at(k), all))
  proof blocks_have_their_own_parts(batches, bundles, spans, batches.size)
  batches
}

fn find_in_block(bundle: [Reference], spans: ProofOnly<List<Span>>) -> List<Part> {
  proved require is_bundle_of(bundle, spans)
  claim are_parts_of(result, spans), are_in_block(result, spans, bundle[0].span.block)

  proof references.bundle_has_true_indexes(bundle, spans)
  var parts = List<Part>(), first: Size = 0
  while first < bundle.size {
    cluster = Cluster.at_start_of(bundle[first..])
    members = bundle[first..first + cluster.count]
    if cluster.count > 1 {
      spec earlier = parts
      cluster.add_parts(members, edit parts)
      proof cluster_has_its_parts(cluster, members, spans)
      proof clusters_have_their_own_parts(
        earlier,
        cluster.parts(members),
        bundle,
        first,
        first + cluster.count,
        spans,
      )
    }

    first += cluster.count
  }

  parts
}

// Some strings that are joined by their overlaps, with the bytes that they cover between them.
type Cluster { count: Size, leader: Size, union: Span }

inline fn Cluster.at_start_of(bundle: [Reference]) -> Cluster {
  require not bundle.is_empty()

  claim 0 < result.count <= bundle.size, result.is_of(bundle[..result.count])

  var cluster = Cluster { count: 1, leader: bundle[0].index, union: bundle[0].span }
  while bundle.get(cluster.count) is some(next) and cluster.union.covers_start_of(next.span) {
    decreases bundle.size - cluster.count

    cluster.union.size = max(cluster.union.size, u32(next.span.end() - cluster.union.offset))
    cluster.leader = min(cluster.leader, next.index)
    cluster.count += 1
  }

  cluster
}

fn Cluster.needs_part(self, member: Reference) -> Bool {
  member.index != @leader or member.span != @union
}

fn Cluster.part(self, member: Reference) -> Part {
  size = if member.index == @leader { @union.size } else { 0 }
  Part { index: member.index, leader: @leader, offset: @union.offset, size }
}

inline fn Cluster.add_parts(self, members: [Reference], edit parts: List<Part>) {
  claim parts == old parts + @parts(members)

  for member in members {
    if @needs_part(member) { parts.push(@part(member)) }
  }
}

// Turns each string's span into the bytes that are to be copied at its turn.
pub fn merge_pieces(edit pieces: [Span], batches: [List<Part>]) {
  proved require are_parts_of(all_of(batches), pieces)
  claim are_pieces_of(pieces, old pieces, all_of(batches))

  spec (spans, all) = (pieces, all_of(batches))
  proof parts_make_pieces(all, spans)
  for number, batch in batches {
    for done, part in batch {
      invariant are_merged(pieces, spans, all, all_of(batches[..number]) + batch[..done])

      pieces[part.index] = Span { ..pieces[part.index], offset: part.offset, size: part.size }
    }
  }

  prove pieces == pieces_for(all, spans)
}

pub spec fn all_of(batches: [List<Part>]) -> [Part] { batches.flat_map(batch => batch) }

pub spec fn leader_of(parts: [Part], index: Int) -> Int {
  if part_at(parts, index) is some(part) { part.leader } else { index }
}

pub spec fn part_at(parts: [Part], index: Int) -> Part? {
  opaque

  claim if result is some(part) {
    parts.has(part) and part.index == index
  } else {
    every part in parts { part.index != index }
  }

  parts.first_where(part => part.index == index)
}

// Each string is inside its leader's piece, and a piece has no byte that its strings don't.
pub spec fn are_pieces_of(pieces: [Span], spans: [Span], parts: [Part]) -> Bool {
  pieces.size == spans.size
    and (every part in parts {
      part.index < spans.size and part_at(parts, part.index) == part
    })
    and every index in 0..spans.size {
      is_led(pieces, spans, parts, index) and is_needed(pieces, spans, parts, index)
    }
}

pub spec fn is_led(pieces: [Span], spans: [Span], parts: [Part], index: Int) -> Bool {
  leader = leader_of(parts, index)
  pieces.size == spans.size
    and 0 <= index < spans.size
    and 0 <= leader < spans.size
    and leader_of(parts, leader) == leader
    and spans[index].is_within(pieces[leader])
    and pieces[index].block == spans[index].block
    and pieces[index].offset == pieces[leader].offset
    and (index == leader or pieces[index].size == 0)
    and (part_at(parts, index) is not none or pieces[index] == spans[index])
}

pub spec fn is_needed(pieces: [Span], spans: [Span], parts: [Part], index: Int) -> Bool {
  opaque

  piece = pieces.get(index) else return false
  every at in Int(piece.offset)..piece.end() {
    any other, span in spans {
      leader_of(parts, other) == index and span.covers(piece.block, at)
    }
  }
}
