// Finds the entries that refer to some of the blocks.
part proofs/references

import parallel
import sorted/numbers
import ./buckets { Batch, in_bucket, range_of }
import ./entry { Entry, Span }
import ./selection { bits_where, positions_before, positions_of }

const batch_size = 1 << 15

// It has a flag for each block, and then one that's always false, for inline entries.
pub type BlockSet { is_member: List<Bool> } where is_member.size > 0
  claim not @is_member[@is_member.size - 1]

pub spec fn BlockSet.has(self, id: Int) -> Bool { 0 <= id < @is_member.size and @is_member[id] }

pub spec fn BlockSet.has_block_of(self, entry: Entry) -> Bool {
  not entry.is_inline() and @has(entry.place().block)
}

pub fn BlockSet.new(slot_count: Size, ids: [u32]) -> BlockSet {
  claim every id: u32 { result.has(id) == ids.has(id) }

  var is_member = List.filled(slot_count + 1, false)
  for id in ids { is_member[..slot_count][id] = true }
  BlockSet { is_member }
}

// A bit for each of up to 64 entries, which is set if it refers to one of these blocks.
pub inline fn BlockSet.referrers(self, entries: [Entry]) -> u64 {
  require entries.size <= 64

  claim every k in 0..64 {
    has_bit(result, k) == (k < entries.size and @has_block_of(entries[k]))
  }

  flags = @is_member[..]
  bits_where(entries, entry => flags.get(entry.block_or(flags.size - 1)) == true)
}

pub spec fn BlockSet.mask_of(self, entries: [Entry]) -> [Bool] {
  entries.map(entry => @has_block_of(entry))
}

// The positions of the entries that refer to these blocks, in order.
pub fn BlockSet.positions_in(self, entries: [Entry]) -> List<Int> {
  spec mask = @mask_of(entries)

  claim result == positions_before(mask, entries.size)

  batches = parallel.filled_by(
    entries.size.ceil_div(batch_size),
    batch => @positions_in_batch(entries, batch),
  )
  proof batches_join_up(mask, batches, batches.size)
  proof selection.none_past_the_end(mask, batches.size * batch_size)
  batches.flatten()
}

fn BlockSet.positions_in_batch(self, entries: [Entry], batch: Size) -> List<Int> {
  require batch < entries.size.ceil_div(batch_size)

  spec mask = @mask_of(entries)

  claim is_batch_of(result, mask, batch)

  var positions = List<Int>()
  end = min((batch + 1) * batch_size, entries.size)
  for number in batch * (batch_size / 64)..end.ceil_div(64) {
    invariant positions_before(mask, 64 * number)
      == positions_before(mask, batch * batch_size) + positions

    for line in 0..16 { entries.prefetch((number + 2) * 64 + line * 4) }
    referrers = @referrers(entries.chunk_up_to(number, 64))
    proof selection.word_lists_its_positions(mask, number, referrers)
    spec expected = positions + selection.bit_positions(number, referrers)
    for position in positions_of(number, referrers) {
      invariant positions + _rest.remaining() == expected

      positions.push(position)
    }
  }

  proof if end == entries.size { selection.none_past_the_end(mask, 64 * end.ceil_div(64)) }

  positions
}

// The spans of the long strings at these positions.
pub fn spans_at(entries: [Entry], positions: [Int]) -> List<Span> {
  claim result.size == positions.size
  claim every index, position in positions {
    0 <= position < entries.size and result[index] == entries[position].place()
  }

  parallel.map(positions, position => entries[position].span_or_empty())
}

// A span, and its index in a list.
pub data Reference { index: Size, span: Span }

pub spec fn references_to(spans: [Span]) -> [Reference] {
  require spans.size <= 1 << 48

  claim result.size == spans.size
  claim every index, reference in result {
    reference.index == index and reference.span == spans[index]
  }

  span = spans.last() else return []
  references_to(spans[..spans.size - 1]) + [Reference { index: spans.size - 1, span }]
}

// References in a bundle for each block, with where each bundle starts, and where the last ends.
pub type Bundles { references: List<Reference>, bounds: List<Size> } where bounds.size > 0
  claim every k in 1..@bounds.size { @bounds[k - 1] < @bounds[k] <= @references.size }

pub fn Bundles.count(self) -> Size { @bounds.size - 1 }

pub fn Bundles.at(self, number: Size) -> [Reference] {
  require number < @count()

  claim result.size > 0

  @references[@bounds[number]..@bounds[number + 1]]
}

// Each bundle has all the spans that are in one block, in order of offset.
pub spec fn Bundles.are_of(self, spans: [Span]) -> Bool {
  every k in 0..@count() {
    is_bundle_of(@at(k), spans) and every j in 0..k { @at(j)[0].span.block != @at(k)[0].span.block }
  }
}

pub spec fn is_bundle_of(bundle: [Reference], spans: [Span]) -> Bool {
  opaque

  claim if result { is_bundle(bundle) }

  is_bundle(bundle)
    and spans.size <= 1 << 48
    and is_permutation(
      bundle,
      references_to(spans).filter(other => other.span.block == bundle[0].span.block),
    )
}

pub spec fn is_bundle(bundle: [Reference]) -> Bool {
  bundle.size > 0 and every j, later in bundle {
    later.span.block == bundle[0].span.block
      and every i in 0..j { bundle[i].span.offset <= later.span.offset }
  }
}

const bucket_count = 1 << 9

pub fn bundle_by_block(spans: [Span]) -> Bundles {
  claim result.are_of(spans)

  var references = parallel.filled_by(spans.size, index => Reference { index, span: spans[index] })
  if spans.size <= batch_size {
    sort_by_location(edit references)
  } else {
    sort_in_buckets(edit references)
  }

  proof ordered_blocks_are_together(references, spans.size > batch_size)

  bounds = block_bounds(references)
  bundles = Bundles { references, bounds }
  proof runs_are_bundles(bundles, spans)
  bundles
}

fn block_bounds(sorted: [Reference]) -> List<Size> {
  proved require are_together(sorted)
  claim result.size > 0,
    every k in 1..result.size { is_whole_run(sorted, result[k - 1], result[k]) }

  var bounds: List<Size> = [0], start: Size = 0
  while start < sorted.size {
    invariant bounds.last() == start,
      every k in 1..bounds.size { is_whole_run(sorted, bounds[k - 1], bounds[k]) }

    block = sorted[start].span.block
    end = start + 1 + sorted[start + 1..].partition_point(later => later.span.block == block)
    bounds.push(end)
    start = end
  }

  bounds
}

fn sort_in_buckets(edit references: [Reference]) {
  claim is_permutation(references, old references), are_in_order(references, true)

  spec unsorted = references
  spec labels = unsorted.map(reference => bucket_of(reference))
  batches = parallel.filled_by(
    buckets.batch_count(references.size),
    number => deal_batch(references, number),
  )
  bounds = buckets.bounds_of(batches, bucket_count)
  proof buckets.batches_make_buckets(batches, unsorted, labels, bounds)
  parallel.parts(edit references, bounds, (bucket, edit part) => {
    invariant every done in 0..bucket {
      is_sorting_of(
        range_of(references, bounds, done),
        in_bucket(unsorted, labels, done, unsorted.size),
      )
    }

    sort_bucket(batches, bucket, edit part)
  })

  proof sorted_buckets_are_in_order(unsorted, bounds, references)
}

fn bucket_of(reference: Reference) -> u16 { u16(reference.span.block % bucket_count) }

fn deal_batch(references: [Reference], number: Size) -> Batch<Reference> {
  require number < buckets.batch_count(references.size)

  claim result.is_dealt_from(
    references,
    references.map(reference => bucket_of(reference)),
    number,
    bucket_count,
  )

  batch = buckets.batch_of(references, number)
  labels = batch.map(reference => bucket_of(reference))
  blank = Reference { index: 0, span: Span { block: 0, offset: 0, size: 0 } }
  Batch.deal(batch, labels, bucket_count, blank)
}

fn sort_bucket(batches: [Batch<Reference>], bucket: Size, edit part: [Reference]) {
  spec dealt = buckets.gathered(batches, bucket, batches.size)

  claim if part.size == dealt.size { is_sorting_of(part, dealt) }

  buckets.gather(batches, bucket, edit part)
  sort_by_location(edit part)
}

fn sort_by_location(edit references: [Reference]) {
  claim is_permutation(references, old references), are_in_order(references, false)

  if references.size < 2 { return }
  var max_id: u32 = 0, max_offset: u32 = 0
  for done, reference in references {
    invariant every earlier in references[..done] {
      earlier.span.block <= max_id and earlier.span.offset <= max_offset
    }

    max_id = max(max_id, reference.span.block)
    max_offset = max(max_offset, reference.span.offset)
  }

  // A location and an index nearly always fit in one number, and those sort fastest.
  layout = KeyLayout {
    offset_bits: max_offset.bit_width(),
    index_bits: u64(references.size).bit_width(),
  }

  if max_id.bit_width() + layout.offset_bits + layout.index_bits >= 64 {
    return references.sort_by(reference => (reference.span.block, reference.span.offset))
  }

  sort_by_keys(edit references, layout)
}

fn sort_by_keys(edit references: [Reference], layout: KeyLayout) {
  proved require every index, reference in references { layout.fits(reference.span, u64(index)) }
  claim is_permutation(references, old references), are_in_order(references, false)

  var keys =
    List.filled_by(references.size, index => layout.key(references[index].span, u64(index)))
  spec unsorted_keys = keys
  numbers.sort_u64s(edit keys)
  unsorted = references.list()
  for index, key in keys { references[index] = unsorted[layout.index_in(key)] }

  proof sorted_keys_sort_references(layout, unsorted, unsorted_keys, keys, references)
}

type BitCount = Int where 0 <= it < 63

// A key has a block's id, then an offset, and an index in its lowest bits.
type KeyLayout { offset_bits: BitCount, index_bits: BitCount }

inline fn KeyLayout.key(self, span: Span, index: u64) -> u64 {
  (((u64(span.block) <<% @offset_bits) | u64(span.offset)) <<% @index_bits) | index
}

inline fn KeyLayout.index_in(self, key: u64) -> Int { Int(key & ((u64(1) << @index_bits) - 1)) }
