// Finds the entries that refer to some of the blocks.
import parallel
import sorted/numbers
import ./buckets { Batch }
import ./entry { Entry, Span }
import ./selection { bits_where, positions_of }

const batch_size = 1 << 15

// It has a flag for each block, and then one that's always false, for inline entries.
pub type BlockSet { is_member: List<Bool> }
  claim @is_member.size > 0 and not @is_member[@is_member.size - 1]

pub spec fn BlockSet.has(self, id: Int) -> Bool { 0 <= id < @is_member.size and @is_member[id] }

pub spec fn BlockSet.has_block_of(self, entry: Entry) -> Bool {
  not entry.is_inline() and @has(entry.place().block)
}

pub fn BlockSet.new(slot_count: Size, ids: [u32]) -> BlockSet {
  claim every id: u32 { result.has(id) == ids.has(id) }

  var is_member = List.filled(slot_count + 1, false)
  for id in ids { is_member[..slot_count][id] = true }
  BlockSet { is_member }
}

// A bit for each of up to 64 entries, which is set if it refers to one of these blocks.
pub inline fn BlockSet.referrers(self, entries: [Entry]) -> u64 {
  require entries.size <= 64

  claim every k in 0..64 {
    has_bit(result, k) == (k < entries.size and @has_block_of(entries[k]))
  }

  flags = @is_member[..]
  bits_where(entries, entry => flags.get(entry.block_or(flags.size - 1)) == true)
}

// The positions of the entries that refer to these blocks, in order.
pub fn BlockSet.positions_in(self, entries: [Entry]) -> List<Int> {
  batches = parallel.filled_by(entries.size.ceil_div(batch_size), batch => {
    var positions = List<Int>()
    end = min((batch + 1) * batch_size, entries.size)
    for number in batch * batch_size / 64..end.ceil_div(64) {
      for line in 0..16 { entries.prefetch((number + 2) * 64 + line * 4) }
      referrers = @referrers(entries.chunk_up_to(number, 64))
      for position in positions_of(number, referrers) { positions.push(position) }
    }

    positions
  })

  batches.flatten()
}

// The spans of the long strings at these positions.
pub fn spans_at(entries: [Entry], positions: [Int]) -> List<Span> {
  parallel.map(positions, position => entries[position].span_or_empty())
}

// A span, and its index in a list.
pub data Reference { index: Size, span: Span }

const bucket_count = 1 << 9

// Calls `f` for each block that the spans are in, with those spans in order of offset.
pub fn map_by_location<T: Owned>(spans: [Span], f: pure fn([Reference]) -> T) -> List<T> {
  var references = parallel.filled_by(spans.size, index => Reference { index, span: spans[index] })
  if spans.size <= batch_size {
    sort_by_location(edit references)
  } else {
    sort_in_buckets(edit references)
  }

  var by_block = List<[Reference]>(), rest = references[..]
  while rest.first() is some(first) {
    count = rest.partition_point(reference => reference.span.block == first.span.block)
    by_block.push(rest[..count])
    rest = rest[count..]
  }

  parallel.map(by_block, f)
}

fn sort_in_buckets(edit references: [Reference]) {
  batches = parallel.filled_by(
    buckets.batch_count(references.size),
    number => deal_batch(references, number),
  )
  bounds = buckets.bounds_of(batches, bucket_count)
  parallel.parts(edit references, bounds, (bucket, edit part) => {
    buckets.gather(batches, bucket, edit part)
    sort_by_location(edit part)
  })
}

fn bucket_of(reference: Reference) -> u16 { u16(reference.span.block % bucket_count) }

fn deal_batch(references: [Reference], number: Size) -> Batch<Reference> {
  require number < buckets.batch_count(references.size)

  batch = buckets.batch_of(references, number)
  blank = Reference { index: 0, span: Span { block: 0, offset: 0, size: 0 } }
  Batch.deal(batch, batch.map(bucket_of), bucket_count, blank)
}

fn sort_by_location(edit references: [Reference]) {
  if references.size < 2 { return }
  var ids: u32 = 0, offsets: u32 = 0
  for reference in references {
    ids |= reference.span.block
    offsets |= reference.span.offset
  }

  // A location and an index nearly always fit in one number, and those sort fastest.
  (offset_bits, index_bits) = (offsets.bit_width(), u64(references.size).bit_width())
  if ids.bit_width() + offset_bits + index_bits > 64 {
    return references.sort_by(reference => (reference.span.block, reference.span.offset))
  }

  var keys = List.filled_by(references.size, index => {
    span = references[index].span
    (((u64(span.block) << offset_bits) | u64(span.offset)) << index_bits) | u64(index)
  })

  numbers.sort_u64s(edit keys)
  unsorted = references.list()
  for index, key in keys {
    references[index] = unsorted[Int(key & ((u64(1) << index_bits) - 1))]
  }
}
