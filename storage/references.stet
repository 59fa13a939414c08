// Finds the entries that refer to some of the blocks.
import parallel
import ./entry { Entry, Span }
import ./selection { bits_where, each_position }

const batch_size = 1 << 15

// It has a flag for each block, and then one that's always false, for inline entries.
pub type BlockSet { is_member: List<Bool> }

pub fn BlockSet.new(slot_count: Size, ids: [u32]) -> BlockSet {
  var is_member = List.filled(slot_count + 1, false)
  for id in ids { is_member[id] = true }
  BlockSet { is_member }
}

// A bit for each of up to 64 entries, which is set if it refers to one of these blocks.
pub inline fn BlockSet.referrers(self, entries: [Entry]) -> u64 {
  flags = @is_member[..]
  bits_where(entries, entry => flags[entry.block_or(flags.size - 1)])
}

// The positions of the entries that refer to these blocks, in order.
pub fn BlockSet.positions_in(self, entries: [Entry]) -> List<Int> {
  parallel
    .filled_by(entries.size.ceil_div(batch_size), batch => {
      var positions = List<Int>()
      for number in batch * batch_size / 64
          ..min((batch + 1) * batch_size, entries.size).ceil_div(64) {
        referrers = @referrers(entries.chunk_up_to(number, 64))
        each_position(number, referrers, position => positions.push(position))
      }

      positions
    })
    .flatten()
}

// The span of the entry whose position is at `index` in a list.
pub data Reference { index: Size, span: Span }

// The spans of the entries at these positions, in order of block and then offset.
pub fn by_location(entries: [Entry], positions: [Int]) -> List<Reference> {
  var references = parallel.filled_by(positions.size, index => {
    Reference { index, span: entries[positions[index]].span_or_empty() }
  })

  parallel.sort_by_int(edit references, reference => location(reference.span))
  references
}

// The id is centered on 0, so that any id and offset fit in an Int.
fn location(span: Span) -> Int { (Int(span.block) - (1 << 31)) * (1 << 32) + span.offset }
