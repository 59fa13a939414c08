// Deals a long list into buckets on all cores, as the first step of sorting it.
import parallel

// A batch fits in a core's cache.
const batch_size = 1 << 15

// Puts the items in order of bucket, keeping their order within each. `classify` writes the bucket
// of each item in a batch, and `finish` is given each bucket while it's still in the cache. Returns
// where each bucket starts, and where the last ends.
pub fn deal<T: Plain>(
  edit items: [T],
  blank: T,
  bucket_count: Size,
  classify: pure fn([T], edit [u16]),
  finish: pure fn(Int, edit [T]),
) -> List<Int> {
  // A core may only write to its own part of a list, so each batch is first dealt by itself.
  var dealt = List.filled(items.size, blank)
  batch_count = items.size.ceil_div(batch_size)
  batch_bounds = List.filled_by(batch_count + 1, batch => min(batch * batch_size, items.size))
  starts = parallel.map_parts(edit dealt, batch_bounds, (batch, edit target) => {
    source = items.chunk_up_to(batch, batch_size)
    var buckets = List.filled(source.size, u16(0))
    classify(source, edit buckets)
    deal_batch(source, buckets, bucket_count, edit target)
  })

  var bounds = List.filled(bucket_count + 1, 0)
  for row in starts {
    for bucket, start in row { bounds[bucket] += start }
  }

  parallel.parts(edit items, bounds, (bucket, edit target) => {
    var filled = 0
    for batch, row in starts {
      if starts.get(batch + 4) is some(later) {
        dealt.prefetch((batch + 4) * batch_size + later[bucket])
      }

      piece = dealt[batch * batch_size..][row[bucket]..row[bucket + 1]]
      target[filled..filled + piece.size].copy_from(piece)
      filled += piece.size
    }

    finish(bucket, edit target)
  })

  bounds
}

// A counting sort. Returns where each bucket starts in `target`, and where the last ends.
fn deal_batch<T: Plain>(
  source: [T],
  buckets: [u16],
  bucket_count: Size,
  edit target: [T],
) -> List<u32> {
  require buckets.size == source.size

  var slots = List.filled(bucket_count + 1, u32(0))
  for bucket in buckets { slots[bucket] += 1 }
  for bucket in 1..slots.size { slots[bucket] += slots[bucket - 1] }
  for index in reverse 0..source.size {
    edit slot = slots[buckets[index]]
    slot -= 1
    target[slot] = source[index]
  }

  slots
}
