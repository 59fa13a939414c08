// Says how early in a long list a key can be. That's nearly always where it first is, or the end of
// the list if it isn't there.
//
// A slot has only part of a key, and a key is left out if its slots are all taken. Either just
// makes the answer too early. So keys that were chosen to collide can't make the table wrong, or
// slow.
part proofs/key_table

import parallel
import ./buckets { Batch }

// Each core fills a bucket at a time, which at this size stays in its cache.
const keys_per_bucket = 1 << 14
const max_buckets = 1 << 10

type BucketCount = Int where 0 < it <= max_buckets

// A key is in one of this many slots in a row, if it's in any.
const max_probes = 64

const vacant = u32.max_value()

type Slot { tag: u32 = 0, position: u32 = vacant }

// A position that doesn't fit is stored as an earlier one, which is still a true answer.
inline fn Slot.new(key: u64, position: Size) -> Slot {
  Slot { tag: tag_of(key), position: u32(min(position, vacant - 1)) }
}

// Whether a search for this tag ends here.
inline fn Slot.stops(self, tag: u32) -> Bool { (@tag == tag) | (@position == vacant) }

inline fn tag_of(key: u64) -> u32 { u32.wrap(key) }

// Maps a random number to one below `count`.
inline fn scaled(number: u32, count: Size) -> Int {
  require count > 0

  claim 0 <= result < count

  Int((u64(number) << 32).mul_high(u64(count)))
}

inline fn bucket_of(key: u64, count: BucketCount) -> u16 { u16(scaled(u32(key >> 32), count)) }

type Bucket { slots: List<Slot> } where slots.size > max_probes

// With more than half of the slots vacant, a search usually ends at the first or the second.
fn Bucket.new(key_count: Size) -> Bucket {
  Bucket { slots: List.filled(2 * key_count + max_probes + 1, Slot {}) }
}

inline fn Bucket.home(self, tag: u32) -> Int { scaled(tag, @slots.size - max_probes) }

// The slot that has this tag, or else the one that it would be given.
inline fn Bucket.find(self, tag: u32) -> Int? {
  claim result == @slot_for(tag)

  home = @home(tag)
  home + try @slots[home..home + max_probes].find_where(slot => slot.stops(tag))
}

inline fn Bucket.add(edit self, added: Slot) {
  claim added.position == vacant or @covers(added)
  claim every slot: Slot {
    if (old self).covers(slot) { @covers(slot) }
  }

  at = @find(added.tag) else return
  @slots[at] = Slot { tag: added.tag, position: min(@slots[at].position, added.position) }
}

pub type KeyTable { size: Size, buckets: List<Bucket> } where 0 < buckets.size <= max_buckets

pub fn KeyTable.new(keys: [u64]) -> KeyTable {
  claim result.is_of(keys)

  count = min(keys.size / keys_per_bucket + 1, max_buckets)
  batches =
    parallel.filled_by(buckets.batch_count(keys.size), number => deal_batch(keys, number, count))

  // A bucket that's dealt more than usual mostly has repeats, which take no room.
  share = keys.size.ceil_div(count)
  filled = parallel.filled_by(count, number => fill_bucket(batches, number, share))
  table = KeyTable { size: keys.size, buckets: filled }
  prove every position, key in keys { table.bound_for(key) <= position } by {
    batch = batches[position / buckets.batch_size]
    prove has_batch(batch, keys, position / buckets.batch_size, count)
  }

  table
}

fn deal_batch(keys: [u64], number: Size, bucket_count: BucketCount) -> Batch<Slot> {
  require number < buckets.batch_count(keys.size)

  claim has_batch(result, keys, number, bucket_count)

  batch = buckets.batch_of(keys, number)
  slots =
    List.filled_by(batch.size, index => Slot(batch[index], number * buckets.batch_size + index))
  Batch.deal(slots, batch.map(key => bucket_of(key, bucket_count)), bucket_count, Slot {})
}

fn fill_bucket(batches: [Batch<Slot>], number: Size, share: Size) -> Bucket {
  claim every batch in batches {
    every slot in batch.piece(number) { slot.position == vacant or result.covers(slot) }
  }

  var bucket = Bucket(min(batches.sum(batch => batch.items_in(number).size), share))
  for done, batch in batches {
    if batches.get(done + 4) is some(later) { later.items_in(number).prefetch(0) }
    for slot in batch.items_in(number) { bucket.add(slot) }
  }

  bucket
}

// No position before this one has the key.
pub inline fn KeyTable.earliest(self, key: u64) -> Size {
  claim result == @bound_for(key)

  bucket = @buckets[bucket_of(key, @buckets.size)]
  at = bucket.find(tag_of(key)) else return 0
  position = bucket.slots[at].position
  if position == vacant { @size } else { Size(position) }
}

pub inline fn KeyTable.prefetch(self, key: u64) {
  bucket = @buckets[bucket_of(key, @buckets.size)]
  bucket.slots.prefetch(bucket.home(tag_of(key)))
}
