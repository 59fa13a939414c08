// Adding a key never hides one that was added before.
part of key_table

// It has no key that's said to come later than it does.
pub spec fn KeyTable.is_of(self, keys: [u64]) -> Bool {
  @size == keys.size and every position, key in keys { @bound_for(key) <= position }
}

pub spec fn KeyTable.bound_for(self, key: u64) -> Int {
  opaque

  claim result >= 0

  bucket = @buckets[bucket_of(key, @buckets.size)]
  at = bucket.slot_for(tag_of(key)) else return 0
  if bucket.slots[at].position == vacant { @size } else { bucket.slots[at].position }
}

spec fn Bucket.slot_for(self, tag: u32) -> Int? {
  claim if result is some(at) {
    @home(tag) <= at < @home(tag) + max_probes and at < @slots.size and @slots[at].stops(tag)
  }

  claim every at in @home(tag)..(result else @home(tag) + max_probes) { not @slots[at].stops(tag) }

  home = @home(tag)
  home + try @slots[home..home + max_probes].find_where(slot => slot.stops(tag))
}

// A search for this slot's tag finds a position that's no later, or else gives up.
spec fn Bucket.covers(self, slot: Slot) -> Bool {
  if @slot_for(slot.tag) is some(at) { @slots[at].position <= slot.position < vacant }
}

spec fn has_batch(
  batch: Batch<Slot>,
  keys: [u64],
  number: Size,
  bucket_count: BucketCount,
) -> Bool {
  every position, key in keys {
    if position / buckets.batch_size == number {
      batch.piece(bucket_of(key, bucket_count)).has(Slot(key, position))
    }
  }
}
