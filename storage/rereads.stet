// Lets a pass over the rows skip a large string that it has read before.

// A smaller string is read about as fast as it's looked up.
const min_size = 1024

pub type Rereads<K: Key + Plain> { unread: Int, pub readonly seen: Set<K> }

// It remembers nothing until the pass has read its share of the live bytes, so strings that share
// no bytes seldom cost any time or room here.
pub fn Rereads.new(live_bytes: Size) -> Rereads<K> {
  claim result.seen.is_empty()

  Rereads { unread: live_bytes, seen: Set() }
}

// Notes that the string with this key and size is about to be read. It returns true only if that
// was noted before.
pub inline fn Rereads.is_repeat(edit self, key: K, size: Size) -> Bool {
  claim if result { (old @seen).has(key) }
  claim every other in @seen { other == key or (old @seen).has(other) }

  if size < min_size { return false }
  if @unread < size { return not @seen.add(key) }
  @unread -= size
  false
}
