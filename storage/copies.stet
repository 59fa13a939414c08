// The lowered copies that a run of lower-casing has made, by the places of their originals.
import ./entry { Entry, Span }

// Rows that are lowered in turn often have neighboring bytes. A small Map for each region of the
// blocks then stays in the cache, where one for all of them wouldn't.
const region_size = 1 << 16

pub type Copies { block_size: u32, regions: Map<u64, Map<Span, Entry>> }

pub fn Copies.new(block_size: u32) -> Copies {
  claim every place: Span { result.get(place) is none }

  Copies { block_size, regions: Map() }
}

inline fn Copies.region_of(self, place: Span) -> u64 {
  (u64(place.block) * u64(@block_size) + u64(place.offset)) / region_size
}

pub inline fn Copies.get(self, place: Span) -> Entry? {
  region = try @regions.get(@region_of(place))
  region.get(place)
}

pub fn Copies.put(edit self, place: Span, lowered: Entry) {
  claim every other: Span {
    @get(other) == if other == place { some(lowered) } else { (old self).get(other) }
  }

  edit region = @regions.get_or_insert(@region_of(place), Map())
  region[place] = lowered
}
