// A user's program whose own claims rest on those of every public call. ../importer.sh proves it.
import packedstrings { Order, PackedStrings }

fn first_of(first: Str, second: Str) -> List<u8> {
  claim if succeeds { result == first.bytes }

  var vector = PackedStrings.of([first, second])
  vector.remove(1)
  vector.at(0).list()
}

fn moved_about(string: [u8], other: [u8]) -> List<u8> {
  claim if succeeds { result == string }

  var vector = PackedStrings()
  vector.push(other)
  vector.set(0, string)
  vector.insert(0, other)
  vector.swap(0, 1)
  vector.reverse()
  (vector.get(1) else other).list()
}

fn cut_up(edit vector: PackedStrings) {
  claim if (old vector).is_sound() { vector.is_sound() and vector.size() == 1 }

  vector.push_substring(0, 0, 1)
  vector.set_substring(0, 1, 0, 1)
  vector.narrow(0, 0, vector.size_at(0))
  vector.select([0, 0, 1])
  vector.retain_by_mask([true, false, true])
  vector.truncate(1)
}

fn drop_empty(edit vector: PackedStrings) {
  claim if (old vector).is_sound() { vector.strings().all(string => string.size > 0) }

  vector.retain(string => string.size > 0)
}

data Blank {}

// This filter both changes something and fails.
fn drop_repeats(edit vector: PackedStrings) {
  claim if (old vector).is_sound() { vector.is_sound() }

  var seen = Set<List<u8>>()
  vector.retain(string => {
    if string.is_empty() { fail Blank {} }
    seen.add(string.list())
  })
}

fn rank(edit vector: PackedStrings, wanted: [u8]) -> Int {
  claim if (old vector).is_sound() {
    every position, string in vector.strings() { string.less(wanted) == (position < result) }
  }

  vector.sort()
  vector.lower_bound(wanted)
}

fn begins_twice_with(vector: PackedStrings, string: [u8]) -> Bool {
  require vector.size() >= 2

  claim if vector.is_sound() {
    result == (vector.strings()[0] == string and vector.strings()[1] == string)
  }

  vector.compare(0, 1) == Order.equal
    and vector.are_equal(0, 1)
    and vector.compare_to(0, string) == :equal
    and vector.is_equal_to(0, string)
    and vector.starts_with(0, string)
    and vector.find(string) == 0
}

fn are_the_same(a: PackedStrings, b: PackedStrings) -> Bool {
  claim if a.is_sound() and b.is_sound() { result == (a.strings() == b.strings()) }

  a == b
}

fn listed(vector: PackedStrings) -> List<List<u8>> {
  claim result == vector.strings()

  var all = List<List<u8>>()
  for string in vector.iter() { all.push(string.list()) }
  all
}

fn keeps_an_unused_block(vector: PackedStrings) -> Bool {
  claim if vector.is_sound() { not result }

  vector.block_usage().any(block => block.live_bytes == 0)
}

fn tidy(edit vector: PackedStrings) {
  claim if (old vector).is_sound() { vector.strings() == (old vector).strings() }

  vector.shrink_entries()
  vector.repack_all()
}

fn last_in_order(vector: PackedStrings) -> Int {
  require vector.size() > 0

  claim if vector.is_sound() {
    0 <= result < vector.size()
      and every string in vector.strings() { not vector.strings()[result].less(string) }
  }

  vector.order_all(:descending)[0]
}

fn order_of_equals(vector: PackedStrings) -> List<Int> {
  require vector.size() >= 2

  claim if vector.is_sound() and vector.strings()[0] == vector.strings()[1] { result == [1, 0] }

  rows = vector.order([1, 0])
  prove if vector.is_sound() and vector.strings()[0] == vector.strings()[1] {
    vector.those_with(rows, vector.at(0).list()) == [1, 0]
  }

  rows
}

fn repeats_its_first(vector: PackedStrings) -> Bool {
  require vector.size() >= 2

  claim if vector.is_sound() { result == (vector.strings()[0] == vector.strings()[1]) }

  groups = vector.groups()
  groups.numbers[0] == groups.numbers[1]
}

fn has_first_of(vector: PackedStrings, other: PackedStrings) -> Bool {
  require other.size() > 0

  claim if vector.is_sound() and other.is_sound() {
    result == vector.strings().has(other.strings()[0])
  }

  other.matches_in(vector)[0] is not none
}

fn share(edit vector: PackedStrings) {
  claim if (old vector).is_sound() { vector.strings() == (old vector).strings() }
  claim vector.live_bytes() <= (old vector).live_bytes()

  vector.share_repeats()
}

fn lower_the_first(edit vector: PackedStrings) {
  require vector.size() >= 2

  spec before = (old vector).strings()

  claim if (old vector).is_sound() {
    vector.strings()[1] == before[1]
      and vector.strings()[0] == before[0].map(byte => byte.lower_ascii())
  }

  vector.lower_case(0)
  vector.repack_all()
}

fn main() {
  var names = PackedStrings.of(["Dr. Margaret Hamilton", "Charles Babbage", "Ada"])
  _ = (first_of("Ada", "Alan"), moved_about("Ada", "Alan"), listed(names))
  _ = (begins_twice_with(names, "Ada"), are_the_same(names, names), keeps_an_unused_block(names))
  _ = (last_in_order(names), order_of_equals(names))
  _ = (repeats_its_first(names), has_first_of(names, names))
  share(edit names)
  lower_the_first(edit names)
  _ = rank(edit names, "Ada")
  drop_empty(edit names)
  drop_repeats(edit names)
  cut_up(edit names)
  tidy(edit names)
}
