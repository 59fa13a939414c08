import random { Rng }
import ./blocks { Blocks, unreadable_blocks }

type Stored { blocks: Blocks, entries: List<Entry> }

fn Stored.new(strings: [List<u8>]) -> Stored {
  var store = Blocks(256)
  entries = strings.map(string => store.add(string))
  Stored { blocks: store, entries }
}

fn Stored.column(self) -> Column { Column { blocks: @blocks, entries: @entries } }

fn Stored.with_itself(self) -> Pair { Pair { ours: @column(), theirs: @column(), is_one: true } }

fn Stored.beside(self, other: Stored) -> Pair {
  Pair { ours: @column(), theirs: other.column(), is_one: false }
}

// Each is all a's but for one byte, so many differ only where a short reach doesn't look.
fn near_repeats(count: Int, edit rng: Rng) -> List<List<u8>> {
  List.filled_by(count, _ => {
    var string = List.filled([5, 12, 13, 17, 40][rng.below(5)], u8('a'))
    string[rng.below(string.size)] = u8(rng.below(2))
    string
  })
}

test "the matches are the first equal strings, however little of each is hashed" (seed: u32) {
  var rng = random.new(seed)
  (ours, theirs) = (near_repeats(rng.below(100), edit rng), near_repeats(rng.below(100), edit rng))
  (a, b) = (Stored(ours), Stored(theirs))
  for reach in [0, 8, 16, 64] {
    expect a.beside(b).first_matches_by(reach)
      == ours.map(string => theirs.find(string) else theirs.size)
    expect a.with_itself().first_matches_by(reach) == ours.filter_map(string => ours.find(string))
  }
}

// Rows of a few strings, of which some are large, and some are equal but stored apart.
fn joined(edit rng: Rng) -> Stored {
  var stored = Stored(List.filled_by(1 + rng.below(6), _ => {
    var string = List.filled([5, 40, 3000, 3000][rng.below(4)], u8('a'))
    string[string.size / 2] = u8(rng.below(2))
    string
  }))

  stored.entries =
    List.filled_by(rng.below(200), _ => stored.entries[rng.below(stored.entries.size)])
  stored
}

fn Stored.strings(self) -> List<List<u8>> { @entries.map(stored => @blocks.string(stored).list()) }

test "the matches are the first equal strings, whichever side has repeats left out" (seed: u32) {
  var rng = random.new(seed)
  (a, b) = (joined(edit rng), joined(edit rng))
  (ours, theirs) = (a.strings(), b.strings())
  expect a.beside(b).first_matches() == ours.map(string => theirs.find(string) else theirs.size)
  expect a.with_itself().first_matches() == ours.filter_map(string => ours.find(string))
}

test "repeats are left out only of large strings, and without the blocks" {
  var stored = Stored([List.filled(3000, u8('a')), List.filled(40, u8('a'))])
  expect Distinct.thinned(stored.blocks, stored.entries) is none
  stored.entries = List.filled_by(100, row => stored.entries[Int(row < 2)])
  stored.blocks = unreadable_blocks()
  expect Distinct.thinned(stored.blocks, stored.entries)?.positions == [0, 1, 2]
  expect stored.with_itself().first_matches() == [0, 0] + List.filled(98, 2)
}

test "strings are hashed only as far as it takes to tell them apart" {
  (odd_at, reach) = each((2, 0), (50, 64), (1990, 64), (200, 256), (1000, 1024))
  stored = Stored(List.filled_by(50, number => {
    List.filled_by(2000, at => if at == odd_at { u8(number) } else { 0 })
  }))

  expect stored.with_itself().choose_reach() == reach
}

// These are only in doubt if their keys collide, which no sample would show.
test "doubts are settled without the blocks, if prefixes and lengths are enough" {
  var ours = Stored(["Margaret Hamilton".bytes.list(), "Ada".bytes.list()])
  var theirs = Stored(["Barbara Liskov", "Barbara Jordan", "Ada"].map(name => name.bytes.list()))
  (ours.blocks, theirs.blocks) = (unreadable_blocks(), unreadable_blocks())
  var firsts = [in_doubt, in_doubt]
  ours.beside(theirs).settle([0, 1], [0, 1, 2], edit firsts)
  expect firsts == [3, 2]
  ours.with_itself().settle([0, 1], [0, 1], edit firsts)
  expect firsts == [0, 1]
}
