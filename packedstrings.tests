import random { Rng }
import sim
import tasks
import ./storage/blocks { unreadable_blocks }

fn PackedStrings.texts(self) -> List<Text> { @iter().map(string => string.utf8_lossy()) }

// Takes the blocks away, so that a call panics if it reads one.
fn PackedStrings.forbid_block_reads(edit self) { @blocks = unreadable_blocks() }

test "an empty vector has nothing to read" {
  names = PackedStrings()
  expect names.is_empty() and names.size() == 0 and names.iter().count() == 0
  expect names.get(each(-1, 0, 1)) is none
}

test "short and long strings read back" {
  names = PackedStrings.of(["", "Ada", "Ada Lovelace", "Charles Babbage", "Zoë"])
  expect names.texts() == ["", "Ada", "Ada Lovelace", "Charles Babbage", "Zoë"]
  expect names.size_at(3) == 15 and names.size_at(4) == 4
  expect names.entries.map(stored => stored.is_inline()) == [true, true, true, false, true]
}

test "strings of every size around a block's read back" {
  var vector = PackedStrings(each(1, 13, 27, 40))
  strings = List.filled_by(50, size => List.filled_by(size, i => u8.wrap(size * 37 + i * 51)))
  for string in strings { vector.push(string) }
  for position, string in strings { expect vector.at(position) == string }
}

// slow/largest_string.stet has the refusal itself, since that takes gigabytes.
test "a refusal names the limit" {
  refusal = TooLong { size: 1 << 32 }
  expect "{refusal}" == "a string of 4294967296 bytes is over the limit of 4294967295"
}

test "a position, range, mask or count that's out of bounds panics" {
  sim.allow_panics(1)
  call = each(0..9)
  expect tasks.isolated(() => {
    var names = PackedStrings.of(["Ada", "Margaret Hamilton"])
    match call {
      0 => names.insert(3, "A")
      1 => names.remove(2)
      2 => names.swap(0, 2)
      3 => names.narrow(1, 5, 4)
      4 => names.push_substring(1, 0, 18)
      5 => names.select([0, 2])
      6 => names.retain_by_mask([true])
      7 => names.truncate(-1)
      else => _ = names.repack(-1)
    }
  }) fails _
}

test "inserting at the end, truncating past it and selecting nothing are allowed" {
  var names = PackedStrings.of(["Ada", "Margaret Hamilton"])
  names.insert(2, "A")
  names.truncate(9)
  expect names.texts() == ["Ada", "Margaret Hamilton", "A"]
  names.select([])
  expect names.is_empty() and names.block_usage().is_empty() and names.live_bytes() == 0
  expect names.find("") is none and names.lower_bound("Ada") == 0
}

// Dead bytes

// Each block's live and dead bytes.
fn PackedStrings.tallies(self) -> List<(Size, Size)> {
  @block_usage().map(block => (block.live_bytes, block.dead_bytes))
}

// A vector whose strings have these sizes: all a's, all b's, and so on.
fn letters(sizes: [Int], block_size: BlockSize) -> PackedStrings {
  var vector = PackedStrings(block_size)
  for position, size in sizes { vector.push(List.filled(size, u8(97 + position))) }
  vector
}

test "a block is freed with its last string, and no sooner" {
  var vector = letters([20, 15, 30], 40)
  expect vector.tallies() == [(35, 0), (30, 0)]
  vector.set(0, "short")
  expect vector.tallies() == [(15, 20), (30, 0)] and vector.dead_bytes() == 20
  vector.remove(1)
  expect vector.tallies() == [(30, 0)] and vector.dead_bytes() == 0
  vector.truncate(1)
  expect vector.tallies().is_empty() and vector.texts() == ["short"]
}

test "a string that's larger than a block doesn't close the open one" {
  expect letters([20, 41, 20], 40).tallies() == [(40, 0), (41, 0)]
}

test "a steady turnover of strings reuses the ids of freed blocks" {
  var vector = letters([20], 40)
  for round in 0..1000 { vector.set(0, "the string of round {round}") }
  expect vector.block_usage() is [block] and block.id <= 1
}

test "shrinking forgets the freed blocks after the last one, and moves none" {
  var vector = letters([20, 20, 20, 20, 20, 20], 20)
  vector.select([1, 3])
  before = vector.block_usage()
  vector.shrink_entries()
  expect vector.block_usage() == before and vector.at(1) == "d".repeat(20)
  for _ in 0..3 { vector.push("the next long string") }
  expect vector.block_usage().map(block => block.id) == [0, 1, 2, 3, 4]
}

// Reordering and filtering

test "select reorders, repeats and drops strings, and copies no bytes" {
  var names = PackedStrings.of(["Barbara Liskov", "Ada", "Margaret Hamilton"])
  names.select([2, 1, 2])
  expect names.texts() == ["Margaret Hamilton", "Ada", "Margaret Hamilton"]
  expect names.tallies() == [(17, 14)]
  names.set(0, "Alan")
  expect names.texts() == ["Alan", "Ada", "Margaret Hamilton"] and names.tallies() == [(17, 14)]
}

test "a filter is asked about each string once, in order" {
  var names = PackedStrings.of(["Barbara Liskov", "Ada", "Alan"]), asked = List<Text>()
  names.retain(name => {
    asked.push(name.utf8_lossy())
    name != "Ada"
  })

  expect asked == ["Barbara Liskov", "Ada", "Alan"]
}

data Unreadable {}

test "a filter that fails changes nothing" {
  var names = PackedStrings.of(["Barbara Liskov", "Ada"])
  expect names.retain(name => if name == "Ada" {
    fail Unreadable {}
  } else {
    false
  }) fails Unreadable {}

  expect names.texts() == ["Barbara Liskov", "Ada"] and names.tallies() == [(14, 0)]
}

// Substrings

test "narrowing kills only the bytes that are cut off, until the rest fits inline" {
  var names = PackedStrings.of(["Dr. Grace Hopper, PhD"])
  names.narrow(0, 4, 17)
  expect names.texts() == ["Grace Hopper,"] and names.tallies() == [(13, 8)]
  names.narrow(0, 0, 12)
  expect names.texts() == ["Grace Hopper"] and names.tallies().is_empty()
}

test "overlapping substrings keep their block after the original has gone" {
  var vector = PackedStrings.of(["abcdefghijklmnopqrstuvwxyz"])
  vector.push_substring(0, 2, 16)
  vector.push_substring(0, 8, 22)
  expect vector.tallies() == [(26, 0)]
  vector.remove(0)
  expect vector.texts() == ["cdefghijklmnop", "ijklmnopqrstuv"] and vector.tallies() == [(20, 6)]
  vector.remove(0)
  expect vector.tallies() == [(14, 12)]
}

test "a byte dies with its last string, though counting its strings was put off" {
  var vector = PackedStrings.of(["abcdefghijklmnopqrstuvwxyz"])
  for start in 0..10 { vector.push_substring(0, start, start + 13) }
  vector.select([1, 10, 10, 5])
  expect vector.tallies() == [(22, 4)] and vector.blocks.uncounted.size == 1
  for live in [18, 18, 13] {
    vector.remove(0)
    expect vector.tallies() == [(live, 26 - live)]
  }
}

test "a byte of a large text dies with its last string, whether or not counting was put off" {
  var vector = letters([1_000_000], 100)
  copies = each(1, 100)
  for start in [0, 10, 500_000] { vector.push_substring(0, start, start + 20) }
  vector.select([0, 1, 2] + List.filled(copies, 3))
  expect vector.blocks.uncounted.is_empty() == (copies == 1)

  vector.select([0, 1, 2, 3, 2, 3, 3])
  expect vector.tallies() == [(1_000_000, 0)]
  for live in [50, 40, 40, 40, 20, 20] {
    vector.retain_by_mask(List.filled_by(vector.size(), position => position > 0))
    expect vector.tallies() == [(live, 1_000_000 - live)] and vector.blocks.uncounted.is_empty()
  }
}

test "a string can be overwritten with a substring of itself" {
  var vector = PackedStrings.of(["abcdefghijklmnopqrstuvwxyz"])
  vector.set_substring(0, 0, 13, 26)
  expect vector.texts() == ["nopqrstuvwxyz"] and vector.tallies() == [(13, 13)]
}

test "a substring may be empty, or cut inside a character" {
  var names = PackedStrings.of(["Émilie du Châtelet"])
  names.push_substring(0, 1, 14)
  names.push_substring(0, 20, 20)
  expect names.size_at(0) == 20 and names.at(1) == concat([[0x89], "milie du Ch", [0xc3]])
  expect names.at(2).is_empty() and names.find("") == 2 and names.order_all() == [2, 1, 0]
  names.remove(0)
  expect names.live_bytes() == 13 and names.dead_bytes() == 7
}

// Comparing

test "strings are compared and found by their bytes" {
  names = PackedStrings.of(["Ada", "Margaret Hamilton", "Margaret Hamilton", "Margaret Mead"])
  expect names.compare(0, 1) == :less and names.compare(3, 2) == :greater
  expect names.compare(1, 2) == :equal and names.are_equal(1, 2) and not names.are_equal(2, 3)
  expect names.compare_to(3, "Margaret Thatcher") == :less and names.is_equal_to(0, "Ada")
  expect names.starts_with(3, "Margaret M") and not names.starts_with(2, "Margaret M")
  expect names.find("Margaret Hamilton") == 1 and names.find("Margaret") is none
  expect ["", "Margaret Hamilton", "Margaret I", "Z"].map(name => names.lower_bound(name))
    == [0, 1, 3, 4]
}

test "a change after a sort is seen by the next search" {
  var vector = PackedStrings()
  for number in 0..searching.min_tree_size { vector.push("the string {number.zero_pad(5)}") }
  vector.sort()
  last = vector.size() - 1
  expect vector.tree() is not none and vector.lower_bound("the string 04000") == 4000
  match each(0..6) {
    0 => vector.insert(0, "a")
    1 => vector.remove(0)
    2 => vector.truncate(5000)
    3 => vector.retain(string => not string.ends_with("7"))
    4 => vector.select(List.filled_by(last, position => position / 2))
    else => {
      for position in 0..=last { vector.narrow(position, 0, 15) }
    }
  }

  wanted = "the string 04000".bytes
  expect vector.lower_bound(wanted) == vector.iter().filter(string => string.less(wanted)).size
}

test "a search sees strings that were overwritten with substrings after a sort" {
  var vector = PackedStrings()
  for number in 0..8192 { vector.push("the string {number.zero_pad(5)}") }
  vector.sort()
  for position in 1..5000 { vector.set_substring(position, 0, 0, vector.size_at(0)) }
  expect vector.lower_bound("the string 04000") == 5000
}

test "a long vector is sorted and searched without its blocks, if prefixes settle its order" {
  var vector = PackedStrings()
  for number in reverse 0..9000 { vector.push("{number.zero_pad(4)} is a long string") }
  vector.forbid_block_reads()
  vector.sort()
  expect vector.lower_bound("4000") == 4000
}

test "vectors are equal by their strings, and not by where those are stored" {
  var names = PackedStrings.of(["Barbara Liskov", "Margaret Hamilton"])
  expect names != PackedStrings.of(["Barbara Liskov"])
  expect names != PackedStrings.of(["Barbara Liskov", "Margaret Thatcher"])
  names.remove(0)
  expect names == PackedStrings.of(["Margaret Hamilton"], block_size: 1)
}

test "a large string that's skipped as a repeat doesn't hide a later one that differs" {
  var vector = PackedStrings.of(["a".repeat(2000), "a".repeat(1999) + "b"]), other = copy vector
  vector.select(List.filled(9, 0) + [1])
  other.select(List.filled(10, 0))
  expect vector.find("a".repeat(1999) + "b") == 9 and other.find(vector.at(9)) is none
  expect vector == copy vector and vector != other and other != vector
}

test "no comparison reads a block where lengths or prefixes settle it" {
  var names = PackedStrings.of(["Barbara Liskov", "Barbara Liskov, PhD", "Martha Pollack"])
  names.forbid_block_reads()
  expect names.compare(0, 2) == :less and not names.are_equal(0, each(1, 2))
}

// --thorough damages these strings into ones that do need a block, so the blocks can't be taken
// away.
test "nor does a comparison with outside bytes" {
  var names = PackedStrings.of(["Barbara Liskov"])
  names.blocks = PackedStrings.of(["Frances Allen."]).blocks  // Reading one would now mislead.
  expect names.compare_to(0, "Frances Allen.") == :less
    and not names.is_equal_to(0, "Frances Allen.")
  expect names.starts_with(0, "Barb") and not names.starts_with(0, "Frances")
  expect names.find("Frances Allen.") is none
}

test "vectors that differ in a length or a prefix are told apart without their blocks" {
  var names = PackedStrings.of(["Ada", "Barbara Liskov"])
  var others = PackedStrings.of(["Ada", each("Barbara Liskov, PhD", "Barbara", "Martha Pollack")])
  names.forbid_block_reads()
  others.forbid_block_reads()
  expect names != others and others != names
}

test "a later entry settles that vectors differ, without reading the strings before it" {
  var names = PackedStrings.of(["Barbara Liskov", "Alan Kay"])
  others = PackedStrings.of(["Barbara Liskov", each("Alan", "Adam Kay", "Alan Cox")])
  names.forbid_block_reads()
  expect names != others
}

// Repacking

test "repacking takes the blocks with the most dead bytes, and leaves full ones alone" {
  var vector = letters([15, 45, 40, 20, 60, 25, 35], 60)
  vector.select([1, 3, 4, 6])
  before = vector.texts()
  expect vector.tallies() == [(45, 15), (20, 40), (60, 0), (35, 25)]
  expect vector.repack(0) == Repacked { blocks: 0, moved_bytes: 0, reclaimed_bytes: 0 }
  expect vector.repack(2) == Repacked { blocks: 2, moved_bytes: 55, reclaimed_bytes: 65 }
  expect vector.tallies() == [(45, 15), (60, 0), (55, 0)]
  expect vector.repack_all() == Repacked { blocks: 1, moved_bytes: 45, reclaimed_bytes: 15 }
  expect vector.repack_all().blocks == 0 and vector.texts() == before
}

test "of two blocks that waste as much, the one with less to copy is repacked" {
  var vector = letters([20, 40, 20, 13], 60)
  vector.select([1, 3])
  expect vector.repack(1) == Repacked { blocks: 1, moved_bytes: 13, reclaimed_bytes: 20 }
}

test "overlapping strings are copied once, and go on sharing their bytes" {
  var vector = PackedStrings.of(["abcdefghijklmnopqrstuvwxyz0123456789ABCDEFGHIJKLMNOP"])
  for (start, end) in [(8, 30), (2, 24), (4, 17), (36, 52), (8, 30)] {
    vector.push_substring(0, start, end)
  }

  vector.remove(0)
  before = vector.texts()
  expect vector.repack_all() == Repacked { blocks: 1, moved_bytes: 44, reclaimed_bytes: 8 }
  expect vector.texts() == before and vector.tallies() == [(44, 0)]
  vector.select([2, 4])
  expect vector.tallies() == [(26, 18)]
}

test "a run of small repacks reads back, though ids are reused and the open block is repacked" {
  var vector = PackedStrings(block_size: 200), rng = random.new(each(0..5))
  for number in 0..500 {
    vector.push("string number {number}{"!".repeat(rng.below(20))}")
  }

  vector.select(List.filled_by(500, _ => rng.below(500)))
  before = vector.texts()
  while vector.dead_bytes() > 0 {
    repack_and_audit(edit vector, u8(1 + rng.below(3)))
    expect vector.texts() == before
    expect vector.tallies().all(((live, dead)) => live + dead <= 200)
  }
}

test "a run of repacks after a sort keeps its search tree" {
  var vector = PackedStrings(block_size: 1000)
  for number in 0..10_000 { vector.push("the string {number.zero_pad(5)}") }
  vector.retain(string => not string.ends_with("7"))
  vector.sort()
  for _ in 0..5 { repack_and_audit(edit vector, 1) }
  expect vector.tree() == SearchTree(vector.blocks, vector.entries)
  expect vector.lower_bound("the string 04000") == 3600
}

test "a copy of a vector is untouched by repacking the original" {
  var vector = letters([20, 20], 60)
  snapshot = copy vector
  vector.remove(0)
  vector.repack_all()
  expect snapshot == letters([20, 20], 60) and snapshot.tallies() == [(40, 0)]
}

// As a column of a table

fn people() -> PackedStrings {
  PackedStrings.of([
    "Margaret Hamilton", "Ada", "Margaret Burbidge", "", "Ada", "Margaret Hamilton",
  ])
}

test "rows are ordered by their strings, and in both directions ties stay as they were given" {
  names = people()
  expect names.order_all() == [3, 1, 4, 2, 0, 5]
  expect names.order_all(:descending) == [0, 5, 2, 1, 4, 3]
  expect names.order([5, 4, 0, 1, 5]) == [4, 1, 5, 0, 5]
  expect names.order([5, 4, 0, 1, 5], :descending) == [5, 0, 5, 4, 1]
}

test "no rows have an empty order" {
  direction = each(Direction.all)
  expect people().order([], direction).is_empty()
    and PackedStrings().order_all(direction).is_empty()
}

test "a position that's out of bounds can't be ordered, even by itself" {
  sim.allow_panics(1)
  expect tasks.isolated(() => people().order([each(6, -1)])) fails _
}

test "a table is ordered by two columns in turn" {
  cities = PackedStrings.of(["Paris", "London", "Paris", "London", "Paris", "London"])
  expect cities.order(people().order_all(:descending), :ascending) == [5, 1, 3, 0, 2, 4]
}

test "rows are ordered without the blocks, if the prefixes of those that are listed settle it" {
  var names = people()
  names.forbid_block_reads()
  expect names.order([0, 1, 0, 3, 0, 0, 0]) == [3, 1, 0, 0, 0, 0, 0]

  var vector = PackedStrings()
  for number in 0..20_000 { vector.push("{number.to_radix(16, 4)} is a long string") }
  vector.forbid_block_reads()
  expect vector.order_all(:descending) == List.filled_by(20_000, rank => 19_999 - rank)
}

test "groups are numbered in order of first appearance" {
  expect people().groups()
    == Groups { numbers: [0, 1, 2, 3, 1, 0], first_positions: [0, 1, 2, 3], counts: [2, 2, 1, 1] }
  expect PackedStrings().groups() == Groups { numbers: [], first_positions: [], counts: [] }
}

test "a zero byte isn't taken for padding in a group" {
  expect PackedStrings.of(["ab", "ab\0", "ab", "Ab"]).groups().numbers == [0, 1, 0, 2]
}

test "strings are grouped without the blocks, if prefixes, lengths and places settle it" {
  var names = PackedStrings.of(["Margaret Hamilton", "Margaret Mead", "Marg", "Frances Allen"])
  names.select([0, 1, 2, 3, 0, 2])
  names.forbid_block_reads()
  expect names.groups().numbers == [0, 1, 2, 3, 0, 2]
}

test "each string is matched with its first equal in another vector, however that's stored" {
  names = people()
  var others =
    PackedStrings.of(["Dr. Margaret Hamilton", "Ada", "Margaret Hamilton", ""], block_size: 16)
  others.narrow(0, 4, 21)
  expect names.matches_in(others) == [0, 1, none, 3, 1, 0]
  expect names.matches_in(names) == [0, 1, 2, 3, 1, 0]
  expect names.matches_in(PackedStrings()) == [none, none, none, none, none, none]
  expect PackedStrings().matches_in(names).is_empty()
}

test "strings at the same place in two vectors don't match because of that" {
  names = PackedStrings.of(["Margaret Hamilton"])
  expect names.matches_in(PackedStrings.of(["Margaret Burbidge"])) == [none]
}

test "no block is read for a match, if strings only look like others in their own vector" {
  var names = people()
  var others =
    PackedStrings.of(["Margaret Mead, PhD", "Margaret Mead, MSc", "Ada", "Barbara Liskov, Dr"])
  names.forbid_block_reads()
  others.forbid_block_reads()
  expect names.matches_in(others) == [none, 2, none, none, 2, none]
  expect others.matches_in(names) == [none, none, 1, none]
}

test "nor is one read for a long vector, whose strings share prefixes or lengths but not both" {
  var vector = PackedStrings(), other = PackedStrings()
  for number in 0..40_000 {
    prefix = (number / 2).to_radix(16, 4)
    vector.push("{prefix} is a long string{"!".repeat(number % 2)}")
    other.push("{prefix} is the same length as its twin{number % 2}")
  }

  vector.forbid_block_reads()
  other.forbid_block_reads()
  expect vector.groups().numbers == List.filled_by(40_000, position => position)
  expect vector.matches_in(other).all(found => found is none)
  expect other.matches_in(vector).all(found => found is none)
}

// Sharing repeats

test "repeats come to use one copy, which outlasts a repack and a change to its first string" {
  var names = people()
  expect names.share_repeats() == 17 and names.tallies() == [(34, 17)] and names == people()
  expect names.share_repeats() == 0
  names.repack_all()
  expect names.live_bytes() == 34 and names.dead_bytes() == 0
  names.set(0, "x")
  expect names.at(5) == "Margaret Hamilton" and names.live_bytes() == 34
}

test "sharing frees a block that it empties, and keeps the bytes that a substring uses" {
  var names = PackedStrings(block_size: 17)
  for _ in 0..3 { names.push("Margaret Hamilton") }
  names.push_substring(1, 2, 17)
  expect names.block_usage().size == 3
  expect names.share_repeats() == 19 and names.tallies() == [(17, 0), (15, 2)]
  expect names.at(3) == "rgaret Hamilton"
}

test "the copy at the lowest position is kept, even if another would free more" {
  (is_swapped, freed, live) = each((false, 17, 21), (true, 0, 38))
  var names = PackedStrings.of(["Dr. Margaret Hamilton"])
  names.push_substring(0, 4, 21)
  names.push("Margaret Hamilton")
  if is_swapped { names.swap(1, 2) }
  expect names.share_repeats() == freed and names.live_bytes() == live
  expect names.entries[1].span() == names.entries[2].span()
}

test "rows on large strings that are equal but stored apart are ordered, grouped and shared" {
  var rows = PackedStrings.of(["a".repeat(2000), "a".repeat(1999) + "b", "a".repeat(2000)])
  all = List.filled_by(30_000, row => row)
  rows.select(all.map(row => row % 3))
  expect rows.order_all(:descending)
    == all.filter(row => row % 3 == 1) + all.filter(row => row % 3 != 1)

  groups = rows.groups()
  expect groups.first_positions == [0, 1] and groups.counts == [20_000, 10_000]
  expect rows.share_repeats() == 2000
  expect rows.repack_all() == Repacked { blocks: 1, moved_bytes: 4000, reclaimed_bytes: 2000 }
}

test "a vector with nothing in blocks has nothing to share" {
  var empty = PackedStrings(), short = PackedStrings.of(["Ada", "Ada"])
  expect empty.share_repeats() == 0 and empty.is_empty()
  expect short.share_repeats() == 0 and short.texts() == ["Ada", "Ada"]
}

test "sharing repeats after a sort keeps its search tree" {
  var vector = PackedStrings(block_size: 1000)
  for number in 0..10_000 { vector.push("the string {(number % 2500).zero_pad(5)}") }
  vector.sort()
  expect vector.share_repeats() == 7500 * 16
  vector.repack_all()
  expect vector.tree() == SearchTree(vector.blocks, vector.entries)
  expect vector.lower_bound("the string 00007") == 28
}

// Lower-casing

fn PackedStrings.lower_each(edit self) -> List<Bool> {
  List.filled_by(@size(), position => @lower_case(position))
}

test "lower-casing says whether each string changed, and leaves no dead bytes" {
  var names = PackedStrings.of(["Ada", "MARGARET Hamilton", "", "alan turing, 1912"])
  expect names.lower_each() == [true, true, false, false]
  expect names.texts() == ["ada", "margaret hamilton", "", "alan turing, 1912"]
  expect names.live_bytes() == 34 and names.dead_bytes() == 0
  expect names.lower_each() == [false, false, false, false]
}

test "a position that's out of bounds can't be lower-cased" {
  sim.allow_panics(1)
  expect tasks.isolated(() => {
    var names = PackedStrings.of(["Ada", "MARGARET Hamilton", "", "alan turing, 1912"])
    names.lower_case(each(4, -1))
  }) fails _
}

test "only A to Z are lowered" {
  var vector = PackedStrings.of(["@AZ[`az\{", "ÉMILIE du Châtelet"])
  vector.push([0x00, 0xc1, 0xda, 0xff, 0x41])
  expect vector.lower_each() == [true, true, true]
  expect vector.at(0) == "@az[`az\{" and vector.at(1) == "Émilie du châtelet"
  expect vector.at(2) == [0x00, 0xc1, 0xda, 0xff, 0x61]
}

test "every byte is lowered or left, wherever it is in a string of any size" {
  size = each(1, 4, 7, 8, 9, 12, 13, 16, 17, 33, 70)
  var vector = PackedStrings()
  for byte in 0..256 {
    for at in 0..size {
      var string = List.filled(size, u8('-'))
      string[at] = u8(byte)
      vector.push(string)
      if 65 <= byte <= 90 { string[at] += 32 }
      last = vector.size() - 1
      expect vector.lower_case(last) == (65 <= byte <= 90) and vector.at(last) == string
    }
  }
}

test "strings on either side of the inline size are lower-cased" {
  var vector = PackedStrings.of(["ABCDEFGHIJKL", "ABCDEFGHIJKLM", "abcdefghijklM"])
  expect vector.lower_each() == [true, true, true]
  expect vector.texts() == ["abcdefghijkl", "abcdefghijklm", "abcdefghijklm"]
  expect vector.live_bytes() == 26 and vector.dead_bytes() == 0
}

test "a lower-cased string stays in its block" {
  var names = PackedStrings.of(["Margaret Hamilton", "Margaret Burbidge"], block_size: 17)
  before = names.block_usage()
  names.lower_case(0)
  expect names.texts() == ["margaret hamilton", "Margaret Burbidge"]
  expect names.block_usage() == before and names.tallies() == [(17, 0), (17, 0)]
}

test "a narrowed string is lower-cased where it lies, and outlasts a repack" {
  var names = PackedStrings.of(["Dr. Margaret Hamilton"])
  names.narrow(0, 4, 21)
  names.lower_case(0)
  expect names.texts() == ["margaret hamilton"] and names.tallies() == [(17, 4)]
  names.repack_all()
  expect names.texts() == ["margaret hamilton"] and names.tallies() == [(17, 0)]
}

test "strings that differ only in case are one group once they're lower-cased" {
  var names = PackedStrings.of(["Ada", "ADA", "Alan", "ada"])
  expect names.groups().numbers == [0, 1, 2, 3]
  _ = names.lower_each()
  expect names.groups().numbers == [0, 0, 1, 0]
}

test "a lower-cased string is compared and found by its new prefix and hint" {
  var sites = PackedStrings.of(["www.EXAMPLE.com", "www.example.com", "WWW.EXAMPLE.COM"])
  _ = sites.lower_each()
  expect sites.compare(each(0, 2), 1) == :equal and sites.find("www.example.com") == 0
}

test "a string whose capitals are shared gets a copy, and the last to use them doesn't" {
  var names = PackedStrings.of(["Margaret Hamilton"])
  match each(0..4) {
    0 => names.select([0, 0])
    1 => names.push_substring(0, 0, 17)
    2 => {
      names.push("")
      names.set_substring(1, 0, 0, 17)
    }
    else => {
      names.push("Margaret Hamilton")
      names.share_repeats()
      names.repack_all()
    }
  }

  first = each(0, 1)
  expect names.lower_case(first) and names.tallies() == [(34, 0)]
  expect names.at(first) == "margaret hamilton" and names.at(1 - first) == "Margaret Hamilton"
  expect names.lower_case(1 - first) and names.tallies() == [(34, 0)]
  expect names.texts() == ["margaret hamilton", "margaret hamilton"]
}

test "rows on the same bytes get one copy between them, until another kind of change" {
  var names = PackedStrings.of(["Margaret Hamilton"], block_size: each(17, 1000))
  names.select(List.filled(6, 0))
  for (position, live) in [(0, 34), (0, 34), (1, 34), (2, 34)] {
    names.lower_case(position)
    expect names.at(position) == "margaret hamilton" and names.live_bytes() == live
  }

  names.set(0, "Ada")
  expect names.at(3) == "Margaret Hamilton" and names.lower_case(3) and names.live_bytes() == 51
  expect names.lower_each() == [true, false, false, false, true, true] and names.live_bytes() == 51
  expect names.texts()[1..] == List.filled(5, "margaret hamilton") and names.dead_bytes() == 0
}

// Four rows are on the same bytes, and the first has just been given a lowered copy.
fn with_one_of_four_lowered() -> PackedStrings {
  var names = PackedStrings.of(["Margaret Hamilton"])
  names.select([0, 0, 0, 0])
  names.lower_case(0)
  expect names.live_bytes() == 34
  names
}

test "an edit that changes no string still ends a run of lower-casing" {
  var names = with_one_of_four_lowered()
  match each(0..4) {
    0 => names.swap(0, 0)
    1 => names.truncate(4)
    2 => { names.repack(0) }
    else => names.shrink_entries()
  }

  expect names.lower_case(1) and names.live_bytes() == 51
}

test "reading, or lower-casing a string again, doesn't end a run" {
  var names = with_one_of_four_lowered()
  match each(0..4) {
    0 => _ = names.groups()
    1 => _ = names.order_all()
    2 => _ = names.find("Margaret Hamilton")
    else => { names.lower_case(0) }
  }

  expect names.lower_case(1) and names.live_bytes() == 34
}

test "a copy of a vector carries on a run of lower-casing by itself" {
  var names = with_one_of_four_lowered(), other = copy names
  for row in 1..4 { names.lower_case(row) }
  expect names.texts() == List.filled(4, "margaret hamilton")
  expect names.live_bytes() == 34 and names.dead_bytes() == 0
  expect other.texts()[1..] == List.filled(3, "Margaret Hamilton")
  other.lower_case(3)
  expect other.at(2) == "Margaret Hamilton" and other.live_bytes() == 34
}

test "strings that only overlap each get a lowered copy of their own" {
  alphabet = "ABCDEFGHIJKLMNOPQRSTUVWXYZ"
  var vector = PackedStrings.of([alphabet])
  for (start, end) in [(0, 20), (0, 20), (6, 26)] { vector.push_substring(0, start, end) }
  for (row, live) in [(1, 46), (2, 46), (3, 66), (0, 66)] {
    expect vector.at(0) == alphabet
    expect vector.lower_case(row) and vector.live_bytes() == live and vector.dead_bytes() == 0
  }

  expect vector.at(3) == "ghijklmnopqrstuvwxyz"
}

test "the copies of a long run are freed with their last rows" {
  var items = PackedStrings(block_size: 64)
  for number in 0..3 { items.push("HTTPS://WWW.SHOP.EXAMPLE/Items/000000{number}") }
  items.select(List.filled_by(30_000, row => row % 3))
  _ = items.lower_each()
  expect items.live_bytes() == 228 and items.tallies() == List.filled(6, (38, 0))
  for (count, block_count) in [(29_997, 3), (1, 1)] {
    items.truncate(count)
    expect items.live_bytes() == 38 * block_count and items.dead_bytes() == 0
    expect items.block_usage().size == block_count
  }

  expect items.texts() == ["https://www.shop.example/items/0000000"]
}

test "a string that shares only bytes that stay is lower-cased where it lies" {
  (start, end, tally) = each((1, 14, (15, 0)), (0, 14, (29, 1)), (1, 15, (29, 1)))
  var vector = PackedStrings.of(["AbcdefghijklmnO"])
  vector.push_substring(0, start, end)
  expect vector.lower_case(0) and vector.tallies() == [tally]
  expect vector.texts() == ["abcdefghijklmno", "AbcdefghijklmnO"[start..end]]
}

test "a shared capital is found past other pages and other shared bytes" {
  (start, dead) = each((12_271, 0), (12_270, 0), (8000, 0), (12_272, 19_942), (12_288, 19_942))
  var string = List.filled(20_000, u8('a')), vector = PackedStrings()
  for at in [0, 4095, 4096, 7999, 12_300, 19_999] { string[at] = 'A' }
  vector.push(string)
  vector.push_substring(0, 1, 30)
  vector.push_substring(0, start, start + 29)
  expect vector.lower_case(0) and vector.at(0) == List.filled(20_000, u8('a'))
  expect vector.at(2) == string[start..start + 29] and vector.dead_bytes() == dead
}

test "a string with no capitals stays shared, and only a change drops a sort's tree" {
  var vector = PackedStrings.of(["the string Z"])
  for number in 0..10_000 { vector.push("the string {(number / 2).zero_pad(5)}") }
  vector.sort()
  vector.share_repeats()
  before = vector.block_usage()
  expect not vector.lower_case(0) and vector.block_usage() == before and vector.tree() is not none
  expect vector.lower_case(10_000) and vector.lower_bound("the string a") == 10_000
  expect vector.tree() is none
}

// The model

// Strings are mostly a's, so that they often agree for a long way. The odd bytes include 0, which
// looks like padding, 255, which a signed comparison would get wrong, and a capital.
type Length = Int where 0 <= it <= 45
type Sample { size: Length, odd_at: Length, odd_byte: OddByte }

table OddByte | value: u8 {
  zero        | 0
  letter      | 'b'
  high        | 255
  capital     | 'A'
}

fn Sample.bytes(self) -> List<u8> {
  List.filled_by(@size, i => if i == @odd_at { @odd_byte.value } else { 'a' })
}

// How many bytes a substring leaves off each end.
type Margin = Int where 0 <= it <= 16
type Cut { front: Margin, back: Margin }

fn Cut.range(self, size: Int) -> (Int, Int) {
  start = min(@front, size)
  (start, max(start, size - @back))
}

// Every pair of strings is compared at the end, so thousands of long ones would take minutes.
type Picks = List<u8> where it.size <= 300

// A step's u8 picks one of the positions that the vector has by then.
type Step =
  | push(Sample)
  | push_bytes(List<u8>)
  | insert(u8, Sample)
  | set(u8, Sample)
  | lower_case(u8)
  | remove(u8)
  | truncate(u8)
  | shrink_entries
  | swap(u8, u8)
  | reverse
  | sort
  | select(Picks)
  | drop_those_with(OddByte)
  | narrow(u8, Cut)
  | push_substring(u8, Cut)
  | set_substring(u8, u8, Cut)
  | repack(u8)
  | share_repeats

// The model tags each byte that it's given, so that it can count the distinct ones still in use.
type Tagged { value: u8, tag: Int }

type Model {
  strings: List<List<Tagged>> = [],
  tags_used: Int = 0,
  // What lower-casing has made of the bytes with these tags.
  copies: Map<List<Int>, List<Tagged>> = Map(),
}

fn Model.tagged(edit self, bytes: [u8]) -> List<Tagged> {
  first = @tags_used
  @tags_used += bytes.size
  List.filled_by(bytes.size, i => Tagged { value: bytes[i], tag: first + i })
}

fn untagged(string: [Tagged]) -> List<u8> { string.map(byte => byte.value) }

fn Model.live_bytes(self) -> Int {
  long = @strings.filter(string => string.size > 12)
  Set.of(long.flatten().map(byte => byte.tag)).size
}

// The bytes keep their tags, unless another long string has one of the capitals. Then it's a copy,
// which is the same for all that had the very same bytes, until there's another kind of change.
fn Model.lower_case(edit self, position: Int) -> Bool {
  var string = @strings[position].list()
  tags = string.filter(byte => 'A' <= byte.value <= 'Z').map(byte => byte.tag)
  for edit byte in string {
    if tags.has(byte.tag) { byte.value += 32 }
  }

  users = @strings.count(other => other.size > 12 and other.any(byte => tags.has(byte.tag)))
  if users > 1 {
    (place, fresh) = (string.map(byte => byte.tag), @tagged(untagged(string)))
    string = @copies.get_or_insert(place, fresh)
  }

  @strings[position] = string
  not tags.is_empty()
}

fn take_step(edit vector: PackedStrings, edit model: Model, step: Step) {
  count = model.strings.size
  if step is not :lower_case(_) { model.copies.clear() }
  match step {
    :push(sample) => take_step(edit vector, edit model, :push_bytes(sample.bytes()))
    :push_bytes(bytes) => {
      vector.push(bytes)
      string = model.tagged(bytes)
      model.strings.push(string)
    }
    :insert(pick, sample) => {
      vector.insert(pick % (count + 1), sample.bytes())
      string = model.tagged(sample.bytes())
      model.strings.insert(pick % (count + 1), string)
    }
    :set(pick, sample) => if count > 0 {
      vector.set(pick % count, sample.bytes())
      model.strings[pick % count] = model.tagged(sample.bytes())
    }
    :lower_case(pick) => if count > 0 {
      (usage, live_before) = (vector.block_usage(), model.live_bytes())
      expect vector.lower_case(pick % count) == model.lower_case(pick % count)

      // A new copy would have raised the live bytes.
      if model.live_bytes() == live_before { expect vector.block_usage() == usage }
    }
    :remove(pick) => if count > 0 {
      vector.remove(pick % count)
      model.strings.remove(pick % count)
    }
    :truncate(kept) => {
      vector.truncate(kept)
      model.strings.truncate(kept)
    }
    :shrink_entries => vector.shrink_entries()
    :swap(a, b) => if count > 0 {
      vector.swap(a % count, b % count)
      model.strings.swap(a % count, b % count)
    }
    :reverse => {
      vector.reverse()
      model.strings.reverse()
    }
    :sort => {
      // Equal strings may be stored apart. The sort is stable, so their tags end up in this order.
      vector.sort()
      model.strings.sort_by(string => untagged(string))
    }
    :select(picks) => if count > 0 {
      vector.select(picks.map(pick => Int(pick) % count))
      model.strings = picks.map(pick => model.strings[pick % count])
    }
    :drop_those_with(odd) => {
      vector.retain(string => not string.has(odd.value))
      model.strings.retain(string => not untagged(string).has(odd.value))
    }
    :narrow(pick, cut) => if count > 0 {
      (start, end) = cut.range(model.strings[pick % count].size)
      vector.narrow(pick % count, start, end)
      model.strings[pick % count] = model.strings[pick % count][start..end].list()
    }
    :push_substring(source, cut) => if count > 0 {
      (start, end) = cut.range(model.strings[source % count].size)
      vector.push_substring(source % count, start, end)
      model.strings.push(model.strings[source % count][start..end].list())
    }
    :set_substring(pick, source, cut) => if count > 0 {
      (start, end) = cut.range(model.strings[source % count].size)
      vector.set_substring(pick % count, source % count, start, end)
      model.strings[pick % count] = model.strings[source % count][start..end].list()
    }
    :repack(max_blocks) => repack_and_audit(edit vector, max_blocks)
    :share_repeats => {
      live_before = model.live_bytes()
      strings = model.strings.map(string => untagged(string))
      model.strings = strings.filter_map(string => model.strings[try strings.find(string)].list())
      expect vector.share_repeats() == live_before - model.live_bytes()
    }
  }
}

// No other choice of that many blocks could have given back more.
fn repack_and_audit(edit vector: PackedStrings, max_blocks: u8) {
  waste = vector.block_usage().map(block => Int(block.dead_bytes)).sorted()
  worst = waste.last_items(max_blocks)
  wasteful = vector.tallies().filter(((_, dead)) => dead > 0)
  chosen = wasteful.sorted_by(((live, dead)) => (-dead, live)).first_items(max_blocks).list()
  report = vector.repack(max_blocks)
  expect report.moved_bytes == chosen.sum(((live, _)) => Int(live))
  expect report.reclaimed_bytes == worst.sum() and report.blocks == worst.count(dead => dead > 0)
  expect vector.dead_bytes() == waste.sum() - worst.sum()
}

// Counts a block's live bytes from scratch, by marking each one that an entry refers to.
fn marked_bytes(vector: PackedStrings, block: BlockUsage) -> Int {
  var is_used = List.filled(block.live_bytes + block.dead_bytes, false)
  for stored in vector.entries {
    if stored.span() is some(span) and span.block == block.id {
      is_used[span.offset..span.end()].fill(true)
    }
  }

  is_used.count(used => used)
}

fn expect_agreement(vector: PackedStrings, model: Model) {
  expect vector.iter().map(string => string.list()) == model.strings.map(string => untagged(string))
  expect vector.live_bytes() == model.live_bytes()

  usage = vector.block_usage()
  expect vector.live_bytes() == usage.sum(block => Int(block.live_bytes))
  expect vector.dead_bytes() == usage.sum(block => Int(block.dead_bytes))
  for block in usage {
    expect block.live_bytes > 0 and block.live_bytes == marked_bytes(vector, block)
  }
}

fn expect_byte_order(vector: PackedStrings, model: Model) {
  strings = model.strings.map(string => untagged(string))
  for i, a in strings {
    for j, b in strings {
      expect vector.compare(i, j) == if a < b { :less } else if a == b { :equal } else { :greater }
      expect vector.are_equal(i, j) == (a == b)
    }
  }
}

// An insertion sort, in which a position only passes those that it has to.
fn plain_order(strings: [List<u8>], positions: [Int], direction: Direction) -> List<Int> {
  var ordered = List<Int>()
  for position in positions {
    place = ordered.find_where(other => match direction {
      :ascending => strings[position] < strings[other]
      :descending => strings[position] > strings[other]
    })

    ordered.insert(place else ordered.size, position)
  }

  ordered
}

fn expect_a_column(vector: PackedStrings, model: Model) {
  strings = model.strings.map(string => untagged(string))
  all = List.filled_by(strings.size, position => position)
  listed = all.map(position => position * position % all.size)
  for direction in Direction.all {
    expect vector.order_all(direction) == plain_order(strings, all, direction)
    expect vector.order(listed, direction) == plain_order(strings, listed, direction)
  }

  distinct = Set.of(strings).keys()
  groups = vector.groups()
  expect groups.numbers.map(number => distinct[number]) == strings
  expect groups.first_positions == distinct.filter_map(string => strings.find(string))
  expect groups.counts == distinct.map(string => strings.count(other => other == string))

  // This has some of the same strings, with other places and hints.
  var other = PackedStrings(block_size: 50)
  others = listed.map(position => strings[strings.size - 1 - position])
  for string in others { other.push(string) }
  expect vector.matches_in(other) == strings.map(string => others.find(string))
  expect other.matches_in(vector) == others.map(string => strings.find(string))
  expect vector.matches_in(vector) == strings.map(string => strings.find(string))
}

type SmallBlock = Int where 1 <= it <= 200

test "the vector agrees with a list of strings" (block_size: SmallBlock, steps: List<Step>) {
  var vector = PackedStrings(block_size), model = Model {}
  for step in steps {
    take_step(edit vector, edit model, step)
    expect_agreement(vector, model)
  }

  expect_byte_order(vector, model)
  expect_a_column(vector, model)
}

// Generated lists of steps are short, and often empty the vector. This mix keeps a few dozen
// strings going, so that blocks are shared, repacked, freed and reused many times over.
fn random_step(edit rng: Rng) -> Step {
  odd_byte = OddByte.all[rng.below(OddByte.all.size)]
  sample = Sample { size: 8 + rng.below(38), odd_at: rng.below(46), odd_byte }
  cut = Cut { front: rng.below(9), back: rng.below(9) }
  (a, b) = (u8(rng.below(256)), u8(rng.below(256)))
  match rng.below(38) {
    0..=3 => :push_bytes(rng.bytes(a % 90))
    4..=5 => :push(sample)
    6 => :insert(a, sample)
    7..=8 => :set(a, sample)
    9..=10 => :remove(a)
    11 => :truncate(30)
    12 => :swap(a, b)
    13 => :reverse
    14 => :select(rng.bytes(30))
    15 => :drop_those_with(odd_byte)
    16..=18 => :narrow(a, cut)
    19..=22 => :push_substring(a, cut)
    23..=25 => :set_substring(a, b, cut)
    26 => :sort
    27 => :shrink_entries
    28..=29 => :share_repeats
    30..=33 => :lower_case(a)
    else => :repack(a % 6)
  }
}

test "they still agree after a long, busy run" (block_size: SmallBlock, seed: u32) {
  var vector = PackedStrings(block_size), model = Model {}, rng = random.new(seed)
  for _ in 0..300 {
    take_step(edit vector, edit model, random_step(edit rng))
    expect_agreement(vector, model)
  }

  expect_byte_order(vector, model)
  expect_a_column(vector, model)
  vector.truncate(0)
  expect vector.block_usage().is_empty() and vector.dead_bytes() == 0
}

// Rows come to share whole strings in each way that they can.
type Sharing = select(Picks) | push_whole(u8) | set_whole(u8, u8) | share_repeats | repack

const whole = Cut { front: 0, back: 0 }

test "lower-casing every row at most doubles the live bytes, if rows share only whole strings" (
  block_size: SmallBlock,
  samples: List<Sample>,
  sharings: List<Sharing>,
) {
  var vector = PackedStrings(block_size), model = Model {}
  for sample in samples {
    take_step(edit vector, edit model, :push_bytes(sample.bytes() + ['Z']))
  }

  for sharing in sharings {
    take_step(edit vector, edit model, match sharing {
      :select(picks) => :select(picks)
      :push_whole(source) => :push_substring(source, whole)
      :set_whole(pick, source) => :set_substring(pick, source, whole)
      :share_repeats => :share_repeats
      :repack => :repack(255)
    })
  }

  (before, live_before) = (vector.iter().map(string => string.list()), vector.live_bytes())
  for position, string in before {
    expect vector.lower_case(position) and vector.at(position) == string.lower_ascii()
    expect vector.live_bytes() <= 2 * live_before
  }
}

// Steps seldom lower-case twice in a row, so this does little else, on rows that overlap.
test "a run of lower-casing agrees with the model" (block_size: SmallBlock, seed: u32) {
  var vector = PackedStrings(block_size), model = Model {}, rng = random.new(seed)
  for _ in 0..3 {
    string = List.filled_by(30, _ => if rng.below(8) == 0 { u8('A') } else { 'a' })
    take_step(edit vector, edit model, :push_bytes(string))
  }

  for _ in 0..6 {
    cut = Cut { front: 6 * rng.below(3), back: 5 * rng.below(2) }
    take_step(edit vector, edit model, :push_substring(u8(rng.below(3)), cut))
  }

  take_step(edit vector, edit model, :select(rng.bytes(30)))
  for _ in 0..80 {
    step: Step = if rng.below(20) == 0 {
      random_step(edit rng)
    } else {
      :lower_case(u8(rng.below(256)))
    }

    take_step(edit vector, edit model, step)
    expect_agreement(vector, model)
  }
}

// What a call leaves for later ones

// Makes the calls that leave each kind of memo, or put off counting shared bytes.
table steps_that_leave(leftover: Leftover) -> List<Step> {
  :search_tree     => [:sort]
  :lookahead       => [:repack(1), :repack(1)]
  :few_substrings  => List.filled_by(3, at => Step.push_substring(u8(at), trim))
  :many_substrings => List.filled_by(40, at => Step.push_substring(u8(at), trim))
  :repeats         => [:select(List.filled_by(60, at => u8(at / 2)))]
  :shared_repeats  => [:push(long_sample), :insert(2, long_sample), :share_repeats]
  :lowered_copy    => [:select(List.filled_by(60, at => u8(at / 6))), :lower_case(0)]
}

type Leftover =
  | search_tree
  | lookahead
  | few_substrings
  | many_substrings
  | repeats
  | shared_repeats
  | lowered_copy

const trim = Cut { front: 1, back: 1 }
const long_sample = Sample { size: 20, odd_at: 7, odd_byte: :letter }

// Where a call goes another way when it drops many strings, both are here.
const every_change: List<Step> = [
  :push(long_sample),
  :insert(2, long_sample),
  :set(2, long_sample),
  :lower_case(2),
  :lower_case(40),
  :remove(2),
  :truncate(20),
  :truncate(52),
  :shrink_entries,
  :swap(2, 40),
  :reverse,
  :sort,
  :select([40, 2, 2, 30, 20, 10]),
  :drop_those_with(:letter),
  :drop_those_with(:high),
  :narrow(2, Cut { front: 9, back: 0 }),
  :narrow(2, trim),
  :push_substring(2, trim),
  :set_substring(2, 40, trim),
  :repack(1),
  :repack(9),
  :share_repeats,
]

fn vector_with(leftover: Leftover) -> (PackedStrings, Model) {
  var vector = PackedStrings(block_size: 100), model = Model {}
  for number in 0..60 {
    kind: u8 = if number % 10 == 0 { 0 } else if number == 7 { 'b' } else { 254 + u8(number % 2) }
    take_step(edit vector, edit model, :push_bytes(concat([
      "the Long string {number + 100}",
      [kind],
    ])))
  }

  take_step(edit vector, edit model, :drop_those_with(:zero))
  for step in steps_that_leave(leftover) { take_step(edit vector, edit model, step) }

  // A vector this short wouldn't keep a tree by itself.
  if leftover is :search_tree {
    vector.memo = :cached(Cache { tree: SearchTree(vector.blocks, vector.entries) })
  }

  (vector, model)
}

test "a column isn't misled by what an earlier call left" {
  (vector, model) = vector_with(each(Leftover.all))
  expect_a_column(vector, model)
}

test "no change is misled by what an earlier call left, or leaves that to mislead a later one" {
  leftover = each(Leftover.all)
  var (vector, model) = vector_with(leftover)
  for step in [each(every_change)] + steps_that_leave(leftover) + [:remove(0), :repack(9)] {
    take_step(edit vector, edit model, step)
    expect_agreement(vector, model)
    if vector.tree() is some(tree) { expect tree == SearchTree(vector.blocks, vector.entries) }
  }
}

test "strings read back after sharing in the middle of a run of repacks" {
  var vector = PackedStrings(block_size: 200)
  for number in 0..500 { vector.push("the long string {(number % 333).zero_pad(4)}") }
  vector.retain_by_mask(List.filled_by(500, position => position % 10 != 0))
  before = vector.texts()
  for _ in 0..2 { vector.repack(1) }
  vector.share_repeats()
  while vector.dead_bytes() > 0 { repack_and_audit(edit vector, 1) }
  expect vector.texts() == before and vector.live_bytes() == 20 * Set.of(before).size
}

test "strings read back after a reversal in the middle of a run of repacks" {
  var vector = PackedStrings(block_size: 200)
  for number in 0..500 { vector.push("the long string {number.zero_pad(4)}") }
  vector.retain_by_mask(List.filled_by(500, position => position % 10 != 0))
  before = vector.texts()
  for _ in 0..2 { vector.repack(1) }
  vector.reverse()
  for _ in 0..2 { vector.repack(1) }
  expect vector.texts() == before.reversed()
}
