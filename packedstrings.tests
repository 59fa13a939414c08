import random
import sim
import tasks
import ./storage/blocks { unreadable_blocks }

fn PackedStrings.texts(self) -> List<Text> { @iter().map(string => string.utf8_lossy()) }

// Takes the blocks away, so that a call panics if it reads one.
fn PackedStrings.forbid_block_reads(edit self) { @blocks = unreadable_blocks() }

test "an empty vector has nothing to read" {
  names = PackedStrings()
  expect names.is_empty() and names.size() == 0 and names.iter().count() == 0
  expect names.get(each(-1, 0, 1)) is none
}

test "short and long strings read back" {
  names = PackedStrings.of(["", "Ada", "Ada Lovelace", "Charles Babbage", "Zoë"])
  expect names.texts() == ["", "Ada", "Ada Lovelace", "Charles Babbage", "Zoë"]
  expect names.size_at(3) == 15 and names.size_at(4) == 4
  expect names.entries.map(stored => stored.is_inline()) == [true, true, true, false, true]
}

test "strings of every size around a block's read back" {
  var vector = PackedStrings(each(1, 13, 27, 40))
  strings = List.filled_by(50, size => List.filled_by(size, i => u8.wrap(size * 37 + i * 51)))
  for string in strings { vector.push(string) }
  for position, string in strings { expect vector.at(position) == string }
}

// slow/largest_string.stet has the refusal itself, since that takes gigabytes.
test "a refusal names the limit" {
  refusal = TooLong { size: 1 << 32 }
  expect "{refusal}" == "a string of 4294967296 bytes is over the limit of 4294967295"
}

test "a position, range, mask or count that's out of bounds panics" {
  sim.allow_panics(1)
  call = each(0..9)
  expect tasks.isolated(() => {
    var names = PackedStrings.of(["Ada", "Margaret Hamilton"])
    match call {
      0 => names.insert(3, "A")
      1 => names.remove(2)
      2 => names.swap(0, 2)
      3 => names.narrow(1, 5, 4)
      4 => names.push_substring(1, 0, 18)
      5 => names.select([0, 2])
      6 => names.retain_by_mask([true])
      7 => names.truncate(-1)
      else => _ = names.repack(-1)
    }
  }) fails _
}

test "inserting at the end, truncating past it and selecting nothing are allowed" {
  var names = PackedStrings.of(["Ada", "Margaret Hamilton"])
  names.insert(2, "A")
  names.truncate(9)
  expect names.texts() == ["Ada", "Margaret Hamilton", "A"]
  names.select([])
  expect names.is_empty() and names.block_usage().is_empty() and names.live_bytes() == 0
  expect names.find("") is none and names.lower_bound("Ada") == 0
}

// Dead bytes

// Each block's live and dead bytes.
fn PackedStrings.tallies(self) -> List<(Size, Size)> {
  @block_usage().map(block => (block.live_bytes, block.dead_bytes))
}

// Counts a block's live bytes from scratch, by marking each one that an entry refers to.
pub fn marked_bytes(vector: PackedStrings, block: BlockUsage) -> Int {
  var is_used = List.filled(block.live_bytes + block.dead_bytes, false)
  for stored in vector.entries {
    if stored.span() is some(span) and span.block == block.id {
      is_used[span.offset..span.end()].fill(true)
    }
  }

  is_used.count(used => used)
}

// A vector whose strings have these sizes: all a's, all b's, and so on.
fn letters(sizes: [Int], block_size: BlockSize) -> PackedStrings {
  var vector = PackedStrings(block_size)
  for position, size in sizes { vector.push(List.filled(size, u8(97 + position))) }
  vector
}

test "a block is freed with its last string, and no sooner" {
  var vector = letters([20, 15, 30], 40)
  expect vector.tallies() == [(35, 0), (30, 0)]
  vector.set(0, "short")
  expect vector.tallies() == [(15, 20), (30, 0)] and vector.dead_bytes() == 20
  vector.remove(1)
  expect vector.tallies() == [(30, 0)] and vector.dead_bytes() == 0
  vector.truncate(1)
  expect vector.tallies().is_empty() and vector.texts() == ["short"]
}

test "a string that's larger than a block doesn't close the open one" {
  expect letters([20, 41, 20], 40).tallies() == [(40, 0), (41, 0)]
}

test "a steady turnover of strings reuses the ids of freed blocks" {
  var vector = letters([20], 40)
  for round in 0..1000 { vector.set(0, "the string of round {round}") }
  expect vector.block_usage() is [block] and block.id <= 1
}

test "shrinking forgets the freed blocks after the last one, and moves none" {
  var vector = letters([20, 20, 20, 20, 20, 20], 20)
  vector.select([1, 3])
  before = vector.block_usage()
  vector.shrink_entries()
  expect vector.block_usage() == before and vector.at(1) == "d".repeat(20)
  for _ in 0..3 { vector.push("the next long string") }
  expect vector.block_usage().map(block => block.id) == [0, 1, 2, 3, 4]
}

// Reordering and filtering

test "select reorders, repeats and drops strings, and copies no bytes" {
  var names = PackedStrings.of(["Barbara Liskov", "Ada", "Margaret Hamilton"])
  names.select([2, 1, 2])
  expect names.texts() == ["Margaret Hamilton", "Ada", "Margaret Hamilton"]
  expect names.tallies() == [(17, 14)]
  names.set(0, "Alan")
  expect names.texts() == ["Alan", "Ada", "Margaret Hamilton"] and names.tallies() == [(17, 14)]
}

test "a filter is asked about each string once, in order" {
  var names = PackedStrings.of(["Barbara Liskov", "Ada", "Alan"]), asked = List<Text>()
  names.retain(name => {
    asked.push(name.utf8_lossy())
    name != "Ada"
  })

  expect asked == ["Barbara Liskov", "Ada", "Alan"]
}

data Unreadable {}

test "a filter that fails changes nothing" {
  var names = PackedStrings.of(["Barbara Liskov", "Ada"])
  expect names.retain(name => if name == "Ada" {
    fail Unreadable {}
  } else {
    false
  }) fails Unreadable {}

  expect names.texts() == ["Barbara Liskov", "Ada"] and names.tallies() == [(14, 0)]
}

// Substrings

test "narrowing kills only the bytes that are cut off, until the rest fits inline" {
  var names = PackedStrings.of(["Dr. Grace Hopper, PhD"])
  names.narrow(0, 4, 17)
  expect names.texts() == ["Grace Hopper,"] and names.tallies() == [(13, 8)]
  names.narrow(0, 0, 12)
  expect names.texts() == ["Grace Hopper"] and names.tallies().is_empty()
}

test "overlapping substrings keep their block after the original has gone" {
  var vector = PackedStrings.of(["abcdefghijklmnopqrstuvwxyz"])
  vector.push_substring(0, 2, 16)
  vector.push_substring(0, 8, 22)
  expect vector.tallies() == [(26, 0)]
  vector.remove(0)
  expect vector.texts() == ["cdefghijklmnop", "ijklmnopqrstuv"] and vector.tallies() == [(20, 6)]
  vector.remove(0)
  expect vector.tallies() == [(14, 12)]
}

test "a byte dies with its last string, though counting its strings was put off" {
  var vector = PackedStrings.of(["abcdefghijklmnopqrstuvwxyz"])
  for start in 0..10 { vector.push_substring(0, start, start + 13) }
  vector.select([1, 10, 10, 5])
  expect vector.tallies() == [(22, 4)] and vector.blocks.uncounted.size == 1
  for live in [18, 18, 13] {
    vector.remove(0)
    expect vector.tallies() == [(live, 26 - live)]
  }
}

test "a byte of a large text dies with its last string, whether or not counting was put off" {
  var vector = letters([1_000_000], 100)
  copies = each(1, 100)
  for start in [0, 10, 500_000] { vector.push_substring(0, start, start + 20) }
  vector.select([0, 1, 2] + List.filled(copies, 3))
  expect vector.blocks.uncounted.is_empty() == (copies == 1)

  vector.select([0, 1, 2, 3, 2, 3, 3])
  expect vector.tallies() == [(1_000_000, 0)]
  for live in [50, 40, 40, 40, 20, 20] {
    vector.retain_by_mask(List.filled_by(vector.size(), position => position > 0))
    expect vector.tallies() == [(live, 1_000_000 - live)] and vector.blocks.uncounted.is_empty()
  }
}

test "a string can be overwritten with a substring of itself" {
  var vector = PackedStrings.of(["abcdefghijklmnopqrstuvwxyz"])
  vector.set_substring(0, 0, 13, 26)
  expect vector.texts() == ["nopqrstuvwxyz"] and vector.tallies() == [(13, 13)]
}

test "a substring may be empty, or cut inside a character" {
  var names = PackedStrings.of(["Émilie du Châtelet"])
  names.push_substring(0, 1, 14)
  names.push_substring(0, 20, 20)
  expect names.size_at(0) == 20 and names.at(1) == concat([[0x89], "milie du Ch", [0xc3]])
  expect names.at(2).is_empty() and names.find("") == 2 and names.order_all() == [2, 1, 0]
  names.remove(0)
  expect names.live_bytes() == 13 and names.dead_bytes() == 7
}

// Comparing

test "strings are compared and found by their bytes" {
  names = PackedStrings.of(["Ada", "Margaret Hamilton", "Margaret Hamilton", "Margaret Mead"])
  expect names.compare(0, 1) == :less and names.compare(3, 2) == :greater
  expect names.compare(1, 2) == :equal and names.are_equal(1, 2) and not names.are_equal(2, 3)
  expect names.compare_to(3, "Margaret Thatcher") == :less and names.is_equal_to(0, "Ada")
  expect names.starts_with(3, "Margaret M") and not names.starts_with(2, "Margaret M")
  expect names.find("Margaret Hamilton") == 1 and names.find("Margaret") is none
  expect ["", "Margaret Hamilton", "Margaret I", "Z"].map(name => names.lower_bound(name))
    == [0, 1, 3, 4]
}

test "a long vector is sorted and searched without its blocks, if prefixes settle its order" {
  var vector = PackedStrings()
  for number in reverse 0..9000 { vector.push("{number.zero_pad(4)} is a long string") }
  vector.forbid_block_reads()
  vector.sort()
  expect vector.lower_bound("4000") == 4000
}

test "vectors are equal by their strings, and not by where those are stored" {
  var names = PackedStrings.of(["Barbara Liskov", "Margaret Hamilton"])
  expect names != PackedStrings.of(["Barbara Liskov"])
  expect names != PackedStrings.of(["Barbara Liskov", "Margaret Thatcher"])
  names.remove(0)
  expect names == PackedStrings.of(["Margaret Hamilton"], block_size: 1)
}

test "a large string that's skipped as a repeat doesn't hide a later one that differs" {
  var vector = PackedStrings.of(["a".repeat(2000), "a".repeat(1999) + "b"]), other = copy vector
  vector.select(List.filled(9, 0) + [1])
  other.select(List.filled(10, 0))
  expect vector.find("a".repeat(1999) + "b") == 9 and other.find(vector.at(9)) is none
  expect vector == copy vector and vector != other and other != vector
}

test "no comparison reads a block where lengths or prefixes settle it" {
  var names = PackedStrings.of(["Barbara Liskov", "Barbara Liskov, PhD", "Martha Pollack"])
  names.forbid_block_reads()
  expect names.compare(0, 2) == :less and not names.are_equal(0, each(1, 2))
}

// --thorough damages these strings into ones that do need a block, so the blocks can't be taken
// away.
test "nor does a comparison with outside bytes" {
  var names = PackedStrings.of(["Barbara Liskov"])
  names.blocks = PackedStrings.of(["Frances Allen."]).blocks  // Reading one would now mislead.
  expect names.compare_to(0, "Frances Allen.") == :less
    and not names.is_equal_to(0, "Frances Allen.")
  expect names.starts_with(0, "Barb") and not names.starts_with(0, "Frances")
  expect names.find("Frances Allen.") is none
}

test "vectors that differ in a length or a prefix are told apart without their blocks" {
  var names = PackedStrings.of(["Ada", "Barbara Liskov"])
  var others = PackedStrings.of(["Ada", each("Barbara Liskov, PhD", "Barbara", "Martha Pollack")])
  names.forbid_block_reads()
  others.forbid_block_reads()
  expect names != others and others != names
}

test "a later entry settles that vectors differ, without reading the strings before it" {
  var names = PackedStrings.of(["Barbara Liskov", "Alan Kay"])
  others = PackedStrings.of(["Barbara Liskov", each("Alan", "Adam Kay", "Alan Cox")])
  names.forbid_block_reads()
  expect names != others
}

// Repacking

// No other choice of that many blocks could have given back more.
pub fn repack_and_audit(edit vector: PackedStrings, max_blocks: u8) {
  waste = vector.block_usage().map(block => Int(block.dead_bytes)).sorted()
  worst = waste.last_items(max_blocks)
  wasteful = vector.tallies().filter(((_, dead)) => dead > 0)
  chosen = wasteful.sorted_by(((live, dead)) => (-dead, live)).first_items(max_blocks).list()
  report = vector.repack(max_blocks)
  expect report.moved_bytes == chosen.sum(((live, _)) => Int(live))
  expect report.reclaimed_bytes == worst.sum() and report.blocks == worst.count(dead => dead > 0)
  expect vector.dead_bytes() == waste.sum() - worst.sum()
}

test "repacking takes the blocks with the most dead bytes, and leaves full ones alone" {
  var vector = letters([15, 45, 40, 20, 60, 25, 35], 60)
  vector.select([1, 3, 4, 6])
  before = vector.texts()
  expect vector.tallies() == [(45, 15), (20, 40), (60, 0), (35, 25)]
  expect vector.repack(0) == Repacked { blocks: 0, moved_bytes: 0, reclaimed_bytes: 0 }
  expect vector.repack(2) == Repacked { blocks: 2, moved_bytes: 55, reclaimed_bytes: 65 }
  expect vector.tallies() == [(45, 15), (60, 0), (55, 0)]
  expect vector.repack_all() == Repacked { blocks: 1, moved_bytes: 45, reclaimed_bytes: 15 }
  expect vector.repack_all().blocks == 0 and vector.texts() == before
}

test "of two blocks that waste as much, the one with less to copy is repacked" {
  var vector = letters([20, 40, 20, 13], 60)
  vector.select([1, 3])
  expect vector.repack(1) == Repacked { blocks: 1, moved_bytes: 13, reclaimed_bytes: 20 }
}

test "overlapping strings are copied once, and go on sharing their bytes" {
  var vector = PackedStrings.of(["abcdefghijklmnopqrstuvwxyz0123456789ABCDEFGHIJKLMNOP"])
  for (start, end) in [(8, 30), (2, 24), (4, 17), (36, 52), (8, 30)] {
    vector.push_substring(0, start, end)
  }

  vector.remove(0)
  before = vector.texts()
  expect vector.repack_all() == Repacked { blocks: 1, moved_bytes: 44, reclaimed_bytes: 8 }
  expect vector.texts() == before and vector.tallies() == [(44, 0)]
  vector.select([2, 4])
  expect vector.tallies() == [(26, 18)]
}

test "a run of small repacks reads back, though ids are reused and the open block is repacked" {
  var vector = PackedStrings(block_size: 200), rng = random.new(each(0..5))
  for number in 0..500 {
    vector.push("string number {number}{"!".repeat(rng.below(20))}")
  }

  vector.select(List.filled_by(500, _ => rng.below(500)))
  before = vector.texts()
  while vector.dead_bytes() > 0 {
    repack_and_audit(edit vector, u8(1 + rng.below(3)))
    expect vector.texts() == before
    expect vector.tallies().all(((live, dead)) => live + dead <= 200)
  }
}

test "a copy of a vector is untouched by repacking the original" {
  var vector = letters([20, 20], 60)
  snapshot = copy vector
  vector.remove(0)
  vector.repack_all()
  expect snapshot == letters([20, 20], 60) and snapshot.tallies() == [(40, 0)]
}

// As a column of a table

fn people() -> PackedStrings {
  PackedStrings.of([
    "Margaret Hamilton", "Ada", "Margaret Burbidge", "", "Ada", "Margaret Hamilton",
  ])
}

test "rows are ordered by their strings, and in both directions ties stay as they were given" {
  names = people()
  expect names.order_all() == [3, 1, 4, 2, 0, 5]
  expect names.order_all(:descending) == [0, 5, 2, 1, 4, 3]
  expect names.order([5, 4, 0, 1, 5]) == [4, 1, 5, 0, 5]
  expect names.order([5, 4, 0, 1, 5], :descending) == [5, 0, 5, 4, 1]
}

test "no rows have an empty order" {
  direction = each(Direction.all)
  expect people().order([], direction).is_empty()
    and PackedStrings().order_all(direction).is_empty()
}

test "a position that's out of bounds can't be ordered, even by itself" {
  sim.allow_panics(1)
  expect tasks.isolated(() => people().order([each(6, -1)])) fails _
}

test "a table is ordered by two columns in turn" {
  cities = PackedStrings.of(["Paris", "London", "Paris", "London", "Paris", "London"])
  expect cities.order(people().order_all(:descending), :ascending) == [5, 1, 3, 0, 2, 4]
}

test "rows are ordered without the blocks, if the prefixes of those that are listed settle it" {
  var names = people()
  names.forbid_block_reads()
  expect names.order([0, 1, 0, 3, 0, 0, 0]) == [3, 1, 0, 0, 0, 0, 0]

  var vector = PackedStrings()
  for number in 0..20_000 { vector.push("{number.to_radix(16, 4)} is a long string") }
  vector.forbid_block_reads()
  expect vector.order_all(:descending) == List.filled_by(20_000, rank => 19_999 - rank)
}

test "groups are numbered in order of first appearance" {
  expect people().groups()
    == Groups { numbers: [0, 1, 2, 3, 1, 0], first_positions: [0, 1, 2, 3], counts: [2, 2, 1, 1] }
  expect PackedStrings().groups() == Groups { numbers: [], first_positions: [], counts: [] }
}

test "a zero byte isn't taken for padding in a group" {
  expect PackedStrings.of(["ab", "ab\0", "ab", "Ab"]).groups().numbers == [0, 1, 0, 2]
}

test "strings are grouped without the blocks, if prefixes, lengths and places settle it" {
  var names = PackedStrings.of(["Margaret Hamilton", "Margaret Mead", "Marg", "Frances Allen"])
  names.select([0, 1, 2, 3, 0, 2])
  names.forbid_block_reads()
  expect names.groups().numbers == [0, 1, 2, 3, 0, 2]
}

test "each string is matched with its first equal in another vector, however that's stored" {
  names = people()
  var others =
    PackedStrings.of(["Dr. Margaret Hamilton", "Ada", "Margaret Hamilton", ""], block_size: 16)
  others.narrow(0, 4, 21)
  expect names.matches_in(others) == [0, 1, none, 3, 1, 0]
  expect names.matches_in(names) == [0, 1, 2, 3, 1, 0]
  expect names.matches_in(PackedStrings()) == [none, none, none, none, none, none]
  expect PackedStrings().matches_in(names).is_empty()
}

test "strings at the same place in two vectors don't match because of that" {
  names = PackedStrings.of(["Margaret Hamilton"])
  expect names.matches_in(PackedStrings.of(["Margaret Burbidge"])) == [none]
}

test "no block is read for a match, if strings only look like others in their own vector" {
  var names = people()
  var others =
    PackedStrings.of(["Margaret Mead, PhD", "Margaret Mead, MSc", "Ada", "Barbara Liskov, Dr"])
  names.forbid_block_reads()
  others.forbid_block_reads()
  expect names.matches_in(others) == [none, 2, none, none, 2, none]
  expect others.matches_in(names) == [none, none, 1, none]
}

test "nor is one read for a long vector, whose strings share prefixes or lengths but not both" {
  var vector = PackedStrings(), other = PackedStrings()
  for number in 0..40_000 {
    prefix = (number / 2).to_radix(16, 4)
    vector.push("{prefix} is a long string{"!".repeat(number % 2)}")
    other.push("{prefix} is the same length as its twin{number % 2}")
  }

  vector.forbid_block_reads()
  other.forbid_block_reads()
  expect vector.groups().numbers == List.filled_by(40_000, position => position)
  expect vector.matches_in(other).all(found => found is none)
  expect other.matches_in(vector).all(found => found is none)
}

// Sharing repeats

test "repeats come to use one copy, which outlasts a repack and a change to its first string" {
  var names = people()
  expect names.share_repeats() == 17 and names.tallies() == [(34, 17)] and names == people()
  expect names.share_repeats() == 0
  names.repack_all()
  expect names.live_bytes() == 34 and names.dead_bytes() == 0
  names.set(0, "x")
  expect names.at(5) == "Margaret Hamilton" and names.live_bytes() == 34
}

test "sharing frees a block that it empties, and keeps the bytes that a substring uses" {
  var names = PackedStrings(block_size: 17)
  for _ in 0..3 { names.push("Margaret Hamilton") }
  names.push_substring(1, 2, 17)
  expect names.block_usage().size == 3
  expect names.share_repeats() == 19 and names.tallies() == [(17, 0), (15, 2)]
  expect names.at(3) == "rgaret Hamilton"
}

test "the copy at the lowest position is kept, even if another would free more" {
  (is_swapped, freed, live) = each((false, 17, 21), (true, 0, 38))
  var names = PackedStrings.of(["Dr. Margaret Hamilton"])
  names.push_substring(0, 4, 21)
  names.push("Margaret Hamilton")
  if is_swapped { names.swap(1, 2) }
  expect names.share_repeats() == freed and names.live_bytes() == live
  expect names.entries[1].span() == names.entries[2].span()
}

test "rows on large strings that are equal but stored apart are ordered, grouped and shared" {
  var rows = PackedStrings.of(["a".repeat(2000), "a".repeat(1999) + "b", "a".repeat(2000)])
  all = List.filled_by(30_000, row => row)
  rows.select(all.map(row => row % 3))
  expect rows.order_all(:descending)
    == all.filter(row => row % 3 == 1) + all.filter(row => row % 3 != 1)

  groups = rows.groups()
  expect groups.first_positions == [0, 1] and groups.counts == [20_000, 10_000]
  expect rows.share_repeats() == 2000
  expect rows.repack_all() == Repacked { blocks: 1, moved_bytes: 4000, reclaimed_bytes: 2000 }
}

test "a vector with nothing in blocks has nothing to share" {
  var empty = PackedStrings(), short = PackedStrings.of(["Ada", "Ada"])
  expect empty.share_repeats() == 0 and empty.is_empty()
  expect short.share_repeats() == 0 and short.texts() == ["Ada", "Ada"]
}

// Lower-casing

fn PackedStrings.lower_each(edit self) -> List<Bool> {
  List.filled_by(@size(), position => @lower_case(position))
}

test "lower-casing says whether each string changed, and leaves no dead bytes" {
  var names = PackedStrings.of(["Ada", "MARGARET Hamilton", "", "alan turing, 1912"])
  expect names.lower_each() == [true, true, false, false]
  expect names.texts() == ["ada", "margaret hamilton", "", "alan turing, 1912"]
  expect names.live_bytes() == 34 and names.dead_bytes() == 0
  expect names.lower_each() == [false, false, false, false]
}

test "a position that's out of bounds can't be lower-cased" {
  sim.allow_panics(1)
  expect tasks.isolated(() => {
    var names = PackedStrings.of(["Ada", "MARGARET Hamilton", "", "alan turing, 1912"])
    names.lower_case(each(4, -1))
  }) fails _
}

test "only A to Z are lowered" {
  var vector = PackedStrings.of(["@AZ[`az\{", "ÉMILIE du Châtelet"])
  vector.push([0x00, 0xc1, 0xda, 0xff, 0x41])
  expect vector.lower_each() == [true, true, true]
  expect vector.at(0) == "@az[`az\{" and vector.at(1) == "Émilie du châtelet"
  expect vector.at(2) == [0x00, 0xc1, 0xda, 0xff, 0x61]
}

test "every byte is lowered or left, wherever it is in a string of any size" {
  size = each(1, 4, 7, 8, 9, 12, 13, 16, 17, 33, 70)
  var vector = PackedStrings()
  for byte in 0..256 {
    for at in 0..size {
      var string = List.filled(size, u8('-'))
      string[at] = u8(byte)
      vector.push(string)
      if 65 <= byte <= 90 { string[at] += 32 }
      last = vector.size() - 1
      expect vector.lower_case(last) == (65 <= byte <= 90) and vector.at(last) == string
    }
  }
}

test "strings on either side of the inline size are lower-cased" {
  var vector = PackedStrings.of(["ABCDEFGHIJKL", "ABCDEFGHIJKLM", "abcdefghijklM"])
  expect vector.lower_each() == [true, true, true]
  expect vector.texts() == ["abcdefghijkl", "abcdefghijklm", "abcdefghijklm"]
  expect vector.live_bytes() == 26 and vector.dead_bytes() == 0
}

test "a lower-cased string stays in its block" {
  var names = PackedStrings.of(["Margaret Hamilton", "Margaret Burbidge"], block_size: 17)
  before = names.block_usage()
  names.lower_case(0)
  expect names.texts() == ["margaret hamilton", "Margaret Burbidge"]
  expect names.block_usage() == before and names.tallies() == [(17, 0), (17, 0)]
}

test "a narrowed string is lower-cased where it lies, and outlasts a repack" {
  var names = PackedStrings.of(["Dr. Margaret Hamilton"])
  names.narrow(0, 4, 21)
  names.lower_case(0)
  expect names.texts() == ["margaret hamilton"] and names.tallies() == [(17, 4)]
  names.repack_all()
  expect names.texts() == ["margaret hamilton"] and names.tallies() == [(17, 0)]
}

test "strings that differ only in case are one group once they're lower-cased" {
  var names = PackedStrings.of(["Ada", "ADA", "Alan", "ada"])
  expect names.groups().numbers == [0, 1, 2, 3]
  _ = names.lower_each()
  expect names.groups().numbers == [0, 0, 1, 0]
}

test "a lower-cased string is compared and found by its new prefix and hint" {
  var sites = PackedStrings.of(["www.EXAMPLE.com", "www.example.com", "WWW.EXAMPLE.COM"])
  _ = sites.lower_each()
  expect sites.compare(each(0, 2), 1) == :equal and sites.find("www.example.com") == 0
}

test "a string whose capitals are shared gets a copy, and the last to use them doesn't" {
  var names = PackedStrings.of(["Margaret Hamilton"])
  match each(0..4) {
    0 => names.select([0, 0])
    1 => names.push_substring(0, 0, 17)
    2 => {
      names.push("")
      names.set_substring(1, 0, 0, 17)
    }
    else => {
      names.push("Margaret Hamilton")
      names.share_repeats()
      names.repack_all()
    }
  }

  first = each(0, 1)
  expect names.lower_case(first) and names.tallies() == [(34, 0)]
  expect names.at(first) == "margaret hamilton" and names.at(1 - first) == "Margaret Hamilton"
  expect names.lower_case(1 - first) and names.tallies() == [(34, 0)]
  expect names.texts() == ["margaret hamilton", "margaret hamilton"]
}

test "strings that only overlap each get a lowered copy of their own" {
  alphabet = "ABCDEFGHIJKLMNOPQRSTUVWXYZ"
  var vector = PackedStrings.of([alphabet])
  for (start, end) in [(0, 20), (0, 20), (6, 26)] { vector.push_substring(0, start, end) }
  for (row, live) in [(1, 46), (2, 46), (3, 66), (0, 66)] {
    expect vector.at(0) == alphabet
    expect vector.lower_case(row) and vector.live_bytes() == live and vector.dead_bytes() == 0
  }

  expect vector.at(3) == "ghijklmnopqrstuvwxyz"
}

test "a string that shares only bytes that stay is lower-cased where it lies" {
  (start, end, tally) = each((1, 14, (15, 0)), (0, 14, (29, 1)), (1, 15, (29, 1)))
  var vector = PackedStrings.of(["AbcdefghijklmnO"])
  vector.push_substring(0, start, end)
  expect vector.lower_case(0) and vector.tallies() == [tally]
  expect vector.texts() == ["abcdefghijklmno", "AbcdefghijklmnO"[start..end]]
}

test "a shared capital is found past other pages and other shared bytes" {
  (start, dead) = each((12_271, 0), (12_270, 0), (8000, 0), (12_272, 19_942), (12_288, 19_942))
  var string = List.filled(20_000, u8('a')), vector = PackedStrings()
  for at in [0, 4095, 4096, 7999, 12_300, 19_999] { string[at] = 'A' }
  vector.push(string)
  vector.push_substring(0, 1, 30)
  vector.push_substring(0, start, start + 29)
  expect vector.lower_case(0) and vector.at(0) == List.filled(20_000, u8('a'))
  expect vector.at(2) == string[start..start + 29] and vector.dead_bytes() == dead
}
