// What one call leaves has to help later ones, and never mislead them.
import ./model { Cut, Model, Sample, Step, expect_a_column, expect_agreement, take_step }

// A sort's tree

test "a change after a sort is seen by the next search" {
  var vector = PackedStrings()
  for number in 0..searching.min_tree_size { vector.push("the string {number.zero_pad(5)}") }
  vector.sort()
  last = vector.size() - 1
  expect vector.tree() is not none and vector.lower_bound("the string 04000") == 4000
  match each(0..6) {
    0 => vector.insert(0, "a")
    1 => vector.remove(0)
    2 => vector.truncate(5000)
    3 => vector.retain(string => not string.ends_with("7"))
    4 => vector.select(List.filled_by(last, position => position / 2))
    else => {
      for position in 0..=last { vector.narrow(position, 0, 15) }
    }
  }

  wanted = "the string 04000".bytes
  expect vector.lower_bound(wanted) == vector.iter().filter(string => string.less(wanted)).size
}

test "a search sees strings that were overwritten with substrings after a sort" {
  var vector = PackedStrings()
  for number in 0..8192 { vector.push("the string {number.zero_pad(5)}") }
  vector.sort()
  for position in 1..5000 { vector.set_substring(position, 0, 0, vector.size_at(0)) }
  expect vector.lower_bound("the string 04000") == 5000
}

test "a run of repacks after a sort keeps its search tree" {
  var vector = PackedStrings(block_size: 1000)
  for number in 0..10_000 { vector.push("the string {number.zero_pad(5)}") }
  vector.retain(string => not string.ends_with("7"))
  vector.sort()
  for _ in 0..5 { repack_and_audit(edit vector, 1) }
  expect vector.tree() == SearchTree(vector.blocks, vector.entries)
  expect vector.lower_bound("the string 04000") == 3600
}

test "sharing repeats after a sort keeps its search tree" {
  var vector = PackedStrings(block_size: 1000)
  for number in 0..10_000 { vector.push("the string {(number % 2500).zero_pad(5)}") }
  vector.sort()
  expect vector.share_repeats() == 7500 * 16
  vector.repack_all()
  expect vector.tree() == SearchTree(vector.blocks, vector.entries)
  expect vector.lower_bound("the string 00007") == 28
}

test "a string with no capitals stays shared, and only a change drops a sort's tree" {
  var vector = PackedStrings.of(["the string Z"])
  for number in 0..10_000 { vector.push("the string {(number / 2).zero_pad(5)}") }
  vector.sort()
  vector.share_repeats()
  before = vector.block_usage()
  expect not vector.lower_case(0) and vector.block_usage() == before and vector.tree() is not none
  expect vector.lower_case(10_000) and vector.lower_bound("the string a") == 10_000
  expect vector.tree() is none
}

// A run of lower-casing

test "rows on the same bytes get one copy between them, until another kind of change" {
  var names = PackedStrings.of(["Margaret Hamilton"], block_size: each(17, 1000))
  names.select(List.filled(6, 0))
  for (position, live) in [(0, 34), (0, 34), (1, 34), (2, 34)] {
    names.lower_case(position)
    expect names.at(position) == "margaret hamilton" and names.live_bytes() == live
  }

  names.set(0, "Ada")
  expect names.at(3) == "Margaret Hamilton" and names.lower_case(3) and names.live_bytes() == 51
  expect names.lower_each() == [true, false, false, false, true, true] and names.live_bytes() == 51
  expect names.texts()[1..] == List.filled(5, "margaret hamilton") and names.dead_bytes() == 0
}

// Four rows are on the same bytes, and the first has just been given a lowered copy.
fn with_one_of_four_lowered() -> PackedStrings {
  var names = PackedStrings.of(["Margaret Hamilton"])
  names.select([0, 0, 0, 0])
  names.lower_case(0)
  expect names.live_bytes() == 34
  names
}

test "an edit that changes no string still ends a run of lower-casing" {
  var names = with_one_of_four_lowered()
  match each(0..4) {
    0 => names.swap(0, 0)
    1 => names.truncate(4)
    2 => { names.repack(0) }
    else => names.shrink_entries()
  }

  expect names.lower_case(1) and names.live_bytes() == 51
}

test "reading, or lower-casing a string again, doesn't end a run" {
  var names = with_one_of_four_lowered()
  match each(0..4) {
    0 => _ = names.groups()
    1 => _ = names.order_all()
    2 => _ = names.find("Margaret Hamilton")
    else => { names.lower_case(0) }
  }

  expect names.lower_case(1) and names.live_bytes() == 34
}

test "a copy of a vector carries on a run of lower-casing by itself" {
  var names = with_one_of_four_lowered(), other = copy names
  for row in 1..4 { names.lower_case(row) }
  expect names.texts() == List.filled(4, "margaret hamilton")
  expect names.live_bytes() == 34 and names.dead_bytes() == 0
  expect other.texts()[1..] == List.filled(3, "Margaret Hamilton")
  other.lower_case(3)
  expect other.at(2) == "Margaret Hamilton" and other.live_bytes() == 34
}

test "the copies of a long run are freed with their last rows" {
  var items = PackedStrings(block_size: 64)
  for number in 0..3 { items.push("HTTPS://WWW.SHOP.EXAMPLE/Items/000000{number}") }
  items.select(List.filled_by(30_000, row => row % 3))
  _ = items.lower_each()
  expect items.live_bytes() == 228 and items.tallies() == List.filled(6, (38, 0))
  for (count, block_count) in [(29_997, 3), (1, 1)] {
    items.truncate(count)
    expect items.live_bytes() == 38 * block_count and items.dead_bytes() == 0
    expect items.block_usage().size == block_count
  }

  expect items.texts() == ["https://www.shop.example/items/0000000"]
}

// Each kind, before each change

// Makes the calls that leave each kind of memo, or put off counting shared bytes.
table steps_that_leave(leftover: Leftover) -> List<Step> {
  :search_tree     => [:sort]
  :lookahead       => [:repack(1), :repack(1)]
  :few_substrings  => List.filled_by(3, at => Step.push_substring(u8(at), trim))
  :many_substrings => List.filled_by(40, at => Step.push_substring(u8(at), trim))
  :repeats         => [:select(List.filled_by(60, at => u8(at / 2)))]
  :shared_repeats  => [:push(long_sample), :insert(2, long_sample), :share_repeats]
  :lowered_copy    => [:select(List.filled_by(60, at => u8(at / 6))), :lower_case(0)]
}

type Leftover =
  | search_tree
  | lookahead
  | few_substrings
  | many_substrings
  | repeats
  | shared_repeats
  | lowered_copy

const trim = Cut { front: 1, back: 1 }
const long_sample = Sample { size: 20, odd_at: 7, odd_byte: :letter }

// Where a call goes another way when it drops many strings, both are here.
const every_change: List<Step> = [
  :push(long_sample),
  :insert(2, long_sample),
  :set(2, long_sample),
  :lower_case(2),
  :lower_case(40),
  :remove(2),
  :truncate(20),
  :truncate(52),
  :shrink_entries,
  :swap(2, 40),
  :reverse,
  :sort,
  :select([40, 2, 2, 30, 20, 10]),
  :drop_those_with(:letter),
  :drop_those_with(:high),
  :narrow(2, Cut { front: 9, back: 0 }),
  :narrow(2, trim),
  :push_substring(2, trim),
  :set_substring(2, 40, trim),
  :repack(1),
  :repack(9),
  :share_repeats,
]

fn vector_with(leftover: Leftover) -> (PackedStrings, Model) {
  var vector = PackedStrings(block_size: 100), model = Model {}
  for number in 0..60 {
    kind: u8 = if number % 10 == 0 { 0 } else if number == 7 { 'b' } else { 254 + u8(number % 2) }
    take_step(edit vector, edit model, :push_bytes(concat([
      "the Long string {number + 100}",
      [kind],
    ])))
  }

  take_step(edit vector, edit model, :drop_those_with(:zero))
  for step in steps_that_leave(leftover) { take_step(edit vector, edit model, step) }

  // A vector this short wouldn't keep a tree by itself.
  if leftover is :search_tree {
    vector.memo = :cached(Cache { tree: SearchTree(vector.blocks, vector.entries) })
  }

  (vector, model)
}

test "a column isn't misled by what an earlier call left" {
  (vector, model) = vector_with(each(Leftover.all))
  expect_a_column(vector, model)
}

test "no change is misled by what an earlier call left, or leaves that to mislead a later one" {
  leftover = each(Leftover.all)
  var (vector, model) = vector_with(leftover)
  for step in [each(every_change)] + steps_that_leave(leftover) + [:remove(0), :repack(9)] {
    take_step(edit vector, edit model, step)
    expect_agreement(vector, model)
    if vector.tree() is some(tree) { expect tree == SearchTree(vector.blocks, vector.entries) }
  }
}

test "strings read back after sharing in the middle of a run of repacks" {
  var vector = PackedStrings(block_size: 200)
  for number in 0..500 { vector.push("the long string {(number % 333).zero_pad(4)}") }
  vector.retain_by_mask(List.filled_by(500, position => position % 10 != 0))
  before = vector.texts()
  for _ in 0..2 { vector.repack(1) }
  vector.share_repeats()
  while vector.dead_bytes() > 0 { repack_and_audit(edit vector, 1) }
  expect vector.texts() == before and vector.live_bytes() == 20 * Set.of(before).size
}

test "strings read back after a reversal in the middle of a run of repacks" {
  var vector = PackedStrings(block_size: 200)
  for number in 0..500 { vector.push("the long string {number.zero_pad(4)}") }
  vector.retain_by_mask(List.filled_by(500, position => position % 10 != 0))
  before = vector.texts()
  for _ in 0..2 { vector.repack(1) }
  vector.reverse()
  for _ in 0..2 { vector.repack(1) }
  expect vector.texts() == before.reversed()
}
