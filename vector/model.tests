// Takes a vector through generated steps, beside a plain list that's written from the rules alone.
import random { Rng }
import /packedstrings { Direction, PackedStrings, marked_bytes, repack_and_audit }

// Strings are mostly a's, so that they often agree for a long way. The odd bytes include 0, which
// looks like padding, 255, which a signed comparison would get wrong, and a capital.
type Length = Int where 0 <= it <= 45
pub data Sample { size: Length, odd_at: Length, odd_byte: OddByte }

pub table OddByte | value: u8 {
  zero            | 0
  letter          | 'b'
  high            | 255
  capital         | 'A'
}

fn Sample.bytes(self) -> List<u8> {
  List.filled_by(@size, i => if i == @odd_at { @odd_byte.value } else { 'a' })
}

// How many bytes a substring leaves off each end.
type Margin = Int where 0 <= it <= 16
pub data Cut { front: Margin, back: Margin }

fn Cut.range(self, size: Int) -> (Int, Int) {
  start = min(@front, size)
  (start, max(start, size - @back))
}

// Every pair of strings is compared at the end, so thousands of long ones would take minutes.
type Picks = List<u8> where it.size <= 300

// A step's u8 picks one of the positions that the vector has by then.
pub type Step =
  | push(Sample)
  | push_bytes(List<u8>)
  | insert(u8, Sample)
  | set(u8, Sample)
  | lower_case(u8)
  | remove(u8)
  | truncate(u8)
  | shrink_entries
  | swap(u8, u8)
  | reverse
  | sort
  | select(Picks)
  | drop_those_with(OddByte)
  | narrow(u8, Cut)
  | push_substring(u8, Cut)
  | set_substring(u8, u8, Cut)
  | repack(u8)
  | share_repeats

// The model tags each byte that it's given, so that it can count the distinct ones still in use.
type Tagged { value: u8, tag: Int }

pub data Model {
  strings: List<List<Tagged>> = [],
  tags_used: Int = 0,
  // What lower-casing has made of the bytes with these tags.
  copies: Map<List<Int>, List<Tagged>> = Map(),
}

fn Model.tagged(edit self, bytes: [u8]) -> List<Tagged> {
  first = @tags_used
  @tags_used += bytes.size
  List.filled_by(bytes.size, i => Tagged { value: bytes[i], tag: first + i })
}

fn untagged(string: [Tagged]) -> List<u8> { string.map(byte => byte.value) }

fn Model.live_bytes(self) -> Int {
  long = @strings.filter(string => string.size > 12)
  Set.of(long.flatten().map(byte => byte.tag)).size
}

// The bytes keep their tags, unless another long string has one of the capitals. Then it's a copy,
// which is the same for all that had the very same bytes, until there's another kind of change.
fn Model.lower_case(edit self, position: Int) -> Bool {
  var string = @strings[position].list()
  tags = string.filter(byte => 'A' <= byte.value <= 'Z').map(byte => byte.tag)
  for edit byte in string {
    if tags.has(byte.tag) { byte.value += 32 }
  }

  users = @strings.count(other => other.size > 12 and other.any(byte => tags.has(byte.tag)))
  if users > 1 {
    (place, fresh) = (string.map(byte => byte.tag), @tagged(untagged(string)))
    string = @copies.get_or_insert(place, fresh)
  }

  @strings[position] = string
  not tags.is_empty()
}

pub fn take_step(edit vector: PackedStrings, edit model: Model, step: Step) {
  count = model.strings.size
  if step is not :lower_case(_) { model.copies.clear() }
  match step {
    :push(sample) => take_step(edit vector, edit model, :push_bytes(sample.bytes()))
    :push_bytes(bytes) => {
      vector.push(bytes)
      string = model.tagged(bytes)
      model.strings.push(string)
    }
    :insert(pick, sample) => {
      vector.insert(pick % (count + 1), sample.bytes())
      string = model.tagged(sample.bytes())
      model.strings.insert(pick % (count + 1), string)
    }
    :set(pick, sample) => if count > 0 {
      vector.set(pick % count, sample.bytes())
      model.strings[pick % count] = model.tagged(sample.bytes())
    }
    :lower_case(pick) => if count > 0 {
      (usage, live_before) = (vector.block_usage(), model.live_bytes())
      expect vector.lower_case(pick % count) == model.lower_case(pick % count)

      // A new copy would have raised the live bytes.
      if model.live_bytes() == live_before { expect vector.block_usage() == usage }
    }
    :remove(pick) => if count > 0 {
      vector.remove(pick % count)
      model.strings.remove(pick % count)
    }
    :truncate(kept) => {
      vector.truncate(kept)
      model.strings.truncate(kept)
    }
    :shrink_entries => vector.shrink_entries()
    :swap(a, b) => if count > 0 {
      vector.swap(a % count, b % count)
      model.strings.swap(a % count, b % count)
    }
    :reverse => {
      vector.reverse()
      model.strings.reverse()
    }
    :sort => {
      // Equal strings may be stored apart. The sort is stable, so their tags end up in this order.
      vector.sort()
      model.strings.sort_by(string => untagged(string))
    }
    :select(picks) => if count > 0 {
      vector.select(picks.map(pick => Int(pick) % count))
      model.strings = picks.map(pick => model.strings[pick % count])
    }
    :drop_those_with(odd) => {
      vector.retain(string => not string.has(odd.value))
      model.strings.retain(string => not untagged(string).has(odd.value))
    }
    :narrow(pick, cut) => if count > 0 {
      (start, end) = cut.range(model.strings[pick % count].size)
      vector.narrow(pick % count, start, end)
      model.strings[pick % count] = model.strings[pick % count][start..end].list()
    }
    :push_substring(source, cut) => if count > 0 {
      (start, end) = cut.range(model.strings[source % count].size)
      vector.push_substring(source % count, start, end)
      model.strings.push(model.strings[source % count][start..end].list())
    }
    :set_substring(pick, source, cut) => if count > 0 {
      (start, end) = cut.range(model.strings[source % count].size)
      vector.set_substring(pick % count, source % count, start, end)
      model.strings[pick % count] = model.strings[source % count][start..end].list()
    }
    :repack(max_blocks) => repack_and_audit(edit vector, max_blocks)
    :share_repeats => {
      live_before = model.live_bytes()
      strings = model.strings.map(string => untagged(string))
      model.strings = strings.filter_map(string => model.strings[try strings.find(string)].list())
      expect vector.share_repeats() == live_before - model.live_bytes()
    }
  }
}

pub fn expect_agreement(vector: PackedStrings, model: Model) {
  expect vector.iter().map(string => string.list()) == model.strings.map(string => untagged(string))
  expect vector.live_bytes() == model.live_bytes()

  usage = vector.block_usage()
  expect vector.live_bytes() == usage.sum(block => Int(block.live_bytes))
  expect vector.dead_bytes() == usage.sum(block => Int(block.dead_bytes))
  for block in usage {
    expect block.live_bytes > 0 and block.live_bytes == marked_bytes(vector, block)
  }
}

fn expect_byte_order(vector: PackedStrings, model: Model) {
  strings = model.strings.map(string => untagged(string))
  for i, a in strings {
    for j, b in strings {
      expect vector.compare(i, j) == if a < b { :less } else if a == b { :equal } else { :greater }
      expect vector.are_equal(i, j) == (a == b)
    }
  }
}

// An insertion sort, in which a position only passes those that it has to.
fn plain_order(strings: [List<u8>], positions: [Int], direction: Direction) -> List<Int> {
  var ordered = List<Int>()
  for position in positions {
    place = ordered.find_where(other => match direction {
      :ascending => strings[position] < strings[other]
      :descending => strings[position] > strings[other]
    })

    ordered.insert(place else ordered.size, position)
  }

  ordered
}

pub fn expect_a_column(vector: PackedStrings, model: Model) {
  strings = model.strings.map(string => untagged(string))
  all = List.filled_by(strings.size, position => position)
  listed = all.map(position => position * position % all.size)
  for direction in Direction.all {
    expect vector.order_all(direction) == plain_order(strings, all, direction)
    expect vector.order(listed, direction) == plain_order(strings, listed, direction)
  }

  distinct = Set.of(strings).keys()
  groups = vector.groups()
  expect groups.numbers.map(number => distinct[number]) == strings
  expect groups.first_positions == distinct.filter_map(string => strings.find(string))
  expect groups.counts == distinct.map(string => strings.count(other => other == string))

  // This has some of the same strings, with other places and hints.
  var other = PackedStrings(block_size: 50)
  others = listed.map(position => strings[strings.size - 1 - position])
  for string in others { other.push(string) }
  expect vector.matches_in(other) == strings.map(string => others.find(string))
  expect other.matches_in(vector) == others.map(string => strings.find(string))
  expect vector.matches_in(vector) == strings.map(string => strings.find(string))
}

type SmallBlock = Int where 1 <= it <= 200

test "the vector agrees with a list of strings" (block_size: SmallBlock, steps: List<Step>) {
  var vector = PackedStrings(block_size), model = Model {}
  for step in steps {
    take_step(edit vector, edit model, step)
    expect_agreement(vector, model)
  }

  expect_byte_order(vector, model)
  expect_a_column(vector, model)
}

// Generated lists of steps are short, and often empty the vector. This mix keeps a few dozen
// strings going, so that blocks are shared, repacked, freed and reused many times over.
fn random_step(edit rng: Rng) -> Step {
  odd_byte = OddByte.all[rng.below(OddByte.all.size)]
  sample = Sample { size: 8 + rng.below(38), odd_at: rng.below(46), odd_byte }
  cut = Cut { front: rng.below(9), back: rng.below(9) }
  (a, b) = (u8(rng.below(256)), u8(rng.below(256)))
  match rng.below(38) {
    0..=3 => :push_bytes(rng.bytes(a % 90))
    4..=5 => :push(sample)
    6 => :insert(a, sample)
    7..=8 => :set(a, sample)
    9..=10 => :remove(a)
    11 => :truncate(30)
    12 => :swap(a, b)
    13 => :reverse
    14 => :select(rng.bytes(30))
    15 => :drop_those_with(odd_byte)
    16..=18 => :narrow(a, cut)
    19..=22 => :push_substring(a, cut)
    23..=25 => :set_substring(a, b, cut)
    26 => :sort
    27 => :shrink_entries
    28..=29 => :share_repeats
    30..=33 => :lower_case(a)
    else => :repack(a % 6)
  }
}

test "they still agree after a long, busy run" (block_size: SmallBlock, seed: u32) {
  var vector = PackedStrings(block_size), model = Model {}, rng = random.new(seed)
  for _ in 0..300 {
    take_step(edit vector, edit model, random_step(edit rng))
    expect_agreement(vector, model)
  }

  expect_byte_order(vector, model)
  expect_a_column(vector, model)
  vector.truncate(0)
  expect vector.block_usage().is_empty() and vector.dead_bytes() == 0
}

// Rows come to share whole strings in each way that they can.
type Sharing = select(Picks) | push_whole(u8) | set_whole(u8, u8) | share_repeats | repack

const whole = Cut { front: 0, back: 0 }

test "lower-casing every row at most doubles the live bytes, if rows share only whole strings" (
  block_size: SmallBlock,
  samples: List<Sample>,
  sharings: List<Sharing>,
) {
  var vector = PackedStrings(block_size), model = Model {}
  for sample in samples {
    take_step(edit vector, edit model, :push_bytes(sample.bytes() + ['Z']))
  }

  for sharing in sharings {
    take_step(edit vector, edit model, match sharing {
      :select(picks) => :select(picks)
      :push_whole(source) => :push_substring(source, whole)
      :set_whole(pick, source) => :set_substring(pick, source, whole)
      :share_repeats => :share_repeats
      :repack => :repack(255)
    })
  }

  (before, live_before) = (vector.iter().map(string => string.list()), vector.live_bytes())
  for position, string in before {
    expect vector.lower_case(position) and vector.at(position) == string.lower_ascii()
    expect vector.live_bytes() <= 2 * live_before
  }
}

// Steps seldom lower-case twice in a row, so this does little else, on rows that overlap.
test "a run of lower-casing agrees with the model" (block_size: SmallBlock, seed: u32) {
  var vector = PackedStrings(block_size), model = Model {}, rng = random.new(seed)
  for _ in 0..3 {
    string = List.filled_by(30, _ => if rng.below(8) == 0 { u8('A') } else { 'a' })
    take_step(edit vector, edit model, :push_bytes(string))
  }

  for _ in 0..6 {
    cut = Cut { front: 6 * rng.below(3), back: 5 * rng.below(2) }
    take_step(edit vector, edit model, :push_substring(u8(rng.below(3)), cut))
  }

  take_step(edit vector, edit model, :select(rng.bytes(30)))
  for _ in 0..80 {
    step: Step = if rng.below(20) == 0 {
      random_step(edit rng)
    } else {
      :lower_case(u8(rng.below(256)))
    }

    take_step(edit vector, edit model, step)
    expect_agreement(vector, model)
  }
}
