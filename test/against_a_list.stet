// Takes long vectors through random runs of changes, beside a plain list. They're long enough for
// the code that only runs at scale, and a built program runs that on several threads.
import packedstrings { Direction, Order, PackedStrings }
import random { Rng }
import /bench/samples { Source }
import ./support/checks { ensure }

// The plain version: each string is a range of all the text that was ever added.
type Range { start: Int, end: Int }

fn Range.of_text(self, text: [u8]) -> [u8] {
  from text

  text[@start..@end]
}

// Where a trial's strings come from.
type Supply =
  | realistic(Source)
  | branches(List<u8>)  // Each is a front part of this stem and then a few bytes, so ties are deep.
  | endings(List<u8>)   // Each is all of this stem and then a few bytes, so many are equal.
  | noise
  | pages

// These look like padding, would be put out of order by a signed comparison, or can be lowered.
const awkward_bytes = [u8(0), 0, 1, 'A', 127, 128, 255]

fn awkward_string(size: Int, edit rng: Rng) -> List<u8> {
  List.filled_by(size, _ => awkward_bytes[rng.below(awkward_bytes.size)])
}

fn Supply.next(edit self, edit rng: Rng) -> List<u8> {
  match edit self {
    :realistic(source) => {
      var text = ""
      source.add_next(edit text)
      text.into_bytes()
    }
    :branches(stem) =>
      stem[..rng.below(stem.size + 1)].list() + awkward_string(rng.below(8), edit rng)
    :endings(stem) => stem + awkward_string(rng.below(7), edit rng)

    // A few are too long to have a hint, or for one page of counts.
    :noise => rng.bytes(rng.below(if rng.below(1000) == 0 { 5000 } else { 30 }))
    :pages => rng.bytes(rng.below(40_000))
  }
}

type Trial {
  vector: PackedStrings,
  supply: Supply,
  rng: Rng,
  count: Int = 90_000,
  max_margin: Int = 2,  // How many bytes a substring may leave off each end.
  text: List<u8> = [],
  ranges: List<Range> = [],
}

fn Trial.new_string(edit self) -> Range {
  start = @text.size
  @text.extend(@supply.next(edit @rng))
  Range { start, end: @text.size }
}

// Returns offsets into a string, and the range that they make.
fn Trial.cut(edit self, position: Int) -> (Int, Int, Range) {
  whole = @ranges[position]
  start = min(whole.start + @rng.below(@max_margin + 1), whole.end)
  end = max(whole.end - @rng.below(@max_margin + 1), start)
  (start - whole.start, end - whole.start, Range { start, end })
}

type Change =
  | fill
  | overwrite
  | lower_case
  | sort
  | filter
  | select
  | substrings
  | narrow
  | truncate
  | repack
  | share

// `rarity` is about how many strings there are for each one that's changed.
fn Trial.apply(edit self, change: Change, rarity: Int) {
  size = @ranges.size
  match change {
    :fill => {
      for _ in size..@count {
        range = @new_string()
        @vector.push(range.of_text(@text))
        @ranges.push(range)
      }
    }
    :overwrite => {
      for _ in 0..size / rarity {
        position = @rng.below(size)
        @ranges[position] = @new_string()
        @vector.set(position, @ranges[position].of_text(@text))
      }
    }
    :lower_case => {
      @copy_short_strings()
      var users = @users(), copies = Map<Range, Range>()
      for position in 0..size by rarity { @lower_case(position, edit users, edit copies) }

      // This ends the run, since the next change may turn out to make no call.
      if size > 0 { @vector.swap(0, 0) }
    }
    :sort => {
      @vector.sort()
      @ranges.sort_with((a, b) => a.of_text(@text).less(b.of_text(@text)))
      @check_searches()

      // Half of the time, the searches are made again without the sort's tree.
      if @rng.chance(0.5) {
        @vector.shrink_entries()
        @check_searches()
      }
    }
    :filter => {
      keeps_most = @rng.chance(0.7)
      mask = List.filled_by(size, _ => (@rng.below(rarity) > 0) == keeps_most)
      @vector.retain_by_mask(mask)
      for position, range in @ranges.take() {
        if mask[position] { @ranges.push(range) }
      }
    }
    :select => {
      positions = List.filled_by(size, position => {
        if @rng.below(rarity) == 0 { @rng.below(size) } else { size - 1 - position }
      })

      // allow(slow-guard): checking the positions is part of what select does.
      @vector.select(positions)
      @ranges = positions.map(position => @ranges[position])
    }
    :substrings => {
      for _ in 0..min(size, @count) / rarity {
        source = @rng.below(@ranges.size)
        (start, end, range) = @cut(source)
        @vector.push_substring(source, start, end)
        @ranges.push(range)
      }
    }
    :narrow => {
      for position in 0..size / rarity {
        (start, end, range) = @cut(position)
        @vector.narrow(position, start, end)
        @ranges[position] = range
      }
    }
    :truncate => {
      kept = @rng.below(size + 1)
      @vector.truncate(kept)
      @ranges.truncate(kept)
    }
    :repack => {
      for _ in 0..min(rarity, 30) { @repack(@vector.block_usage().size * 2 / rarity + 1) }
    }
    :share => {
      firsts = @first_positions()
      @ranges = List.filled_by(size, position => @ranges[firsts[@string(position)]])
      live_before = @vector.live_bytes()
      fall = @vector.share_repeats()
      ensure(fall == live_before - @vector.live_bytes(), "sharing reports what it saved")
    }
  }
}

// A short string has bytes of its own in the vector, even if it was cut from another.
fn Trial.copy_short_strings(edit self) {
  for position in 0..@ranges.size {
    if @string(position).size <= 12 { @replace(position, @string(position).list()) }
  }
}

fn Trial.replace(edit self, position: Int, string: [u8]) {
  @ranges[position] = Range { start: @text.size, end: @text.size + string.size }
  @text.extend(string)
}

// How many strings have each byte of the text.
fn Trial.users(self) -> List<Int> {
  var users = List.filled(@text.size, 0)
  for range in @ranges {
    for edit count in users[range.start..range.end] { count += 1 }
  }

  users
}

// `copies` has what this run has made of each range that needed one.
fn Trial.lower_case(edit self, position: Int, edit users: [Int], edit copies: Map<Range, Range>) {
  range = copy @ranges[position]
  lowered = @string(position).lower_ascii()
  changed = List
    .filled_by(lowered.size, i => range.start + i)
    .filter(at => @text[at] != lowered[at - range.start])
  ensure(@vector.lower_case(position) != changed.is_empty(), "lower-casing reports a change")
  if changed.all(at => users[at] == 1) {
    @text[range.start..range.end].copy_from(lowered)
  } else {
    for edit count in users[range.start..range.end] { count -= 1 }
    @replace(position, lowered)
    @ranges[position] = copies.get_or_insert(range, @ranges[position])
  }
}

fn Trial.repack(edit self, max_blocks: Int) {
  waste = @vector.block_usage().map(block => Int(block.dead_bytes)).sorted()
  worst = waste.last_items(max_blocks).sum()
  ensure(@vector.repack(max_blocks).reclaimed_bytes == worst, "the worst blocks are repacked")
  ensure(@vector.dead_bytes() == waste.sum() - worst, "their dead bytes are given back")
}

fn Trial.check_searches(edit self) {
  for round in 0..min(@count, 2000) {
    is_new = round % 2 == 0 or @ranges.is_empty()
    range = if is_new { @new_string() } else { @ranges[@rng.below(@ranges.size)] }
    wanted = range.of_text(@text)
    before = @ranges.partition_point(other => other.of_text(@text).less(wanted))
    ensure(@vector.lower_bound(wanted) == before, "lower_bound agrees")
    if round < 20 { @check_find(wanted) }
  }
}

fn Trial.check_find(self, wanted: [u8]) {
  found = @ranges.find_where(other => other.of_text(@text) == wanted)
  ensure(@vector.find(wanted) == found, "find agrees")
}

fn Trial.check_pair(self, a: Int, b: Int) {
  (x, y) = (@ranges[a].of_text(@text), @ranges[b].of_text(@text))
  order: Order = if x.less(y) { :less } else if x == y { :equal } else { :greater }
  ensure(@vector.compare(a, b) == order, "compare agrees")
  ensure(@vector.compare_to(a, y) == order, "compare_to agrees")
  ensure(@vector.are_equal(a, b) == (x == y), "are_equal agrees")
  ensure(@vector.is_equal_to(a, y) == (x == y), "is_equal_to agrees")
  ensure(@vector.starts_with(a, y) == x.starts_with(y), "starts_with agrees")
}

// Neighbors in a sorted vector tie for longest, and other pairs are more often settled by hints.
fn Trial.check_comparisons(edit self) {
  if @ranges.is_empty() { return }
  for _ in 0..min(@count, 2000) {
    (a, b) = (@rng.below(@ranges.size), @rng.below(@ranges.size))
    @check_pair(a, b)
    @check_pair(a, max(a - 1, 0))
  }

  position = @rng.below(@ranges.size)
  @check_find(@ranges[position].of_text(@text))
}

fn Trial.string(self, position: Int) -> [u8] { @ranges[position].of_text(@text) }

fn Trial.check_order(edit self) {
  (size, is_all) = (@ranges.size, @rng.chance(0.5))
  direction = Direction.all[@rng.below(2)]
  var rows = List.filled_by(size, position => if is_all { position } else { @rng.below(size) })

  // allow(slow-guard): checking the positions is part of what order does.
  ordered = if is_all { @vector.order_all(direction) } else { @vector.order(rows, direction) }
  rows.sort_with((a, b) => match direction {
    :ascending => @string(a).less(@string(b))
    :descending => @string(b).less(@string(a))
  })

  ensure(ordered == rows, "orders agree")
}

// Where each distinct string first is, in that order.
fn Trial.first_positions(self) -> Map<List<u8>, Int> {
  var firsts = Map<List<u8>, Int>()
  for position in 0..@ranges.size { _ = firsts.get_or_insert(@string(position), position) }
  firsts
}

fn Trial.check_groups(self) {
  (groups, firsts) = (@vector.groups(), @first_positions())
  ensure(groups.first_positions == firsts.values(), "groups begin where their strings first are")
  ensure(groups.numbers.size == @ranges.size, "each position has a group")
  var counts = List.filled(firsts.size, 0)
  for position, number in groups.numbers {
    ensure(firsts.position(@string(position)) == number, "groups agree")
    counts[number] += 1
  }

  ensure(groups.counts == counts, "counts agree")
}

// Half of the other vector's strings are new, and the rest are ours.
fn Trial.check_matches(edit self) {
  var other = Trial { ..copy self, vector: PackedStrings(block_size: 500), ranges: [] }
  for _ in 0..@rng.below(@count) {
    is_new = @ranges.is_empty() or @rng.chance(0.5)
    range = if is_new { other.new_string() } else { @ranges[@rng.below(@ranges.size)] }
    other.vector.push(range.of_text(other.text))
    other.ranges.push(range)
  }

  @check_matches_in(other)
  @check_matches_in(self)
}

fn Trial.check_matches_in(self, other: Trial) {
  firsts = other.first_positions()
  expected: List<Int?> = List.filled_by(@ranges.size, position => firsts.get(@string(position)))
  ensure(@vector.matches_in(other.vector) == expected, "matches agree")
}

fn Trial.check(self) {
  ensure(@vector.size() == @ranges.size, "the sizes agree")
  for position, string in @vector.iter().list() {
    ensure(string == @ranges[position].of_text(@text), "strings read back")
    previous = max(position - 1, 0)
    is_repeat = string == @ranges[previous].of_text(@text)
    ensure(@vector.are_equal(previous, position) == is_repeat, "repeats are seen")
  }

  var is_live = List.filled(@text.size, false)
  for range in @ranges {
    if range.end - range.start > 12 { is_live[range.start..range.end].fill(true) }
  }

  usage = @vector.block_usage()
  ensure(@vector.live_bytes() == is_live.count(live => live), "live bytes are exact")
  ensure(@vector.live_bytes() == usage.sum(block => Int(block.live_bytes)), "they're all in blocks")
  ensure(@vector.dead_bytes() == usage.sum(block => Int(block.dead_bytes)), "dead bytes add up")
  ensure(usage.all(block => block.live_bytes > 0), "no unused block is kept")
}

fn Trial.run(edit self, steps: Int) {
  for step in 0..steps {
    change = if step % 5 == 0 { Change.fill } else { Change.all[@rng.below(Change.all.size)] }
    rarity = [2, 2, 10, 300][@rng.below(4)]
    @apply(change, rarity)
    @check()
    @check_comparisons()
    match step % 12 {
      3 => @check_order()
      6 => @check_groups()
      9 => @check_matches()
      else => {}
    }
  }
}

fn main() {
  var rng = random.new(0)
  plans: List<(Supply, Int)> = [
    (:realistic(Source(:names)), 100),
    (:realistic(Source(:addresses)), 100),
    (:branches(awkward_string(80, edit rng)), 30),
    (:endings(awkward_string(9, edit rng)), 30),
    (:endings(awkward_string(58, edit rng)), 30),
    (:noise, 30),
  ]

  for number, (supply, steps) in plans {
    for seed, block_size in [30, 1000, 65_536, 4_000_000] {
      var trial = Trial {
        vector: PackedStrings(block_size),
        supply,
        rng: random.new(seed * 2 + number),
      }

      trial.run(steps)
    }
  }

  // A few strings of many pages, whose substrings overlap by whole pages and by parts of them.
  for block_size in [1000, 65_536, 4_000_000] {
    var trial = Trial {
      vector: PackedStrings(block_size),
      supply: :pages,
      rng: random.new(block_size),
      count: 30,
      max_margin: 6000,
    }

    trial.run(200)
  }
}
