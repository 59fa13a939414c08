// A change to a few short strings has to cost about the same whatever else the vector holds, or
// once held. This draws runs of such changes, and times each beside a little ballast and a lot.
import packedstrings { PackedStrings }
import random { Rng }
import ./support/timing { Report, cost_of }

// What a vector has before the changes. They take substrings of its first string.
type Ballast =
  | text
  | text_twice
  | text_and_substrings
  | rest_of_a_text
  | first_of_many_blocks
  | last_of_many_blocks
  | shrunk_from_many_blocks

const little = 20_000
const a_lot = 40_000_000

fn Ballast.make(self, size: Int) -> PackedStrings {
  if self is :first_of_many_blocks | :last_of_many_blocks | :shrunk_from_many_blocks {
    return @make_with_blocks(size / 100)
  }

  var vector = PackedStrings.of([text_of(size)])
  end = vector.size_at(0)
  match self {
    :text_twice => vector.select([0, 0])
    :text_and_substrings => {
      for start in 0..10 { vector.push_substring(0, start, end - start) }
      vector.shrink_entries()
    }
    :rest_of_a_text => vector.narrow(0, end - 10_000, end)
    else => {}
  }

  vector
}

fn Ballast.make_with_blocks(self, count: Int) -> PackedStrings {
  var vector = PackedStrings.of([text_of(little)], block_size: 64)
  for _ in 0..count { vector.push(text_of(56)) }
  vector.push(text_of(little))
  if self is :last_of_many_blocks { vector.reverse() }
  vector.truncate(1)
  if self is :shrunk_from_many_blocks { vector.shrink_entries() }
  vector
}

fn text_of(size: Int) -> Text { "Lorem ipsum dolor sit amet. ".repeat(size / 28) }

type Change =
  | push
  | push_substring
  | set
  | set_substring
  | narrow
  | lower_case
  | swap
  | repeat
  | share_repeats
  | trim_the_text
  | rank_blocks

type Drop = truncate | mask | select | remove

// Each round takes some fields, makes some changes to them, and drops them.
type Round { field_count: Int, changes: List<Change>, drop: Drop }

fn Round.draw(edit rng: Rng) -> Round {
  Round {
    field_count: [1, 3, 10, 50][rng.below(4)],
    changes: List.filled_by(rng.below(4), _ => Change.all[rng.below(Change.all.size)]),
    drop: Drop.all[rng.below(Drop.all.size)],
  }
}

fn Round.play(self, edit vector: PackedStrings, edit rng: Rng) {
  kept = vector.size()
  for _ in 0..@field_count { Change.push_substring.make(edit vector, kept, edit rng) }
  for change in @changes { change.make(edit vector, kept, edit rng) }
  match @drop {
    :truncate => vector.truncate(kept)
    :mask => vector.retain_by_mask(List.filled_by(vector.size(), position => position < kept))

    // allow(slow-guard): checking the positions is part of what select costs.
    :select => vector.select(List.filled_by(kept, position => position))
    :remove => {
      while vector.size() > kept { vector.remove(kept) }
    }
  }
}

fn Change.make(self, edit vector: PackedStrings, field: Int, edit rng: Rng) {
  (size, start) = (vector.size(), rng.below(vector.size_at(0) - 40))
  match self {
    :push => vector.push("a string of its own")
    :push_substring => vector.push_substring(0, start, start + 40)
    :set => vector.set(field, "a string of its own")
    :set_substring => vector.set_substring(field, 0, start, start + 40)
    :narrow => vector.narrow(field, 1, vector.size_at(field))
    :lower_case => { vector.lower_case(field) }
    :swap => vector.swap(field, size - 1)

    // allow(slow-guard): checking the positions is part of what select costs.
    :repeat => vector.select(List.filled_by(size + 1, position => min(position, size - 1)))

    // Sharing would count a repeat of the text again, which isn't a change to a short string.
    :share_repeats => if not vector.are_equal(0, 1) { vector.share_repeats() }
    :trim_the_text => vector.set_substring(0, 0, 0, vector.size_at(0) - 1)
    :rank_blocks => { vector.repack(0) }
  }
}

// The first round isn't timed, since it may settle what making the ballast put off.
fn Round.cost_in(self, take vector: PackedStrings) -> Duration {
  var rng = random.new(1)
  @play(edit vector, edit rng)
  cost_of(() => {
    for _ in 0..2000 { @play(edit vector, edit rng) }
  })
}

fn main() -> u8 {
  var report = Report {}, rng = random.new(1)
  for ballast in Ballast.all {
    (small, large) = (ballast.make(little), ballast.make(a_lot))
    for _ in 0..25 {
      var round = Round.draw(edit rng)

      // Listing the blocks visits the ids of freed ones too, until those are given back.
      if ballast is :first_of_many_blocks | :last_of_many_blocks {
        round.changes.retain(change => change is not :rank_blocks)
      }

      job = "{round.field_count} fields of {ballast}, {round.changes}, {round.drop}"
      usual = round.cost_in(copy small)
      report.compare(job, round.cost_in(copy large), usual, max_factor: 4)
    }
  }

  if report.is_fine { 0 } else { 1 }
}
