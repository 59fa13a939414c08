// Times pairs of jobs that should cost about the same. It compares their CPU times, so that neither
// a slow machine nor a busy one matters.
import packedstrings { PackedStrings }
import random { Rng }
import ./support/timing { Report, cost_of }

fn repack_block_by_block(take vector: PackedStrings) -> Duration {
  cost_of(() => {
    while vector.dead_bytes() > 0 { vector.repack(1) }
  })
}

fn try_repacks_after_a_sort(edit report: Report) {
  var sorted = PackedStrings(), rng = random.new(1)
  for _ in 0..3_000_000 {
    sorted.push("https://example.com/{rng.below(1 << 30)}/index.html")
  }

  sorted.retain(_ => rng.below(4) > 0)
  sorted.sort()

  var without_tree = copy sorted
  without_tree.shrink_entries()
  usual = repack_block_by_block(without_tree)
  report.compare("small repacks after a sort", repack_block_by_block(sorted), usual, max_factor: 4)
}

const text_size = 400_000

// Which parts of one text a vector has. There are as many as the text has bytes.
type Shape = suffixes | prefixes | scattered | repeats

fn Shape.range(self, number: Int, max_size: Int, edit rng: Rng) -> (Int, Int) {
  match self {
    :suffixes => (number, min(number + max_size, text_size))
    :prefixes => (max(number - max_size, 0), number)
    :scattered => (number, min(number + rng.below(max_size), text_size))
    :repeats => (0, max_size)
  }
}

fn substrings(shape: Shape, max_size: Int) -> PackedStrings {
  var vector = PackedStrings(), rng = random.new(1)
  vector.push(rng.bytes(text_size))
  for _ in 1..text_size {
    (start, end) = shape.range(rng.below(text_size), max_size, edit rng)
    vector.push_substring(0, start, end)
  }

  vector
}

// Where a call goes another way for many strings, or once shared bytes are counted, both are here.
type Change =
  | filter_a_few
  | overwrite
  | filter_a_few_more
  | narrow
  | set_substrings
  | push_substrings
  | truncate_a_few
  | select
  | truncate_most
  | repack

fn Change.make(self, edit vector: PackedStrings) {
  size = vector.size()
  few = size / 50
  match self {
    :filter_a_few | :filter_a_few_more =>
      vector.retain_by_mask(List.filled_by(size, i => i % 50 > 0))
    :overwrite => {
      for i in 0..few { vector.set(size / 2 + i, "") }
    }
    :narrow => {
      for i in 0..few { vector.narrow(i, vector.size_at(i) / 2, vector.size_at(i)) }
    }
    :set_substrings => {
      for i in 0..few { vector.set_substring(i, few + i, 0, vector.size_at(few + i)) }
    }
    :push_substrings => {
      for i in 0..few { vector.push_substring(i, 0, vector.size_at(i)) }
      vector.remove(0)
    }
    :truncate_a_few => vector.truncate(size - few)

    // allow(slow-guard): checking the positions is part of what select costs.
    :select => vector.select(List.filled_by(size, i => i / 2))
    :truncate_most => vector.truncate(size / 3)
    :repack => { vector.repack_all() }
  }
}

// A change to entries shouldn't cost much more because their strings are long.
fn try_long_substrings(edit report: Report) {
  for shape in Shape.all {
    var short = substrings(shape, 8192), long = substrings(shape, text_size)
    for change in Change.all {
      usual = cost_of(() => change.make(edit short))
      report.compare(
        "{change} of {shape}",
        cost_of(() => change.make(edit long)),
        usual,
        max_factor: 4,
      )
    }
  }
}

type Column =
  | all_equal
  | all_but_the_first_equal
  | differing_ends
  | differing_middles
  | suffixes
  | one_huge_string

fn Column.make(self) -> PackedStrings {
  var vector = PackedStrings()
  (count, stem) = (1_000_000, "https://example.com/".repeat(5))
  match self {
    :all_equal | :all_but_the_first_equal => {
      for i in 0..count {
        vector.push("{stem}{Int(i == 0 and self is :all_but_the_first_equal)}")
      }
    }
    :differing_ends | :differing_middles => {
      rest = if self is :differing_middles { stem } else { "" }
      for i in 0..count {
        vector.push("{stem}{(i * 654_321 % count).zero_pad(6)}{rest}")
      }
    }
    :suffixes => vector = substrings(:suffixes, text_size)
    :one_huge_string => vector = substrings(:repeats, text_size)
  }

  vector
}

fn try_columns(edit report: Report) {
  for column in Column.all {
    var vector = column.make(), sorted = copy vector
    usual = cost_of(() => sorted.sort())
    report.compare(
      "order of {column}",
      cost_of(() => { _ = vector.order_all(:descending) }),
      usual,
      max_factor: 4,
    )
    report.compare(
      "groups of {column}",
      cost_of(() => { _ = vector.groups() }),
      usual,
      max_factor: 4,
    )

    // A match has two vectors to read.
    report.compare(
      "matches of {column}",
      cost_of(() => { _ = vector.matches_in(vector) }),
      usual,
      max_factor: 8,
    )
    report.compare(
      "sharing of {column}",
      cost_of(() => { vector.share_repeats() }),
      usual,
      max_factor: 4,
    )
  }
}

// Only the last byte of each string is a capital, so every string is read to its end.
fn try_lower_casing(edit report: Report) {
  for uses in [1, 4] {
    var vector = PackedStrings()
    for i in 0..500_000 { vector.push("https://example.com/{i.zero_pad(30)}/A") }

    // allow(slow-guard): this isn't timed.
    vector.select(List.filled_by(uses * vector.size(), i => i / uses))
    var overwritten = copy vector
    usual = cost_of(() => {
      for i in 0..vector.size() { overwritten.set(i, overwritten.at(i).lower_ascii()) }
    })

    cost = cost_of(() => {
      for i in 0..vector.size() { vector.lower_case(i) }
    })

    report.compare(
      "lower-casing bytes with {uses.with_noun("use", "uses")}",
      cost,
      usual,
      max_factor: 2,
    )
  }
}

fn main() -> u8 {
  var report = Report {}
  try_repacks_after_a_sort(edit report)
  try_long_substrings(edit report)
  try_columns(edit report)
  try_lower_casing(edit report)
  if report.is_fine { 0 } else { 1 }
}
