// A call on rows that share large strings has to cost about what it does on the strings alone, plus
// what it does on as many rows of short ones. This draws such columns, each with a twin whose short
// strings are in the same order, and compares their answers and their times.
import packedstrings { PackedStrings }
import random { Rng }
import /test/support/timing { Report, cost_of }

const row_count = 400_000

// Where each version differs from the others.
type Difference = at_the_start | early | in_steps | in_the_middle | at_the_end | anywhere

type Layout = in_turn | in_runs | scattered

// Some rows may have strings of their own, which begin as the versions do.
type Others = nobody | short_strings | long_strings

type Shape { count: Int, size: Int, difference: Difference, layout: Layout, others: Others }

fn Shape.draw(edit rng: Rng) -> Shape {
  (count, size) = [(2, 200_000), (20, 100_000), (300, 20_000), (3000, 4000)][rng.below(4)]
  Shape {
    count,
    size,
    difference: Difference.all[rng.below(Difference.all.size)],
    layout: Layout.all[rng.below(Layout.all.size)],
    others: Others.all[rng.below(Others.all.size)],
  }
}

fn Shape.name(self) -> Text {
  "{@count} of {@size} bytes that differ {@difference}, {@layout} among {@others}"
}

fn marked(size: Int, at: Int, number: Int) -> List<u8> {
  var string = List.filled(size, u8('a'))
  string.store_be32(at, u32(number))
  string
}

// The last version is also stored a second time, so equal strings aren't all in one place.
fn Shape.strings(self, edit rng: Rng) -> List<List<u8>> {
  var strings = List.filled_by(@count, number => {
    at = match @difference {
      :at_the_start => 0
      :early => 5
      :in_steps => (@size - 4) / @count * number
      :in_the_middle => @size / 2
      :at_the_end => @size - 4
      :anywhere => rng.below(@size - 4)
    }

    marked(@size, at, number)
  })

  strings.push(copy strings[@count - 1])
  if @others is not :nobody {
    size = if @others is :short_strings { 30 } else { 400 }
    for number in 0..row_count / 8 { strings.push(marked(size, size - 4, number)) }
  }

  strings
}

fn Shape.rows(self, string_count: Int, edit rng: Rng) -> List<Int> {
  shared = @count + 1
  var rows = List.filled_by(row_count, row => match @layout {
    :in_turn | :scattered => row % shared
    :in_runs => row * shared / row_count
  })

  for position in shared..string_count { rows.push(position) }
  if @layout is :scattered { rng.shuffle(edit rows) }
  rows
}

fn vector_of(strings: [List<u8>]) -> PackedStrings {
  var vector = PackedStrings()
  for string in strings { vector.push(string) }
  vector
}

fn short_twins(strings: [List<u8>]) -> List<List<u8>> {
  sorted = strings.list().sorted()
  strings.map(string => marked(30, 26, sorted.partition_point(other => other < string)))
}

fn joined(take vector: PackedStrings, rows: [Int]) -> PackedStrings {
  // allow(slow-guard): this isn't timed.
  vector.select(rows)
  vector
}

// Some rows, and the strings that they were selected from.
type Table { rows: PackedStrings, strings: PackedStrings }

type Call =
  | order_all
  | order_in_reverse
  | sort
  | groups
  | match_in_itself
  | match_in_the_strings
  | match_the_strings
  | share_repeats
  | find
  | compare_with_a_copy

// Returns what the call costs, and its answer.
fn Call.make(self, take table: Table) -> (Duration, List<Int?>) {
  (rows, strings) = (copy table.rows, table.strings)
  var answer = List<Int?>()
  cost = cost_of(() => match self {
    :order_all => answer = rows.order_all().map(row => some(row))
    :order_in_reverse => answer = rows.order_all(:descending).map(row => some(row))
    :sort => table.rows.sort()
    :groups => answer = rows.groups().numbers.map(number => some(number))
    :match_in_itself => answer = rows.matches_in(rows)
    :match_in_the_strings => answer = rows.matches_in(strings)
    :match_the_strings => answer = strings.matches_in(rows)
    :share_repeats => { table.rows.share_repeats() }
    :find => answer = [rows.find(concat([rows.at(0)[..rows.size_at(0) - 5], "?????"]))]
    :compare_with_a_copy => answer = [Int(rows == table.rows)]
  })

  if self is :sort | :share_repeats {
    answer = List.filled_by(100, k => strings.find(table.rows.at(k * rows.size() / 100)))
  }

  (cost, answer)
}

fn main() -> u8 {
  var report = Report {}, rng = random.new(1)
  for _ in 0..30 {
    shape = Shape.draw(edit rng)
    strings = shape.strings(edit rng)
    rows = shape.rows(strings.size, edit rng)
    (large, short) = (vector_of(strings), vector_of(short_twins(strings)))
    for call in Call.all {
      (alone, _) = call.make(Table { rows: copy large, strings: copy large })
      (usual, expected) = call.make(Table { rows: joined(copy short, rows), strings: copy short })
      (cost, answer) = call.make(Table { rows: joined(copy large, rows), strings: copy large })
      if answer != expected { panic("{call} is wrong on {shape.name()}") }
      report.compare("{call} of {shape.name()}", cost, alone + usual, max_factor: 10)
    }
  }

  if report.is_fine { 0 } else { 1 }
}
