// Jobs at full size that the owner has given a time limit for, with their answers.
import packedstrings { PackedStrings }
import /test/support/checks { ensure }
import /test/support/timing { Report }
import /test/support/versions { spread, versions }

fn ensure_usage(vector: PackedStrings, live: Int, dead: Int, blocks: Int) {
  ensure(vector.live_bytes() == live and vector.dead_bytes() == dead, "the bytes are counted")
  ensure(vector.block_usage().size == blocks, "just the blocks in use are kept")
}

const line = "customer-0000000001,order-number-0000000007,Paris\n"

const fields: List<(Int, Text)> = [
  (0, "customer-0000000001"),
  (20, "order-number-0000000007"),
  (44, "Paris"),
]

type Drop = truncating | masking | selecting | removing

fn cut_into_fields(edit report: Report, drop: Drop) {
  var vector = PackedStrings.of([line.repeat(400_000)])
  report.limit("cutting into fields and {drop}", 2s, () => {
    for at in 0..20_000_000 by line.size {
      for (start, field) in fields {
        vector.push_substring(0, at + start, at + start + field.size)
        ensure(vector.at(vector.size() - 1) == field.bytes, "a field reads back")
        ensure_usage(vector, live: 20_000_000, dead: 0, blocks: 1)
      }

      while vector.size() > 1 {
        match drop {
          :truncating => vector.truncate(1)
          :masking => vector.retain_by_mask([true, false, false, false])
          :selecting => vector.select([0])
          :removing => vector.remove(1)
        }

        ensure_usage(vector, live: 20_000_000, dead: 0, blocks: 1)
      }
    }
  })

  ensure(vector.at(0) == line.repeat(400_000).bytes, "the text reads back")
}

fn cut_off_lines(edit report: Report) {
  var vector = PackedStrings.of([line.repeat(800_000)])
  report.limit("overwriting a text with the rest of itself", 2s, () => {
    for done in 0..800_000 {
      ensure_usage(vector, live: 40_000_000 - 50 * done, dead: 50 * done, blocks: 1)
      ensure(vector.starts_with(0, line), "the next line reads back")
      vector.set_substring(0, 0, 50, vector.size_at(0))
    }
  })

  ensure(vector.at(0).is_empty(), "nothing is left")
  ensure_usage(vector, live: 0, dead: 0, blocks: 0)
}

const row_count = 10_000_000

// A later version comes before an earlier one.
fn sort_versions(edit report: Report, count: Int, size: Int, step: Int) {
  distinct = versions(count, size, step)
  var column = spread(copy distinct, row_count), rising = List<Int>(), falling = List<Int>()
  report.limit("ordering {count} versions", 5s, () => { rising = column.order_all() })
  report.limit("ordering them in reverse", 5s, () => { falling = column.order_all(:descending) })
  report.limit("sorting them", 5s, () => column.sort())

  uses = row_count / count
  for rank in 0..row_count {
    (version, first_row) = (rank / uses, rank % uses * count)
    ensure(rising[rank] == first_row + count - 1 - version, "rows ascend, with ties in order")
    ensure(falling[rank] == first_row + version, "rows descend, with ties in order")
    ensure(column.are_equal(rank, version * uses), "a version's rows are together")
  }

  for version in 0..count {
    ensure(column.at(version * uses) == distinct.at(count - 1 - version), "versions are sorted")
  }

  ensure(column.live_bytes() == count * size and column.dead_bytes() == 0, "nothing is copied")
}

fn group_versions(edit report: Report) {
  distinct = versions(2, size: 200_000, step: 66_666)
  var column = spread(copy distinct, row_count)
  numbers = List.filled_by(row_count, row => row % 2)
  matches = numbers.map(number => some(number))
  report.limit("grouping two versions", 5s, () => {
    groups = column.groups()
    ensure(groups.numbers == numbers and groups.first_positions == [0, 1], "there are two groups")
    ensure(groups.counts == [5_000_000, 5_000_000], "each has half of the rows")
  })

  report.limit("matching them in themselves", 5s, () => {
    ensure(column.matches_in(column) == matches, "a row matches the first with its version")
  })

  report.limit("matching them in a vector of the two", 5s, () => {
    ensure(column.matches_in(distinct) == matches, "a row matches its version")
  })

  report.limit("sharing them", 5s, () => ensure(column.share_repeats() == 0, "nothing is saved"))
  ensure_usage(column, live: 400_000, dead: 0, blocks: 2)
}

fn reuse_after_many_blocks(edit report: Report) {
  address = "https://www.shop.example/items/0000001"
  var vector = PackedStrings(block_size: 64)
  for _ in 0..10_000_000 { vector.push(address) }
  vector.truncate(0)
  vector.shrink_entries()
  report.limit("small batches after many blocks", 200ms, () => {
    for _ in 0..2000 {
      for _ in 0..10 { vector.push(address) }
      vector.truncate(0)
    }
  })

  ensure_usage(vector, live: 0, dead: 0, blocks: 0)
}

fn main() -> u8 {
  var report = Report {}
  for drop in Drop.all { cut_into_fields(edit report, drop) }
  cut_off_lines(edit report)
  sort_versions(edit report, count: 100, size: 2000, step: 19)
  sort_versions(edit report, count: 20, size: 500_000, step: 20_000)
  group_versions(edit report)
  reuse_after_many_blocks(edit report)
  if report.is_fine { 0 } else { 1 }
}
