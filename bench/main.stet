// Times a column of names, and then one of web addresses, through all that a vector can do. Making
// the input isn't timed. The times go to the log, and the answers to standard output, so that
// `stet profile` can check that two builds agree.
import packedstrings { PackedStrings }
import random
import ./memory { peak_megabytes }
import ./samples { Kind, Source }

const default_count = 10_000_000

// Input is made a batch at a time, so that the peak memory is the vector's.
const batch_size = 10_000

fn time_of<E>(work: fn() fails E) -> Duration fails E {
  start = Clock.monotonic()
  work()
  Clock.monotonic() - start
}

// Passes `count` new strings to `work`, and returns the time that it took over them.
fn time_on_strings<E>(edit source: Source, count: Int, work: fn([u8]) fails E) -> Duration fails E {
  var elapsed = 0s, text = "", ends = List<Size>()
  for done in 0..count by batch_size {
    text.clear()
    ends = [0]
    for _ in 0..min(batch_size, count - done) {
      source.add_next(edit text)
      ends.push(text.size)
    }

    elapsed += time_of(() => {
      for i in 1..ends.size { work(text.bytes[ends[i - 1]..ends[i]]) }
    })
  }

  elapsed
}

type Report { total: Duration = 0s }

fn Report.add(edit self, label: Str, elapsed: Duration) {
  @total += elapsed
  log_time(label, elapsed)
}

fn log_time(label: Str, elapsed: Duration) {
  peak = "{peak_megabytes()} MB"
  _ = Stderr.write("{label.pad_end(24)}{"{elapsed.ms()}".pad_start(6)} ms   peak {peak}\n")
}

fn mix(edit checksum: u64, number: u64) { checksum = (checksum +% number) *% 0x9e37_79b9_7f4a_7c15 }

fn byte_sum(string: [u8]) -> u64 {
  var sum = u64(string.size)
  for at in 0..string.size by 8 { sum +%= string[at..].load_le64_padded() }
  sum
}

fn run_column(kind: Kind, count: Size, edit report: Report) {
  var column = PackedStrings(), source = Source(kind), rng = random.new(2), checksum: u64 = 0
  report.add("push", time_on_strings(edit source, count, string => column.push(string)))

  // No string ends in a ?, so each search goes from end to end.
  report.add("search 10 times", time_on_strings(edit source, 10, string => {
    missing = concat([string[..string.size - 1], "?"])
    mix(edit checksum, u64(column.find(missing) else count))
  }))

  report.add("overwrite", time_on_strings(edit source, count / 10, string => {
    column.set(rng.below(count), string)
  }))

  report.add("compare pairs", time_of(() => {
    for _ in 0..count {
      mix(edit checksum, u64(Int(column.compare(rng.below(count), rng.below(count)))))
    }
  }))

  report.add("sort", time_of(() => column.sort()))
  report.add("look up", time_on_strings(edit source, count / 10, string => {
    mix(edit checksum, u64(column.lower_bound(string)))
  }))

  report.add("drop repeats", time_of(() => {
    column.retain_by_mask(List.filled_by(count, i => i == 0 or not column.are_equal(i - 1, i)))
  }))

  distinct = column.size()
  report.add("repack 8, 50 times", time_of(() => {
    for _ in 0..50 { column.repack(8) }
  }))

  report.add("repack all", time_of(() => { column.repack_all() }))
  report.add("push substrings", time_of(() => {
    for i in 0..distinct { column.push_substring(i, 1, column.size_at(i) - 1) }
  }))

  report.add("drop originals", time_of(() => {
    column.retain_by_mask(List.filled_by(column.size(), i => i >= distinct))
  }))

  report.add("narrow", time_of(() => {
    for i in 0..distinct { column.narrow(i, 1, column.size_at(i)) }
  }))

  positions = List.filled_by(distinct, _ => rng.below(distinct))

  // allow(slow-guard): checking the positions is part of what select costs.
  report.add("select", time_of(() => column.select(positions)))
  report.add("repack all again", time_of(() => { column.repack_all() }))
  report.add("read", time_of(() => {
    for string in column.iter() { mix(edit checksum, byte_sum(string)) }
  }))

  Console.print("{kind.name}: {distinct} distinct, {column.live_bytes()} live bytes, {checksum}")
}

fn usage() -> u8 {
  Log.line("usage: bench [names|addresses|both] [COUNT]")
  2
}

fn main() -> u8 {
  args = Env.args()
  if args.size > 2 { return usage() }
  kinds: List<Kind> = match args.get(0) else "both" {
    "names" => [:names]
    "addresses" => [:addresses]
    "both" => [:names, :addresses]
    else => return usage()
  }

  number = if args.size == 2 { args[1].to_int() else return usage() } else { default_count }
  count = Size.of(number) else return usage()
  for kind in kinds {
    var report = Report {}
    run_column(kind, count, edit report)
    log_time("all of the {kind.name}", report.total)
  }

  0
}
