// Times pairs of jobs that should cost about the same. It compares their CPU times, so that neither
// a slow machine nor a busy one matters.
import packedstrings { PackedStrings }
import random
import unix

fn cpu_time() -> Duration {
  :ok(user, system, _) = Process.resource_usage() else panic("the CPU time can't be read")
  1us * (user + system)
}

fn cost_of(work: fn()) -> Duration {
  start = cpu_time()
  work()
  cpu_time() - start
}

type Report { is_fine: Bool = true }

fn Report.compare(edit self, job: Str, cost: Duration, usual: Duration, max_factor: Int) {
  is_fine = cost <= usual * max_factor + 50ms
  Console.print("{if is_fine { "fine" } else { "TOO SLOW" }}: {job}: {cost} against {usual}")
  @is_fine = @is_fine and is_fine
}

fn repack_block_by_block(take vector: PackedStrings) -> Duration {
  cost_of(() => {
    while vector.dead_bytes() > 0 { vector.repack(1) }
  })
}

fn Report.try_repacks_after_a_sort(edit self) {
  var sorted = PackedStrings(), rng = random.new(1)
  for _ in 0..3_000_000 {
    sorted.push("https://example.com/{rng.below(1 << 30)}/index.html")
  }

  sorted.retain(_ => rng.below(4) > 0)
  sorted.sort()

  var without_tree = copy sorted
  without_tree.shrink_entries()
  usual = repack_block_by_block(without_tree)
  @compare("small repacks after a sort", repack_block_by_block(sorted), usual, max_factor: 4)
}

const text_size = 400_000

// Each suffix of one text, cut to at most `max_size` bytes, in byte order.
fn suffixes(max_size: Int) -> PackedStrings {
  var vector = PackedStrings(), rng = random.new(1)
  vector.push(rng.bytes(text_size))
  for start in 1..text_size {
    vector.push_substring(0, start, min(start + max_size, text_size))
  }

  vector.sort()
  vector
}

fn drop_a_few(take vector: PackedStrings) -> Duration {
  cost_of(() => vector.retain_by_mask(List.filled_by(vector.size(), position => position % 50 > 0)))
}

fn Report.try_long_substrings(edit self) {
  usual = drop_a_few(suffixes(8192))
  @compare("filter suffixes", drop_a_few(suffixes(text_size)), usual, max_factor: 4)
}

fn main() -> u8 {
  var report = Report {}
  report.try_repacks_after_a_sort()
  report.try_long_substrings()
  if report.is_fine { 0 } else { 1 }
}
