// How much memory a benchmark has needed.
import unix

// The most that the process has held so far. It never falls.
pub fn peak_megabytes() -> Int {
  :ok(_, _, bytes) = Process.resource_usage() else panic("the peak memory can't be read")
  bytes / 1_000_000
}
