// Times jobs in ways that a busy machine doesn't upset.
import unix

fn cpu_time() -> Duration {
  :ok(user, system, _) = Process.resource_usage() else panic("the CPU time can't be read")
  1us * (user + system)
}

pub fn cost_of<E>(work: fn() fails E) -> Duration fails E {
  start = cpu_time()
  work()
  cpu_time() - start
}

pub data Report { is_fine: Bool = true }

pub fn Report.compare(edit self, job: Str, cost: Duration, usual: Duration, max_factor: Int) {
  @add(cost <= usual * max_factor + 50ms, "{job}: {cost} against {usual}")
}

// The clock overstates a job's time on a busy machine, and CPU time does on several cores. So a job
// is only too slow if both say so.
pub fn Report.limit<E>(edit self, job: Str, limit: Duration, work: fn() fails E) fails E {
  start = Clock.monotonic()
  cost = cost_of(() => work())
  time = min(cost, Clock.monotonic() - start)
  @add(time < limit, "{job}: {time}, with a limit of {limit}")
}

fn Report.add(edit self, is_fine: Bool, line: Str) {
  Console.print("{if is_fine { "fine" } else { "TOO SLOW" }}: {line}")
  @is_fine = @is_fine and is_fine
}
