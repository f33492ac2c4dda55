// Checks and measurements for the programs in test/, which can't use `expect`.
import unix

pub fn check(holds: Bool, what: Str) {
  if not holds { panic("it isn't true that {what}") }
}

// Runs the work, prints its time and checks that against the limit.
pub fn timed<T: Owned, E>(what: Str, limit: Duration, work: fn() -> T fails E) -> T fails E {
  start = Clock.monotonic()
  value = work()
  time = Clock.monotonic() - start
  Console.print("{what}: {time}")
  check(time < limit, "{what} takes under {limit}")
  value
}

// The most memory that this program has had at once.
pub fn peak_memory() -> Int {
  :ok(_, _, peak) = Process.resource_usage() else panic("the peak memory can't be read")
  peak
}
