// Returns what some work gives, and how long it took.
pub fn timed<T: Owned, E>(work: fn() -> T fails E) -> (T, Duration) fails E {
  start = Clock.monotonic()
  result = work()
  (result, Clock.monotonic() - start)
}
