// The least time that some work takes, of five tries.
pub fn best_time<E>(work: fn() fails E) -> Duration fails E {
  var best = 24h
  for _ in 0..5 {
    start = Clock.monotonic()
    work()
    best = min(best, Clock.monotonic() - start)
  }

  best
}
