// The scripts that time a release copy this to src/timing.stet.

pub fn time_of<E>(work: fn() fails E) -> Duration fails E {
  started = Clock.monotonic()
  work()
  Clock.monotonic() - started
}

// Returns the shortest time of several rounds, so that a busy machine doesn't matter. A round
// returns its own time, and so can leave out what it does to prepare or check.
pub fn best_of<E>(round_count: Int, round: fn() -> Duration fails E) -> Duration fails E {
  var best = 1h
  for _ in 0..round_count { best = min(best, round()) }
  best
}
