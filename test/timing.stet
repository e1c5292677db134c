// Lets the scripts here compare one time with another.

pub fn time_of(work: fn()) -> Duration {
  start = Clock.monotonic()
  work()
  Clock.monotonic() - start
}

// The margin is wide, since the machine may be slow or busy.
pub fn confirm_speed(what: Str, actual: Duration, usual: Duration) {
  if actual > usual * 5 + 1s { panic("{what} took {actual}, where about {usual} should do") }
}
