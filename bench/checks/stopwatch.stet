// The quickest of three runs.
pub fn time_of<E>(f: fn() fails E) -> Duration fails E {
  var times = List<Duration>()
  for _ in 0..3 {
    start = Clock.monotonic()
    f()
    times.push(Clock.monotonic() - start)
  }

  times.min() else panic("there are three")
}
