// For the scripts that check speed.

// Prints how long some work on `count` items took, and panics if that reached `limit`.
pub fn timed<E>(name: Str, count: Int, work: fn() fails E, limit: Duration? = none) fails E {
  start = Clock.monotonic()
  work()
  elapsed = Clock.monotonic() - start
  Console.print("{name}: {elapsed}, or {elapsed.micros() * 1000 / count} ns each")
  if limit is some(most) and elapsed >= most { panic("that took too long") }
}
