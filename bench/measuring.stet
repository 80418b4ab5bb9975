// What the benches share.

// Does some work, and logs how long it took.
internal fn timed<T: Owned, E>(label: LogLine, work: fn() -> T fails E) -> T fails E {
  start = Clock.monotonic()
  answer = work()
  Log.line("{label}: {Clock.monotonic() - start}")
  answer
}

internal fn ensure(holds: Bool, what: Str) {
  if not holds { panic("expected that {what}") }
}
