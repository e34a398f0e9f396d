// What the benchmarks share.

import time { Date }

// Returns the date that's this many days after 1 January 2026.
pub fn day(number: Int) -> Date {
  Date { year: 2026, month: 1, day: 1 }.plus_days(number) else panic("it's in the calendar")
}

// Prints how long a step took, and panics if its answer is wrong.
pub fn timed<E>(name: Str, is_right: fn() -> Bool fails E) {
  start = Clock.monotonic()
  if not is_right() { panic("{name} gave a wrong answer") }
  Console.print("{name}: {Clock.monotonic() - start}")
}
