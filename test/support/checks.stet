// What the scripts use to check answers and times.

pub data Mismatch { what: Text }

pub fn confirm(holds: Bool, what: Str) {
  if not holds { fail Mismatch { what } }
}

// Returns the call's answer, if it comes in under 10 seconds.
pub fn promptly<T: Owned, E>(what: Str, call: fn() -> T fails E) -> T {
  start = Clock.monotonic()
  answer = call()
  time = Clock.monotonic() - start
  Console.print("{what}: {time}")
  confirm(time < 10s, "the time for {what}")
  answer
}
