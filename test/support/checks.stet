// What the scripts use to check answers and times.

pub data Mismatch { what: Text }

pub fn confirm(holds: Bool, what: Str) {
  if not holds { fail Mismatch { what } }
}

// Returns the call's answer, if it comes in under 10 seconds.
pub fn promptly<T: Owned, E>(what: Str, call: fn() -> T fails E) -> T {
  start = Clock.monotonic()
  answer = call()
  time = Clock.monotonic() - start
  Console.print("{what}: {time}")
  confirm(time < 10s, "the time for {what}")
  answer
}

// Confirms that a call gives the same answer as a plainer one, in at most this many times as long.
// Other work on the machine can hold up any one run, so it gets a few tries.
pub fn keeps_pace<T: Owned + Equal, E>(
  what: Str,
  factor: Int,
  call: fn() -> T fails E,
  plain: fn() -> T fails E,
) {
  for _ in 0..5 {
    start = Clock.monotonic()
    expected = plain()
    middle = Clock.monotonic()
    answer = call()
    (time, plain_time) = (Clock.monotonic() - middle, middle - start)
    Console.print("{what}: {time}, against {plain_time}")
    confirm(answer == expected, "the answer for {what}")
    if time <= plain_time * factor { return }
  }

  fail Mismatch { what: "the time for {what}" }
}
