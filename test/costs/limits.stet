// The checks that the topics share. A job either has a fixed limit, or is timed against a usual
// case.

import tasks

pub fn check(holds: Bool, what: Str) {
  if holds { return }

  // An optimized build leaves the values out of a panic's message.
  Console.print("It should be that {what}.")
  panic("a check failed")
}

// Fails if the job takes more than that much of the processor's time.
pub fn within_limit<E: Copy>(cpu: Duration, name: Str, job: concurrent fn() fails E)
    fails E | tasks.StopReport {
  Console.print(name)
  tasks.isolated(limits: tasks.Limits { cpu: :total(cpu) }, job)
}

// Returns the seconds that a call takes. It's the best of several tries, since other topics run at
// the same time.
pub fn seconds_each<E>(call: fn() fails E) -> F64 fails E {
  var best = F64.infinity()
  for _ in 0..10 {
    start = Clock.monotonic()
    var calls = 0
    while Clock.monotonic() - start < 500us {
      for _ in 0..=calls / 4 { call() }
      calls += 1 + calls / 4
    }

    best = min(best, (Clock.monotonic() - start).float_seconds() / F64(calls))
  }

  best
}

// Allows five times as long, and half a microsecond. Work for the wrong things takes far more.
pub fn check_time(seconds: F64, usual: F64, what: Str) {
  check(
    seconds <= 5.0 * usual + 0.5e-6,
    "{what} takes about {(usual * 1e6).to_fixed(2)} us, and not {(seconds * 1e6).to_fixed(2)}",
  )
}
