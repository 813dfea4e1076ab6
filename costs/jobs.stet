// What the programs that limit time and memory share.

import recordlanes { Field, Lanes, Loop, Plan }
import tasks

// Fields that lie side by side, named `column0`, `column1` and so on.
pub fn columns(sizes: [Size]) -> List<Field> {
  var fields = List<Field>(), offset: Size = 0
  for i, size in sizes {
    fields.push(Field { name: "column{i}", offset, size })
    offset += size
  }

  fields
}

// Each of the first `count` columns has a loop that writes it, and so a group of its own.
pub fn plan_writing(sizes: [Size], count: Size) -> Plan {
  fields = columns(sizes)
  Plan(sizes.sum(), fields, fields[..count].map(field => Loop { writes: [field.name] }))
}

// Cuts or extends the array to the size of the records, and writes back.
pub fn catch_up(edit lanes: Lanes, edit array: List<u8>) -> ignorable Size {
  size = lanes.offset_of(lanes.block_count())
  array.truncate(size)
  array.grow_to(size, 0)
  lanes.write_back(edit array)
}

pub fn check(holds: Bool, what: Str) {
  if holds { return }

  // An optimized build leaves the values out of a panic's message.
  Console.print("It should be that {what}.")
  panic("a check failed")
}

// Stops the script if the job takes more than 10 s of the processor's time.
pub fn in_ten_seconds<E: Copy>(name: Str, job: concurrent fn() fails E) fails E | tasks.StopReport {
  Console.print(name)
  tasks.isolated(limits: tasks.Limits { cpu: :total(10s) }, job)
}

// Returns the seconds that a call takes. It's the best of several tries, since other scripts run at
// the same time.
pub fn seconds_each<E>(call: fn() fails E) -> F64 fails E {
  var best = F64.infinity()
  for _ in 0..10 {
    start = Clock.monotonic()
    var calls = 0
    while Clock.monotonic() - start < 500us {
      for _ in 0..=calls / 4 { call() }
      calls += 1 + calls / 4
    }

    best = min(best, (Clock.monotonic() - start).float_seconds() / F64(calls))
  }

  best
}

// Allows five times as long, and half a microsecond. Work for the wrong things takes far more.
pub fn check_time(seconds: F64, usual: F64, what: Str) {
  check(
    seconds <= 5.0 * usual + 0.5e-6,
    "{what} takes about {(usual * 1e6).to_fixed(2)} us, and not {(seconds * 1e6).to_fixed(2)}",
  )
}
