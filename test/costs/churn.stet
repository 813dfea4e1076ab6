// Adds and removes a million records one at a time, within limits on the processor's time and on
// memory. Work that grows with the records held would take minutes.

import recordlanes { Lanes, Loop, Plan }
import tasks
import ./limits { check }
import ../samples { columns }

const count = 1_000_000

pub fn check_limits() {
  numbers = Lanes(Plan(4, columns([4]), []), [])
  drained = tasks.isolated(limits: limits_for(4), () => grow_and_drain(numbers))
  check(drained.to_records() == [1, 0, 0, 0], "the one record left is 1")

  // With three groups, a new layout for each block would move most of the records.
  grouped = Lanes(
    Plan(8, columns([2, 4]), [Loop { writes: ["column0"] }, Loop { writes: ["column1"] }]),
    [],
  )
  records = tasks.isolated(limits: limits_for(8), () => hover_at_a_block_end(grouped)).to_records()
  expected = List.filled_by(count, i => u64(i).le_bytes().list()).flatten()
  check(records == expected, "no record was replaced by another")
}

fn grow_and_drain(take lanes: Lanes) -> Lanes {
  for number in 0..count { lanes.append(u32(number).le_bytes()) }
  for _ in 1..count { lanes.remove_by_filling([0]) }
  lanes
}

// The count is a multiple of 32, so each round adds and drops a block. It leaves each record
// holding its own number.
fn hover_at_a_block_end(take lanes: Lanes) -> Lanes {
  for number in 0..count { lanes.append(u64(number).le_bytes()) }
  for round in 0..count / 2 {
    lanes.append(u64(round).le_bytes())
    lanes.remove_by_filling([round])
    lanes.append(u64(count - 1).le_bytes())
    lanes.remove_in_order([count - 1])
  }

  lanes
}

// The lanes may take twice the memory of their records.
fn limits_for(record_size: Size) -> tasks.Limits {
  tasks.Limits { cpu: :total(1s), memory: 2 * count * record_size }
}
