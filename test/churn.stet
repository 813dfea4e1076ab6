// Adds and removes a million records one at a time, within limits on the processor's time and on
// memory. Work that grows with the records held would take many minutes.

import recordlanes { Field, Lanes, Loop, Plan }
import tasks

const count = 1_000_000

fn grow_and_drain(take lanes: Lanes) -> Lanes {
  for number in 0..count { lanes.append(u32(number).le_bytes()) }
  for _ in 1..count { lanes.remove_by_filling([0]) }
  lanes
}

// The count is a multiple of 32, so each round adds and drops a block. It leaves each record
// holding its own number.
fn hover_at_a_block_end(take lanes: Lanes) -> Lanes {
  for number in 0..count { lanes.append(u64(number).le_bytes()) }
  for round in 0..count / 2 {
    lanes.append(u64(round).le_bytes())
    lanes.remove_by_filling([round])
    lanes.append(u64(count - 1).le_bytes())
    lanes.remove_in_order([count - 1])
  }

  lanes
}

// The lanes may take twice the memory of their records.
fn limits(record_size: Size) -> tasks.Limits {
  tasks.Limits { cpu: :total(10s), memory: 2 * count * record_size }
}

fn main() {
  numbers = Lanes(Plan(4, [Field { name: "n", offset: 0, size: 4 }], []), [])
  drained = tasks.isolated(limits: limits(4), () => grow_and_drain(numbers))
  if drained.to_records() != [1, 0, 0, 0] { panic("the one record left should be 1") }

  // With three groups, a new layout for each block would move most of the records.
  fields = [Field { name: "a", offset: 0, size: 2 }, Field { name: "b", offset: 2, size: 4 }]
  grouped = Lanes(Plan(8, fields, [Loop { writes: ["a"] }, Loop { writes: ["b"] }]), [])
  records = tasks.isolated(limits: limits(8), () => hover_at_a_block_end(grouped)).to_records()
  if records != List.filled_by(count, i => u64(i).le_bytes().list()).flatten() {
    panic("a record was replaced by another")
  }
}
