// Changes and undoes one block of a million records a million times, within a limit on the
// processor's time. Work that grows with the records held would take minutes.

import recordlanes { Field, Lanes, Loop, Plan, lane_count }
import tasks

const count = 1_000_000
const last_block = 31_249

fn preview_and_cancel(take lanes: Lanes, records: [u8]) -> Lanes {
  n = lanes.plan.column<u32>("n")
  lanes.set(n, 0, [7; lane_count])
  for _ in 0..1_000_000 {
    lanes.set(n, last_block, [1; lane_count])
    if lanes.undo(records, [last_block]) != 1 { panic("one block should be undone") }
  }

  lanes
}

fn main() {
  records = List.filled_by(count, i => u32(i).le_bytes().list()).flatten()
  plan = Plan(4, [Field { name: "n", offset: 0, size: 4 }], [Loop { writes: ["n"] }])
  loaded = Lanes(plan, records)
  lanes = tasks.isolated(
    limits: tasks.Limits { cpu: :total(10s) },
    () => preview_and_cancel(loaded, records),
  )

  if lanes.changed_blocks() != [0] { panic("only block 0 should be changed") }
  if lanes.to_records() != u32(7).le_bytes().repeat(lane_count) + records[4 * lane_count..] {
    panic("only block 0 should differ from what was loaded")
  }
}
