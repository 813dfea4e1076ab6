// Keeps many small lanes of one plan, within a limit on memory.

import recordlanes { Lanes, lane_count }
import tasks
import ./support/jobs { check, plan_writing }

fn keep_ten_thousand() {
  plan = plan_writing([4; 100], 100)
  records = List.filled(32 * plan.record_size, u8(0))
  var kept = List.filled_by(10_000, _ => Lanes(plan, records))
  kept[0].set(plan.column<u32>("column0"), 0, [7; lane_count])

  check(kept[0].changed_blocks() == [0], "the first has a changed block")
  for lanes in kept[1..] {
    check(
      lanes.changed_blocks() == [] and lanes.to_records() == records,
      "the others are as loaded",
    )
  }
}

fn main() {
  tasks.isolated(limits: tasks.Limits { memory: 250_000_000 }, () => keep_ten_thousand())
}
