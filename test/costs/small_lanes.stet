// Keeps many small lanes of one plan, within a limit on memory.

import random { Rng }
import recordlanes { Field, Lanes, Loop, Plan, lane_count }
import tasks
import ./limits { check }
import ../samples { columns, plan_writing_each }

pub fn check_limits() {
  tasks.isolated(limits: tasks.Limits { memory: 250_000_000 }, () => keep_ten_thousand())

  var rng = random.new(1)
  for usage in Usage.all {
    for most in [4, 40, 400, 2000] { check_overhead(usage, most - rng.below(most / 2), edit rng) }
  }
}

fn keep_ten_thousand() {
  plan = plan_writing_each([4; 100], 100)
  records = List.filled(32 * plan.record_size, u8(0))
  var kept = List.filled_by(10_000, _ => Lanes(plan, records))
  kept[0].set(plan.column<u32>("column0"), 0, [7; lane_count])

  check(kept[0].changed_blocks() == [0], "the first has a changed block")
  for lanes in kept[1..] {
    check(
      lanes.changed_blocks() == [] and lanes.to_records() == records,
      "the others are as loaded",
    )
  }
}

// Which loops use each field.
type Usage = unused | one_loop | read_alone | written_alone

// Half of the plans have long names.
fn Usage.plan(self, field_count: Size, edit rng: Rng) -> Plan {
  sizes = List.filled_by(field_count, _ => Size([1, 2, 4, 8, 3][rng.below(5)]))
  suffix = "_".repeat(200 * rng.below(2))
  fields = columns(sizes).map(field => Field { ..field, name: field.name + suffix })
  names = fields.map(field => field.name)
  Plan(sizes.sum(), fields, match self {
    :unused => []
    :one_loop => [Loop { writes: names }]
    :read_alone => names.map(name => Loop { reads: [name] })
    :written_alone => names.map(name => Loop { writes: [name] })
  })
}

// Half of the lanes are made afresh, and half are copies. All are edited and written back.
fn keep(count: Size, plan: Plan, take array: List<u8>) {
  column = plan.raw_column(plan.groups[0].fields[0])
  var kept = List<Lanes>()
  kept.reserve_exact(count)
  for i in 0..count {
    kept.push(if i % 2 == 0 { Lanes(plan, array) } else { copy kept[0] })
    kept[i].edit_bytes(column, 0).fill(7)
    check(kept[i].write_back(edit array) == 1, "one block is written")
  }
}

// Beyond its records and marks, each may take 6 KB, and 72 bytes a field.
fn check_overhead(usage: Usage, field_count: Size, edit rng: Rng) {
  plan = usage.plan(field_count, edit rng)
  record_count = 1 + rng.below(64)
  array = List.filled(record_count * plan.record_size, u8(0))
  held = record_count.round_up(lane_count) * plan.record_size + 8 * plan.groups.size
  each = held + 6000 + 72 * field_count
  count = 100_000_000 / each

  Console.print("{count} lanes of {record_count} records with {field_count} fields, {usage}")
  tasks.isolated(limits: tasks.Limits { memory: count * each }, () => keep(count, plan, array))
}
