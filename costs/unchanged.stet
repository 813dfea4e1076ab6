// Checks that blocks and groups that haven't changed cost hardly any time. The same few edits are
// timed in lanes that hold little else, and in lanes with many more blocks, groups or both.

import random { Rng }
import recordlanes { Lanes, Plan }
import ./jobs { check, check_time, seconds_each }
import ../test/samples { catch_up, plan_writing_each }

const large_bytes = 96 << 20

// What the lanes have been through before the edits.
type Past = loaded | all_written | all_undone | grown | shrunk

// How the edits end.
type Ending = write_back | undo_listed | undo_named

fn edit_everything(edit lanes: Lanes) {
  for group in copy lanes.plan.groups {
    column = lanes.plan.raw_column(group.fields[0])
    for block in 0..lanes.block_count() { lanes.edit_bytes(column, block)[0] = 1 }
  }
}

// Returns lanes that have the array's records, and no changes.
fn Past.lanes(self, plan: Plan, edit array: List<u8>) -> Lanes {
  var lanes = Lanes(plan, if self is :grown { array[..0] } else { array[..] })
  match self {
    :loaded => {}
    :all_written => edit_everything(edit lanes)
    :all_undone => {
      edit_everything(edit lanes)
      lanes.undo(array, lanes.changed_blocks())
    }
    :grown => lanes.append(array)
    :shrunk => {
      count = lanes.record_count
      lanes.append(array[..count / 8 * plan.record_size])
      lanes.remove_in_order(List.filled_by(count / 8, i => count + i))
    }
  }

  if self is not :all_undone { catch_up(edit lanes, edit array) }
  lanes
}

// Times edits to the first two columns, in turn, in each of some blocks.
fn Ending.seconds(self, edit lanes: Lanes, edit array: [u8], blocks: [Int]) -> F64 {
  columns = [lanes.plan.raw_column("column0"), lanes.plan.raw_column("column1")]
  seconds_each(() => {
    for i, block in blocks { lanes.edit_bytes(columns[i % 2], block)[0] ^= 1 }
    count = match self {
      :write_back => lanes.write_back(edit array)
      :undo_listed => lanes.undo(array, lanes.changed_blocks())
      :undo_named => lanes.undo(array, blocks)
    }

    check(count == blocks.size, "each edited block counts")
  })
}

fn compare(sizes: [Size], group_count: Size, block_count: Size, past: Past, edit rng: Rng) {
  block_size = 32 * sizes.sum()
  var few = List.filled(3 * block_size, u8(0)), many = List.filled(block_count * block_size, u8(0))
  var small = Lanes(plan_writing_each(sizes, 2), few)
  var large = past.lanes(plan_writing_each(sizes, group_count), edit many)

  for ending in Ending.all {
    count = 1 + rng.below(3)
    spacing = block_count / count
    blocks = List.filled_by(count, i => i * spacing + rng.below(spacing))
    check_time(
      ending.seconds(edit large, edit many, blocks),
      ending.seconds(edit small, edit few, List.filled_by(count, i => i)),
      "{ending} of {blocks} in {block_count} blocks of {group_count} groups, {past},",
    )
  }
}

fn main() {
  var rng = random.new(1)
  for past in Past.all {
    for group_count in [2, 3 + rng.below(30), 3000] {
      var sizes = List.filled_by(group_count, _ => Size(1 << rng.below(3)))
      compare(sizes, group_count, 3, past, edit rng)
      compare(sizes, group_count, large_bytes / (32 * sizes.sum()), past, edit rng)

      // A large field that's left alone.
      sizes.push(2000 + rng.below(20_000))
      compare(sizes, group_count, large_bytes / (32 * sizes.sum()), past, edit rng)
    }
  }
}
