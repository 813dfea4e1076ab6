// Checks that a last block that isn't full costs about what a full one does, with the same groups
// changed.

import random { Rng }
import recordlanes { Lanes, Loop, Plan, RawColumn }
import ./jobs { check, check_time, seconds_each }
import ../test/samples { catch_up, columns }

// How the last block came to be as it is before the edits.
type Past = loaded | all_written | appended | shrunk

fn Past.lanes(self, plan: Plan, count: Size, edit array: List<u8>) -> Lanes {
  size = count * plan.record_size
  array = List.filled(if self is :shrunk { size + plan.record_size } else { size }, 1)
  var lanes = Lanes(plan, if self is :appended { array[..0] } else { array[..] })
  match self {
    :loaded => {}
    :all_written => for group in plan.groups {
      lanes.edit_bytes(plan.raw_column(group.fields[0]), lanes.block_count() - 1).fill(2)
    }
    :appended => lanes.append(array)
    :shrunk => lanes.remove_in_order([count])
  }

  catch_up(edit lanes, edit array)
  lanes
}

// Edits some columns in every block, and returns the times for writing that back and undoing it.
fn seconds(plan: Plan, count: Size, past: Past, edited: [RawColumn]) -> (F64, F64) {
  var array = List<u8>(), lanes = past.lanes(plan, count, edit array)
  blocks = List.filled_by(lanes.block_count(), block => block)
  times = [true, false].map(is_kept => seconds_each(() => {
    for block in blocks {
      for column in edited { lanes.edit_bytes(column, block)[0] ^= 1 }
    }

    done = if is_kept { lanes.write_back(edit array) } else { lanes.undo(array, blocks) }
    check(done == blocks.size, "each edited block counts")
  }))

  (times[0], times[1])
}

// A loop reads or writes each `group_size` small fields. The record may also have a large one.
fn compare(field_count: Size, group_size: Size, large_size: Size, past: Past, edit rng: Rng) {
  usual_size: Size = [1, 2, 4, 8, 3, 12][rng.below(6)]
  var sizes = List.filled(field_count, usual_size)
  if large_size > 0 { sizes.push(large_size) }

  fields = columns(sizes)
  groups =
    fields[..field_count].map(field => field.name).chunks(group_size).map(names => names.list())
  is_written = rng.below(2) == 0
  loops =
    groups.map(names => if is_written { Loop { writes: names } } else { Loop { reads: names } })
  plan = Plan(sizes.sum(), fields, loops)

  for edited_count in [1, groups.size] {
    edited = groups[..edited_count].map(names => plan.raw_column(names[0]))
    full = 32 * (1 + rng.below(2))
    count = full - [1, 31, 1 + rng.below(31)][rng.below(3)]
    (writing, undoing) = seconds(plan, count, past, edited)
    (usual_writing, usual_undoing) = seconds(plan, full, past, edited)

    what =
      "{edited_count} of {plan.groups.size} groups in {count} records of {plan.record_size} bytes"
    check_time(writing, usual_writing, "writing back {what}, {past},")
    check_time(undoing, usual_undoing, "undoing {what}, {past},")
  }
}

fn main() {
  var rng = random.new(1)
  for past in Past.all {
    for (field_count, group_size) in [(1, 1), (3, 1), (16, 16), (1000, 1), (1000, 100)] {
      for large_size in [0, 200_000] {
        compare(field_count, group_size, large_size, past, edit rng)
      }
    }
  }
}
