// Checks that a last block that isn't full is quick to write back and undo. The first jobs have
// large records, so work on the whole of each, for every group that changed, would take minutes.

import random { Rng }
import recordlanes { Lanes, Loop, Plan, RawColumn, lane_count }
import ./limits { check, check_time, seconds_each, within_limit }
import ../samples { catch_up, columns, plan_writing_each }

pub fn check_limits() {
  within_limit(10s, "wide table", () => wide_table())
  within_limit(10s, "video frames", () => video_frames())
  compare_with_full_blocks()
}

const column_count = 4000
const frame_size = 4 + 6_220_800

fn wide_table() {
  fields = columns([8; column_count])
  plan = Plan(8 * column_count, fields, fields.map(field => Loop { reads: [field.name] }))
  var lanes = Lanes(plan, []), array = List<u8>(), expected = List<u8>()
  for k in 0..1000 {
    for j in 0..column_count { expected.put_le64(u64(column_count * k + j)) }
    lanes.append(expected.last_items(plan.record_size))
    check(catch_up(edit lanes, edit array) == 1, "one block is written")
  }

  check(array == expected, "the array has the numbers in order")
  all = fields.map(field => plan.column<u64>(field.name))
  for _ in 0..200 {
    for column in all { lanes.set(column, 31, [7; lane_count]) }
    check(lanes.undo(array, [31]) == 1, "one block is undone")
  }

  check(lanes.to_records() == array, "a fresh copy equals the array")
  for column in all {
    check(lanes.get(column, 31)[8..] == [u64(0); 24], "spare lanes are zero")
  }
}

fn video_frames() {
  var array = List.filled_by(31 * frame_size, i => u8(i % 251))
  var lanes = Lanes(plan_writing_each([4, frame_size - 4], 1), array), expected = copy array
  seen = lanes.plan.column<u32>("column0")
  for k in 1..=2000 {
    lanes.set(seen, 0, [u32(k); lane_count])
    check(lanes.write_back(edit array) == 1, "one block is written")
  }

  for frame in 0..31 { expected.store_le32(frame * frame_size, 2000) }
  check(array == expected, "just `seen` has changed")
  for _ in 0..2000 {
    lanes.set(seen, 0, [9; lane_count])
    check(lanes.undo(array, [0]) == 1, "one block is undone")
  }

  row = lanes.get(seen, 0)
  check(row[..31] == [u32(2000); 31] and row[31] == 0, "`seen` is as it was written back")
}

// How the last block came to be as it is before the edits.
type Past = loaded | all_written | appended | shrunk

fn Past.lanes(self, plan: Plan, count: Size, edit array: List<u8>) -> Lanes {
  size = count * plan.record_size
  array = List.filled(if self is :shrunk { size + plan.record_size } else { size }, 1)
  var lanes = Lanes(plan, if self is :appended { array[..0] } else { array[..] })
  match self {
    :loaded => {}
    :all_written => for group in plan.groups {
      lanes.edit_bytes(plan.raw_column(group.fields[0]), lanes.block_count() - 1).fill(2)
    }
    :appended => lanes.append(array)
    :shrunk => lanes.remove_in_order([count])
  }

  catch_up(edit lanes, edit array)
  lanes
}

// Edits some columns in every block, and returns the times for writing that back and undoing it.
fn seconds(plan: Plan, count: Size, past: Past, edited: [RawColumn]) -> (F64, F64) {
  var array = List<u8>(), lanes = past.lanes(plan, count, edit array)
  blocks = List.filled_by(lanes.block_count(), block => block)
  times = [true, false].map(is_kept => seconds_each(() => {
    for block in blocks {
      for column in edited { lanes.edit_bytes(column, block)[0] ^= 1 }
    }

    done = if is_kept { lanes.write_back(edit array) } else { lanes.undo(array, blocks) }
    check(done == blocks.size, "each edited block counts")
  }))

  (times[0], times[1])
}

// A loop reads or writes each `group_size` small fields. The record may also have a large one.
fn compare(field_count: Size, group_size: Size, large_size: Size, past: Past, edit rng: Rng) {
  usual_size: Size = [1, 2, 4, 8, 3, 12][rng.below(6)]
  var sizes = List.filled(field_count, usual_size)
  if large_size > 0 { sizes.push(large_size) }

  fields = columns(sizes)
  groups =
    fields[..field_count].map(field => field.name).chunks(group_size).map(names => names.list())
  is_written = rng.below(2) == 0
  loops =
    groups.map(names => if is_written { Loop { writes: names } } else { Loop { reads: names } })
  plan = Plan(sizes.sum(), fields, loops)

  for edited_count in [1, groups.size] {
    edited = groups[..edited_count].map(names => plan.raw_column(names[0]))
    full = 32 * (1 + rng.below(2))
    count = full - [1, 31, 1 + rng.below(31)][rng.below(3)]
    (writing, undoing) = seconds(plan, count, past, edited)
    (usual_writing, usual_undoing) = seconds(plan, full, past, edited)

    what =
      "{edited_count} of {plan.groups.size} groups in {count} records of {plan.record_size} bytes"
    check_time(writing, usual_writing, "writing back {what}, {past},")
    check_time(undoing, usual_undoing, "undoing {what}, {past},")
  }
}

// It should cost about what a full block does, with the same groups changed.
fn compare_with_full_blocks() {
  var rng = random.new(1)
  for past in Past.all {
    for (field_count, group_size) in [(1, 1), (3, 1), (16, 16), (1000, 1), (1000, 100)] {
      for large_size in [0, 200_000] {
        compare(field_count, group_size, large_size, past, edit rng)
      }
    }
  }
}
