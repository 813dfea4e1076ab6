// Writes back and undoes a last block that isn't full, in large records. Work on the whole of each
// record, for every group that changed, would take minutes.

import recordlanes { Lanes, Loop, Plan, lane_count }
import ./jobs { check, in_ten_seconds }
import ../test/samples { catch_up, columns, plan_writing_each }

const column_count = 4000
const frame_size = 4 + 6_220_800

fn wide_table() {
  fields = columns([8; column_count])
  plan = Plan(8 * column_count, fields, fields.map(field => Loop { reads: [field.name] }))
  var lanes = Lanes(plan, []), array = List<u8>(), expected = List<u8>()
  for k in 0..1000 {
    for j in 0..column_count { expected.put_le64(u64(column_count * k + j)) }
    lanes.append(expected.last_items(plan.record_size))
    check(catch_up(edit lanes, edit array) == 1, "one block is written")
  }

  check(array == expected, "the array has the numbers in order")
  all = fields.map(field => plan.column<u64>(field.name))
  for _ in 0..200 {
    for column in all { lanes.set(column, 31, [7; lane_count]) }
    check(lanes.undo(array, [31]) == 1, "one block is undone")
  }

  check(lanes.to_records() == array, "a fresh copy equals the array")
  for column in all {
    check(lanes.get(column, 31)[8..] == [u64(0); 24], "spare lanes are zero")
  }
}

fn video_frames() {
  var array = List.filled_by(31 * frame_size, i => u8(i % 251))
  var lanes = Lanes(plan_writing_each([4, frame_size - 4], 1), array), expected = copy array
  seen = lanes.plan.column<u32>("column0")
  for k in 1..=2000 {
    lanes.set(seen, 0, [u32(k); lane_count])
    check(lanes.write_back(edit array) == 1, "one block is written")
  }

  for frame in 0..31 { expected.store_le32(frame * frame_size, 2000) }
  check(array == expected, "just `seen` has changed")
  for _ in 0..2000 {
    lanes.set(seen, 0, [9; lane_count])
    check(lanes.undo(array, [0]) == 1, "one block is undone")
  }

  row = lanes.get(seen, 0)
  check(row[..31] == [u32(2000); 31] and row[31] == 0, "`seen` is as it was written back")
}

fn main() {
  in_ten_seconds("wide table", () => wide_table())
  in_ten_seconds("video frames", () => video_frames())
}
