// Changes a few blocks of many, over and over. Work that grows with the records held would take
// minutes.

import recordlanes { Lanes, lane_count }
import ./jobs { check, in_ten_seconds }
import ../test/samples { catch_up, plan_writing_each }

const pixel_count = 89_000_000

fn edit_one_block() {
  var array = List.filled(3 * pixel_count, u8(0))
  var lanes = Lanes(plan_writing_each([1, 1, 1], 2), array)
  red = lanes.plan.column<u8>("column0")
  for _ in 0..1_000_000 {
    lanes.set(red, 1_390_625, [7; lane_count])
    check(lanes.write_back(edit array) == 1, "one block is written")
  }

  for _ in 0..1_000_000 {
    lanes.set(red, 1_390_625, [9; lane_count])
    changed = lanes.changed_blocks()
    check(changed == [1_390_625], "just the edited block is listed")
    check(lanes.undo(array, changed) == 1, "one block is undone")
  }

  check(lanes.to_records() == array, "a fresh copy equals the array")
  for pixel in 44_500_000..44_500_032 {
    check(replace(edit array[3 * pixel], 0) == 7, "the block's pixels were written")
  }

  check(array.all(byte => byte == 0), "nothing else was written")
}

fn edit_distant_blocks() {
  var array = List.filled(3 * pixel_count, u8(0))
  var lanes = Lanes(plan_writing_each([1, 1, 1], 2), array)
  red = lanes.plan.column<u8>("column0")
  green = lanes.plan.column<u8>("column1")
  for (column, block) in [(green, 2_781_249), (red, 0), (red, 4096), (green, 4096)] {
    lanes.set(column, block, [7; lane_count])
  }

  check(lanes.changed_blocks() == [0, 4096, 2_781_249], "the blocks are listed in order")
  check(lanes.undo(array, [4096]) == 1, "one block is undone")
  check(lanes.changed_blocks() == [0, 2_781_249], "the other two are still listed")
  lanes.remove_in_order(List.filled_by(32, i => pixel_count - 32 + i))
  check(lanes.changed_blocks() == [0], "a block that's gone isn't listed")
  check(catch_up(edit lanes, edit array) == 1, "one block is written")
  check(lanes.write_back(edit array) == 0, "no block is written twice")
}

fn append_one_at_a_time() {
  var lanes = Lanes(plan_writing_each([4; 4], 2), []), array = List<u8>()
  for k in 0..8_000_000 {
    lanes.append(u32(k).le_bytes().repeat(4))
    check(catch_up(edit lanes, edit array) == 1, "one block is written")
  }

  for i in 0..4 * 8_000_000 {
    check(array.load_le32(4 * i) == i / 4, "each record has its number")
  }

  check(lanes.changed_blocks().is_empty(), "no block is changed")
}

fn main() {
  in_ten_seconds("one block", () => edit_one_block())
  in_ten_seconds("distant blocks", () => edit_distant_blocks())
  in_ten_seconds("appending", () => append_one_at_a_time())
}
