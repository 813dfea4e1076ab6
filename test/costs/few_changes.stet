// Checks that blocks and groups that haven't changed cost hardly any time, in writing back, listing
// and undoing. The first jobs change a few blocks of many, over and over, so work that grows with
// the records held would take minutes.

import random { Rng }
import recordlanes { Lanes, Plan, lane_count }
import ./limits { check, check_time, seconds_each, within_limit }
import ../samples { catch_up, plan_writing_each }

pub fn check_limits() {
  within_limit(10s, "one block", () => edit_one_block())
  within_limit(10s, "distant blocks", () => edit_distant_blocks())
  within_limit(10s, "appending", () => append_one_at_a_time())
  within_limit(500ms, "previews", () => preview_and_cancel())
  compare_with_small_lanes()
}

const pixel_count = 89_000_000

fn edit_one_block() {
  var array = List.filled(3 * pixel_count, u8(0))
  var lanes = Lanes(plan_writing_each([1, 1, 1], 2), array)
  red = lanes.plan.column<u8>("column0")
  for _ in 0..1_000_000 {
    lanes.set(red, 1_390_625, [7; lane_count])
    check(lanes.write_back(edit array) == 1, "one block is written")
  }

  for _ in 0..1_000_000 {
    lanes.set(red, 1_390_625, [9; lane_count])
    changed = lanes.changed_blocks()
    check(changed == [1_390_625], "just the edited block is listed")
    check(lanes.undo(array, changed) == 1, "one block is undone")
  }

  check(lanes.to_records() == array, "a fresh copy equals the array")
  for pixel in 44_500_000..44_500_032 {
    check(replace(edit array[3 * pixel], 0) == 7, "the block's pixels were written")
  }

  check(array.all(byte => byte == 0), "nothing else was written")
}

fn edit_distant_blocks() {
  var array = List.filled(3 * pixel_count, u8(0))
  var lanes = Lanes(plan_writing_each([1, 1, 1], 2), array)
  red = lanes.plan.column<u8>("column0")
  green = lanes.plan.column<u8>("column1")
  for (column, block) in [(green, 2_781_249), (red, 0), (red, 4096), (green, 4096)] {
    lanes.set(column, block, [7; lane_count])
  }

  check(lanes.changed_blocks() == [0, 4096, 2_781_249], "the blocks are listed in order")
  check(lanes.undo(array, [4096]) == 1, "one block is undone")
  check(lanes.changed_blocks() == [0, 2_781_249], "the other two are still listed")
  lanes.remove_in_order(List.filled_by(32, i => pixel_count - 32 + i))
  check(lanes.changed_blocks() == [0], "a block that's gone isn't listed")
  check(catch_up(edit lanes, edit array) == 1, "one block is written")
  check(lanes.write_back(edit array) == 0, "no block is written twice")
}

fn append_one_at_a_time() {
  var lanes = Lanes(plan_writing_each([4; 4], 2), []), array = List<u8>()
  for k in 0..8_000_000 {
    lanes.append(u32(k).le_bytes().repeat(4))
    check(catch_up(edit lanes, edit array) == 1, "one block is written")
  }

  for i in 0..4 * 8_000_000 {
    check(array.load_le32(4 * i) == i / 4, "each record has its number")
  }

  check(lanes.changed_blocks().is_empty(), "no block is changed")
}

// Undoes the last block of a million records a million times, while the first stays changed.
fn preview_and_cancel() {
  var records = List<u8>()
  for number in 0..1_000_000 { records.put_le32(u32(number)) }

  var lanes = Lanes(plan_writing_each([4], 1), records)
  column = lanes.plan.column<u32>("column0")
  lanes.set(column, 0, [7; lane_count])
  for _ in 0..1_000_000 {
    lanes.set(column, 31_249, [1; lane_count])
    check(lanes.undo(records, [31_249]) == 1, "one block is undone")
  }

  check(lanes.changed_blocks() == [0], "only block 0 is changed")
  expected = u32(7).le_bytes().repeat(lane_count) + records[4 * lane_count..]
  check(lanes.to_records() == expected, "only block 0 differs from what was loaded")
}

const large_bytes = 96 << 20

// What the lanes have been through before the edits.
type Past = loaded | all_written | all_undone | grown | shrunk

// How the edits end.
type Ending = write_back | undo_listed | undo_named

fn edit_everything(edit lanes: Lanes) {
  for group in copy lanes.plan.groups {
    column = lanes.plan.raw_column(group.fields[0])
    for block in 0..lanes.block_count() { lanes.edit_bytes(column, block)[0] = 1 }
  }
}

// Returns lanes that have the array's records, and no changes.
fn Past.lanes(self, plan: Plan, edit array: List<u8>) -> Lanes {
  var lanes = Lanes(plan, if self is :grown { array[..0] } else { array[..] })
  match self {
    :loaded => {}
    :all_written => edit_everything(edit lanes)
    :all_undone => {
      edit_everything(edit lanes)
      lanes.undo(array, lanes.changed_blocks())
    }
    :grown => lanes.append(array)
    :shrunk => {
      count = lanes.record_count
      lanes.append(array[..count / 8 * plan.record_size])
      lanes.remove_in_order(List.filled_by(count / 8, i => count + i))
    }
  }

  if self is not :all_undone { catch_up(edit lanes, edit array) }
  lanes
}

// Times edits to the first two columns, in turn, in each of some blocks.
fn Ending.seconds(self, edit lanes: Lanes, edit array: [u8], blocks: [Int]) -> F64 {
  columns = [lanes.plan.raw_column("column0"), lanes.plan.raw_column("column1")]
  seconds_each(() => {
    for i, block in blocks { lanes.edit_bytes(columns[i % 2], block)[0] ^= 1 }
    count = match self {
      :write_back => lanes.write_back(edit array)
      :undo_listed => lanes.undo(array, lanes.changed_blocks())
      :undo_named => lanes.undo(array, blocks)
    }

    check(count == blocks.size, "each edited block counts")
  })
}

fn compare(sizes: [Size], group_count: Size, block_count: Size, past: Past, edit rng: Rng) {
  block_size = 32 * sizes.sum()
  var few = List.filled(3 * block_size, u8(0)), many = List.filled(block_count * block_size, u8(0))
  var small = Lanes(plan_writing_each(sizes, 2), few)
  var large = past.lanes(plan_writing_each(sizes, group_count), edit many)

  for ending in Ending.all {
    count = 1 + rng.below(3)
    spacing = block_count / count
    blocks = List.filled_by(count, i => i * spacing + rng.below(spacing))
    check_time(
      ending.seconds(edit large, edit many, blocks),
      ending.seconds(edit small, edit few, List.filled_by(count, i => i)),
      "{ending} of {blocks} in {block_count} blocks of {group_count} groups, {past},",
    )
  }
}

// The same few edits are timed in lanes that hold little else, and in lanes with many more blocks,
// groups or both.
fn compare_with_small_lanes() {
  var rng = random.new(1)
  for past in Past.all {
    for group_count in [2, 3 + rng.below(30), 3000] {
      var sizes = List.filled_by(group_count, _ => Size(1 << rng.below(3)))
      compare(sizes, group_count, 3, past, edit rng)
      compare(sizes, group_count, large_bytes / (32 * sizes.sum()), past, edit rng)

      // A large field that's left alone.
      sizes.push(2000 + rng.below(20_000))
      compare(sizes, group_count, large_bytes / (32 * sizes.sum()), past, edit rng)
    }
  }
}
