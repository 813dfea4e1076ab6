// Examples of undoing the edits in chosen blocks.

import recordlanes { Field, Lanes, Loop, NoSuchBlock, Plan, ReceivedRecord, SizeMismatch }
import ./examples { are_zero_from, filler, loaded, numbered }

fn set_a(edit lanes: Lanes, block: Int, a: u16) {
  lanes.set(lanes.plan.column<u16>("a"), block, [a; 32])
}

fn set_b(edit lanes: Lanes, block: Int, b: u8) {
  lanes.set(lanes.plan.column<u8>("b"), block, [b; 32])
}

// Returns the records with `a` replaced in those from `first` up to `end`.
fn with_a(take records: List<u8>, first: Int, end: Int, a: fn(Int) -> Int) -> List<u8> {
  for k in first..end { records.store_le16(4 * k, u16(a(k))) }
  records
}

test "undoing takes back the listed blocks, counts a repeat once, and leaves the others pending" {
  var lanes = loaded(100)
  a = lanes.plan.column<u16>("a")
  for block in [0, 1, 3] {
    var row = lanes.get(a, block)
    for lane in 0..32 { row[lane] += 1000 }
    lanes.set(a, block, row)
  }

  expect lanes.undo(numbered(0, 100), [3, 0, 3]) == 2
  expect lanes.changed_blocks() == [1] and lanes.record_count == 100 and lanes.get(a, 0)[5] == 5
  expect lanes.to_records() == with_a(numbered(0, 100), 32, 64, k => 1000 + k)

  var target = filler(400)
  expect lanes.write_back(edit target) == 1
  expect target == with_a(filler(400), 32, 64, k => 1000 + k)
}

test "only a block that's changed counts as undone" {
  var lanes = loaded(100), array = numbered(0, 100)
  set_b(edit lanes, 2, 7)
  expect lanes.undo(array, [0, 1]) == 0
  expect lanes.undo(array, []) == 0
  expect lanes.changed_blocks() == [2]
  expect lanes.undo(array, [2]) == 1
  expect lanes.undo(array, [2]) == 0
  expect lanes.to_records() == numbered(0, 100) and lanes.write_back(edit array) == 0
}

test "undoing goes back to the last write-back" {
  var lanes = loaded(64), array = numbered(0, 64)
  set_a(edit lanes, 0, 5)
  lanes.write_back(edit array)
  set_a(edit lanes, 0, 6)
  set_b(edit lanes, 0, 7)

  expect lanes.undo(array, [0]) == 1
  expect lanes.to_records() == with_a(numbered(0, 64), 0, 32, _ => 5)
  expect lanes.changed_blocks() == []
}

test "undoing takes only the bytes that writing back would overwrite" {
  var lanes = loaded(64)
  set_a(edit lanes, 1, 5)
  expect lanes.undo(with_a(filler(256), 32, 64, k => k), [0, 1]) == 1
  expect lanes.to_records() == numbered(0, 64)
}

test "undoing the last block zeroes its spare lanes, even in a group that hadn't changed" {
  var lanes = loaded(33), array = numbered(0, 33)
  set_b(edit lanes, 1, 9)
  lanes.write_back(edit array)

  // Until it changes again, the block is left alone.
  expect lanes.undo(array, [1]) == 0
  expect lanes.get(lanes.plan.column<u8>("b"), 1) == [9; 32]

  set_a(edit lanes, 1, 999)
  expect lanes.undo(array, [1]) == 1
  expect lanes.to_records()[128..] == [32, 0, 9, 223] and are_zero_from(lanes, 1, 1)
}

test "undoing checks the array's size and then the numbers, and a refusal changes nothing" {
  var lanes = loaded(64)
  set_a(edit lanes, 0, 5)
  bad = each(2, -1, Int.min_value(), Int.max_value())
  expect lanes.undo(numbered(0, 64), [0, bad, -1]) fails NoSuchBlock { number } and number == bad

  blocks: List<Int> = each([0], [2], [])
  expect lanes.undo(filler(255), blocks) fails SizeMismatch { expected: 256, found: 255 }
  expect lanes.changed_blocks() == [0]
  expect lanes.to_records() == with_a(numbered(0, 64), 0, 32, _ => 5)
}

test "an undone NaN has the bits that were loaded" {
  array: List<u8> = [0x40, 0x80, 0xff, 0xff, 0x01, 0x00, 0xa0, 0x7f]
  plan = Plan(4, [Field { name: "x", offset: 0, size: 4 }], [Loop { writes: ["x"] }])
  var lanes = Lanes(plan, array)
  lanes.set(plan.column<F32>("x"), 0, [1.0; 32])
  expect lanes.undo(array, [0]) == 1
  expect lanes.to_records() == array
}

test "lanes with no records have nothing to undo" {
  var lanes = loaded(0)
  expect lanes.undo([], []) == 0
  expect lanes.undo([], [0]) fails NoSuchBlock { number: 0 }
}

test "undoing can't bring back a removed record, or replace a new one with filler" {
  var lanes = loaded(70), array = numbered(0, 70)
  match each(0..3) {
    0 => lanes.remove_in_order([40])
    1 => lanes.remove_by_filling([40])
    else => {
      lanes.remove_in_order(List.filled_by(30, i => 40 + i))
      array.truncate(4 * 40)
      lanes.append(numbered(80, 81))
    }
  }

  array.truncate(4 * lanes.record_count)
  array.grow_to(4 * lanes.record_count, 0xee)
  resized = lanes.to_records()
  set_a(edit lanes, 0, 5)

  expect lanes.undo(array, [0, 1]) fails ReceivedRecord { block: 1 }
  expect lanes.undo(array, [1, 3]) fails NoSuchBlock { number: 3 }
  expect lanes.to_records() == with_a(resized, 0, 32, _ => 5)

  // Another block can be undone at once, and this one after a write-back.
  expect lanes.undo(array, [0]) == 1
  lanes.write_back(edit array)
  set_a(edit lanes, 1, 5)
  expect lanes.undo(array, [1]) == 1
  expect lanes.to_records() == resized and array == resized
}

test "a block that only lost records can be undone, and one that moved away keeps its edits" {
  var lanes = loaded(70)
  set_a(edit lanes, 2, 5)
  lanes.remove_by_filling([3])

  expect lanes.undo(numbered(0, 69), [2]) == 1
  expect lanes.changed_blocks() == [0] and are_zero_from(lanes, 2, 5)
  moved = with_a(numbered(69, 70), 0, 1, _ => 5)
  expect lanes.to_records() == concat([numbered(0, 3), moved, numbered(4, 69)])
}

test "everything that's changed can be undone" {
  var lanes = loaded(100)
  for block in [1, 3] { set_a(edit lanes, block, 5) }
  expect lanes.undo(numbered(0, 100), lanes.changed_blocks()) == 2
  expect lanes.to_records() == numbered(0, 100)
}
