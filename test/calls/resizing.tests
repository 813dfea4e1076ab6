// Examples of adding and removing records.

import recordlanes { Field, Lanes, Loop, NoSuchRecord, PartialRecord, Plan, SizeMismatch }
import ./examples { are_zero_from, filler, loaded, numbered }

fn set_lanes(edit lanes: Lanes, block: Int, first: Int, a: u16, b: u8) {
  var a_row = lanes.get(lanes.plan.column<u16>("a"), block)
  var b_row = lanes.get(lanes.plan.column<u8>("b"), block)
  a_row[first..].fill(a)
  b_row[first..].fill(b)
  lanes.set(lanes.plan.column<u16>("a"), block, a_row)
  lanes.set(lanes.plan.column<u8>("b"), block, b_row)
}

test "appended records begin in the spare lanes, whatever those held" {
  var lanes = loaded(30), array = numbered(0, 30)
  set_lanes(edit lanes, 0, 30, 999, 9)
  lanes.write_back(edit array)

  lanes.append(numbered(30, 35))
  expect lanes.record_count == 35 and lanes.block_count() == 2 and lanes.changed_blocks() == [0, 1]
  expect lanes.records_in(1) == 3 and are_zero_from(lanes, 1, 3)
  expect lanes.write_back(edit array) fails SizeMismatch { expected: 140, found: 120 }

  array.extend(filler(20))
  expect lanes.write_back(edit array) == 2
  expect array == numbered(0, 35)
}

test "appending refuses a partial record, and changes only the block that it adds to" {
  var lanes = loaded(64)
  expect lanes.append(filler(6)) fails PartialRecord { extra_bytes: 2 }
  expect lanes.changed_blocks() == [] and lanes.to_records() == numbered(0, 64)

  lanes.append(numbered(64, 65))
  expect lanes.changed_blocks() == [2]

  var array = filler(260)
  expect lanes.write_back(edit array) == 1
  expect array == filler(256) + numbered(64, 65)
}

test "appending nothing, or being refused, leaves even the spare lanes alone" {
  var lanes = loaded(30), array = numbered(0, 30)
  set_lanes(edit lanes, 0, 30, 999, 9)
  lanes.write_back(edit array)

  lanes.append([])
  expect lanes.append(filler(5)) fails PartialRecord { extra_bytes: 1 }
  expect lanes.changed_blocks() == [] and lanes.to_records() == array
  expect lanes.get(lanes.plan.column<u16>("a"), 0)[30..] == [999, 999]
}

test "removing in order closes up the rest, and counts a repeat once" {
  var lanes = loaded(100)
  expect lanes.remove_in_order([70, 40, 70]) == 2
  expect lanes.to_records() == numbered(0, 40) + numbered(41, 70) + numbered(71, 100)
  expect lanes.changed_blocks() == [1, 2, 3]
  expect lanes.get(lanes.plan.column<u16>("a"), 3)[..2] == [98, 99] and are_zero_from(lanes, 3, 2)
}

test "removing by filling moves the last records into the holes, with their changes" {
  var lanes = loaded(100), array = numbered(0, 100)
  var expected =
    concat([numbered(0, 3), numbered(97, 98), numbered(4, 40), numbered(99, 100), numbered(41, 97)])
  is_edited = each(true, false)
  if is_edited {
    lanes.edit_bytes(lanes.plan.raw_column("a"), 3).store_le16(2 * 3, 500)
    expected.store_le16(4 * 40, 500)
  }

  expect lanes.remove_by_filling([98, 3, 40]) == 3
  expect lanes.record_count == 97 and lanes.to_records() == expected
  expect lanes.changed_blocks() == if is_edited { [0, 1, 3] } else { [0, 1] }

  array.truncate(388)
  lanes.write_back(edit array)
  expect array == expected
}

type Way = in_order | by_filling

fn Way.remove(self, edit lanes: Lanes, numbers: [Int]) -> ignorable Size {
  match self {
    :in_order => lanes.remove_in_order(numbers)
    :by_filling => lanes.remove_by_filling(numbers)
  }
}

test "removing from the end changes no block, and a block that's gone isn't listed" {
  way = each(Way.all)
  var lanes = loaded(70)
  a = lanes.plan.column<u16>("a")
  for block in [0, 2] {
    var row = lanes.get(a, block)
    for lane in 0..32 { row[lane] += 1 }
    lanes.set(a, block, row)
  }

  expect way.remove(edit lanes, List.filled_by(10, i => 60 + i)) == 10
  expect lanes.record_count == 60 and lanes.block_count() == 2 and lanes.changed_blocks() == [0]
  expect way.remove(edit lanes, [5, 61, 60]) fails NoSuchRecord { number: 61 }
  expect lanes.record_count == 60 and lanes.get(a, 0)[5] == 6

  var array = filler(240), expected = filler(240)
  for k in 0..32 { expected.store_le16(4 * k, u16(k + 1)) }
  expect lanes.write_back(edit array) == 1
  expect array == expected
}

test "a record can take a removed one's number, and all of them can go" {
  way = each(Way.all)
  var lanes = loaded(33), array = numbered(0, 33)
  way.remove(edit lanes, [32])
  lanes.append(numbered(77, 78))
  expect lanes.changed_blocks() == [1]
  lanes.write_back(edit array)
  expect array == numbered(0, 32) + numbered(77, 78)

  expect way.remove(edit lanes, List.filled_by(33, i => i)) == 33
  array.clear()
  expect lanes.block_count() == 0 and lanes.write_back(edit array) == 0

  lanes.append(numbered(5, 6))
  expect lanes.to_records() == numbered(5, 6)
}

test "removing nothing, or being refused, leaves even the spare lanes alone" {
  way = each(Way.all)
  var lanes = loaded(30), array = numbered(0, 30)
  set_lanes(edit lanes, 0, 30, 999, 9)
  lanes.write_back(edit array)

  expect way.remove(edit lanes, []) == 0
  bad = each(30, 31, 32, -1, Int.min_value(), Int.max_value())
  expect way.remove(edit lanes, [0, bad, -2, 40]) fails NoSuchRecord { number } and number == bad
  expect lanes.changed_blocks() == [] and lanes.to_records() == array
  expect lanes.get(lanes.plan.column<u16>("a"), 0)[30..] == [999, 999]
}

fn floats(words: [u32]) -> Lanes {
  var lanes =
    Lanes(Plan(4, [Field { name: "x", offset: 0, size: 4 }], [Loop { writes: ["x"] }]), [])
  for word in words { lanes.append(word.le_bytes()) }
  lanes
}

test "a NaN that's added or moved keeps its bits" {
  var lanes = floats([0x3f80_0000, 0xffff_8040, 0x7fa0_0001])
  var other = copy lanes
  lanes.remove_in_order([0])
  expect lanes.to_records() == [0x40, 0x80, 0xff, 0xff, 0x01, 0x00, 0xa0, 0x7f]

  other.remove_by_filling([0])
  expect other.to_records() == [0x01, 0x00, 0xa0, 0x7f, 0x40, 0x80, 0xff, 0xff]
}
