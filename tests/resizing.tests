// Examples of adding and removing records.

import recordlanes { Field, Lanes, Loop, PartialRecord, Plan, SizeMismatch }

// Each record has `a` in two bytes, `b` in one, and a byte of padding.
fn numbered(first: Int, end: Int) -> List<u8> {
  var records = List<u8>()
  for k in first..end { records.extend([u8(k), 0, u8(k + 100), u8(255 - k)]) }
  records
}

fn loaded(count: Int) -> Lanes {
  fields = [Field { name: "a", offset: 0, size: 2 }, Field { name: "b", offset: 2, size: 1 }]
  Lanes(Plan(4, fields, [Loop { writes: ["a"] }]), numbered(0, count))
}

fn filler(size: Size) -> List<u8> { List.filled(size, 0xee) }

fn set_lanes(edit lanes: Lanes, block: Int, first: Int, a: u16, b: u8) {
  var a_row = lanes.get(lanes.plan.column<u16>("a"), block)
  var b_row = lanes.get(lanes.plan.column<u8>("b"), block)
  a_row[first..].fill(a)
  b_row[first..].fill(b)
  lanes.set(lanes.plan.column<u16>("a"), block, a_row)
  lanes.set(lanes.plan.column<u8>("b"), block, b_row)
}

fn are_zero_from(lanes: Lanes, block: Int, first: Int) -> Bool {
  lanes.get(lanes.plan.column<u16>("a"), block)[first..].all(a => a == 0)
    and lanes.get(lanes.plan.column<u8>("b"), block)[first..].all(b => b == 0)
}

test "appended records begin in the spare lanes, whatever those held" {
  var lanes = loaded(30), array = numbered(0, 30)
  set_lanes(edit lanes, 0, 30, 999, 9)
  lanes.write_back(edit array)

  lanes.append(numbered(30, 35))
  expect lanes.record_count == 35 and lanes.block_count() == 2 and lanes.changed_blocks() == [0, 1]
  expect lanes.records_in(1) == 3 and are_zero_from(lanes, 1, 3)
  expect lanes.write_back(edit array) fails SizeMismatch { expected: 140, found: 120 }

  array.extend(filler(20))
  expect lanes.write_back(edit array) == 2
  expect array == numbered(0, 35)
}

test "appending refuses a partial record, and changes only the block that it adds to" {
  var lanes = loaded(64)
  expect lanes.append(filler(6)) fails PartialRecord { extra_bytes: 2 }
  expect lanes.changed_blocks() == [] and lanes.to_records() == numbered(0, 64)

  lanes.append(numbered(64, 65))
  expect lanes.changed_blocks() == [2]

  var array = filler(260)
  expect lanes.write_back(edit array) == 1
  expect array == filler(256) + numbered(64, 65)
}

test "appending nothing, or being refused, leaves even the spare lanes alone" {
  var lanes = loaded(30), array = numbered(0, 30)
  set_lanes(edit lanes, 0, 30, 999, 9)
  lanes.write_back(edit array)

  lanes.append([])
  expect lanes.append(filler(5)) fails PartialRecord { extra_bytes: 1 }
  expect lanes.changed_blocks() == [] and lanes.to_records() == array
  expect lanes.get(lanes.plan.column<u16>("a"), 0)[30..] == [999, 999]
}
