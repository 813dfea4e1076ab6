// Examples of the rules that a caller is most likely to be surprised by.

import recordlanes { Field, Lanes, Loop, Plan, Scalar }

const x_and_dx: List<Field> = [
  Field { name: "x", offset: 0, size: 1 },
  Field { name: "dx", offset: 1, size: 1 },
]

// Loads the array 1, 2, 3, 4.
fn two_records() -> Lanes {
  Lanes(Plan(2, x_and_dx, [Loop { reads: ["dx"], writes: ["x"] }]), [1, 2, 3, 4])
}

fn fill(edit lanes: Lanes, name: Str, value: u8) {
  lanes.set(lanes.plan.column<u8>(name), 0, [value; 32])
}

// Returns the text of a call's failure.
fn refusal<E: Shown>(call: fn() fails E) -> Text {
  call() catch e { return "{e}" }
  "it wasn't refused"
}

test "a saved copy of the lanes doesn't take back what was written since" {
  var lanes = two_records(), array: List<u8> = [1, 2, 3, 4]
  var saved = copy lanes
  fill(edit lanes, "x", 8)
  expect lanes.write_back(edit array) == 1
  expect array == [8, 2, 8, 4]

  expect saved.write_back(edit array) == 0
  expect array == [8, 2, 8, 4] and saved.to_records() == [1, 2, 3, 4]
}

test "a load drops edits and new records, and setting the same values is still a change" {
  var lanes = two_records()
  fill(edit lanes, "x", 8)
  lanes.append([5, 6])
  lanes.load([1, 2, 3, 4])
  expect lanes.to_records() == [1, 2, 3, 4] and lanes.changed_blocks() == []

  x = lanes.plan.column<u8>("x")
  lanes.set(x, 0, lanes.get(x, 0))
  expect lanes.changed_blocks() == [0]
  expect lanes.undo([1, 2, 3, 4], [0]) == 1
}

test "a block that received a record can't be undone, even if that record has gone again" {
  var lanes = two_records(), array: List<u8> = [1, 2, 3, 4]
  lanes.append([5, 6])
  lanes.remove_in_order([2])
  expect refusal(() => { lanes.undo(array, [0]) })
    == "block 0 can't be undone, since it has received a record that isn't written back"

  expect lanes.write_back(edit array) == 1
  expect array == [1, 2, 3, 4]
  expect lanes.undo(array, [0]) == 0
}

test "each refusal says what was wrong" {
  var lanes = two_records()
  expect refusal(() => lanes.load([1, 2, 3])) == "the last record is cut off after 1 byte"
  expect refusal(() => { lanes.undo([1, 2, 3], []) }) == "the records should be 4 bytes, but are 3"
  expect refusal(() => { lanes.remove_by_filling([2]) }) == "there's no record number 2"
  expect refusal(() => { lanes.undo([1, 2, 3, 4], [1]) }) == "there's no block number 1"
}

test "changing an unused field also writes back the padding that was loaded" {
  var lanes = Lanes(Plan(3, x_and_dx, [Loop { writes: ["x"] }]), [1, 2, 3])
  var array: List<u8> = [7, 8, 9]
  fill(edit lanes, "dx", 5)
  expect lanes.write_back(edit array) == 1
  expect array == [7, 5, 3]
}

// It's stored with the high byte first.
data Port { number: u16 }

Port is Scalar {
  width = 2
  zero = Port { number: 0 }
  fn load(bytes: [u8], at: Int) -> Port { Port { number: bytes.load_be16(at) } }
  fn store(self, edit bytes: [u8], at: Int) { bytes.store_be16(at, @number) }
}

test "a caller's own Scalar chooses how its field is stored" {
  plan = Plan(2, [Field { name: "port", offset: 0, size: 2 }], [Loop { writes: ["port"] }])
  ports = plan.column<Port>("port")
  var array: List<u8> = [1, 255, 31, 144]
  var lanes = Lanes(plan, array), row = lanes.get(ports, 0)
  expect row[0].number == 511 and row[1].number == 8080

  row[0] = Port { number: 512 }
  lanes.set(ports, 0, row)
  expect lanes.write_back(edit array) == 1
  expect array == [2, 0, 31, 144]
}

// Copies a NaN from lane 0 to lane 1 as a T, and returns the bits of both records.
fn bits_after_copying<T: Scalar>() -> List<u32> {
  plan = Plan(4, [Field { name: "x", offset: 0, size: 4 }], [Loop { writes: ["x"] }])
  x = plan.column<T>("x")
  var lanes = Lanes(plan, [0x40, 0x80, 0xff, 0xff, 0, 0, 0, 0]), row = lanes.get(x, 0)
  row[1] = row[0]
  lanes.set(x, 0, row)
  lanes.to_records().chunks(4).map(record => record.load_le32(0))
}

test "a NaN that's copied to another lane keeps its bits only as an integer" {
  expect bits_after_copying<F32>() == [0xffff_8040, 0x7fc0_0000]
  expect bits_after_copying<u32>() == [0xffff_8040, 0xffff_8040]
}
