import random
import sim
import tasks
import ./description { Field, Loop }
import ./test/samples

const small_fields: List<Field> = [
  Field { name: "a", offset: 0, size: 1 },
  Field { name: "b", offset: 1, size: 1 },
]

// Three bytes: one that a loop reads, one that another loop writes, and one of padding.
fn small_plan() -> Plan {
  Plan(3, small_fields, [Loop { reads: ["a"] }, Loop { writes: ["b"] }])
}

test "converting in and back preserves every byte" (seed: u64) {
  var rng = random.new(seed)
  sample = samples.any_sample(edit rng)
  records = samples.noise(edit rng, rng.below(100) * sample.record_size)
  plan = Plan(sample.record_size, sample.fields, sample.loops)
  expect Lanes(plan, records).to_records() == records
}

test "loads of any length can follow one another" {
  var rng = random.new(1), lanes = Lanes(small_plan(), [])
  for count in [0, 1, 31, 32, 33, 9000, 2752, 2753, 64, 0, 5] {
    records = samples.noise(edit rng, 3 * count)
    lanes.load(records)
    expect lanes.record_count == count and lanes.to_records() == records
  }
}

test "the last block says how many of its lanes are records" {
  lanes = Lanes(small_plan(), List.filled(3 * 37, u8(1)))
  expect lanes.block_count() == 2 and lanes.records_in(0) == 32 and lanes.records_in(1) == 5
  expect lanes.offset_of(1) == 96 and lanes.offset_of(2) == 111
}

test "a partial record is refused, and nothing changes" {
  var lanes = Lanes(small_plan(), "abc")
  expect lanes.load("defgh") fails PartialRecord { extra_bytes: 2 }
  expect lanes.to_records() == "abc".bytes
}

// Reads `value` from an unaligned field of the second record, and writes it to the first.
fn expect_stored_as<T: Scalar + Equal>(value: T, bytes: [u8]) {
  plan = Plan(1 + bytes.size, [Field { name: "n", offset: 1, size: bytes.size }], [])
  column = plan.column<T>("n")
  var lanes = Lanes(plan, concat(["a", List.filled(bytes.size, u8(0)), "b", bytes]))

  var row = lanes.get(column, 0)
  expect row[0] == T.zero and row[1] == value
  row[0] = value
  lanes.set(column, 0, row)
  expect lanes.to_records() == concat(["a", bytes, "b", bytes])
}

test "each type of number is stored with its low byte first" {
  expect_stored_as(u8(200), [200])
  expect_stored_as(i8(-2), [0xfe])
  expect_stored_as(u16(0x8001), [1, 0x80])
  expect_stored_as(i16(-2), [0xfe, 0xff])
  expect_stored_as(u32(0x8003_0201), [1, 2, 3, 0x80])
  expect_stored_as(i32(-2), [0xfe, 0xff, 0xff, 0xff])
  expect_stored_as(u64(0x8007_0605_0403_0201), [1, 2, 3, 4, 5, 6, 7, 0x80])
  expect_stored_as(-2, [0xfe, 0xff, 0xff, 0xff, 0xff, 0xff, 0xff, 0xff])
  expect_stored_as(F32(1.5), [0, 0, 0xc0, 0x3f])
  expect_stored_as(-1.5, [0, 0, 0, 0, 0, 0, 0xf8, 0xbf])
}

test "changing one record's float leaves the NaNs of its neighbors as they were" {
  // A number, an opaque color that a point cloud stores as a float, and x86's own NaN.
  var records = List<u8>()
  for word in [F32(1).bits(), 0xffff_8040, 0xffc0_0000] { records.put_le32(word) }
  expected = concat([F32(2).bits().le_bytes(), records[4..]])

  var lanes = Lanes(Plan(4, [Field { name: "x", offset: 0, size: 4 }], []), records)
  x = lanes.plan.column<F32>("x")
  var row = lanes.get(x, 0)
  row[0] = 2.0
  lanes.set(x, 0, row)
  lanes.write_back(edit records)
  expect records == expected
}

test "spare lanes never become records, and a load zeroes them" {
  var lanes = Lanes(small_plan(), "abcdef")
  b = lanes.plan.column<u8>("b")
  lanes.set(b, 0, [u8('!'); 32])
  expect lanes.to_records() == "a!cd!f".bytes

  lanes.load("xyz")
  expect lanes.get(b, 0)[1..].all(lane => lane == 0)
}

test "a column still finds its field when the loops have changed" {
  plan = small_plan()
  regrouped = Plan(3, small_fields, [Loop { reads: ["a", "b"] }])
  expect Lanes(regrouped, "abc").get(plan.column<u8>("b"), 0)[0] == 'b'
}

// Returns none if `f` panics.
fn unless_panic<E: Copy>(f: concurrent fn() -> List<u8> fails E) -> List<u8>? fails E {
  sim.allow_panics(1)
  some(tasks.isolated(f)) catch tasks.StopReport(_) { none }
}

test "a column of a plan that lists its fields in another order is refused" {
  a = Plan(3, small_fields.reversed(), []).column<u8>("a")
  records = unless_panic(() => {
    var lanes = Lanes(small_plan(), "abc")
    lanes.set(a, 0, [u8('!'); 32])
    lanes.to_records()
  })

  expect records is none
}

type Call = get | set | bytes | edit_bytes

// Some fields of one byte, in any order. Each is at the offset of its name in "abc".
fn any_fields(edit rng: random.Rng) -> List<Field> {
  var fields = List.filled_by(3, i => Field { name: "abc"[i..=i], offset: i, size: 1 })
  rng.shuffle(edit fields)
  fields.truncate(1 + rng.below(3))
  fields
}

test "a column reaches the field that it was made for, or is refused" (seed: u64, call: Call) {
  var rng = random.new(seed)
  theirs = any_fields(edit rng)
  ours = any_fields(edit rng)
  position = rng.below(theirs.size)
  name = theirs[position].name
  column = Plan(3, theirs, []).column<u8>(name)

  // The bytes that the call read or overwrote.
  reached = unless_panic(() => {
    var lanes = Lanes(Plan(3, ours, [Loop { writes: [ours[0].name] }]), "abc")
    match call {
      :get => return [lanes.get(column, 0)[0]]
      :bytes => return [lanes.bytes(column.raw, 0)[0]]
      :set => lanes.set(column, 0, [u8('!'); 32])
      :edit_bytes => lanes.edit_bytes(column.raw, 0).fill('!')
    }

    records = lanes.to_records()
    "abc".bytes.filter(byte => not records.has(byte))
  })

  is_ours = ours.get(position)?.name == name
  expect reached == if is_ours { some(copy name.bytes) } else { none }
}

test "writing back alters only the changed group of the changed block" {
  var lanes = Lanes(small_plan(), "abc".repeat(100))
  lanes.set(lanes.plan.column<u8>("b"), 1, [u8('!'); 32])
  expect lanes.changed_blocks() == [1]

  var target = copy "...".repeat(100).bytes
  expect lanes.write_back(edit target) == 1
  expect target == concat(["...".repeat(32), ".!.".repeat(32), "...".repeat(36)])
  expect lanes.write_back(edit target) == 0
}

test "a long stretch of changes is written back across batches" {
  var records = copy "abc".repeat(9000).bytes
  var lanes = Lanes(small_plan(), records)
  b = lanes.plan.column<u8>("b")
  for block in 1..lanes.block_count() { lanes.set(b, block, [u8('!'); 32]) }
  lanes.write_back(edit records)
  expect records == concat(["abc".repeat(32), "a!c".repeat(8968)])
}

test "an array of another size is refused, and the changes are kept" {
  var lanes = Lanes(small_plan(), "abcdef")
  lanes.set(lanes.plan.column<u8>("a"), 0, [u8(1); 32])

  found = each(0, 3, 7, 96)
  var target = List.filled(found, u8(0))
  expect lanes.write_back(edit target) fails SizeMismatch { expected: 6, .. }
  expect not target.has(1) and lanes.changed_blocks() == [0]
}

test "every length of array comes back, for each way of converting" {
  var rng = random.new(1)
  size = each(3, 6, 15, 17)
  plan = Plan(size, List.filled_by(size, offset => Field { name: "{offset}", offset, size: 1 }), [])
  var lanes = Lanes(plan, [])
  for count in 0..=162 {
    records = samples.noise(edit rng, size * count)
    lanes.load(records)
    expect lanes.to_records() == records
  }
}

fn Lanes.received_blocks(self) -> List<Int> {
  List.filled_by(@block_count(), block => block).filter(block => @received.has(block))
}

test "the blocks that received a record are known apart from edited ones, until the array has it" {
  var lanes = Lanes(small_plan(), List.filled(3 * 32 * 130, u8(1)))
  for name in ["a", "b"] { lanes.edit_bytes(lanes.plan.raw_column(name), 1).fill(2) }
  expect lanes.received_blocks() == []

  lanes.remove_by_filling([32 * 64, 32 * 63])
  expect lanes.received_blocks() == [63, 64]
  lanes.remove_in_order([32 * 128])
  lanes.append(List.filled(3 * 4, u8(1)))
  lanes.remove_by_filling([0])
  lanes.append(List.filled(3, u8(1)))
  expect lanes.received_blocks() == [0, 63, 64, 128, 129, 130]

  var array = lanes.to_records()
  expect lanes.write_back(edit array[1..]) fails SizeMismatch { .. }
  expect lanes.load(array[1..]) fails PartialRecord { .. }
  expect lanes.received_blocks() == [0, 63, 64, 128, 129, 130]

  if each(true, false) { lanes.load(array) } else { lanes.write_back(edit array) }
  expect lanes.received_blocks() == []
}
