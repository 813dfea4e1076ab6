// Holds an array of records as blocks, and tracks which of them have changed.

import bitset { BitSet }
import ./convert/converter { Converter }
import ./convert/runs { Run, lane_count }
import ./scalars { Scalar }
import ./plan { Column, Plan, RawColumn }

// Records are converted about this many bytes at a time, so that they're still in the nearest
// cache when the next group needs them.
const batch_bytes = 8192

// The runtime starts a list of this capacity on a cache line, but may not start a smaller one
// there.
const aligned_capacity = 4096

const wrong_column = "the column should be from a plan with the same fields"

// An array of records, stored as its plan says. Record `n` is lane `n % 32` of block `n / 32`.
pub type Lanes {
  pub readonly plan: Plan,
  pub readonly record_count: Size = 0,
  // One for each of the plan's groups.
  stores: List<Store>,
}

// One group's blocks. `changed` has those that were edited since the last load or write-back.
type Store {
  converter: Converter,
  block_size: Size,
  bytes: List<u8> = [],
  changed: BitSet = BitSet(),
}

// The input ends partway through a record.
pub data PartialRecord { extra_bytes: Size }

PartialRecord is Shown {
  fn text(self) -> Text {
    "the last record is cut off after {@extra_bytes.with_noun("byte", "bytes")}"
  }
}

// The array to write back to isn't as many bytes as the one that was loaded.
pub data SizeMismatch { expected: Size, found: Size }

SizeMismatch is Shown {
  fn text(self) -> Text { "the records should be {@expected} bytes, but are {@found}" }
}

pub fn Lanes.new(take plan: Plan, records: [u8]) -> Lanes fails PartialRecord {
  claim if succeeds {
    result.record_count * result.plan.record_size == records.size
  }

  stores = plan.groups.map(group => Store {
    converter: Converter(plan.record_size, group.runs),
    block_size: group.block_size,
  })

  var lanes = Lanes { plan, stores }
  lanes.load(records)
  lanes
}

// Replaces all the records, and reuses the memory. Changes that weren't written back are dropped.
pub fn Lanes.load(edit self, records: [u8]) fails PartialRecord {
  claim fails == (records.size % @plan.record_size != 0)
  claim if succeeds {
    @record_count * @plan.record_size == records.size
  } else {
    identical(self, old self)
  }

  extra_bytes = records.size % @plan.record_size
  if extra_bytes != 0 { fail PartialRecord { extra_bytes } }

  @record_count = records.size / @plan.record_size
  block_count = @block_count()
  for edit store in @stores { store.reset(block_count) }

  for first in 0..block_count by @batch_blocks() {
    end = min(first + @batch_blocks(), block_count)
    batch = records[@offset_of(first)..@offset_of(end)]
    for edit store in @stores { store.pack(first, end, batch) }
  }
}

// Returns all the records as they are now.
pub fn Lanes.to_records(self) -> List<u8> {
  // Spare lanes never become records.
  claim result.size == @record_count * @plan.record_size

  var records = List<u8>()
  records.reserve_exact(@record_count * @plan.record_size)
  for first in 0..@block_count() by @batch_blocks() {
    end = min(first + @batch_blocks(), @block_count())
    records.grow_to(@offset_of(end), 0)
    for store in @stores { store.unpack(first, end, edit records[@offset_of(first)..]) }
  }

  records
}

// Brings the array that was loaded up to date, and returns how many blocks had changed. In each of
// those, it only alters the bytes of the groups that changed.
pub fn Lanes.write_back(edit self, edit records: [u8]) -> ignorable Size fails SizeMismatch {
  claim fails == (records.size != @record_count * @plan.record_size)
  claim if fails { records == old records and identical(self, old self) }

  // The records of a block that hasn't changed are left as they were.
  claim every at in 0..records.size {
    if not (old self).has_changed(@block_at(at)) { records[at] == (old records)[at] }
  }

  expected = @record_count * @plan.record_size
  if records.size != expected { fail SizeMismatch { expected, found: records.size } }

  changed = @changed_in_any_group()
  batch_blocks = @batch_blocks()
  var end: Size = 0
  while end < @block_count() {
    first = changed.first_from(end) else break
    end = stretch_end(changed, first + 1, first + batch_blocks)
    for store in @stores { @write_changes(store, first, end, edit records) }
  }

  for edit store in @stores { store.changed.clear() }
  changed.count()
}

fn Lanes.write_changes(self, store: Store, first: Size, limit: Size, edit records: [u8]) {
  claim every at in 0..records.size {
    if not store.changed.has(@block_at(at)) { records[at] == (old records)[at] }
  }

  var start = first
  while start < limit {
    decreases limit - start

    end = stretch_end(store.changed, start, limit)
    if end > start {
      store.unpack(start, end, edit records[@offset_of(start)..@offset_of(end)])
    }

    start = end + 1
  }
}

// Returns the first block from `start` on that hasn't changed, or `limit` if that comes sooner.
fn stretch_end(changed: BitSet, start: Size, limit: Size) -> Size {
  claim result >= start
  claim every block in start..result { changed.has(block) }

  var end = start
  while end < limit and changed.has(end) { end += 1 }
  end
}

// Returns the blocks that `write_back` would write, in order.
pub fn Lanes.changed_blocks(self) -> List<Size> {
  claim every block: Size { result.has(block) == @has_changed(block) }

  @changed_in_any_group().list()
}

spec fn Lanes.has_changed(self, block: Int) -> Bool {
  any store in @stores { store.changed.has(block) }
}

// The block that a byte of the array belongs to.
spec fn Lanes.block_at(self, at: Int) -> Int { at / (lane_count * @plan.record_size) }

fn Lanes.changed_in_any_group(self) -> BitSet {
  var changed = BitSet()
  for done, store in @stores {
    invariant every block: Int {
      changed.has(block) == any i in 0..done { @stores[i].changed.has(block) }
    }

    changed.add_all(store.changed)
  }

  changed
}

pub fn Lanes.block_count(self) -> Size { @record_count.ceil_div(lane_count) }

// Returns how many of a block's lanes are records. The rest are spare, and are zero after a load.
pub fn Lanes.records_in(self, block: Int) -> Size {
  require 0 <= block < @block_count()

  min(lane_count, @record_count - block * lane_count)
}

// Returns where a block's records start in the array, or for `block_count()`, where the array ends.
pub fn Lanes.offset_of(self, block: Int) -> Size {
  require 0 <= block <= @block_count()

  min(block * lane_count, @record_count) * @plan.record_size
}

// Returns one field of a block, with an item for each lane.
pub inline fn Lanes.get<T: Scalar>(self, column: Column<T>, block: Int) -> [T; lane_count] {
  require 0 <= block < @block_count()

  run = @bytes(column.raw, block)
  if run.size != lane_count * T.width { panic(wrong_column) }

  var row = [T.zero; lane_count]
  for lane in 0..lane_count { row[lane] = T.load(run, lane * T.width) }
  row
}

// Replaces one field of a block, and marks the block as changed.
pub inline fn Lanes.set<T: Scalar>(edit self, column: Column<T>, block: Int, row: [T; lane_count]) {
  require 0 <= block < @block_count()
  claim @record_count == old @record_count
  claim every other: Int {
    @has_changed(other) == (other == block or (old self).has_changed(other))
  }

  edit run = @edit_bytes(column.raw, block)
  if run.size != lane_count * T.width { panic(wrong_column) }

  for lane in 0..lane_count { row[lane].store(edit run, lane * T.width) }
}

// Lends one field of a block, which has each lane's bytes in turn.
pub inline fn Lanes.bytes(self, column: RawColumn, block: Int) -> [u8] {
  require 0 <= block < @block_count()

  place = @plan.places[column.field]
  @stores[place.group].run(place.run, block)
}

// Like `bytes`, but lets you change them, and marks the block as changed.
pub inline fn Lanes.edit_bytes(edit self, column: RawColumn, block: Int) -> edit [u8] {
  require 0 <= block < @block_count()

  place = @plan.places[column.field]
  @stores[place.group].changed.add(block)
  @stores[place.group].run(place.run, block)
}

fn Lanes.batch_blocks(self) -> Size { batch_bytes.ceil_div(lane_count * @plan.record_size) }

inline fn Store.run(self, run: Run, block: Int) -> edit [u8] {
  @bytes.chunk(block, @block_size)[run.at..][..lane_count * run.size]
}

fn Store.reset(edit self, block_count: Size) {
  size = block_count * @block_size
  @changed.clear()
  @bytes.truncate(size)
  @bytes.reserve_exact(max(size, aligned_capacity) - @bytes.size)
}

fn Store.pack(edit self, first: Size, end: Size, records: [u8]) {
  // Growing a batch at a time saves a pass over the memory to zero it.
  @bytes.grow_to(end * @block_size, 0)
  @converter.pack(records, edit @bytes[first * @block_size..end * @block_size])
}

fn Store.unpack(self, first: Size, end: Size, edit records: [u8]) {
  @converter.unpack(@bytes[first * @block_size..end * @block_size], edit records)
}
