// Holds an array of records as blocks, and tracks which of them have changed.

part resizing, undoing, proofs/blocks, proofs/resizing, proofs/undoing

import ./convert/runs { Layout, lane_count, line_size, prefetch_distance }
import ./scalars { Scalar }
import ./block_set { BlockSet }
import ./changes
import ./loading
import ./plan { Column, Plan, RawColumn }
import ./store { Store, has_zero_spares, keeps_other_lanes }

const wrong_column = "the column should be from a plan with the same fields"

// An array of records, stored as its plan says. Record `n` is lane `n % 32` of block `n / 32`.
pub type Lanes {
  pub readonly plan: Plan,
  pub readonly record_count: Size = 0,
  store: Store,
  // The blocks that have received a record since the last load or write-back. It may also have
  // some past the end, since those can only become blocks by receiving one.
  received: BlockSet = BlockSet.empty(),
}
  claim @store.marks.group_count == @plan.groups.size
  claim @store.block_count == @record_count.ceil_div(lane_count)
  // A block that's gone has no marks.
  claim every group: Int {
    every block: Int {
      if @store.marks.has_in(group, block) { block < @store.block_count }
    }
  }
  // Each field is where the plan put it, in an aligned run that shares no byte with another.
  claim @plan.is_laid_out_in(@store.layout)
  // If this were claimed of every value, a caller that writes through `edit_bytes` might have to
  // prove it. proved.stet covers that call.
  claim every pub method except [edit_bytes] {
    if (old self).tracks_untidy() { @tracks_untidy() }
  }

// The input ends partway through a record.
pub data PartialRecord { extra_bytes: Size }

PartialRecord is Shown {
  fn text(self) -> Text {
    "the last record is cut off after {@extra_bytes.with_noun("byte", "bytes")}"
  }
}

// The array to write back to, or to undo from, isn't as many bytes as the records are now.
pub data SizeMismatch { expected: Size, found: Size }

SizeMismatch is Shown {
  fn text(self) -> Text { "the records should be {@expected} bytes, but are {@found}" }
}

pub fn Lanes.new(take plan: Plan, records: [u8]) -> Lanes fails PartialRecord {
  claim if succeeds {
    result.record_count * result.plan.record_size == records.size and result.is_unmarked()
  }

  claim if succeeds { result.tracks_untidy() }

  var lanes = Lanes { store: Store.empty(plan.groups.size), plan }
  lanes.load(records)
  lanes
}

// Replaces all the records, and reuses the memory. Changes that weren't written back are dropped.
pub fn Lanes.load(edit self, records: [u8]) fails PartialRecord {
  claim fails == (records.size % @plan.record_size != 0)
  claim if succeeds {
    @record_count * @plan.record_size == records.size and @is_unmarked()
  } else {
    identical(self, old self)
  }

  extra_bytes = records.size % @plan.record_size
  if extra_bytes != 0 { fail PartialRecord { extra_bytes } }

  @received.clear()
  @record_count = records.size / @plan.record_size
  block_count = @record_count.ceil_div(lane_count)
  @store = replace(edit @store, Store.empty(0)).reset(@plan, block_count)
  loading.pack(@plan, @store.layout, records, edit @store.bytes[..])
  @store.tidy_all(@record_count)
}

// Returns all the records as they are now.
pub fn Lanes.to_records(self) -> List<u8> {
  // Spare lanes add no records.
  claim result.size == @record_count * @plan.record_size

  loading.unpack(@plan, @store.layout, @store.bytes, @record_count * @plan.record_size)
}

// Brings the array that was loaded up to date, and returns how many blocks had changed. In each of
// those, it only alters the bytes of the groups that changed. If records were added or removed,
// first extend or cut the array at its end, to their size.
pub simd fn Lanes.write_back(edit self, edit records: [u8]) -> ignorable Size fails SizeMismatch {
  claim fails == (records.size != @record_count * @plan.record_size)
  claim if fails { records == old records and identical(self, old self) }
  claim if succeeds { result == (old self).changed_count() and @is_unmarked() }

  // The records of a block that hasn't changed are left as they were.
  claim every at in 0..records.size {
    if not (old self).has_changed(@block_at(at)) { records[at] == (old records)[at] }
  }

  expected = @record_count * @plan.record_size
  if records.size != expected { fail SizeMismatch { expected, found: records.size } }

  @received.clear()
  changes.write_back(@plan, edit @store, edit records)
}

// Returns the blocks that `write_back` would write, in order.
pub fn Lanes.changed_blocks(self) -> List<Size> {
  claim every block: Size { result.has(block) == @has_changed(block) }
  claim every i in 1..result.size { result[i - 1] < result[i] }
  claim result.size == @changed_count()

  @store.marks.list()
}

spec fn Lanes.has_changed(self, block: Int) -> Bool { @store.marks.has(block) }

// Says that no block has changed, or received a record.
spec fn Lanes.is_unmarked(self) -> Bool {
  @received.is_empty() and every block: Int { not @has_changed(block) }
}

// Says that only untidy groups have values in their spare lanes (spare_lanes.stet). New lanes are
// like that, and every call keeps them so.
pub spec fn Lanes.tracks_untidy(self) -> Bool { @store.tracks_untidy(@record_count) }

spec fn Lanes.changed_count(self) -> Int { @store.marks.count() }

// Says that there's just one more mark than before: for the column's group, in the block.
pub spec fn Lanes.adds_mark(self, before: Lanes, column: RawColumn, block: Int) -> Bool {
  column.field < @plan.places.size and identical(@received, before.received) and every g: Int {
    every b: Int {
      @store.marks.has_in(g, b)
        == (g == @plan.places[column.field].group and b == block or before.store.marks.has_in(g, b))
    }
  }
}

// The bytes of one field of a block.
pub spec fn Lanes.run(self, field: Int, block: Int) -> [u8] {
  slot = @store.layout.slots.get(field) else return []
  start = slot.start(block)
  end = start + lane_count * slot.size
  if 0 <= start and end <= @store.bytes.size { @store.bytes[start..end] } else { [] }
}

// Says that every other field, and every other block, has the values that it had before.
pub spec fn Lanes.keeps_other_runs(self, before: Lanes, column: RawColumn, block: Int) -> Bool {
  every field in 0..@plan.places.size {
    every b in 0..@store.layout.block_count {
      field == column.field and b == block or @run(field, b) == before.run(field, b)
    }
  }
}

// The block that a byte of the array belongs to.
spec fn Lanes.block_at(self, at: Int) -> Int { at / (lane_count * @plan.record_size) }

pub inline fn Lanes.block_count(self) -> Size { @store.block_count }

// Returns how many of a block's lanes are records. The rest are spare, and are zero after a load,
// a call that adds or removes a record, or an undo of their block.
pub fn Lanes.records_in(self, block: Int) -> Size {
  require 0 <= block < @block_count()

  min(lane_count, @record_count - block * lane_count)
}

// Returns where a block's records start in the array, or for `block_count()`, where the array ends.
pub fn Lanes.offset_of(self, block: Int) -> Size {
  require 0 <= block <= @block_count()

  min(block * lane_count, @record_count) * @plan.record_size
}

// Returns one field of a block, with an item for each lane.
pub inline fn Lanes.get<T: Scalar>(self, column: Column<T>, block: Int) -> [T; lane_count] {
  require 0 <= block < @block_count()
  claim every lane in 0..lane_count {
    identical(result[lane], T.load(@run(column.raw.field, block), lane * T.width))
  }

  run = @bytes(column.raw, block)
  if run.size != lane_count * T.width { panic(wrong_column) }

  for at in 0..lane_count * T.width by line_size { run.prefetch(prefetch_distance + at) }

  var row = [T.zero; lane_count]
  for lane in 0..lane_count { row[lane] = T.load(run, lane * T.width) }
  row
}

// Replaces one field of a block, and marks the block as changed.
pub inline fn Lanes.set<T: Scalar>(edit self, column: Column<T>, block: Int, row: [T; lane_count]) {
  require 0 <= block < @block_count()
  claim @record_count == old @record_count
  claim every other: Int {
    @has_changed(other) == (other == block or (old self).has_changed(other))
  }

  claim @adds_mark(old self, column.raw, block)
  claim @keeps_other_runs(old self, column.raw, block)
  claim every lane in 0..lane_count {
    identical(T.load(@run(column.raw.field, block), lane * T.width), row[lane])
  }

  claim keeps_unchanged(@run(column.raw.field, block), (old self).run(column.raw.field, block), row)

  edit run = @edit_bytes(column.raw, block)
  if run.size != lane_count * T.width { panic(wrong_column) }

  store_row(row, edit run)
  proof editing_keeps_other_runs(self, old self, column.raw, block)
}

inline fn store_row<T: Scalar>(row: [T; lane_count], edit run: [u8]) {
  require run.size == lane_count * T.width
  claim every lane in 0..lane_count { identical(T.load(run, lane * T.width), row[lane]) }
  claim keeps_unchanged(run, old run, row)

  for lane in 0..lane_count { row[lane].store(edit run, lane * T.width) }
}

// Says that each lane whose value was already the row's has the bytes that it had.
spec fn keeps_unchanged<T: Scalar>(run: [u8], before: [u8], row: [T; lane_count]) -> Bool {
  run.size == before.size == lane_count * T.width and every at in 0..run.size {
    lane = at / T.width
    if identical(T.load(before, lane * T.width), row[lane]) { run[at] == before[at] }
  }
}

// Lends one field of a block, which has each lane's bytes in turn.
pub inline fn Lanes.bytes(self, column: RawColumn, block: Int) -> [u8] {
  require 0 <= block < @block_count()
  claim result == @run(column.field, block)
  claim result.size == lane_count * @plan.places[column.field].run.size

  if not @plan.has_column(column) { panic(wrong_column) }
  @store.run(column.field, block)
}

// Like `bytes`, but lets you change them, and marks the block as changed.
pub inline fn Lanes.edit_bytes(edit self, column: RawColumn, block: Int) -> edit [u8] {
  require 0 <= block < @block_count()

  if not @plan.has_column(column) { panic(wrong_column) }
  @store.mark(column.field, block)
  @store.run(column.field, block)
}
