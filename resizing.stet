// Adds and removes records in place.

part of blocks

// Adds records after the last one, and marks every group of the blocks that receive them.
pub fn Lanes.append(edit self, records: [u8]) fails PartialRecord {
  extra_bytes = records.size % @plan.record_size
  if extra_bytes != 0 { fail PartialRecord { extra_bytes } }
  if records.is_empty() { return }

  first = @record_count
  first_new_block = @block_count()
  @resize(first + records.size / @plan.record_size)

  // A converter only fills whole blocks, so it can't do the spare lanes of the last one.
  head = records.first_items((first_new_block * lane_count - first) * @plan.record_size)
  @store.put_records(@plan, first, head)
  loading.pack_from(
    @plan.whole_converters(),
    @store.layout,
    first_new_block,
    records[head.size..],
    edit @store.bytes[..],
  )

  @store.marks.add_blocks(first / lane_count, @block_count())
}

// Drops records from the end, or makes room for the caller to add some. The spare lanes become
// zero.
fn Lanes.resize(edit self, record_count: Size) {
  @record_count = record_count
  block_count = record_count.ceil_div(lane_count)
  if block_count != @store.block_count {
    @store = replace(edit @store, Store.empty(0)).resized(@plan, block_count)
  }

  @store.clear_spare_lanes(record_count)
}
