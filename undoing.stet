// Takes back the edits in chosen blocks, from the caller's array.

part of blocks

// A number that was given for undoing isn't a block's.
pub data NoSuchBlock { number: Int }

NoSuchBlock is Shown {
  fn text(self) -> Text { "there's no block number {@number}" }
}

// A record has been added or moved to this block since the last load or write-back. In its place
// the array has filler, or a record that was removed or moved, which undoing would bring in.
pub data ReceivedRecord { block: Int }

ReceivedRecord is Shown {
  fn text(self) -> Text {
    "block {@block} can't be undone, since it has received a record that isn't written back"
  }
}

// Takes back the edits that these blocks have had since the last load or write-back, and returns
// how many of them had changed. `records` is the array that was loaded or last written back to.
// Only the bytes that writing the blocks back would overwrite are taken from it.
pub fn Lanes.undo(edit self, records: [u8], blocks: [Int]) -> ignorable Size
    fails SizeMismatch | NoSuchBlock | ReceivedRecord {
  expected = @record_count * @plan.record_size
  if records.size != expected { fail SizeMismatch { expected, found: records.size } }

  for number in blocks {
    if not (0 <= number < @block_count()) { fail NoSuchBlock { number } }
  }

  for block in blocks {
    if @received.has(block) { fail ReceivedRecord { block } }
  }

  // A repeat finds its block unchanged by then.
  var count: Size = 0
  for block in blocks {
    if not @store.restore(@plan, block, records[@offset_of(block)..]) { continue }
    count += 1

    // An earlier write-back may have left values in the spare lanes of the other groups.
    if block == @block_count() - 1 { @store.clear_spare_lanes(@record_count) }
  }

  count
}
