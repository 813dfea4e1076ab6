// Takes back the edits in chosen blocks, from the caller's array.

part of blocks

// A number that was given for undoing isn't a block's.
pub data NoSuchBlock { number: Int }

NoSuchBlock is Shown {
  fn text(self) -> Text { "there's no block number {@number}" }
}

// A record has been added or moved to this block since the last load or write-back. In its place
// the array has filler, or a record that was removed or moved, which undoing would bring in.
pub data ReceivedRecord { block: Int }

ReceivedRecord is Shown {
  fn text(self) -> Text {
    "block {@block} can't be undone, since it has received a record that isn't written back"
  }
}

// Takes back the edits that these blocks have had since the last load or write-back, and returns
// how many of them had changed. `records` is the array that was loaded or last written back to.
// Only the bytes that writing the blocks back would overwrite are taken from it.
pub fn Lanes.undo(edit self, records: [u8], blocks: [Int]) -> ignorable Size
    fails SizeMismatch | NoSuchBlock | ReceivedRecord {
  spec size = old @record_count * (old @plan).record_size
  spec end = old @store.block_count

  claim if records.size != size {
    fails SizeMismatch { expected, found } and expected == size and found == records.size
  } else if any number in blocks { not (0 <= number < end) } {
    fails NoSuchBlock { number } and is_first_outside(number, blocks, end)
  } else if any block in blocks { (old self).received.holds(block) } {
    fails ReceivedRecord { block } and blocks.has(block) and @received.holds(block)
  } else {
    succeeds
  }

  claim if fails or result == 0 { identical(self, old self) }
  claim @record_count == old @record_count and identical(@plan, old @plan)
  claim identical(@store.layout, old @store.layout) and identical(@received, old @received)
  claim if succeeds {
    result == (old self).undo_count(blocks, end) and @unmarks(old self, blocks)
  }

  claim if succeeds and (old self).tracks_untidy() and (old self).would_undo(blocks, end - 1) {
    @has_zero_spare_lanes()
  }

  expected = @record_count * @plan.record_size
  if records.size != expected { fail SizeMismatch { expected, found: records.size } }

  for number in blocks {
    if not (0 <= number < @block_count()) { fail NoSuchBlock { number } }
  }

  for block in blocks {
    if @received.has(block) { fail ReceivedRecord { block } }
  }

  // A repeat finds its block unchanged by then.
  var count: Size = 0, undid_last = false
  for i, block in blocks {
    invariant count == (old self).undo_count(blocks[..i], end) and @unmarks(old self, blocks[..i])
    invariant if (old self).tracks_untidy() { @tracks_untidy() }
    invariant undid_last == (old self).would_undo(blocks[..i], end - 1)

    proof counts_next(old self, blocks, i, end)
    if not @store.restore(@plan, block, records[@offset_of(block)..]) { continue }
    count += 1
    if block == @block_count() - 1 { undid_last = true }
  }

  // The groups that were undone are now noted as untidy, as are any that were written back earlier.
  if undid_last { @store.tidy_noted(@plan, @record_count) }
  count
}
