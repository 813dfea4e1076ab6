// The terms for the proofs of undoing.

part of blocks

// Says that a block is among the numbers, and has changed.
spec fn Lanes.would_undo(self, blocks: [Int], block: Int) -> Bool {
  blocks.has(block) and @has_changed(block)
}

// How many of the blocks before `end` that's true of.
spec fn Lanes.undo_count(self, blocks: [Int], end: Int) -> Int {
  if end <= 0 {
    0
  } else {
    @undo_count(blocks, end - 1) + Int(@would_undo(blocks, end - 1))
  }
}

// Says that the listed blocks have no marks, and that every other has just those that it had.
spec fn Lanes.unmarks(self, before: Lanes, blocks: [Int]) -> Bool {
  every g: Int {
    every b: Int {
      @store.marks.has_in(g, b) == (not blocks.has(b) and before.store.marks.has_in(g, b))
    }
  }
}

// One more number adds to the count if its block has changed, and wasn't listed already.
proof fn counts_next(lanes: Lanes, blocks: [Int], i: Int, end: Int) {
  require 0 <= i < blocks.size
  claim lanes.undo_count(blocks[..i + 1], end)
    == lanes.undo_count(blocks[..i], end) + Int(
      0 <= blocks[i] < end and lanes.has_changed(blocks[i]) and not blocks[..i].has(blocks[i])
    )
  decreases end

  if end > 0 { counts_next(lanes, blocks, i, end - 1) }
}
