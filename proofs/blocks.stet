// The lemma for the proofs of editing a run.

part of blocks

// Runs don't overlap, so an edit that stays inside one leaves the others alone.
pub proof fn editing_keeps_other_runs(lanes: Lanes, before: Lanes, column: RawColumn, block: Int) {
  spec layout = lanes.store.layout

  require 0 <= block < layout.block_count, column.field < lanes.plan.places.size
  require identical(layout, before.store.layout), lanes.store.bytes.size == before.store.bytes.size
  require every at, byte in lanes.store.bytes {
    0 <= at - layout.slots[column.field].start(block) < lane_count * layout.slots[column.field].size
      or byte == before.store.bytes[at]
  }

  claim lanes.keeps_other_runs(before, column, block)

  prove every field in 0..lanes.plan.places.size {
    every b in 0..layout.block_count {
      if field != column.field or b != block { lanes.run(field, b) == before.run(field, b) }
    }
  }
}
