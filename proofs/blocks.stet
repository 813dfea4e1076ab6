// The lemmas for the proofs of editing a run.

part of blocks

// Runs don't overlap, so an edit that stays inside one leaves the others alone.
pub proof fn editing_keeps_other_runs(lanes: Lanes, before: Lanes, column: RawColumn, block: Int) {
  spec layout = lanes.store.layout

  require 0 <= block < layout.block_count, column.field < lanes.plan.places.size
  require identical(layout, before.store.layout), lanes.store.bytes.size == before.store.bytes.size
  require every at, byte in lanes.store.bytes {
    0 <= at - layout.slots[column.field].start(block) < lane_count * layout.slots[column.field].size
      or byte == before.store.bytes[at]
  }

  require lanes.record_count == before.record_count,
    identical(lanes.store.noted_untidy, before.store.noted_untidy)
  require lanes.adds_mark(before, column, block)

  claim lanes.keeps_other_runs(before, column, block)
  claim if before.tracks_untidy() { lanes.tracks_untidy() } by {
    keeps_other_lanes(
      layout,
      lanes.store.bytes,
      before.store.bytes,
      column.field,
      lane_count * block,
      lane_count,
    )
  }

  prove every field in 0..lanes.plan.places.size {
    every b in 0..layout.block_count {
      if field != column.field or b != block { lanes.run(field, b) == before.run(field, b) }
    }
  } by {
    runs_are_apart(layout, field, b, column.field, block)
  }
}

proof fn runs_are_apart(layout: Layout, i: Int, i_block: Int, j: Int, j_block: Int) {
  require layout.has_separate_runs(), 0 <= i < layout.slots.size, 0 <= j < layout.slots.size
  require 0 <= i_block < layout.block_count,
    0 <= j_block < layout.block_count,
    i != j or i_block != j_block
  claim layout.slots[i].start(i_block) + lane_count * layout.slots[i].size
      <= layout.slots[j].start(j_block)
    or layout.slots[j].start(j_block) + lane_count * layout.slots[j].size
      <= layout.slots[i].start(i_block)
}
