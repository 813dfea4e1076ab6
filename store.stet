// The memory that holds every group's blocks, and the marks on those that have changed.
//
// A caller's loop comes here for each field of each block. The `where` clauses are checked once for
// each load, and let the compiler drop the guards from those calls.

import ./convert/runs { Layout, Slot, lane_count, word_blocks }
import ./marks { Marks }
import ./plan { Plan }

pub type Store {
  // The blocks that are in use. The layout may have room for more, whose bytes mean nothing.
  pub readonly block_count: Size = 0,
  pub readonly layout: Layout = Layout { block_count: 0, size: 0, slots: [] },
  pub bytes: List<u8> = [],
  pub marks: Marks,
}
  where layout.size <= bytes.size
    and block_count <= layout.block_count
    and block_count <= word_blocks * marks.word_count
    and every slot in layout.slots { slot.group < marks.group_count }

pub fn Store.empty(group_count: Size) -> Store { Store { marks: Marks.empty(group_count) } }

// Returns a store with no marks, in the same memory. Its bytes are left for the caller to fill.
pub fn Store.reset(take self, plan: Plan, block_count: Size) -> Store {
  claim if plan.is_laid_out_in(@layout) { plan.is_laid_out_in(result.layout) }

  Store { layout, bytes, marks, .. } = take self
  fitting = if layout.block_count == block_count { layout } else { plan.layout(block_count) }

  // allow(slow-guard): it looks at each run once, as laying them out does.
  Store {
    block_count,
    bytes: with_room(bytes, fitting.size),
    marks: marks.reset(plan.groups.size, block_count),
    layout: fitting,
  }
}

// The runtime starts a list of this capacity on a cache line, but may not start a smaller one
// there.
const aligned_capacity = 4096

// A large list of zeros is fresh from the system, so making one doesn't take a pass over it.
fn with_room(take bytes: List<u8>, size: Size) -> List<u8> {
  if bytes.size >= size { return bytes }

  bytes = []
  List.filled(max(size, aligned_capacity), 0)
}

pub inline fn Store.run(self, field: Size, block: Int) -> edit [u8] {
  require 0 <= block < @block_count

  slot = @layout.slots[field]
  at = slot.at + block * slot.stride
  @bytes[at..at + lane_count * slot.size]
}

pub inline fn Store.mark(edit self, field: Size, block: Int) {
  require 0 <= block < @block_count

  @marks.add(@layout.slots[field].group, block)
}
