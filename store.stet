// The memory that holds every group's blocks, and the marks on those that have changed.
//
// A caller's loop comes here for each field of each block. The `where` clauses are checked once for
// each load, and let the compiler drop the guards from those calls.

import ./convert/runs { lane_count }
import ./plan { Plan }

// The number of blocks whose marks are in one word.
pub const word_blocks = 64

// A field's first run is `at` bytes into the memory, and each of the others is `stride` further on.
// Its group's marks start at the word `first_word`.
pub data Slot { size: Size, at: Size, stride: Size, first_word: Size }

pub type Store {
  pub readonly block_count: Size = 0,
  // The number of words of marks that each group has.
  pub readonly word_count: Size = 0,
  slots: List<Slot> = [],
  pub bytes: List<u8> = [],
  pub marks: List<u64> = [],
}
  where block_count <= word_blocks * word_count and every slot in slots {
    slot.at + (block_count - 1) * slot.stride + lane_count * slot.size <= bytes.size
      and slot.first_word + word_count <= marks.size
  }

pub fn Store.empty() -> Store { Store {} }

// Returns a store with no marks, in the same memory. Its bytes are left for the caller to fill.
pub fn Store.resized(take self, plan: Plan, block_count: Size) -> Store {
  word_count = block_count.ceil_div(word_blocks)
  Store { slots, bytes, marks, .. } = take self

  // allow(slow-guard): it looks at each field once, as laying them out does.
  Store {
    block_count,
    word_count,
    slots: lay_out(slots, plan, block_count, word_count),
    bytes: with_room(bytes, block_count * lane_count * plan.record_size),
    marks: cleared(marks, plan.groups.size * word_count),
  }
}

fn lay_out(take slots: List<Slot>, plan: Plan, block_count: Size, word_count: Size) -> List<Slot> {
  slots.clear()
  if block_count == 0 { return slots }

  slots.reserve_exact(plan.places.size)
  for place in plan.places {
    group = plan.groups[place.group]
    slots.push(Slot {
      size: place.run.size,
      at: block_count * group.start + place.run.at,
      stride: group.block_size,
      first_word: place.group * word_count,
    })
  }

  slots
}

// The runtime starts a list of this capacity on a cache line, but may not start a smaller one
// there.
const aligned_capacity = 4096

// A large list of zeros is fresh from the system, so making one doesn't take a pass over it.
fn with_room(take bytes: List<u8>, size: Size) -> List<u8> {
  if bytes.size >= size { return bytes }

  bytes = []
  List.filled(max(size, aligned_capacity), 0)
}

fn cleared(take marks: List<u64>, size: Size) -> List<u64> {
  marks.clear()
  marks.grow_to(size, 0)
  marks
}

pub inline fn Store.run(self, field: Size, block: Int) -> edit [u8] {
  require 0 <= block < @block_count

  slot = @slots[field]
  at = slot.at + block * slot.stride
  @bytes[at..at + lane_count * slot.size]
}

pub inline fn Store.mark(edit self, field: Size, block: Int) {
  require 0 <= block < @block_count

  word = @slots[field].first_word + (block >> 6)
  bit = u64(1) << (block & 63)

  // A loop often sets several fields of a group. Each would wait for the last one's store.
  if @marks[word] & bit == 0 { @marks[word] |= bit }
}

// Returns the marks of 64 blocks, for one group.
pub fn Store.marks_of(self, group: Size, word: Size) -> u64 { @marks[group * @word_count + word] }
