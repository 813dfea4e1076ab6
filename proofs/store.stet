// The lemmas for the proofs of moving, clearing and restoring lanes.

part of store

// An edit that stays inside one block of a group leaves every other lane alone.
proof fn keeps_other_blocks(plan: Plan, layout: Layout, a: [u8], b: [u8], group: Int, block: Int) {
  require plan.is_laid_out_in(layout), 0 <= block < layout.block_count, a.size == b.size
  require 0 <= group < plan.groups.size, not plan.groups[group].runs.is_empty()
  require every at, byte in a {
    0
        <= at
          - layout.slots[plan.groups[group].runs[0].number].at
          - block * plan.groups[group].block_size
        < plan.groups[group].block_size
      or byte == b[at]
  }

  claim every slot in layout.slots {
    every n in 0..lane_count * layout.block_count {
      slot.group == group and n / lane_count == block or slot.lane(a, n) == slot.lane(b, n)
    }
  }

  spec first = layout.slots[plan.groups[group].runs[0].number]
  prove every slot in layout.slots {
    every n in 0..lane_count * layout.block_count {
      if slot.group != group or n / lane_count != block { slot.lane(a, n) == slot.lane(b, n) }
    }
  } by {
    lane_is_outside(slot, n, group, first, block, layout.block_count)
  }
}

proof fn lane_is_outside(
  slot: Slot,
  n: Int,
  group: Int,
  first: Slot,
  block: Int,
  block_count: Int,
) {
  require 0 <= n < lane_count * block_count, 0 <= block < block_count
  require slot.group != group or n / lane_count != block
  require slot.size == 0 or slot.keeps_out(group, first, block_count)
  claim slot.size == 0
    or slot.place(n) + slot.size <= first.start(block)
    or first.start(block) + first.stride <= slot.place(n)
}

// Says that a converter has filled a block.
spec fn was_packed(converter: Converter, block: Int) -> Bool {
  any Converter.pack_one(used, _, number, _, _, _) returned _ {
    identical(used, converter) and number == block
  }
}

// An edit that stays inside some lanes of one run leaves every other lane alone.
pub proof fn keeps_other_lanes(layout: Layout, a: [u8], b: [u8], i: Int, first: Int, count: Int) {
  spec edited = layout.slots[i]

  require 0 <= i < layout.slots.size, 0 <= first < lane_count * layout.block_count
  require 0 <= count <= lane_count - first % lane_count, a.size == b.size
  require every at, byte in a {
    0 <= at - edited.place(first) < count * edited.size or byte == b[at]
  }

  claim if layout.has_separate_runs() {
    every j, slot in layout.slots {
      every n in 0..lane_count * layout.block_count {
        j == i and first <= n < first + count or slot.lane(a, n) == slot.lane(b, n)
      }
    }
  }

  if layout.has_separate_runs() {
    prove every j, slot in layout.slots {
      every n in 0..lane_count * layout.block_count {
        if j != i or not (first <= n < first + count) { slot.lane(a, n) == slot.lane(b, n) }
      }
    } by {
      if j == i { own_lane_is_outside(slot, n, first, count) }
    }
  }
}

proof fn own_lane_is_outside(slot: Slot, n: Int, first: Int, count: Int) {
  require 0 <= n, 0 <= first, 0 <= count <= lane_count - first % lane_count
  require lane_count * slot.size <= slot.stride, not (first <= n < first + count)
  claim slot.place(n) + slot.size <= slot.place(first)
    or slot.place(first) + count * slot.size <= slot.place(n)
}

proof fn lanes_follow(slot: Slot, first: Int, n: Int) {
  require 0 <= first <= n, n - first < lane_count - first % lane_count
  claim slot.place(n) == slot.place(first) + (n - first) * slot.size
}

proof fn copies_lanes(slot: Slot, a: [u8], b: [u8], from: Int, to: Int, count: Int) {
  require 0 <= from, 0 <= to, 0 <= count
  require from % lane_count + count <= lane_count, to % lane_count + count <= lane_count
  require 0 <= slot.place(from) <= b.size - count * slot.size,
    0 <= slot.place(to) <= a.size - count * slot.size
  require every at in slot.place(to)..slot.place(to) + count * slot.size {
    a[at] == b[at + slot.place(from) - slot.place(to)]
  }

  claim every n in to..to + count { slot.lane(a, n) == slot.lane(b, n + from - to) }

  prove every n in to..to + count { slot.lane(a, n) == slot.lane(b, n + from - to) } by {
    lanes_follow(slot, to, n)
  }
}
