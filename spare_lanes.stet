// Keeps track of which groups may have values in the last block's spare lanes.
//
// Undoing the last block has to leave all its spare lanes zero, but can't take time for every
// group. So the store knows which groups are *untidy*, which means that they may have values there.
// - An edit makes its group untidy, simply by marking it in the last block.
// - Clearing that mark doesn't zero the lanes. So `unmark` and `note_untidy` put the group in
//   `noted_untidy`, where it stays until it's tidied.
// - Undoing the last block ends with `tidy_noted`. Loading, adding and removing use `tidy_all`.
//
// Throughout, `first` is the number of records, and so the number of the first spare lane.

part of store

pub spec fn Store.is_untidy(self, group: Int) -> Bool {
  @noted_untidy.holds(group) or @marks.has_in(group, @block_count - 1)
}

// Says that every group with values in its spare lanes is untidy. This is the rule that all the
// calls on lanes keep.
pub spec fn Store.tracks_untidy(self, first: Int) -> Bool {
  every slot in @layout.slots {
    @is_untidy(slot.group) or has_zero_spares(slot, @bytes, first)
  }
}

// Says that the groups that were untidy still are.
pub spec fn Store.keeps_untidy(self, before: Store) -> Bool {
  every group: Int {
    if before.is_untidy(group) { @is_untidy(group) }
  }
}

// Says that the other groups have the bytes that they had in the last block.
pub spec fn Store.keeps_tidy_runs(self, before: Store) -> Bool {
  every slot in @layout.slots {
    every n in lane_count * (@block_count - 1)..lane_count * @block_count {
      before.is_untidy(slot.group) or slot.lane(@bytes, n) == slot.lane(before.bytes, n)
    }
  }
}

// Says that a slot's lanes are zero from `first` to the end of that block.
pub spec fn has_zero_spares(slot: Slot, bytes: [u8], first: Int) -> Bool {
  every n in first..(first + lane_count - 1) / lane_count * lane_count {
    is_zero(slot.lane(bytes, n))
  }
}

spec fn is_zero(bytes: [u8]) -> Bool {
  every byte in bytes { byte == 0 }
}

// Clears one mark.
pub inline fn Store.unmark(edit self, group: Size, block: Size) {
  @marks.remove(group, block)
  if block == @block_count - 1 { @noted_untidy.add(group) }
}

// Notes the groups that have a mark in the last block, before the marks are all cleared.
pub inline fn Store.note_untidy(edit self) {
  claim every group: Int { @noted_untidy.holds(group) == (old self).is_untidy(group) }

  if @block_count == 0 { return }

  var group = @marks.next_group(@block_count - 1, 0)
  while group < @marks.group_count {
    invariant group == @marks.group_count or @marks.has_in(group, @block_count - 1)
    invariant every g: Int {
      @noted_untidy.holds(g)
        == ((old self).noted_untidy.holds(g) or g < group and @marks.has_in(g, @block_count - 1))
    }

    @noted_untidy.add(group)
    group = @marks.next_group(@block_count - 1, group + 1)
  }
}

// Zeroes the spare lanes of every group.
pub fn Store.tidy_all(edit self, first: Size) {
  require first <= lane_count * @block_count
  claim if @layout.has_separate_runs() {
    every n in 0..first { @has_record(n, old self, n) }
  }

  claim if @layout.has_separate_runs() {
    every slot in @layout.slots { has_zero_spares(slot, @bytes, first) }
  }

  @noted_untidy.clear()
  if first % lane_count == 0 { return }

  for number in 0..@layout.slots.size { tidy_run(@layout, number, first, edit @bytes[..]) }
}

// Zeroes the spare lanes of the groups in `noted_untidy`.
pub fn Store.tidy_noted(edit self, plan: Plan, first: Size) {
  require first <= lane_count * @block_count
  proved require plan.is_laid_out_in(@layout)
  claim every slot in @layout.slots {
    if (old self).noted_untidy.holds(slot.group) or has_zero_spares(slot, old @bytes, first) {
      has_zero_spares(slot, @bytes, first)
    }
  }

  if first % lane_count == 0 { return }

  var group = @noted_untidy.next(0)
  while group < @noted_untidy.limit {
    invariant @noted_untidy.limit == (old self).noted_untidy.limit
      and every g in group..@noted_untidy.limit {
        @noted_untidy.holds(g) == (old self).noted_untidy.holds(g)
      }

    invariant every slot in @layout.slots {
      if slot.group < group and (old self).noted_untidy.holds(slot.group)
          or has_zero_spares(slot, old @bytes, first) {
        has_zero_spares(slot, @bytes, first)
      }
    }

    spec before = @bytes
    for done, run in plan.groups[group].runs {
      invariant every i in 0..done {
        has_zero_spares(@layout.slots[plan.groups[group].runs[i].number], @bytes, first)
      }

      invariant every slot in @layout.slots {
        if has_zero_spares(slot, before, first) { has_zero_spares(slot, @bytes, first) }
      }

      tidy_run(@layout, run.number, first, edit @bytes[..])
    }

    @noted_untidy.remove(group)
    group = @noted_untidy.next(group + 1)
  }
}

// Zeroes one run's spare lanes, and leaves every other lane alone.
inline fn tidy_run(layout: Layout, number: Size, first: Size, edit bytes: [u8]) {
  proved require first % lane_count != 0 and first < lane_count * layout.block_count
  claim if layout.has_separate_runs() {
    every i, slot in layout.slots {
      if i == number or has_zero_spares(slot, old bytes, first) {
        has_zero_spares(slot, bytes, first)
      }
    }
  }

  claim if layout.has_separate_runs() {
    every slot in layout.slots {
      every n in 0..first { slot.lane(bytes, n) == slot.lane(old bytes, n) }
    }
  }

  slot = layout.slots[number]
  count = lane_count - first % lane_count
  bytes[slot.lane_start(first)..][..count * slot.size].fill(0)
  proof keeps_other_lanes(layout, bytes, old bytes, number, first, count)
}
