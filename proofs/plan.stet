// The terms and lemmas for the proofs of a plan's layouts.

part of plan

// No two runs have the same number.
spec fn are_numbered(groups: [Group]) -> Bool {
  every g, a in groups {
    every h, b in groups {
      every i, first in a.runs {
        every j, second in b.runs { first.number != second.number or g == h and i == j }
      }
    }
  }
}

spec fn are_below(groups: [Group], limit: Int) -> Bool {
  every group in groups {
    every run in group.runs { run.number < limit }
  }
}

// Each field's place has the run with that field's number.
spec fn are_placed(places: [Place], groups: [Group]) -> Bool {
  every i, place in places {
    place.run.number == i and place.group < groups.size and groups[place.group].runs.has(place.run)
  }
}

proof fn adding_keeps_numbers(
  before: [Group],
  groups: [Group],
  group: Int,
  run: Run,
  places: [Place],
) {
  require groups.size == before.size, 0 <= group < groups.size
  require every g in 0..groups.size { g == group or identical(groups[g].runs, before[g].runs) }
  require identical(groups[group].runs, before[group].runs + [run])
  require are_numbered(before), are_below(before, run.number), are_placed(places, before)
  claim are_numbered(groups), are_below(groups, run.number + 1), are_placed(places, groups)
}

spec fn is_in_field(fields: [Field], at: Int) -> Bool {
  any field in fields { field.covers(at) }
}

spec fn is_in_gap(gaps: [(Size, Size)], at: Int) -> Bool {
  any gap in gaps { gap.0 <= at < gap.0 + gap.1 }
}

proof fn adding_stores_more(
  before: [Group],
  groups: [Group],
  group: Int,
  run: Run,
  record_size: Int,
) {
  require groups.size == before.size, 0 <= group < groups.size
  require every g in 0..groups.size { g == group or identical(groups[g].runs, before[g].runs) }
  require identical(groups[group].runs, before[group].runs + [run])
  claim every at in 0..record_size {
    if is_stored(before, at) or run.offset <= at < run.offset + run.size { is_stored(groups, at) }
  }
}

// The first `count` of a group's runs have their slots, for a group that's at `start`.
spec fn has_slots(slots: [Slot], groups: [Group], group: Int, start: Int, count: Int) -> Bool {
  0 <= group < groups.size and every i, run in groups[group].runs {
    if i < count {
      run.number < slots.size
        and slots[run.number].size == run.size
        and slots[run.number].at == start + run.at
        and slots[run.number].stride == groups[group].block_size
        and slots[run.number].group == group
    }
  }
}

// The groups from `first` on start on cache lines, one after another, within `size` bytes.
spec fn are_in_turn(
  groups: [Group],
  starts: [Int],
  first: Int,
  block_count: Int,
  size: Int,
) -> Bool {
  0 <= first and every g in first..starts.size {
    g < groups.size
      and starts[g] >= 0
      and starts[g] % line_size == 0
      and starts[g] + block_count * groups[g].block_size <= size
      and every h in g + 1..starts.size {
        starts[g] + block_count * groups[g].block_size <= starts[h]
      }
  }
}

spec fn is_empty(slot: Slot) -> Bool { slot.size == 0 and slot.at == 0 and slot.stride == 0 }

spec fn are_runs_or_empty(slots: [Slot], groups: [Group]) -> Bool {
  every i, slot in slots {
    is_empty(slot) or any group in groups {
      any run in group.runs { run.number == i }
    }
  }
}

proof fn runs_have_slots(
  places: [Place],
  groups: [Group],
  slots: [Slot],
  starts: [Int],
  block_count: Int,
  size: Int,
) {
  require are_placed(places, groups), starts.size == groups.size
  require are_in_turn(groups, starts, 0, block_count, size), are_runs_or_empty(slots, groups)
  require every g, group in groups { has_slots(slots, groups, g, starts[g], group.runs.size) }
  claim places.size <= slots.size and have_slots(groups, slots)
  claim every i, place in places { is_slot_for(slots[i], place.run, place.group, groups) }
  claim every slot in slots { lane_count * slot.size <= slot.stride }
  claim every i, a in slots {
    every j, b in slots { i == j or are_apart(a, b, block_count) }
  }

  // An empty slot is apart from any other, and the rest are runs of some group.
  prove every i, a in slots {
    every j, b in slots {
      if i != j and not is_empty(a) and not is_empty(b) { are_apart(a, b, block_count) }
    }
  }
}

proof fn slots_are_in_own_blocks(
  groups: [Group],
  slots: [Slot],
  starts: [Int],
  block_count: Int,
  size: Int,
) {
  require starts.size == groups.size
  require are_in_turn(groups, starts, 0, block_count, size), are_runs_or_empty(slots, groups)
  require every g, group in groups { has_slots(slots, groups, g, starts[g], group.runs.size) }
  claim are_in_own_blocks(groups, slots, block_count)

  prove every slot in slots {
    every g, group in groups {
      if slot.size > 0 and not group.runs.is_empty() {
        slot.keeps_out(g, slots[group.runs[0].number], block_count)
      }
    }
  }
}
