// Lays each group's fields out in a block.

part proofs/plan

import fnv
import ./convert/converter { Converter }
import ./convert/runs { Layout, Run, Slot, are_apart, lane_count, line_size, vector_size }
import ./description { Field, Loop, PlanError, are_disjoint, have_same_loops, is_used }
import ./grouping
import ./scalars { Scalar }

// How one kind of record is laid out in blocks. Make it once, and use it for any number of arrays.
// Each `Lanes` has a copy, so the copies share whatever grows with the fields.
pub type Plan {
  pub readonly record_size: Size,
  pub readonly groups: List<Group>,
  // Where each field is, in the order that the caller listed them.
  internal readonly places: Frozen<List<Place>>,
  // One for each group.
  internal readonly converters: Frozen<List<Converter>>,
  // Converts all the groups in one pass. It's empty if the groups' own converters are as quick.
  whole: Frozen<List<Converter>>,
  // Converts the groups that loops write in one pass, since they often change together.
  internal readonly written: Frozen<Joint>?,
}
  where record_size > 0
    and converters.size == groups.size
    and groups.size > 0
    and (every each in converters { each.block_size == lane_count * record_size })
    and (if written is some(joint) { joint.converter.block_size == lane_count * record_size })
  claim are_numbered(@groups) and are_placed(@places, @groups)

// Fields whose blocks are stored together. Each is frozen by itself, so that callers can treat a
// plan's `groups` as any other list.
pub type Group = Frozen<GroupContents>

pub type GroupContents {
  // The fields' names, in the order of their runs.
  pub readonly fields: List<Text> = [],
  // False for the group that has the unused fields, and the bytes that are in no field.
  pub readonly is_used: Bool,
  pub readonly block_size: Size = 0,
  internal readonly runs: List<Run> = [],
}
  claim @block_size % vector_size == 0 and every run in @runs { run.at % vector_size == 0 }
  // The runs are in the block, and don't overlap.
  claim every j, run in @runs {
    run.end() <= @block_size and every i in 0..j { @runs[i].end() <= run.at }
  }
  claim if @runs.is_empty() { @block_size == 0 } else { @runs[0].at == 0 }

// Several groups, and one converter for all of their runs.
internal data Joint { groups: List<Size>, converter: Converter } where groups.size > 1

internal data Place { group: Size, run: Run, name_hash: u64 }

// Refers to a field of any size. It works with any plan that was given the same list of fields.
pub type RawColumn {
  internal readonly field: Size,
  // Each use of the column checks this, so the name itself would be too slow to compare.
  name_hash: u64,
}

// Refers to a field that's read and written as a T.
pub type Column<T> { pub readonly raw: RawColumn }

pub type ColumnError = unknown_field(Text) | wrong_size(Text)

ColumnError is Shown {
  fn text(self) -> Text {
    match self {
      :unknown_field(name) => "there's no field named {name}"
      :wrong_size(name) => "the field {name} isn't the size of the type that was asked for"
    }
  }
}

pub fn Plan.new(record_size: Size, fields: [Field], loops: [Loop]) -> Plan fails PlanError {
  claim if succeeds {
    result.record_size == record_size and result.places.size == fields.size
  }

  claim if succeeds { are_disjoint(record_size, fields) }

  // Each field's run is for that field's bytes.
  claim if succeeds {
    every i, field in fields {
      result.places[i].run.offset == field.offset and result.places[i].run.size == field.size
    }
  }

  // Every byte of a record is stored, even one that's in no field.
  claim if succeeds {
    every at in 0..record_size { is_stored(result.groups, at) }
  }

  // Fields that exactly the same loops use share a group.
  claim if succeeds {
    every i in 0..fields.size {
      every j in 0..fields.size {
        if have_same_loops(fields[i], fields[j], loops) {
          result.places[i].group == result.places[j].group
        }
      }
    }
  }

  // No group has both a field that's used and one that isn't.
  claim if succeeds {
    every i in 0..fields.size {
      result.places[i].group < result.groups.size
        and result.groups[result.places[i].group].is_used == is_used(fields[i], loops)
    }
  }

  description.validate(record_size, fields, loops)

  labels = grouping.label_fields(fields, loops)
  gaps = find_gaps(record_size, fields)
  var group_labels = List<Int?>()
  for label in labels { group_labels.push_unique(label) }
  if not gaps.is_empty() { group_labels.push_unique(none) }

  var groups = group_labels.map(label => Frozen.of(GroupContents { is_used: label is not none }))
  var places = List<Place>()
  for i, field in fields {
    invariant every done in 0..i { group_labels.find(labels[done]) == places[done].group }
    invariant places.size == i and are_placed(places, groups) and are_numbered(groups)
    invariant are_below(groups, i)
    invariant every done in 0..i {
      every at in 0..record_size {
        if fields[done].covers(at) { is_stored(groups, at) }
      }
    }

    group = position(group_labels, labels[i])
    spec before = groups
    run = groups[group].edit_value(contents => {
      contents.fields.push(field.name)
      contents.add_run(i, field.offset, field.size)
    })

    places.push(Place { group, run, name_hash: fnv.hash_64(field.name) })
    proof adding_stores_more(before, groups, group, run, record_size)
  }

  for i, (offset, size) in gaps {
    invariant every field in fields {
      every at in 0..record_size {
        if field.covers(at) { is_stored(groups, at) }
      }
    }

    invariant every done in 0..i {
      every at in 0..record_size {
        if gaps[done].0 <= at < gaps[done].0 + gaps[done].1 { is_stored(groups, at) }
      }
    }

    spec before = groups
    group = position(group_labels, none)
    _run = groups[group].edit_value(contents => contents.add_run(fields.size + i, offset, size))
    proof adding_keeps_numbers(before, groups, group, _run, places)
    proof adding_stores_more(before, groups, group, _run, record_size)
  }

  var written = Set<Text>()
  for pass in loops { written.extend(pass.writes) }

  // allow(slow-guard): it looks at each converter once, as making them does.
  Plan {
    converters: Frozen.of(groups.map(group => Converter(record_size, group.runs))),
    whole: Frozen.of(
      if join(record_size, groups, _ => true) is some(all) { [all.converter] } else { [] }
    ),
    written: join(record_size, groups, group => group.fields.any(name => written.has(name)))
      .map(joint => Frozen.of(joint)),
    record_size,
    groups,
    places: Frozen.of(places),
  }
}

// Says that some group has a run for a byte of the record.
spec fn is_stored(groups: [Group], at: Int) -> Bool {
  any group in groups {
    any run in group.runs { run.offset <= at < run.offset + run.size }
  }
}

pub fn Plan.raw_column(self, name: Str) -> RawColumn fails ColumnError {
  for group in @groups {
    for i, field in group.fields {
      if field == name {
        return RawColumn { field: group.runs[i].number, name_hash: fnv.hash_64(name) }
      }
    }
  }

  fail :unknown_field(name)
}

pub fn Plan.column<T: Scalar>(self, name: Str) -> Column<T> fails ColumnError {
  raw = @raw_column(name)
  if @places[raw.field].run.size != T.width { fail :wrong_size(name) }
  Column { raw }
}

// Returns whether the field in a column's position has the name that the column was made for.
internal inline fn Plan.has_column(self, column: RawColumn) -> Bool {
  column.field < @places.size and @places[column.field].name_hash == column.name_hash
}

fn position(group_labels: [Int?], label: Int?) -> Size {
  group_labels.find(label) else panic("every label has a group")
}

fn join(record_size: Size, groups: [Group], is_member: fn(Group) -> Bool) -> Joint? {
  var members = List<Size>()
  for i, group in groups {
    if is_member(group) { members.push(i) }
  }

  if members.size < 2 or converter.is_by_group(record_size) { return none }
  Joint {
    converter: Converter(record_size, members.flat_map(i => groups[i].runs)),
    groups: members,
  }
}

// Returns how many blocks it takes to hold `size` bytes of records.
internal fn Plan.blocks_in(self, size: Size) -> Size { size.ceil_div(lane_count * @record_size) }

// Puts all of each group's blocks together, and the groups one after another, each on a new cache
// line.
internal fn Plan.layout(self, block_count: Size) -> Layout {
  claim result.block_count == block_count and @is_laid_out_in(result)

  @lay_out(0, @groups.size, block_count)
}

// Says that a layout has each field and gap where the plan put it, and that no two runs share a
// byte.
internal spec fn Plan.is_laid_out_in(self, layout: Layout) -> Bool {
  layout.block_count == 0
    or (@places.size <= layout.slots.size
      and (every i, place in @places {
        is_slot_for(layout.slots[i], place.run, place.group, @groups)
      })
      and have_slots(@groups, layout.slots)
      and layout.has_separate_runs()
      and are_in_own_blocks(@groups, layout.slots, layout.block_count))
}

spec fn have_slots(groups: [Group], slots: [Slot]) -> Bool {
  every g, group in groups {
    every run in group.runs {
      run.number < slots.size and is_slot_for(slots[run.number], run, g, groups)
    }
  }
}

// Says that each slot with any bytes is for a run of its group, and is only in that group's blocks.
internal spec fn are_in_own_blocks(groups: [Group], slots: [Slot], block_count: Int) -> Bool {
  every i, slot in slots {
    slot.size == 0
      or slot.group < groups.size
        and (any run in groups[slot.group].runs { run.number == i })
        and every g, group in groups {
          if group.runs.first() is some(run) {
            run.number < slots.size and slot.keeps_out(g, slots[run.number], block_count)
          }
        }
  }
}

// A slot's group starts on a cache line, and its run is at the plan's place in each block.
spec fn is_slot_for(slot: Slot, run: Run, group: Int, groups: [Group]) -> Bool {
  0 <= group < groups.size
    and slot.group == group
    and slot.size == run.size
    and slot.stride == groups[group].block_size
    and slot.at >= run.at
    and (slot.at - run.at) % line_size == 0
    and slot.at % vector_size == 0
    and slot.stride % vector_size == 0
    and lane_count * slot.size <= slot.stride
}

// Lays out one group by itself.
internal fn Plan.group_layout(self, group: Size, block_count: Size) -> Layout {
  @lay_out(group, group + 1, block_count)
}

// The runs of the groups before `first`, and from `end` on, get empty slots.
fn Plan.lay_out(self, first: Size, end: Size, block_count: Size) -> Layout {
  claim result.block_count == block_count
  claim if first == 0 and end == @groups.size { @is_laid_out_in(result) }

  if block_count == 0 { return Layout { block_count, size: 0, slots: [] } }

  run_count = @groups.sum(group => group.runs.size)
  var slots = List.filled(run_count, Slot { size: 0, at: 0, stride: 0, group: 0 }), size = 0
  spec var starts: [Int] = List.filled(first, 0)
  for group in first..end {
    invariant starts.size == group and size >= 0
    invariant are_in_turn(@groups, starts, first, block_count, size)

    size = size.round_up(line_size)
    stride = @groups[group].block_size
    for i, run in @groups[group].runs {
      invariant every done in first..group {
        has_slots(slots, @groups, done, starts[done], @groups[done].runs.size)
      }

      invariant has_slots(slots, @groups, group, size, i)
      invariant are_runs_or_empty(slots, @groups)

      slots[run.number] = Slot { size: run.size, at: size + run.at, stride, group }
    }

    spec starts = starts + [size]
    size += block_count * stride
  }

  proof if first == 0 and end == @groups.size {
    runs_have_slots(@places, @groups, slots, starts, block_count, size)
    slots_are_in_own_blocks(@groups, slots, starts, block_count, size)
  }

  // allow(slow-guard): it looks at each run once, as laying them out does.
  Layout { block_count, size, slots }
}

// Returns converters that move every byte of a record once.
internal fn Plan.whole_converters(self) -> [Converter] {
  if @whole.is_empty() { @converters } else { @whole }
}

// Returns where one of the group's blocks starts in a layout's memory.
internal inline fn GroupContents.block_start(self, layout: Layout, block: Size) -> Int {
  layout.slots[@runs[0].number].at + block * @block_size
}

fn GroupContents.add_run(edit self, number: Size, offset: Size, size: Size) -> Run {
  claim result.number == number and result.offset == offset and result.size == size
  claim @runs == old @runs + [result] and @is_used == old @is_used

  run = Run { number, offset, size, at: @block_size }
  @runs.push(run)
  @block_size = run.end()
  run
}

// Returns the offset and size of each stretch of a record that's in no field.
fn find_gaps(record_size: Size, fields: [Field]) -> List<(Size, Size)> {
  claim every at in 0..record_size { is_in_field(fields, at) or is_in_gap(result, at) }

  var gaps = List<(Size, Size)>(), end: Size = 0
  for field in fields.sorted_by(each => each.offset) {
    if field.offset > end { gaps.push((end, field.offset - end)) }
    end = field.offset + field.size
  }

  if record_size > end { gaps.push((end, record_size - end)) }
  gaps
}
