// The memory that holds every group's blocks, and the marks on those that have changed.
//
// A caller's loop comes here for each field of each block. The `where` clauses are checked once for
// each load, and let the compiler drop the guards from those calls.

part spare_lanes, proofs/store

import ./bit_tree { BitTree }
import ./convert/converter { Converter }
import ./convert/runs { Layout, Slot, lane_count, word_blocks }
import ./marks { Marks }
import ./plan { Plan }

pub type Store {
  // The blocks that are in use. The layout may have room for more, whose bytes mean nothing.
  pub readonly block_count: Size = 0,
  pub readonly layout: Layout = Layout { block_count: 0, size: 0, slots: [] },
  pub bytes: List<u8> = [],
  pub marks: Marks,
  // The groups that are untidy even without a mark in the last block. See spare_lanes.stet.
  pub readonly noted_untidy: BitTree,
}
  where layout.size <= bytes.size
    and block_count <= layout.block_count
    and block_count <= word_blocks * marks.row_count
    and every slot in layout.slots { slot.group < marks.group_count }

pub fn Store.empty(group_count: Size) -> Store {
  Store { marks: Marks.empty(group_count), noted_untidy: BitTree.empty().resized(group_count) }
}

// Returns a store with no marks, in the same memory. Its bytes are left for the caller to fill.
pub fn Store.reset(take self, plan: Plan, block_count: Size) -> Store {
  claim if plan.is_laid_out_in(@layout) { plan.is_laid_out_in(result.layout) }

  Store { layout, bytes, marks, noted_untidy, .. } = take self
  fitting = if layout.block_count == block_count { layout } else { plan.layout(block_count) }

  // allow(slow-guard): it looks at each run once, as laying them out does.
  Store {
    block_count,
    noted_untidy,
    bytes: with_room(bytes, fitting.size),
    marks: marks.reset(plan.groups.size, block_count),
    layout: fitting,
  }
}

// Returns a store whose blocks keep their bytes and marks. Any new ones are left for the caller to
// fill.
pub fn Store.resized(take self, plan: Plan, block_count: Size) -> Store {
  claim if plan.is_laid_out_in(@layout) { plan.is_laid_out_in(result.layout) }

  var bytes = take @bytes, layout = take @layout
  if block_count > layout.block_count {
    // Growing by half makes this rare, and leaves the memory well under twice the records'.
    wider = plan.layout(max(block_count, layout.block_count + layout.block_count / 2))
    size = max(wider.size, aligned_capacity)
    bytes.reserve_exact(max(size - bytes.size, 0))
    bytes.grow_to(size, 0)
    if @block_count > 0 {
      spread_groups(plan, layout, wider, @block_count, edit bytes[..])
    }

    layout = wider
  }

  // allow(slow-guard): it looks at each run once, as moving a record does.
  Store {
    block_count,
    layout,
    bytes,
    marks: (take @marks).resized(block_count),
    noted_untidy: take @noted_untidy,
  }
}

// Moves each group's blocks up to their place in a wider layout. The last group goes first, so that
// none lands on one that has yet to move.
fn spread_groups(plan: Plan, from: Layout, to: Layout, block_count: Size, edit bytes: [u8]) {
  for group in reverse plan.groups {
    size = block_count * group.block_size
    bytes.copy_items(group.block_start(from, 0), group.block_start(to, 0), size)
  }
}

// The runtime starts a list of this capacity on a cache line, but may not start a smaller one
// there.
const aligned_capacity = 4096

// A large list of zeros is fresh from the system, so making one doesn't take a pass over it.
fn with_room(take bytes: List<u8>, size: Size) -> List<u8> {
  if bytes.size >= size { return bytes }

  bytes = []
  List.filled(max(size, aligned_capacity), 0)
}

pub inline fn Store.run(self, field: Size, block: Int) -> edit [u8] {
  require 0 <= block < @block_count

  slot = @layout.slots[field]
  at = slot.at + block * slot.stride
  @bytes[at..at + lane_count * slot.size]
}

pub inline fn Store.mark(edit self, field: Size, block: Int) {
  require 0 <= block < @block_count

  @marks.add(@layout.slots[field].group, block)
}

// Fills a block's marked groups again from its records, which start `rest`, and clears its marks.
// Returns whether it had any.
pub fn Store.restore(edit self, plan: Plan, block: Size, rest: [u8]) -> Bool {
  require block < @block_count
  proved require @marks.group_count == plan.groups.size
  claim result == (old self).marks.has(block)
  claim if not result { identical(self, old self) }
  claim @keeps_untidy(old self)
  claim if plan.is_laid_out_in(@layout) { @keeps_tidy_runs(old self) }
  claim every g: Int {
    every b: Int {
      @marks.has_in(g, b) == (b != block and (old self).marks.has_in(g, b))
    }
  }

  // Each marked group is given to its own converter, and nothing else is converted.
  claim every group in 0..plan.groups.size {
    if (old self).marks.has_in(group, block) { was_packed(plan.converters[group], block) }
  }

  claim before Converter.pack_one(used, _, number, _, _, _) {
    number == block and any group in 0..plan.groups.size {
      identical(used, plan.converters[group]) and (old self).marks.has_in(group, block)
    }
  }

  var group = @marks.next_group(block, 0)
  if group == plan.groups.size { return false }

  while group < plan.groups.size {
    invariant every g: Int {
      every b: Int {
        @marks.has_in(g, b) == ((b != block or g >= group) and (old self).marks.has_in(g, b))
      }
    }

    invariant group == plan.groups.size or @marks.has_in(group, block)

    // Each converter is lent just its own block, so the spare lanes that were zero stay so.
    invariant @keeps_untidy(old self)
    invariant if plan.is_laid_out_in(@layout) { @keeps_tidy_runs(old self) }
    invariant every g in 0..group {
      if (old self).marks.has_in(g, block) { was_packed(plan.converters[g], block) }
    }

    @unmark(group, block)
    size = plan.groups[group].block_size
    start = plan.groups[group].block_start(@layout, block)
    spec before = @bytes
    plan.converters[group].pack_one(@layout, block, rest, start, edit @bytes[start..start + size])
    proof if plan.is_laid_out_in(@layout) {
      keeps_other_blocks(plan, @layout, @bytes, before, group, block)
    }

    group = @marks.next_group(block, group + 1)
  }

  true
}

// Copies a few records into the lanes from record `first` on.
pub fn Store.put_records(edit self, plan: Plan, first: Size, records: [u8]) {
  require first + records.size / plan.record_size <= lane_count * @block_count

  for i in 0..records.size / plan.record_size {
    record = records.chunk(i, plan.record_size)
    for group in plan.groups {
      for run in group.runs {
        at = @layout.slots[run.number].lane_start(first + i)
        @bytes[at..at + run.size].copy_from(record[run.offset..][..run.size])
      }
    }
  }
}

// Copies `count` records down to the lanes from record `to` on. The two stretches may overlap.
pub fn Store.move_records(edit self, from: Size, to: Size, count: Size) {
  require to <= from, from + count <= lane_count * @block_count
  claim if @layout.has_separate_runs() { @has_moved(old self, from, to, count) }

  var done: Size = 0
  while done < count {
    // Going upward, no piece overwrites a record that has yet to move.
    invariant if @layout.has_separate_runs() { @has_moved(old self, from, to, done) }

    piece =
      min(count - done, lane_count - max((from + done) % lane_count, (to + done) % lane_count))
    @move_piece(from + done, to + done, piece)
    done += piece
  }
}

// A piece stays within one block on both sides, so it's one stretch of each run.
inline fn Store.move_piece(edit self, from: Size, to: Size, count: Size) {
  require to <= from < lane_count * @block_count
  require from % lane_count + count <= lane_count, to % lane_count + count <= lane_count
  claim if @layout.has_separate_runs() { @has_moved(old self, from, to, count) }

  for i, slot in @layout.slots {
    invariant if @layout.has_separate_runs() {
      every j, each in @layout.slots {
        every n in 0..lane_count * @block_count {
          each.lane(@bytes, n)
            == each.lane(old @bytes, if j < i and to <= n < to + count { n + from - to } else { n })
        }
      }
    }

    spec before = @bytes
    @bytes.copy_items(slot.lane_start(from), slot.lane_start(to), count * slot.size)
    proof keeps_other_lanes(@layout, @bytes, before, i, to, count)
    proof copies_lanes(slot, @bytes, before, from, to, count)
  }
}

// Says that record `n` has every byte that record `m` had before, in each field and gap.
pub spec fn Store.has_record(self, n: Int, before: Store, m: Int) -> Bool {
  every slot in @layout.slots { slot.lane(@bytes, n) == slot.lane(before.bytes, m) }
}

// Says that the `count` records from `to` on were those from `from` on, and no other has changed.
pub spec fn Store.has_moved(self, before: Store, from: Int, to: Int, count: Int) -> Bool {
  every n in 0..lane_count * @block_count {
    @has_record(n, before, if to <= n < to + count { n + from - to } else { n })
  }
}
