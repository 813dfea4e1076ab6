// Writes the marked blocks back to their records, and clears their marks. This file chooses how,
// and changes/ has the ways.

part changes/few, changes/cores, changes/rounds, changes/rows, proofs/changes

import masks
import parallel
import ./convert/converter { Converter }
import ./convert/runs {
  Batch, Layout, block_ends, differ_from, differ_only_in, lane_count, line_size, word_blocks,
}
import ./loading { parallel_bytes }
import ./marks {
  are_clear, clear_rows, has_mark, is_marked, marked_count, row_has_marks, union, union_of_one,
}
import ./plan { Plan }
import ./store { Store }

// Returns how many blocks had changed. It takes the first of these ways that applies:
// 1. Small lanes with a lone mark go straight to its block, as any loop would take longer to set
//    up.
// 2. Marks that are few and far between are found by their index.
// 3. Many changes to a large array are shared among the cores, which each scan a part of the marks.
// 4. Otherwise, this core scans them all.
pub inline fn write_back(plan: Plan, edit store: Store, edit records: [u8]) -> Size {
  require store.marks.group_count == plan.groups.size
  claim are_clear(store.marks.words) and result == (old store).marks.count()
  claim store.keeps_untidy(old store)
  claim keeps_unmarked(plan, records, old records, (old store).marks.words)

  if store.marks.lone_mark() is some((group, block)) {
    write_lone_mark(plan, group, block, edit store, edit records)
    return 1
  }

  write_any_marks(plan, edit store, edit records)
}

// Chooses among ways 2 to 4. It isn't inlined, so that a lone mark doesn't pay for its frame.
simd fn write_any_marks(plan: Plan, edit store: Store, edit records: [u8]) -> Size {
  proved require store.marks.group_count == plan.groups.size > 0
  claim are_clear(store.marks.words) and result == (old store).marks.count()
  claim store.keeps_untidy(old store)
  claim keeps_unmarked(plan, records, old records, (old store).marks.words)

  store.note_untidy()
  if not store.marks.are_dense() { return write_by_index(plan, edit store, edit records) }

  is_shared = records.size >= parallel_bytes and is_worth_sharing(plan, store.marks.words)
  store.marks.drain((edit marks) => {
    if is_shared {
      part_rows = plan.blocks_in(part_bytes).ceil_div(word_blocks)
      scan_on_all_cores(plan, store.layout, store.bytes, part_rows, edit marks, edit records)
    } else {
      scan(plan, store.layout, store.bytes, 0, edit marks, edit records)
    }
  })
}

// Makes a pass over the marks, in rounds if the plan has one group, and otherwise row by row. The
// marks and the records start at the block `first`.
//
// No caller claims `were_written`, since a proof can't follow the calls that a parallel loop makes.
inline fn scan(
  plan: Plan,
  layout: Layout,
  memory: [u8],
  first: Size,
  edit marks: [u64],
  edit records: [u8],
) -> Int {
  proved require plan.groups.size > 0 and marks.size % plan.groups.size == 0
  claim terminates
  claim are_clear(marks) and result == count_of(old marks, plan.groups.size)
  claim were_written(plan, old marks, marks.size, first)
  claim keeps_unmarked(plan, records, old records, old marks)

  if plan.converters is [converter] {
    scan_in_rounds(converter, layout, memory, first, edit marks, edit records)
  } else {
    scan_by_rows(plan, layout, memory, first, edit marks, edit records)
  }
}
