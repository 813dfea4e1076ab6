// Shares a scan of the marks among the cores.

part of changes

// About how many bytes of records a core looks after at a time.
const part_bytes = 512 << 10

// Finding a block in memory takes about as long as converting this many bytes.
const miss_bytes = 512

// Sharing a write-back among the cores pays once it touches this many bytes. That's less than for a
// load, since they're in an array that's too large for the cache, and take several times as long.
const min_shared_bytes = parallel_bytes / 4

// The processor prefetches by itself where more of 64 blocks have changed, or further into a block.
const max_prefetched_blocks = 8
const max_prefetched_bytes = 2048

// Estimates the bytes that writing back would touch, and stops as soon as there are enough.
simd fn is_worth_sharing(plan: Plan, marks: [u64]) -> Bool {
  var bytes = 0
  for i, group in plan.groups {
    // In a large record, a run only takes a cache line or so more than its own bytes.
    touched = group.block_size + lane_count * line_size * group.runs.size
    each_block = min(touched, lane_count * plan.record_size) + miss_bytes
    for at in i..marks.size by plan.groups.size {
      bytes += marks[at].count_ones() * each_block
      if bytes >= min_shared_bytes { return true }
    }
  }

  false
}

// Each part has `part_rows` rows of marks, and the records of their blocks.
fn scan_on_all_cores(
  plan: Plan,
  layout: Layout,
  memory: [u8],
  part_rows: Size,
  edit marks: [u64],
  edit records: [u8],
) -> Int {
  proved require plan.groups.size > 0 and marks.size % plan.groups.size == 0
  claim are_clear(marks) and result == count_of(old marks, plan.groups.size)
  claim keeps_unmarked(plan, records, old records, old marks)

  part_blocks = part_rows * word_blocks
  marks_size = part_rows * plan.groups.size
  records_size = part_blocks * lane_count * plan.record_size
  var counts = List.filled(marks.size.ceil_div(marks_size), 0)
  parallel.each_index(counts.size, i => {
    invariant counts[..i].sum() == marked_count(old marks, plan.groups.size, i * part_rows)

    spec before = records
    proof part_of_marks(old marks, plan.groups.size, part_rows, i)
    edit part_marks = marks.chunk_up_to(i, marks_size)
    edit part = records.chunk_up_to(i, records_size)
    prefetch(plan, layout, memory, i * part_blocks, part_marks, part)
    counts[i] = scan(plan, layout, memory, i * part_blocks, edit part_marks, edit part)
    proof keeps_unmarked_in_part(
      records,
      before,
      lane_count * plan.record_size,
      old marks,
      plan.groups.size,
      part_rows,
      i,
    )
  })

  proof count_stops((old marks), plan.groups.size, counts.size * part_rows)
  counts.sum()
}

// Asks for all of a part's scattered blocks at once, so that their cache misses overlap.
simd fn prefetch(
  plan: Plan,
  layout: Layout,
  memory: [u8],
  first: Size,
  marks: [u64],
  records: [u8],
) {
  block_size = lane_count * plan.record_size
  for i, group in plan.groups {
    start = group.block_start(layout, first)
    for row in 0..marks.size / plan.groups.size {
      var left = marks[row * plan.groups.size + i]
      if left.count_ones() > max_prefetched_blocks { continue }

      while left != 0 {
        block = row * word_blocks + left.trailing_zeros()
        left = masks.clear_first_set_bit(left)
        prefetch_bytes(memory, start + block * group.block_size, group.block_size)
        prefetch_bytes(records, block * block_size, block_size)
      }
    }
  }
}

inline fn prefetch_bytes(bytes: [u8], start: Int, size: Size) {
  end = start + min(size, max_prefetched_bytes)
  for at in start..end by line_size { bytes.prefetch(at) }
  bytes.prefetch(end - 1)
}
