// Converts a whole array, in either direction. A large one is shared among the cores.

import ./convert/converter { Converter }
import ./convert/runs { Batch, Layout, lane_count, pass_bytes, word_blocks }
import ./plan { Plan }

// A smaller array is likely to be in the caller's own cache, and is quickest to convert there.
pub const parallel_bytes = 2 << 20

// The cores load about this many bytes of records at a time, and each takes some of its parts.
const wave_bytes = 1 << 20
const wave_parts = 16

// The cores make a pass for each group. With more groups, one pass on one core is quicker.
const max_parallel_groups = 16

const page_size = 4096
const huge_page_size = 2 << 20

// Fills the layout's blocks from their records.
pub inline fn pack(plan: Plan, layout: Layout, records: [u8], edit memory: [u8]) {
  if records.size < parallel_bytes or plan.groups.size > max_parallel_groups {
    pack_from(plan.whole_converters(), layout, 0, records, edit memory)
  } else {
    pack_in_parts(plan, layout, plan.blocks_in(wave_bytes / wave_parts), records, edit memory)
  }
}

// A core can only edit one stretch of a list, so each group takes a pass of its own. All the passes
// over one wave of records are made while that's still in the cache.
fn pack_in_parts(plan: Plan, layout: Layout, part_blocks: Size, records: [u8], edit memory: [u8]) {
  block_size = lane_count * plan.record_size
  part_size = part_blocks * block_size
  end = records.size / part_size * part_blocks
  part_layouts = List.filled_by(plan.groups.size, group => plan.group_layout(group, part_blocks))

  var wave_blocks = max(end, 1)
  if plan.groups.size > 1 {
    wave_blocks = wave_parts * part_blocks
    touch_pages(edit memory[..layout.size])
  }

  for first in 0..end by wave_blocks {
    wave = records[first * block_size..]
    for i, group in plan.groups {
      start = group.block_start(layout, first)
      edit blocks = memory[start..][..min(wave_blocks, end - first) * group.block_size]
      blocks.parallel_chunks(part_layouts[i].size, (at, edit part) => {
        source = wave.chunk(at / part.size, part_size)
        pack_from(plan.converters[i..i + 1], part_layouts[i], 0, source, edit part)
      })
    }
  }

  pack_from(plan.whole_converters(), layout, end, records[end * block_size..], edit memory)
}

// The system clears fresh memory when it's first written. A wave would leave all the cores waiting
// for the same huge page, so this has them clear different ones beforehand.
fn touch_pages(edit memory: [u8]) {
  memory.parallel_chunks(huge_page_size, (_, edit pages) => {
    for at in 0..pages.size by page_size { pages[at] = 0 }
  })
}

// The records start at the block `first`.
pub fn pack_from(
  converters: [Converter],
  layout: Layout,
  first: Size,
  records: [u8],
  edit memory: [u8],
) {
  each_batch(first, records.size, converters[0].block_size, (batch, start) => {
    for converter in converters { converter.pack(layout, batch, records[start..], edit memory) }
  })
}

// Returns the `size` bytes of records that the layout's blocks hold.
pub fn unpack(plan: Plan, layout: Layout, memory: [u8], size: Size) -> List<u8> {
  if size >= parallel_bytes {
    var records = List.filled(size, u8(0))
    unpack_in_parts(plan, layout, plan.blocks_in(huge_page_size), memory, edit records[..])
    return records
  }

  // A list's new bytes have to be zeroed. Doing that a pass at a time leaves them in the nearest
  // cache.
  block_size = lane_count * plan.record_size
  block_count = plan.blocks_in(size)
  pass_blocks = (pass_bytes / block_size).clamp(1, word_blocks)
  var records = List<u8>()
  records.reserve_exact(size)
  for first in 0..block_count by pass_blocks {
    count = min(pass_blocks, block_count - first)
    batch = Batch { first, blocks: u64.max_value() >> (word_blocks - count) }
    records.grow_to(min((first + count) * block_size, size), 0)
    for converter in plan.whole_converters() {
      converter.unpack(layout, batch, memory, edit records[first * block_size..])
    }
  }

  records
}

fn unpack_in_parts(
  plan: Plan,
  layout: Layout,
  part_blocks: Size,
  memory: [u8],
  edit records: [u8],
) {
  block_size = lane_count * plan.record_size
  records.parallel_chunks(part_blocks * block_size, (start, edit part) => {
    unpack_from(plan.whole_converters(), layout, start / block_size, memory, edit part)
  })
}

fn unpack_from(
  converters: [Converter],
  layout: Layout,
  first: Size,
  memory: [u8],
  edit records: [u8],
) {
  each_batch(first, records.size, converters[0].block_size, (batch, start) => {
    for converter in converters {
      converter.unpack(layout, batch, memory, edit records[start..])
    }
  })
}

// Visits the blocks of `size` bytes of records, with where each batch's records start.
inline fn each_batch(first: Size, size: Size, block_size: Size, visit: fn(Batch, Size)) {
  count = size.ceil_div(block_size)
  for done in 0..count by word_blocks {
    blocks = u64.max_value() >> max(0, done + word_blocks - count)
    visit(Batch { first: first + done, blocks }, done * block_size)
  }
}
