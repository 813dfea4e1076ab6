// Converts one run a record at a time. This works for a field of any size.

import ./runs { Batch, Layout, Run, block_ends, differ_only_in, lane_count, line_size, pass_bytes }

pub data Copier { record_size: Size, run: Run }

pub simd fn Copier.pack(self, layout: Layout, batch: Batch, records: [u8], edit memory: [u8]) {
  slot = layout.slots[@run.number]
  block_size = lane_count * @record_size
  ahead = max(pass_bytes, block_size) + lane_count * @run.offset
  batch.each(bit => {
    source = records.chunk(bit, block_size)
    for at in 0..min(lane_count * @run.size, pass_bytes) by line_size {
      source.prefetch(ahead + at)
    }

    edit run = memory[slot.at + (batch.first + bit) * slot.stride..]
    copy_lanes(lane_count, @run.size, source[@run.offset..], @record_size, edit run, @run.size)
  })
}

// Fills the run in a block of its group, from up to 32 records.
pub simd fn Copier.pack_one(self, records: [u8], edit block: [u8]) {
  count = records.size / @record_size
  copy_lanes(
    count,
    @run.size,
    records[@run.offset..],
    @record_size,
    edit block[@run.at..],
    @run.size,
  )
}

pub simd fn Copier.unpack(self, layout: Layout, batch: Batch, memory: [u8], edit records: [u8]) {
  claim differ_only_in(records, old records, lane_count * @record_size, 0, batch.blocks)

  slot = layout.slots[@run.number]
  batch.each(bit => {
    proof block_ends(records.size, lane_count * @record_size, bit)
    run = memory[slot.at + (batch.first + bit) * slot.stride..]
    edit target = records.chunk(bit, lane_count * @record_size)
    copy_lanes(lane_count, @run.size, run, @run.size, edit target[@run.offset..], @record_size)
  })
}

// Like `unpack`, for one block that only has the records in `rest`.
pub simd fn Copier.unpack_last(self, layout: Layout, block: Size, memory: [u8], edit rest: [u8]) {
  slot = layout.slots[@run.number]
  run = memory[slot.at + block * slot.stride..]
  count = rest.size / @record_size
  copy_lanes(count, @run.size, run, @run.size, edit rest[@run.offset..], @record_size)
}

inline fn copy_lanes(
  count: Size,
  size: Size,
  source: [u8],
  source_stride: Size,
  edit target: [u8],
  target_stride: Size,
) {
  match size {
    2..=3 => copy_pieces<2>(count, size, source, source_stride, edit target, target_stride)
    4..=7 => copy_pieces<4>(count, size, source, source_stride, edit target, target_stride)
    8..=15 => copy_pieces<8>(count, size, source, source_stride, edit target, target_stride)
    16..=64 => copy_pieces<16>(count, size, source, source_stride, edit target, target_stride)
    else => for lane in 0..count {
      target[lane * target_stride..][..size].copy_from(source[lane * source_stride..][..size])
    }
  }
}

// A piece of a fixed width takes one load and one store. The last may overlap the one before it.
inline fn copy_pieces<width>(
  count: Size,
  size: Size,
  source: [u8],
  source_stride: Size,
  edit target: [u8],
  target_stride: Size,
) {
  for next in 0..size by width {
    start = min(next, size - width)
    from = source[start..][..(count - 1) * source_stride + width]
    edit to = target[start..][..(count - 1) * target_stride + width]
    for lane in 0..count {
      to[lane * target_stride..][..width].copy_from(from[lane * source_stride..][..width])
    }
  }
}
