// Converts one run a record at a time. This works for a field of any size.

import ./runs { Batch, Layout, Run, block_ends, differ_only_in, lane_count, line_size, pass_bytes }

pub data Copier { record_size: Size, run: Run }

pub simd fn Copier.pack_many(self, layout: Layout, batch: Batch, records: [u8], edit memory: [u8]) {
  slot = layout.slots[@run.number]
  block_size = lane_count * @record_size
  ahead = max(pass_bytes, block_size) + lane_count * @run.offset
  batch.each(bit => {
    source = records.chunk(bit, block_size)
    for at in 0..min(lane_count * @run.size, pass_bytes) by line_size {
      source.prefetch(ahead + at)
    }

    @pack_lanes(lane_count, source, edit memory[slot.at + (batch.first + bit) * slot.stride..])
  })
}

pub simd fn Copier.unpack_many(
  self,
  layout: Layout,
  batch: Batch,
  memory: [u8],
  edit records: [u8],
) {
  claim differ_only_in(records, old records, lane_count * @record_size, 0, batch.blocks)

  slot = layout.slots[@run.number]
  batch.each(bit => {
    proof block_ends(records.size, lane_count * @record_size, bit)
    run = memory[slot.at + (batch.first + bit) * slot.stride..]
    @unpack_lanes(lane_count, run, edit records.chunk(bit, lane_count * @record_size))
  })
}

// Like `pack_many`, for one full block. `bytes` is the memory from `start` on.
pub simd fn Copier.pack_full(
  self,
  layout: Layout,
  block: Size,
  records: [u8],
  start: Size,
  edit bytes: [u8],
) {
  @pack_lanes(lane_count, records, edit bytes[@run_start(layout, block) - start..])
}

// Like `unpack_many`, for one full block.
pub simd fn Copier.unpack_full(
  self,
  layout: Layout,
  block: Size,
  memory: [u8],
  edit records: [u8],
) {
  @unpack_lanes(lane_count, memory[@run_start(layout, block)..], edit records)
}

// Like `pack_full`, for a block that only has the records in `rest`.
pub inline fn Copier.pack_partial(
  self,
  layout: Layout,
  block: Size,
  rest: [u8],
  start: Size,
  edit bytes: [u8],
) {
  @pack_lanes(rest.size / @record_size, rest, edit bytes[@run_start(layout, block) - start..])
}

// Like `unpack_full`, for a block that only has the records in `rest`.
pub simd fn Copier.unpack_partial(
  self,
  layout: Layout,
  block: Size,
  memory: [u8],
  edit rest: [u8],
) {
  @unpack_lanes(rest.size / @record_size, memory[@run_start(layout, block)..], edit rest)
}

inline fn Copier.run_start(self, layout: Layout, block: Size) -> Int {
  slot = layout.slots[@run.number]
  slot.at + block * slot.stride
}

inline fn Copier.pack_lanes(self, count: Size, records: [u8], edit run: [u8]) {
  copy_lanes(count, @run.size, records[@run.offset..], @record_size, edit run, @run.size)
}

inline fn Copier.unpack_lanes(self, count: Size, run: [u8], edit records: [u8]) {
  copy_lanes(count, @run.size, run, @run.size, edit records[@run.offset..], @record_size)
}

inline fn copy_lanes(
  count: Size,
  size: Size,
  source: [u8],
  source_stride: Size,
  edit target: [u8],
  target_stride: Size,
) {
  match size {
    2..=3 => copy_pieces<2>(count, size, source, source_stride, edit target, target_stride)
    4..=7 => copy_pieces<4>(count, size, source, source_stride, edit target, target_stride)
    8..=15 => copy_pieces<8>(count, size, source, source_stride, edit target, target_stride)
    16..=64 => copy_pieces<16>(count, size, source, source_stride, edit target, target_stride)
    else => for lane in 0..count {
      target[lane * target_stride..][..size].copy_from(source[lane * source_stride..][..size])
    }
  }
}

// A piece of a fixed width takes one load and one store. The last may overlap the one before it.
inline fn copy_pieces<width>(
  count: Size,
  size: Size,
  source: [u8],
  source_stride: Size,
  edit target: [u8],
  target_stride: Size,
) {
  for next in 0..size by width {
    start = min(next, size - width)
    from = source[start..][..(count - 1) * source_stride + width]
    edit to = target[start..][..(count - 1) * target_stride + width]
    for lane in 0..count {
      to[lane * target_stride..][..width].copy_from(from[lane * source_stride..][..width])
    }
  }
}
