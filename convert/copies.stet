// Converts one run a record at a time. This works for a field of any size.

import ./runs { Layout, Run, lane_count }

pub inline fn pack(
  run: Run,
  stride: Size,
  records: [u8],
  layout: Layout,
  block: Size,
  edit memory: [u8],
) {
  slot = layout.slots[run.number]
  copy_lanes(
    run.size,
    records[run.offset..],
    stride,
    edit memory[slot.at + block * slot.stride..],
    run.size,
  )
}

pub inline fn unpack(
  run: Run,
  stride: Size,
  layout: Layout,
  block: Size,
  memory: [u8],
  edit records: [u8],
) {
  slot = layout.slots[run.number]
  copy_lanes(
    run.size,
    memory[slot.at + block * slot.stride..],
    run.size,
    edit records[run.offset..],
    stride,
  )
}

fn copy_lanes(
  size: Size,
  source: [u8],
  source_stride: Size,
  edit target: [u8],
  target_stride: Size,
) {
  match size {
    2..=3 => copy_pieces<2>(size, source, source_stride, edit target, target_stride)
    4..=7 => copy_pieces<4>(size, source, source_stride, edit target, target_stride)
    8..=15 => copy_pieces<8>(size, source, source_stride, edit target, target_stride)
    16..=64 => copy_pieces<16>(size, source, source_stride, edit target, target_stride)
    else => for lane in 0..lane_count {
      target[lane * target_stride..][..size].copy_from(source[lane * source_stride..][..size])
    }
  }
}

// A piece of a fixed width takes one load and one store. The last may overlap the one before it.
inline fn copy_pieces<width>(
  size: Size,
  source: [u8],
  source_stride: Size,
  edit target: [u8],
  target_stride: Size,
) {
  for next in 0..size by width {
    start = min(next, size - width)
    from = source[start..][..(lane_count - 1) * source_stride + width]
    edit to = target[start..][..(lane_count - 1) * target_stride + width]
    for lane in 0..lane_count {
      to[lane * target_stride..][..width].copy_from(from[lane * source_stride..][..width])
    }
  }
}
