// Converts one run a record at a time. This works for a field of any size.

import ./runs { Batch, Run, lane_count }

pub fn pack(run: Run, batch: Batch, records: [u8], edit blocks: [u8]) {
  for number in 0..batch.block_count {
    source = records.chunk(number, lane_count * batch.record_size)
    edit block = blocks.chunk(number, batch.block_size)
    copy_lanes(run.size, source[run.offset..], batch.record_size, edit block[run.at..], run.size)
  }
}

pub fn unpack(run: Run, batch: Batch, blocks: [u8], edit records: [u8]) {
  for number in 0..batch.block_count {
    block = blocks.chunk(number, batch.block_size)
    edit target = records.chunk(number, lane_count * batch.record_size)
    copy_lanes(run.size, block[run.at..], run.size, edit target[run.offset..], batch.record_size)
  }
}

inline fn copy_lanes(
  size: Size,
  source: [u8],
  source_stride: Size,
  edit target: [u8],
  target_stride: Size,
) {
  match size {
    1 => copy_pieces<1>(size, source, source_stride, edit target, target_stride)
    2..=3 => copy_pieces<2>(size, source, source_stride, edit target, target_stride)
    4..=7 => copy_pieces<4>(size, source, source_stride, edit target, target_stride)
    8..=15 => copy_pieces<8>(size, source, source_stride, edit target, target_stride)
    16..=64 => copy_pieces<16>(size, source, source_stride, edit target, target_stride)
    else => for lane in 0..lane_count {
      target[lane * target_stride..][..size].copy_from(source[lane * source_stride..][..size])
    }
  }
}

// A piece of a fixed width takes one load and one store. The last may overlap the one before it.
inline fn copy_pieces<width>(
  size: Size,
  source: [u8],
  source_stride: Size,
  edit target: [u8],
  target_stride: Size,
) {
  for next in 0..size by width {
    start = min(next, size - width)
    from = source[start..][..(lane_count - 1) * source_stride + width]
    edit to = target[start..][..(lane_count - 1) * target_stride + width]
    for lane in 0..lane_count {
      to[lane * target_stride..][..width].copy_from(from[lane * source_stride..][..width])
    }
  }
}
