// Converts neighboring fields of one size together, by transposing them.
//
// A tile is a window of 16 bytes at the same offset in every record, which is cut into n slots. The
// windows of n records make a square, and transposing that gives each slot's values side by side.

import ./runs { Batch, Run, lane_count, vector_size }
import ./vectors { Vector, half_size, zeros }

pub type Tile {
  offset: Size,
  // Where each slot's run is in a block, or none if the slot isn't one of this tile's fields.
  slots: List<Size?>,
  // Skips the bytes of the empty slots, in both halves.
  mask: Vector,
}

// Returns tiles for as many of the runs as gain from one, and the runs that are left.
pub fn cover(record_size: Size, runs: [Run]) -> (List<Tile>, List<Run>) {
  var tiles = List<Tile>(), left = List<Run>()
  var waiting = Map.of(runs, run => (run.offset, run))
  for first in runs.sorted_by(run => run.offset) {
    if not waiting.has(first.offset) { continue }

    if window_for(record_size, first) is some(offset) {
      members = List.filled_by(half_size / first.size, slot => {
        run = try waiting.get(offset + slot * first.size)
        if run.size == first.size { some(run) } else { none }
      })

      // A field that's alone in its window is quicker to copy.
      if members.count(member => member is not none) > 1 {
        tiles.push(Tile.of(offset, members))
        for member in members {
          if member is some(run) { _ = waiting.swap_remove(run.offset) }
        }

        continue
      }
    }

    left.push(first)
    _ = waiting.swap_remove(first.offset)
  }

  (tiles, left)
}

// Returns how far a window may go past the end of its record.
pub fn overhang(record_size: Size) -> Size {
  if record_size < half_size { half_size } else { 0 }
}

// Returns the offset of the last window that has the run as a slot.
fn window_for(record_size: Size, run: Run) -> Size? {
  if run.size is not (1 | 2 | 4 | 8) { return none }

  excess = max(0, run.offset + half_size - record_size - overhang(record_size))
  Size.of(run.offset - excess.round_up(run.size))
}

fn Tile.of(offset: Size, members: [Run?]) -> Tile {
  var mask = zeros
  for k in 0..vector_size {
    if members[k % half_size * members.size / half_size] is none { mask[k] = vectors.skip }
  }

  Tile { offset, slots: members.map(member => member?.at), mask }
}

pub fn Tile.pack(self, batch: Batch, records: [u8], edit blocks: [u8]) {
  match @slots.size {
    2 => pack_slots<2>(self, batch, records, edit blocks)
    4 => pack_slots<4>(self, batch, records, edit blocks)
    8 => pack_slots<8>(self, batch, records, edit blocks)
    else => pack_slots<16>(self, batch, records, edit blocks)
  }
}

pub fn Tile.unpack(self, batch: Batch, blocks: [u8], edit records: [u8]) {
  match @slots.size {
    2 => unpack_slots<2>(self, batch, blocks, edit records)
    4 => unpack_slots<4>(self, batch, blocks, edit records)
    8 => unpack_slots<8>(self, batch, blocks, edit records)
    else => unpack_slots<16>(self, batch, blocks, edit records)
  }
}

// Each part of a block is 2n records, which make one vector of each run.
simd fn pack_slots<n>(tile: Tile, batch: Batch, records: [u8], edit blocks: [u8]) {
  require tile.slots.size == n

  stride = batch.record_size
  for number in 0..batch.block_count {
    source = records[number * lane_count * stride + tile.offset..]
    edit block = blocks.chunk(number, batch.block_size)
    for part in 0..lane_count / (2 * n) {
      windows = source[part * 2 * n * stride..][..(2 * n - 1) * stride + half_size]
      var rows = [zeros; n]
      for i in 0..n {
        rows[i] = vectors.load_halves(windows, i * stride, (n + i) * stride)
      }

      columns = vectors.transpose(rows)
      for i in 0..n {
        if tile.slots[i] is some(at) {
          vectors.store(edit block, at + part * vector_size, columns[i])
        }
      }
    }
  }
}

simd fn unpack_slots<n>(tile: Tile, batch: Batch, blocks: [u8], edit records: [u8]) {
  require tile.slots.size == n

  stride = batch.record_size
  has_holes = tile.slots.has(none)
  for number in 0..batch.block_count {
    block = blocks.chunk(number, batch.block_size)
    edit target = records[number * lane_count * stride + tile.offset..]
    for part in 0..lane_count / (2 * n) {
      var columns = [zeros; n]
      for i in 0..n {
        if tile.slots[i] is some(at) { columns[i] = vectors.load(block, at + part * vector_size) }
      }

      edit windows = target[part * 2 * n * stride..][..(2 * n - 1) * stride + half_size]
      var rows = vectors.transpose(columns)
      if has_holes {
        for i in 0..n {
          kept = vectors.load_halves(windows, i * stride, (n + i) * stride)
          rows[i] = vectors.blend(kept, rows[i], tile.mask)
        }
      }

      // The windows of small records overlap, and each holds stale bytes of the records after it.
      // So they have to be stored in order.
      for i in 0..n { vectors.store_low(edit windows, i * stride, rows[i]) }
      for i in 0..n { vectors.store_high(edit windows, (n + i) * stride, rows[i]) }
    }
  }
}
