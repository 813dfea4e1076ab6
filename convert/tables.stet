// Converts one group of a record of up to 4 bytes, by a table of byte shuffles.
//
// A block's records fill n vectors, with the first 16 in their low halves and the rest in their
// high halves. The group's runs fill m vectors in the same way. Each vector on one side is then
// picked out of all those on the other, and the picks stay in registers.

import ./runs {
  Batch, Layout, Run, differ_only_in, lane_count, line_size, prefetch_distance, vector_size,
}
import ./vectors { Vector, half_size, skip, zeros }

// A table has n times m picks, and AVX2 has 16 registers.
pub const max_record_size = 4

type Picks = [[Vector; max_record_size]; max_record_size]

pub type Table {
  // These are n and m.
  pub readonly record_size: Size where 1 <= it <= max_record_size,
  group_size: Size,
  // The number of the run that starts the group's block.
  first_run: Size,
  // Where each vector's halves are in the group's block.
  lows: [u8; max_record_size],
  highs: [u8; max_record_size],
  // `packing[i][j]` picks from the records' vector j for the block's vector i, and
  // `unpacking[j][i]` picks the other way.
  packing: Picks,
  unpacking: Picks,
}
  where every i in 0..max_record_size {
    lows[i] <= highs[i] and highs[i] + half_size <= group_size * vector_size
  }

pub fn Table.new(record_size: Size, runs: [Run]) -> Table {
  require record_size <= max_record_size

  var packing: Picks = [[[skip; vector_size]; max_record_size]; max_record_size]
  var unpacking = packing, lows = [u8(0); max_record_size], highs = lows
  for run in runs {
    for part in 0..run.size {
      i = run.at / vector_size + part
      lows[i] = u8(run.at + part * half_size)
      highs[i] = u8(run.at + (run.size + part) * half_size)
      for k in 0..half_size {
        in_run = part * half_size + k
        in_records = in_run / run.size * record_size + run.offset + in_run % run.size
        for half in [0, half_size] {
          packing[i][in_records / half_size][half + k] = u8(in_records % half_size)
          unpacking[in_records / half_size][i][half + in_records % half_size] = u8(k)
        }
      }
    }
  }

  group_size = runs.sum(run => run.size)
  Table { record_size, group_size, first_run: runs[0].number, lows, highs, packing, unpacking }
}

// Fills some of the group's full blocks from their records.
pub inline fn Table.pack_many(
  self,
  layout: Layout,
  batch: Batch,
  records: [u8],
  edit memory: [u8],
) {
  @pack_chosen(batch.blocks, records, edit memory[@start_of(layout, batch.first)..])
}

// Like `pack_many`, for one full block. `bytes` is the memory from `start` on.
pub inline fn Table.pack_full(
  self,
  layout: Layout,
  block: Size,
  records: [u8],
  start: Size,
  edit bytes: [u8],
) {
  @pack_chosen(1, records, edit bytes[@start_of(layout, block) - start..])
}

// Bit i of `chosen` stands for the i-th of the blocks, and for its records.
fn Table.pack_chosen(self, chosen: u64, records: [u8], edit blocks: [u8]) {
  match (@record_size, @group_size) {
    (1, _) => @pack_blocks<1, 1>(chosen, records, edit blocks)
    (2, 1) => @pack_blocks<2, 1>(chosen, records, edit blocks)
    (2, _) => @pack_blocks<2, 2>(chosen, records, edit blocks)
    (3, 1) => @pack_blocks<3, 1>(chosen, records, edit blocks)
    (3, 2) => @pack_blocks<3, 2>(chosen, records, edit blocks)
    (3, _) => @pack_blocks<3, 3>(chosen, records, edit blocks)
    (_, 1) => @pack_blocks<4, 1>(chosen, records, edit blocks)
    (_, 2) => @pack_blocks<4, 2>(chosen, records, edit blocks)
    (_, 3) => @pack_blocks<4, 3>(chosen, records, edit blocks)
    else => @pack_blocks<4, 4>(chosen, records, edit blocks)
  }
}

// Writes some of the group's full blocks to their records.
pub fn Table.unpack_many(self, layout: Layout, batch: Batch, memory: [u8], edit records: [u8]) {
  claim differ_only_in(records, old records, lane_count * @record_size, 0, batch.blocks)

  match (@record_size, @group_size) {
    (1, _) => @unpack_blocks<1, 1>(layout, batch, memory, edit records)
    (2, 1) => @unpack_blocks<2, 1>(layout, batch, memory, edit records)
    (2, _) => @unpack_blocks<2, 2>(layout, batch, memory, edit records)
    (3, 1) => @unpack_blocks<3, 1>(layout, batch, memory, edit records)
    (3, 2) => @unpack_blocks<3, 2>(layout, batch, memory, edit records)
    (3, _) => @unpack_blocks<3, 3>(layout, batch, memory, edit records)
    (_, 1) => @unpack_blocks<4, 1>(layout, batch, memory, edit records)
    (_, 2) => @unpack_blocks<4, 2>(layout, batch, memory, edit records)
    (_, 3) => @unpack_blocks<4, 3>(layout, batch, memory, edit records)
    else => @unpack_blocks<4, 4>(layout, batch, memory, edit records)
  }
}

simd fn Table.pack_blocks<n, m>(self, chosen: u64, records: [u8], edit blocks: [u8]) {
  require @group_size == m

  Batch { first: 0, blocks: chosen }.each(bit => {
    source = records.chunk(bit, n * vector_size)
    for at in 0..n * vector_size by line_size { source.prefetch(prefetch_distance + at) }

    rows = load_records<n>(source)
    edit block = blocks.chunk(bit, m * vector_size)
    for i in 0..m {
      vectors.store_halves(edit block, @lows[i], @highs[i], gather(rows, @packing[i]))
    }
  })
}

simd fn Table.unpack_blocks<n, m>(
  self,
  layout: Layout,
  batch: Batch,
  memory: [u8],
  edit records: [u8],
) {
  require @group_size == m
  claim differ_only_in(records, old records, lane_count * n, 0, batch.blocks)

  blocks = memory[@start_of(layout, 0)..][batch.first * m * vector_size..]
  batch.each(bit => {
    invariant differ_only_in(records, old records, lane_count * n, 0, batch.blocks)

    @unpack_block<n, m>(
      blocks.chunk(bit, m * vector_size),
      edit records.chunk(bit, n * vector_size),
    )
  })
}

// Returns where one of the group's blocks starts in the layout's memory.
inline fn Table.start_of(self, layout: Layout, block: Size) -> Int {
  slot = layout.slots[@first_run]
  slot.at + block * slot.stride
}

// Like `unpack_many`, for one full block.
pub inline fn Table.unpack_full(
  self,
  layout: Layout,
  block: Size,
  memory: [u8],
  edit records: [u8],
) {
  @unpack_alone(memory[@start_of(layout, block)..], edit records)
}

// Unlike `unpack_blocks`, this doesn't load the picks into registers first.
simd fn Table.unpack_alone(self, block: [u8], edit records: [u8]) {
  match (@record_size, @group_size) {
    (1, _) => @unpack_block<1, 1>(block, edit records)
    (2, 1) => @unpack_block<2, 1>(block, edit records)
    (2, _) => @unpack_block<2, 2>(block, edit records)
    (3, 1) => @unpack_block<3, 1>(block, edit records)
    (3, 2) => @unpack_block<3, 2>(block, edit records)
    (3, _) => @unpack_block<3, 3>(block, edit records)
    (_, 1) => @unpack_block<4, 1>(block, edit records)
    (_, 2) => @unpack_block<4, 2>(block, edit records)
    (_, 3) => @unpack_block<4, 3>(block, edit records)
    else => @unpack_block<4, 4>(block, edit records)
  }
}

inline fn Table.unpack_block<n, m>(self, block: [u8], edit records: [u8]) {
  require @group_size == m, block.size >= m * vector_size, records.size >= n * vector_size

  var columns = [zeros; m], rows = [zeros; n]
  for i in 0..m { columns[i] = vectors.load_halves(block, @lows[i], @highs[i]) }
  for j in 0..n { rows[j] = gather(columns, @unpacking[j]) }
  if m < n {
    kept = load_records<n>(records)
    for j in 0..n {
      rows[j] = vectors.merge(kept[j], rows[j], unpicked<m>(@unpacking[j]))
    }
  }

  for j in 0..n {
    vectors.store_halves(edit records, j * half_size, (n + j) * half_size, rows[j])
  }
}

inline fn load_records<n>(records: [u8]) -> [Vector; n] {
  require records.size >= n * vector_size

  var rows = [zeros; n]
  for j in 0..n {
    rows[j] = vectors.load_halves(records, j * half_size, (n + j) * half_size)
  }

  rows
}

inline fn gather<count>(sources: [Vector; count], picks: [Vector; max_record_size]) -> Vector {
  var vector = vectors.pick(sources[0], picks[0])
  for i in 1..count {
    picked = vectors.pick(sources[i], picks[i])
    for k in 0..vector_size { vector[k] |= picked[k] }
  }

  vector
}

// Returns picks that skip just the bytes that all of these skip.
inline fn unpicked<count>(picks: [Vector; max_record_size]) -> Vector {
  var vector = [skip; vector_size]
  for i in 0..count {
    for k in 0..vector_size { vector[k] &= picks[i][k] }
  }

  vector
}
