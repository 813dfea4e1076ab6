// Moves some of a record's runs between records and blocks.

import masks
import ./copies
import ./runs { Batch, Layout, Run, lane_count }
import ./tables { Table }
import ./tiles { Tile }

// Tiny records have a table for each group, and others have steps that are run on each block.
pub type Converter { record_size: Size, tables: List<Table> = [], steps: List<Step> = [] }

type Step = transposed(Tile) | copied(Run)

// `groups` has all the runs of each group to convert.
pub fn Converter.new(record_size: Size, groups: [List<Run>]) -> Converter {
  if record_size <= tables.max_record_size {
    return Converter { record_size, tables: groups.map(runs => Table(record_size, runs)) }
  }

  runs = groups.flatten()
  is_whole = runs.sum(run => run.size) == record_size
  covering = tiles.cover(record_size, runs, is_whole)
  left = runs.filter(run => not tiles.fits(run))
  Converter { record_size, steps: covering.map(Step.transposed) + left.map(Step.copied) }
}

// Fills blocks from their records, and any spare lanes with zeros.
pub fn Converter.pack(self, layout: Layout, batch: Batch, records: [u8], edit memory: [u8]) {
  last = @cut_short(batch, records.size) else {
    @pack_whole(layout, batch, records, edit memory)
    return
  }

  @pack_whole(
    layout,
    Batch { ..batch, blocks: batch.blocks ^ (u64(1) << last) },
    records,
    edit memory,
  )
  padded = @padded(records[last * lane_count * @record_size..])
  @pack_whole(layout, Batch { first: batch.first + last, blocks: 1 }, padded, edit memory)
}

// Writes blocks to their records. The bytes of other runs keep their values.
pub fn Converter.unpack(self, layout: Layout, batch: Batch, memory: [u8], edit records: [u8]) {
  last = @cut_short(batch, records.size) else {
    @unpack_whole(layout, batch, memory, edit records)
    return
  }

  @unpack_whole(
    layout,
    Batch { ..batch, blocks: batch.blocks ^ (u64(1) << last) },
    memory,
    edit records,
  )
  edit rest = records[last * lane_count * @record_size..]
  var padded = @padded(rest)
  @unpack_whole(layout, Batch { first: batch.first + last, blocks: 1 }, memory, edit padded)
  rest.copy_from(padded[..rest.size])
}

// Returns the bit for the batch's last block, if the records end partway through that.
fn Converter.cut_short(self, batch: Batch, records_size: Size) -> Size? {
  count = batch.blocks.bit_width()
  if count * lane_count * @record_size > records_size { some(count - 1) } else { none }
}

// The steps only know whole blocks, so they work on a copy of the last few records. That copy is as
// far as a spare lane ever gets.
fn Converter.padded(self, rest: [u8]) -> List<u8> {
  var records = List.filled(lane_count * @record_size, u8(0))
  records[..rest.size].copy_from(rest)
  records
}

inline fn Converter.pack_whole(
  self,
  layout: Layout,
  batch: Batch,
  records: [u8],
  edit memory: [u8],
) {
  for shuffles in @tables { shuffles.pack(layout, batch, records, edit memory) }
  if not @steps.is_empty() { @pack_steps(layout, batch, records, edit memory) }
}

inline fn Converter.unpack_whole(
  self,
  layout: Layout,
  batch: Batch,
  memory: [u8],
  edit records: [u8],
) {
  for shuffles in @tables { shuffles.unpack(layout, batch, memory, edit records) }
  if not @steps.is_empty() { @unpack_steps(layout, batch, memory, edit records) }
}

simd fn Converter.pack_steps(self, layout: Layout, batch: Batch, records: [u8], edit memory: [u8]) {
  require layout.size <= memory.size

  stride = @record_size
  var left = batch.blocks
  while left != 0 {
    bit = left.trailing_zeros()
    left = masks.clear_first_set_bit(left)
    block = batch.first + bit
    if block >= layout.block_count { panic("a batch should be inside its layout") }

    source = records.chunk(bit, lane_count * stride)
    for step in @steps {
      match step {
        :transposed(tile) => match tile.width {
          16 => tile.pack<16>(source, layout, block, edit memory)
          8 => tile.pack<8>(source, layout, block, edit memory)
          4 => tile.pack<4>(source, layout, block, edit memory)
          2 => tile.pack<2>(source, layout, block, edit memory)
          else => tile.pack<1>(source, layout, block, edit memory)
        }
        :copied(run) => copies.pack(run, stride, source, layout, block, edit memory)
      }
    }
  }
}

simd fn Converter.unpack_steps(
  self,
  layout: Layout,
  batch: Batch,
  memory: [u8],
  edit records: [u8],
) {
  require layout.size <= memory.size

  stride = @record_size
  var left = batch.blocks
  while left != 0 {
    bit = left.trailing_zeros()
    left = masks.clear_first_set_bit(left)
    block = batch.first + bit
    if block >= layout.block_count { panic("a batch should be inside its layout") }

    edit target = records.chunk(bit, lane_count * stride)
    for step in @steps {
      match step {
        :transposed(tile) => match tile.width {
          16 => tile.unpack<16>(layout, block, memory, edit target)
          8 => tile.unpack<8>(layout, block, memory, edit target)
          4 => tile.unpack<4>(layout, block, memory, edit target)
          2 => tile.unpack<2>(layout, block, memory, edit target)
          else => tile.unpack<1>(layout, block, memory, edit target)
        }
        :copied(run) => copies.unpack(run, stride, layout, block, memory, edit target)
      }
    }
  }
}
