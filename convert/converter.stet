// Moves some of a record's runs between records and blocks.

import hint
import masks
import ./copies
import ./runs { Batch, Layout, Run, lane_count, line_size, prefetch_distance }
import ./tables { Table }
import ./tiles { Tile }

// `block_size` is the size of a block's records.
pub type Converter { pub readonly block_size: Size, method: Method }

type Method = shuffled(Box<Table>) | stepped(List<Step>)
type Step = transposed(Tile) | copied(Copier)

// Loading a table into registers only pays if there are this many blocks.
const min_table_blocks = 3

// Returns whether the runs of a converter for such records have to be one group.
pub fn is_by_group(record_size: Size) -> Bool { record_size <= tables.max_record_size }

pub fn Converter.new(record_size: Size, runs: [Run]) -> Converter {
  block_size = lane_count * record_size
  if is_by_group(record_size) {
    return Converter { block_size, method: :shuffled(Box.of(Table(record_size, runs))) }
  }

  is_whole = runs.sum(run => run.size) == record_size
  covering = tiles.cover(record_size, runs, is_whole)
  left =
    runs.filter(run => not tiles.fits(run)).map(run => Step.copied(Copier { record_size, run }))
  Converter { block_size, method: :stepped(covering.map(Step.transposed) + left) }
}

// Fills blocks from their records, and any spare lanes with zeros.
pub simd fn Converter.pack(self, layout: Layout, batch: Batch, records: [u8], edit memory: [u8]) {
  var left = batch.blocks
  if @method is :shuffled(shuffles) and left.count_ones() >= min_table_blocks {
    whole = @whole_blocks(batch, records.size)
    shuffles.pack(layout, whole, records, edit memory)
    left ^= whole.blocks
  }

  while left != 0 {
    bit = left.trailing_zeros()
    left = masks.clear_first_set_bit(left)
    rest = records[bit * @block_size..]
    if rest.size >= @block_size {
      for at in 0..@block_size by line_size { rest.prefetch(prefetch_distance + at) }
      @pack_block(layout, batch.first + bit, rest, edit memory)
    } else {
      @pack_block(layout, batch.first + bit, @padded(rest), edit memory)
    }
  }
}

// Writes blocks to their records. The bytes of other runs keep their values.
pub inline fn Converter.unpack(
  self,
  layout: Layout,
  batch: Batch,
  memory: [u8],
  edit records: [u8],
) {
  if masks.clear_first_set_bit(batch.blocks) == 0 {
    bit = batch.blocks.trailing_zeros()
    @unpack_one(layout, batch.first + bit, memory, edit records[bit * @block_size..])
  } else {
    @unpack_many(layout, batch, memory, edit records)
  }
}

simd fn Converter.unpack_many(
  self,
  layout: Layout,
  batch: Batch,
  memory: [u8],
  edit records: [u8],
) {
  var left = batch.blocks
  if @method is :shuffled(shuffles) and left.count_ones() >= min_table_blocks {
    whole = @whole_blocks(batch, records.size)
    shuffles.unpack(layout, whole, memory, edit records)
    left ^= whole.blocks
  }

  while left != 0 {
    bit = left.trailing_zeros()
    left = masks.clear_first_set_bit(left)
    @unpack_one(layout, batch.first + bit, memory, edit records[bit * @block_size..])
  }
}

// Like `unpack`, for one block whose records start `rest`.
pub inline fn Converter.unpack_one(
  self,
  layout: Layout,
  block: Size,
  memory: [u8],
  edit rest: [u8],
) {
  if rest.size >= @block_size {
    @unpack_block(layout, block, memory, edit rest)
  } else {
    @unpack_last(layout, block, memory, edit rest)
  }
}

simd fn Converter.unpack_last(self, layout: Layout, block: Size, memory: [u8], edit rest: [u8]) {
  hint.no_inline()
  if @method is :shuffled(shuffles) {
    var padded = [u8(0); tables.max_record_size * lane_count]
    padded[..rest.size].copy_from(rest)
    shuffles.unpack_one(shuffles.block_in(layout, block, memory), edit padded[..])
    rest.copy_from(padded[..rest.size])
  } else {
    var padded = @padded(rest)
    @unpack_block(layout, block, memory, edit padded)
    rest.copy_from(padded[..rest.size])
  }
}

// Leaves out the batch's last block, if the records end partway through that.
fn Converter.whole_blocks(self, batch: Batch, records_size: Size) -> Batch {
  count = batch.blocks.bit_width()
  if count * @block_size <= records_size { return batch }
  Batch { ..batch, blocks: batch.blocks ^ (u64(1) << (count - 1)) }
}

// The methods only know whole blocks, so they work on a copy of the last few records. That copy is
// as far as a spare lane ever gets.
fn Converter.padded(self, rest: [u8]) -> List<u8> {
  var records = List.filled(@block_size, u8(0))
  records[..rest.size].copy_from(rest)
  records
}

inline fn Converter.pack_block(
  self,
  layout: Layout,
  block: Size,
  records: [u8],
  edit memory: [u8],
) {
  match @method {
    :shuffled(shuffles) =>
      shuffles.pack(layout, Batch { first: block, blocks: 1 }, records, edit memory)
    :stepped(steps) => for step in steps { step.pack(layout, block, records, edit memory) }
  }
}

inline fn Converter.unpack_block(
  self,
  layout: Layout,
  block: Size,
  memory: [u8],
  edit records: [u8],
) {
  match @method {
    :shuffled(shuffles) =>
      shuffles.unpack_one(shuffles.block_in(layout, block, memory), edit records)
    :stepped([step]) => step.unpack(layout, block, memory, edit records)
    :stepped(steps) => unpack_steps(steps, layout, block, memory, edit records)
  }
}

// Keeping this loop out of its callers spares them from saving registers for it.
simd fn unpack_steps(steps: [Step], layout: Layout, block: Size, memory: [u8], edit records: [u8]) {
  hint.no_inline()
  for step in steps { step.unpack(layout, block, memory, edit records) }
}

simd fn Step.pack(self, layout: Layout, block: Size, records: [u8], edit memory: [u8]) {
  require block < layout.block_count, layout.size <= memory.size

  hint.no_inline()
  match self {
    :transposed(tile) => match tile.width {
      16 => tile.pack<16>(records, layout, block, edit memory)
      8 => tile.pack<8>(records, layout, block, edit memory)
      4 => tile.pack<4>(records, layout, block, edit memory)
      2 => tile.pack<2>(records, layout, block, edit memory)
      else => tile.pack<1>(records, layout, block, edit memory)
    }
    :copied(copier) =>
      copies.pack(copier.run, copier.record_size, records, layout, block, edit memory)
  }
}

simd fn Step.unpack(self, layout: Layout, block: Size, memory: [u8], edit records: [u8]) {
  require block < layout.block_count, layout.size <= memory.size

  hint.no_inline()
  match self {
    :transposed(tile) => match tile.width {
      16 => tile.unpack<16>(layout, block, memory, edit records)
      8 => tile.unpack<8>(layout, block, memory, edit records)
      4 => tile.unpack<4>(layout, block, memory, edit records)
      2 => tile.unpack<2>(layout, block, memory, edit records)
      else => tile.unpack<1>(layout, block, memory, edit records)
    }
    :copied(copier) =>
      copies.unpack(copier.run, copier.record_size, layout, block, memory, edit records)
  }
}

type Copier { record_size: Size, run: Run }
