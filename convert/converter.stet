// Moves some of a record's runs between records and blocks.

import masks
import ./copies { Copier }
import ./runs {
  Batch, Layout, Run, block_ends, differ_only_in, lane_count, pass_bytes, word_blocks,
}
import ./tables { Table }
import ./tiles { Tile }
import ./vectors { half_size }

pub type Converter {
  // The size of a block's records.
  pub readonly block_size: Size,
  // Each step is run on this many blocks before the next.
  pass_blocks: PassBlocks = word_blocks,
  method: Method,
} where method.is_for(block_size)

// A last block of records up to this size is padded on the stack. A larger record has room for any
// tile's window, so each step can take just its own bytes of the records that there are.
const max_padded_size = lane_count * half_size

type PassBlocks = Int where 1 <= it <= word_blocks

type Method = shuffled(Box<Table>) | stepped(List<Step>)
type Step = transposed(Tile) | copied(Copier)

fn Method.is_for(self, block_size: Size) -> Bool {
  match self {
    :shuffled(shuffles) => lane_count * shuffles.record_size == block_size
    :stepped(steps) => steps.all(step => step.block_size() == block_size)
  }
}

fn Step.block_size(self) -> Int {
  match self {
    :transposed(tile) => tile.block_size
    :copied(copier) => lane_count * copier.record_size
  }
}

// Returns whether the runs of a converter for such records have to be one group.
pub fn is_by_group(record_size: Size) -> Bool { record_size <= tables.max_record_size }

pub fn Converter.new(record_size: Size, runs: [Run]) -> Converter {
  block_size = lane_count * record_size
  if is_by_group(record_size) {
    return Converter { block_size, method: :shuffled(Box.of(Table(record_size, runs))) }
  }

  is_whole = runs.sum(run => run.size) == record_size
  covering = tiles.cover(record_size, runs, is_whole)
  left =
    runs.filter(run => not tiles.fits(run)).map(run => Step.copied(Copier { record_size, run }))
  steps = covering.map(Step.transposed) + left
  pass_blocks = if steps.size == 1 {
    word_blocks
  } else {
    (pass_bytes / block_size).clamp(1, word_blocks)
  }

  // allow(slow-guard): it looks at each step once, as making them does.
  Converter { block_size, pass_blocks, method: :stepped(steps) }
}

// Fills blocks from their records, and any spare lanes with zeros. A block that isn't full takes
// time for all the bytes of 32 records, so this suits a converter that moves all of them.
pub simd fn Converter.pack(self, layout: Layout, batch: Batch, records: [u8], edit memory: [u8]) {
  require layout.size <= memory.size, @reaches(batch, records.size)
  claim terminates

  whole = @whole_blocks(batch, records.size)
  @pack_whole(layout, whole, records, edit memory)
  if whole.blocks != batch.blocks {
    last = batch.blocks.bit_width() - 1
    padded = @padded(records[last * @block_size..])
    @pack_whole(layout, Batch { first: batch.first + last, blocks: 1 }, padded, edit memory)
  }
}

simd fn Converter.pack_whole(self, layout: Layout, batch: Batch, records: [u8], edit memory: [u8]) {
  match @method {
    :shuffled(shuffles) =>
      shuffles.pack(batch.blocks, records, edit memory[shuffles.start_of(layout, batch.first)..])
    :stepped(steps) => @each_pass(batch, pass => {
      for step in steps { step.pack(layout, pass, records, edit memory) }
    })
  }
}

// Fills one block of one group from its records, which start `rest`. It's lent just that block,
// which is `start` bytes into the layout's memory. Any spare lanes are left for the caller to
// clear.
pub simd fn Converter.pack_one(
  self,
  layout: Layout,
  block: Size,
  rest: [u8],
  start: Size,
  edit bytes: [u8],
) {
  claim terminates

  if rest.size < @block_size <= max_padded_size {
    var padded = [u8(0); max_padded_size]
    padded[..rest.size].copy_from(rest)
    @pack_block(layout, block, padded[..@block_size], start, edit bytes)
  } else {
    @pack_block(layout, block, rest.first_items(@block_size), start, edit bytes)
  }
}

simd fn Converter.pack_block(
  self,
  layout: Layout,
  block: Size,
  records: [u8],
  start: Size,
  edit bytes: [u8],
) {
  match @method {
    :shuffled(shuffles) => shuffles.pack(1, records, edit bytes)
    :stepped(steps) => for step in steps {
      step.pack_one(layout, block, records, start, edit bytes)
    }
  }
}

inline fn Converter.each_pass(self, batch: Batch, visit: fn(Batch)) {
  window = u64.max_value() >> (word_blocks - @pass_blocks)
  var left = batch.blocks
  while left != 0 {
    invariant left & batch.blocks == left
    decreases left

    blocks = left & (window <<% left.trailing_zeros())
    left ^= blocks
    visit(Batch { ..batch, blocks })
  }
}

// Writes blocks to their records. The bytes of other runs keep their values.
pub inline fn Converter.unpack(
  self,
  layout: Layout,
  batch: Batch,
  memory: [u8],
  edit records: [u8],
) {
  require batch.blocks != 0, layout.size <= memory.size, @reaches(batch, records.size)
  claim terminates
  claim differ_only_in(records, old records, @block_size, 0, batch.blocks)

  if masks.clear_first_set_bit(batch.blocks) == 0 {
    bit = batch.blocks.trailing_zeros()
    @unpack_one(layout, batch.first + bit, memory, edit records[bit * @block_size..])
  } else {
    @unpack_many(layout, batch, memory, edit records)
  }
}

simd fn Converter.unpack_many(
  self,
  layout: Layout,
  batch: Batch,
  memory: [u8],
  edit records: [u8],
) {
  claim differ_only_in(records, old records, @block_size, 0, batch.blocks)

  whole = @whole_blocks(batch, records.size)
  match @method {
    :shuffled(shuffles) => shuffles.unpack(layout, whole, memory, edit records)
    :stepped(steps) => @each_pass(whole, pass => {
      invariant differ_only_in(records, old records, @block_size, 0, batch.blocks)

      for step in steps {
        invariant differ_only_in(records, old records, @block_size, 0, batch.blocks)

        step.unpack(layout, pass, memory, edit records)
      }
    })
  }

  if whole.blocks != batch.blocks {
    last = batch.blocks.bit_width() - 1
    @unpack_last(layout, batch.first + last, memory, edit records[last * @block_size..])
    prove records.size < last * @block_size + @block_size and has_bit(batch.blocks, last)
  }
}

// Like `unpack`, for one block whose records start `rest`.
pub inline fn Converter.unpack_one(
  self,
  layout: Layout,
  block: Size,
  memory: [u8],
  edit rest: [u8],
) {
  claim terminates
  claim every at in @block_size..rest.size { rest[at] == (old rest)[at] }

  if rest.size >= @block_size {
    @unpack_block(layout, block, memory, edit rest[..@block_size])
  } else {
    @unpack_last(layout, block, memory, edit rest)
  }
}

// Like `unpack_one`, for a block that has too few records.
simd fn Converter.unpack_last(self, layout: Layout, block: Size, memory: [u8], edit rest: [u8]) {
  if @block_size > max_padded_size and @method is :stepped(steps) {
    for step in steps { step.unpack_last(layout, block, memory, edit rest) }
    return
  }

  var padded = [u8(0); max_padded_size]
  padded[..rest.size].copy_from(rest)
  @unpack_block(layout, block, memory, edit padded[..@block_size])
  rest.copy_from(padded[..rest.size])
}

// Returns whether the records go at least as far as the batch's last block.
fn Converter.reaches(self, batch: Batch, records_size: Size) -> Bool {
  (batch.blocks.bit_width() - 1) * @block_size < records_size
}

// Leaves out the batch's last block, if the records end partway through that.
fn Converter.whole_blocks(self, batch: Batch, records_size: Size) -> Batch {
  count = batch.blocks.bit_width()
  if count * @block_size <= records_size { return batch }
  Batch { ..batch, blocks: batch.blocks ^ (u64(1) << (count - 1)) }
}

// Returns the last few records, and zeros for the rest of their block.
fn Converter.padded(self, rest: [u8]) -> List<u8> {
  var records = List.filled(@block_size, u8(0))
  records[..rest.size].copy_from(rest)
  records
}

inline fn Converter.unpack_block(
  self,
  layout: Layout,
  block: Size,
  memory: [u8],
  edit records: [u8],
) {
  match @method {
    :shuffled(shuffles) =>
      shuffles.unpack_one(memory[shuffles.start_of(layout, block)..], edit records)
    :stepped([step]) => step.unpack_one(layout, block, memory, edit records)
    :stepped(steps) => unpack_steps(steps, layout, block, memory, edit records)
  }
}

simd fn unpack_steps(steps: [Step], layout: Layout, block: Size, memory: [u8], edit records: [u8]) {
  for step in steps { step.unpack_one(layout, block, memory, edit records) }
}

inline fn Step.pack(self, layout: Layout, batch: Batch, records: [u8], edit memory: [u8]) {
  match self {
    :transposed(tile) => match tile.width {
      16 => tile.pack<16>(layout, batch, records, edit memory)
      8 => tile.pack<8>(layout, batch, records, edit memory)
      4 => tile.pack<4>(layout, batch, records, edit memory)
      2 => tile.pack<2>(layout, batch, records, edit memory)
      else => tile.pack<1>(layout, batch, records, edit memory)
    }
    :copied(copier) => copier.pack(layout, batch, records, edit memory)
  }
}

inline fn Step.pack_one(
  self,
  layout: Layout,
  block: Size,
  records: [u8],
  start: Size,
  edit bytes: [u8],
) {
  match self {
    :transposed(tile) => match tile.width {
      16 => tile.pack_one<16>(layout, block, records, start, edit bytes)
      8 => tile.pack_one<8>(layout, block, records, start, edit bytes)
      4 => tile.pack_one<4>(layout, block, records, start, edit bytes)
      2 => tile.pack_one<2>(layout, block, records, start, edit bytes)
      else => tile.pack_one<1>(layout, block, records, start, edit bytes)
    }
    :copied(copier) => copier.pack_one(records, edit bytes)
  }
}

inline fn Step.unpack(self, layout: Layout, batch: Batch, memory: [u8], edit records: [u8]) {
  claim differ_only_in(records, old records, @block_size(), 0, batch.blocks)

  match self {
    :transposed(tile) => match tile.width {
      16 => tile.unpack<16>(layout, batch, memory, edit records)
      8 => tile.unpack<8>(layout, batch, memory, edit records)
      4 => tile.unpack<4>(layout, batch, memory, edit records)
      2 => tile.unpack<2>(layout, batch, memory, edit records)
      else => tile.unpack<1>(layout, batch, memory, edit records)
    }
    :copied(copier) => copier.unpack(layout, batch, memory, edit records)
  }
}

inline fn Step.unpack_one(self, layout: Layout, block: Size, memory: [u8], edit records: [u8]) {
  match self {
    :transposed(tile) => match tile.width {
      16 => tile.unpack_one<16>(layout, block, memory, edit records)
      8 => tile.unpack_one<8>(layout, block, memory, edit records)
      4 => tile.unpack_one<4>(layout, block, memory, edit records)
      2 => tile.unpack_one<2>(layout, block, memory, edit records)
      else => tile.unpack_one<1>(layout, block, memory, edit records)
    }
    :copied(copier) =>
      copier.unpack(layout, Batch { first: block, blocks: 1 }, memory, edit records)
  }
}

inline fn Step.unpack_last(self, layout: Layout, block: Size, memory: [u8], edit rest: [u8]) {
  match self {
    :transposed(tile) => match tile.width {
      16 => tile.unpack_last<16>(layout, block, memory, edit rest)
      8 => tile.unpack_last<8>(layout, block, memory, edit rest)
      4 => tile.unpack_last<4>(layout, block, memory, edit rest)
      2 => tile.unpack_last<2>(layout, block, memory, edit rest)
      else => tile.unpack_last<1>(layout, block, memory, edit rest)
    }
    :copied(copier) => copier.unpack_last(layout, block, memory, edit rest)
  }
}
