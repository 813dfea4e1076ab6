// Moves some of a record's runs between records and blocks.
//
// Packing fills blocks from records, and unpacking writes blocks to records. The two mirror each
// other, here and in each kind of step. Both come in three forms:
// - `_many` loops over a batch of blocks.
// - `_full` is straight-line code for one block that has all 32 records.
// - `_partial` is for a last block that has fewer. Nothing else handles such a block.

import ./copies { Copier }
import ./runs {
  Batch, Layout, Run, block_ends, differ_only_in, lane_count, pass_bytes, word_blocks,
}
import ./steps { PackFull, PackMany, PackPartial, Step, UnpackFull, UnpackMany, UnpackPartial }
import ./tables { Table }
import ./tiles
import ./vectors { half_size }

pub type Converter {
  // The size of a block's records.
  pub readonly block_size: Size,
  // Each step is run on this many blocks before the next.
  pass_blocks: PassBlocks = word_blocks,
  method: Method,
} where method.is_for(block_size)

// A table, or a tile whose window is wider than a record, only works on a full block. So a partial
// block of records up to the widest window's size is padded to a full one, on the stack. Larger
// records would be slow to copy, so there each step takes just its own bytes of them.
const max_padded_size = lane_count * half_size

type PassBlocks = Int where 1 <= it <= word_blocks

type Method = shuffled(Box<Table>) | stepped(List<Step>)

fn Method.is_for(self, block_size: Size) -> Bool {
  match self {
    :shuffled(shuffles) => lane_count * shuffles.record_size == block_size
    :stepped(steps) => steps.all(step => step.block_size() == block_size)
  }
}

// Returns whether the runs of a converter for such records have to be one group.
pub fn is_by_group(record_size: Size) -> Bool { record_size <= tables.max_record_size }

pub fn Converter.new(record_size: Size, runs: [Run]) -> Converter {
  block_size = lane_count * record_size
  if is_by_group(record_size) {
    return Converter { block_size, method: :shuffled(Box.of(Table(record_size, runs))) }
  }

  is_whole = runs.sum(run => run.size) == record_size
  covering = tiles.cover(record_size, runs, is_whole)
  left =
    runs.filter(run => not tiles.fits(run)).map(run => Step.copied(Copier { record_size, run }))
  steps = covering.map(Step.transposed) + left
  pass_blocks = if steps.size == 1 {
    word_blocks
  } else {
    (pass_bytes / block_size).clamp(1, word_blocks)
  }

  // allow(slow-guard): it looks at each step once, as making them does.
  Converter { block_size, pass_blocks, method: :stepped(steps) }
}

// Fills blocks from their records. A spare lane either becomes zero or keeps its value.
pub inline fn Converter.pack(self, layout: Layout, batch: Batch, records: [u8], edit memory: [u8]) {
  require layout.size <= memory.size, @reaches(batch, records.size)
  claim terminates

  if batch.has_one_block() {
    bit = batch.blocks.trailing_zeros()
    @pack_one(layout, batch.first + bit, records[bit * @block_size..], 0, edit memory)
  } else {
    @pack_many(layout, batch, records, edit memory)
  }
}

// Writes blocks to their records. The bytes of other runs keep their values.
pub inline fn Converter.unpack(
  self,
  layout: Layout,
  batch: Batch,
  memory: [u8],
  edit records: [u8],
) {
  require batch.blocks != 0, layout.size <= memory.size, @reaches(batch, records.size)
  claim terminates
  claim differ_only_in(records, old records, @block_size, 0, batch.blocks)

  if batch.has_one_block() {
    bit = batch.blocks.trailing_zeros()
    @unpack_one(layout, batch.first + bit, memory, edit records[bit * @block_size..])
  } else {
    @unpack_many(layout, batch, memory, edit records)
  }
}

simd fn Converter.pack_many(self, layout: Layout, batch: Batch, records: [u8], edit memory: [u8]) {
  full = @full_blocks(batch, records.size)
  match @method {
    :shuffled(shuffles) => shuffles.pack_many(layout, full, records, edit memory)
    :stepped(steps) => @each_pass(full, pass => {
      for step in steps {
        step.run(PackMany { batch: pass }, layout, records, edit memory)
      }
    })
  }

  if full.blocks != batch.blocks {
    last = batch.blocks.bit_width() - 1
    @pack_partial(layout, batch.first + last, records[last * @block_size..], 0, edit memory)
  }
}

simd fn Converter.unpack_many(
  self,
  layout: Layout,
  batch: Batch,
  memory: [u8],
  edit records: [u8],
) {
  claim differ_only_in(records, old records, @block_size, 0, batch.blocks)

  full = @full_blocks(batch, records.size)
  match @method {
    :shuffled(shuffles) => shuffles.unpack_many(layout, full, memory, edit records)
    :stepped(steps) => @each_pass(full, pass => {
      invariant differ_only_in(records, old records, @block_size, 0, batch.blocks)

      for step in steps {
        invariant differ_only_in(records, old records, @block_size, 0, batch.blocks)

        step.run(UnpackMany { batch: pass }, layout, memory, edit records)
      }
    })
  }

  if full.blocks != batch.blocks {
    last = batch.blocks.bit_width() - 1
    @unpack_partial(layout, batch.first + last, memory, edit records[last * @block_size..])
    prove records.size < last * @block_size + @block_size and has_bit(batch.blocks, last)
  }
}

// Like `pack`, for one block whose records start `rest`. `bytes` is the layout's memory from
// `start` on, so a caller can lend just the block that's to be filled.
pub simd fn Converter.pack_one(
  self,
  layout: Layout,
  block: Size,
  rest: [u8],
  start: Size,
  edit bytes: [u8],
) {
  require rest.size >= @record_size()
  claim terminates

  if rest.size >= @block_size {
    @pack_full(layout, block, rest[..@block_size], start, edit bytes)
  } else {
    @pack_partial(layout, block, rest, start, edit bytes)
  }
}

// Like `unpack`, for one block whose records start `rest`.
pub inline fn Converter.unpack_one(
  self,
  layout: Layout,
  block: Size,
  memory: [u8],
  edit rest: [u8],
) {
  claim terminates
  claim every at in @block_size..rest.size { rest[at] == (old rest)[at] }

  if rest.size >= @block_size {
    @unpack_full(layout, block, memory, edit rest[..@block_size])
  } else {
    @unpack_partial(layout, block, memory, edit rest)
  }
}

inline fn Converter.pack_full(
  self,
  layout: Layout,
  block: Size,
  records: [u8],
  start: Size,
  edit bytes: [u8],
) {
  match @method {
    :shuffled(shuffles) => shuffles.pack_full(layout, block, records, start, edit bytes)
    :stepped(steps) => for step in steps {
      step.run(PackFull { block, start }, layout, records, edit bytes)
    }
  }
}

inline fn Converter.unpack_full(
  self,
  layout: Layout,
  block: Size,
  memory: [u8],
  edit records: [u8],
) {
  match @method {
    :shuffled(shuffles) => shuffles.unpack_full(layout, block, memory, edit records)
    :stepped([step]) => step.run(UnpackFull { block }, layout, memory, edit records)
    :stepped(steps) => unpack_steps(steps, layout, block, memory, edit records)
  }
}

// `unpack_full` is inlined in the loops that write back, so this keeps another loop out of them.
simd fn unpack_steps(steps: [Step], layout: Layout, block: Size, memory: [u8], edit records: [u8]) {
  for step in steps { step.run(UnpackFull { block }, layout, memory, edit records) }
}

inline fn Converter.pack_partial(
  self,
  layout: Layout,
  block: Size,
  rest: [u8],
  start: Size,
  edit bytes: [u8],
) {
  if @block_size > max_padded_size and @method is :stepped(steps) {
    for step in steps {
      step.run(PackPartial { block, start }, layout, rest, edit bytes)
    }

    return
  }

  var padded = [u8(0); max_padded_size]
  padded[..rest.size].copy_from(rest)
  @pack_full(layout, block, padded[..@block_size], start, edit bytes)
}

simd fn Converter.unpack_partial(self, layout: Layout, block: Size, memory: [u8], edit rest: [u8]) {
  if @block_size > max_padded_size and @method is :stepped(steps) {
    for step in steps { step.run(UnpackPartial { block }, layout, memory, edit rest) }
    return
  }

  var padded = [u8(0); max_padded_size]
  padded[..rest.size].copy_from(rest)
  @unpack_full(layout, block, memory, edit padded[..@block_size])
  rest.copy_from(padded[..rest.size])
}

fn Converter.record_size(self) -> Size { @block_size / lane_count }

// Returns whether the batch's last block has at least one of the records.
fn Converter.reaches(self, batch: Batch, records_size: Size) -> Bool {
  (batch.blocks.bit_width() - 1) * @block_size + @record_size() <= records_size
}

// Leaves out the batch's last block, if the records end partway through that.
fn Converter.full_blocks(self, batch: Batch, records_size: Size) -> Batch {
  count = batch.blocks.bit_width()
  if count * @block_size <= records_size { return batch }
  Batch { ..batch, blocks: batch.blocks ^ (u64(1) << (count - 1)) }
}

inline fn Converter.each_pass(self, batch: Batch, visit: fn(Batch)) {
  window = u64.max_value() >> (word_blocks - @pass_blocks)
  var left = batch.blocks
  while left != 0 {
    invariant left & batch.blocks == left
    decreases left

    blocks = left & (window <<% left.trailing_zeros())
    left ^= blocks
    visit(Batch { ..batch, blocks })
  }
}
