// Moves one group's fields between records and blocks.

import ./copies
import ./runs { Batch, Run, lane_count }
import ./tables { Table }
import ./tiles { Tile }
import ./vectors { half_size }

// The steps may need `slack` more bytes after the records of their last block.
pub type Converter { record_size: Size, block_size: Size, slack: Size, steps: List<Step> }

type Step = shuffled(Table) | transposed(Tile) | copied(Run)

// The runs have to fill a block.
pub fn Converter.new(record_size: Size, runs: [Run]) -> Converter {
  block_size = lane_count * runs.sum(run => run.size)
  steps = choose_steps(record_size, runs)
  slack = if steps.any(step => step is :transposed(_)) { tiles.overhang(record_size) } else { 0 }
  Converter { record_size, block_size, slack, steps }
}

fn choose_steps(record_size: Size, runs: [Run]) -> List<Step> {
  if record_size < half_size and runs.size <= tables.max_runs {
    return [:shuffled(Table(record_size, runs))]
  }

  (covering, left) = tiles.cover(record_size, runs)
  covering.map(Step.transposed) + left.map(Step.copied)
}

// Fills blocks from their records, and any spare lanes with zeros.
pub fn Converter.pack(self, records: [u8], edit blocks: [u8]) {
  require blocks.size == @blocks_size(records.size)

  whole = @whole_blocks(records.size)
  @pack_whole(whole, records, edit blocks)

  rest = records[whole.records_size()..]
  if rest.is_empty() { return }
  padded = @padded(rest)
  @pack_whole(@whole_blocks(padded.size), padded, edit blocks[whole.blocks_size()..])
}

// Writes blocks to their records. The bytes of other groups keep their values.
pub fn Converter.unpack(self, blocks: [u8], edit records: [u8]) {
  require blocks.size == @blocks_size(records.size)

  whole = @whole_blocks(records.size)
  @unpack_whole(whole, blocks, edit records)

  edit rest = records[whole.records_size()..]
  if rest.is_empty() { return }
  var padded = @padded(rest)
  @unpack_whole(@whole_blocks(padded.size), blocks[whole.blocks_size()..], edit padded)
  rest.copy_from(padded[..rest.size])
}

fn Converter.blocks_size(self, records_size: Size) -> Int {
  records_size.ceil_div(lane_count * @record_size) * @block_size
}

fn Converter.whole_blocks(self, records_size: Size) -> Batch {
  block_count = max(0, records_size - @slack) / (lane_count * @record_size)
  Batch { block_count, block_size: @block_size, record_size: @record_size }
}

// The steps only know whole blocks, so they work on a copy of the last few records. That copy is as
// far as a spare lane ever gets.
fn Converter.padded(self, rest: [u8]) -> List<u8> {
  var records = List.filled(rest.size.round_up(lane_count * @record_size) + @slack, u8(0))
  records[..rest.size].copy_from(rest)
  records
}

fn Converter.pack_whole(self, batch: Batch, records: [u8], edit blocks: [u8]) {
  for step in @steps {
    match step {
      :shuffled(shuffles) => shuffles.pack(batch, records, edit blocks)
      :transposed(tile) => tile.pack(batch, records, edit blocks)
      :copied(run) => copies.pack(run, batch, records, edit blocks)
    }
  }
}

fn Converter.unpack_whole(self, batch: Batch, blocks: [u8], edit records: [u8]) {
  for step in @steps {
    match step {
      :shuffled(shuffles) => shuffles.unpack(batch, blocks, edit records)
      :transposed(tile) => tile.unpack(batch, blocks, edit records)
      :copied(run) => copies.unpack(run, batch, blocks, edit records)
    }
  }
}
