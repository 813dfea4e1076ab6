// Converts small records by tables of byte shuffles, whatever sizes their fields have.
//
// One load covers several small records, so each vector of the result can be picked out of a few
// vectors of the source. The picks are worked out once, and are the same for every block.

import ./copies
import ./runs { Batch, Run, lane_count, vector_size }
import ./vectors { Vector, half_size, skip, zeros }

// The picks and positions of this many inputs stay in registers.
const max_inputs = 4

// A vector needs about one input for each run, so a table is only quick up to this many runs.
pub const max_runs = 5

// Each shuffle is set up once and then run on every block, which is twice as quick as the other way
// around. But for the few blocks of a scattered write-back, that costs more than copying would.
const min_unpack_blocks = 4

pub type Table { runs: List<Run>, packing: List<Shuffle>, unpacking: List<Shuffle> }

// Writes the vector at `at`, apart from the bytes that the mask skips.
type Shuffle { at: Size, inputs: List<Input>, mask: Vector? }

// A vector whose halves are loaded from `low` and `high`, and the bytes to take from it.
type Input { low: Size = 0, high: Size = 0, picks: Vector = [skip; vector_size] }

pub fn Table.new(record_size: Size, runs: [Run]) -> Table {
  // For each byte of a block, where it is among the records, and the other way around.
  var in_records = List<Size?>.filled(lane_count * runs.sum(run => run.size), none)
  var in_block = List<Size?>.filled(lane_count * record_size, none)
  for run in runs {
    for i in 0..lane_count * run.size {
      position = i / run.size * record_size + run.offset + i % run.size
      in_records[run.at + i] = position
      in_block[position] = run.at + i
    }
  }

  Table { runs, packing: plan_shuffles(in_records), unpacking: plan_shuffles(in_block) }
}

// `origins` says where each byte of the result comes from. A byte with none keeps its value.
fn plan_shuffles(origins: [Size?]) -> List<Shuffle> {
  var shuffles = List<Shuffle>()
  for at in 0..origins.size by vector_size {
    all_inputs = find_inputs(origins[at..at + vector_size])
    for inputs in all_inputs.chunks(max_inputs) {
      var mask = [skip; vector_size]
      for input in inputs {
        for k in 0..vector_size { mask[k] &= input.picks[k] }
      }

      shuffles.push(Shuffle { at, inputs, mask: if mask.has(skip) { some(mask) } else { none } })
    }
  }

  shuffles
}

// Each load starts at a multiple of its size, so none goes past the end of a block.
fn find_inputs(origins: [Size?]) -> List<Input> {
  var inputs = List<Input>()
  for half in 0..2 {
    var starts = List<Size>()
    for k in half * half_size..(half + 1) * half_size {
      origin = origins[k] else continue
      start = origin - origin % half_size
      i = starts.find(start) else starts.size
      starts.push_unique(start)

      inputs.grow_to(i + 1, Input {})
      inputs[i].picks[k] = u8(origin - start)
      if half == 0 { inputs[i].low = start } else { inputs[i].high = start }
    }
  }

  inputs
}

// How many blocks there are, and how many bytes each takes on either side.
type Strides { count: Size, source: Size, target: Size }

pub fn Table.pack(self, batch: Batch, records: [u8], edit blocks: [u8]) {
  strides = Strides {
    count: batch.block_count,
    source: lane_count * batch.record_size,
    target: batch.block_size,
  }

  for shuffle in @packing { shuffle.apply(strides, records, edit blocks) }
}

pub fn Table.unpack(self, batch: Batch, blocks: [u8], edit records: [u8]) {
  if batch.block_count < min_unpack_blocks {
    for run in @runs { copies.unpack(run, batch, blocks, edit records) }
    return
  }

  strides = Strides {
    count: batch.block_count,
    source: batch.block_size,
    target: lane_count * batch.record_size,
  }

  for shuffle in @unpacking { shuffle.apply(strides, blocks, edit records) }
}

fn Shuffle.apply(self, strides: Strides, source: [u8], edit target: [u8]) {
  match @inputs.size {
    1 => shuffle_blocks<1>(self, strides, source, edit target)
    2 => shuffle_blocks<2>(self, strides, source, edit target)
    3 => shuffle_blocks<3>(self, strides, source, edit target)
    else => shuffle_blocks<max_inputs>(self, strides, source, edit target)
  }
}

simd fn shuffle_blocks<n>(shuffle: Shuffle, strides: Strides, source: [u8], edit target: [u8]) {
  require shuffle.inputs.size == n

  var picks = [zeros; n], lows = [Size(0); n], highs = [Size(0); n]
  for i in 0..n {
    picks[i] = vectors.load(shuffle.inputs[i].picks, 0)
    lows[i] = shuffle.inputs[i].low
    highs[i] = shuffle.inputs[i].high
  }

  is_partial = shuffle.mask is not none
  mask = shuffle.mask else zeros
  for number in 0..strides.count {
    start = number * strides.source
    var vector = zeros
    for i in 0..n {
      picked =
        vectors.pick(vectors.load_halves(source, start + lows[i], start + highs[i]), picks[i])
      for k in 0..vector_size { vector[k] |= picked[k] }
    }

    at = number * strides.target + shuffle.at
    if is_partial {
      vector = vectors.blend(vectors.load(target, at), vector, mask)
    }

    vectors.store(edit target, at, vector)
  }
}
