import random
import ./runs { Slot }
import ../plan { Plan }
import ../test/samples

// The plain versions move a byte at a time.
fn plain_pack(record_size: Size, runs: [Run], records: [u8]) -> List<u8> {
  var blocks = List<u8>()
  for block in records.chunks(32 * record_size) {
    for run in runs {
      for record in block.chunks(record_size) {
        for i in 0..run.size { blocks.push(record[run.offset + i]) }
      }
    }
  }

  blocks
}

fn plain_unpack(record_size: Size, runs: [Run], blocks: [u8], edit records: [u8]) {
  var at = 0
  for first in 0..records.size / record_size by 32 {
    for run in runs {
      for record in first..first + 32 {
        for i in 0..run.size {
          records[record * record_size + run.offset + i] = blocks[at]
          at += 1
        }
      }
    }
  }
}

// Numbers the runs, and puts them one after another in a single group's block.
fn in_one_group(runs: [Run]) -> List<Run> {
  List.filled_by(runs.size, i => Run {
    ..runs[i],
    number: i,
    at: 32 * runs[..i].sum(run => run.size),
  })
}

// Both directions write over noise, to show a byte that's missed or one that's wrongly changed.
fn expect_plain_answers(record_size: Size, given: [Run], block_count: Size, edit rng: random.Rng) {
  runs = in_one_group(given)
  stride = 32 * runs.sum(run => run.size)
  slots = runs.map(run => Slot { size: run.size, at: run.at, stride, group: 0 })

  // allow(slow-guard): it's only a test.
  layout = Layout { block_count, size: max(block_count, 1) * stride, slots }
  batch = Batch { first: 0, blocks: (u64(1) << block_count) - 1 }
  converter = Converter(record_size, runs)

  records = samples.noise(edit rng, block_count * 32 * record_size)
  expected_blocks = plain_pack(record_size, runs, records)
  var blocks = samples.noise(edit rng, layout.size)
  converter.pack(layout, batch, records, edit blocks)
  expect blocks[..block_count * stride] == expected_blocks

  var target = samples.noise(edit rng, records.size)
  var expected_target = copy target
  if block_count > 0 { converter.unpack(layout, batch, blocks, edit target) }
  plain_unpack(record_size, runs, blocks, edit expected_target)
  expect target == expected_target
  if block_count == 0 { return }

  // The last block may be cut short.
  count = 1 + rng.below(32)
  size = records.size - (32 - count) * record_size
  last = block_count - 1
  var alone = samples.noise(edit rng, stride)
  converter.pack_one(
    layout,
    last,
    records[last * 32 * record_size..size],
    last * stride,
    edit alone,
  )
  for run in runs {
    expect alone[run.at..][..count * run.size]
      == blocks[last * stride + run.at..][..count * run.size]
  }

  target = samples.noise(edit rng, size)
  expected_target[..size].copy_from(target)
  converter.unpack(layout, batch, blocks, edit target)
  plain_unpack(record_size, runs, blocks, edit expected_target)
  expect target == expected_target[..size]
}

test "any group, and any whole record, is converted as the plain versions do it" (seed: u64) {
  var rng = random.new(seed)
  sample = samples.any_sample(edit rng)
  groups = Plan(sample.record_size, sample.fields, sample.loops).groups
  for group in groups {
    expect_plain_answers(sample.record_size, group.runs, rng.below(7), edit rng)
  }

  expect_plain_answers(sample.record_size, groups.flat_map(group => group.runs), 2, edit rng)
}

fn steps_of(record_size: Size, runs: [Run]) -> List<Step> {
  if Converter(record_size, runs).method is :stepped(steps) { steps } else { [] }
}

fn run_at(offset: Size, size: Size) -> Run { Run { number: 0, offset, size, at: 0 } }

test "a field of each size" {
  var rng = random.new(1)
  margin = each(3, 16)
  for size in 1..=70 {
    expect_plain_answers(size + margin, [run_at(2, size)], 5, edit rng)
  }
}

// `count` fields of one size, of which the first is at `offset`.
fn evenly_spaced(offset: Size, size: Size, spacing: Size, count: Size) -> List<Run> {
  List.filled_by(count, i => run_at(offset + i * spacing, size))
}

test "like fields at each alignment, with and without holes, up to the record's end" {
  var rng = random.new(1)
  size = each(1, 2, 4, 8)
  spacing = size * each(1, 2)
  for record_size in [15, 16, 17, 23, 32, 41] {
    for offset in 0..size {
      count = (record_size - offset - size) / spacing + 1
      expect_plain_answers(record_size, evenly_spaced(offset, size, spacing, count), 5, edit rng)
    }
  }
}

test "like fields in a large record are transposed, and not copied" {
  size = each(1, 2, 4, 8)
  steps = steps_of(35, evenly_spaced(3, size, size, 32 / size))
  expect steps.size == 2 and steps.all(step => step is :transposed(_))
}

test "every way to cut up a small record, with all of the fields or every other one" {
  var rng = random.new(1)
  size = each(1..=6)
  for cuts in 0..1 << (size - 1) {
    var all = List<Run>(), others = List<Run>(), offset = 0
    for end in 1..=size {
      if end < size and (cuts >> (end - 1)) % 2 == 0 { continue }
      run = run_at(offset, end - offset)
      if all.size % 2 == 0 { others.push(run) }
      all.push(run)
      offset = end
    }

    expect (Converter(size, in_one_group(all)).method is :shuffled(_)) == (size <= 4)
    expect_plain_answers(size, all, 5, edit rng)
    expect_plain_answers(size, others, 5, edit rng)
  }
}

test "the overlapping windows of small records don't undo one another" {
  var rng = random.new(1)
  size = each(1, 2)
  offset = each(0, 1)
  for record_size in offset + 6 * size..16 {
    runs = evenly_spaced(offset, size, size, (record_size - offset) / size)
    expect steps_of(record_size, runs) is [:transposed(_)]
    expect_plain_answers(record_size, runs, 3, edit rng)
  }
}

test "a window that's moved back from the record's end keeps the fields before it" {
  var rng = random.new(1)
  sizes: [Size; 7] = [8, 4, 2, 1, 1, each(1, 2, 3), each(1, 2, 4, 8)]
  runs = List.filled_by(sizes.size, i => run_at(sizes[..i].sum(), sizes[i]))
  expect_plain_answers(sizes.sum(), runs, 2, edit rng)
}
