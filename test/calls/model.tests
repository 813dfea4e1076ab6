// Compares the package, as its users see it, with a plain array of records.

import random { Rng }
import recordlanes { Field, Group, Lanes, Loop, Plan, ReceivedRecord }
import ../samples { Sample, catch_up, cut_or_extend, noise }

// An edit's numbers pick a field and a block.
type Step =
  | overwrite(u8, u8)
  | write_back
  | load(u8)
  | append(u8)
  | remove_in_order(Pick)
  | remove_by_filling(Pick)
  | undo(Pick)

// Which records to remove, or blocks to undo.
type Pick = few | half | tail | stretch | everything

type Model {
  sample: Sample,
  records: List<u8>,
  // The records as of the last load or write-back.
  saved: List<u8>,
  // The field and block of each change that hasn't been written back.
  edits: List<(Text, Int)> = [],
  // The blocks that have received a record since then.
  received: List<Int> = [],
}

fn Model.new(take sample: Sample, take records: List<u8>) -> Model {
  Model { sample, saved: records, records }
}

fn Model.count(self) -> Int { @records.size / @sample.record_size }

fn Model.records_of(self, block: Int) -> List<Int> {
  first = 32 * block
  List.filled_by(min(32, @count() - first), lane => first + lane)
}

fn Model.start(self, record: Int, field: Field) -> Int {
  record * @sample.record_size + field.offset
}

// A byte that's in no field travels with the unused fields.
fn Model.is_in(self, group: Group, offset: Int) -> Bool {
  owner = @sample.fields.first_where(field => field.offset <= offset < field.offset + field.size)
  if owner is some(field) { group.fields.has(field.name) } else { not group.is_used }
}

// Checks what the run held, and then fills all of it with noise, including any spare lanes.
fn overwrite(edit lanes: Lanes, edit model: Model, field: Field, block: Int, edit rng: Rng) {
  column = lanes.plan.raw_column(field.name)
  run = noise(edit rng, 32 * field.size)
  for lane, record in model.records_of(block) {
    start = model.start(record, field)
    edit value = model.records[start..start + field.size]
    expect lanes.bytes(column, block).chunk(lane, field.size) == value
    value.copy_from(run.chunk(lane, field.size))
  }

  lanes.edit_bytes(column, block).copy_from(run)
  model.edits.push((field.name, block))
}

// Copies the bytes of a block's records that are in the same group as a field.
fn Model.copy_group(self, plan: Plan, name: Text, block: Int, source: [u8], edit target: [u8]) {
  group = plan.groups.first_where(each => each.fields.has(name)) else panic("no group")
  for offset in 0..@sample.record_size {
    if not @is_in(group, offset) { continue }
    for record in @records_of(block) {
      at = record * @sample.record_size + offset
      target[at] = source[at]
    }
  }
}

fn Model.changed_blocks(self) -> List<Int> {
  Set.of(@edits.map(each => each.1) + @received).keys().sorted()
}

// The target is noise, so that even a write of an unchanged value shows.
fn write_back(edit lanes: Lanes, edit model: Model, edit rng: Rng) {
  var target = noise(edit rng, model.records.size)
  var expected = copy target
  for (name, block) in model.edits {
    model.copy_group(lanes.plan, name, block, model.records, edit expected[..])
  }

  block_size = 32 * model.sample.record_size
  for block in model.received {
    expected.chunk_up_to(block, block_size).copy_from(model.records.chunk_up_to(block, block_size))
  }

  blocks = model.changed_blocks()
  expect lanes.changed_blocks().map(Int) == blocks
  expect lanes.write_back(edit target) == blocks.size
  expect target == expected
  model.edits.clear()
  model.received.clear()
  model.saved = model.records
}

// Returns the bytes of each field in the last block's spare lanes.
fn spare_lanes(lanes: Lanes, fields: [Field]) -> List<u8> {
  if lanes.block_count() == 0 { return [] }

  last = lanes.block_count() - 1
  fields.flat_map(field => {
    lanes.bytes(lanes.plan.raw_column(field.name), last)[lanes.records_in(last) * field.size..]
      .list()
  })
}

// The array is noise, apart from the bytes that writing these blocks back would overwrite.
fn undo(edit lanes: Lanes, edit model: Model, blocks: [Int], edit rng: Rng) {
  var array = noise(edit rng, model.records.size), spare = spare_lanes(lanes, model.sample.fields)
  if blocks.first_where(each => model.received.has(each)) is some(first) {
    expect lanes.undo(array, blocks) fails ReceivedRecord { block } and block == first
  } else {
    for (name, block) in model.edits {
      if blocks.has(block) {
        model.copy_group(lanes.plan, name, block, model.saved, edit array[..])
      }
    }

    undone = model.changed_blocks().filter(block => blocks.has(block))
    expect lanes.undo(array, blocks) == undone.size

    size = model.sample.record_size
    for record in undone.flat_map(block => model.records_of(block)) {
      model.records.chunk(record, size).copy_from(model.saved.chunk(record, size))
    }

    model.edits.retain(each => not blocks.has(each.1))
    if undone.has(lanes.block_count() - 1) { spare.fill(0) }
  }

  expect lanes.changed_blocks().map(Int) == model.changed_blocks()
  expect lanes.to_records() == model.records and spare_lanes(lanes, model.sample.fields) == spare
}

// Checks what a call that added or removed a record has left.
fn expect_resized(lanes: Lanes, model: Model) {
  block_count = model.count().ceil_div(32)
  expect lanes.record_count == model.count() and lanes.block_count() == block_count
  expect lanes.offset_of(block_count) == model.records.size and lanes.to_records() == model.records
  if block_count == 0 { return }

  last = block_count - 1
  used = model.records_of(last).size
  expect lanes.records_in(last) == used
  for field in model.sample.fields {
    spare = lanes.bytes(lanes.plan.raw_column(field.name), last)[used * field.size..]
    expect spare.all(byte => byte == 0)
  }
}

fn append(edit lanes: Lanes, edit model: Model, count: Size, edit rng: Rng) {
  records = noise(edit rng, count * model.sample.record_size)
  for record in model.count()..model.count() + count { model.received.push_unique(record / 32) }
  model.records.extend(records)
  lanes.append(records)
  if count > 0 { expect_resized(lanes, model) }
}

// Returns some numbers below `count`, in any order and with some repeats.
fn Pick.numbers(self, count: Size, edit rng: Rng) -> List<Int> {
  if count == 0 { return [] }

  everything = List.filled_by(count, i => i)
  var numbers: List<Int> = match self {
    :few => List.filled_by(rng.below(4), _ => rng.below(count))
    :half => everything.filter(_ => rng.below(2) == 0)
    :tail => everything.last_items(rng.below(70)).list()
    :stretch => everything[rng.below(count)..].first_items(rng.below(70)).list()
    :everything => everything
  }

  numbers.append(numbers.filter(_ => rng.below(8) == 0))
  rng.shuffle(edit numbers)
  numbers
}

// `order` has the old number of each record that remains.
fn Model.rearrange(edit self, order: [Int]) {
  @records = order.flat_map(record => @records.chunk(record, @sample.record_size).list())
  @edits.retain(each => 32 * each.1 < order.size)
  @received.retain(block => 32 * block < order.size)
  for now, before in order {
    if now != before { @received.push_unique(now / 32) }
  }
}

fn remove_in_order(edit lanes: Lanes, edit model: Model, numbers: [Int]) {
  gone = Set.of(numbers)
  model.rearrange(List.filled_by(model.count(), i => i).filter(record => not gone.has(record)))
  expect lanes.remove_in_order(numbers) == gone.size
  if gone.size > 0 { expect_resized(lanes, model) }
}

fn remove_by_filling(edit lanes: Lanes, edit model: Model, numbers: [Int]) {
  gone = Set.of(numbers)
  everything = List.filled_by(model.count(), i => i)
  var order = everything[..everything.size - gone.size].list()
  holes = order.filter(record => gone.has(record))
  for i, record in everything[order.size..].filter(each => not gone.has(each)) {
    order[holes[i]] = record
  }

  model.rearrange(order)
  expect lanes.remove_by_filling(numbers) == gone.size
  if gone.size > 0 { expect_resized(lanes, model) }
}

test "any steps leave the same records as they would in a plain array" (
  seed: u64,
  steps: List<Step>,
) {
  var rng = random.new(seed)
  sample = samples.any_sample(edit rng)
  var model = Model(sample, noise(edit rng, rng.below(160) * sample.record_size))
  var lanes = Lanes(Plan(sample.record_size, sample.fields, sample.loops), model.records)

  for step in steps {
    match step {
      :overwrite(field, block) => if not sample.fields.is_empty() and not model.records.is_empty() {
        chosen = sample.fields[Int(field) % sample.fields.size]
        overwrite(edit lanes, edit model, chosen, Int(block) % lanes.block_count(), edit rng)
      }
      :write_back => write_back(edit lanes, edit model, edit rng)
      :load(count) => {
        expect lanes.to_records() == model.records
        model = Model(sample, noise(edit rng, Int(count) * sample.record_size))
        lanes.load(model.records)
      }
      :append(count) => append(edit lanes, edit model, count, edit rng)
      :remove_in_order(pick) =>
        remove_in_order(edit lanes, edit model, pick.numbers(model.count(), edit rng))
      :remove_by_filling(pick) =>
        remove_by_filling(edit lanes, edit model, pick.numbers(model.count(), edit rng))
      :undo(pick) =>
        undo(edit lanes, edit model, pick.numbers(lanes.block_count(), edit rng), edit rng)
    }
  }

  expect lanes.to_records() == model.records
  write_back(edit lanes, edit model, edit rng)
}

// Changes about one block in `rarity`, in some of the fields.
fn expect_scattered_changes(sample: Sample, count: Size, rarity: Size, edit rng: Rng) {
  var model = Model(sample, noise(edit rng, count * sample.record_size))
  var lanes = Lanes(Plan(sample.record_size, sample.fields, sample.loops), model.records)
  for block in 0..lanes.block_count() {
    if rng.below(rarity) > 0 and block < lanes.block_count() - 1 { continue }
    for field in sample.fields {
      if rng.below(4) > 0 { overwrite(edit lanes, edit model, field, block, edit rng) }
    }
  }

  write_back(edit lanes, edit model, edit rng)
  expect lanes.changed_blocks() == [] and lanes.to_records() == model.records
}

fn two_fields(size: Size, loops: [Loop]) -> Sample {
  fields = [Field { name: "a", offset: 0, size: 1 }, Field { name: "b", offset: 1, size }]
  Sample { record_size: 1 + size, fields, loops }
}

test "scattered changes to more than 64 blocks are written back" {
  var rng = random.new(1)
  loops: List<Loop> =
    each([Loop { writes: ["a", "b"] }], [Loop { writes: ["a"] }, Loop { writes: ["b"] }])
  expect_scattered_changes(two_fields(each(2, 4), loops), 32 * 200 + 7, each(2, 25), edit rng)
}

test "scattered changes to more than 64 words of marks are written back" {
  var rng = random.new(1)
  expect_scattered_changes(two_fields(1, []), 32 * 64 * 66, 40, edit rng)
}

// This knows nothing of which blocks should be marked. A word of marks is for 2,048 records, so
// these arrays grow and shrink across a few words.
test "my own array catches up with the lanes, whenever I cut or extend it" (seed: u64) {
  var rng = random.new(seed)
  loops: List<Loop> = [Loop { writes: ["a"] }, Loop { writes: ["b"] }]
  sample = two_fields(1 + rng.below(5), loops[..rng.below(3)])
  var array = noise(edit rng, rng.below(5000) * sample.record_size)
  var lanes = Lanes(Plan(sample.record_size, sample.fields, sample.loops), array)

  for _ in 0..10 {
    pick = Pick.all[rng.below(Pick.all.size)]
    match rng.below(4) {
      0 => lanes.append(noise(edit rng, rng.below([40, 5000][rng.below(2)]) * sample.record_size))
      1 => lanes.remove_in_order(pick.numbers(lanes.record_count, edit rng))
      2 => lanes.remove_by_filling(pick.numbers(lanes.record_count, edit rng))
      else => for block in 0..lanes.block_count() {
        if rng.below(3) > 0 { continue }
        edit run = lanes.edit_bytes(lanes.plan.raw_column(sample.fields[rng.below(2)].name), block)
        run.copy_from(noise(edit rng, run.size))
      }
    }

    expect lanes.changed_blocks().all(block => block < lanes.block_count())
    choice = rng.below(3)
    if choice > 0 {
      cut_or_extend(edit array, lanes.offset_of(lanes.block_count()), edit rng)
    }

    if choice > 1 {
      lanes.write_back(edit array)
      expect array == lanes.to_records()
    }
  }

  catch_up(edit lanes, edit array)
  expect array == lanes.to_records()
}

test "changes stay pending as the lanes shrink and grow across a word of marks" {
  var rng = random.new(1)
  sample = two_fields(4, [Loop { writes: ["a"] }, Loop { writes: ["b"] }])
  var model = Model(sample, noise(edit rng, 32 * 66 * sample.record_size))
  var lanes = Lanes(Plan(sample.record_size, sample.fields, sample.loops), model.records)
  for block in 61..66 {
    overwrite(edit lanes, edit model, sample.fields[block % 2], block, edit rng)
  }

  remaining = each(32 * 63, 32 * 64 - 1, 32 * 64, 32 * 64 + 1)
  remove_by_filling(edit lanes, edit model, List.filled_by(32 * 66 - remaining, i => remaining + i))
  append(edit lanes, edit model, each(0, 1, 200), edit rng)
  write_back(edit lanes, edit model, edit rng)
}

fn overwrite_some(edit lanes: Lanes, edit model: Model, edit rng: Rng) {
  for block in 0..lanes.block_count() {
    for field in copy model.sample.fields {
      if rng.below(3) == 0 { overwrite(edit lanes, edit model, field, block, edit rng) }
    }
  }
}

// Generated steps seldom undo a block with many edits, or one that has been written back.
test "edits to any layout can be undone, before and after a write-back" (seed: u64) {
  var rng = random.new(seed)
  sample = samples.any_sample(edit rng)
  var model = Model(sample, noise(edit rng, rng.below(130) * sample.record_size))
  var lanes = Lanes(Plan(sample.record_size, sample.fields, sample.loops), model.records)
  for _ in 0..2 {
    overwrite_some(edit lanes, edit model, edit rng)
    undo(edit lanes, edit model, Pick.half.numbers(lanes.block_count(), edit rng), edit rng)
    write_back(edit lanes, edit model, edit rng)
  }
}

// This knows nothing of which blocks should be refused. The twin's records come and go as the
// lanes' do, but it only gets their edits at a write-back.
test "an undo that isn't refused leaves its block as if I had never edited it" (seed: u64) {
  var rng = random.new(seed)
  loops: List<Loop> = [Loop { writes: ["a"] }, Loop { writes: ["b"] }]
  sample = two_fields(1 + rng.below(5), loops[..rng.below(3)])
  block_size = 32 * sample.record_size
  var array = noise(edit rng, rng.below(5000) * sample.record_size)
  var lanes = Lanes(Plan(sample.record_size, sample.fields, sample.loops), array)
  var twin = copy lanes

  for _ in 0..6 {
    for block in 0..lanes.block_count() {
      edit run = lanes.edit_bytes(lanes.plan.raw_column(sample.fields[rng.below(2)].name), block)
      run[rng.below(run.size)] ^= 0x5a
    }

    numbers =
      [Pick.few, Pick.tail, Pick.stretch][rng.below(3)].numbers(lanes.record_count, edit rng)
    added = noise(edit rng, rng.below(70) * sample.record_size)
    match rng.below(3) {
      0 => {
        lanes.append(added)
        twin.append(added)
      }
      1 => {
        lanes.remove_in_order(numbers)
        twin.remove_in_order(numbers)
      }
      else => {
        lanes.remove_by_filling(numbers)
        twin.remove_by_filling(numbers)
      }
    }

    cut_or_extend(edit array, lanes.offset_of(lanes.block_count()), edit rng)
    var expected = lanes.to_records()
    unedited = twin.to_records()
    for block in 0..lanes.block_count() {
      if rng.below(4) == 0 { continue }
      lanes.undo(array, [block]) catch ReceivedRecord(_) { continue }
      expected.chunk_up_to(block, block_size).copy_from(unedited.chunk_up_to(block, block_size))
    }

    expect lanes.to_records() == expected
    if rng.below(3) == 0 {
      lanes.write_back(edit array)
      expect array == expected
      twin.load(array)
    }
  }
}

// With so few marks, writing back goes straight to each.
test "a few changes among many groups are written back and undone" (seed: u64) {
  var rng = random.new(seed)
  fields = List.filled_by(200, i => Field { name: "{i}", offset: i, size: 1 })
  loops = fields.map(field => Loop { writes: [field.name] })
  var model = Model(Sample { record_size: 200, fields, loops }, noise(edit rng, 200 * 70))
  var lanes = Lanes(Plan(200, fields, loops), model.records)
  for _ in 0..3 {
    for _ in 0..rng.below(4) {
      overwrite(edit lanes, edit model, fields[rng.below(200)], rng.below(3), edit rng)
    }

    undo(edit lanes, edit model, [rng.below(3)], edit rng)
    write_back(edit lanes, edit model, edit rng)
  }
}
