// Makes the fields, plans and arrays that the tests and the benchmarks share.

import random { Rng }
import recordlanes { Field, Lanes, Loop, Plan }

pub data Sample { record_size: Size, fields: List<Field>, loops: List<Loop> }

// Some samples have one size of field, as a list of points does. Others mix sizes and leave gaps.
pub fn any_sample(edit rng: Rng) -> Sample {
  sizes: [Size; 14] = [1, 1, 2, 2, 4, 4, 8, 8, 3, 7, 12, 16, 21, 70]
  usual_size = sizes[rng.below(8)]
  is_mixed = rng.below(2) == 0

  var fields = List<Field>(), end: Size = 0
  for i in 0..=rng.below([4, 10, 24][rng.below(3)]) {
    size = if is_mixed and rng.below(2) == 0 { sizes[rng.below(sizes.size)] } else { usual_size }
    if not is_mixed or rng.below(5) > 0 { fields.push(Field { name: "f{i}", offset: end, size }) }
    end += size
  }

  rng.shuffle(edit fields)
  loops = List.filled_by(rng.below(4), _ => any_loop(edit rng, fields))
  Sample { record_size: end, fields, loops }
}

fn any_loop(edit rng: Rng, fields: [Field]) -> Loop {
  var pass = Loop { runs: 10.pow(rng.below(4)) }
  for field in fields {
    choice = rng.below(3)
    if choice == 0 { pass.reads.push(field.name) }
    if choice == 1 { pass.writes.push(field.name) }
  }

  pass
}

// Returns a field of each size, with no gaps. They take the names in turn.
pub fn side_by_side(names: [Text], sizes: [Size]) -> List<Field> {
  var fields = List<Field>(), offset: Size = 0
  for i, size in sizes {
    fields.push(Field { name: names[i], offset, size })
    offset += size
  }

  fields
}

// Like `side_by_side`, with the names `column0`, `column1` and so on.
pub fn columns(sizes: [Size]) -> List<Field> {
  side_by_side(List.filled_by(sizes.size, i => "column{i}"), sizes)
}

// Each item of `loops` has the numbers of the columns that one loop writes.
pub fn plan_writing(sizes: [Size], loops: [List<Int>]) -> Plan {
  fields = columns(sizes)
  Plan(sizes.sum(), fields, loops.map(written => Loop { writes: written.map(i => fields[i].name) }))
}

// Each of the first `count` columns has a loop that writes it, and so a group of its own.
pub fn plan_writing_each(sizes: [Size], count: Size) -> Plan {
  plan_writing(sizes, List.filled_by(count, i => [i]))
}

pub fn noise(edit rng: Rng, size: Size) -> List<u8> {
  var bytes = List<u8>()
  cut_or_extend(edit bytes, size, edit rng)
  bytes
}

// Any new bytes are noise.
pub fn cut_or_extend(edit array: List<u8>, size: Size, edit rng: Rng) {
  while array.size < size { array.put_le64(rng.next()) }
  array.truncate(size)
}

// Cuts or extends the array to the size of the lanes' records, and writes back.
pub fn catch_up(edit lanes: Lanes, edit array: List<u8>) -> ignorable Size {
  var rng = random.new(u64(array.size))
  cut_or_extend(edit array, lanes.offset_of(lanes.block_count()), edit rng)
  lanes.write_back(edit array)
}
