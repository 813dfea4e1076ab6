// Makes descriptions and records for the tests of several modules.

import random { Rng }
import ./description { Field, Loop }

pub data Sample { record_size: Size, fields: List<Field>, loops: List<Loop> }

// Some samples have one size of field, as a list of points does. Others mix sizes and leave gaps.
pub fn any_sample(edit rng: Rng) -> Sample {
  sizes: [Size; 14] = [1, 1, 2, 2, 4, 4, 8, 8, 3, 7, 12, 16, 21, 70]
  usual_size = sizes[rng.below(8)]
  is_mixed = rng.below(2) == 0

  var fields = List<Field>(), end: Size = 0
  for i in 0..=rng.below([4, 10, 24][rng.below(3)]) {
    size = if is_mixed and rng.below(2) == 0 { sizes[rng.below(sizes.size)] } else { usual_size }
    if not is_mixed or rng.below(5) > 0 { fields.push(Field { name: "f{i}", offset: end, size }) }
    end += size
  }

  rng.shuffle(edit fields)
  loops = List.filled_by(rng.below(4), _ => any_loop(edit rng, fields))
  Sample { record_size: end, fields, loops }
}

fn any_loop(edit rng: Rng, fields: [Field]) -> Loop {
  var pass = Loop { runs: 10.pow(rng.below(4)) }
  for field in fields {
    choice = rng.below(3)
    if choice == 0 { pass.reads.push(field.name) }
    if choice == 1 { pass.writes.push(field.name) }
  }

  pass
}

pub fn noise(edit rng: Rng, size: Size) -> List<u8> {
  var bytes = List<u8>()
  while bytes.size < size { bytes.put_le64(rng.next()) }
  bytes.truncate(size)
  bytes
}
