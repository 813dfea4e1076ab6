// Tries every way to cut up a small record, where the other tests only sample them. A converter
// moves bytes without looking at them, so one array of noise says nearly all about a layout.

import random { Rng }
import recordlanes { Field, Lanes, Loop, Plan, lane_count }

// Two whole blocks and a part of one.
const block_count = 3
const record_count = 2 * lane_count + 5

const max_record_size = 32

// What's loaded, what's put in the lanes, and what's written back into.
type Noise { given: List<u8>, edited: List<u8>, target: List<u8> }

// No two of the three have the same byte in the same place.
fn Noise.new(edit rng: Rng) -> Noise {
  given = List.filled_by(block_count * lane_count * max_record_size, _ => u8(rng.below(256)))
  Noise { edited: given.map(byte => byte +% 85), target: given.map(byte => byte +% 170), given }
}

fn refuse(what: Str, record_size: Size, fields: [Field]) -> never {
  panic("{what} went wrong for a record of {record_size} bytes with {fields}")
}

// One loop writes all the fields, so they're one group, and the gaps between them are another.
fn check(record_size: Size, fields: [Field], noise: Noise) {
  size = record_count * record_size
  plan = Plan(record_size, fields, [Loop { writes: fields.map(field => field.name) }])
  var lanes = Lanes(plan, noise.given[..size])
  if lanes.to_records() != noise.given[..size] { refuse("the round trip", record_size, fields) }

  // One block and several are written back by different code.
  var records = copy noise.given[..size]
  for (first, end) in [(0, 1), (1, block_count)] {
    var target = copy noise.target[..size]
    var expected = copy target
    for field in fields {
      column = plan.raw_column(field.name)
      for block in first..end {
        edit run = lanes.edit_bytes(column, block)
        for lane in 0..lane_count {
          for i in 0..field.size {
            at = (block * lane_count + lane) * record_size + field.offset + i
            loaded = replace(edit run[lane * field.size + i], noise.edited[at])
            if loaded != (records.get(at) else 0) { refuse("loading", record_size, fields) }
            if at < size {
              (records[at], expected[at]) = (noise.edited[at], noise.edited[at])
            }
          }
        }
      }
    }

    lanes.write_back(edit target)
    if target != expected { refuse("writing back", record_size, fields) }
  }

  if lanes.to_records() != records { refuse("copying out", record_size, fields) }
}

// Checks each way to fill the bytes from `offset` to `end` with gaps and fields of some sizes.
fn check_all(
  record_size: Size,
  offset: Size,
  end: Size,
  sizes: [Size],
  edit fields: List<Field>,
  noise: Noise,
) {
  max_depth 40

  if offset >= end {
    check(record_size, fields, noise)
    return
  }

  check_all(record_size, offset + 1, end, sizes, edit fields, noise)
  for size in sizes {
    if size == 0 or offset + size > end { continue }
    fields.push(Field { name: "{offset}", offset, size })
    check_all(record_size, offset + size, end, sizes, edit fields, noise)
    _ = fields.pop()
  }
}

fn main() {
  var rng = random.new(1), fields = List<Field>()
  noise = Noise(edit rng)
  for size in 1..=11 {
    check_all(size, 0, size, [1, 2, 3, 4, 5, 6, 7, 8, 9, 10, 11], edit fields, noise)
  }

  // Larger records have too many cuts for that, so these have no fields of one byte.
  for size in 12..=18 { check_all(size, 0, size, [2, 4, 8], edit fields, noise) }
  for size in 19..=max_record_size {
    check_all(size, size - 19, size, [3, 4, 8], edit fields, noise)
  }
}
