// Times the conversions on several kinds of record. The argument is the array's size in KiB.

import recordlanes { Lanes }
import ../test/samples { plan_writing }

// Each item of `groups` lists the fields of one loop, by their positions in `sizes`.
data Shape { name: Text, sizes: List<Size>, groups: List<List<Int>> }

fn one_group(name: Str, sizes: [Size]) -> Shape {
  Shape { name, sizes, groups: [List.filled_by(sizes.size, i => i)] }
}

const shapes: List<Shape> = [
  one_group("3 x u8", [1, 1, 1]),
  one_group("2 x i16", [2, 2]),
  one_group("3 x F32", [4, 4, 4]),
  one_group("8 x u8", [1; 8]),
  one_group("6 x i16", [2; 6]),
  one_group("15 x u8", [1; 15]),
  one_group("16 x u8", [1; 16]),
  one_group("8 x u16", [2; 8]),
  one_group("8 x F32", [4; 8]),
  one_group("6 x F64", [8; 6]),
  Shape {
    name: "particle",
    sizes: [8, 4, 4, 4, 4, 4, 4, 1, 1, 1, 1, 12],
    groups: [[1, 2, 3, 4, 5, 6], [7, 8, 9, 10]],
  },
  Shape { name: "unaligned", sizes: [1, 4, 2, 8, 4, 3, 2, 1], groups: [[1, 4], [2, 6], [3]] },
]

fn timed<E>(work: fn() fails E) -> Duration fails E {
  start = Clock.monotonic()
  work()
  Clock.monotonic() - start
}

// Returns the best of five tries, in GB of the whole array each second. The clock counts
// microseconds, so a try adds up many rounds if the array is small.
fn rate<E>(size: Size, round: fn() -> Duration fails E) -> Text fails E {
  rounds = 50_000_000.ceil_div(size)
  var best = 0.0
  for _ in 0..5 {
    var total = 0s
    for _ in 0..rounds { total += round() }
    best = max(best, F64(rounds * size) / total.float_seconds() / 1e9)
  }

  best.to_fixed(1).pad_start(12)
}

fn change_blocks(edit lanes: Lanes, step: Size) {
  for name in lanes.plan.groups.flat_map(group => group.fields) {
    column = lanes.plan.raw_column(name)
    for block in 0..lanes.block_count() by step { lanes.edit_bytes(column, block)[0] ^= 1 }
  }
}

fn measure(shape: Shape, most_bytes: Size) -> Text {
  plan = plan_writing(shape.sizes, shape.groups)
  size = most_bytes / plan.record_size * plan.record_size
  var records = List.filled_by(size, i => u8.wrap(i ^ (i >> 8))), other = List.filled(size, u8(1))
  var lanes = Lanes(plan, records)

  var line = shape.name.pad_end(10)
  line += rate(size, () => timed(() => other.copy_from(records)))
  line += rate(size, () => timed(() => lanes.load(records)))
  line += rate(size, () => timed(() => other = lanes.to_records()))
  if other != records { panic("the round trip changed the records") }

  for step in [1, 100] {
    line += rate(size, () => {
      change_blocks(edit lanes, step)
      timed(() => { lanes.write_back(edit records) })
    })
  }

  if lanes.to_records() != records { panic("a change wasn't written back") }
  line
}

fn main() -> u8 {
  if Env.args() is [argument] and argument.to_int() is some(kib) and 1 <= kib <= 1 << 40 {
    Console.print("GB/s        plain copy        load  to_records   write all    write 1%")
    for shape in shapes { Console.print(measure(shape, kib * 1024)) }
    return 0
  }

  Log.line("give the array's size in KiB")
  2
}
