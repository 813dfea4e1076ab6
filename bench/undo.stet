// Times undoing some of the blocks of a cloud of 34-byte points, beside loading all of it again.

import random
import recordlanes { Field, Lanes, Loop, Plan }

const record_size = 34
const rounds = 5
const axes: List<Text> = ["x", "y", "z"]

fn preview(edit points: Lanes, blocks: [Int]) {
  for axis in axes {
    column = points.plan.raw_column(axis)
    for block in blocks { points.edit_bytes(column, block).fill(0) }
  }
}

fn report(what: Str, total: Duration) {
  ms = total.float_seconds() * 1000.0 / F64(rounds)
  Console.print(what.pad_end(28) + ms.to_fixed(3).pad_start(10) + " ms")
}

fn main() {
  [size] = Env.args() else panic("give the array's size in MiB")
  mib = size.to_int() else panic("the size should be a number")
  fields = List.filled_by(axes.size, i => Field { name: axes[i], offset: 4 * i, size: 4 })
  records = List.filled((mib << 20) / record_size * record_size, u8(1))
  var points = Lanes(Plan(record_size, fields, [Loop { writes: axes }]), records)

  start = Clock.monotonic()
  for _ in 0..rounds { points.load(records) }
  report("load", Clock.monotonic() - start)

  var rng = random.new(1)
  for rarity in [10_000, 100, 10, 1] {
    var total = 0s
    for _ in 0..rounds {
      blocks = List.filled_by(points.block_count(), i => i).filter(_ => rng.below(rarity) == 0)
      preview(edit points, blocks)
      previewed = Clock.monotonic()
      points.undo(records, blocks)
      total += Clock.monotonic() - previewed
    }

    report("undo 1 block in {rarity}", total)
  }

  if points.to_records() != records { panic("undoing left the wrong records") }
}
