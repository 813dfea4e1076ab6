// Plans wide tables, whose loops a program would generate, within a limit on the processor's time.
// Each takes a few seconds. Work that grows with the cube of the columns would take minutes.

import random { Rng }
import recordlanes { Field, Loop, Plan }
import tasks

const column_count = 4000

// Which columns each loop reads.
type Shape = alone | with_key | neighbors | any_three | any_half

fn name(column: Int) -> Text { "column{column % column_count}" }

fn Shape.loops(self, edit rng: Rng) -> List<Loop> {
  List.filled_by(if self is :any_half { 16 } else { column_count }, i => Loop {
    runs: 1 + rng.below(3),
    reads: match self {
      :alone => [name(i)]
      :with_key => [name(i), name(0)]
      :neighbors => [name(i), name(i + 1), name(i + 2)]
      :any_three => List.filled_by(3, _ => name(rng.below(column_count)))
      :any_half => List.filled_by(column_count, name).filter(_ => rng.below(2) == 0)
    },
  })
}

fn main() {
  var rng = random.new(1)
  fields = List.filled_by(column_count, i => Field { name: name(i), offset: 4 * i, size: 4 })

  // A busy loop over all the columns makes nearly every pair of them worth merging.
  everything = Loop { writes: fields.map(field => field.name), runs: 100 }
  for shape in Shape.all {
    Console.print(shape.name)
    loops = shape.loops(edit rng) + [copy everything]
    _ = tasks.isolated(
      limits: tasks.Limits { cpu: :total(80s) },
      () => Plan(4 * column_count, fields, loops).groups.size,
    )
  }
}
