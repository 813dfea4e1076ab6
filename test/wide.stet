// Plans a wide table, whose loops a program would generate, within a limit on the processor's time.

import recordlanes { Field, Loop, Plan }
import tasks

const column_count = 4000

fn main() {
  fields = List.filled_by(column_count, i => Field { name: "column{i}", offset: 4 * i, size: 4 })
  loops = fields.map(field => Loop { reads: [field.name] })
    + [Loop { writes: fields.map(field => field.name), runs: 100 }]
  _ = tasks.isolated(
    limits: tasks.Limits { cpu: :total(40s) },
    () => Plan(4 * column_count, fields, loops).groups.size,
  )
}
