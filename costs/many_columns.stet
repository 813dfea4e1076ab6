// Plans tables whose loops each use many columns, within limits on the processor's time.

import random { Rng }
import recordlanes { Loop, Plan }
import tasks
import ./jobs { check, in_ten_seconds }
import ../test/samples { columns }

fn estimate_each_from_the_rest() {
  fields = columns([4; 2000])
  names = fields.map(field => field.name)
  loops = names.map(name => Loop { writes: [name], reads: names.filter(other => other != name) })
  groups = Plan(4 * 2000, fields, loops).groups
  check(groups.map(group => group.fields) == [names], "one group has all the columns in order")
}

fn estimate_each_from_those_before() {
  fields = columns([4; 4000])
  names = fields.map(field => field.name)
  loops = List.filled_by(4000, i => Loop { writes: [names[i]], reads: names[max(0, i - 100)..i] })
  groups = Plan(4 * 4000, fields, loops).groups
  check(groups.flat_map(group => group.fields) == names, "each group has neighboring columns")

  sizes = [(974, 4), (1, 5), (19, 4), (8, 2), (7, 1)].flat_map(
    ((count, size)) => List.filled(count, size)
  )
  check(
    groups.map(group => Int(group.fields.size)) == sizes,
    "there are the same 1,009 groups as ever",
  )
}

const column_count = 2000

// Which columns each column's loop uses.
type Choice = neighbors | scattered | same_for_all

// Each loop uses about `count` columns, and writes none, half or all of those.
fn Choice.loops(self, names: [Text], count: Size, edit rng: Rng) -> List<Loop> {
  halves_written = rng.below(3)
  List.filled_by(column_count, i => {
    var pass = Loop { runs: 1 + rng.below(3) }
    for j, name in names {
      is_used = match self {
        :neighbors => (j - i).floor_mod(column_count) < count
        :scattered => rng.below(column_count) < count
        :same_for_all => j < count or j == i
      }

      if not is_used { continue }
      if rng.below(2) < halves_written { pass.writes.push(name) } else { pass.reads.push(name) }
    }

    pass
  })
}

// Each plan takes up to six seconds.
fn check_drawn_tables() {
  var rng = random.new(1)
  fields = columns(List.filled_by(column_count, _ => Size(1 << rng.below(4))))
  record_size = fields.sum(field => field.size)
  for choice in Choice.all {
    for count in [100 + rng.below(900), 1000 + rng.below(900), column_count - 1] {
      Console.print("{count} columns, {choice}")
      loops = choice.loops(fields.map(field => field.name), count, edit rng)
      _ = tasks.isolated(
        limits: tasks.Limits { cpu: :total(25s) },
        () => Plan(record_size, fields, loops).groups.size,
      )
    }
  }
}

fn main() {
  in_ten_seconds("from the rest", () => estimate_each_from_the_rest())
  in_ten_seconds("from those before", () => estimate_each_from_those_before())
  check_drawn_tables()
}
