// Checks the time of planning wide tables, whose loops a program would generate. Each takes a few
// seconds, and work that grows with the cube of the columns would take minutes.

import random { Rng }
import recordlanes { Loop, Plan }
import ./limits { check, within_limit }
import ../samples { columns }

pub fn check_limits() {
  within_limit(10s, "from the rest", () => estimate_each_from_the_rest())
  within_limit(10s, "from those before", () => estimate_each_from_those_before())
  plan_loops_of_many_columns()
  plan_wide_tables()
}

fn estimate_each_from_the_rest() {
  fields = columns([4; 2000])
  names = fields.map(field => field.name)
  loops = names.map(name => Loop { writes: [name], reads: names.filter(other => other != name) })
  groups = Plan(4 * 2000, fields, loops).groups
  check(groups.map(group => group.fields) == [names], "one group has all the columns in order")
}

fn estimate_each_from_those_before() {
  fields = columns([4; 4000])
  names = fields.map(field => field.name)
  loops = List.filled_by(4000, i => Loop { writes: [names[i]], reads: names[max(0, i - 100)..i] })
  groups = Plan(4 * 4000, fields, loops).groups
  check(groups.flat_map(group => group.fields) == names, "each group has neighboring columns")

  sizes = [(974, 4), (1, 5), (19, 4), (8, 2), (7, 1)].flat_map(
    ((count, size)) => List.filled(count, size)
  )
  check(
    groups.map(group => Int(group.fields.size)) == sizes,
    "there are the same 1,009 groups as ever",
  )
}

const column_count = 2000

// Which columns each column's loop uses.
type Choice = neighbors | scattered | same_for_all

// Each loop uses about `count` columns, and writes none, half or all of those.
fn Choice.loops(self, names: [Text], count: Size, edit rng: Rng) -> List<Loop> {
  halves_written = rng.below(3)
  List.filled_by(column_count, i => {
    var pass = Loop { runs: 1 + rng.below(3) }
    for j, name in names {
      is_used = match self {
        :neighbors => (j - i).floor_mod(column_count) < count
        :scattered => rng.below(column_count) < count
        :same_for_all => j < count or j == i
      }

      if not is_used { continue }
      if rng.below(2) < halves_written { pass.writes.push(name) } else { pass.reads.push(name) }
    }

    pass
  })
}

// Each plan takes up to six seconds.
fn plan_loops_of_many_columns() {
  var rng = random.new(1)
  fields = columns(List.filled_by(column_count, _ => Size(1 << rng.below(4))))
  record_size = fields.sum(field => field.size)
  for choice in Choice.all {
    for count in [100 + rng.below(900), 1000 + rng.below(900), column_count - 1] {
      loops = choice.loops(fields.map(field => field.name), count, edit rng)
      within_limit(25s, "{count} columns, {choice}", () => { _ = Plan(record_size, fields, loops) })
    }
  }
}

const wide_count = 4000

// Which columns each loop reads.
type Shape = alone | with_key | neighbors | any_three | any_half

fn column_name(column: Int) -> Text { "column{column % wide_count}" }

fn Shape.loops(self, edit rng: Rng) -> List<Loop> {
  List.filled_by(if self is :any_half { 16 } else { wide_count }, i => Loop {
    runs: 1 + rng.below(3),
    reads: match self {
      :alone => [column_name(i)]
      :with_key => [column_name(i), column_name(0)]
      :neighbors => [column_name(i), column_name(i + 1), column_name(i + 2)]
      :any_three => List.filled_by(3, _ => column_name(rng.below(wide_count)))
      :any_half => List.filled_by(wide_count, column_name).filter(_ => rng.below(2) == 0)
    },
  })
}

fn plan_wide_tables() {
  var rng = random.new(1)
  fields = columns([4; wide_count])

  // A busy loop over all the columns makes nearly every pair of them worth merging.
  everything = Loop { writes: fields.map(field => field.name), runs: 100 }
  for shape in Shape.all {
    loops = shape.loops(edit rng) + [copy everything]
    within_limit(50s, shape.name, () => { _ = Plan(4 * wide_count, fields, loops) })
  }
}
