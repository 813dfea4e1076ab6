// Plans tables whose loops each use many columns, within limits on the processor's time.

import recordlanes { Loop, Plan }
import ./support/jobs { check, columns, in_ten_seconds }

fn estimate_each_from_the_rest() {
  fields = columns([4; 2000])
  names = fields.map(field => field.name)
  loops = names.map(name => Loop { writes: [name], reads: names.filter(other => other != name) })
  groups = Plan(4 * 2000, fields, loops).groups
  check(groups.map(group => group.fields) == [names], "one group has all the columns in order")
}

fn estimate_each_from_those_before() {
  fields = columns([4; 4000])
  names = fields.map(field => field.name)
  loops = List.filled_by(4000, i => Loop { writes: [names[i]], reads: names[max(0, i - 100)..i] })
  groups = Plan(4 * 4000, fields, loops).groups
  check(groups.flat_map(group => group.fields) == names, "each group has neighboring columns")

  sizes = [(974, 4), (1, 5), (19, 4), (8, 2), (7, 1)].flat_map(
    ((count, size)) => List.filled(count, size)
  )
  check(
    groups.map(group => Int(group.fields.size)) == sizes,
    "there are the same 1,009 groups as ever",
  )
}

fn main() {
  in_ten_seconds("from the rest", () => estimate_each_from_the_rest())
  in_ten_seconds("from those before", () => estimate_each_from_those_before())
}
