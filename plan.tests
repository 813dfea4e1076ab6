import random
import ./test/samples

test "each group's fields follow one another, and gaps go with the unused fields" {
  plan = Plan(
    16,
    [
      Field { name: "id", offset: 0, size: 2 },
      Field { name: "x", offset: 4, size: 4 },
      Field { name: "heat", offset: 8, size: 1 },
      Field { name: "y", offset: 9, size: 4 },
    ],
    [Loop { reads: ["y"], writes: ["x"] }, Loop { writes: ["heat"] }],
  )

  expect plan.groups.map(group => group.fields.join(" ")) == ["id", "x y", "heat"]
  expect plan.groups.map(group => group.is_used) == [false, true, true]
  expect plan.groups.map(group => group.block_size) == [224, 256, 32]
  expect plan.places[3].group == 1
  expect plan.places[3].run == Run { number: 3, offset: 9, size: 4, at: 128 }
}

test "a record can be as large as a block's size allows" {
  expect Plan(1 << 51, [], []).groups[0].block_size == 1 << 56
  expect Plan((1 << 51) + 1, [], []) fails :record_too_large
}

test "every byte of a record is in one run, and aligned runs fill each block" (seed: u64) {
  var rng = random.new(seed)
  sample = samples.any_sample(edit rng)
  plan = Plan(sample.record_size, sample.fields, sample.loops)

  var owners = List.filled(sample.record_size, 0)
  for group in plan.groups {
    var end = 0
    for run in group.runs {
      expect run.at == end and run.at % 32 == 0
      end += 32 * run.size
      for at in run.offset..run.offset + run.size { owners[at] += 1 }
    }

    expect group.block_size == end and end > 0
  }

  expect owners.all(count => count == 1)
}

test "the groups that a caller sees keep the rules of grouping" (seed: u64) {
  var rng = random.new(seed)
  sample = samples.any_sample(edit rng)
  plan = Plan(sample.record_size, sample.fields, sample.loops)

  var homes = Map<List<Bool>, Int>()
  for field in sample.fields {
    expect plan.groups.count(group => group.fields.has(field.name)) == 1
    home = try plan.groups.find_where(group => group.fields.has(field.name))
    users = sample.loops.map(pass => (pass.reads + pass.writes).has(field.name))
    expect plan.groups[home].is_used == users.has(true)
    expect homes.get_or_insert(users, home) == home
  }
}

test "a column needs a field of its type's size" {
  plan = Plan(4, [Field { name: "x", offset: 0, size: 4 }], [])
  expect plan.column<F32>("x").raw == plan.raw_column("x")
  expect plan.column<F64>("x") fails :wrong_size("x")
  expect plan.column<u16>("x") fails :wrong_size("x")
  expect plan.raw_column("y") fails :unknown_field("y")
}

test "a layout keeps the groups apart, and starts each on a cache line" (seed: u64) {
  var rng = random.new(seed)
  sample = samples.any_sample(edit rng)
  plan = Plan(sample.record_size, sample.fields, sample.loops)
  layout = plan.layout(1 + rng.below(9))

  var end = 0
  for i, group in plan.groups {
    start = layout.slots[group.runs[0].number].at
    expect end <= start < end + 64 and start % 64 == 0
    for run in group.runs {
      expected = Slot { size: run.size, at: start + run.at, stride: group.block_size, group: i }
      expect layout.slots[run.number] == expected
    }

    end = start + layout.block_count * group.block_size
  }

  expect layout.size == end
}
