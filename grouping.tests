import random
import ./test/samples { side_by_side }

const letters: List<Text> = ["a", "b", "c", "d", "e", "f", "g", "h"]

// The groups that loops use, as in "ab c".
fn groups(sizes: [Size], loops: [Loop]) -> Text {
  fields = side_by_side(letters, sizes)
  var names = Map<Int, Text>()
  for i, label in label_fields(fields, loops) {
    if label is some(group) { names.get_or_insert(group, "").add(fields[i].name) }
  }

  names.values().join(" ")
}

expect groups([], [Loop {}]) == ""
expect groups([4, 4], []) == ""

test "a field that's read and one that's written share a group if the same loops use them" {
  expect groups([400, 4, 400], [Loop { reads: ["a"], writes: ["c"] }]) == "ac"
}

test "fields that never travel together stay apart" {
  expect groups([1, 1], [Loop { reads: ["a"] }, Loop { reads: ["b"] }]) == "a b"
}

test "how often the loops run decides whether to merge" {
  both = Loop { reads: ["a", "b"], runs: 100 }
  expect groups([4, 4], [both, Loop { reads: ["a"], runs: 49 }]) == "ab"
  expect groups([4, 4], [both, Loop { reads: ["a"], runs: 50 }]) == "a b"
}

test "carrying a field costs a loop that writes more than one that reads" {
  both = Loop { reads: ["a", "b"], runs: 100 }
  expect groups([4, 4], [both, Loop { reads: ["a"], runs: 30 }]) == "ab"
  expect groups([4, 4], [both, Loop { writes: ["a"], runs: 30 }]) == "a b"
}

test "where two merges rule each other out, the better one wins" {
  others: List<Loop> = [
    Loop { reads: ["a"], runs: 5 },
    Loop { reads: ["c"], runs: 5 },
    Loop { reads: ["b", "c"], runs: 10 },
  ]

  expect groups([1, 1, 1], others + [Loop { reads: ["a", "b"], runs: 11 }]) == "ab c"
  expect groups([1, 1, 1], others + [Loop { reads: ["a", "b"], runs: 9 }]) == "a bc"
}

test "a merged group can merge again" {
  all = Loop { reads: ["a", "b", "c"], runs: 1 << 56 }
  expect groups([4, 4, 4], [all, Loop { reads: ["a"] }, Loop { reads: ["b"] }]) == "abc"
}

test "a loop that's never expected to run still uses its fields" {
  expect groups([4, 4, 4], [Loop { reads: ["a", "b"], runs: 0 }]) == "ab"
}

type Width = Int where 1 <= it <= 4

test "the same loops mean the same group, and unused fields get none" (
  sizes: [Width; 6],
  drawn: List<([Access; 6], u16)>,
) {
  fields = side_by_side(letters, sizes.map(size => Size(size)))
  loops = drawn.map(((accesses, runs)) => {
    var pass = Loop { runs }
    for i, field in fields {
      if accesses[i] is :reads { pass.reads.push(field.name) }
      if accesses[i] is :writes { pass.writes.push(field.name) }
    }

    pass
  })

  labels = label_fields(fields, loops)
  for i in 0..6 {
    expect (labels[i] is none) == drawn.all(pass => pass.0[i] is :ignores)
    for j in 0..i {
      if drawn.all(pass => (pass.0[i] is :ignores) == (pass.0[j] is :ignores)) {
        expect labels[i] == labels[j]
      }
    }
  }
}

// The estimate in NOTES.md of what the loops pay for one group.
fn plain_cost(group: [Field], loops: [Loop]) -> Int {
  size = group.sum(field => field.size)
  loops.sum(pass => {
    if not group.any(field => pass.uses_field(field.name)) { return 0 }
    writes = group.any(field => pass.writes.has(field.name))
    pass.runs * (2 + size + if writes { size } else { 0 })
  })
}

// Tries every pair afresh for each merge. A merged group goes last, and the first best pair wins.
fn plain_groups(fields: [Field], loops: [Loop]) -> List<List<Field>> {
  var alike = Map<List<Bool>, List<Field>>()
  for field in fields {
    users = loops.map(pass => pass.uses_field(field.name))
    if users.has(true) { alike.get_or_insert(users, []).push(field) }
  }

  var found = alike.values()
  loop {
    var best = 0, pair = (0, 0)
    for i, a in found {
      for j in i + 1..found.size {
        b = found[j]
        saving = plain_cost(a, loops) + plain_cost(b, loops) - plain_cost(a + b, loops)
        if saving > best { (best, pair) = (saving, (i, j)) }
      }
    }

    if best == 0 { return found }
    second = found.remove(pair.1)
    first = found.remove(pair.0)
    found.push(first + second)
  }
}

// Few sizes and few numbers of runs make for many ties.
test "the groups are those that a plain search for the best pair gives" (seed: u64) {
  var rng = random.new(seed)
  fields = side_by_side(letters, List.filled_by(8, _ => Size(1 + rng.below(2))))
  loops = List.filled_by(1 + rng.below(6), _ => Loop {
    reads: fields.filter(_ => rng.below(2) == 0).map(field => field.name),
    writes: fields.filter(_ => rng.below(6) == 0).map(field => field.name),
    runs: [0, 1, 1, 2, 10][rng.below(5)],
  })

  expected = plain_groups(fields, loops).map(group => group.map(field => field.name).sorted())
  expect groups(fields.map(field => field.size), loops)
    == expected.map(names => names.join("")).sorted().join(" ")
}
