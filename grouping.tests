// Fields named a, b, c and so on, one after another.
fn fields_of(sizes: [Size]) -> List<Field> {
  List.filled_by(sizes.size, i => Field {
    name: "abcdefgh"[i..=i],
    offset: sizes[..i].sum(),
    size: sizes[i],
  })
}

// The groups that loops use, as in "ab c".
fn groups(sizes: [Size], loops: [Loop]) -> Text {
  fields = fields_of(sizes)
  var names = Map<Int, Text>()
  for i, label in label_fields(fields, loops) {
    if label is some(group) { names.get_or_insert(group, "").add(fields[i].name) }
  }

  names.values().join(" ")
}

expect groups([], [Loop {}]) == ""
expect groups([4, 4], []) == ""

test "a field that's read and one that's written share a group if the same loops use them" {
  expect groups([400, 4, 400], [Loop { reads: ["a"], writes: ["c"] }]) == "ac"
}

test "fields that never travel together stay apart" {
  expect groups([1, 1], [Loop { reads: ["a"] }, Loop { reads: ["b"] }]) == "a b"
}

test "how often the loops run decides whether to merge" {
  both = Loop { reads: ["a", "b"], runs: 100 }
  expect groups([4, 4], [both, Loop { reads: ["a"], runs: 49 }]) == "ab"
  expect groups([4, 4], [both, Loop { reads: ["a"], runs: 50 }]) == "a b"
}

test "carrying a field costs a loop that writes more than one that reads" {
  both = Loop { reads: ["a", "b"], runs: 100 }
  expect groups([4, 4], [both, Loop { reads: ["a"], runs: 30 }]) == "ab"
  expect groups([4, 4], [both, Loop { writes: ["a"], runs: 30 }]) == "a b"
}

test "where two merges rule each other out, the better one wins" {
  others: List<Loop> = [
    Loop { reads: ["a"], runs: 5 },
    Loop { reads: ["c"], runs: 5 },
    Loop { reads: ["b", "c"], runs: 10 },
  ]

  expect groups([1, 1, 1], others + [Loop { reads: ["a", "b"], runs: 11 }]) == "ab c"
  expect groups([1, 1, 1], others + [Loop { reads: ["a", "b"], runs: 9 }]) == "a bc"
}

test "a merged group can merge again" {
  all = Loop { reads: ["a", "b", "c"], runs: 1 << 56 }
  expect groups([4, 4, 4], [all, Loop { reads: ["a"] }, Loop { reads: ["b"] }]) == "abc"
}

test "a loop that's never expected to run still uses its fields" {
  expect groups([4, 4, 4], [Loop { reads: ["a", "b"], runs: 0 }]) == "ab"
}

type Width = Int where 1 <= it <= 4

test "the same loops mean the same group, and unused fields get none" (
  sizes: [Width; 6],
  drawn: List<([Access; 6], u16)>,
) {
  fields = fields_of(sizes.map(size => Size(size)))
  loops = drawn.map(((accesses, runs)) => {
    var pass = Loop { runs }
    for i, field in fields {
      if accesses[i] is :reads { pass.reads.push(field.name) }
      if accesses[i] is :writes { pass.writes.push(field.name) }
    }

    pass
  })

  labels = label_fields(fields, loops)
  for i in 0..6 {
    expect (labels[i] is none) == drawn.all(pass => pass.0[i] is :ignores)
    for j in 0..i {
      if drawn.all(pass => (pass.0[i] is :ignores) == (pass.0[j] is :ignores)) {
        expect labels[i] == labels[j]
      }
    }
  }
}
