fn field(name: Str, offset: Size, size: Size) -> Field { Field { name, offset, size } }

test "fields may be in any order, be unaligned, and leave gaps" {
  validate(12, [field("b", 7, 5), field("a", 1, 4)], [Loop { reads: ["a", "a"], writes: ["a"] }])
  validate(1, [], [Loop {}])
}

test "each mistake is refused, by name" {
  a = field("a", 0, 4)
  expect validate(0, [], []) fails :empty_record
  expect validate(8, [field("a", 2, 0)], []) fails :empty_field("a")
  expect validate(3, [a], []) fails :outside_record("a")
  expect validate(8, [field("a", 1 << 56, 1 << 56)], []) fails :outside_record("a")
  expect validate(8, [a, field("a", 4, 4)], []) fails :duplicate_field("a")
  expect validate(8, [field("b", 3, 4), a], []) fails :overlap("a", "b")
  expect validate(8, [a], [Loop { reads: ["b"] }]) fails :unknown_field("b")
  expect validate(8, [a], [Loop { writes: ["c"] }]) fails :unknown_field("c")
}

type Offset = Int where 0 <= it < 12
type Width = Int where 1 <= it <= 4

test "fields are accepted exactly when each has bytes of its own" (spans: [(Offset, Width); 3]) {
  var fields = List<Field>(), owners = [0; 16]
  for i, (offset, size) in spans {
    fields.push(field("f{i}", offset, size))
    for at in offset..offset + size { owners[at] += 1 }
  }

  is_accepted = {
    validate(12, fields, [])
    true
  } catch _ {
    false
  }

  expect is_accepted == (owners.all(n => n <= 1) and owners[12..].all(n => n == 0))
}
