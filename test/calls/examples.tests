// The records that the examples of several calls use.

import recordlanes { Field, Group, GroupContents, Lanes, Loop, Plan }

// Each record has `a` in two bytes, `b` in one, and a byte of padding.
pub fn numbered(first: Int, end: Int) -> List<u8> {
  var records = List<u8>()
  for k in first..end { records.extend([u8(k), 0, u8(k + 100), u8(255 - k)]) }
  records
}

pub fn loaded(count: Int) -> Lanes {
  fields = [Field { name: "a", offset: 0, size: 2 }, Field { name: "b", offset: 2, size: 1 }]
  Lanes(Plan(4, fields, [Loop { writes: ["a"] }]), numbered(0, count))
}

pub fn filler(size: Size) -> List<u8> { List.filled(size, 0xee) }

pub fn are_zero_from(lanes: Lanes, block: Int, first: Int) -> Bool {
  lanes.get(lanes.plan.column<u16>("a"), block)[first..].all(a => a == 0)
    and lanes.get(lanes.plan.column<u8>("b"), block)[first..].all(b => b == 0)
}

fn names_of(groups: [Group]) -> List<Text> { groups.map(group => group.fields.join(" ")) }

test "lanes keep their plan, whose groups and names can be used as any other lists" {
  plan = loaded(1).plan
  var groups = copy Lanes(plan, []).plan.groups
  groups.reverse()
  expect names_of(plan.groups + groups) == names_of(plan.groups) + names_of(plan.groups).reversed()

  GroupContents { fields, .. } = plan.groups[0]
  expect fields + ["z"] == ["a", "z"] and plan.groups[0].fields == ["a"]
}
