// What a caller says about its records and loops, and the checks on it.

import ./convert/runs { lane_count }

// The `size` bytes of each record that start at `offset`. They needn't be aligned.
pub data Field { name: Text, offset: Size, size: Size }

// A loop over all the records. `runs` is how often it runs, compared with the other loops. A field
// that it both reads and writes only has to be in `writes`.
pub data Loop { reads: List<Text> = [], writes: List<Text> = [], runs: Size = 1 }

pub type PlanError =
  | empty_record
  | record_too_large
  | empty_field(Text)
  | outside_record(Text)
  | duplicate_field(Text)
  | overlap(Text, Text)
  | unknown_field(Text)

PlanError is Shown {
  fn text(self) -> Text {
    match self {
      :empty_record => "a record needs at least one byte"
      :record_too_large => "a block of these records would be larger than a list can be"
      :empty_field(name) => "the field {name} has no bytes"
      :outside_record(name) => "the field {name} goes past the end of the record"
      :duplicate_field(name) => "two fields are named {name}"
      :overlap(first, second) => "the fields {first} and {second} overlap"
      :unknown_field(name) => "a loop uses {name}, which isn't a field"
    }
  }
}

pub fn Loop.uses_field(self, name: Text) -> Bool { @reads.has(name) or @writes.has(name) }

pub spec fn is_used(field: Field, loops: [Loop]) -> Bool {
  any pass in loops { pass.reads.has(field.name) or pass.writes.has(field.name) }
}

pub spec fn have_same_loops(a: Field, b: Field, loops: [Loop]) -> Bool {
  every pass in loops {
    (pass.reads.has(a.name) or pass.writes.has(a.name))
      == (pass.reads.has(b.name) or pass.writes.has(b.name))
  }
}

pub spec fn Field.covers(self, at: Int) -> Bool { @offset <= at < @offset + @size }

// Each field is inside the record, and no byte is in two of them.
pub spec fn are_disjoint(record_size: Int, fields: [Field]) -> Bool {
  (every field in fields { field.size > 0 and field.offset + field.size <= record_size })
    and every j in 0..fields.size {
      every i in 0..j { are_separate(fields[i], fields[j]) }
    }
}

pub spec fn are_separate(a: Field, b: Field) -> Bool {
  a.offset + a.size <= b.offset or b.offset + b.size <= a.offset
}

pub fn validate(record_size: Size, fields: [Field], loops: [Loop]) fails PlanError {
  claim if succeeds { are_disjoint(record_size, fields) }

  if record_size == 0 { fail :empty_record }
  if Size.of(record_size * lane_count) is none { fail :record_too_large }

  var names = Set<Text>()
  for field in fields {
    if field.size == 0 { fail :empty_field(field.name) }
    if field.offset + field.size > record_size { fail :outside_record(field.name) }
    if not names.add(field.name) { fail :duplicate_field(field.name) }
  }

  // A byte that was in two fields would be stored twice, and one copy would undo edits to the
  // other.
  in_order = fields.sorted_by(field => field.offset)
  for i in 1..in_order.size {
    before = in_order[i - 1]
    if before.offset + before.size > in_order[i].offset {
      fail :overlap(before.name, in_order[i].name)
    }
  }

  for pass in loops {
    for name in pass.reads + pass.writes {
      if not names.has(name) { fail :unknown_field(name) }
    }
  }
}
