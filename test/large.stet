// Does a job on arrays that are large enough to be shared among the cores, which `stet test` alone
// never does, and compares the records with a plain array's.

import random { Rng }
import recordlanes { Field, Lanes, Plan, lane_count }
import ./samples { catch_up, columns, noise, plan_writing }

const array_bytes = 9_000_000

// Copies one block's values of every field in the same group as `changed`.
fn deliver(plan: Plan, fields: [Field], changed: Field, source: [u8], edit target: [u8]) {
  group = plan.groups.first_where(each => each.fields.has(changed.name)) else panic("no group")
  for field in fields {
    if not group.fields.has(field.name) { continue }
    for at in field.offset..source.size by plan.record_size {
      target[at..at + field.size].copy_from(source[at..at + field.size])
    }
  }
}

// Each loop writes the fields at some positions in `sizes`.
fn check(sizes: [Size], loops: [List<Int>], edit rng: Rng) {
  fields = columns(sizes)
  plan = plan_writing(sizes, loops)
  var records = noise(edit rng, (array_bytes / plan.record_size) * plan.record_size)
  var lanes = Lanes(plan, records)
  if lanes.to_records() != records { panic("the round trip changed the records") }

  for rarity in [1, 20, 5000] {
    // The target is noise, so that even a write of an unchanged value shows.
    var target = noise(edit rng, records.size)
    var expected = copy target, changed = 0
    for block in 0..lanes.block_count() {
      if rng.below(rarity) > 0 and block < lanes.block_count() - 1 { continue }

      changed += 1
      start = block * lane_count * plan.record_size
      end = min(start + lane_count * plan.record_size, records.size)
      for used in loops[rng.below(loops.size)..] {
        field = fields[used[rng.below(used.size)]]
        lane = rng.below(lanes.records_in(block))
        lanes.edit_bytes(plan.raw_column(field.name), block)[lane * field.size] ^= 0x5a
        records[start + lane * plan.record_size + field.offset] ^= 0x5a
        deliver(plan, fields, field, records[start..end], edit expected[start..end])
      }
    }

    if lanes.write_back(edit target) != changed { panic("the wrong number of blocks was written") }
    if target != expected { panic("writing back gave the wrong records") }
    if not lanes.changed_blocks().is_empty() { panic("writing back left a mark") }
  }

  if lanes.to_records() != records { panic("the lanes have the wrong records") }
  check_undoing(edit lanes, fields, edit rng)
  check_resizing(edit lanes, records, edit rng)
}

// Changes a field of every block, and undoes them all, the last first.
fn check_undoing(edit lanes: Lanes, fields: [Field], edit rng: Rng) {
  records = lanes.to_records()
  for block in 0..lanes.block_count() {
    lanes.edit_bytes(lanes.plan.raw_column(fields[rng.below(fields.size)].name), block).fill(0)
  }

  count = lanes.undo(records, lanes.changed_blocks().reversed())
  if count != lanes.block_count() { panic("the wrong number of blocks was undone") }
  if lanes.to_records() != records { panic("undoing left the wrong records") }
  if not lanes.changed_blocks().is_empty() { panic("undoing left a mark") }
}

// Grows the lanes beyond their memory, and shrinks them again in both ways.
fn check_resizing(edit lanes: Lanes, take records: List<u8>, edit rng: Rng) {
  size = lanes.plan.record_size
  var array = copy records
  added = noise(edit rng, (lanes.record_count / 3) * size)
  lanes.append(added)
  records.extend(added)
  check_records(edit lanes, edit array, records)

  var numbers = List<Int>(), kept = List<u8>()
  for number in 0..lanes.record_count {
    if rng.below(3) == 0 { numbers.push(number) } else { kept.extend(records.chunk(number, size)) }
  }

  lanes.remove_in_order(numbers)
  check_records(edit lanes, edit array, kept)

  // These holes are all before the new end, so the last records fill them in turn.
  holes = List.filled_by(lanes.record_count / 100, i => 97 * i)
  tail = kept.split_off(kept.size - holes.size * size)
  for i, hole in holes { kept.chunk(hole, size).copy_from(tail.chunk(i, size)) }
  lanes.remove_by_filling(holes)
  check_records(edit lanes, edit array, kept)
}

fn check_records(edit lanes: Lanes, edit array: List<u8>, expected: [u8]) {
  if lanes.to_records() != expected { panic("resizing left the wrong records") }

  catch_up(edit lanes, edit array)
  if array != expected { panic("writing back after resizing gave the wrong records") }
}

fn main() {
  var rng = random.new(1)
  check([1, 1, 1], [[0, 1, 2]], edit rng)
  check([1, 2, 1], [[0], [1]], edit rng)
  check([4, 4, 4, 2, 1, 1, 1, 1, 2, 8, 2, 2, 2], [[0, 1, 2], [3, 5]], edit rng)
  check([8, 4, 4, 4, 4, 4, 4, 1, 1, 1, 1, 12], [[1, 2, 3, 4, 5, 6], [7, 8, 9, 10]], edit rng)
  check([3, 5000, 2], [[0], [2]], edit rng)
  check([1; 20], List.filled_by(20, i => [i]), edit rng)
}
