// Moves some particles, cools the few that are hot, and writes the changes back to their records.

import recordlanes { Field, Lanes, Loop, Plan, lane_count }

const record_size = 32

// The last byte of a record is padding.
const fields: List<Field> = [
  Field { name: "id", offset: 0, size: 4 },
  Field { name: "x", offset: 4, size: 4 },
  Field { name: "y", offset: 8, size: 4 },
  Field { name: "dx", offset: 12, size: 4 },
  Field { name: "dy", offset: 16, size: 4 },
  Field { name: "heat", offset: 20, size: 1 },
  Field { name: "label", offset: 21, size: 10 },
]

// These describe `move`, `cool` and `lowest`.
const loops: List<Loop> = [
  Loop { reads: ["dx", "dy"], writes: ["x", "y"], runs: 100 },
  Loop { writes: ["heat"] },
  Loop { reads: ["y"] },
]

simd fn move(edit particles: Lanes) {
  for (position_name, speed_name) in [("x", "dx"), ("y", "dy")] {
    position = particles.plan.column<F32>(position_name)
    speed = particles.plan.column<F32>(speed_name)
    for block in 0..particles.block_count() {
      var positions = particles.get(position, block)
      speeds = particles.get(speed, block)
      for lane in 0..lane_count { positions[lane] += speeds[lane] }
      particles.set(position, block, positions)
    }
  }
}

simd fn cool(edit particles: Lanes) {
  heat = particles.plan.column<u8>("heat")
  for block in 0..particles.block_count() {
    var heats = particles.get(heat, block)

    // A block that isn't set won't be written back.
    if heats == [0; lane_count] { continue }
    for lane in 0..lane_count { heats[lane] /= 2 }
    particles.set(heat, block, heats)
  }
}

// A loop that combines lanes has to leave out the spare ones.
fn lowest(particles: Lanes) -> F32 {
  y = particles.plan.column<F32>("y")
  var least = F32.infinity()
  for block in 0..particles.block_count() {
    heights = particles.get(y, block)
    for height in heights[..particles.records_in(block)] { least = min(least, height) }
  }

  least
}

// Stands in for reading a file.
fn make_records(count: u16) -> List<u8> {
  var records = List<u8>()
  for id in 0..Int(count) {
    records.put_le32(u32(id))
    for value in [F32(id), 10.0, 0.5, 0.25] { records.put_le32(value.bits()) }
    records.push(if id % 400 == 0 { 80 } else { 0 })
    records.extend("a particle")
    records.push(0)
  }

  records
}

fn main() {
  plan = Plan(record_size, fields, loops)
  for group in plan.groups {
    Console.print("{if group.is_used { "group" } else { "unused" }}: {group.fields.join(" ")}")
  }

  var records = make_records(1000)
  var particles = Lanes(plan, records)

  for _ in 0..100 { move(edit particles) }
  moved = particles.write_back(edit records)
  Console.print("moving changed {moved} blocks, and the lowest y is {lowest(particles)}")

  cool(edit particles)
  cooled = particles.write_back(edit records)
  Console.print("cooling changed {cooled} blocks, and the first record's heat is {records[20]}")
}
