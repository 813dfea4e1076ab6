// Times the frames of a million 48-byte particles, of which 100 die and 100 are born in each.

import random { Rng }
import recordlanes { Field, Lanes, Loop, Plan, lane_count }

const count = 1_000_000
const record_size = 48
const deaths = 100
const frames = 100

type Removal = nobody_dies | by_filling | in_order

simd fn move(edit particles: Lanes) {
  for axis in ["x", "y", "z"] {
    position = particles.plan.column<F32>(axis)
    speed = particles.plan.column<F32>("d{axis}")
    for block in 0..particles.block_count() {
      var positions = particles.get(position, block)
      speeds = particles.get(speed, block)
      for lane in 0..lane_count { positions[lane] += speeds[lane] }
      particles.set(position, block, positions)
    }
  }
}

fn replace_some(edit particles: Lanes, removal: Removal, born: [u8], edit rng: Rng) {
  dead = List.filled_by(deaths, _ => rng.below(count))
  gone = match removal {
    :nobody_dies => 0
    :by_filling => particles.remove_by_filling(dead)
    :in_order => particles.remove_in_order(dead)
  }

  particles.append(born[..gone * record_size])
}

fn ms_each(total: Duration) -> Text {
  (total.float_seconds() * 1000.0 / F64(frames)).to_fixed(3).pad_start(12)
}

fn main() {
  names = ["x", "y", "z", "dx", "dy", "dz"]
  fields = List.filled_by(names.size, i => Field { name: names[i], offset: 8 + 4 * i, size: 4 })
  plan = Plan(record_size, fields, [Loop { reads: ["dx", "dy", "dz"], writes: ["x", "y", "z"] }])
  records = F32(1).bits().le_bytes().repeat(count * record_size / 4)

  Console.print("ms a frame        moving   replacing")
  for removal in Removal.all {
    var particles = Lanes(plan, records), rng = random.new(1), moving = 0s, replacing = 0s
    for _ in 0..frames {
      start = Clock.monotonic()
      move(edit particles)
      moved = Clock.monotonic()
      replace_some(edit particles, removal, records, edit rng)
      moving += moved - start
      replacing += Clock.monotonic() - moved
    }

    Console.print(removal.name.pad_end(12) + ms_each(moving) + ms_each(replacing))
  }
}
