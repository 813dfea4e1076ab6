// Times a caller's whole job on three kinds of record: as one array, as a stream of pieces, and as
// many small arrays. The arguments are each kind's size in MiB, and how many times to repeat it
// all.

import io
import random { Rng }
import recordlanes { Lanes, Loop, Plan, lane_count }
import ../test/samples { side_by_side }

const passes = 3
const scattered_rounds = 100
const piece_bytes = 256 * 1024
const small_array_records = 1000

type Kind = lidar | particles | pixels
type Mode = whole | stream | small

fn Kind.plan(self) -> Plan {
  match self {
    :lidar => Plan(
      34,
      side_by_side(
        [
          "x", "y", "z", "intensity", "returns", "class", "angle", "user", "source", "time", "red",
          "green", "blue",
        ],
        [4, 4, 4, 2, 1, 1, 1, 1, 2, 8, 2, 2, 2],
      ),
      [Loop { writes: ["x", "y", "z"] }, Loop { reads: ["z", "intensity"], writes: ["class"] }],
    )
    :particles => Plan(
      48,
      side_by_side(
        ["id", "x", "y", "z", "dx", "dy", "dz", "age", "heat", "glow", "phase", "label"],
        [8, 4, 4, 4, 4, 4, 4, 1, 1, 1, 1, 12],
      ),
      [
        Loop { reads: ["dx", "dy", "dz"], writes: ["x", "y", "z"] },
        Loop { writes: ["age", "heat", "glow", "phase"] },
      ],
    )
    :pixels => Plan(3, side_by_side(["red", "green", "blue"], [1, 1, 1]), [
      Loop { writes: ["red", "green", "blue"] },
    ])
  }
}

simd fn shift(edit points: Lanes) {
  x = points.plan.column<i32>("x")
  y = points.plan.column<i32>("y")
  z = points.plan.column<i32>("z")
  for block in 0..points.block_count() {
    var xs = points.get(x, block), ys = points.get(y, block), zs = points.get(z, block)
    for lane in 0..lane_count {
      xs[lane] = xs[lane] +% 100
      ys[lane] = ys[lane] -% 50
      zs[lane] = zs[lane] +% 7
    }

    points.set(x, block, xs)
    points.set(y, block, ys)
    points.set(z, block, zs)
  }
}

simd fn classify(edit points: Lanes) {
  z = points.plan.column<i32>("z")
  intensity = points.plan.column<u16>("intensity")
  class = points.plan.column<u8>("class")
  for block in 0..points.block_count() {
    zs = points.get(z, block)
    intensities = points.get(intensity, block)
    var classes = [u8(0); lane_count]
    for lane in 0..lane_count {
      classes[lane] = if zs[lane] < 1 << 29 { 2 } else if intensities[lane] > 9000 { 6 } else { 5 }
    }

    points.set(class, block, classes)
  }
}

simd fn move(edit particles: Lanes) {
  x = particles.plan.column<F32>("x")
  y = particles.plan.column<F32>("y")
  z = particles.plan.column<F32>("z")
  dx = particles.plan.column<F32>("dx")
  dy = particles.plan.column<F32>("dy")
  dz = particles.plan.column<F32>("dz")
  for block in 0..particles.block_count() {
    particles.set(x, block, moved(particles.get(x, block), particles.get(dx, block)))
    particles.set(y, block, moved(particles.get(y, block), particles.get(dy, block)))
    particles.set(z, block, moved(particles.get(z, block), particles.get(dz, block)))
  }
}

inline fn moved(take positions: [F32; lane_count], speeds: [F32; lane_count]) -> [F32; lane_count] {
  for lane in 0..lane_count { positions[lane] += speeds[lane] * 0.25 }
  positions
}

simd fn grow_older(edit particles: Lanes) {
  age = particles.plan.column<u8>("age")
  heat = particles.plan.column<u8>("heat")
  glow = particles.plan.column<u8>("glow")
  phase = particles.plan.column<u8>("phase")
  for block in 0..particles.block_count() {
    var ages = particles.get(age, block), heats = particles.get(heat, block)
    var glows = particles.get(glow, block), phases = particles.get(phase, block)
    for lane in 0..lane_count {
      ages[lane] = ages[lane].saturating_add(1)
      heats[lane] = heats[lane].saturating_sub(2)
      glows[lane] = max(glows[lane], heats[lane])
      phases[lane] = phases[lane] +% 3
    }

    particles.set(age, block, ages)
    particles.set(heat, block, heats)
    particles.set(glow, block, glows)
    particles.set(phase, block, phases)
  }
}

simd fn warm(edit pixels: Lanes) {
  red = pixels.plan.column<u8>("red")
  green = pixels.plan.column<u8>("green")
  blue = pixels.plan.column<u8>("blue")
  for block in 0..pixels.block_count() {
    var reds = pixels.get(red, block), greens = pixels.get(green, block)
    var blues = pixels.get(blue, block)
    for lane in 0..lane_count {
      reds[lane] = reds[lane].saturating_add(3)
      greens[lane] = greens[lane].saturating_add(1)
      blues[lane] = blues[lane].saturating_sub(2)
    }

    pixels.set(red, block, reds)
    pixels.set(green, block, greens)
    pixels.set(blue, block, blues)
  }
}

// Each round changes a hundredth of the blocks, and at least one.
simd fn touch_up(edit lanes: Lanes, name: Str, edit records: [u8], edit rng: Rng) -> Int {
  column = lanes.plan.column<u8>(name)
  var written = 0
  for _ in 0..scattered_rounds {
    for _ in 0..lanes.block_count().ceil_div(100) {
      block = Int(rng.next().mul_high(u64(lanes.block_count())))
      var row = lanes.get(column, block)
      for lane in 0..lane_count { row[lane] ^= 1 }
      lanes.set(column, block, row)
    }

    written += lanes.write_back(edit records)
  }

  written
}

// Does the rest of the job on lanes that were just loaded, and returns a number that depends on it.
fn work(kind: Kind, edit lanes: Lanes, edit records: [u8], edit rng: Rng) -> Int {
  for _ in 0..passes {
    match kind {
      :lidar => {
        shift(edit lanes)
        classify(edit lanes)
      }
      :particles => {
        move(edit lanes)
        grow_older(edit lanes)
      }
      :pixels => warm(edit lanes)
    }
  }

  written = lanes.write_back(edit records)
  name = match kind {
    :lidar => "class"
    :particles => "heat"
    :pixels => "green"
  }

  touched = touch_up(edit lanes, name, edit records, edit rng)
  fresh = lanes.to_records()
  written + touched + fresh[rng.below(fresh.size)]
}

fn run(kind: Kind, mode: Mode, plan: Plan, edit records: [u8], edit rng: Rng) -> Int {
  var total = 0
  match mode {
    :whole => {
      var lanes = Lanes(plan, records)
      total += work(kind, edit lanes, edit records, edit rng)
    }
    :stream => {
      size = piece_bytes / plan.record_size * plan.record_size
      var lanes = Lanes(plan, [])
      for number in 0..records.size.ceil_div(size) {
        edit piece = records.chunk_up_to(number, size)
        lanes.load(piece)
        total += work(kind, edit lanes, edit piece, edit rng)
      }
    }
    :small => {
      size = small_array_records * plan.record_size
      for number in 0..records.size.ceil_div(size) {
        edit array = records.chunk_up_to(number, size)
        var lanes = Lanes(plan, array)
        total += work(kind, edit lanes, edit array, edit rng)
      }
    }
  }

  total
}

// Every four bytes are an ordinary float, since subnormal ones would slow the particles down.
fn noise(size: Size, edit rng: Rng) -> List<u8> {
  var bytes = List.filled(size.round_up(8), u8(0))
  for at in 0..bytes.size by 8 {
    bytes.store_le64(at, (rng.next() & 0x83ff_ffff_83ff_ffff) | 0x4000_0000_4000_0000)
  }

  bytes.truncate(size)
  bytes
}

fn checksum(bytes: [u8]) -> u64 {
  var sum: u64 = 0
  for at in 0..bytes.size - 7 by 8 { sum = sum.rotate_left(1) +% bytes.load_le64(at) }
  sum
}

// The answers go to standard output and the times to standard error, so that builds can be
// compared.
fn measure(kind: Kind, mib: Size, repeats: Size) {
  plan = kind.plan()
  var rng = random.new(1), line = kind.name.pad_end(10), total = 0
  var records = noise((mib << 20) / plan.record_size * plan.record_size, edit rng)
  for mode in Mode.all {
    var best = 24h
    for _ in 0..repeats {
      start = Clock.monotonic()
      total += run(kind, mode, plan, edit records, edit rng)
      best = min(best, Clock.monotonic() - start)
    }

    line += "{best.ms()}".pad_start(8)
  }

  io.print_error(line)
  Console.print("{kind.name} {total} {checksum(records)}")
}

fn main() -> u8 {
  if Env.args().map(argument => argument.to_int()) is [some(mib), some(repeats)]
      and 1 <= mib <= 1 << 30
      and 1 <= repeats <= 1000 {
    io.print_error("best ms      whole  stream   small")
    for kind in Kind.all { measure(kind, mib, repeats) }
    return 0
  }

  Log.line("give each kind's size in MiB, and the number of repeats")
  2
}
