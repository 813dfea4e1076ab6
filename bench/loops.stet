// Times `x += dx` over particles of 32 bytes: as records, as lanes, and as a list for each field.

import recordlanes { Field, Lanes, Loop, Plan, lane_count }

const record_size = 32

simd fn move_records(edit records: [u8]) {
  for i in 0..records.size / record_size {
    at = i * record_size
    x = F32.from_bits(records.load_le32(at)) + F32.from_bits(records.load_le32(at + 12))
    records.store_le32(at, x.bits())
  }
}

simd fn move_lanes(edit lanes: Lanes) {
  x = lanes.plan.column<F32>("x")
  dx = lanes.plan.column<F32>("dx")
  for block in 0..lanes.block_count() {
    var xs = lanes.get(x, block)
    dxs = lanes.get(dx, block)
    for lane in 0..lane_count { xs[lane] += dxs[lane] }
    lanes.set(x, block, xs)
  }
}

simd fn move_lists(edit xs: [F32], dxs: [F32]) {
  require xs.size == dxs.size

  for i in 0..xs.size { xs[i] += dxs[i] }
}

fn nanoseconds_each<E>(count: Size, pass: fn() fails E) -> Text fails E {
  rounds = 100_000_000.ceil_div(count)
  start = Clock.monotonic()
  for _ in 0..rounds { pass() }
  seconds = (Clock.monotonic() - start).float_seconds()
  (seconds * 1e9 / F64(rounds * count)).to_fixed(2).pad_start(10)
}

fn main() {
  fields = [Field { name: "x", offset: 0, size: 4 }, Field { name: "dx", offset: 12, size: 4 }]
  plan = Plan(record_size, fields, [Loop { reads: ["dx"], writes: ["x"] }])

  Console.print("ns each      records     lanes     lists")
  for count in [1000, 30_000, 10_000_000] {
    var records = F32(1).bits().le_bytes().repeat(count * record_size / 4)
    var lanes = Lanes(plan, records), xs = List.filled(count, F32(1))
    dxs = List.filled(count, F32(1))

    var line = count.with_commas().pad_end(10)
    line += nanoseconds_each(count, () => move_records(edit records))
    line += nanoseconds_each(count, () => move_lanes(edit lanes))
    line += nanoseconds_each(count, () => move_lists(edit xs, dxs))
    if lanes.to_records() != records or xs[0].bits() != records.load_le32(0) {
      panic("the three loops disagree")
    }

    Console.print(line)
  }
}
