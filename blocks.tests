import random
import ./description { Field, Loop }
import ./samples

// Three bytes: one that a loop reads, one that another loop writes, and one of padding.
fn small_plan() -> Plan {
  fields = [Field { name: "a", offset: 0, size: 1 }, Field { name: "b", offset: 1, size: 1 }]
  Plan(3, fields, [Loop { reads: ["a"] }, Loop { writes: ["b"] }])
}

test "converting in and back preserves every byte" (seed: u64) {
  var rng = random.new(seed)
  sample = samples.any_sample(edit rng)
  records = samples.noise(edit rng, rng.below(100) * sample.record_size)
  plan = Plan(sample.record_size, sample.fields, sample.loops)
  expect Lanes(plan, records).to_records() == records
}

test "loads of any length can follow one another" {
  var rng = random.new(1), lanes = Lanes(small_plan(), [])
  for count in [0, 1, 31, 32, 33, 9000, 2752, 2753, 64, 0, 5] {
    records = samples.noise(edit rng, 3 * count)
    lanes.load(records)
    expect lanes.record_count == count and lanes.to_records() == records
  }
}

test "the last block says how many of its lanes are records" {
  lanes = Lanes(small_plan(), List.filled(3 * 37, u8(1)))
  expect lanes.block_count() == 2 and lanes.records_in(0) == 32 and lanes.records_in(1) == 5
  expect lanes.offset_of(1) == 96 and lanes.offset_of(2) == 111
}

test "a partial record is refused, and nothing changes" {
  var lanes = Lanes(small_plan(), "abc")
  expect lanes.load("defgh") fails PartialRecord { extra_bytes: 2 }
  expect lanes.to_records() == "abc".bytes
}
