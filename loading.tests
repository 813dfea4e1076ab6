import random
import ./test/samples

// Small parts make a small array take the path of a large one, with several waves.
test "converting in parts gives the same blocks and records as doing it at once" (seed: u64) {
  var rng = random.new(seed)
  sample = samples.any_sample(edit rng)
  plan = Plan(sample.record_size, sample.fields, sample.loops)
  records = samples.noise(edit rng, rng.below(2 + 20_000 / sample.record_size) * sample.record_size)
  layout = plan.layout(plan.blocks_in(records.size))
  part_blocks = [1, 2, 3, 70][rng.below(4)]

  var expected = samples.noise(edit rng, layout.size), memory = samples.noise(edit rng, layout.size)

  // Packing may leave a spare lane as it was, so those start as zeros, as they do in `append`.
  count = records.size / sample.record_size
  for slot in layout.slots {
    for lane in count..count.round_up(32) {
      expected[slot.lane_start(lane)..][..slot.size].fill(0)
      memory[slot.lane_start(lane)..][..slot.size].fill(0)
    }
  }

  pack_from(plan.whole_converters(), layout, 0, records, edit expected[..])
  pack_in_parts(plan, layout, part_blocks, records, edit memory[..])
  for slot in layout.slots {
    for block in 0..layout.block_count {
      at = slot.at + block * slot.stride
      expect memory[at..at + 32 * slot.size] == expected[at..at + 32 * slot.size]
    }
  }

  var target = samples.noise(edit rng, records.size)
  unpack_in_parts(plan, layout, part_blocks, memory, edit target[..])
  expect target == records
}
