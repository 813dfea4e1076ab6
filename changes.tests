import random
import ./test/samples

// One row to a part makes a small array take the path of a large one.
test "writing back in parts does the same as doing it at once" (seed: u64) {
  var rng = random.new(seed)
  sample = samples.any_sample(edit rng)
  plan = Plan(sample.record_size, sample.fields, sample.loops)
  count = if sample.record_size <= 16 { 2048 + rng.below(5000) } else { rng.below(2100) }
  layout = plan.layout(count.ceil_div(32))
  memory = samples.noise(edit rng, layout.size)

  var marks = List.filled(layout.block_count.ceil_div(64) * plan.groups.size, u64(0))
  for _ in 0..rng.below(30) * min(count, 1) {
    block = rng.below(layout.block_count)
    marks[block / 64 * plan.groups.size + rng.below(plan.groups.size)] |= u64(1) << (block % 64)
  }

  var records = samples.noise(edit rng, count * sample.record_size)
  var expected = copy records, other_marks = copy marks
  written = scan(plan, layout, memory, 0, edit other_marks[..], edit expected[..])
  expect scan_on_all_cores(plan, layout, memory, 1, edit marks[..], edit records[..]) == written
  expect records == expected and marks.all(word => word == 0)
}
