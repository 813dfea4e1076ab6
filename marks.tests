import random

// The row counts are on both sides of where the words get an index, and where its top gains a word.
fn any_block_count(group_count: Size, edit rng: random.Rng) -> Size {
  rows = [1, 64 / group_count, 4096 / group_count][rng.below(3)]
  max(1, 64 * rows + rng.below(200) - 100)
}

fn Marks.groups_of(self, block: Size) -> List<Size> {
  var groups = List<Size>(), group = @next_group(block, 0)
  while group < @group_count {
    groups.push(group)
    group = @next_group(block, group + 1)
  }

  groups
}

test "any steps leave the same marks as they would in a plain list" (seed: u64) {
  var rng = random.new(seed)
  group_count: Size = [1, 2, 3, 70][rng.below(4)]
  var block_count = any_block_count(group_count, edit rng)
  var marks = Marks.empty(0).reset(group_count, block_count), plain = List<(Size, Size)>()
  for _ in 0..60 {
    // Blocks near the ends often share a word, and are cut off by resizing.
    near: Size = rng.below(min(block_count, 100))
    block: Size = [near, block_count - 1 - near, rng.below(block_count)][rng.below(3)]
    match rng.below(12) {
      0 => {
        block_count = any_block_count(group_count, edit rng)
        marks = marks.reset(group_count, block_count)
        plain.clear()
      }
      1 => {
        _ = marks.drain((edit words) => {
          words.fill(0)
          0
        })

        plain.clear()
      }
      2 | 3 => {
        block_count = any_block_count(group_count, edit rng)
        marks = marks.resized(block_count)
        plain.retain(mark => mark.1 < block_count)
      }
      4 | 5 => if plain.pop() is some((group, marked)) { marks.remove(group, marked) }
      else => {
        group: Size = rng.below(group_count)
        marks.add(group, block)
        plain.push_unique((group, block))
      }
    }

    expect marks.list() == Set.of(plain.map(mark => mark.1)).keys().sorted()
    for (_, marked) in plain {
      expect marks.groups_of(marked)
        == plain.filter(mark => mark.1 == marked).map(mark => mark.0).sorted()
    }
  }
}
