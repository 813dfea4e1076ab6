import random

fn BitTree.members(self) -> List<Size> {
  var members = List<Size>(), at = @next(0)
  while at < @limit {
    members.push(at)
    at = @next(at + 1)
  }

  members
}

// Most numbers are near a power of 64, where a level of the tree gains a word.
fn any_number(edit rng: random.Rng) -> Size {
  if rng.below(4) == 0 {
    rng.below(300_000)
  } else {
    max(0, 64.pow(rng.below(4)) + rng.below(5) - 2)
  }
}

test "any steps leave the same members as they would in a plain list" (seed: u64) {
  var rng = random.new(seed), tree = BitTree.empty(), plain = List<Size>()
  for _ in 0..60 {
    number = any_number(edit rng)
    match rng.below(10) {
      0 => {
        tree.clear()
        plain.clear()
      }
      1 | 2 => tree = tree.resized(max(number, plain.max().map(most => most + 1) else 0))
      3 | 4 => if number < tree.limit {
        tree.remove(number)
        plain.retain(each => each != number)
      }
      else => {
        tree = tree.resized(max(tree.limit, number + 1))
        tree.add(number)
        plain.push_unique(number)
      }
    }

    expect tree.members() == plain.sorted()
    first = any_number(edit rng)
    expect tree.next(first) == (plain.filter(each => each >= first).min() else tree.limit)
  }
}
