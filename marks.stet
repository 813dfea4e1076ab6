// Tracks which groups of which blocks have changed.

import ./convert/runs { word_blocks }

// For each 64 blocks, `words` has a word for each group.
pub type Marks {
  pub readonly group_count: Size,
  pub readonly word_count: Size = 0,
  pub words: List<u64> = [],
} where words.size == word_count * group_count

pub fn Marks.empty(group_count: Size) -> Marks { Marks { group_count } }

// Returns marks that are all clear, in the same memory.
pub fn Marks.reset(take self, group_count: Size, block_count: Size) -> Marks {
  word_count = block_count.ceil_div(word_blocks)
  var words = take @words
  words.clear()
  words.grow_to(word_count * group_count, 0)
  Marks { group_count, word_count, words }
}

pub inline fn Marks.add(edit self, group: Size, block: Size) {
  require group < @group_count, block < word_blocks * @word_count

  at = (block >> 6) * @group_count + group
  bit = u64(1) << (block & 63)

  // A loop often sets several fields of a group. Each would wait for the last one's store.
  if @words[at] & bit == 0 { @words[at] |= bit }
}

// Returns a group such that no other has marks in the first 64 blocks, if there is one.
pub inline fn Marks.only_group(self) -> Size? {
  require @word_count == 1

  if @words.size == 1 { return 0 }

  var first: Size = 0, last = @words.size - 1
  while first < last and @words[first] == 0 { first += 1 }
  while first < last and @words[last] == 0 { last -= 1 }
  if first == last { some(first) } else { none }
}

pub spec fn Marks.has(self, block: Int) -> Bool {
  0 <= block < word_blocks * @word_count and any group in 0..@group_count {
    (@words[block / word_blocks * @group_count + group] >> (block % word_blocks)) & 1 == 1
  }
}

// Returns the blocks that have a mark in any group, in order.
pub fn Marks.list(self) -> List<Size> {
  claim every block: Size { result.has(block) == @has(block) }

  var blocks = List<Size>()
  for word in 0..@word_count {
    changed = @in_any_group(word)
    var bit: Size = 0
    while bit < word_blocks {
      invariant every block: Size {
        blocks.has(block) == (block < word * word_blocks + bit and @has(block))
      }

      bit = next_set_bit(changed, bit)
      if bit == word_blocks { break }

      blocks.push(word * word_blocks + bit)
      bit += 1
    }
  }

  blocks
}

// Returns 64 if no bit from `start` on is set.
fn next_set_bit(word: u64, start: Size) -> Size {
  require start < 64
  claim start <= result <= 64
  claim if result < 64 { (word >> result) & 1 == 1 }
  claim every bit in 0..64 {
    if start <= bit < result { (word >> bit) & 1 == 0 }
  }

  (word & (u64.max_value() <<% start)).trailing_zeros()
}

fn Marks.in_any_group(self, word: Size) -> u64 {
  require word < @word_count
  claim every bit in 0..word_blocks { ((result >> bit) & 1 == 1) == @has(word * word_blocks + bit) }

  var changed: u64 = 0
  for done in 0..@group_count {
    invariant every bit in 0..word_blocks {
      ((changed >> bit) & 1 == 1)
        == any group in 0..done { (@words[word * @group_count + group] >> bit) & 1 == 1 }
    }

    changed |= @words[word * @group_count + done]
  }

  changed
}
