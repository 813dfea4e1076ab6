// A set of blocks, which takes no memory until one is added by itself.

import ./convert/runs { word_blocks }

// It has every block from `tail` on, and those with a bit in `words`.
pub type BlockSet {
  tail: Int = Int.max_value(),
  words: List<u64> = [],
  // Which words aren't zero, so that clearing a few blocks doesn't take a pass over all of them.
  used: List<Size> = [],
}

pub fn BlockSet.empty() -> BlockSet { BlockSet {} }

pub fn BlockSet.has(self, block: Size) -> Bool {
  word = @words.get(block / word_blocks) else 0
  block >= @tail or (word >> (block % word_blocks)) & 1 == 1
}

pub inline fn BlockSet.add(edit self, block: Size) {
  at = block / word_blocks
  @words.grow_to(at + 1, 0)
  if @words[at] == 0 { @used.push(at) }
  @words[at] |= u64(1) << (block % word_blocks)
}

// Adds a block, and every one after it.
pub inline fn BlockSet.add_from(edit self, first: Size) { @tail = min(@tail, first) }

// Every write-back comes here, and usually finds no words to clear.
pub inline fn BlockSet.clear(edit self) {
  @tail = Int.max_value()
  if not @used.is_empty() { @clear_words() }
}

fn BlockSet.clear_words(edit self) {
  for at in @used { @words[at] = 0 }
  @used.clear()
}
