// A set of blocks, which takes no memory until one is added by itself.
//
// It's for the blocks that have received a record. BitTree won't do for those, since it needs a bit
// for every block beforehand, and takes a pass over them to add a long tail or to be cleared. Every
// append adds a tail, and every write-back clears the set.

import ./convert/runs { word_blocks }

// It has every block from `tail` on, and those with a bit in `words`.
pub type BlockSet {
  tail: Int = Int.max_value(),
  words: List<u64> = [],
  // Which words aren't zero, so that clearing a few blocks doesn't take a pass over all of them.
  used: List<Size> = [],
}
  claim every at, word in @words { word == 0 or @used.has(at) }

pub fn BlockSet.empty() -> BlockSet { BlockSet {} }

pub spec fn BlockSet.holds(self, block: Int) -> Bool {
  0 <= block
    and (block >= @tail or has_bit(@words.get(block / word_blocks) else 0, block % word_blocks))
}

pub spec fn BlockSet.is_empty(self) -> Bool {
  every block: Size { not @holds(block) }
}

pub fn BlockSet.has(self, block: Size) -> Bool {
  claim result == @holds(block)

  word = @words.get(block / word_blocks) else 0
  block >= @tail or (word >> (block % word_blocks)) & 1 == 1
}

pub inline fn BlockSet.add(edit self, block: Size) {
  claim every b: Int { @holds(b) == (b == block or (old self).holds(b)) }

  at = block / word_blocks
  @words.grow_to(at + 1, 0)
  if @words[at] == 0 { @used.push(at) }
  @words[at] |= u64(1) << (block % word_blocks)
}

// Adds a block, and every one after it.
pub inline fn BlockSet.add_from(edit self, first: Size) {
  claim every b: Int { @holds(b) == (b >= first or (old self).holds(b)) }

  @tail = min(@tail, first)
}

// Every write-back comes here, and usually finds no words to clear.
pub inline fn BlockSet.clear(edit self) {
  claim @is_empty()

  @tail = Int.max_value()
  if not @used.is_empty() { @clear_words() }
}

fn BlockSet.clear_words(edit self) {
  claim every word in @words { word == 0 }

  for at in @used { @words[at] = 0 }
  @used.clear()
}
