// Tracks which groups of which blocks have changed.

import ./convert/runs { word_blocks }

// For each 64 blocks, `words` has a word for each group.
pub type Marks {
  pub readonly group_count: Size,
  pub readonly word_count: Size = 0,
  pub words: List<u64> = [],
} where words.size == word_count * group_count

pub fn Marks.empty(group_count: Size) -> Marks { Marks { group_count } }

// Returns marks that are all clear, in the same memory.
pub fn Marks.reset(take self, group_count: Size, block_count: Size) -> Marks {
  claim are_clear(result.words)

  word_count = block_count.ceil_div(word_blocks)
  var words = take @words
  words.clear()
  words.grow_to(word_count * group_count, 0)
  Marks { group_count, word_count, words }
}

// Returns the marks of the first `block_count` blocks, in the same memory.
pub fn Marks.resized(take self, block_count: Size) -> Marks {
  claim result.group_count == @group_count
  claim every g: Int {
    every b: Int { result.has_in(g, b) == (b < block_count and @has_in(g, b)) }
  }

  word_count = block_count.ceil_div(word_blocks)
  var words = take @words
  words.truncate(word_count * @group_count)
  words.grow_to(word_count * @group_count, 0)

  kept = u64.max_value() >> (word_count * word_blocks - block_count)
  for edit word in words.last_items(@group_count) { word &= kept }
  Marks { group_count: @group_count, word_count, words }
}

// Marks every group of the blocks from `first` up to `end`.
pub fn Marks.add_blocks(edit self, first: Size, end: Size) {
  require end <= word_blocks * @word_count
  claim every g: Int {
    every b: Int {
      @has_in(g, b) == (0 <= g < @group_count and first <= b < end or (old self).has_in(g, b))
    }
  }

  for block in first..end {
    for group in 0..@group_count { @add(group, block) }
  }
}

pub inline fn Marks.add(edit self, group: Size, block: Size) {
  require group < @group_count, block < word_blocks * @word_count
  claim every g: Int {
    every b: Int {
      @has_in(g, b) == (g == group and b == block or (old self).has_in(g, b))
    }
  }

  at = (block >> 6) * @group_count + group
  bit = u64(1) << (block & 63)

  // A loop often sets several fields of a group. Each would wait for the last one's store.
  if @words[at] & bit == 0 { @words[at] |= bit }
}

// Returns whether there was such a mark.
pub inline fn Marks.remove(edit self, group: Size, block: Size) -> Bool {
  require group < @group_count, block < word_blocks * @word_count
  claim result == (old self).has_in(group, block)
  claim every g: Int {
    every b: Int {
      @has_in(g, b) == ((g != group or b != block) and (old self).has_in(g, b))
    }
  }

  at = (block >> 6) * @group_count + group
  bit = u64(1) << (block & 63)
  if @words[at] & bit == 0 { return false }

  @words[at] &= ~bit
  true
}

// Returns a group such that no other has marks in the first 64 blocks, if there is one.
pub inline fn Marks.only_group(self) -> Size? {
  require @word_count == 1
  claim if result is some(group) {
    every i, word in @words { i == group or word == 0 }
  }

  if @words.size == 1 { return 0 }

  var first: Size = 0, last = @words.size - 1
  while first < last and @words[first] == 0 { first += 1 }
  while first < last and @words[last] == 0 { last -= 1 }
  if first == last { some(first) } else { none }
}

pub spec fn Marks.has(self, block: Int) -> Bool { is_marked(@words, @group_count, block) }

pub spec fn Marks.has_in(self, group: Int, block: Int) -> Bool {
  has_mark(@words, @group_count, group, block)
}

// How many blocks have a mark.
pub spec fn Marks.count(self) -> Int { marked_count(@words, @group_count, @word_count) }

// These take a list of words, since each core writes back a part of them.
pub spec fn has_mark(words: [u64], group_count: Int, group: Int, block: Int) -> Bool {
  0 <= group < group_count
    and 0 <= block
    and has_bit(words.get(block / word_blocks * group_count + group) else 0, block % word_blocks)
}

pub spec fn is_marked(words: [u64], group_count: Int, block: Int) -> Bool {
  any group in 0..group_count { has_mark(words, group_count, group, block) }
}

pub spec fn are_clear(words: [u64]) -> Bool {
  every word in words { word == 0 }
}

// Joins the `count` words from `start` on.
pub spec fn union(words: [u64], start: Int, count: Int) -> u64 {
  claim every bit in 0..64 {
    has_bit(result, bit) == any i in 0..count { has_bit(words.get(start + i) else 0, bit) }
  }

  if count <= 0 { return 0 }
  union(words, start, count - 1) | (words.get(start + count - 1) else 0)
}

// How many of the first `64 * rows` blocks have a mark.
pub spec fn marked_count(words: [u64], group_count: Int, rows: Int) -> Int {
  if rows <= 0 { return 0 }
  row = union(words, (rows - 1) * group_count, group_count)
  marked_count(words, group_count, rows - 1) + row.count_ones()
}

// Returns the blocks that have a mark in any group, in order.
pub fn Marks.list(self) -> List<Size> {
  claim every block: Size { result.has(block) == @has(block) }
  claim every i in 1..result.size { result[i - 1] < result[i] }
  claim result.size == @count()

  var blocks = List<Size>()
  for word in 0..@word_count {
    invariant blocks.size == marked_count(@words, @group_count, word)

    changed = @in_any_group(word)
    var bit: Size = 0
    while bit < word_blocks {
      invariant every block: Size {
        blocks.has(block) == (block < word * word_blocks + bit and @has(block))
      }

      invariant every block in blocks { block < word * word_blocks + bit }
      invariant every i in 1..blocks.size { blocks[i - 1] < blocks[i] }
      invariant blocks.size + ones_from(changed, bit)
        == marked_count(@words, @group_count, word + 1)

      bit = next_set_bit(changed, bit)
      if bit == word_blocks { break }

      blocks.push(word * word_blocks + bit)
      bit += 1
    }
  }

  blocks
}

spec fn ones_from(word: u64, start: Int) -> Int {
  opaque
  if 0 <= start < 64 { (word >> start).count_ones() } else { 0 }
}

// Returns 64 if no bit from `start` on is set.
fn next_set_bit(word: u64, start: Size) -> Size {
  require start < 64
  claim start <= result <= 64
  claim ones_from(word, start) == if result < 64 { 1 + ones_from(word, result + 1) } else { 0 }
  claim if result < 64 { (word >> result) & 1 == 1 }
  claim every bit in 0..64 {
    if start <= bit < result { (word >> bit) & 1 == 0 }
  }

  found = (word & (u64.max_value() <<% start)).trailing_zeros()
  proof skips_zeros(word, start, found)
  found
}

proof fn ones_step(word: u64, bit: Int) {
  require 0 <= bit < 64
  claim ones_from(word, bit) == ones_from(word, bit + 1) + Int(has_bit(word, bit))
}

proof fn skips_zeros(word: u64, start: Int, end: Int) {
  require 0 <= start <= end <= 64, every bit in start..end { not has_bit(word, bit) }
  claim ones_from(word, start) == ones_from(word, end)
  decreases end

  if start < end {
    skips_zeros(word, start, end - 1)
    ones_step(word, end - 1)
  }
}

fn Marks.in_any_group(self, word: Size) -> u64 {
  require word < @word_count
  claim result == union(@words, word * @group_count, @group_count)
  claim every bit in 0..word_blocks { has_bit(result, bit) == @has(word * word_blocks + bit) }

  var changed: u64 = 0
  for done in 0..@group_count { changed |= @words[word * @group_count + done] }

  proof row_has_marks(@words, @group_count, word)
  changed
}

pub proof fn row_has_marks(words: [u64], group_count: Int, row: Int) {
  require 0 <= row
  claim every bit in 0..64 {
    has_bit(union(words, row * group_count, group_count), bit)
      == is_marked(words, group_count, 64 * row + bit)
  }
}
