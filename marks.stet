// Tracks which groups of which blocks have changed.
//
// A *mark* is one bit, for one group of one block. A *word* has a group's marks for `word_blocks`
// blocks, and a *row* has those blocks' word for each group. The rows follow one another.

part proofs/marks

import masks
import ./bit_tree { BitTree }
import ./convert/runs { word_blocks }

// Up to this many words are quicker to look through than an index is to keep, so small lanes have
// none.
const max_unindexed_words = 64

// Looking at this many words takes about as long as finding one block in memory. So with a mark for
// each such stretch, a pass over all the words costs no more than the blocks do.
const words_per_miss = 64

pub type Marks {
  pub readonly group_count: Size,
  pub readonly row_count: Size = 0,
  pub readonly words: List<u64> = [],
  // Which of the words aren't zero. If there are only a few words, it's left empty.
  used: BitTree = BitTree.empty(),
} where words.size == row_count * group_count
  claim is_index(@used, @words)

spec fn is_index(used: BitTree, words: [u64]) -> Bool {
  if words.size > max_unindexed_words { used.is_index_of(words) } else { used.limit == 0 }
}

inline fn Marks.is_indexed(self) -> Bool { @words.size > max_unindexed_words }

pub fn Marks.empty(group_count: Size) -> Marks { Marks { group_count } }

// Returns marks that are all clear, in the same memory.
pub fn Marks.reset(take self, group_count: Size, block_count: Size) -> Marks {
  claim are_clear(result.words)

  row_count = block_count.ceil_div(word_blocks)
  var words = take @words, used = take @used
  words.clear()
  words.grow_to(row_count * group_count, 0)
  used.clear()
  Marks { group_count, row_count, used: index(words, used), words }
}

// Returns which words aren't zero, given which weren't before some zeros were added or removed.
fn index(words: [u64], take before: BitTree) -> BitTree {
  proved require every at: Int {
    if before.limit == 0 {
      at < max_unindexed_words or (words.get(at) else 0) == 0
    } else {
      before.holds(at) == ((words.get(at) else 0) != 0)
    }
  }

  claim is_index(result, words)

  if words.size <= max_unindexed_words { return BitTree.empty() }

  was_left_empty = before.limit == 0
  var used = before.resized(words.size)
  if was_left_empty {
    for at in 0..max_unindexed_words {
      invariant used.limit == words.size
        and every i, word in words { used.holds(i) == (i < at and word != 0) }

      if words[at] != 0 { used.add(at) }
    }
  }

  used
}

// Returns the marks of the first `block_count` blocks, in the same memory.
pub fn Marks.resized(take self, block_count: Size) -> Marks {
  claim result.group_count == @group_count
  claim every g: Int {
    every b: Int { result.has_in(g, b) == (b < block_count and @has_in(g, b)) }
  }

  @remove_from(block_count)
  row_count = block_count.ceil_div(word_blocks)
  Marks { group_count, words, used, .. } = take self
  var kept = take words
  kept.truncate(row_count * group_count)
  kept.grow_to(row_count * group_count, 0)
  Marks { group_count, row_count, used: index(kept, used), words: kept }
}

// Removes the marks of the blocks from `first` on.
pub fn Marks.remove_from(edit self, first: Size) {
  claim every g: Int {
    every b: Int { @has_in(g, b) == (b < first and (old self).has_in(g, b)) }
  }

  claim every at in first.ceil_div(word_blocks) * @group_count..@words.size { @words[at] == 0 }

  if first >= word_blocks * @row_count { return }

  start = first / word_blocks * @group_count
  var at = @next_word(start)
  while at < @words.size {
    invariant start <= at <= @words.size and @words.size == (old @words).size
    invariant every i, word in @words {
      word
        == if i < at {
          (old @words)[i] & bits_before(first, @group_count, i)
        } else {
          (old @words)[i]
        }
    }

    kept = if at < start + @group_count { (u64(1) << (first % word_blocks)) - 1 } else { 0 }
    @remove_bits(at, ~kept)
    at = @next_word(at + 1)
  }

  prove every g: Int {
    every b: Int { @has_in(g, b) == (b < first and (old self).has_in(g, b)) }
  } by {
    keeps_earlier_block(@words, old @words, @group_count, first, g, b)
  }
}

// Marks every group of the blocks from `first` up to `end`.
pub fn Marks.add_blocks(edit self, first: Size, end: Size) {
  require end <= word_blocks * @row_count
  claim every g: Int {
    every b: Int {
      @has_in(g, b) == (0 <= g < @group_count and first <= b < end or (old self).has_in(g, b))
    }
  }

  for block in first..end {
    invariant every g: Int {
      every b: Int {
        @has_in(g, b) == (0 <= g < @group_count and first <= b < block or (old self).has_in(g, b))
      }
    }

    for group in 0..@group_count { @add(group, block) }
  }
}

pub inline fn Marks.add(edit self, group: Size, block: Size) {
  require group < @group_count, block < word_blocks * @row_count
  claim every g: Int {
    every b: Int {
      @has_in(g, b) == (g == group and b == block or (old self).has_in(g, b))
    }
  }

  at = block / word_blocks * @group_count + group
  bit = u64(1) << (block % word_blocks)

  // A loop often sets several fields of a group. Each would wait for the last one's store.
  if @words[at] & bit != 0 { return }

  // Testing whether the word was zero would often be mispredicted.
  if @is_indexed() { @used.add(at) }
  @words[at] |= bit
}

pub inline fn Marks.remove(edit self, group: Size, block: Size) {
  require group < @group_count, block < word_blocks * @row_count
  claim every g: Int {
    every b: Int {
      @has_in(g, b) == ((g != group or b != block) and (old self).has_in(g, b))
    }
  }

  @remove_bits(block / word_blocks * @group_count + group, u64(1) << (block % word_blocks))
}

inline fn Marks.remove_bits(edit self, at: Size, bits: u64) {
  left = @words[at] & ~bits
  if left == 0 and @is_indexed() { @used.remove(at) }
  @words[at] = left
}

// Lends all the words to code that clears them, and returns its result.
internal inline fn Marks.drain(edit self, clear: fn(edit [u64]) -> Int) -> Int {
  is_indexed = @is_indexed()
  count = clear(edit @words[..])
  if is_indexed { @used.clear() }
  count
}

// Returns the position of the first word from `first` on that isn't zero, or else `words.size`.
pub inline fn Marks.next_word(self, first: Size) -> Size {
  require first <= @words.size
  claim first <= result <= @words.size and (result == @words.size or @words[result] != 0)
  claim every at in first..result { @words[at] == 0 }

  if @is_indexed() { return @used.next(first) }

  var at = first
  while at < @words.size and @words[at] == 0 { at += 1 }
  at
}

// Returns the first group from `first` on that has a mark in the block, or else `group_count`.
pub inline fn Marks.next_group(self, block: Size, first: Size) -> Size {
  require block < word_blocks * @row_count
  claim result == @group_count or first <= result < @group_count and @has_in(result, block)
  claim every g in first..result { not @has_in(g, block) }

  start = block / word_blocks * @group_count
  var group = first
  while group < @group_count {
    invariant first <= group and every g in first..group { not @has_in(g, block) }

    group = @next_word(start + group) - start
    if group < @group_count and (@words[start + group] >> (block % word_blocks)) & 1 == 1 {
      return group
    }

    group += 1
  }

  @group_count
}

// Returns the group and the block of the only mark, if there's just one. It doesn't look unless the
// marks are a single row.
pub inline fn Marks.lone_mark(self) -> (Size, Size)? {
  claim if result is some((group, block)) { @has_only(group, block) }

  if @row_count != 1 { return none }

  group = try @only_group()
  word = @words[group]
  if not word.is_power_of_two() { return none }

  proof one_mark(@words, group, word.trailing_zeros())
  some((group, word.trailing_zeros()))
}

// Returns a group such that no other has marks in the only row, if there is one.
inline fn Marks.only_group(self) -> Size? {
  require @row_count == 1
  claim if result is some(group) {
    every i, word in @words { i == group or word == 0 }
  }

  if @words.size == 1 { return 0 }

  first = @next_word(0)
  if first < @words.size and @next_word(first + 1) == @words.size { some(first) } else { none }
}

// Returns whether there are so many marks that a pass over all the words costs little for each.
pub inline fn Marks.are_dense(self) -> Bool {
  var count = 1, at = 0
  while count * words_per_miss < @words.size {
    at = @next_word(at)
    if at == @words.size { return false }
    count += @words[at].count_ones()
    at += 1
  }

  true
}

pub spec fn Marks.has(self, block: Int) -> Bool { is_marked(@words, @group_count, block) }

pub spec fn Marks.has_in(self, group: Int, block: Int) -> Bool {
  has_mark(@words, @group_count, group, block)
}

// Says that the marks are a single row, which has this mark and no other.
pub spec fn Marks.has_only(self, group: Int, block: Int) -> Bool {
  @row_count == 1 and @count() == 1 and @has(block) and every g: Int {
    every b: Int { @has_in(g, b) == (g == group and b == block) }
  }
}

// How many blocks have a mark.
pub spec fn Marks.count(self) -> Int { marked_count(@words, @group_count, @row_count) }

// Returns the blocks that have a mark in any group, in order.
pub fn Marks.list(self) -> List<Size> {
  claim every block: Size { result.has(block) == @has(block) }
  claim every i in 1..result.size { result[i - 1] < result[i] }
  claim result.size == @count()

  var blocks = List<Size>(), row = @next_row(0)
  while row < @row_count {
    invariant row <= @row_count and blocks.size == marked_count(@words, @group_count, row)
    invariant every block: Size {
      blocks.has(block) == (block < row * word_blocks and @has(block))
    }

    first = row * word_blocks
    var left = @in_any_group(row)
    while left != 0 {
      invariant every block: Size {
        blocks.has(block) == (block < first + left.trailing_zeros() and @has(block))
      }

      invariant every bit in left.trailing_zeros()..word_blocks {
        has_bit(left, bit) == @has(first + bit)
      }

      invariant every block in blocks { block < first + left.trailing_zeros() }
      invariant blocks.size + left.count_ones() == marked_count(@words, @group_count, row + 1)

      blocks.push(first + left.trailing_zeros())
      left = masks.clear_first_set_bit(left)
    }

    row = @next_row(row + 1)
  }

  blocks
}

// Returns the first row from `first` on that has a mark, or else `row_count`.
fn Marks.next_row(self, first: Size) -> Size {
  require first <= @row_count
  claim first <= result <= @row_count
  claim marked_count(@words, @group_count, result) == marked_count(@words, @group_count, first)
  claim every block in word_blocks * first..word_blocks * result { not @has(block) }

  at = @next_word(first * @group_count)
  row = if at == @words.size { @row_count } else { at / @group_count }
  proof clear_rows(@words, @group_count, first, row)
  row
}

// Returns a bit for each of a row's blocks that has a mark.
fn Marks.in_any_group(self, row: Size) -> u64 {
  require row < @row_count
  claim result == union(@words, row * @group_count, @group_count)
  claim every bit in 0..word_blocks { has_bit(result, bit) == @has(row * word_blocks + bit) }

  start = row * @group_count
  var changed: u64 = 0, at = @next_word(start)
  while at < start + @group_count {
    invariant start <= at and changed == union(@words, start, min(at - start, @group_count))

    changed |= @words[at]
    spec done = at + 1 - start
    at = @next_word(at + 1)
    proof union_skips(@words, start, done, min(at - start, @group_count))
  }

  proof row_has_marks(@words, @group_count, row)
  changed
}
