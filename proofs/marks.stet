// The terms and lemmas for the proofs about marks.

part of marks

// These take a list of words, since each core writes back a part of them.
pub spec fn has_mark(words: [u64], group_count: Int, group: Int, block: Int) -> Bool {
  0 <= group < group_count
    and 0 <= block
    and has_bit(words.get(block / word_blocks * group_count + group) else 0, block % word_blocks)
}

pub spec fn is_marked(words: [u64], group_count: Int, block: Int) -> Bool {
  any group in 0..group_count { has_mark(words, group_count, group, block) }
}

pub spec fn are_clear(words: [u64]) -> Bool {
  every word in words { word == 0 }
}

// Joins the `count` words from `start` on.
pub spec fn union(words: [u64], start: Int, count: Int) -> u64 {
  claim every bit in 0..word_blocks {
    has_bit(result, bit) == any i in 0..count { has_bit(words.get(start + i) else 0, bit) }
  }

  if count <= 0 { return 0 }
  union(words, start, count - 1) | (words.get(start + count - 1) else 0)
}

// How many blocks have a mark in the first `rows` rows.
pub spec fn marked_count(words: [u64], group_count: Int, rows: Int) -> Int {
  if rows <= 0 { return 0 }
  row = union(words, (rows - 1) * group_count, group_count)
  marked_count(words, group_count, rows - 1) + row.count_ones()
}

pub proof fn row_has_marks(words: [u64], group_count: Int, row: Int) {
  require 0 <= row
  claim every bit in 0..word_blocks {
    has_bit(union(words, row * group_count, group_count), bit)
      == is_marked(words, group_count, word_blocks * row + bit)
  }
}

pub proof fn union_of_one(words: [u64], start: Int, count: Int, only: Int) {
  require every i in 0..count { i == only or (words.get(start + i) else 0) == 0 }
  claim union(words, start, count)
    == if 0 <= only < count { words.get(start + only) else 0 } else { 0 }

  if count > 0 { union_of_one(words, start, count - 1, only) }
}

proof fn one_mark(marks: [u64], group: Int, block: Int) {
  require 0 <= group < marks.size, every i, word in marks { i == group or word == 0 }
  require marks[group] != 0,
    marks[group] & (marks[group] - 1) == 0,
    block == marks[group].trailing_zeros()
  claim marked_count(marks, marks.size, 1) == 1 and is_marked(marks, marks.size, block)

  union_of_one(marks, 0, marks.size, group)
  prove has_mark(marks, marks.size, group, block)
}

proof fn union_skips(words: [u64], start: Int, first: Int, end: Int) {
  require 0 <= first <= end, every i in start + first..start + end { (words.get(i) else 0) == 0 }
  claim union(words, start, end) == union(words, start, first)
  decreases end

  if first < end { union_skips(words, start, first, end - 1) }
}

pub proof fn clear_rows(words: [u64], group_count: Int, first: Int, end: Int) {
  require 0 <= first <= end, 0 <= group_count
  require every i in first * group_count..end * group_count { (words.get(i) else 0) == 0 }
  claim marked_count(words, group_count, end) == marked_count(words, group_count, first)
  claim every block in word_blocks * first..word_blocks * end {
    not is_marked(words, group_count, block)
  }

  decreases end

  if first < end {
    clear_rows(words, group_count, first, end - 1)
    union_of_one(words, (end - 1) * group_count, group_count, -1)
  }
}

// Which of a word's marks are for the blocks before `first`.
spec fn bits_before(first: Int, group_count: Int, at: Int) -> u64 {
  start = first / word_blocks * group_count
  if at < start { return u64.max_value() }
  if 0 <= first and at < start + group_count { (u64(1) << (first % word_blocks)) - 1 } else { 0 }
}

proof fn keeps_earlier_block(
  words: [u64],
  before: [u64],
  group_count: Int,
  first: Int,
  g: Int,
  b: Int,
) {
  require 0 <= first, words.size == before.size
  require every at, word in words { word == before[at] & bits_before(first, group_count, at) }
  claim has_mark(words, group_count, g, b) == (b < first and has_mark(before, group_count, g, b))
}
