// Scans the marks of a plan that has one group.

part of changes

// Up to this many blocks of a word are written one at a time. With more, it pays to set up the
// converter's loop.
const max_single_blocks = 3

// A branch on each word, or on how many marks it has, would often be mispredicted, and that costs
// as much as converting a small block. So this goes in rounds, and each takes one mark from every
// word that still has any. It does 64 words at a time, so that `waiting` has a bit for each.
simd fn scan_in_rounds(
  converter: Converter,
  layout: Layout,
  memory: [u8],
  first: Size,
  edit marks: [u64],
  edit records: [u8],
) -> Int {
  proved require converter.block_size > 0
  claim terminates
  claim are_clear(marks) and result == count_of(old marks, 1)
  claim cleared_were_unpacked(converter, marks, old marks, first)
  claim differ_only_in_marked(records, old records, converter.block_size, old marks, 1)

  var count = 0
  for start in 0..marks.size by 64 {
    invariant every at in 0..min(start, marks.size) { marks[at] == 0 }
    invariant is_under_way(marks, old marks, count, records, old records, converter.block_size)
    invariant cleared_were_unpacked(converter, marks, old marks, first)

    var waiting = nonzero_words(marks[start..].first_items(64))
    while waiting != 0 {
      invariant is_under_way(marks, old marks, count, records, old records, converter.block_size)
      invariant cleared_were_unpacked(converter, marks, old marks, first)
      decreases bit_count(marks)

      var left = replace(edit waiting, 0)
      while left != 0 {
        invariant are_waiting(marks, start, waiting | left) and waiting & left == 0
        invariant is_under_way(marks, old marks, count, records, old records, converter.block_size)
        invariant cleared_were_unpacked(converter, marks, old marks, first)

        spec marks_before = marks
        spec before = records
        i = left.trailing_zeros()
        left = masks.clear_first_set_bit(left)
        edit word = marks[start + i]
        count += take_turn(converter, layout, memory, first, start + i, edit word, edit records)
        waiting |= u64(word != 0) << i
        proof step_is_under_way(
          marks,
          marks_before,
          old marks,
          start + i,
          records,
          before,
          converter.block_size,
        )
      }
    }

    prove every at in 0..min(start + 64, marks.size) { marks[at] == 0 }
  }

  proof count_of_one_group(old marks)
  count
}

// A word's turn in a round writes all of its blocks if it has many, or else its first. Returns how
// many that was.
inline fn take_turn(
  converter: Converter,
  layout: Layout,
  memory: [u8],
  first: Size,
  row: Size,
  edit word: u64,
  edit records: [u8],
) -> Int {
  proved require word != 0 and converter.block_size > 0
  claim word & old word == word and result == (old word).count_ones() - word.count_ones() > 0
  claim differ_only_in(records, old records, converter.block_size, word_blocks * row, old word)
  claim every bit in 0..word_blocks {
    if has_bit(old word, bit) and not has_bit(word, bit) {
      was_unpacked(converter, first + word_blocks * row + bit)
    }
  }

  var block = row * word_blocks
  if word.count_ones() > max_single_blocks {
    batch = Batch { first: first + block, blocks: replace(edit word, 0) }
    converter.unpack(layout, batch, memory, edit records[block * converter.block_size..])
    return batch.blocks.count_ones()
  }

  block += word.trailing_zeros()
  word = masks.clear_first_set_bit(word)
  converter.unpack_one(layout, first + block, memory, edit records[block * converter.block_size..])
  1
}

inline fn nonzero_words(words: [u64]) -> u64 {
  require words.size <= 64
  claim every k in 0..64 { has_bit(result, k) == (k < words.size and words[k] != 0) }

  var found: u64 = 0
  for i, word in words { found |= u64(word != 0) << i }
  found
}
