// The terms and lemmas for the proofs of writing back.

part of changes

// Says that the records of each block with no mark are as they were before.
spec fn keeps_unmarked(plan: Plan, records: [u8], before: [u8], marks: [u64]) -> Bool {
  differ_only_in_marked(records, before, lane_count * plan.record_size, marks, plan.groups.size)
}

// Says that two arrays of records only differ in blocks that have a mark.
spec fn differ_only_in_marked(
  a: [u8],
  b: [u8],
  block_size: Int,
  marks: [u64],
  group_count: Int,
) -> Bool {
  a.size == b.size and every at in 0..a.size {
    a[at] == b[at] or block_size > 0 and is_marked(marks, group_count, at / block_size)
  }
}

// Says that a converter has been run on a block.
spec fn was_unpacked(converter: Converter, block: Int) -> Bool {
  (any Converter.unpack_one(used, _, number, _, _) returned _ {
    identical(used, converter) and number == block
  })
    or any Converter.unpack(used, _, batch, _, _) returned _ {
      identical(used, converter) and has_bit(batch.blocks, block - batch.first)
    }
}

// Says that a block has been given to a group's own converter, or to a joint one that includes it.
spec fn was_written(plan: Plan, group: Int, block: Int) -> Bool {
  0 <= group < plan.converters.size
    and (was_unpacked(plan.converters[group], block)
      or plan.written is some(joint)
        and joint.groups.has(group)
        and was_unpacked(joint.converter, block))
}

// Says that of every mark in the first `count` words. Those start at the block `first`.
spec fn were_written(plan: Plan, marks: [u64], count: Int, first: Int) -> Bool {
  every at in 0..min(count, marks.size) {
    every bit in 0..word_blocks {
      if has_bit(marks[at], bit) {
        was_written(plan, at % plan.groups.size, first + at / plan.groups.size * word_blocks + bit)
      }
    }
  }
}

spec fn count_of(marks: [u64], group_count: Int) -> Int {
  if group_count > 0 { marked_count(marks, group_count, marks.size / group_count) } else { 0 }
}

spec fn bit_count(marks: [u64]) -> Int { marks.sum(word => word.count_ones()) }

// Some of one group's marks have been cleared and counted, and only marked blocks written.
spec fn is_under_way(
  marks: [u64],
  given: [u64],
  count: Int,
  records: [u8],
  before: [u8],
  block_size: Int,
) -> Bool {
  marks.size == given.size
    and (every i, word in marks { word & given[i] == word })
    and count + bit_count(marks) == bit_count(given)
    and differ_only_in_marked(records, before, block_size, given, 1)
}

spec fn cleared_were_unpacked(
  converter: Converter,
  marks: [u64],
  given: [u64],
  first: Int,
) -> Bool {
  marks.size == given.size and every row, word in given {
    every bit in 0..word_blocks {
      if has_bit(word, bit) and not has_bit(marks[row], bit) {
        was_unpacked(converter, first + word_blocks * row + bit)
      }
    }
  }
}

// The words before `start` are clear, and `waiting` has a bit for each of the next 64 that isn't.
spec fn are_waiting(marks: [u64], start: Int, waiting: u64) -> Bool {
  (every at in 0..min(start, marks.size) { marks[at] == 0 })
    and every k in 0..64 { has_bit(waiting, k) == ((marks.get(start + k) else 0) != 0) }
}

proof fn keeps_unmarked_row(
  a: [u8],
  b: [u8],
  block_size: Int,
  marks: [u64],
  group_count: Int,
  row: Int,
  blocks: u64,
) {
  require 0 <= row, differ_only_in(a, b, block_size, word_blocks * row, blocks)
  require every bit in 0..word_blocks {
    if has_bit(blocks, bit) { has_bit(union(marks, row * group_count, group_count), bit) }
  }

  claim differ_only_in_marked(a, b, block_size, marks, group_count)
}

proof fn keeps_unmarked_word(
  a: [u8],
  b: [u8],
  block_size: Int,
  marks: [u64],
  group_count: Int,
  at: Int,
) {
  require 0 < group_count, 0 <= at < marks.size
  require differ_only_in(a, b, block_size, word_blocks * (at / group_count), marks[at])
  claim differ_only_in_marked(a, b, block_size, marks, group_count)
}

proof fn step_is_under_way(
  marks: [u64],
  last: [u64],
  given: [u64],
  row: Int,
  a: [u8],
  b: [u8],
  block_size: Int,
) {
  require marks.size == last.size == given.size, 0 <= row < marks.size
  require every i, word in marks { i == row or word == last[i] }
  require marks[row] & last[row] == marks[row], every i, word in last { word & given[i] == word }
  require differ_only_in(a, b, block_size, word_blocks * row, last[row])
  claim every i, word in marks { word & given[i] == word }
  claim bit_count(marks) == bit_count(last) - last[row].count_ones() + marks[row].count_ones()
  claim differ_only_in_marked(a, b, block_size, given, 1)

  keeps_unmarked_row(a, b, block_size, given, 1, row, last[row])
}

proof fn same_union(a: [u64], a_start: Int, b: [u64], b_start: Int, count: Int) {
  require every i in 0..count { (a.get(a_start + i) else 0) == (b.get(b_start + i) else 0) }
  claim union(a, a_start, count) == union(b, b_start, count)

  if count > 0 { same_union(a, a_start, b, b_start, count - 1) }
}

proof fn count_stops(marks: [u64], group_count: Int, rows: Int) {
  require 0 < group_count, marks.size % group_count == 0, marks.size <= rows * group_count
  claim marked_count(marks, group_count, rows) == count_of(marks, group_count)

  clear_rows(marks, group_count, marks.size / group_count, rows)
}

proof fn count_of_one_group(marks: [u64]) {
  claim count_of(marks, 1) == bit_count(marks)

  prove every n in 0..marks.size + 1 { marked_count(marks, 1, n) == bit_count(marks[..n]) } by {
    union_of_one(marks, n - 1, 1, 0)
  }
}

// What `chunk_up_to` lends.
spec fn part_of<T: Exact>(items: [T], number: Int, size: Int) -> [T] {
  start = (number * size).clamp(0, items.size)
  items[start..(start + size).clamp(start, items.size)]
}

// A part has the marks of its own rows.
proof fn part_of_marks(marks: [u64], group_count: Int, part_rows: Int, number: Int) {
  spec part = part_of(marks, number, part_rows * group_count)
  spec first = number * part_rows

  require 0 < group_count, 0 <= part_rows, 0 <= number, marks.size % group_count == 0

  claim part.size % group_count == 0
  claim marked_count(marks, group_count, first + part_rows)
    == marked_count(marks, group_count, first) + count_of(part, group_count)
  claim every block: Size {
    if is_marked(part, group_count, block) {
      is_marked(marks, group_count, word_blocks * first + block)
    }
  }

  prove part.size % group_count == 0

  prove every rows in 0..part_rows + 1 {
    marked_count(marks, group_count, first + rows)
      == marked_count(marks, group_count, first) + marked_count(part, group_count, rows)
  } by {
    if rows > 0 {
      same_union(
        part,
        (rows - 1) * group_count,
        marks,
        (first + rows - 1) * group_count,
        group_count,
      )
    }
  }

  count_stops(part, group_count, part_rows)
  prove every block: Size {
    every group in 0..group_count {
      if has_mark(part, group_count, group, block) {
        has_mark(marks, group_count, group, word_blocks * first + block)
      }
    }
  }
}

proof fn keeps_unmarked_in_part(
  a: [u8],
  b: [u8],
  block_size: Int,
  marks: [u64],
  group_count: Int,
  part_rows: Int,
  number: Int,
) {
  spec size = part_rows * word_blocks * block_size
  spec start = number * size
  spec part = part_of(marks, number, part_rows * group_count)

  require 0 < group_count, 0 <= part_rows, 0 <= number, marks.size % group_count == 0
  require 0 < block_size, a.size == b.size, a.size <= 1 << 56
  require every at in 0..a.size { start <= at < start + size or a[at] == b[at] }
  require differ_only_in_marked(
    part_of(a, number, size),
    part_of(b, number, size),
    block_size,
    part,
    group_count,
  )

  claim differ_only_in_marked(a, b, block_size, marks, group_count)

  part_of_marks(marks, group_count, part_rows, number)
  prove every at in 0..a.size {
    if a[at] != b[at] { is_marked(marks, group_count, at / block_size) }
  } by {
    division_is_unique(
      at - start,
      block_size,
      at / block_size - word_blocks * (number * part_rows),
      at % block_size,
    )
  }
}
