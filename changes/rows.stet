// Scans the marks of a plan that has several groups.

part of changes

// Clear words are skipped this many at a time. That's a few vectors for each branch, and still
// short enough to fit between scattered marks.
const skipped_words = 32

// All the groups of a row are written together, while its records are in the cache.
simd fn scan_by_rows(
  plan: Plan,
  layout: Layout,
  memory: [u8],
  first: Size,
  edit marks: [u64],
  edit records: [u8],
) -> Int {
  proved require plan.groups.size > 0 and marks.size % plan.groups.size == 0
  claim terminates
  claim are_clear(marks) and result == count_of(old marks, plan.groups.size)
  claim were_written(plan, old marks, marks.size, first)
  claim keeps_unmarked(plan, records, old records, old marks)

  group_count = plan.converters.size
  var count = 0, at = 0

  // How many rows have been counted.
  spec var rows = 0
  while at < marks.size {
    invariant every i, word in marks {
      word == if i < at { 0 } else { (old marks)[i] }
    }

    invariant 0 <= rows
      and rows * group_count <= at
      and every i in rows * group_count..at { (old marks)[i] == 0 }
    invariant count == marked_count(old marks, group_count, rows)
    invariant keeps_unmarked(plan, records, old records, old marks)
    invariant were_written(plan, old marks, at, first)
    decreases marks.size - at

    if marks[at] == 0 {
      at = skip_clear(marks, at)
      continue
    }

    block = at / group_count * word_blocks
    group = at % group_count
    end = at - group + group_count
    var next = at + 1
    while next < end and marks[next] == 0 {
      invariant at < next <= end and every i in at + 1..next { marks[i] == 0 }

      next += 1
    }

    spec row = at / group_count
    spec changed = union(old marks, at - group, group_count)
    spec before = records
    proof {
      clear_rows(old marks, group_count, rows, row)
      prove every i in at - group..end { marks[i] == (old marks)[i] }
      same_union(marks[at - group..end], 0, old marks, at - group, group_count)
      if next == end { union_of_one(old marks, at - group, group_count, group) }
    }

    edit target = records[block * lane_count * plan.record_size..]
    if next == end {
      batch = Batch { first: first + block, blocks: replace(edit marks[at], 0) }
      count += batch.blocks.count_ones()
      plan.converters[group].unpack(layout, batch, memory, edit target)
    } else {
      count += write_mixed_row(
        plan,
        layout,
        memory,
        first + block,
        edit marks[at - group..end],
        edit target,
      )
    }

    proof {
      differ_from(records, before, lane_count * plan.record_size, block, changed)
      keeps_unmarked_row(
        records,
        before,
        lane_count * plan.record_size,
        old marks,
        group_count,
        row,
        changed,
      )
    }

    prove every g in 0..group_count {
      every bit in 0..word_blocks {
        if has_bit((old marks)[at - group + g], bit) { was_written(plan, g, first + block + bit) }
      }
    }

    prove every i in at..end {
      every bit in 0..word_blocks {
        if has_bit((old marks)[i], bit) {
          was_written(plan, i % group_count, first + i / group_count * word_blocks + bit)
        }
      }
    } by {
      division_is_unique(i, group_count, row, i - at + group)
    }

    spec rows = row + 1
    at = end
  }

  proof clear_rows(old marks, group_count, rows, marks.size / group_count)

  count
}

// Writes a row that has marks in several groups. Where all the groups that loops write have
// changed, their joint converter does them in one pass.
simd fn write_mixed_row(
  plan: Plan,
  layout: Layout,
  memory: [u8],
  first: Size,
  edit words: [u64],
  edit records: [u8],
) -> Int {
  spec all = union(old words, 0, (old words).size)

  proved require words.size == plan.converters.size
  claim are_clear(words) and result == all.count_ones()
  claim every group, word in old words {
    every bit in 0..word_blocks {
      if has_bit(word, bit) { was_written(plan, group, first + bit) }
    }
  }

  claim differ_only_in(records, old records, lane_count * plan.record_size, 0, all)

  var changed: u64 = 0
  if plan.written is some(joint) {
    changed = u64.max_value()
    for i, group in joint.groups {
      invariant every done in 0..i {
        joint.groups[done] < words.size and words[joint.groups[done]] & changed == changed
      }

      changed &= words[group]
    }

    prove every bit in 0..word_blocks {
      if has_bit(changed, bit) { has_bit(words[joint.groups[0]], bit) and has_bit(all, bit) }
    }

    for group in joint.groups {
      invariant every g, word in words {
        word | changed == (old words)[g] | changed
          and (joint.groups.has(g) or word == (old words)[g])
      }

      words[group] ^= changed
    }

    if changed != 0 {
      joint.converter.unpack(layout, Batch { first, blocks: changed }, memory, edit records)
    }
  }

  spec joined = changed
  spec rest = words
  prove every bit in 0..word_blocks {
    if has_bit(joined, bit) { has_bit(all, bit) }
  }

  prove every i, word in rest { word | joined == (old words)[i] | joined }
  for group in 0..words.size {
    invariant every i, word in words {
      word == if i < group { 0 } else { rest[i] }
    }

    invariant every g, word in old words {
      every bit in 0..word_blocks {
        if has_bit(word, bit) and not has_bit(words[g], bit) { was_written(plan, g, first + bit) }
      }
    }

    invariant changed == joined | union(old words, 0, group)

    prove every bit in 0..word_blocks {
      if has_bit(words[group], bit) { has_bit(joined, bit) or has_bit((old words)[group], bit) }
    }

    blocks = replace(edit words[group], 0)
    if blocks != 0 {
      plan.converters[group].unpack(layout, Batch { first, blocks }, memory, edit records)
    }

    changed |= blocks
  }

  prove changed == all
  changed.count_ones()
}

// Goes past the clear word at `first`, and past more of them, to the next mark at most.
inline fn skip_clear(marks: [u64], first: Size) -> Size {
  proved require first < marks.size and marks[first] == 0
  claim first < result <= marks.size and every at in first..result { marks[at] == 0 }

  end = first + skipped_words
  if end < marks.size and is_clear(marks[first..end]) { return end }

  var at = first + 1
  while at < marks.size and marks[at] == 0 { at += 1 }
  at
}

inline fn is_clear(words: [u64]) -> Bool {
  claim result == are_clear(words)

  var marked: u64 = 0
  for word in words { marked |= word }
  marked == 0
}
