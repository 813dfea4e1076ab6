// Writes the marked blocks back to their records, and clears their marks.

part proofs/changes

import masks
import parallel
import ./convert/converter { Converter }
import ./convert/runs {
  Batch, Layout, block_ends, differ_from, differ_only_in, lane_count, line_size, word_blocks,
}
import ./loading { parallel_bytes }
import ./marks {
  are_clear, clear_rows, has_mark, is_marked, marked_count, row_has_marks, union, union_of_one,
}
import ./plan { Plan }
import ./store { Store }

// About how many bytes of records a core looks after at a time.
const part_bytes = 512 << 10

// Finding a block in memory takes about as long as converting this many bytes.
const miss_bytes = 512

// Sharing a write-back among the cores pays once it touches this many bytes. That's less than for a
// load, since they're in an array that's too large for the cache, and take several times as long.
const min_shared_bytes = parallel_bytes / 4

// Up to this many blocks of a word are written one at a time. With more, it pays to set up the
// converter's loop.
const max_single_blocks = 3

// Clear words are skipped this many at a time. That's a few vectors for each branch, and still
// short enough to fit between scattered marks.
const skipped_words = 32

// The processor prefetches by itself where more of 64 blocks have changed, or further into a block.
const max_prefetched_blocks = 8
const max_prefetched_bytes = 2048

// Returns how many blocks had changed. It takes the first of these ways that applies:
// 1. Small lanes with a lone mark go straight to its block, as any loop would take longer to set
//    up.
// 2. Marks that are few and far between are found by their index.
// 3. Many changes to a large array are shared among the cores, which each scan a part of the marks.
// 4. Otherwise, this core scans them all.
pub inline fn write_back(plan: Plan, edit store: Store, edit records: [u8]) -> Size {
  require store.marks.group_count == plan.groups.size
  claim are_clear(store.marks.words) and result == (old store).marks.count()
  claim store.keeps_suspects(old store)
  claim keeps_unmarked(plan, records, old records, (old store).marks.words)

  if store.marks.lone_mark() is some((group, block)) {
    write_lone_mark(plan, group, block, edit store, edit records)
    return 1
  }

  write_any_marks(plan, edit store, edit records)
}

// Chooses among ways 2 to 4. It isn't inlined, so that a lone mark doesn't pay for its frame.
simd fn write_any_marks(plan: Plan, edit store: Store, edit records: [u8]) -> Size {
  proved require store.marks.group_count == plan.groups.size > 0
  claim are_clear(store.marks.words) and result == (old store).marks.count()
  claim store.keeps_suspects(old store)
  claim keeps_unmarked(plan, records, old records, (old store).marks.words)

  store.note_untidy()
  if not store.marks.are_dense() { return write_by_index(plan, edit store, edit records) }

  is_shared = records.size >= parallel_bytes and is_worth_sharing(plan, store.marks.words)
  store.marks.drain((edit marks) => {
    if is_shared {
      part_words = plan.blocks_in(part_bytes).ceil_div(word_blocks)
      scan_on_all_cores(plan, store.layout, store.bytes, part_words, edit marks, edit records)
    } else {
      scan(plan, store.layout, store.bytes, 0, edit marks, edit records)
    }
  })
}

inline fn write_lone_mark(
  plan: Plan,
  group: Size,
  block: Size,
  edit store: Store,
  edit records: [u8],
) {
  proved require store.marks.group_count == plan.groups.size and store.marks.has_only(group, block)
  claim are_clear(store.marks.words)
  claim store.keeps_suspects(old store)
  claim keeps_unmarked(plan, records, old records, (old store).marks.words)

  store.unmark(group, block)
  converter = plan.converters[group]
  converter.unpack_one(
    store.layout,
    block,
    store.bytes,
    edit records[block * converter.block_size..],
  )
  prove every g, left in store.marks.words { left == 0 } by {
    if left != 0 { prove store.marks.has_in(g, left.trailing_zeros()) }
  }
}

// Goes straight to each word that has marks, where a scan would make a pass over all the words.
simd fn write_by_index(plan: Plan, edit store: Store, edit records: [u8]) -> Size {
  proved require store.marks.group_count == plan.groups.size > 0
  claim are_clear(store.marks.words) and result == (old store).marks.count()
  claim were_written(plan, (old store).marks.words, store.marks.words.size, 0)
  claim keeps_unmarked(plan, records, old records, (old store).marks.words)

  count = store.marks.list().size
  var at = store.marks.next_word(0)
  while at < store.marks.words.size {
    invariant were_written(plan, store.marks.words, at, 0)

    spec before = records
    batch = Batch { first: at / plan.groups.size * word_blocks, blocks: store.marks.words[at] }
    converter = plan.converters[at % plan.groups.size]
    edit target = records[batch.first * converter.block_size..]
    converter.unpack(store.layout, batch, store.bytes, edit target)
    proof {
      differ_from(records, before, converter.block_size, batch.first, batch.blocks)
      keeps_unmarked_word(
        records, before, converter.block_size, store.marks.words, plan.groups.size, at,
      )
    }

    at = store.marks.next_word(at + 1)
  }

  store.marks.remove_from(0)
  count
}

simd fn is_worth_sharing(plan: Plan, marks: [u64]) -> Bool {
  var bytes = 0
  for i, group in plan.groups {
    // In a large record, a run only takes a cache line or so more than its own bytes.
    touched = group.block_size + lane_count * line_size * group.runs.size
    each_block = min(touched, lane_count * plan.record_size) + miss_bytes
    for at in i..marks.size by plan.groups.size {
      bytes += marks[at].count_ones() * each_block
      if bytes >= min_shared_bytes { return true }
    }
  }

  false
}

inline fn is_clear(words: [u64]) -> Bool {
  claim result == are_clear(words)

  var marked: u64 = 0
  for word in words { marked |= word }
  marked == 0
}

// Each part has `part_words` words of marks for each group.
fn scan_on_all_cores(
  plan: Plan,
  layout: Layout,
  memory: [u8],
  part_words: Size,
  edit marks: [u64],
  edit records: [u8],
) -> Int {
  proved require plan.groups.size > 0 and marks.size % plan.groups.size == 0
  claim are_clear(marks) and result == count_of(old marks, plan.groups.size)
  claim keeps_unmarked(plan, records, old records, old marks)

  part_blocks = part_words * word_blocks
  marks_size = part_words * plan.groups.size
  records_size = part_blocks * lane_count * plan.record_size
  var counts = List.filled(marks.size.ceil_div(marks_size), 0)
  parallel.each_index(counts.size, i => {
    invariant counts[..i].sum() == marked_count(old marks, plan.groups.size, i * part_words)

    spec before = records
    proof part_of_marks(old marks, plan.groups.size, part_words, i)
    edit part_marks = marks.chunk_up_to(i, marks_size)
    edit part = records.chunk_up_to(i, records_size)
    prefetch(plan, layout, memory, i * part_blocks, part_marks, part)
    counts[i] = scan(plan, layout, memory, i * part_blocks, edit part_marks, edit part)
    proof keeps_unmarked_in_part(
      records,
      before,
      lane_count * plan.record_size,
      old marks,
      plan.groups.size,
      part_words,
      i,
    )
  })

  proof count_stops((old marks), plan.groups.size, counts.size * part_words)
  counts.sum()
}

// Asks for all of a part's scattered blocks at once, so that their cache misses overlap.
simd fn prefetch(
  plan: Plan,
  layout: Layout,
  memory: [u8],
  first: Size,
  marks: [u64],
  records: [u8],
) {
  block_size = lane_count * plan.record_size
  for i, group in plan.groups {
    start = layout.slots[group.runs[0].number].at + first * group.block_size
    for word in 0..marks.size / plan.groups.size {
      var left = marks[word * plan.groups.size + i]
      if left.count_ones() > max_prefetched_blocks { continue }

      while left != 0 {
        block = word * word_blocks + left.trailing_zeros()
        left = masks.clear_first_set_bit(left)
        prefetch_bytes(memory, start + block * group.block_size, group.block_size)
        prefetch_bytes(records, block * block_size, block_size)
      }
    }
  }
}

inline fn prefetch_bytes(bytes: [u8], start: Int, size: Size) {
  end = start + min(size, max_prefetched_bytes)
  for at in start..end by line_size { bytes.prefetch(at) }
  bytes.prefetch(end - 1)
}

// Makes a pass over the marks, in rounds if the plan has one group, and otherwise row by row. The
// marks and the records start at the block `first`.
//
// No caller claims `were_written`, since a proof can't follow the calls that a parallel loop makes.
inline fn scan(
  plan: Plan,
  layout: Layout,
  memory: [u8],
  first: Size,
  edit marks: [u64],
  edit records: [u8],
) -> Int {
  proved require plan.groups.size > 0 and marks.size % plan.groups.size == 0
  claim terminates
  claim are_clear(marks) and result == count_of(old marks, plan.groups.size)
  claim were_written(plan, old marks, marks.size, first)
  claim keeps_unmarked(plan, records, old records, old marks)

  if plan.converters is [converter] {
    scan_in_rounds(converter, layout, memory, first, edit marks, edit records)
  } else {
    scan_by_rows(plan, layout, memory, first, edit marks, edit records)
  }
}

// A branch on each word, or on how many marks it has, would often be mispredicted, and that costs
// as much as converting a small block. So this goes in rounds, and each takes one mark from every
// word that still has any.
simd fn scan_in_rounds(
  converter: Converter,
  layout: Layout,
  memory: [u8],
  first: Size,
  edit marks: [u64],
  edit records: [u8],
) -> Int {
  proved require converter.block_size > 0
  claim terminates
  claim are_clear(marks) and result == count_of(old marks, 1)
  claim cleared_were_unpacked(converter, marks, old marks, first)
  claim differ_only_in_marked(records, old records, converter.block_size, old marks, 1)

  var count = 0
  for start in 0..marks.size by 64 {
    invariant every at in 0..min(start, marks.size) { marks[at] == 0 }
    invariant is_under_way(marks, old marks, count, records, old records, converter.block_size)
    invariant cleared_were_unpacked(converter, marks, old marks, first)

    var waiting = nonzero_words(marks[start..].first_items(64))
    while waiting != 0 {
      invariant is_under_way(marks, old marks, count, records, old records, converter.block_size)
      invariant cleared_were_unpacked(converter, marks, old marks, first)
      decreases bit_count(marks)

      var left = replace(edit waiting, 0)
      while left != 0 {
        invariant are_waiting(marks, start, waiting | left) and waiting & left == 0
        invariant is_under_way(marks, old marks, count, records, old records, converter.block_size)
        invariant cleared_were_unpacked(converter, marks, old marks, first)

        spec marks_before = marks
        spec before = records
        i = left.trailing_zeros()
        left = masks.clear_first_set_bit(left)
        edit word = marks[start + i]
        count += take_turn(converter, layout, memory, first, start + i, edit word, edit records)
        waiting |= u64(word != 0) << i
        proof step_is_under_way(
          marks,
          marks_before,
          old marks,
          start + i,
          records,
          before,
          converter.block_size,
        )
      }
    }

    prove every at in 0..min(start + 64, marks.size) { marks[at] == 0 }
  }

  proof count_of_one_group(old marks)
  count
}

// A word's turn in a round writes all of its blocks if it has many, or else its first. Returns how
// many that was.
inline fn take_turn(
  converter: Converter,
  layout: Layout,
  memory: [u8],
  first: Size,
  row: Size,
  edit word: u64,
  edit records: [u8],
) -> Int {
  proved require word != 0 and converter.block_size > 0
  claim word & old word == word and result == (old word).count_ones() - word.count_ones() > 0
  claim differ_only_in(records, old records, converter.block_size, 64 * row, old word)
  claim every bit in 0..64 {
    if has_bit(old word, bit) and not has_bit(word, bit) {
      was_unpacked(converter, first + 64 * row + bit)
    }
  }

  var block = row * word_blocks
  if word.count_ones() > max_single_blocks {
    batch = Batch { first: first + block, blocks: replace(edit word, 0) }
    converter.unpack(layout, batch, memory, edit records[block * converter.block_size..])
    return batch.blocks.count_ones()
  }

  block += word.trailing_zeros()
  word = masks.clear_first_set_bit(word)
  converter.unpack_one(layout, first + block, memory, edit records[block * converter.block_size..])
  1
}

inline fn nonzero_words(words: [u64]) -> u64 {
  require words.size <= 64
  claim every k in 0..64 { has_bit(result, k) == (k < words.size and words[k] != 0) }

  var found: u64 = 0
  for i, word in words { found |= u64(word != 0) << i }
  found
}

// A row is the words of 64 blocks. Its groups are written together, while its records are cached.
simd fn scan_by_rows(
  plan: Plan,
  layout: Layout,
  memory: [u8],
  first: Size,
  edit marks: [u64],
  edit records: [u8],
) -> Int {
  proved require plan.groups.size > 0 and marks.size % plan.groups.size == 0
  claim terminates
  claim are_clear(marks) and result == count_of(old marks, plan.groups.size)
  claim were_written(plan, old marks, marks.size, first)
  claim keeps_unmarked(plan, records, old records, old marks)

  group_count = plan.converters.size
  var count = 0, at = 0

  // How many rows of words, each with a word for every group, have been counted.
  spec var rows = 0
  while at < marks.size {
    invariant every i, word in marks {
      word == if i < at { 0 } else { (old marks)[i] }
    }

    invariant 0 <= rows
      and rows * group_count <= at
      and every i in rows * group_count..at { (old marks)[i] == 0 }
    invariant count == marked_count(old marks, group_count, rows)
    invariant keeps_unmarked(plan, records, old records, old marks)
    invariant were_written(plan, old marks, at, first)
    decreases marks.size - at

    if marks[at] == 0 {
      can_skip = at < marks.size - skipped_words and is_clear(marks[at..at + skipped_words])
      at += if can_skip { skipped_words } else { 1 }
      continue
    }

    block = at / group_count * word_blocks
    group = at % group_count
    end = at - group + group_count
    var next = at + 1
    while next < end and marks[next] == 0 {
      invariant at < next <= end and every i in at + 1..next { marks[i] == 0 }

      next += 1
    }

    spec row = at / group_count
    spec changed = union(old marks, at - group, group_count)
    spec before = records
    proof {
      clear_rows(old marks, group_count, rows, row)
      prove every i in at - group..end { marks[i] == (old marks)[i] }
      same_union(marks[at - group..end], 0, old marks, at - group, group_count)
      if next == end { union_of_one(old marks, at - group, group_count, group) }
    }

    edit target = records[block * lane_count * plan.record_size..]
    if next == end {
      batch = Batch { first: first + block, blocks: replace(edit marks[at], 0) }
      count += batch.blocks.count_ones()
      plan.converters[group].unpack(layout, batch, memory, edit target)
    } else {
      count += write_mixed_row(
        plan,
        layout,
        memory,
        first + block,
        edit marks[at - group..end],
        edit target,
      )
    }

    proof {
      differ_from(records, before, lane_count * plan.record_size, block, changed)
      keeps_unmarked_row(
        records,
        before,
        lane_count * plan.record_size,
        old marks,
        group_count,
        row,
        changed,
      )
    }

    prove every g in 0..group_count {
      every bit in 0..64 {
        if has_bit((old marks)[at - group + g], bit) { was_written(plan, g, first + block + bit) }
      }
    }

    prove every i in at..end {
      every bit in 0..64 {
        if has_bit((old marks)[i], bit) {
          was_written(plan, i % group_count, first + i / group_count * 64 + bit)
        }
      }
    } by {
      division_is_unique(i, group_count, row, i - at + group)
    }

    spec rows = row + 1
    at = end
  }

  proof clear_rows(old marks, group_count, rows, marks.size / group_count)

  count
}

// Writes a row that has marks in several groups. Where all the groups that loops write have
// changed, their joint converter does them in one pass.
simd fn write_mixed_row(
  plan: Plan,
  layout: Layout,
  memory: [u8],
  first: Size,
  edit words: [u64],
  edit records: [u8],
) -> Int {
  spec all = union(old words, 0, (old words).size)

  proved require words.size == plan.converters.size
  claim are_clear(words) and result == all.count_ones()
  claim every group, word in old words {
    every bit in 0..64 {
      if has_bit(word, bit) { was_written(plan, group, first + bit) }
    }
  }

  claim differ_only_in(records, old records, lane_count * plan.record_size, 0, all)

  var changed: u64 = 0
  if plan.written is some(joint) {
    changed = u64.max_value()
    for i, group in joint.groups {
      invariant every done in 0..i {
        joint.groups[done] < words.size and words[joint.groups[done]] & changed == changed
      }

      changed &= words[group]
    }

    prove every bit in 0..64 {
      if has_bit(changed, bit) { has_bit(words[joint.groups[0]], bit) and has_bit(all, bit) }
    }

    for group in joint.groups {
      invariant every g, word in words {
        word | changed == (old words)[g] | changed
          and (joint.groups.has(g) or word == (old words)[g])
      }

      words[group] ^= changed
    }

    if changed != 0 {
      joint.converter.unpack(layout, Batch { first, blocks: changed }, memory, edit records)
    }
  }

  spec joined = changed
  spec rest = words
  prove every bit in 0..64 {
    if has_bit(joined, bit) { has_bit(all, bit) }
  }

  prove every i, word in rest { word | joined == (old words)[i] | joined }
  for group in 0..words.size {
    invariant every i, word in words {
      word == if i < group { 0 } else { rest[i] }
    }

    invariant every g, word in old words {
      every bit in 0..64 {
        if has_bit(word, bit) and not has_bit(words[g], bit) { was_written(plan, g, first + bit) }
      }
    }

    invariant changed == joined | union(old words, 0, group)

    prove every bit in 0..64 {
      if has_bit(words[group], bit) { has_bit(joined, bit) or has_bit((old words)[group], bit) }
    }

    blocks = replace(edit words[group], 0)
    if blocks != 0 {
      plan.converters[group].unpack(layout, Batch { first, blocks }, memory, edit records)
    }

    changed |= blocks
  }

  prove changed == all
  changed.count_ones()
}
