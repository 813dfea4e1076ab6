// Writes the marked blocks back to their records, and clears their marks.

import masks
import parallel
import ./convert/converter { Converter }
import ./convert/runs { Batch, Layout, lane_count, line_size, word_blocks }
import ./loading { parallel_bytes }
import ./plan { Plan }
import ./store { Store }

// About how many bytes of records a core looks after at a time.
const part_bytes = 512 << 10

// Finding a block in memory takes about as long as converting this many bytes.
const miss_bytes = 512

// The processor prefetches by itself where more of 64 blocks have changed, or further into a block.
const max_prefetched_blocks = 8
const max_prefetched_bytes = 2048

// Returns how many blocks had changed.
pub inline fn write_back(plan: Plan, edit store: Store, edit records: [u8]) -> Size {
  // If just one group of one block has changed, setting up loops would take longer than the work.
  if store.marks.word_count == 1 and store.marks.only_group() is some(group) {
    edit word = store.marks.words[group]
    if word.is_power_of_two() {
      block = replace(edit word, 0).trailing_zeros()
      converter = plan.converters[group]
      converter.unpack_one(
        store.layout,
        block,
        store.bytes,
        edit records[block * converter.block_size..],
      )
      return 1
    }
  }

  write_all(plan, edit store, edit records)
}

simd fn write_all(plan: Plan, edit store: Store, edit records: [u8]) -> Size {
  edit marks = store.marks.words[..]
  if records.size >= parallel_bytes and is_worth_sharing(plan, marks) {
    part_words = plan.blocks_in(part_bytes).ceil_div(word_blocks)
    write_in_parts(plan, store.layout, store.bytes, part_words, edit marks, edit records)
  } else {
    write_part(plan, store.layout, store.bytes, 0, edit marks, edit records)
  }
}

simd fn is_worth_sharing(plan: Plan, marks: [u64]) -> Bool {
  enough = (parallel_bytes / 4).ceil_div(lane_count * plan.record_size + miss_bytes)
  var count = 0
  for words in marks.chunks(64) {
    if not is_clear(words) { count += words.sum(word => word.count_ones()) }
    if count >= enough { return true }
  }

  false
}

inline fn is_clear(words: [u64]) -> Bool {
  var marked: u64 = 0
  for word in words { marked |= word }
  marked == 0
}

// Each part has `part_words` words of marks for each group.
fn write_in_parts(
  plan: Plan,
  layout: Layout,
  memory: [u8],
  part_words: Size,
  edit marks: [u64],
  edit records: [u8],
) -> Int {
  part_blocks = part_words * word_blocks
  marks_size = part_words * plan.groups.size
  records_size = part_blocks * lane_count * plan.record_size
  var counts = List.filled(marks.size.ceil_div(marks_size), 0)
  parallel.each_index(counts.size, i => {
    edit part_marks = marks.chunk_up_to(i, marks_size)
    edit part = records.chunk_up_to(i, records_size)
    prefetch(plan, layout, memory, i * part_blocks, part_marks, part)
    counts[i] = write_part(plan, layout, memory, i * part_blocks, edit part_marks, edit part)
  })

  counts.sum()
}

// Asks for all of a part's scattered blocks at once, so that their cache misses overlap.
simd fn prefetch(
  plan: Plan,
  layout: Layout,
  memory: [u8],
  first: Size,
  marks: [u64],
  records: [u8],
) {
  block_size = lane_count * plan.record_size
  for i, group in plan.groups {
    start = layout.slots[group.runs[0].number].at + first * group.block_size
    for word in 0..marks.size / plan.groups.size {
      var left = marks[word * plan.groups.size + i]
      if left.count_ones() > max_prefetched_blocks { continue }

      while left != 0 {
        block = word * word_blocks + left.trailing_zeros()
        left = masks.clear_first_set_bit(left)
        prefetch_bytes(memory, start + block * group.block_size, group.block_size)
        prefetch_bytes(records, block * block_size, block_size)
      }
    }
  }
}

inline fn prefetch_bytes(bytes: [u8], start: Int, size: Size) {
  end = start + min(size, max_prefetched_bytes)
  for at in start..end by line_size { bytes.prefetch(at) }
  bytes.prefetch(end - 1)
}

// The marks and the records start at the block `first`.
inline fn write_part(
  plan: Plan,
  layout: Layout,
  memory: [u8],
  first: Size,
  edit marks: [u64],
  edit records: [u8],
) -> Int {
  if plan.converters is [converter] {
    write_one_group(converter, layout, memory, first, edit marks, edit records)
  } else {
    write_groups(plan, layout, memory, first, edit marks, edit records)
  }
}

// A branch on each word, or on how many marks it has, would often be mispredicted, and that costs
// as much as converting a small block. So this goes in rounds, and each takes one mark from every
// word that still has any.
simd fn write_one_group(
  converter: Converter,
  layout: Layout,
  memory: [u8],
  first: Size,
  edit marks: [u64],
  edit records: [u8],
) -> Int {
  var count = 0
  for start in 0..marks.size by 64 {
    var waiting = nonzero_words(marks[start..].first_items(64))
    while waiting != 0 {
      var left = replace(edit waiting, 0)
      while left != 0 {
        i = left.trailing_zeros()
        left = masks.clear_first_set_bit(left)
        edit word = marks[start + i]
        var block = (start + i) * word_blocks
        if word.count_ones() > 3 {
          batch = Batch { first: first + block, blocks: replace(edit word, 0) }
          converter.unpack(layout, batch, memory, edit records[block * converter.block_size..])
          count += batch.blocks.count_ones()
        } else {
          block += word.trailing_zeros()
          word = masks.clear_first_set_bit(word)
          waiting |= u64(word != 0) << i
          converter.unpack_one(
            layout,
            first + block,
            memory,
            edit records[block * converter.block_size..],
          )
          count += 1
        }
      }
    }
  }

  count
}

inline fn nonzero_words(words: [u64]) -> u64 {
  require words.size <= 64

  var found: u64 = 0
  for i, word in words { found |= u64(word != 0) << i }
  found
}

simd fn write_groups(
  plan: Plan,
  layout: Layout,
  memory: [u8],
  first: Size,
  edit marks: [u64],
  edit records: [u8],
) -> Int {
  group_count = plan.converters.size
  var count = 0, at = 0
  while at < marks.size {
    decreases marks.size - at

    if marks[at] == 0 {
      at += if at < marks.size - 32 and is_clear(marks[at..at + 32]) { 32 } else { 1 }
      continue
    }

    block = at / group_count * word_blocks
    group = at % group_count
    end = at - group + group_count
    var next = at + 1
    while next < end and marks[next] == 0 { next += 1 }

    edit target = records[block * lane_count * plan.record_size..]
    if next == end {
      batch = Batch { first: first + block, blocks: replace(edit marks[at], 0) }
      count += batch.blocks.count_ones()
      plan.converters[group].unpack(layout, batch, memory, edit target)
    } else {
      count += write_several(
        plan,
        layout,
        memory,
        first + block,
        edit marks[at - group..end],
        edit target,
      )
    }

    at = end
  }

  count
}

// Writes 64 blocks that have marks in several groups, given a word of marks for each group.
simd fn write_several(
  plan: Plan,
  layout: Layout,
  memory: [u8],
  first: Size,
  edit words: [u64],
  edit records: [u8],
) -> Int {
  var changed: u64 = 0
  if plan.written is some(joint) {
    changed = u64.max_value()
    for group in joint.groups { changed &= words[group] }
    for group in joint.groups { words[group] ^= changed }
    if changed != 0 {
      joint.converter.unpack(layout, Batch { first, blocks: changed }, memory, edit records)
    }
  }

  for group in 0..words.size {
    blocks = replace(edit words[group], 0)
    if blocks != 0 {
      plan.converters[group].unpack(layout, Batch { first, blocks }, memory, edit records)
    }

    changed |= blocks
  }

  changed.count_ones()
}
