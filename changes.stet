// Writes the marked blocks back to their records, and clears their marks.

import hint
import masks
import ./convert/converter { Converter }
import ./convert/runs { Batch, Layout, lane_count, word_blocks }
import ./plan { Plan }
import ./store { Store }

// Returns how many blocks had changed.
pub inline fn write_back(plan: Plan, edit store: Store, edit records: [u8]) -> Int {
  // With one group and up to 64 blocks, setting up a loop would take longer than the work.
  if store.marks.words.size == 1 {
    blocks = replace(edit store.marks.words[0], 0)
    if blocks == 0 { return 0 }

    plan.converters[0].unpack(store.layout, Batch { first: 0, blocks }, store.bytes, edit records)
    return blocks.count_ones()
  }

  write_part(plan, store.layout, store.bytes, 0, edit store.marks.words[..], edit records)
}

// The marks and the records start at the block `first`.
inline fn write_part(
  plan: Plan,
  layout: Layout,
  memory: [u8],
  first: Size,
  edit marks: [u64],
  edit records: [u8],
) -> Int {
  if plan.converters is [converter] {
    write_one_group(converter, layout, memory, first, edit marks, edit records)
  } else {
    write_groups(plan, layout, memory, first, edit marks, edit records)
  }
}

// A branch on each word, or on how many marks it has, would often be mispredicted, and that costs
// as much as converting a small block. So this goes in rounds, and each takes one mark from every
// word that still has any.
simd fn write_one_group(
  converter: Converter,
  layout: Layout,
  memory: [u8],
  first: Size,
  edit marks: [u64],
  edit records: [u8],
) -> Int {
  hint.no_inline()
  var count = 0
  for start in 0..marks.size by 64 {
    var waiting = nonzero_words(marks[start..].first_items(64))
    while waiting != 0 {
      var left = replace(edit waiting, 0)
      while left != 0 {
        i = left.trailing_zeros()
        left = masks.clear_first_set_bit(left)
        edit word = marks[start + i]
        var block = (start + i) * word_blocks
        if word.count_ones() > 3 {
          batch = Batch { first: first + block, blocks: replace(edit word, 0) }
          converter.unpack(layout, batch, memory, edit records[block * converter.block_size..])
          count += batch.blocks.count_ones()
        } else {
          block += word.trailing_zeros()
          word = masks.clear_first_set_bit(word)
          waiting |= u64(word != 0) << i
          converter.unpack_one(
            layout,
            first + block,
            memory,
            edit records[block * converter.block_size..],
          )
          count += 1
        }
      }
    }
  }

  count
}

inline fn nonzero_words(words: [u64]) -> u64 {
  require words.size <= 64

  var found: u64 = 0
  for i, word in words { found |= u64(word != 0) << i }
  found
}

simd fn write_groups(
  plan: Plan,
  layout: Layout,
  memory: [u8],
  first: Size,
  edit marks: [u64],
  edit records: [u8],
) -> Int {
  hint.no_inline()
  var count = 0, block = 0
  for at in 0..marks.size by plan.converters.size {
    edit words = marks[at..at + plan.converters.size]
    var changed: u64 = 0, marked = 0
    for word in words {
      changed |= word
      marked += word.count_ones()
    }

    if changed != 0 {
      edit target = records[block * lane_count * plan.record_size..]
      if marked > changed.count_ones() {
        write_together(plan, layout, memory, first + block, edit words, edit target)
      }

      for group in 0..words.size {
        if words[group] == 0 { continue }

        batch = Batch { first: first + block, blocks: replace(edit words[group], 0) }
        plan.converters[group].unpack(layout, batch, memory, edit target)
      }

      count += changed.count_ones()
    }

    block += word_blocks
  }

  count
}

// Writes those of 64 blocks in which every group that loops write has changed.
fn write_together(
  plan: Plan,
  layout: Layout,
  memory: [u8],
  first: Size,
  edit words: [u64],
  edit records: [u8],
) {
  hint.no_inline()
  joint = plan.written else return
  var blocks = u64.max_value()
  for group in joint.groups { blocks &= words[group] }
  if blocks == 0 { return }

  joint.converter.unpack(layout, Batch { first, blocks }, memory, edit records)
  for group in joint.groups { words[group] ^= blocks }
}
