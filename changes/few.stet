// Writes back a few marks, by going straight to each.

part of changes

inline fn write_lone_mark(
  plan: Plan,
  group: Size,
  block: Size,
  edit store: Store,
  edit records: [u8],
) {
  proved require store.marks.group_count == plan.groups.size and store.marks.has_only(group, block)
  claim are_clear(store.marks.words)
  claim store.keeps_untidy(old store)
  claim keeps_unmarked(plan, records, old records, (old store).marks.words)

  store.unmark(group, block)
  converter = plan.converters[group]
  converter.unpack_one(
    store.layout,
    block,
    store.bytes,
    edit records[block * converter.block_size..],
  )
  prove every g, left in store.marks.words { left == 0 } by {
    if left != 0 { prove store.marks.has_in(g, left.trailing_zeros()) }
  }
}

// Goes straight to each word that has marks, where a scan would make a pass over all the words.
simd fn write_by_index(plan: Plan, edit store: Store, edit records: [u8]) -> Size {
  proved require store.marks.group_count == plan.groups.size > 0
  claim are_clear(store.marks.words) and result == (old store).marks.count()
  claim were_written(plan, (old store).marks.words, store.marks.words.size, 0)
  claim keeps_unmarked(plan, records, old records, (old store).marks.words)

  count = store.marks.list().size
  var at = store.marks.next_word(0)
  while at < store.marks.words.size {
    invariant were_written(plan, store.marks.words, at, 0)

    spec before = records
    batch = Batch { first: at / plan.groups.size * word_blocks, blocks: store.marks.words[at] }
    converter = plan.converters[at % plan.groups.size]
    edit target = records[batch.first * converter.block_size..]
    converter.unpack(store.layout, batch, store.bytes, edit target)
    proof {
      differ_from(records, before, converter.block_size, batch.first, batch.blocks)
      keeps_unmarked_word(
        records, before, converter.block_size, store.marks.words, plan.groups.size, at,
      )
    }

    at = store.marks.next_word(at + 1)
  }

  store.marks.remove_from(0)
  count
}
