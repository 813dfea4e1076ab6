// Adds and removes records in place.

part of blocks

// A number that was given for removal isn't a record's.
pub data NoSuchRecord { number: Int }

NoSuchRecord is Shown {
  fn text(self) -> Text { "there's no record number {@number}" }
}

// Adds records after the last one, and marks every group of the blocks that receive them.
pub fn Lanes.append(edit self, records: [u8]) fails PartialRecord {
  claim fails == (records.size % @plan.record_size != 0)
  claim if fails or records.is_empty() { identical(self, old self) }
  claim if succeeds {
    @record_count == old @record_count + records.size / @plan.record_size
  }

  // Just the blocks that receive a record gain marks.
  claim if succeeds and not records.is_empty() {
    every block: Int {
      @marks_follow(old self, block, block >= old @record_count / lane_count)
    }
  }

  extra_bytes = records.size % @plan.record_size
  if extra_bytes != 0 { fail PartialRecord { extra_bytes } }
  if records.is_empty() { return }

  first = @record_count
  first_new_block = @block_count()
  @resize(first + records.size / @plan.record_size)

  // A converter only fills whole blocks, so it can't do the spare lanes of the last one.
  head = records.first_items((first_new_block * lane_count - first) * @plan.record_size)
  @store.put_records(@plan, first, head)
  loading.pack_from(
    @plan.whole_converters(),
    @store.layout,
    first_new_block,
    records[head.size..],
    edit @store.bytes[..],
  )

  @store.marks.add_blocks(first / lane_count, @block_count())
  @received.add_from(first / lane_count)
}

// Removes the records with these numbers, and returns how many that was. The rest close up in their
// order, which marks every group of the blocks that they move to.
pub fn Lanes.remove_in_order(edit self, numbers: [Int]) -> ignorable Size fails NoSuchRecord {
  claim fails == any number in numbers { not (0 <= number < old @record_count) }
  claim if fails NoSuchRecord { number } { is_first_outside(number, numbers, old @record_count) }
  claim if fails or numbers.is_empty() { identical(self, old self) }
  claim identical(@store.layout, old @store.layout)
  claim if succeeds {
    result == count_below(numbers, old @record_count)
      and @record_count == old @record_count - result
  }

  // Each record that remains moves down by the number that went before it.
  claim if succeeds { @is_closed_up(old self, numbers, old @record_count) }
  claim if succeeds { @has_survivors(old self, numbers, @record_count) }
  claim if succeeds and result > 0 { @has_zero_spare_lanes() }

  // Every place from the first hole on receives a record.
  claim if succeeds {
    every block: Int {
      @marks_follow(old self, block, any n in numbers {
        n < @record_count and n / lane_count <= block
      })
    }
  }

  holes = find_holes(numbers, @record_count)
  if holes.is_empty() { return 0 }

  proof every_rank_is_taken(numbers, 0, @record_count)

  // The records between two holes move down by the number of holes before them.
  for i, hole in holes {
    invariant @is_closed_up(old self, numbers, holes.get(i) else @record_count)
    invariant every n in (holes.get(i) else @record_count)..@record_count {
      @store.has_record(n, old @store, n)
    }

    end = holes.get(i + 1) else @record_count
    prove every n in 0..hole {
      numbers.has(n) or 0 <= n - count_below(numbers, n) < hole - i
    } by {
      kept_are_in_order(numbers, n, hole)
    }

    @store.move_records(hole + 1, hole - i, end - hole - 1)
  }

  prove every n in 0..@record_count {
    numbers.has(n) or 0 <= n - count_below(numbers, n) < @record_count - holes.size
  }

  @resize(@record_count - holes.size)
  if holes[0] < @record_count {
    @store.marks.add_blocks(holes[0] / lane_count, @block_count())
    @received.add_from(holes[0] / lane_count)
  }

  holes.size
}

// Like `remove_in_order`, but moves as few records as it can. Those past the new end fill the holes
// before it, the lowest into the lowest.
pub fn Lanes.remove_by_filling(edit self, numbers: [Int]) -> ignorable Size fails NoSuchRecord {
  claim fails == any number in numbers { not (0 <= number < old @record_count) }
  claim if fails NoSuchRecord { number } { is_first_outside(number, numbers, old @record_count) }
  claim if fails or numbers.is_empty() { identical(self, old self) }
  claim identical(@store.layout, old @store.layout)
  claim if succeeds {
    result == count_below(numbers, old @record_count)
      and @record_count == old @record_count - result
  }

  // A record that remains either stays, or moves to the hole of its own rank.
  claim if succeeds {
    every n in 0..@record_count { numbers.has(n) or @store.has_record(n, old @store, n) }
  }

  claim if succeeds {
    @is_filled(old self, numbers, @record_count, old @record_count)
  }

  claim if succeeds { @has_survivors(old self, numbers, @record_count) }
  claim if succeeds and result > 0 { @has_zero_spare_lanes() }

  // Only the holes receive a record.
  claim if succeeds {
    every block: Int {
      @marks_follow(old self, block, any n in numbers {
        n < @record_count and n / lane_count == block
      })
    }
  }

  holes = find_holes(numbers, @record_count)
  if holes.is_empty() { return 0 }

  remaining = @record_count - holes.size
  var filled: Size = 0, next_gone = holes.partition_point(hole => hole < remaining)
  for record in remaining..@record_count {
    invariant filled == record - remaining - next_gone + count_below(numbers, remaining)
    invariant next_gone == count_below(numbers, record)
    invariant every n in 0..@record_count { numbers.has(n) or @store.has_record(n, old @store, n) }
    invariant every n in remaining..record {
      rank = rank_from(numbers, remaining, n)
      numbers.has(n) or 0 <= rank < filled and @store.has_record(holes[rank], old @store, n)
    }

    invariant every block: Int {
      @marks_follow(old self, block, any i in 0..filled { holes[i] / lane_count == block })
    }

    if holes.get(next_gone) == record {
      next_gone += 1
      continue
    }

    hole = holes[filled]
    @store.move_records(record, hole, 1)
    @store.marks.add_blocks(hole / lane_count, hole / lane_count + 1)
    @received.add(hole / lane_count)
    filled += 1
  }

  @resize(remaining)
  proof fills_every_hole(self, old self, holes, numbers)
  holes.size
}

// Returns the numbers in order, and once each.
fn find_holes(numbers: [Int], record_count: Size) -> List<Int> fails NoSuchRecord {
  claim fails == any number in numbers { not (0 <= number < record_count) }
  claim if fails NoSuchRecord { number } { is_first_outside(number, numbers, record_count) }
  claim if succeeds { are_holes(result, numbers, record_count) }

  for number in numbers {
    if not (0 <= number < record_count) { fail NoSuchRecord { number } }
  }

  var holes = numbers.sorted()
  holes.dedup()
  proof counts_holes(holes, numbers, record_count)
  holes
}

// Drops records from the end, or makes room for the caller to add some. The spare lanes become
// zero.
fn Lanes.resize(edit self, record_count: Size) {
  claim @record_count == record_count and identical(@plan, old @plan)
  claim every block: Int { @marks_follow(old self, block, false) }
  claim if record_count <= old @record_count {
    identical(@store.layout, old @store.layout)
      and every n in 0..record_count { @store.has_record(n, old @store, n) }
  }

  claim @has_zero_spare_lanes()

  @record_count = record_count
  block_count = record_count.ceil_div(lane_count)
  if block_count != @store.block_count {
    @store = replace(edit @store, Store.empty(0)).resized(@plan, block_count)
  }

  @store.tidy_all(record_count)
}
