// The terms and lemmas for the proofs of adding and removing records.

part of blocks

// Says that a block keeps its marks, and gains one in every group if it received a record, which
// is then remembered. A block that's gone has none.
spec fn Lanes.marks_follow(self, before: Lanes, block: Int, received: Bool) -> Bool {
  is_held = 0 <= block < @store.block_count
  (if is_held {
    @received.holds(block) == (received or before.received.holds(block))
  })
    and every group in 0..@plan.groups.size {
      @store.marks.has_in(group, block)
        == (is_held and (received or before.store.marks.has_in(group, block)))
    }
}

spec fn Lanes.has_zero_spare_lanes(self) -> Bool {
  every slot in @store.layout.slots { has_zero_spares(slot, @store.bytes, @record_count) }
}

// Says that the records before `end` that aren't among the numbers now follow one another.
spec fn Lanes.is_closed_up(self, before: Lanes, numbers: [Int], end: Int) -> Bool {
  every n in 0..end {
    numbers.has(n) or @store.has_record(n - count_below(numbers, n), before.store, n)
  }
}

// Says that the records from `first` to `end` that aren't among the numbers are in the holes before
// `first`, with the lowest in the lowest.
spec fn Lanes.is_filled(self, before: Lanes, numbers: [Int], first: Int, end: Int) -> Bool {
  every n in first..end {
    numbers.has(n) or any hole in numbers {
      hole < first
        and count_below(numbers, hole) == rank_from(numbers, first, n)
        and @store.has_record(hole, before.store, n)
    }
  }
}

// Says that each of the first `count` records was one before, and not a spare lane or one that
// went.
spec fn Lanes.has_survivors(self, before: Lanes, numbers: [Int], count: Int) -> Bool {
  every n in 0..count {
    any m in 0..before.record_count { not numbers.has(m) and @store.has_record(n, before.store, m) }
  }
}

spec fn is_first_outside(number: Int, numbers: [Int], record_count: Int) -> Bool {
  numbers.find_where(each => not (0 <= each < record_count)) is some(i) and numbers[i] == number
}

// How many of the records before `end` are among the numbers.
spec fn count_below(numbers: [Int], end: Int) -> Int {
  if end <= 0 { 0 } else { count_below(numbers, end - 1) + Int(numbers.has(end - 1)) }
}

// How many of the records from `first` up to `end` aren't among the numbers.
spec fn rank_from(numbers: [Int], first: Int, end: Int) -> Int {
  end - first - (count_below(numbers, end) - count_below(numbers, first))
}

proof fn kept_are_in_order(numbers: [Int], n: Int, end: Int) {
  require 0 <= n < end
  claim 0 <= count_below(numbers, n) <= n
  claim numbers.has(n) or rank_from(numbers, n, end) > 0
}

proof fn every_rank_is_taken(numbers: [Int], first: Int, end: Int) {
  require 0 <= first <= end
  claim every rank in 0..rank_from(numbers, first, end) {
    any n in first..end { not numbers.has(n) and rank_from(numbers, first, n) == rank }
  }

  decreases end

  if first < end { every_rank_is_taken(numbers, first, end - 1) }
}

spec fn is_in_order(holes: [Int], numbers: [Int], record_count: Int) -> Bool {
  (every number in numbers { holes.has(number) }) and every j, hole in holes {
    0 <= hole < record_count and numbers.has(hole) and every i in 0..j { holes[i] < hole }
  }
}

// Says that the holes are the numbers in order, so that those below any record come first.
spec fn are_holes(holes: [Int], numbers: [Int], record_count: Int) -> Bool {
  is_in_order(holes, numbers, record_count)
    and every end in 0..record_count + 1 { splits(holes, count_below(numbers, end), end) }
}

// Says that just the first `count` holes are below `end`.
spec fn splits(holes: [Int], count: Int, end: Int) -> Bool {
  0 <= count <= holes.size and every i, hole in holes { (hole < end) == (i < count) }
}

proof fn counts_holes(holes: [Int], numbers: [Int], record_count: Int) {
  require is_in_order(holes, numbers, record_count)
  claim are_holes(holes, numbers, record_count)
}

// There are as many survivors past the new end as holes before it.
proof fn fills_every_hole(lanes: Lanes, before: Lanes, holes: [Int], numbers: [Int]) {
  spec first = lanes.record_count
  spec end = before.record_count

  require are_holes(holes, numbers, end), first == end - holes.size
  require every n in 0..first { numbers.has(n) or lanes.store.has_record(n, before.store, n) }
  require every n in first..end {
    rank = rank_from(numbers, first, n)
    numbers.has(n)
      or 0 <= rank < count_below(numbers, first)
        and lanes.store.has_record(holes[rank], before.store, n)
  }

  claim lanes.is_filled(before, numbers, first, end)
  claim lanes.has_survivors(before, numbers, first)

  every_rank_is_taken(numbers, first, end)

  prove every i in 0..count_below(numbers, first) {
    any m in first..end {
      not numbers.has(m) and lanes.store.has_record(holes[i], before.store, m)
    }
  }

  prove every n in 0..first {
    if numbers.has(n) {
      count_below(numbers, n) < count_below(numbers, first) and holes[count_below(numbers, n)] == n
    }
  }
}
