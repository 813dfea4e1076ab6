// The terms and lemmas for the proofs of adding and removing records.

part of blocks

// Says that a block keeps its marks, and gains one in every group if it received a record. A block
// that's gone has none.
spec fn Lanes.marks_follow(self, before: Lanes, block: Int, received: Bool) -> Bool {
  every group in 0..@plan.groups.size {
    @store.marks.has_in(group, block)
      == (0 <= block < @store.block_count and (received or before.store.marks.has_in(group, block)))
  }
}

spec fn is_first_outside(number: Int, numbers: [Int], record_count: Int) -> Bool {
  numbers.find_where(each => not (0 <= each < record_count)) is some(i) and numbers[i] == number
}

// How many of the records before `end` are among the numbers.
spec fn count_below(numbers: [Int], end: Int) -> Int {
  if end <= 0 { 0 } else { count_below(numbers, end - 1) + Int(numbers.has(end - 1)) }
}

spec fn is_in_order(holes: [Int], numbers: [Int], record_count: Int) -> Bool {
  (every number in numbers { holes.has(number) }) and every j, hole in holes {
    0 <= hole < record_count and numbers.has(hole) and every i in 0..j { holes[i] < hole }
  }
}

// Says that the holes are the numbers in order, so that those below any record come first.
spec fn are_holes(holes: [Int], numbers: [Int], record_count: Int) -> Bool {
  is_in_order(holes, numbers, record_count)
    and every end in 0..record_count + 1 { splits(holes, count_below(numbers, end), end) }
}

// Says that just the first `count` holes are below `end`.
spec fn splits(holes: [Int], count: Int, end: Int) -> Bool {
  0 <= count <= holes.size and every i, hole in holes { (hole < end) == (i < count) }
}

proof fn counts_holes(holes: [Int], numbers: [Int], record_count: Int) {
  require is_in_order(holes, numbers, record_count)
  claim are_holes(holes, numbers, record_count)

  prove every end in 0..record_count + 1 { splits(holes, count_below(numbers, end), end) }
}
