// The shape of a block, which the plan and the converters share.

import masks

// The number of records in a block. With 32, the run of a field of any size is a whole number of
// vectors, so every run is aligned with no padding between them.
pub const lane_count = 32

// The bytes in an AVX2 vector.
pub const vector_size = 32

pub const line_size = 64

// Loops that go through memory in order prefetch this many bytes ahead, which is into the next
// page. The processor's own prefetching stops at the end of each page.
pub const prefetch_distance = 4096

// The `size` bytes at `offset` in each record are stored side by side, from `at` in a block of
// their group. Runs are numbered as their fields were listed, and then come the record's gaps.
pub data Run { number: Size, offset: Size, size: Size, at: Size }

pub fn Run.end(self) -> Int { @at + lane_count * @size }

// A run of the first block is `at` bytes into the memory, and `stride` further on for each block
// after that.
pub data Slot { size: Size, at: Size, stride: Size, group: Size }

// Where each run of `block_count` blocks is, in `size` bytes of memory.
pub data Layout { block_count: Size, size: Size, slots: List<Slot> }
  where every slot in slots {
    slot.at + (block_count - 1) * slot.stride + lane_count * slot.size <= size
  }

// Where a slot's run starts in some block.
pub spec fn Slot.start(self, block: Int) -> Int { @at + block * @stride }

// Where a record's lane of a slot's run starts.
pub fn Slot.lane_start(self, record: Size) -> Int {
  @at + record / lane_count * @stride + record % lane_count * @size
}

// The bytes that a slot has of a record.
pub spec fn Slot.lane(self, memory: [u8], record: Int) -> [u8] {
  opaque
  start = @place(record)
  if 0 <= start and start + @size <= memory.size { memory[start..start + @size] } else { [] }
}

pub spec fn Slot.place(self, record: Int) -> Int {
  @start(record / lane_count) + record % lane_count * @size
}

// Says that two slots' runs share no byte, whichever blocks they're in.
pub spec fn are_apart(a: Slot, b: Slot, block_count: Int) -> Bool {
  opaque
  every i in 0..block_count {
    every j in 0..block_count {
      a.start(i) + lane_count * a.size <= b.start(j)
        or b.start(j) + lane_count * b.size <= a.start(i)
    }
  }
}

// Says that a slot's run shares no byte with any of a group's blocks, apart from the one that it's
// in. `first` is the slot that starts those blocks.
pub spec fn Slot.keeps_out(self, group: Int, first: Slot, block_count: Int) -> Bool {
  opaque
  every i in 0..block_count {
    every j in 0..block_count {
      @group == group and i == j
        or @start(i) + lane_count * @size <= first.start(j)
        or first.start(j) + first.stride <= @start(i)
    }
  }
}

// Says that no two runs share a byte, even those of one slot.
pub spec fn Layout.has_separate_runs(self) -> Bool {
  every i, a in @slots {
    lane_count * a.size <= a.stride
      and every j, b in @slots { i == j or are_apart(a, b, @block_count) }
  }
}

// The number of blocks that one word has a bit for.
pub const word_blocks = 64

// Some blocks to convert. Bit i of `blocks` stands for the block `first + i` of a layout, and for
// the i-th 32 of the records that come with the batch.
pub data Batch { first: Size, blocks: u64 }

pub inline fn Batch.has_one_block(self) -> Bool {
  @blocks != 0 and masks.clear_first_set_bit(@blocks) == 0
}

// Calls `visit` with the number of each of the batch's bits.
pub inline fn Batch.each(self, visit: fn(Size)) {
  var left = @blocks
  while left != 0 {
    invariant left & @blocks == left

    bit = left.trailing_zeros()
    left = masks.clear_first_set_bit(left)
    visit(bit)
  }
}

// Says that two arrays of records only differ in some of the 64 blocks from `first` on.
pub spec fn differ_only_in(a: [u8], b: [u8], block_size: Int, first: Int, blocks: u64) -> Bool {
  a.size == b.size and every at in 0..a.size {
    a[at] == b[at] or block_size > 0 and has_bit(blocks, at / block_size - first)
  }
}

// Takes that from the records of the blocks from `first` on to the whole array.
pub proof fn differ_from(a: [u8], b: [u8], block_size: Int, first: Int, blocks: u64) {
  spec start = first * block_size

  require 0 <= first, 0 < block_size, start <= a.size, a.size == b.size
  require every at in 0..start { a[at] == b[at] }
  require differ_only_in(a[start..], b[start..], block_size, 0, blocks)

  claim differ_only_in(a, b, block_size, first, blocks)
}

// A byte is in a block just if it's between that block's ends.
pub proof fn block_ends(size: Int, block_size: Int, block: Int) {
  claim every at in 0..size {
    if block_size > 0 {
      (at / block_size == block) == (block * block_size <= at < block * block_size + block_size)
    }
  }
}

// A converter of several steps runs each on about this many bytes of records before the next, so
// that they stay in the nearest cache.
pub const pass_bytes = 12 << 10
