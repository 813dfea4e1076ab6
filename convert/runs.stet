// The shape of a block, which the plan and the converters share.

import masks

// The number of records in a block. With 32, the run of a field of any size is a whole number of
// vectors, so every run is aligned with no padding between them.
pub const lane_count = 32

// The bytes in an AVX2 vector.
pub const vector_size = 32

pub const line_size = 64

// Loops that go through memory in order prefetch this many bytes ahead, which is into the next
// page. The processor's own prefetching stops at the end of each page.
pub const prefetch_distance = 4096

// The `size` bytes at `offset` in each record are stored side by side, from `at` in a block of
// their group. Runs are numbered as their fields were listed, and then come the record's gaps.
pub data Run { number: Size, offset: Size, size: Size, at: Size }

pub fn Run.end(self) -> Int { @at + lane_count * @size }

// A run of the first block is `at` bytes into the memory, and `stride` further on for each block
// after that.
pub data Slot { size: Size, at: Size, stride: Size, group: Size }

// Where each run of `block_count` blocks is, in `size` bytes of memory.
pub data Layout { block_count: Size, size: Size, slots: List<Slot> }
  where every slot in slots {
    slot.at + (block_count - 1) * slot.stride + lane_count * slot.size <= size
  }

// The number of blocks that one word has a bit for.
pub const word_blocks = 64

// Some blocks to convert. Bit i of `blocks` stands for the block `first + i` of a layout, and for
// the i-th 32 of the records that come with the batch.
pub data Batch { first: Size, blocks: u64 }

// Calls `visit` with the number of each of the batch's bits.
pub inline fn Batch.each(self, visit: fn(Size)) {
  var left = @blocks
  while left != 0 {
    bit = left.trailing_zeros()
    left = masks.clear_first_set_bit(left)
    visit(bit)
  }
}

// A converter of several steps runs each on about this many bytes of records before the next, so
// that they stay in the nearest cache.
pub const pass_bytes = 12 << 10
