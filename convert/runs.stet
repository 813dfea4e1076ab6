// The shape of a block, which the plan and the converters share.

// The number of records in a block. With 32, the run of a field of any size is a whole number of
// vectors, so every run is aligned with no padding between them.
pub const lane_count = 32

// The bytes in an AVX2 vector.
pub const vector_size = 32

// The `size` bytes at `offset` in each record are stored side by side, from `at` in a block.
pub data Run { offset: Size, size: Size, at: Size }

pub fn Run.end(self) -> Int { @at + lane_count * @size }

// Some whole blocks of one group, and the records that they stand for.
pub data Batch { block_count: Size, block_size: Size, record_size: Size }

pub fn Batch.blocks_size(self) -> Int { @block_count * @block_size }
pub fn Batch.records_size(self) -> Int { @block_count * lane_count * @record_size }
