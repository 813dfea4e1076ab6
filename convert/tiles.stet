// Converts neighboring fields of 1, 2, 4 and 8 bytes together, whichever groups they're in.
//
// A tile is a window of n bytes in every record, where n is a power of two up to 16. A block's
// windows fill n vectors, with its first 16 records in their low halves and the rest in their high
// halves. One shuffle sorts each window's fields, largest first, which aligns them. The windows are
// then cut in two, again and again, until each piece is a field.

import ./runs {
  Batch, Layout, Run, Slot, block_ends, differ_only_in, lane_count, line_size, pass_bytes,
  vector_size,
}
import ./vectors { Vector, half_size, skip, zeros }

const half_lanes = lane_count / 2

pub type Tile {
  pub readonly width: Size,
  record_size: Size,
  // The size of a block's records.
  pub readonly block_size: Size,
  // Where the windows of records 0 and 16 are, among a block's records.
  low: Size,
  high: Size,
  // For each place in a sorted window where a field starts, the number of its run.
  numbers: [Size?; half_size],
  // Whether the fields are in order to begin with, so that the two shuffles do nothing.
  is_sorted: Bool,
  sorting: Vector,
  unsorting: Vector,
  // Whether unpacking has to keep the other bytes of the windows.
  keeps_holes: Bool,
} where low <= high and high + (half_lanes - 1) * record_size + width <= block_size

pub fn fits(run: Run) -> Bool { run.size is 1 | 2 | 4 | 8 }

// Returns tiles for the runs that fit one. If `is_whole`, the caller will unpack them in order, and
// then the rest of the record, so a tile needn't keep the bytes that come after it.
pub fn cover(record_size: Size, runs: [Run], is_whole: Bool) -> List<Tile> {
  in_order = runs.filter(fits).sorted_by(run => run.offset)
  var tiles = List<Tile>(), first = 0
  while first < in_order.size {
    decreases in_order.size - first

    limit = in_order[first].offset + half_size
    var end = first + 1
    while end < in_order.size and record_end(in_order[end]) <= limit { end += 1 }

    written = if first > 0 { record_end(in_order[first - 1]) } else { 0 }
    tiles.push(
      Tile.of(record_size, in_order[first..end], if is_whole { written } else { record_size })
    )
    first = end
  }

  tiles
}

fn record_end(run: Run) -> Int { run.offset + run.size }

// Unpacking may spoil a record's other bytes from `free_from` on.
fn Tile.of(record_size: Size, members: [Run], free_from: Int) -> Tile {
  span = record_end(members[members.size - 1]) - members[0].offset
  width = 1 << (span - 1).bit_width()

  // A window that's wider than a record reaches into a neighbor. That's the next record in the low
  // halves and the one before in the high halves, so that no window leaves the block.
  high = min(members[0].offset, record_size - width)
  low = max(high, 0)

  var numbers: [Size?; half_size] = [none; half_size]
  var sorting = [skip; vector_size], unsorting = [skip; vector_size]
  var used = 0
  for run in members.sorted_by(member => -member.size) {
    numbers[used] = run.number
    for window in 0..vector_size by width {
      start = window + run.offset - if window < half_size { low } else { high }
      for i in 0..run.size {
        sorting[window + used + i] = u8((start + i) % half_size)
        unsorting[start + i] = u8((window + used + i) % half_size)
      }
    }

    used += run.size
  }

  keeps_holes = used < min(width, record_size) and low < free_from
  Tile {
    width,
    record_size,
    block_size: lane_count * record_size,
    low,
    high: half_lanes * record_size + high,
    numbers,
    is_sorted: sorting == unmoved(),
    sorting,
    unsorting,
    keeps_holes,
  }
}

// Returns the picks that leave a vector as it is.
fn unmoved() -> Vector {
  var picks = zeros
  for k in 0..vector_size { picks[k] = u8(k % half_size) }
  picks
}

// The slot of the run that starts at each place in a sorted window. The others are empty.
type Placed<n> { block_count: Size, size: Size, slots: [Slot; n] }
  where every slot in slots {
    slot.size == 0 or slot.at + (block_count - 1) * slot.stride + lane_count * slot.size <= size
  }

inline fn Tile.placed<n>(self, layout: Layout) -> Placed<n> {
  var slots = [Slot { size: 0, at: 0, stride: 0, group: 0 }; n]
  for place in 0..n {
    if @numbers[place] is some(number) { slots[place] = layout.slots[number] }
  }

  Placed { block_count: layout.block_count, size: layout.size, slots }
}

// Fills the tile's runs in some full blocks from their records.
pub simd fn Tile.pack_many<n>(
  self,
  layout: Layout,
  batch: Batch,
  records: [u8],
  edit memory: [u8],
) {
  require @width == n, layout.size <= memory.size

  placed = @placed<n>(layout)
  batch.each(bit => {
    source = records.chunk(bit, @block_size)
    @prefetch<n>(source)
    rows = @shuffled<n>(@load_windows<n>(source), @sorting)
    store_runs<many, n, n, 0>(placed, rows, batch.first + bit, 0, edit memory)
  })
}

// Writes the tile's runs in some full blocks to their records.
pub simd fn Tile.unpack_many<n>(
  self,
  layout: Layout,
  batch: Batch,
  memory: [u8],
  edit records: [u8],
) {
  require @width == n, layout.size <= memory.size
  claim differ_only_in(records, old records, @block_size, 0, batch.blocks)

  placed = @placed<n>(layout)
  batch.each(bit => {
    invariant differ_only_in(records, old records, @block_size, 0, batch.blocks)

    proof block_ends(records.size, @block_size, bit)
    rows = @shuffled<n>(load_runs<many, n, n, 0>(placed, batch.first + bit, memory), @unsorting)
    @merge_windows<n>(rows, edit records.chunk(bit, @block_size))
  })
}

// Like `pack_many`, for one full block. `bytes` is the memory from `start` on.
pub simd fn Tile.pack_full<n>(
  self,
  layout: Layout,
  block: Size,
  records: [u8],
  start: Size,
  edit bytes: [u8],
) {
  require @width == n, @block_size <= records.size

  @prefetch<n>(records)
  rows = @shuffled<n>(@load_windows<n>(records), @sorting)
  store_runs<full, n, n, 0>(@placed<n>(layout), rows, block, start, edit bytes)
}

// Like `unpack_many`, for one full block.
pub simd fn Tile.unpack_full<n>(
  self,
  layout: Layout,
  block: Size,
  memory: [u8],
  edit records: [u8],
) {
  require @width == n, @block_size <= records.size
  require block < layout.block_count, layout.size <= memory.size

  rows = @shuffled<n>(load_runs<full, n, n, 0>(@placed<n>(layout), block, memory), @unsorting)
  @merge_windows<n>(rows, edit records)
}

// Like `pack_full`, for a block that only has the records in `rest`.
pub simd fn Tile.pack_partial<n>(
  self,
  layout: Layout,
  block: Size,
  rest: [u8],
  start: Size,
  edit bytes: [u8],
) {
  require @width == n, n <= @record_size

  rows = @shuffled<n>(@load_partial_windows<n>(rest), @sorting)
  store_runs<partial, n, n, 0>(@placed<n>(layout), rows, block, start, edit bytes)
}

// Like `unpack_full`, for a block that only has the records in `rest`.
pub simd fn Tile.unpack_partial<n>(
  self,
  layout: Layout,
  block: Size,
  memory: [u8],
  edit rest: [u8],
) {
  require @width == n, n <= @record_size
  require block < layout.block_count, layout.size <= memory.size

  rows = @shuffled<n>(load_runs<partial, n, n, 0>(@placed<n>(layout), block, memory), @unsorting)
  @merge_partial_windows<n>(rows, edit rest)
}

// Asks for a share of the records that will be packed next.
inline fn Tile.prefetch<n>(self, records: [u8]) {
  ahead = max(pass_bytes, @block_size) + lane_count * @low
  for at in 0..n * lane_count by line_size { records.prefetch(ahead + at) }
}

// Sorts or unsorts the fields of each window.
inline fn Tile.shuffled<n>(self, take rows: [Vector; n], picks: Vector) -> [Vector; n] {
  if n > 1 and not @is_sorted {
    for i in 0..n { rows[i] = vectors.pick(rows[i], picks) }
  }

  rows
}

// Like `load_windows`, with zeros for the records that a block lacks. Side by side, its windows are
// like a run of n-byte fields.
inline fn Tile.load_partial_windows<n>(self, rest: [u8]) -> [Vector; n] {
  var windows = [u8(0); n * lane_count]
  count = rest.size / @record_size
  source = rest[@low..][..(count - 1) * @record_size + n]
  for lane in 0..count {
    windows.chunk(lane, n).copy_from(source[lane * @record_size..][..n])
  }

  load_run<n>(windows, 0)
}

// Like `merge_windows`, for a block that only has the records in `rest`.
inline fn Tile.merge_partial_windows<n>(self, take rows: [Vector; n], edit rest: [u8]) {
  if n > 2 and @keeps_holes {
    kept = @load_partial_windows<n>(rest)
    for i in 0..n { rows[i] = vectors.merge(kept[i], rows[i], @unsorting) }
  }

  // This copy is as far as a spare lane ever gets.
  var windows = [u8(0); n * lane_count]
  store_run<n>(rows, edit windows[..], 0)
  for lane in 0..rest.size / @record_size {
    rest[@low + lane * @record_size..][..n].copy_from(windows.chunk(lane, n))
  }
}

// Stores a block's windows, and keeps any of their bytes that aren't in the tile's fields.
inline fn Tile.merge_windows<n>(self, take rows: [Vector; n], edit records: [u8]) {
  require @width == n, @block_size <= records.size

  // Wide windows that don't overlap can be merged a row at a time, which saves spilling registers.
  if n == half_size and @keeps_holes and @record_size >= n {
    for i in 0..n {
      low = @low + i * @record_size
      high = @high + i * @record_size
      kept = vectors.load_halves(records, low, high)
      vectors.store_halves(edit records, low, high, vectors.merge(kept, rows[i], @unsorting))
    }

    return
  }

  if n > 2 and @keeps_holes {
    kept = @load_windows<n>(records)
    for i in 0..n { rows[i] = vectors.merge(kept[i], rows[i], @unsorting) }
  }

  @store_windows<n>(rows, edit records)
}

inline fn Tile.load_windows<n>(self, records: [u8]) -> [Vector; n] {
  require @width == n, @block_size <= records.size

  stride = @record_size
  low = records[@low..][..(half_lanes - 1) * stride + n]
  high = records[@high..][..(half_lanes - 1) * stride + n]

  var rows = [zeros; n]
  for i in 0..n {
    var row = zeros
    for k in 0..half_size { row[k] = low[(i * half_size + k) / n * stride + k % n] }
    for k in 0..half_size {
      row[half_size + k] = high[(i * half_size + k) / n * stride + k % n]
    }

    rows[i] = row
  }

  rows
}

// Windows that are wider than a record overlap, and hold stale bytes of their neighbors. So each is
// stored before the neighbor that it reaches into. Records 15 and 16 reach into each other.
inline fn Tile.store_windows<n>(self, rows: [Vector; n], edit records: [u8]) {
  require @width == n, @block_size <= records.size

  stride = @record_size
  edit low = records[@low..][..(half_lanes - 1) * stride + n]
  for i in 0..n {
    for j in 0..half_size / n {
      for k in 0..n {
        low[(i * half_size / n + j) * stride + k] = rows[i][j * n + k]
      }
    }
  }

  var seam = [u8(0); n]
  if n > 2 and stride < n { seam.copy_from(records[half_lanes * stride - n..][..n]) }

  edit high = records[@high..][..(half_lanes - 1) * stride + n]
  for i in reverse 0..n {
    // For several windows, it's quicker to move the high half down once than to reach into it for
    // each.
    row = if n == half_size { rows[i] } else { vectors.halves<1>(rows[i], rows[i]) }
    start = if n == half_size { half_size } else { 0 }
    for j in reverse 0..half_size / n {
      for k in 0..n {
        high[(i * half_size / n + j) * stride + k] = row[start + j * n + k]
      }
    }
  }

  if n > 2 and stride < n { records[half_lanes * stride - n..][..n].copy_from(seam) }
}

// The `amount` that `store_runs` or `load_runs` works on: many blocks, or one full or partial one.
const many = 0
const full = 1
const partial = 2

// The rows have the n bytes from `place` of each sorted window, which is `width` bytes in all.
//
// This and `load_runs` are recursive, so they can't be `inline`. But `amount` and `width` together
// give each instance a single caller, and the compiler then inlines it anyway.
fn store_runs<amount, width, n, place>(
  placed: Placed<width>,
  rows: [Vector; n],
  block: Size,
  start: Size,
  edit memory: [u8],
) {
  // A single block may come with just the memory from `start` on. Many come with all of it, which
  // lets their loop go without guards.
  require block < placed.block_count, amount != many or start == 0 and placed.size <= memory.size

  slot = placed.slots[place]
  if n < half_size and slot.size == n {
    store_run<n>(rows, edit memory, slot.at + block * slot.stride - start)
    return
  }

  if n > 1 {
    if place > 0 and slot.size == 0 { return }

    var front = [zeros; n / 2], back = [zeros; n / 2]
    for i in 0..n / 2 {
      (front[i], back[i]) = vectors.deal<n / 2>(rows[2 * i], rows[2 * i + 1])
    }

    store_runs<amount, width, n / 2, place>(placed, front, block, start, edit memory)
    store_runs<amount, width, n / 2, place + n / 2>(placed, back, block, start, edit memory)
  }
}

fn load_runs<amount, width, n, place>(
  placed: Placed<width>,
  block: Size,
  memory: [u8],
) -> [Vector; n] {
  require block < placed.block_count, placed.size <= memory.size

  slot = placed.slots[place]
  if n < half_size and slot.size == n { return load_run<n>(memory, slot.at + block * slot.stride) }

  var rows = [zeros; n]
  if n > 1 {
    if place > 0 and slot.size == 0 { return rows }

    front = load_runs<amount, width, n / 2, place>(placed, block, memory)
    back = load_runs<amount, width, n / 2, place + n / 2>(placed, block, memory)
    for i in 0..n / 2 {
      rows[2 * i] = vectors.interleave<n / 2, 0>(front[i], back[i])
      rows[2 * i + 1] = vectors.interleave<n / 2, 1>(front[i], back[i])
    }
  }

  rows
}

// A run is the rows' low halves, and then their high halves.
inline fn store_run<n>(rows: [Vector; n], edit memory: [u8], at: Int) {
  require 0 <= at <= memory.size - n * vector_size

  if n == 1 { vectors.store(edit memory, at, rows[0]) }
  for i in 0..n / 2 {
    vectors.store(
      edit memory,
      at + i * vector_size,
      vectors.halves<0>(rows[2 * i], rows[2 * i + 1]),
    )
  }

  for i in 0..n / 2 {
    vectors.store(
      edit memory,
      at + (n / 2 + i) * vector_size,
      vectors.halves<1>(rows[2 * i], rows[2 * i + 1]),
    )
  }
}

inline fn load_run<n>(memory: [u8], at: Int) -> [Vector; n] {
  require 0 <= at <= memory.size - n * vector_size

  if n == 1 { return [vectors.load(memory, at); n] }

  var rows = [zeros; n]
  for i in 0..n {
    rows[i] = vectors.load_halves(memory, at + i * half_size, at + (n + i) * half_size)
  }

  rows
}
