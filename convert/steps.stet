// A converter of records over 4 bytes is a list of steps, each of which moves a few of its runs.
//
// A tile has separate code for each width, and a closure can't take a size such as that. So each
// thing that a step can do is a `Job`, and `Step.run` chooses the code for all of them.

import ./copies { Copier }
import ./runs { Batch, Layout, lane_count }
import ./tiles { Tile }

pub type Step = transposed(Tile) | copied(Copier)

// The size of a block's records.
pub fn Step.block_size(self) -> Int {
  match self {
    :transposed(tile) => tile.block_size
    :copied(copier) => lane_count * copier.record_size
  }
}

// A job that packs goes `from` records `to` the layout's memory. One that unpacks goes the other
// way.
pub inline fn Step.run(self, job: any Job, layout: Layout, from: [u8], edit to: [u8]) {
  match self {
    :transposed(tile) => match tile.width {
      16 => job.transpose<16>(tile, layout, from, edit to)
      8 => job.transpose<8>(tile, layout, from, edit to)
      4 => job.transpose<4>(tile, layout, from, edit to)
      2 => job.transpose<2>(tile, layout, from, edit to)
      else => job.transpose<1>(tile, layout, from, edit to)
    }
    :copied(copier) => job.copy_run(copier, layout, from, edit to)
  }
}

pub trait Job {
  transpose<n>(self, tile: Tile, layout: Layout, from: [u8], edit to: [u8])
  copy_run(self, copier: Copier, layout: Layout, from: [u8], edit to: [u8])
}

pub data PackMany { batch: Batch }
pub data UnpackMany { batch: Batch }

// A single block is packed into the layout's memory from `start` on.
pub data PackFull { block: Size, start: Size }
pub data UnpackFull { block: Size }

pub data PackPartial { block: Size, start: Size }
pub data UnpackPartial { block: Size }

pub PackMany is Job {
  inline fn transpose<n>(self, tile: Tile, layout: Layout, from: [u8], edit to: [u8]) {
    tile.pack_many<n>(layout, @batch, from, edit to)
  }

  inline fn copy_run(self, copier: Copier, layout: Layout, from: [u8], edit to: [u8]) {
    copier.pack_many(layout, @batch, from, edit to)
  }
}

pub UnpackMany is Job {
  inline fn transpose<n>(self, tile: Tile, layout: Layout, from: [u8], edit to: [u8]) {
    tile.unpack_many<n>(layout, @batch, from, edit to)
  }

  inline fn copy_run(self, copier: Copier, layout: Layout, from: [u8], edit to: [u8]) {
    copier.unpack_many(layout, @batch, from, edit to)
  }
}

pub PackFull is Job {
  inline fn transpose<n>(self, tile: Tile, layout: Layout, from: [u8], edit to: [u8]) {
    tile.pack_full<n>(layout, @block, from, @start, edit to)
  }

  inline fn copy_run(self, copier: Copier, layout: Layout, from: [u8], edit to: [u8]) {
    copier.pack_full(layout, @block, from, @start, edit to)
  }
}

pub UnpackFull is Job {
  inline fn transpose<n>(self, tile: Tile, layout: Layout, from: [u8], edit to: [u8]) {
    tile.unpack_full<n>(layout, @block, from, edit to)
  }

  inline fn copy_run(self, copier: Copier, layout: Layout, from: [u8], edit to: [u8]) {
    copier.unpack_full(layout, @block, from, edit to)
  }
}

pub PackPartial is Job {
  inline fn transpose<n>(self, tile: Tile, layout: Layout, from: [u8], edit to: [u8]) {
    tile.pack_partial<n>(layout, @block, from, @start, edit to)
  }

  inline fn copy_run(self, copier: Copier, layout: Layout, from: [u8], edit to: [u8]) {
    copier.pack_partial(layout, @block, from, @start, edit to)
  }
}

pub UnpackPartial is Job {
  inline fn transpose<n>(self, tile: Tile, layout: Layout, from: [u8], edit to: [u8]) {
    tile.unpack_partial<n>(layout, @block, from, edit to)
  }

  inline fn copy_run(self, copier: Copier, layout: Layout, from: [u8], edit to: [u8]) {
    copier.unpack_partial(layout, @block, from, edit to)
  }
}
