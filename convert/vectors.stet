// The vector operations that the converters use. With AVX2, each is one or two instructions.

import ./runs { vector_size }

// AVX2 shuffles each half of a vector separately.
pub const half_size = vector_size / 2

pub type Vector = [u8; vector_size]

pub const zeros: Vector = [0; vector_size]

// In a mask, this says that a byte isn't wanted.
pub const skip: u8 = 0x80

pub inline fn load(bytes: [u8], at: Int) -> Vector {
  require 0 <= at <= bytes.size - vector_size

  var vector = zeros
  for k in 0..vector_size { vector[k] = bytes[at + k] }
  vector
}

pub inline fn store(edit bytes: [u8], at: Int, vector: Vector) {
  require 0 <= at <= bytes.size - vector_size

  for k in 0..vector_size { bytes[at + k] = vector[k] }
}

pub inline fn load_halves(bytes: [u8], low: Int, high: Int) -> Vector {
  require 0 <= low <= bytes.size - half_size, 0 <= high <= bytes.size - half_size

  var vector = zeros
  for k in 0..half_size { vector[k] = bytes[low + k] }
  for k in 0..half_size { vector[half_size + k] = bytes[high + k] }
  vector
}

pub inline fn store_low(edit bytes: [u8], at: Int, vector: Vector) {
  require 0 <= at <= bytes.size - half_size

  for k in 0..half_size { bytes[at + k] = vector[k] }
}

pub inline fn store_high(edit bytes: [u8], at: Int, vector: Vector) {
  require 0 <= at <= bytes.size - half_size

  for k in 0..half_size { bytes[at + k] = vector[half_size + k] }
}

// Returns the bytes of `fresh`, but those of `kept` where the mask says to skip.
pub inline fn blend(kept: Vector, fresh: Vector, mask: Vector) -> Vector {
  var vector = zeros
  for k in 0..vector_size {
    vector[k] = if mask[k] >= skip { kept[k] } else { fresh[k] }
  }

  vector
}

// Each of `picks` is a position in its own half of the source, or else skips, which gives a zero.
pub inline fn pick(source: Vector, picks: Vector) -> Vector {
  var vector = zeros
  for k in 0..vector_size {
    // This has to be a + and not a |, for the compiler to see that it's one instruction.
    byte = source[(k & half_size) + Int(picks[k] & 15)]
    vector[k] = if picks[k] >= skip { 0 } else { byte }
  }

  vector
}

// Transposes two squares of n by n items: one in the rows' low halves, and one in their high
// halves.
pub inline fn transpose<n>(take rows: [Vector; n]) -> [Vector; n] {
  if n >= 2 { rows = riffle(rows) }
  if n >= 4 { rows = riffle(rows) }
  if n >= 8 { rows = riffle(rows) }
  if n >= 16 { rows = riffle(rows) }
  rows
}

// Interleaves the first half of the rows with the second. That rotates each item's position left by
// one bit, so doing it log2(n) times swaps the bits of the row with those of the column.
inline fn riffle<n>(rows: [Vector; n]) -> [Vector; n] {
  var mixed = [zeros; n]
  for i in 0..n / 2 {
    mixed[2 * i] = interleave<n, 0>(rows[i], rows[i + n / 2])
    mixed[2 * i + 1] = interleave<n, 8>(rows[i], rows[i + n / 2])
  }

  mixed
}

// In each half, which has n items, takes items from a and b in turn, starting at the byte `start`.
inline fn interleave<n, start>(a: Vector, b: Vector) -> Vector {
  width = half_size / n
  var vector = zeros
  for k in 0..vector_size {
    item = k % half_size / width
    source = k / half_size * half_size + start + item / 2 * width + k % width
    vector[k] = if item % 2 == 0 { a[source] } else { b[source] }
  }

  vector
}
