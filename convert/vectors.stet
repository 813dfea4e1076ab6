// The vector operations that the converters use. With AVX2, each is one to three instructions.

import ./runs { vector_size }

// AVX2 shuffles each half of a vector separately.
pub const half_size = vector_size / 2

pub type Vector = [u8; vector_size]

pub const zeros: Vector = [0; vector_size]

// In a mask, this says that a byte isn't wanted.
pub const skip: u8 = 0x80

pub inline fn load(bytes: [u8], at: Int) -> Vector {
  require 0 <= at <= bytes.size - vector_size

  var vector = zeros
  for k in 0..vector_size { vector[k] = bytes[at + k] }
  vector
}

pub inline fn store(edit bytes: [u8], at: Int, vector: Vector) {
  require 0 <= at <= bytes.size - vector_size

  for k in 0..vector_size { bytes[at + k] = vector[k] }
}

pub inline fn load_halves(bytes: [u8], low: Int, high: Int) -> Vector {
  require 0 <= low <= bytes.size - half_size, 0 <= high <= bytes.size - half_size

  var vector = zeros
  for k in 0..half_size { vector[k] = bytes[low + k] }
  for k in 0..half_size { vector[half_size + k] = bytes[high + k] }
  vector
}

pub inline fn store_halves(edit bytes: [u8], low: Int, high: Int, vector: Vector) {
  require 0 <= low <= bytes.size - half_size, 0 <= high <= bytes.size - half_size

  for k in 0..half_size { bytes[low + k] = vector[k] }
  for k in 0..half_size { bytes[high + k] = vector[half_size + k] }
}

// Fills in the zeros that `picks` left in `picked`, from `kept`. That's quicker than a blend.
pub inline fn merge(kept: Vector, picked: Vector, picks: Vector) -> Vector {
  var holes = zeros, vector = zeros
  for k in 0..vector_size {
    holes[k] = if picks[k] >= skip { 0xff } else { 0 }
  }

  for k in 0..vector_size { vector[k] = picked[k] | (kept[k] & holes[k]) }
  vector
}

// Each of `picks` is a position in its own half of the source, or else skips, which gives a zero.
pub inline fn pick(source: Vector, picks: Vector) -> Vector {
  var vector = zeros
  for k in 0..vector_size {
    // This has to be a + and not a |, for the compiler to see that it's one instruction.
    byte = source[(k & half_size) + Int(picks[k] & 15)]
    vector[k] = if picks[k] >= skip { 0 } else { byte }
  }

  vector
}

// Returns the low halves of a and b if `side` is 0, and their high halves if it's 1.
pub inline fn halves<side>(a: Vector, b: Vector) -> Vector {
  var vector = zeros
  for k in 0..vector_size {
    source = side * half_size + k % half_size
    vector[k] = if k < half_size { a[source] } else { b[source] }
  }

  vector
}

// Returns the even and the odd items of `width` bytes, from each half of a and then of b.
pub inline fn deal<width>(a: Vector, b: Vector) -> (Vector, Vector) {
  if width >= 4 {
    return (alternates<width, 0>(a, b), alternates<width, 1>(a, b))
  }

  // Small items have no instruction of their own, but the two results can share this step.
  dealt_a = evens_first<width>(a)
  dealt_b = evens_first<width>(b)
  (alternates<8, 0>(dealt_a, dealt_b), alternates<8, 1>(dealt_a, dealt_b))
}

inline fn evens_first<width>(source: Vector) -> Vector {
  var vector = zeros
  for k in 0..vector_size {
    vector[k] =
      source[k / half_size * half_size + (k % 8 / width * 2 + k / 8 % 2) * width + k % width]
  }

  vector
}

// In each half, takes every other item of `width` bytes from a, and then from b. It starts with the
// item `side`, which is 0 or 1.
inline fn alternates<width, side>(a: Vector, b: Vector) -> Vector {
  var vector = zeros
  for k in 0..vector_size {
    source = k / half_size * half_size + (k % 8 / width * 2 + side) * width + k % width
    vector[k] = if k % half_size < 8 { a[source] } else { b[source] }
  }

  vector
}

// In each half, takes items of `width` bytes from a and b in turn. Those are the first 8 bytes of
// each if `side` is 0, and the last 8 if it's 1. This undoes `deal`.
pub inline fn interleave<width, side>(a: Vector, b: Vector) -> Vector {
  var vector = zeros
  for k in 0..vector_size {
    item = k % half_size / width
    source = k / half_size * half_size + side * 8 + item / 2 * width + k % width
    vector[k] = if item % 2 == 0 { a[source] } else { b[source] }
  }

  vector
}
