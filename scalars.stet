// The types that a field can be read as. They're all stored with the low byte first.

// `load` has to return what was stored, and storing the value that's already there has to change no
// byte.
pub trait Scalar: Plain {
  const width: Int
  const zero: Self
  load(bytes: [u8], at: Int) -> Self
  store(self, edit bytes: [u8], at: Int)
}

pub u8 is Scalar {
  width = 1
  zero = 0
  inline fn load(bytes: [u8], at: Int) -> u8 { bytes[at] }
  inline fn store(self, edit bytes: [u8], at: Int) { bytes[at] = self }
}

pub i8 is Scalar {
  width = 1
  zero = 0
  inline fn load(bytes: [u8], at: Int) -> i8 { i8.wrap(bytes[at]) }
  inline fn store(self, edit bytes: [u8], at: Int) { bytes[at] = u8.wrap(self) }
}

pub u16 is Scalar {
  width = 2
  zero = 0
  inline fn load(bytes: [u8], at: Int) -> u16 { bytes.load_le16(at) }
  inline fn store(self, edit bytes: [u8], at: Int) { bytes.store_le16(at, self) }
}

pub i16 is Scalar {
  width = 2
  zero = 0
  inline fn load(bytes: [u8], at: Int) -> i16 { i16.wrap(bytes.load_le16(at)) }
  inline fn store(self, edit bytes: [u8], at: Int) { bytes.store_le16(at, u16.wrap(self)) }
}

pub u32 is Scalar {
  width = 4
  zero = 0
  inline fn load(bytes: [u8], at: Int) -> u32 { bytes.load_le32(at) }
  inline fn store(self, edit bytes: [u8], at: Int) { bytes.store_le32(at, self) }
}

pub i32 is Scalar {
  width = 4
  zero = 0
  inline fn load(bytes: [u8], at: Int) -> i32 { i32.wrap(bytes.load_le32(at)) }
  inline fn store(self, edit bytes: [u8], at: Int) { bytes.store_le32(at, u32.wrap(self)) }
}

pub u64 is Scalar {
  width = 8
  zero = 0
  inline fn load(bytes: [u8], at: Int) -> u64 { bytes.load_le64(at) }
  inline fn store(self, edit bytes: [u8], at: Int) { bytes.store_le64(at, self) }
}

pub Int is Scalar {
  width = 8
  zero = 0
  inline fn load(bytes: [u8], at: Int) -> Int { Int.wrap(bytes.load_le64(at)) }
  inline fn store(self, edit bytes: [u8], at: Int) { bytes.store_le64(at, u64.wrap(self)) }
}

// Stet has only one NaN, but a record's may have any sign and payload. So a NaN isn't stored over
// another.
pub F32 is Scalar {
  width = 4
  zero = 0.0
  inline fn load(bytes: [u8], at: Int) -> F32 { F32.from_bits(bytes.load_le32(at)) }
  inline fn store(self, edit bytes: [u8], at: Int) {
    before = bytes.load_le32(at)
    stays_nan = @is_nan() and F32.from_bits(before).is_nan()
    bytes.store_le32(at, if stays_nan { before } else { @bits() })
  }
}

pub F64 is Scalar {
  width = 8
  zero = 0.0
  inline fn load(bytes: [u8], at: Int) -> F64 { F64.from_bits(bytes.load_le64(at)) }
  inline fn store(self, edit bytes: [u8], at: Int) {
    before = bytes.load_le64(at)
    stays_nan = @is_nan() and F64.from_bits(before).is_nan()
    bytes.store_le64(at, if stays_nan { before } else { @bits() })
  }
}
