// Vectors of pixels.
import ./target { Byte }

pub const pixel_bytes = 4
pub const alpha_byte = 3

// A block is as many pixels of one row as fit in a vector.
pub const block_pixels = 16
pub const block_bytes = block_pixels * pixel_bytes

pub type Vector = [u8; block_bytes]

// One number for each pixel of a block.
pub type Lanes = [u32; block_pixels]

pub spec fn are_bytes(lanes: Lanes) -> Bool {
  every k in 0..block_pixels { lanes[k] <= 255 }
}

// One of a word's bytes, counted from the lowest.
pub spec fn byte_in(word: u32, byte: Int) -> Int {
  opaque

  claim 0 <= result <= 255

  match byte {
    0 => word % 256
    1 => word / (1 << 8) % 256
    2 => word / (1 << 16) % 256
    _ => word / (1 << 24)
  }
}

pub inline fn bytes_of(lanes: Lanes, byte: Byte) -> Lanes {
  claim every k in 0..block_pixels { result[k] == byte_in(lanes[k], byte) }

  var bytes = [u32(0); block_pixels]
  for k in 0..block_pixels { bytes[k] = (lanes[k] >> (8 * byte)) & 0xff }
  bytes
}

pub inline fn put_bytes(edit lanes: Lanes, byte: Byte, bytes: Lanes) {
  claim every k in 0..block_pixels { has_put((old lanes)[k], lanes[k], byte, bytes[k]) }

  for k in 0..block_pixels { lanes[k] = with_byte(lanes[k], byte, bytes[k]) }
}

inline fn with_byte(word: u32, byte: Byte, level: u32) -> u32 {
  claim has_put(word, result, byte, level)

  word | (level <<% (8 * byte))
}

// The byte has to be 0 beforehand.
pub spec fn has_put(before: u32, after: u32, byte: Int, level: Int) -> Bool {
  byte_in(before, byte) != 0 or level > 255 or every other in 0..pixel_bytes {
    byte_in(after, other) == if other == byte { level } else { byte_in(before, other) }
  }
}

pub inline fn bits_in_any(lanes: Lanes) -> u32 {
  claim if result >> 24 == 0 {
    every k in 0..block_pixels { byte_in(lanes[k], alpha_byte) == 0 }
  }

  var bits: u32 = 0
  for k in 0..block_pixels { bits |= lanes[k] }
  bits
}

pub inline fn bits_in_all(lanes: Lanes) -> u32 {
  claim if result >> 24 == 255 {
    every k in 0..block_pixels { byte_in(lanes[k], alpha_byte) == 255 }
  }

  var bits: u32 = 0xffff_ffff
  for k in 0..block_pixels { bits &= lanes[k] }
  bits
}

// Whether these lanes are the pixels that start at `at`, as far as there are bytes for those.
pub spec fn are_at(lanes: Lanes, bytes: [u8], at: Int) -> Bool {
  every k in 0..block_pixels {
    every byte in 0..pixel_bytes {
      not 0 <= at + pixel_bytes * k + byte < bytes.size
        or byte_in(lanes[k], byte) == bytes[at + pixel_bytes * k + byte]
    }
  }
}

pub inline fn load(bytes: [u8], at: Size) -> Lanes {
  proved require at + block_bytes <= bytes.size

  claim are_at(result, bytes, at)

  var lanes = [u32(0); block_pixels]
  for k in 0..block_pixels { lanes[k] = bytes.load_le32(at + pixel_bytes * k) }
  lanes
}

pub inline fn store(edit bytes: [u8], at: Size, lanes: Lanes) {
  proved require at + block_bytes <= bytes.size

  claim are_at(lanes, bytes, at)

  for k in 0..block_pixels { bytes.store_le32(at + pixel_bytes * k, lanes[k]) }
}

pub inline fn load_vector(bytes: [u8], at: Size) -> Vector {
  proved require at + block_bytes <= bytes.size

  var vector = [u8(0); block_bytes]
  for k in 0..block_bytes { vector[k] = bytes[at + k] }
  vector
}
