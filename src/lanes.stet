// Vectors of pixels.
import ./target { Byte }

pub const pixel_bytes = 4
pub const alpha_byte = 3

// A block is as many pixels of one row as fit in a vector.
pub const block_pixels = 16
pub const block_bytes = block_pixels * pixel_bytes

pub type Vector = [u8; block_bytes]

// One number for each pixel of a block.
pub type Lanes = [u32; block_pixels]

pub inline fn bytes_of(lanes: Lanes, byte: Byte) -> Lanes {
  var bytes = [u32(0); block_pixels]
  for k in 0..block_pixels { bytes[k] = (lanes[k] >> (8 * byte)) & 0xff }
  bytes
}

// That byte of each lane has to be 0 beforehand.
pub inline fn put_bytes(edit lanes: Lanes, byte: Byte, bytes: Lanes) {
  for k in 0..block_pixels { lanes[k] |= bytes[k] <<% (8 * byte) }
}

pub inline fn bits_in_any(lanes: Lanes) -> u32 {
  var bits: u32 = 0
  for k in 0..block_pixels { bits |= lanes[k] }
  bits
}

pub inline fn bits_in_all(lanes: Lanes) -> u32 {
  var bits: u32 = 0xffff_ffff
  for k in 0..block_pixels { bits &= lanes[k] }
  bits
}

pub inline fn load(bytes: [u8], at: Size) -> Lanes {
  var lanes = [u32(0); block_pixels]
  for k in 0..block_pixels { lanes[k] = bytes.load_le32(at + pixel_bytes * k) }
  lanes
}

pub inline fn store(edit bytes: [u8], at: Size, lanes: Lanes) {
  for k in 0..block_pixels { bytes.store_le32(at + pixel_bytes * k, lanes[k]) }
}

pub inline fn load_vector(bytes: [u8], at: Size) -> Vector {
  var vector = [u8(0); block_bytes]
  for k in 0..block_bytes { vector[k] = bytes[at + k] }
  vector
}
