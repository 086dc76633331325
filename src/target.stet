// How the caller's pixels are laid out, and what screen they're for.
import ./area { Area }
import ./glyph { Smoothing }

// A position and a size, in pixels unless a field says otherwise.
pub type Coordinate = Int where -(1 << 31) <= it < 1 << 31
pub type Length = Int where 0 <= it < 1 << 31

// The order of a pixel's four bytes in memory.
pub type Format = rgba | bgra

// The order of a pixel's stripes on the screen, from left to right. Use `unknown` for any other
// screen too, such as one that's rotated, or if the picture will be scaled.
pub type StripeOrder = rgb | bgr | unknown

// What a pixel's fourth byte means. An opaque target's is ignored and left alone. The others are
// transparent, with colors that have or haven't been multiplied by that byte.
pub type Alpha = opaque | premultiplied | straight

// `stride` is the number of bytes from the start of one row to the start of the next.
pub data Target {
  width: Length,
  height: Length,
  stride: Length,
  format: Format,
  stripes: StripeOrder,
  alpha: Alpha,
} where stride >= 4 * width

pub fn bounds(target: Target) -> Area {
  Area { left: 0, top: 0, right: target.width, bottom: target.height }
}

// The last row needn't have its padding, so a target can be a corner of a larger picture.
pub fn bytes_needed(target: Target) -> Int {
  if target.height == 0 { 0 } else { (target.height - 1) * target.stride + 4 * target.width }
}

// Whether a byte belongs to one of an area's pixels.
pub spec fn is_in(area: Area, stride: Int, at: Int) -> Bool {
  stride > 0 and area.has(at % stride / 4, at / stride)
}

pub spec fn same_outside(area: Area, stride: Int, before: [u8], after: [u8]) -> Bool {
  after.size == before.size
    and every at in 0..after.size { after[at] == before[at] or is_in(area, stride, at) }
}

pub proof fn run_is_in(area: Area, stride: Int, y: Int, left: Int, right: Int) {
  require 0 <= area.left <= left, right <= area.right, 4 * area.right <= stride
  require 0 <= area.top <= y < area.bottom

  claim every at in y * stride + 4 * left..y * stride + 4 * right { is_in(area, stride, at) }
}

// One of the four bytes of a pixel.
pub type Byte = Int where 0 <= it < 4

// Which byte of a pixel holds red, green and blue.
pub table color_bytes(format: Format) -> [Byte; 3] {
  :rgba => [0, 1, 2]
  :bgra => [2, 1, 0]
}

pub fn smoothing_of(target: Target) -> Smoothing {
  // One alpha can't say how much of each stripe is covered, so a transparent target gets gray too.
  claim (result is :gray) == (target.alpha is not :opaque or target.stripes is :unknown)

  if target.alpha is not :opaque { return :gray }
  match target.stripes {
    :unknown => :gray
    :rgb | :bgr => :striped
  }
}
