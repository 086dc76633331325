// What blending some tiles should do to the caller's pixels. Only claims use this.
import ./glyph { band_rows }
import ./ink { Ink }
import ./lanes { alpha_byte, block_pixels, pixel_bytes }
import ./patch { Patch, Spots, Tile, are_apart, has_spot }
import ./pixel { blended, channel_of }
import ./target { Target, smoothing_of }
import ./tiles { Tiles, View, are_whole, listed_in_parts }

pub spec fn level_at(pixels: [u8], target: Target, x: Int, y: Int, byte: Int) -> Int {
  opaque

  claim 0 <= result <= 255

  at = y * target.stride + x * pixel_bytes + byte
  if 0 <= at < pixels.size { pixels[at] } else { 0 }
}

// What that byte becomes under some ink.
pub spec fn inked(
  pixels: [u8],
  target: Target,
  ink: Ink,
  x: Int,
  y: Int,
  byte: Int,
  coverage: Int,
) -> Int {
  blended(
    ink,
    target,
    byte,
    level_at(pixels, target, x, y, byte),
    level_at(pixels, target, x, y, alpha_byte),
    coverage,
  )
}

// Which of a pixel's stripes a byte lights, from the left. It makes no difference for the fourth.
pub spec fn stripe_for(target: Target, byte: Int) -> Int {
  if byte == alpha_byte { return 1 }
  if target.stripes is :bgr { 2 - channel_of(target, byte) } else { channel_of(target, byte) }
}

pub spec data Canvas { target: Target, view: View, ink: Ink }

// Whether the view is inside the target, and `size` bytes are enough for that.
pub spec fn has_room(target: Target, view: View, size: Int) -> Bool {
  view.left < view.right <= target.width
    and view.top < view.bottom <= target.height
    and (target.height - 1) * target.stride + pixel_bytes * target.width <= size
}

// Whether each pixel that's shown has had its coverage blended into it, just once.
pub spec fn Canvas.paints(self, tiles: [Tile], before: [u8], after: [u8]) -> Bool {
  opaque

  every x in @view.left..@view.right {
    every y in @view.top..@view.bottom {
      every byte in 0..pixel_bytes {
        level_at(after, @target, x, y, byte)
          == inked(before, @target, @ink, x, y, byte, @coverage(tiles, x, y, byte))
      }
    }
  }
}

pub spec fn Canvas.coverage(self, tiles: [Tile], x: Int, y: Int, byte: Int) -> Int {
  coverage_in(tiles, x - @edge(), stripe_for(@target, byte), y - @view.first_row)
}

pub spec fn Canvas.edge(self) -> Int { @view.left / block_pixels * block_pixels }

pub spec fn coverage_in(tiles: [Tile], x: Int, stripe: Int, row: Int) -> Int {
  opaque

  claim tiles.size > 0 or result == 0

  tiles.sum(tile => tile.level(x - tile.across * block_pixels, stripe, row - tile.band * band_rows))
}

// Whether one tile has been blended into the rows above `end`.
pub spec fn Canvas.paints_rows(self, tile: Tile, end: Int, before: [u8], after: [u8]) -> Bool {
  (left, top) = (@edge() + tile.across * block_pixels, @view.first_row + tile.band * band_rows)
  every x in @view.left..@view.right {
    every y in @view.top..@view.bottom {
      every byte in 0..pixel_bytes {
        coverage = if y < end {
          tile.level(x - left, stripe_for(@target, byte), y - top)
        } else {
          0
        }

        level_at(after, @target, x, y, byte) == inked(before, @target, @ink, x, y, byte, coverage)
      }
    }
  }
}

pub proof fn paints_tile(canvas: Canvas, tile: Tile, end: Int, before: [u8], after: [u8]) {
  require canvas.paints_rows(tile, end, before, after)
  require end >= min(canvas.view.bottom, canvas.view.first_row + (tile.band + 1) * band_rows)

  claim canvas.paints([tile], before, after)
}

proof fn coverage_has_a_tile(tiles: [Tile], x: Int, stripe: Int, row: Int) {
  claim coverage_in(tiles, x, stripe, row) == 0
    or has_spot(tiles, x.floor_div(block_pixels), row.floor_div(band_rows))
}

pub proof fn paints_more(
  canvas: Canvas,
  first: [Tile],
  second: [Tile],
  start: [u8],
  before: [u8],
  after: [u8],
) {
  require canvas.paints(first, start, before),
    canvas.paints(second, before, after),
    are_apart(first + second)

  claim canvas.paints(first + second, start, after)

  Canvas { target, view, ink } = canvas
  prove every x in view.left..view.right {
    every y in view.top..view.bottom {
      every byte in 0..pixel_bytes {
        level_at(after, target, x, y, byte)
          == inked(start, target, ink, x, y, byte, canvas.coverage(first + second, x, y, byte))
      }
    }
  } by {
    (along, row) = (x - canvas.edge(), y - view.first_row)
    parts_are_apart(first, second, along.floor_div(block_pixels), row.floor_div(band_rows))
    coverage_has_a_tile(first, along, stripe_for(target, byte), row)
    coverage_has_a_tile(first, along, stripe_for(target, alpha_byte), row)
    coverage_has_a_tile(second, along, stripe_for(target, byte), row)
    prove canvas.coverage(first + second, x, y, byte)
      == canvas.coverage(first, x, y, byte) + canvas.coverage(second, x, y, byte)
  }
}

// Whether the tiles in the vectors from `from` to `to` have been blended, unless two share a spot.
pub spec fn Canvas.paints_between(
  self,
  tiles: Tiles,
  from: Int,
  to: Int,
  before: [u8],
  after: [u8],
) -> Bool {
  listed = tiles.between(smoothing_of(@target), from, to)
  not are_apart(listed) or @paints(listed, before, after)
}

pub proof fn paints_further(
  canvas: Canvas,
  tiles: Tiles,
  from: Int,
  to: Int,
  start: [u8],
  before: [u8],
  after: [u8],
) {
  smoothing = smoothing_of(canvas.target)

  require 0 <= from <= to, are_whole(smoothing, from)
  require canvas.paints_between(tiles, 0, from, start, before),
    canvas.paints_between(tiles, from, to, before, after)

  claim canvas.paints_between(tiles, 0, to, start, after)

  listed_in_parts(tiles.vectors, tiles.spots, smoothing, 0, from, to)
  (first, second) = (tiles.between(smoothing, 0, from), tiles.between(smoothing, from, to))
  if are_apart(first + second) { paints_more(canvas, first, second, start, before, after) }
}

pub proof fn paints_next_tile(
  canvas: Canvas,
  tiles: Tiles,
  at: Int,
  start: [u8],
  before: [u8],
  after: [u8],
) {
  smoothing = smoothing_of(canvas.target)
  next = at + smoothing.columns(1)

  require 0 <= at, are_whole(smoothing, at), canvas.paints_between(tiles, 0, at, start, before)
  require canvas.paints([tiles.at(smoothing, at)], before, after)

  claim canvas.paints_between(tiles, 0, next, start, after)

  paints_further(canvas, tiles, at, next, start, before, after)
}

proof fn parts_are_apart(first: [Tile], second: [Tile], across: Int, band: Int) {
  require are_apart(first + second)

  claim not (has_spot(first, across, band) and has_spot(second, across, band))
}

// Writing to one row leaves the others alone.
pub proof fn rows_are_apart(target: Target, view: View, size: Int, y: Int) {
  require has_room(target, view, size), view.top <= y < view.bottom

  claim 0 <= y * target.stride <= size - pixel_bytes * target.width
  claim every other in view.top..view.bottom {
    other == y or (other * target.stride - y * target.stride).abs() >= pixel_bytes * target.width
  }
}
