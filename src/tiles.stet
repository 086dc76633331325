// Finished coverage, as the tiles that have ink. A tile is 16 pixels of one band.
import masks
import ./area { Area }
import ./coverage { Coverage, Position, Window, window_bands }
import ./glyph { Smoothing, band_rows }
import ./lanes { Vector, block_bytes, block_pixels, load_vector }
import ./target { Length }

// Which band a tile is in, and how many tiles from the left.
pub data Spot { bits: u32 }

pub inline fn Spot.band(self) -> Int { Int(@bits % window_bands) }

pub inline fn Spot.x(self) -> Int { Int(@bits / window_bands) * block_pixels }

// Tiles are lined up with the target's left edge, so that a row of one is usually one cache line.
pub inline fn tile_edge(x: Length) -> Length { x / block_pixels * block_pixels }

// The part of the target that tiles are shown in. They start with the one that has its left edge,
// and at `first_row`.
pub data View { left: Length, top: Length, right: Length, bottom: Length, first_row: Position }

pub spec fn View.shown(self) -> Area {
  Area { left: @left, top: @top, right: @right, bottom: @bottom }
}

pub inline fn View.corner(self, spot: Spot) -> (Int, Int) {
  (tile_edge(@left) + spot.x(), @first_row + spot.band() * band_rows)
}

// Returns the pixels of a tile that are shown.
pub inline fn View.area(self, spot: Spot) -> Area {
  (x, y) = @corner(spot)
  Area {
    left: max(x, @left),
    top: max(y, @top),
    right: min(x + block_pixels, @right),
    bottom: min(y + band_rows, @bottom),
  }
}

// A tile has a vector for each of a pixel's columns, and its spot is beside the first of those.
pub data Tiles { vectors: [Vector], spots: [Spot] } where vectors.size == spots.size

pub fn Tiles.part(self, from: Size, to: Size) -> Tiles {
  Tiles { vectors: @vectors[from..to], spots: @spots[from..to] }
}

// Returns where a pixel is in a tile's vector. Each 16 bytes are a square of pixels, so that making
// rows of them only takes the cheapest shuffles.
pub inline fn byte_of(x: Int, row: Int) -> Int { x / 4 * 16 + row * 4 + x % 4 }

// Writing tiles also spoils up to this many vectors after them.
pub const overrun = 3

// Room for tiles, which are written at `end`.
pub data Shelf { vectors: List<Vector> = [], spots: List<Spot> = [], end: Size = 0 }

pub fn Shelf.tiles(self, from: Size, to: Size) -> Tiles {
  Tiles { vectors: @vectors[from..to], spots: @spots[from..to] }
}

// Only address space is taken until the room is used, and growing into it copies nothing.
pub fn Shelf.reserve(edit self, size: Size) {
  @vectors.reserve_exact(max(size - @vectors.size, 0))
  @spots.reserve_exact(max(size - @spots.size, 0))
}

// Moves a window's coverage here, and leaves it blank. Spots are counted from the pixel `left`.
pub simd fn Shelf.take_window(
  edit self,
  edit coverage: Coverage,
  window: Window,
  left: Int,
  smoothing: Smoothing,
) {
  used = coverage.width.ceil_div(block_pixels)
  shown = min(used, (window.right - window.left).ceil_div(block_pixels))
  tile_bytes = smoothing.pixel_columns * block_bytes
  for band in 0..window_bands {
    if not coverage.has_ink(band) { continue }
    @make_room(shown * smoothing.pixel_columns)
    first = Spot { bits: u32((window.left - left) / block_pixels * window_bands + band) }
    edit columns = coverage.band(band)
    match smoothing {
      :striped => @take_band(edit columns[..shown * tile_bytes], first, :striped)
      :gray => @take_band(edit columns[..shown * tile_bytes], first, :gray)
    }

    if shown < used { columns[shown * tile_bytes..used * tile_bytes].fill(0) }
  }
}

fn Shelf.make_room(edit self, count: Size) {
  if @end + count <= @vectors.size { return }
  @vectors.grow_to(@end + count, [0; block_bytes])
  @spots.grow_to(@end + count, Spot { bits: 0 })
}

inline fn Shelf.take_band(edit self, edit columns: [u8], first: Spot, smoothing: Smoothing) {
  count = smoothing.pixel_columns
  size = columns.size / block_bytes
  edit vectors = @vectors[@end..@end + size]
  edit spots = @spots[@end..@end + size]
  var kept: Size = 0
  for tile in 0..size / count {
    edit bytes = columns[tile * count * block_bytes..(tile + 1) * count * block_bytes]

    // A gray tile is only one vector, which is repeated.
    parts = [
      load_vector(bytes, 0),
      load_vector(bytes, 1 % count * block_bytes),
      load_vector(bytes, 2 % count * block_bytes),
    ]
    for column in 0..count {
      for k in 0..block_bytes { bytes[column * block_bytes + k] = 0 }
      vectors[kept + column] = pick_column(parts, count, column)
    }

    // A branch can't predict which tiles are blank, so those are written and then overwritten.
    spots[kept] = Spot { bits: u32(first.bits + tile * window_bands) }
    kept += count * Int(masks.bitmask_x64(k => (parts[0][k] | parts[1][k] | parts[2][k]) != 0) != 0)
  }

  @end += kept
}

// Picks the same one of each pixel's `count` columns.
inline fn pick_column(parts: [Vector; 3], count: Int, column: Int) -> Vector {
  // Since 3 doesn't divide 16, no two of them are in the same lane.
  var picked = [u8(0); block_bytes], ordered = [u8(0); block_bytes]
  for k in 0..block_bytes {
    picked[k] = if k / band_rows % count == column { parts[0][k] } else { parts[1][k] }
  }

  for k in 0..block_bytes {
    picked[k] = if (32 + k / band_rows) % count == column { parts[2][k] } else { picked[k] }
  }

  for k in 0..block_bytes {
    (x, row) = (k / 16 * 4 + k % 4, k / 4 % 4)
    ordered[k] = picked[(count * x + column) % 16 * band_rows + row]
  }

  ordered
}
