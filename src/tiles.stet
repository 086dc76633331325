// Finished coverage, as the tiles that have ink. A tile is 16 pixels of one band.
part proofs/tiles

import masks
import ./area { Area }
import ./coverage {
  Coverage, Position, Window, has_band, window_bands, window_columns, window_rows,
}
import ./patch { Patch, Spots, Tile, blanks_need_no_tiles, tiles_join }
import ./glyph { Smoothing, band_rows }
import ./lanes { Vector, block_bytes, block_pixels, load_vector }
import ./target { Length }

// Which band a tile is in, and how many tiles from the left.
pub data Spot { bits: u32 }

pub inline fn Spot.band(self) -> Int { Int(@bits % window_bands) }

pub inline fn Spot.x(self) -> Int { Int(@bits / window_bands) * block_pixels }

// Tiles are lined up with the target's left edge, so that a row of one is usually one cache line.
pub inline fn tile_edge(x: Length) -> Length { x / block_pixels * block_pixels }

// The part of the target that tiles are shown in. They start with the one that has its left edge,
// and at `first_row`.
pub data View { left: Length, top: Length, right: Length, bottom: Length, first_row: Position }

pub spec fn View.shown(self) -> Area {
  Area { left: @left, top: @top, right: @right, bottom: @bottom }
}

pub inline fn View.corner(self, spot: Spot) -> (Int, Int) {
  (tile_edge(@left) + spot.x(), @first_row + spot.band() * band_rows)
}

// Returns the pixels of a tile that are shown.
pub inline fn View.area(self, spot: Spot) -> Area {
  (x, y) = @corner(spot)
  Area {
    left: max(x, @left),
    top: max(y, @top),
    right: min(x + block_pixels, @right),
    bottom: min(y + band_rows, @bottom),
  }
}

// A tile has a vector for each of a pixel's columns, and its spot is beside the first of those.
pub data Tiles { vectors: [Vector], spots: [Spot] } where vectors.size == spots.size

pub fn Tiles.part(self, from: Size, to: Size) -> Tiles {
  proved require from <= to <= @spots.size

  Tiles { vectors: @vectors[from..to], spots: @spots[from..to] }
}

pub spec fn Tiles.between(self, smoothing: Smoothing, from: Int, to: Int) -> [Tile] {
  listed(@vectors, @spots, smoothing, from, to)
}

pub spec fn Tiles.at(self, smoothing: Smoothing, at: Int) -> Tile {
  tile_at(@vectors, @spots, smoothing, at)
}

// Whether this many vectors make a whole number of tiles.
pub spec fn are_whole(smoothing: Smoothing, vectors: Int) -> Bool {
  smoothing is :gray or vectors % 3 == 0
}

// The tiles that some vectors make up.
pub spec fn listed(
  vectors: [Vector],
  spots: [Spot],
  smoothing: Smoothing,
  from: Int,
  to: Int,
) -> [Tile] {
  opaque

  claim result.size == max(smoothing.pixel_of(to - from), 0)
  claim every at in 0..result.size {
    result[at] == tile_at(vectors, spots, smoothing, from + smoothing.columns(at))
  }

  range_list(0, max(smoothing.pixel_of(to - from), 0))
    .map(at => tile_at(vectors, spots, smoothing, from + smoothing.columns(at)))
}

pub spec fn tile_at(vectors: [Vector], spots: [Spot], smoothing: Smoothing, at: Int) -> Tile {
  opaque

  if not 0 <= at <= min(vectors.size, spots.size) - smoothing.columns(1) {
    return Tile { across: 0, band: 0, stripes: [[0; block_bytes]; 3] }
  }

  Tile {
    across: spots[at].bits / window_bands,
    band: spots[at].bits % window_bands,
    stripes: [
      vectors[at],
      vectors[at + smoothing.column_of(0, 1)],
      vectors[at + smoothing.column_of(0, 2)],
    ],
  }
}

// Returns where a pixel is in a tile's vector. Each 16 bytes are a square of pixels, so that making
// rows of them only takes the cheapest shuffles.
pub inline fn byte_of(x: Size, row: Size) -> Int { x / 4 * 16 + row * 4 + x % 4 }

// Writing tiles also spoils up to this many vectors after them.
pub const overrun = 3

// A strip that's this many pixels wide has no more vectors than this.
pub spec fn most_vectors(width: Int) -> Int { 3 * window_bands * width.ceil_div(block_pixels) }

// Room is made for one band of a window at a time.
pub const most_room = window_columns / block_pixels

// Room for tiles, which are written at `end`.
pub type Shelf {
  pub readonly vectors: List<Vector> = [],
  pub readonly spots: List<Spot> = [],
  pub readonly end: Size = 0,
}
  claim @end <= @vectors.size and @spots.size == @vectors.size

pub fn Shelf.new() -> Shelf { Shelf {} }

pub fn Shelf.rewind(edit self) { @end = 0 }

pub fn Shelf.tiles(self, from: Size, to: Size) -> Tiles {
  proved require from <= to <= @spots.size

  Tiles { vectors: @vectors[from..to], spots: @spots[from..to] }
}

pub spec fn Shelf.listed(self, smoothing: Smoothing, from: Int, to: Int) -> [Tile] {
  listed(@vectors, @spots, smoothing, from, to)
}

// Whether whole tiles have been written at an earlier shelf's end, and the rest has been left
// alone.
pub spec fn Shelf.follows(self, earlier: Shelf, smoothing: Smoothing) -> Bool {
  earlier.end <= @end
    and are_whole(smoothing, @end - earlier.end)
    and earlier.vectors.size <= @vectors.size <= max(earlier.vectors.size, @end + most_room)
    and every at in 0..earlier.vectors.size {
      earlier.end <= at < @end + overrun
        or (@vectors[at] == earlier.vectors[at] and @spots[at] == earlier.spots[at])
    }
}

// Only address space is taken until the room is used, and growing into it copies nothing.
pub fn Shelf.reserve(edit self, size: Size) {
  @vectors.reserve_exact(max(size - @vectors.size, 0))
  @spots.reserve_exact(max(size - @spots.size, 0))
}

// Moves a window's coverage here, and leaves it blank. Spots are counted from the pixel `left`.
pub simd fn Shelf.take_window(
  edit self,
  edit coverage: Coverage,
  window: Window,
  left: Int,
  smoothing: Smoothing,
  patch: ProofOnly<Patch>,
) {
  proved require left == patch.left, is_finished(coverage, window, smoothing, patch)

  claim never panics
  claim coverage.is_blank() and @follows(old self, smoothing)
  claim @end - old @end <= most_vectors(window.right - window.left)
  claim patch.has_tiles(@listed(smoothing, old @end, @end), patch.spots(window.left, window.right))

  used = coverage.width.ceil_div(block_pixels)
  shown = min(used, (window.right - window.left).ceil_div(block_pixels))
  spec all = patch.spots(window.left, window.right)
  for band in 0..window_bands {
    invariant is_cleared(old coverage, coverage, 0, band) and @follows(old self, smoothing)
    invariant @end - old @end <= 3 * band * shown

    spec before = self
    spec done = @listed(smoothing, old @end, @end)
    proof unnoted_spots_are_blank(old coverage, window, smoothing, patch)
    if not coverage.has_ink(band) { continue }

    first = Spot { bits: u32((window.left - left) / block_pixels * window_bands + band) }
    @take_band(edit coverage, band, first, shown, used, smoothing, patch)
    proof listing_grows(old self, before, self, smoothing)
    proof tiles_join(
      patch,
      done,
      Spots { ..all, bottom: band },
      @listed(smoothing, before.end, @end),
      first.run(0, shown),
      Spots { ..all, bottom: band + 1 },
    )
  }
}

// Takes the first `shown` tiles of a band, and clears all that were `used`.
inline fn Shelf.take_band(
  edit self,
  edit coverage: Coverage,
  band: Int,
  first: Spot,
  shown: Int,
  used: Int,
  smoothing: Smoothing,
  patch: ProofOnly<Patch>,
) {
  proved require band == first.bits % window_bands,
    0 <= shown <= used,
    smoothing.columns(used) <= most_room
  proved require is_band_of(coverage, first, shown, used, smoothing, patch)

  claim is_cleared(old coverage, coverage, band, band + 1) and @follows(old self, smoothing)
  claim patch.has_tiles(@listed(smoothing, old @end, @end), first.run(0, shown))
  claim @end - old @end <= 3 * shown

  tile_bytes = smoothing.pixel_columns * block_bytes
  prove shown * tile_bytes == smoothing.columns(shown) * block_bytes
    and used * tile_bytes == smoothing.columns(used) * block_bytes
  @make_room(shown * smoothing.pixel_columns)
  edit columns = coverage.band(band)
  prove every column in 0..window_columns {
    every row in 0..band_rows {
      level_in(columns, column, row) == (old coverage).level(column, band * band_rows + row)
    }
  }

  match smoothing {
    :striped => @take_tiles(edit columns[..shown * tile_bytes], first, :striped, patch)
    :gray => @take_tiles(edit columns[..shown * tile_bytes], first, :gray, patch)
  }

  if shown < used { columns[shown * tile_bytes..used * tile_bytes].fill(0) }
}

fn Shelf.make_room(edit self, count: Size) {
  if @end + count <= @vectors.size { return }
  @vectors.grow_to(@end + count, [0; block_bytes])
  @spots.grow_to(@end + count, Spot { bits: 0 })
}

inline fn Shelf.take_tiles(
  edit self,
  edit columns: [u8],
  first: Spot,
  smoothing: Smoothing,
  patch: ProofOnly<Patch>,
) {
  spec tiles = smoothing.pixel_of(columns.size / block_bytes)

  proved require columns.size == smoothing.columns(tiles) * block_bytes,
    @end + smoothing.columns(tiles) <= @vectors.size
  proved require are_columns_of(columns, first, tiles, smoothing, patch)

  claim (every level in columns { level == 0 })
    and @follows(old self, smoothing)
    and @vectors.size == old @vectors.size
  claim patch.has_tiles(@listed(smoothing, old @end, @end), first.run(0, tiles))
  claim @end - old @end <= 3 * tiles

  size = columns.size / block_bytes
  kept = pack(
    edit columns,
    edit @vectors[@end..@end + size],
    edit @spots[@end..@end + size],
    first,
    smoothing,
    patch,
  )
  proof listed_alike(
    @vectors[@end..@end + size],
    @spots[@end..@end + size],
    0,
    @vectors,
    @spots,
    @end,
    kept,
    smoothing,
  )
  @end += kept
}

// Moves the tiles that have ink to the start of some vectors, and returns how many those fill.
inline fn pack(
  edit columns: [u8],
  edit vectors: [Vector],
  edit spots: [Spot],
  first: Spot,
  smoothing: Smoothing,
  patch: ProofOnly<Patch>,
) -> Size {
  spec tiles = smoothing.pixel_of(vectors.size)

  proved require vectors.size == smoothing.columns(tiles),
    spots.size == vectors.size,
    columns.size == vectors.size * block_bytes
  proved require are_columns_of(columns, first, tiles, smoothing, patch)

  claim every level in columns { level == 0 }
  claim result <= vectors.size and are_whole(smoothing, result)
  claim every at in result + overrun..vectors.size {
    vectors[at] == (old vectors)[at] and spots[at] == (old spots)[at]
  }

  claim patch.has_tiles(listed(vectors, spots, smoothing, 0, result), first.run(0, tiles))

  count = smoothing.pixel_columns
  var kept: Size = 0
  for tile in 0..vectors.size / count {
    invariant kept <= smoothing.columns(tile) and are_whole(smoothing, kept)
    invariant every at in 0..columns.size {
      columns[at] == if at < smoothing.columns(tile) * block_bytes { 0 } else { (old columns)[at] }
    }

    invariant patch.has_tiles(listed(vectors, spots, smoothing, 0, kept), first.run(0, tile))

    // A branch can't predict which tiles are blank, so those are written and then overwritten.
    has_ink = take_tile(
      edit columns[tile * count * block_bytes..(tile + 1) * count * block_bytes],
      edit vectors,
      kept,
      smoothing,
    )
    spots[kept] = Spot { bits: u32(first.bits + tile * window_bands) }
    proof packs_next_tile(
      patch,
      old columns,
      first,
      tile,
      tiles,
      vectors,
      spots,
      kept,
      smoothing,
      has_ink,
    )
    kept += count * Int(has_ink)
  }

  kept
}

// Moves a tile's bytes to the vectors that start at `at`, and returns whether it has ink.
inline fn take_tile(
  edit bytes: [u8],
  edit vectors: [Vector],
  at: Size,
  smoothing: Smoothing,
) -> Bool {
  proved require bytes.size == smoothing.columns(block_bytes),
    at + smoothing.columns(1) <= vectors.size

  claim every k in 0..bytes.size { bytes[k] == 0 and (result or (old bytes)[k] == 0) }
  claim every other in 0..vectors.size {
    at <= other < at + smoothing.columns(1) or vectors[other] == (old vectors)[other]
  }

  claim every column in 0..smoothing.columns(1) {
    is_picked(vectors[at + column], old bytes, smoothing, column)
  }

  // A gray tile is only one vector, which is repeated.
  count = smoothing.pixel_columns
  parts = [
    load_vector(bytes, 0),
    load_vector(bytes, 1 % count * block_bytes),
    load_vector(bytes, 2 % count * block_bytes),
  ]
  prove every k in 0..bytes.size { bytes[k] == parts[k / block_bytes][k % block_bytes] }

  for column in 0..count {
    invariant every k in 0..column * block_bytes { bytes[k] == 0 }

    for k in 0..block_bytes { bytes[column * block_bytes + k] = 0 }
    vectors[at + column] = pick_column(parts, count, column)
    prove is_picked(vectors[at + column], old bytes, smoothing, column)
  }

  masks.bitmask_x64(k => (parts[0][k] | parts[1][k] | parts[2][k]) != 0) != 0
}

// Picks the same one of each pixel's `count` columns.
inline fn pick_column(parts: [Vector; 3], count: Int, column: Int) -> Vector {
  proved require count == 1 or count == 3, 0 <= column < count

  claim every x in 0..block_pixels {
    every row in 0..band_rows {
      at = (if count == 1 { 2 * block_pixels + x } else { 3 * x + column }) * band_rows + row
      result[x / 4 * 16 + row * 4 + x % 4] == parts[at / block_bytes][at % block_bytes]
    }
  }

  // Since 3 doesn't divide 16, no two of them are in the same lane.
  var picked = [u8(0); block_bytes], ordered = [u8(0); block_bytes]
  for k in 0..block_bytes {
    picked[k] = if k / band_rows % count == column { parts[0][k] } else { parts[1][k] }
  }

  for k in 0..block_bytes {
    picked[k] = if (32 + k / band_rows) % count == column { parts[2][k] } else { picked[k] }
  }

  for k in 0..block_bytes {
    (x, row) = (k / 16 * 4 + k % 4, k / 4 % 4)
    ordered[k] = picked[(count * x + column) % 16 * band_rows + row]
  }

  ordered
}
