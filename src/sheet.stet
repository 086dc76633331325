// All of a font's glyphs for one kind of smoothing, cut into pieces of one size.
part proofs/sheet

import ./area { Area }
import ./coverage { band_columns, has_band, home_band, margin, slack, window_bands }
import ./glyph { Picture, Smoothing, band_rows }
import ./pen { Advance }

// With either smoothing, a piece has this many bytes in all of its versions together.
pub const piece_bytes = 96

// Each version of a piece is numbered in 32 bits. That allows 96 GB of them.
const piece_limit = 1 << 30
type PieceNumber = u32 where it <= piece_limit

pub fn font_is_too_large(bytes: Int) -> never {
  proved require bytes > 96 << 30

  panic("a font can't have {bytes} bytes of glyphs")
}

// A glyph's pieces go across each band in turn, from `left` columns to the right of the pen and
// `top` bands below the baseline. In gray, a piece has a version for each offset.
pub data Grid { left: i32, top: i16, across: u16, down: u16 }

pub fn Grid.size(self) -> Size { Int(@across) * @down }

spec fn Grid.covers(self, smoothing: Smoothing, picture: Picture) -> Bool {
  @left == picture.left
    and picture.width <= @across * smoothing.piece_columns
    and @top * band_rows <= picture.top
    and picture.top + picture.height <= (Int(@top) + @down) * band_rows
}

// The coverage that a grid's pieces have, `x` columns right of the pen's and `y` rows below the
// baseline.
pub spec fn Grid.level(
  self,
  smoothing: Smoothing,
  pieces: [u8],
  version: Int,
  x: Int,
  y: Int,
) -> Int {
  claim 0 <= result <= 255

  (column, band, columns) = (x - @left, y.floor_div(band_rows) - @top, smoothing.piece_columns)
  if not (0 <= column < @across * columns and 0 <= band < @down) { return 0 }
  piece = band * @across + column / columns
  at = piece * piece_bytes
    + (version * columns + column % columns) * band_rows
    + y.floor_mod(band_rows)
  if 0 <= at < pieces.size { pieces[at] } else { 0 }
}

// A small glyph has no more pieces than this at an offset, and they're near its pen.
pub const most_pieces = 8
pub const not_small: u16 = 0xffff

// All that it takes to place a small glyph, in half of a cache line.
pub data Glyph {
  places: [u16; most_pieces],  // Each piece's stripe, if the pen is `slack` before the window.
  advance: Advance,
  first_piece: PieceNumber,
  count: u16,  // How many places there are, or `not_small`.
  bands: u8,   // A bit for each of the window's bands that has one.
}

// Whether a glyph is small, and has the right place for each of its pieces.
pub spec fn Glyph.is_placed(self, grid: Grid, smoothing: Smoothing) -> Bool {
  @count == grid.size()
    and @count <= most_pieces
    and -margin / 2 <= grid.left <= margin / 2 - grid.across * smoothing.piece_columns
    and home_band <= grid.top <= home_band + window_bands - grid.down
    and every piece in 0..Int(@count) { grid.has_place(smoothing, piece, @places[piece], @bands) }
}

pub spec fn Grid.has_place(self, smoothing: Smoothing, piece: Int, place: Int, bands: u8) -> Bool {
  if @across == 0 { return false }
  band = @top + piece / @across - home_band
  column = band * band_columns + margin + @left + piece % @across * smoothing.piece_columns
  has_band(bands, band) and place + 3 * slack == smoothing.stripes(column)
}

pub type Sheet {
  pub readonly smoothing: Smoothing,
  pub readonly glyphs: List<Glyph> = [],
  pub readonly grids: List<Grid> = [],
  pub readonly pieces: List<u8> = [],
  unused_bytes: Int = 0,  // How much of `pieces` is left from glyphs that were replaced.
} where grids.size == glyphs.size
  claim @pieces.size % piece_bytes == 0 and 0 <= @unused_bytes <= @pieces.size / 2
  claim every id, glyph in @glyphs {
    glyph.count == not_small or glyph.is_placed(@grids[id], @smoothing)
  }
  claim every id in 0..@glyphs.size {
    (@glyphs[id].first_piece + @grids[id].size()) * piece_bytes <= @pieces.size
  }

// The coverage of one of a glyph's pictures, as the sheet stores it.
pub spec fn Sheet.level(self, id: Int, version: Int, x: Int, y: Int) -> Int {
  opaque

  claim 0 <= result <= 255

  if not 0 <= id < @glyphs.size { return 0 }
  @grids[id].level(@smoothing, stored(@pieces, @glyphs[id], @grids[id]), version, x, y)
}

// What a glyph covers of the column that starts `x` stripes right of its pen.
pub spec fn Sheet.covered(self, id: Int, x: Int, y: Int) -> Int {
  opaque

  claim 0 <= result <= 255 and (result == 0 or max(x.abs(), y.abs()) < 1 << 40)

  if @smoothing is :gray {
    @level(id, (-x).floor_mod(3), x.ceil_div(3), y)
  } else {
    @level(id, 0, x, y)
  }
}

// Whether all the glyphs stay in these pixels, at every offset.
pub spec fn Sheet.stays_in(self, reach: Area) -> Bool {
  every id in 0..@glyphs.size {
    every x: Int {
      every y: Int {
        @covered(id, x, y) == 0
          or (3 * reach.left <= x < 3 * reach.right - 2 and reach.top <= y < reach.bottom)
      }
    }
  }
}

spec fn stored(pieces: [u8], glyph: Glyph, grid: Grid) -> [u8] {
  (from, to) = (glyph.first_piece * piece_bytes, (glyph.first_piece + grid.size()) * piece_bytes)
  if to <= pieces.size { pieces[from..to] } else { [] }
}

pub fn Sheet.new(smoothing: Smoothing) -> Sheet { Sheet { smoothing } }

// Replaces a glyph, or adds the next new one. Its pictures all have the same size and position.
pub fn Sheet.put(edit self, id: Size, pictures: [Picture], advance: Advance) {
  require pictures.size == @smoothing.pictures
  proved require id <= @glyphs.size,
    every picture in pictures { picture.area() == pictures[0].area() }

  claim never panics except [font_is_too_large]
  claim @smoothing == old @smoothing and @glyphs.size == max(old @glyphs.size, id + 1)
  claim id <= old @glyphs.size and @glyphs[id].advance == advance
  claim every other in 0..old @glyphs.size {
    other == id or @glyphs[other].advance == (old @glyphs)[other].advance
  }

  // Cutting the pictures up changes none of their coverage, and no other glyph's.
  claim every version in 0..pictures.size {
    every x: Int {
      every y: Int { @level(id, version, x, y) == pictures[version].level(x, y) }
    }
  }

  claim every other in 0..old @glyphs.size { other == id or @has_same(old self, other) }

  grid = @grid_of(pictures[0])
  glyph = @next_glyph(grid, advance)
  @pieces.extend(cut(pictures, @smoothing, grid))
  if id == @glyphs.size {
    @glyphs.push(glyph)
    @grids.push(grid)
    return
  }

  unused = @unused_bytes + @grids[id].size() * piece_bytes
  (@glyphs[id], @grids[id]) = (glyph, grid)
  if unused > @pieces.size / 2 { @compact() } else { @unused_bytes = unused }
}

// Returns the number of the piece that will follow these.
fn next_number(pieces: [u8]) -> PieceNumber {
  if pieces.size > piece_limit * piece_bytes { font_is_too_large(pieces.size) }
  u32(pieces.size / piece_bytes)
}

// Whether another sheet has the same pictures for a glyph.
pub spec fn Sheet.has_same(self, other: Sheet, id: Int) -> Bool {
  0 <= id < min(@glyphs.size, other.glyphs.size)
    and @grids[id] == other.grids[id]
    and stored(@pieces, @glyphs[id], @grids[id])
      == stored(other.pieces, other.glyphs[id], other.grids[id])
}

fn Sheet.grid_of(self, picture: Picture) -> Grid {
  top = picture.top.floor_div(band_rows)
  Grid {
    left: i32(picture.left),
    top: i16(top),
    across: u16(picture.width.ceil_div(@smoothing.piece_columns)),
    down: u16((picture.top + picture.height).ceil_div(band_rows) - top),
  }
}

// Returns the glyph whose pieces will be cut next.
fn Sheet.next_glyph(self, grid: Grid, advance: Advance) -> Glyph {
  claim never panics except [font_is_too_large]
  claim result.advance == advance and result.first_piece * piece_bytes == @pieces.size
  claim result.count == not_small or result.is_placed(grid, @smoothing)

  first_piece = next_number(@pieces)
  var glyph = Glyph { places: [0; most_pieces], advance, first_piece, count: not_small, bands: 0 }
  columns = @smoothing.piece_columns
  is_small = grid.size() <= most_pieces
    and -margin / 2 <= grid.left <= margin / 2 - grid.across * columns
    and home_band <= grid.top <= home_band + window_bands - Int(grid.down)
  if not is_small { return glyph }

  left = margin - slack * @smoothing.pixel_columns + grid.left
  glyph.count = u16(grid.size())
  for piece in 0..grid.size() {
    band = grid.top + piece / grid.across - home_band
    column = band * band_columns + left + piece % grid.across * columns
    glyph.places[piece] = u16(3 * column / @smoothing.pixel_columns)
    glyph.bands |= u8(1) << band
  }

  glyph
}

// Returns all of a glyph's pieces.
fn cut(pictures: [Picture], smoothing: Smoothing, grid: Grid) -> List<u8> {
  require pictures.size == smoothing.pictures
  proved require every picture in pictures { grid.covers(smoothing, picture) }

  claim never panics
  claim result.size == grid.size() * piece_bytes
  claim every version in 0..pictures.size {
    every x: Int {
      every y: Int {
        grid.level(smoothing, result, version, x, y) == pictures[version].level(x, y)
      }
    }
  }

  columns = smoothing.piece_columns
  var pieces = List.filled(grid.size() * piece_bytes, u8(0))
  for piece in 0..grid.size() {
    left = grid.left + piece % grid.across * columns
    top = (grid.top + piece / grid.across) * band_rows
    cut_piece(edit pieces.chunk(piece, piece_bytes), pictures, smoothing, left, top)
  }

  prove every version in 0..pictures.size {
    every x: Int {
      every y: Int {
        grid.level(smoothing, pieces, version, x, y) == pictures[version].level(x, y)
      }
    }
  } by {
    reads_back(pictures, smoothing, grid, pieces, version, x, y)
  }

  pieces
}

fn cut_piece(edit bytes: [u8], pictures: [Picture], smoothing: Smoothing, left: Int, top: Int) {
  require bytes.size == piece_bytes, pictures.size == smoothing.pictures
  proved require max(left.abs(), top.abs()) < 1 << 40

  claim never panics
  claim every at in 0..piece_bytes { bytes[at] == piece_byte(pictures, smoothing, left, top, at) }

  size = smoothing.piece_columns * band_rows
  for version, picture in pictures {
    for next in 0..size {
      (x, y) = (left + next / band_rows - picture.left, top + next % band_rows - picture.top)
      is_inside = 0 <= x < picture.width and 0 <= y < picture.height
      bytes[version * size + next] = if is_inside {
        picture.coverage[y * picture.width + x]
      } else {
        0
      }
    }
  }
}

fn Sheet.compact(edit self) {
  claim never panics except [font_is_too_large]
  claim @smoothing == old @smoothing and @glyphs.size == old @glyphs.size
  claim every id in 0..@glyphs.size {
    @has_same(old self, id) and @glyphs[id].advance == (old @glyphs)[id].advance
  }

  var kept = List<u8>()
  for id in 0..@glyphs.size {
    first_piece = next_number(kept)
    kept.extend(
      @pieces[Int(@glyphs[id].first_piece) * piece_bytes..][..@grids[id].size() * piece_bytes]
    )
    @glyphs[id].first_piece = first_piece
  }

  @pieces = kept
  @unused_bytes = 0
}
