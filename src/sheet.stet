// All of a font's glyphs for one kind of smoothing, cut into pieces of one size.
import ./coverage { band_columns, home_band, margin, slack, window_bands }
import ./glyph { Picture, Smoothing, band_rows }
import ./pen { Advance }

// A glyph's pieces go across each band in turn, from `left` columns to the right of the pen and
// `top` bands below the baseline. In gray, a piece has a version for each offset.
pub data Grid { left: i32, top: i16, across: u16, down: u16 }

pub fn Grid.size(self) -> Size { Int(@across) * @down }

// A small glyph has no more pieces than this at an offset, and they're near its pen.
pub const most_pieces = 8
pub const not_small: u16 = 0xffff

// All that it takes to place a small glyph, in half of a cache line.
pub data Glyph {
  places: [u16; most_pieces],  // Each piece's stripe, if the pen is `slack` before the window.
  advance: Advance,
  first_piece: u32,
  count: u16,  // How many places there are, or `not_small`.
  bands: u8,   // A bit for each of the window's bands that has one.
}

pub type Sheet {
  pub readonly smoothing: Smoothing,
  pub readonly glyphs: List<Glyph> = [],
  pub readonly grids: List<Grid> = [],
  pub readonly pieces: List<u8> = [],
  unused_bytes: Int = 0,  // How much of `pieces` is left from glyphs that were replaced.
}

pub fn Sheet.new(smoothing: Smoothing) -> Sheet { Sheet { smoothing } }

// Replaces a glyph, or adds the next new one. Its pictures all have the same size and position.
pub fn Sheet.put(edit self, id: Size, pictures: [Picture], advance: Advance) {
  require pictures.size == @smoothing.pictures

  claim @smoothing == old @smoothing and @glyphs.size == max(old @glyphs.size, id + 1)
  claim id <= old @glyphs.size and @glyphs[id].advance == advance
  claim every other in 0..old @glyphs.size {
    other == id or @glyphs[other].advance == (old @glyphs)[other].advance
  }

  grid = @grid_of(pictures[0])
  glyph = @next_glyph(grid, advance)
  @pieces.grow_by(grid.size() * @piece_bytes(), 0)
  for version, picture in pictures { @cut(picture, grid, glyph.first_piece, version) }
  if id == @glyphs.size {
    @glyphs.push(glyph)
    @grids.push(grid)
    return
  }

  @unused_bytes += @pieces_of(id).size
  (@glyphs[id], @grids[id]) = (glyph, grid)
  if @unused_bytes > @pieces.size / 2 { @compact() }
}

fn Sheet.piece_bytes(self) -> Int { @smoothing.pictures * @smoothing.piece_columns * band_rows }

fn Sheet.grid_of(self, picture: Picture) -> Grid {
  top = picture.top.floor_div(band_rows)
  Grid {
    left: i32(picture.left),
    top: i16(top),
    across: u16(picture.width.ceil_div(@smoothing.piece_columns)),
    down: u16((picture.top + picture.height).ceil_div(band_rows) - top),
  }
}

// Returns the glyph whose pieces will be cut next.
fn Sheet.next_glyph(self, grid: Grid, advance: Advance) -> Glyph {
  first_piece = u32(@pieces.size / @piece_bytes())
  var glyph = Glyph { places: [0; most_pieces], advance, first_piece, count: not_small, bands: 0 }
  columns = @smoothing.piece_columns
  is_small = grid.size() <= most_pieces
    and -margin / 2 <= grid.left <= margin / 2 - grid.across * columns
    and home_band <= grid.top <= home_band + window_bands - Int(grid.down)
  if not is_small { return glyph }

  left = margin - slack * @smoothing.pixel_columns + grid.left
  glyph.count = u16(grid.size())
  for piece in 0..grid.size() {
    band = grid.top + piece / grid.across - home_band
    column = band * band_columns + left + piece % grid.across * columns
    glyph.places[piece] = u16(3 * column / @smoothing.pixel_columns)
    glyph.bands |= u8(1) << band
  }

  glyph
}

fn Sheet.cut(edit self, picture: Picture, grid: Grid, first_piece: Int, version: Int) {
  columns = @smoothing.piece_columns
  for y in 0..picture.height {
    row = picture.top + y - band_rows * Int(grid.top)
    var piece = first_piece + row / band_rows * grid.across
    for part in picture.coverage.chunk(y, picture.width).chunks(columns) {
      edit bytes = @pieces.chunk(@smoothing.pictures * piece + version, columns * band_rows)
      for x, coverage in part { bytes[band_rows * x + row % band_rows] = coverage }
      piece += 1
    }
  }
}

fn Sheet.pieces_of(self, id: Size) -> [u8] {
  size = @grids[id].size() * @piece_bytes()
  @pieces[@glyphs[id].first_piece * @piece_bytes()..][..size]
}

fn Sheet.compact(edit self) {
  var kept = List<u8>()
  for id in 0..@glyphs.size {
    first_piece = u32(kept.size / @piece_bytes())
    kept.extend(@pieces_of(id))
    @glyphs[id].first_piece = first_piece
  }

  @pieces = kept
  @unused_bytes = 0
}
