part of sheet

spec fn cut_byte(
  pictures: [Picture],
  smoothing: Smoothing,
  grid: Grid,
  piece: Int,
  at: Int,
) -> Int {
  if grid.across == 0 { return 0 }
  left = grid.left + piece % grid.across * smoothing.piece_columns
  piece_byte(pictures, smoothing, left, (grid.top + piece / grid.across) * band_rows, at)
}

// One byte of the piece whose corner is at `left` and `top`.
spec fn piece_byte(pictures: [Picture], smoothing: Smoothing, left: Int, top: Int, at: Int) -> Int {
  (version, column) =
    (at / band_rows / smoothing.piece_columns, at / band_rows % smoothing.piece_columns)
  if 0 <= version < pictures.size {
    pictures[version].level(left + column, top + at % band_rows)
  } else {
    0
  }
}

proof fn reads_back(
  pictures: [Picture],
  smoothing: Smoothing,
  grid: Grid,
  pieces: [u8],
  version: Int,
  x: Int,
  y: Int,
) {
  require 0 <= version < pictures.size, pictures.size == smoothing.pictures
  require grid.covers(smoothing, pictures[version]), pieces.size == grid.size() * piece_bytes
  require every at in 0..pieces.size {
    pieces[at] == cut_byte(pictures, smoothing, grid, at / piece_bytes, at % piece_bytes)
  }

  claim grid.level(smoothing, pieces, version, x, y) == pictures[version].level(x, y)

  (column, band, columns) =
    (x - grid.left, y.floor_div(band_rows) - grid.top, smoothing.piece_columns)
  if 0 <= column < grid.across * columns and 0 <= band < grid.down {
    piece = band * grid.across + column / columns
    at = (version * columns + column % columns) * band_rows + y.floor_mod(band_rows)
    prove 0 <= column / columns < grid.across
    prove pieces[piece * piece_bytes + at] == cut_byte(pictures, smoothing, grid, piece, at)
  }
}
