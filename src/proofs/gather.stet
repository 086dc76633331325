// Why a glyph's pieces add up to its picture, whether they're queued or added at once.
part of coverage

spec fn piece_size(smoothing: Smoothing) -> Int {
  if smoothing is :gray { 32 } else { 96 }
}

// A glyph whose pen is `stripe` stripes into a window that starts `top` bands below the baseline.
spec data Stamp { sheet: Sheet, id: Int, stripe: Int, top: Int } where 0 <= id < sheet.glyphs.size

spec fn Stamp.ink(self, column: Int, row: Int) -> Int {
  @sheet.covered(@id, @sheet.smoothing.stripes(column) - @stripe, @top * band_rows + row)
}

// The window's column and band for the corner of the glyph's grid.
spec fn Stamp.left(self) -> Int {
  @sheet.grids[@id].left + if @sheet.smoothing is :gray { @stripe.floor_div(3) } else { @stripe }
}

spec fn Stamp.first_band(self) -> Int { @sheet.grids[@id].top - @top }

// How many pieces across the grid a column is, and the first column that's so many across.
spec fn Stamp.across(self, column: Int) -> Int {
  if @sheet.smoothing is :gray {
    (column - @left()).floor_div(8)
  } else {
    (column - @left()).floor_div(24)
  }
}

spec fn Stamp.column(self, across: Int) -> Int { @left() + @sheet.smoothing.columns(8 * across) }

spec fn Stamp.has(self, band: Int, across: Int) -> Bool {
  0 <= band - @first_band() < @sheet.grids[@id].down and 0 <= across < @sheet.grids[@id].across
}

// Whether a piece stays out of the bands above and below its own.
spec fn Stamp.is_in_margins(self, across: Int) -> Bool {
  -margin <= @column(across) and @column(across + 1) <= window_columns + margin
}

spec fn Stamp.piece_ink(self, band: Int, across: Int, byte: Int) -> Int {
  piece =
    @sheet.glyphs[@id].first_piece + (band - @first_band()) * @sheet.grids[@id].across + across
  number = if @sheet.smoothing is :gray { 3 * piece + @stripe.floor_mod(3) } else { piece }
  piece_ink(
    piece_size(@sheet.smoothing),
    @sheet.pieces,
    band * band_columns + margin + @column(across),
    number,
    byte,
  )
}

proof fn ink_is_in_grid(stamp: Stamp, column: Int, row: Int) {
  require row >= 0

  claim stamp.ink(column, row) == 0 or stamp.has(row / band_rows, stamp.across(column))
}

proof fn ink_is_stored(stamp: Stamp, column: Int, row: Int) {
  require row >= 0

  (band, across) = (row / band_rows, stamp.across(column))

  claim stamp.ink(column, row)
      == if stamp.has(band, across) {
        stamp.piece_ink(band, across, byte_at(column, row))
      } else {
        0
      } by {
    cases stamp.sheet.smoothing
  }

  (sheet, grid) = (stamp.sheet, stamp.sheet.grids[stamp.id])
  version = if sheet.smoothing is :gray { stamp.stripe.floor_mod(3) } else { 0 }
  (x, y) = (column - stamp.left() + grid.left, stamp.top * band_rows + row)
  prove stamp.ink(column, row) == sheet.level(stamp.id, version, x, y)
  prove y.floor_div(band_rows) - grid.top == band - stamp.first_band()
    and y.floor_mod(band_rows) == row % band_rows
}

proof fn piece_has_its_part(stamp: Stamp, band: Int, across: Int, column: Int, row: Int) {
  require stamp.has(band, across), stamp.is_in_margins(across)
  require 0 <= column < window_columns, 0 <= row < window_rows

  claim stamp.piece_ink(band, across, byte_at(column, row))
    == if row / band_rows == band and stamp.across(column) == across {
      stamp.ink(column, row)
    } else {
      0
    }

  if row / band_rows == band and stamp.across(column) == across {
    ink_is_stored(stamp, column, row)
  }
}

// Whether the pieces from `first` to `last` across have been added, as far as one in one band.
spec fn Stamp.is_added_up_to(
  self,
  first: Int,
  last: Int,
  band: Int,
  across: Int,
  before: [u8; window_bytes],
  after: [u8; window_bytes],
) -> Bool {
  every column in 0..window_columns {
    every row in 0..window_rows {
      is_done = first <= @across(column) < last
        and (row / band_rows < band or (row / band_rows == band and @across(column) < across))
      level_in(after, column, row)
        == if is_done {
          min(level_in(before, column, row) + @ink(column, row), 255)
        } else {
          level_in(before, column, row)
        }
    }
  }
}

proof fn adds_next_piece(
  stamp: Stamp,
  first: Int,
  last: Int,
  band: Int,
  across: Int,
  start: [u8; window_bytes],
  before: [u8; window_bytes],
  after: [u8; window_bytes],
) {
  require stamp.has(band, across), stamp.is_in_margins(across), first <= across < last
  require stamp.is_added_up_to(first, last, band, across, start, before)
  require every byte in 0..window_bytes {
    after[byte] == min(before[byte] + stamp.piece_ink(band, across, byte), 255)
  }

  claim stamp.is_added_up_to(first, last, band, across + 1, start, after)

  prove every column in 0..window_columns {
    every row in 0..window_rows {
      level_in(after, column, row)
        == if row / band_rows == band and stamp.across(column) == across {
          min(level_in(before, column, row) + stamp.ink(column, row), 255)
        } else {
          level_in(before, column, row)
        }
    }
  } by {
    piece_has_its_part(stamp, band, across, column, row)
  }
}

// Whether the glyph has been added to the first `shown` columns. Past those, it may have been.
spec fn Stamp.is_added(
  self,
  shown: Int,
  before: [u8; window_bytes],
  after: [u8; window_bytes],
  bands: u8,
) -> Bool {
  every column in 0..window_columns {
    every row in 0..window_rows {
      (was, now) = (level_in(before, column, row), level_in(after, column, row))
      (now == min(was + @ink(column, row), 255) or (column >= shown and now == was))
        and (now == was or has_band(bands, row / band_rows))
    }
  }
}

spec fn Stamp.is_near_home(self) -> Bool {
  @top == home_band and -3 * slack <= @stripe < @sheet.smoothing.stripes(window_columns) + 3 * slack
}

// Whether a queue has a small glyph's pieces, starting at `start`.
spec fn Stamp.is_queued(self, queue: Queue, start: Int) -> Bool {
  (glyph, smoothing) = (@sheet.glyphs[@id], @sheet.smoothing)
  @is_near_home()
    and glyph.count <= most_pieces
    and queue.size == piece_size(smoothing)
    and queue.versions == smoothing.pictures
    and queue.pieces == @sheet.pieces
    and 0 <= start <= min(queue.places.size, queue.numbers.size) - most_pieces
    and every k in 0..Int(glyph.count) {
      queue.places[start + k] == glyph.places[k] + @stripe + 3 * slack
        and queue.numbers[start + k] == glyph.first_piece + k
    }
}

// Which of the glyph's pieces has a column and a row, if any does.
spec fn Stamp.piece_at(self, column: Int, row: Int) -> Int {
  opaque

  claim if @has(row / band_rows, @across(column)) { 0 <= result < @sheet.grids[@id].size() }

  (band, across) = (row / band_rows, @across(column))
  if @has(band, across) { (band - @first_band()) * @sheet.grids[@id].across + across } else { -1 }
}

proof fn queued_piece_has_its_part(
  stamp: Stamp,
  queue: Queue,
  start: Int,
  piece: Int,
  column: Int,
  row: Int,
) {
  require stamp.is_queued(queue, start), 0 <= piece < stamp.sheet.glyphs[stamp.id].count
  require 0 <= column < window_columns, 0 <= row < window_rows

  claim queue.ink_of(start + piece, byte_at(column, row))
    == if stamp.piece_at(column, row) == piece { stamp.ink(column, row) } else { 0 }

  (glyph, grid, smoothing) =
    (stamp.sheet.glyphs[stamp.id], stamp.sheet.grids[stamp.id], stamp.sheet.smoothing)
  prove grid.has_place(smoothing, piece, glyph.places[piece], glyph.bands)
  (band, across) = (stamp.first_band() + piece / grid.across, piece % grid.across)

  prove (stamp.piece_at(column, row) == piece)
    == (row / band_rows == band and stamp.across(column) == across)
  piece_has_its_part(stamp, band, across, column, row)
}

proof fn queued_pieces_add_up(
  stamp: Stamp,
  queue: Queue,
  start: Int,
  count: Int,
  column: Int,
  row: Int,
) {
  require stamp.is_queued(queue, start), 0 <= count <= stamp.sheet.glyphs[stamp.id].count
  require 0 <= column < window_columns, 0 <= row < window_rows
  decreases count

  claim queue.ink(start + count, byte_at(column, row)) - queue.ink(start, byte_at(column, row))
    == if 0 <= stamp.piece_at(column, row) < count { stamp.ink(column, row) } else { 0 }

  if count > 0 {
    queued_pieces_add_up(stamp, queue, start, count - 1, column, row)
    queued_piece_has_its_part(stamp, queue, start, count - 1, column, row)
  }
}

proof fn queued_glyph_adds_up(stamp: Stamp, queue: Queue, start: Int, column: Int, row: Int) {
  require stamp.is_queued(queue, start), 0 <= column < window_columns, 0 <= row < window_rows

  (glyph, grid) = (stamp.sheet.glyphs[stamp.id], stamp.sheet.grids[stamp.id])

  claim queue.ink(start + glyph.count, byte_at(column, row))
    == queue.ink(start, byte_at(column, row)) + stamp.ink(column, row)
  claim stamp.ink(column, row) == 0 or has_band(glyph.bands, row / band_rows)

  queued_pieces_add_up(stamp, queue, start, glyph.count, column, row)
  if stamp.ink(column, row) != 0 {
    piece = stamp.piece_at(column, row)
    prove grid.has_place(stamp.sheet.smoothing, piece, glyph.places[piece], glyph.bands)
  }
}
