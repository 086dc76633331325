// Glyphs that are ready to draw: filtered, and prepared for each of the three stripes where the pen
// can stand.
//
// Coverage is kept in bands of four rows, counted from the baseline. A band is a run of columns,
// each with a byte for each row, so one or two vectors hold the whole width of a letter.
part proofs/glyph

import ./area { Area }
import ./filter { Filter, filtered, reach, share, to_coverage, weigh }
import ./mask { Stripes }
import ./pen { Offset, split }

pub const band_rows = 4

// A pixel has a column for each of its filtered stripes, or one for the whole unfiltered pixel. A
// glyph's bands are cut into pieces that are as wide as most small letters.
//
// In gray, each offset has its own picture. In stripes, the three are the same columns, each one
// further right than the last, so that picture is only kept once.
pub table Smoothing | pixel_columns: Int | piece_columns: Int | pictures: Int {
  striped           | 3                  | 24                 | 1
  gray              | 1                  | 8                  | 3
}

// How many stripes wide some columns are.
pub spec fn Smoothing.stripes(self, columns: Int) -> Int {
  if self is :gray { 3 * columns } else { columns }
}

// How many columns some pixels have.
pub spec fn Smoothing.columns(self, pixels: Int) -> Int {
  if self is :gray { pixels } else { 3 * pixels }
}

pub spec fn Smoothing.pixel_of(self, column: Int) -> Int {
  if self is :gray { column } else { column / 3 }
}

// The column that has one of a pixel's stripes.
pub spec fn Smoothing.column_of(self, pixel: Int, stripe: Int) -> Int {
  if self is :gray { pixel } else { 3 * pixel + stripe }
}

// Returns the column of a pen that's on a stripe, and which of a glyph's pictures goes there.
pub inline fn Smoothing.locate(self, stripe: Int) -> (Int, Offset) {
  if self is :gray { split(stripe) } else { (stripe, 0) }
}

// A glyph's coverage, in rows of `width` columns. It starts `left` columns to the right of the
// pen's pixel, and `top` rows below the baseline.
pub data Picture { left: Int, top: Int, width: Size, height: Size, coverage: List<u8> }
  where -(1 << 19) < left < 1 << 19
    and width < 3 << 17
    and -(1 << 16) < top < 1 << 16
    and height <= 1 << 16
    and coverage.size == width * height

// A picture's coverage, `x` columns right of the pen's and `y` rows below the baseline.
pub spec fn Picture.level(self, x: Int, y: Int) -> Int {
  if 0 <= x - @left < @width and 0 <= y - @top < @height {
    @coverage[(y - @top) * @width + x - @left]
  } else {
    0
  }
}

pub spec fn Picture.area(self) -> (Int, Int, Int, Int) { (@left, @top, @width, @height) }

// What a glyph should cover of the column that starts `x` stripes right of its pen.
pub spec fn smoothed(
  stripes: Stripes,
  filter: Filter,
  smoothing: Smoothing,
  x: Int,
  y: Int,
) -> Int {
  if smoothing is :gray { gray_level(stripes, x, y) } else { striped_level(stripes, filter, x, y) }
}

// Ordinary gray smoothing: the share of a whole pixel that has ink, with no filter.
spec fn gray_level(stripes: Stripes, x: Int, y: Int) -> Int {
  opaque

  claim if stripes.is_valid() and result != 0 {
    is_near(stripes, x, y) and x < stripes.left + stripes.width
  }

  share(stripes.ink(x, y) + stripes.ink(x + 1, y) + stripes.ink(x + 2, y), 3 * stripes.solid)
}

spec fn striped_level(stripes: Stripes, filter: Filter, x: Int, y: Int) -> Int {
  opaque

  claim if stripes.is_valid() and result != 0 { is_near(stripes, x, y) }

  share(spread(stripes, filter, x, y), 3 * filter.center * stripes.solid)
}

// The ink that the filter gives a stripe, times the sum of its weights.
pub spec fn spread(stripes: Stripes, filter: Filter, x: Int, y: Int) -> Int {
  weigh(
    filter,
    stripes.ink(x - 2, y),
    stripes.ink(x - 1, y),
    stripes.ink(x, y),
    stripes.ink(x + 1, y),
    stripes.ink(x + 2, y),
  )
}

spec fn is_near(stripes: Stripes, x: Int, y: Int) -> Bool {
  -reach <= x - stripes.left < stripes.width + reach and 0 <= y - stripes.top < stripes.rows.size
}

// Before it's rounded to bytes, each color gets exactly a third of a row's ink. The stripe `first`
// may be of any color, and the pixels from there span the row and its fringes.
pub proof fn colors_share_ink_evenly(
  stripes: Stripes,
  filter: Filter,
  y: Int,
  first: Int,
  pixels: Int,
) {
  require stripes.is_valid(), first <= stripes.left - reach
  require first + 3 * pixels >= stripes.left + stripes.width + reach

  claim range_list(0, pixels).sum(pixel => spread(stripes, filter, first + 3 * pixel, y))
    == filter.center * range_list(first, first + 3 * pixels).sum(x => stripes.ink(x, y))

  shares_ink_so_far(stripes, filter, y, first, pixels)
}

// Returns the filtered stripes at offset 0.
pub fn striped_picture(stripes: Stripes, filter: Filter) -> Picture {
  proved require stripes.is_valid()

  claim never panics
  claim every x: Int {
    every y: Int { result.level(x, y) == striped_level(stripes, filter, x, y) }
  }

  width = stripes.width + 2 * reach
  var coverage = List<u8>()
  for y, row in stripes.rows {
    invariant coverage.size == y * width

    for x in -reach..stripes.width + reach {
      invariant every at, level in coverage {
        level == striped_level(
          stripes,
          filter,
          stripes.left - reach + at % width,
          stripes.top + at / width,
        )
      }

      prove coverage.size / width == y and coverage.size % width == x + reach
      ink = [
        ink_at(row, x - 2),
        ink_at(row, x - 1),
        ink_at(row, x),
        ink_at(row, x + 1),
        ink_at(row, x + 2),
      ]
      coverage.push(filtered(filter, ink, stripes.solid))
    }
  }

  Picture {
    left: stripes.left - reach,
    top: stripes.top,
    width,
    height: stripes.rows.size,
    coverage,
  }
}

// The picture is wide enough for any offset.
pub fn gray_picture(stripes: Stripes, offset: Offset) -> Picture {
  proved require stripes.is_valid()

  claim never panics
  claim every x: Int {
    every y: Int { result.level(x, y) == gray_level(stripes, 3 * x - offset, y) }
  }

  start = stripes.left + offset
  left = stripes.left.floor_div(3)
  right = (stripes.left + 2 + stripes.width).ceil_div(3)
  var coverage = List<u8>()
  spec width = right - left
  for y, row in stripes.rows {
    invariant coverage.size == y * width
    invariant every at, level in coverage {
      level == gray_level(stripes, 3 * (left + at % width) - offset, stripes.top + at / width)
    }

    for pixel in left..right {
      invariant coverage.size == y * width + pixel - left
      invariant every at, level in coverage {
        level == gray_level(stripes, 3 * (left + at % width) - offset, stripes.top + at / width)
      }

      prove coverage.size / width == y and coverage.size % width == pixel - left
      x = 3 * pixel - start
      ink = ink_at(row, x) + ink_at(row, x + 1) + ink_at(row, x + 2)
      coverage.push(to_coverage(ink, 3 * stripes.solid))
    }
  }

  Picture { left, top: stripes.top, width: right - left, height: stripes.rows.size, coverage }
}

// The stripes on either side of a row are blank.
fn ink_at(row: [Int], x: Int) -> Int {
  if 0 <= x < row.size { row[x] } else { 0 }
}

// Returns the pixels that a glyph can touch at any offset, counted from its pen's.
pub fn extent(stripes: Stripes) -> Area {
  Area {
    left: (stripes.left - reach).floor_div(3),
    top: stripes.top,
    right: (stripes.left + 2 + stripes.width + reach).ceil_div(3),
    bottom: stripes.top + stripes.rows.size,
  }
}
