// Glyphs that are ready to draw: filtered, and cut into pixels at each of the three stripes where
// the pen can stand.
import ./filter { Filter, filtered, reach, to_coverage }
import ./mask { Stripes }

// A pixel's coverage is four bytes. They're for its left, middle and right stripes, and then for
// the whole unfiltered pixel, which is what gray smoothing uses.
pub const pixel_bytes = 4
pub const gray_byte = 3

// A block is as many pixels of one row as fit in a vector.
pub const block_pixels = 8
pub const block_bytes = block_pixels * pixel_bytes
pub type Block = [u8; block_bytes]

// Which of a pixel's three stripes the pen is on.
pub type Offset = Int where 0 <= it < 3

// A glyph at one offset. It starts `left` pixels to the right of the pen's pixel, and is `strips`
// blocks wide. The blocks go down each strip in turn.
pub data Image { left: Int, strips: Int, blocks: List<Block> }

// The first row is `top` rows below the baseline.
pub data Glyph { top: Int, height: Int, images: [Image; 3] }

pub fn prepare(stripes: Stripes, filter: Filter) -> Glyph {
  images = [image(stripes, filter, 0), image(stripes, filter, 1), image(stripes, filter, 2)]
  Glyph { top: stripes.top, height: stripes.rows.size, images }
}

fn image(stripes: Stripes, filter: Filter, offset: Offset) -> Image {
  if stripes.rows.is_empty() { return Image { left: 0, strips: 0, blocks: [] } }

  start = stripes.left + offset
  left = (start - reach).floor_div(3)
  right = (start + stripes.width + reach).ceil_div(3)
  strips = (right - left).ceil_div(block_pixels)

  var blocks = List.filled(strips * stripes.rows.size, [u8(0); block_bytes])
  for y, row in stripes.rows {
    for x in 0..right - left {
      edit block = blocks[x / block_pixels * stripes.rows.size + y]
      at = x % block_pixels * pixel_bytes
      block[at..at + pixel_bytes].copy_from(
        pixel(row, 3 * (left + x) - start, filter, stripes.solid)
      )
    }
  }

  Image { left, strips, blocks }
}

// Returns the coverage of the pixel whose left stripe is `row[first]`.
fn pixel(row: [Int], first: Int, filter: Filter, solid: Int) -> [u8; pixel_bytes] {
  var ink = [0; 3 + 2 * reach]
  for k in 0..ink.size {
    // The stripes on either side of the row are blank.
    if row.get(first - reach + k) is some(amount) { ink[k] = amount }
  }

  [a, b, left, middle, right, c, d] = ink
  [
    filtered(filter, [a, b, left, middle, right], solid),
    filtered(filter, [b, left, middle, right, c], solid),
    filtered(filter, [left, middle, right, c, d], solid),
    to_coverage(left + middle + right, 3 * solid),
  ]
}
