// The coverage of a whole line. Neighbors' fringes overlap, and they only cancel if they're added
// up before they're blended.
import ./area { Area }
import ./font { Font, Placed, glyph_of }
import ./glyph { Block, Offset, block_bytes, block_pixels, pixel_bytes }

// Each row has a block's worth of spare pixels at both ends, so a block that's partly outside the
// area can still be added whole.
const margin = block_pixels

pub type Coverage { pub readonly area: Area, row_bytes: Int, bytes: List<u8> }

pub fn Coverage.new() -> Coverage { Coverage { area: nowhere(), row_bytes: 0, bytes: [] } }

// Where a line starts: a stripe, counted from the target's left edge, and the row below its
// baseline.
pub data Origin { stripe: Int, baseline: Int }

// Replaces the coverage with a line's. Its area becomes the part of `visible` that glyphs reach.
pub fn Coverage.gather(edit self, font: Font, line: [Placed], origin: Origin, visible: Area) {
  claim @area.is_within(visible)

  var reached = nowhere()
  for placed in line { reached = reached.union(locate(font, placed, origin).0) }
  @area = reached.intersection(visible)
  @bytes.clear()
  if @area.is_empty() { return }

  @row_bytes = (@area.right - @area.left + 2 * margin) * pixel_bytes
  @bytes.grow_by(@row_bytes * (@area.bottom - @area.top), 0)
  @add_glyphs(font, line, origin)
}

// Returns the pixels of row `y` of the target that are in the area.
pub fn Coverage.row(self, y: Int) -> edit [u8] {
  require @area.top <= y < @area.bottom

  @bytes[@position(@area.left, y)..@position(@area.right, y)]
}

fn Coverage.position(self, x: Int, y: Int) -> Int {
  (y - @area.top) * @row_bytes + (x - @area.left + margin) * pixel_bytes
}

simd fn Coverage.add_glyphs(edit self, font: Font, line: [Placed], origin: Origin) {
  for placed in line {
    (whole, offset) = locate(font, placed, origin)
    shown = whole.intersection(@area)
    if shown.is_empty() { continue }

    glyph = glyph_of(font, placed)
    first_strip = (shown.left - whole.left) / block_pixels
    for strip in first_strip..(shown.right - whole.left).ceil_div(block_pixels) {
      first = strip * glyph.height + shown.top - whole.top
      blocks = glyph.images[offset].blocks[first..first + shown.bottom - shown.top]
      start = @position(whole.left + strip * block_pixels, shown.top)
      add_strip(edit @bytes, blocks, start, @row_bytes)
    }
  }
}

inline fn add_strip(edit bytes: [u8], blocks: [Block], start: Int, row_bytes: Int) {
  var at = start
  for block in blocks {
    edit under = bytes[at..at + block_bytes]

    // Where glyphs overlap, a stripe can't be more than fully covered.
    var sum = [u8(0); block_bytes]
    for k in 0..block_bytes { sum[k] = under[k].saturating_add(block[k]) }
    for k in 0..block_bytes { under[k] = sum[k] }
    at += row_bytes
  }
}

// Returns the pixels of the target that a glyph's image lies on, and which image that is.
inline fn locate(font: Font, placed: Placed, origin: Origin) -> (Area, Offset) {
  // The image's pixel and its offset add up to exactly the pen's stripe, even left of the target.
  // So three stripes further on, it's the same image, one pixel over.
  claim 3 * (result.0.left - glyph_of(font, placed).images[result.1].left) + result.1
    == origin.stripe + placed.stripe

  glyph = glyph_of(font, placed)
  stripe = origin.stripe + placed.stripe
  offset: Offset = stripe.floor_mod(3)
  left = stripe.floor_div(3) + glyph.images[offset].left
  right = left + glyph.images[offset].strips * block_pixels
  top = origin.baseline + glyph.top
  (Area { left, top, right, bottom: top + glyph.height }, offset)
}

fn nowhere() -> Area { Area { left: 0, top: 0, right: 0, bottom: 0 } }
