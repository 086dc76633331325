// Why blending a tile row by row paints it.
part of blend

spec fn are_colors_of(colors: [Lanes; 3], tile: Tile, target: Target) -> Bool {
  opaque

  (target.alpha is :opaque or (colors[1] == colors[0] and colors[2] == colors[0]))
    and every x in 0..block_pixels {
      every stripe in 0..3 {
        every row in 0..band_rows {
          tile.level(x, stripe, row)
            == byte_in(colors[if target.stripes is :bgr { 2 - stripe } else { stripe }][x], row)
        }
      }
    }
}

spec fn is_row_blended(
  before: [u8],
  after: [u8],
  hidden: Int,
  tile: Tile,
  row: Int,
  ink: Ink,
  target: Target,
) -> Bool {
  opaque

  after.size == before.size and before.size % pixel_bytes == 0 and every at in 0..after.size {
    byte = at % pixel_bytes
    coverage = tile.level(hidden + at / pixel_bytes, stripe_for(target, byte), row)
    after[at] == blended(ink, target, byte, before[at], before[at - byte + alpha_byte], coverage)
  }
}

proof fn paints_next_row(
  canvas: Canvas,
  tile: Tile,
  row: Int,
  start: [u8],
  before: [u8],
  after: [u8],
) {
  (target, view) = (canvas.target, canvas.view)
  (left, top) = (canvas.edge() + tile.across * block_pixels, view.first_row + tile.band * band_rows)
  (first, end) = (max(left, view.left), min(left + block_pixels, view.right))
  (from, to) = (row * target.stride + first * pixel_bytes, row * target.stride + end * pixel_bytes)

  require has_room(target, view, before.size),
    view.top <= row < view.bottom,
    after.size == before.size
  require 0 <= from <= to <= before.size, canvas.paints_rows(tile, row, start, before)
  require every at in 0..after.size { from <= at < to or after[at] == before[at] }
  require is_row_blended(
    before[from..to],
    after[from..to],
    first - left,
    tile,
    row - top,
    canvas.ink,
    target,
  )

  claim canvas.paints_rows(tile, row + 1, start, after)

  prove every x in view.left..view.right {
    every y in view.top..view.bottom {
      every byte in 0..pixel_bytes {
        (y == row and first <= x < end)
          or level_at(after, target, x, y, byte) == level_at(before, target, x, y, byte)
      }
    }
  }

  prove every x in first..end {
    every byte in 0..pixel_bytes {
      coverage = tile.level(x - left, stripe_for(target, byte), row - top)
      level_at(after, target, x, row, byte)
        == inked(before, target, canvas.ink, x, row, byte, coverage)
    }
  }
}
