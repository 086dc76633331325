// Why writing a tile's rows over plain paper paints it.
part of paper

// This is row * stride, in a form that's easier to reason about.
spec fn offset_of(row: Int, stride: Int) -> Int {
  claim if 0 <= row < band_rows { result == row * stride }

  match row {
    0 => 0
    1 => stride
    2 => 2 * stride
    _ => 3 * stride
  }
}

spec fn byte_from(rows: [Vector; band_rows], x: Int, row: Int, byte: Int) -> Int {
  opaque

  at = x * pixel_bytes + byte
  if 0 <= row < band_rows and 0 <= at < block_bytes { rows[row][at] } else { 0 }
}

spec fn has_pixel(pixels: [u8], start: Int, x: Int, pixel: u32) -> Bool {
  opaque

  at = start + x * pixel_bytes
  0 <= at <= pixels.size - pixel_bytes
    and every byte in 0..pixel_bytes { byte_in(pixel, byte) == pixels[at + byte] }
}

spec fn was_paper(pixels: [u8], start: Int, stride: Int, shown: Area, paper: u32) -> Bool {
  every row in shown.top..shown.bottom {
    every x in shown.left..shown.right {
      has_pixel(pixels, start + offset_of(row, stride), x, paper)
    }
  }
}

// Whether the part of a tile that's shown has been written, and nothing else has.
spec fn has_rows(
  before: [u8],
  after: [u8],
  start: Int,
  stride: Int,
  shown: Area,
  rows: [Vector; band_rows],
) -> Bool {
  after.size == before.size and every at in 0..after.size {
    row = row_of(at - start, stride, shown)
    k = at - start - offset_of(row, stride)
    after[at]
      == if 0 <= k < block_bytes and shown.has(k / pixel_bytes, row) {
        rows[row][k]
      } else {
        before[at]
      }
  }
}

// The only row that may show the byte that's `at` past a tile's corner.
spec fn row_of(at: Int, stride: Int, shown: Area) -> Int {
  past = at - shown.left * pixel_bytes
  if past < stride { 0 } else if past < 2 * stride { 1 } else if past < 3 * stride { 2 } else { 3 }
}

// Whether the pixels under a tile were paper and now are its rows, and the others are unchanged.
spec fn replaces(
  target: Target,
  view: View,
  left: Int,
  top: Int,
  paper: u32,
  rows: [Vector; band_rows],
  before: [u8],
  after: [u8],
) -> Bool {
  opaque

  every x in view.left..view.right {
    every y in view.top..view.bottom {
      every byte in 0..pixel_bytes {
        is_replaced(
          x - left,
          y - top,
          byte,
          paper,
          rows,
          level_at(before, target, x, y, byte),
          level_at(after, target, x, y, byte),
        )
      }
    }
  }
}

spec fn is_replaced(
  x: Int,
  row: Int,
  byte: Int,
  paper: u32,
  rows: [Vector; band_rows],
  was: Int,
  now: Int,
) -> Bool {
  if whole_tile.has(x, row) {
    was == byte_in(paper, byte) and now == byte_from(rows, x, row, byte)
  } else {
    now == was
  }
}

proof fn put_tile_replaces(
  target: Target,
  view: View,
  left: Position,
  top: Position,
  paper: u32,
  rows: [Vector; band_rows],
  before: [u8],
  after: [u8],
) {
  (start, shown) = (top * target.stride + left * pixel_bytes, shown_part(view, left, top))

  require has_room(target, view, before.size), was_paper(before, start, target.stride, shown, paper)
  require has_rows(before, after, start, target.stride, shown, rows)

  claim replaces(target, view, left, top, paper, rows, before, after)

  prove every x in view.left..view.right {
    every y in view.top..view.bottom {
      every byte in 0..pixel_bytes {
        is_replaced(
          x - left,
          y - top,
          byte,
          paper,
          rows,
          level_at(before, target, x, y, byte),
          level_at(after, target, x, y, byte),
        )
      }
    }
  } by {
    at = y * target.stride + x * pixel_bytes + byte
    row = row_of(at - start, target.stride, shown)
    if whole_tile.has(x - left, y - top) {
      prove row == y - top
        and has_pixel(before, start + offset_of(row, target.stride), x - left, paper)
    }
  }
}

proof fn paints_on_paper(
  canvas: Canvas,
  tile: Tile,
  paper: u32,
  rows: [Vector; band_rows],
  before: [u8],
  after: [u8],
) {
  (target, view) = (canvas.target, canvas.view)
  (left, top) = (canvas.edge() + tile.across * block_pixels, view.first_row + tile.band * band_rows)

  require replaces(target, view, left, top, paper, rows, before, after)
  require every x in 0..block_pixels {
    every row in 0..band_rows {
      every byte in 0..pixel_bytes {
        byte_from(rows, x, row, byte) == blended_byte(
          canvas.ink,
          target,
          paper,
          byte,
          tile.level(x, stripe_for(target, byte), row),
        )
      }
    }
  }

  claim canvas.paints([tile], before, after)
}
