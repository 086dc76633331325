import ./filter { Filter }
import ./font { Scale }
import ./mask { Mask }

const in_stripes = Scale { across: 3, down: 1, units: 3 }

// Every glyph is a solid bar above the baseline, whose width and advance are in stripes.
fn bars(width: Int, advance: Int, height: Int = 2) -> Font {
  bar = Mask { coverage: List.filled(height * width, u8(255)), width, height, left: 0, top: height }
  Font.new(in_stripes, bar, advance, :crisp)
}

// Returns the window's columns on its row 23, which at home is just above the baseline.
fn row_of(
  font: Font,
  text: Str,
  stripe: Int,
  window: Window,
  smoothing: Smoothing = :striped,
) -> List<u8> {
  var coverage = Coverage.new()
  _ = coverage.gather(
    [Span { font, text }],
    smoothing,
    0,
    Cursor { at: 0, pen: 0 },
    Window { ..window, origin: stripe },
  )
  List.filled_by(
    (window.right - window.left) * smoothing.pixel_columns,
    x => coverage.band(5)[4 * x + 3],
  )
}

const four_pixels = Window { left: 0, right: 4, top: home_band, origin: 0 }

test "a stem one pixel wide, at each offset" {
  stem = bars(3, 3)
  expect row_of(stem, "l", 3, four_pixels) == [0, 0, 85, 170, 255, 170, 85, 0, 0, 0, 0, 0]
  expect row_of(stem, "l", 4, four_pixels) == [0, 0, 0, 85, 170, 255, 170, 85, 0, 0, 0, 0]
  expect row_of(stem, "l", 5, four_pixels) == [0, 0, 0, 0, 85, 170, 255, 170, 85, 0, 0, 0]
  expect row_of(stem, "l", 3, four_pixels, :gray) == [0, 255, 0, 0]
  expect row_of(stem, "l", 4, four_pixels, :gray) == [0, 170, 85, 0]
  expect row_of(stem, "l", 5, four_pixels, :gray) == [0, 85, 170, 0]
}

test "each offset is the first, moved by whole stripes" (row: List<u8>, left: i8, filter: Filter) {
  font = Font.new(
    in_stripes,
    Mask { coverage: row, width: row.size, height: 1, left, top: 1 },
    0,
    filter,
  )
  window = Window { left: -50, right: 450, top: home_band, origin: 0 }
  for offset in 0..3 {
    expect row_of(font, "a", offset, window)[offset..]
      == row_of(font, "a", 0, window)[..1500 - offset]
  }
}

test "glyphs that touch leave no seam" {
  smoothing = each(Smoothing.all)
  joined = row_of(bars(2, 2), "abcd", 2, four_pixels, smoothing)
  expect joined == row_of(bars(8, 8), "a", 2, four_pixels, smoothing)
  expect joined[joined.size / 4..3 * joined.size / 4].all(coverage => coverage == 255)
}

test "glyphs that overlap are no more than solid" {
  expect row_of(bars(3, 0), "ab", 3, four_pixels)[..9] == [0, 0, 170, 255, 255, 255, 170, 0, 0]
  expect row_of(bars(3, 0), "ab", 3, four_pixels, :gray) == [0, 255, 0, 0]
}

test "a glyph that's larger than the window is cut on every side" {
  window = Window { left: 20, right: 23, top: home_band - window_bands, origin: 0 }
  expect row_of(bars(200, 200, 99), "a", -7, window, each(Smoothing.all))
    .all(coverage => coverage == 255)
}

test "a line that's out of sight covers nothing" {
  expect row_of(bars(3, 3), "ab", each(-100, 100), four_pixels) == List.filled(12, u8(0))
  expect row_of(bars(3, 3), "", 0, four_pixels) == List.filled(12, u8(0))
}

test "glyphs that don't fit in the queue are still drawn" {
  var font = bars(3, 3)
  font.add('.', Mask { coverage: [1], width: 1, height: 1, left: 0, top: 0 }, 0)
  expect row_of(font, ".".repeat(queue_size + 9) + "ll", 3, four_pixels)
    == row_of(font, "ll", 3, four_pixels)
}

test "spans in different fonts add up in one window, in any order" {
  (narrow, wide, smoothing) = (bars(2, 2), bars(4, 4), each(Smoothing.all))
  spans = [Span { font: wide, text: "a", start: 2 }, Span { font: narrow, text: "a" }]
  var coverage = Coverage.new()
  _ = coverage.gather(spans, smoothing, 0, spans[0].beginning(), Window {
    ..four_pixels,
    origin: 2,
  })

  expect List.filled_by(4 * smoothing.pixel_columns, x => coverage.band(5)[4 * x + 3])
    == row_of(bars(6, 6), "a", 2, four_pixels, smoothing)
}
