import ./font { Scale, lay_out }
import ./mask { Mask }

// Every glyph is a solid bar, two pixels tall, whose width and advance are in stripes.
fn bars(width: Int, advance: Int, text: Str, stripe: Int, visible: Area) -> Coverage {
  bar = Mask { coverage: List.filled(2 * width, u8(255)), width, height: 2, left: 0, top: 2 }
  font = Font.new(Scale { across: 3, down: 1, units: 3 }, bar, advance, :crisp)
  var line = List<Placed>(), coverage = Coverage.new()
  _ = lay_out(font, text, 1000, edit line)
  coverage.gather(font, line, Origin { stripe, baseline: 2 }, visible)
  coverage
}

const four_pixels = Area { left: 0, top: 0, right: 4, bottom: 9 }

test "glyphs that touch leave no seam" {
  joined = bars(2, 2, "abcd", 2, four_pixels)
  expect joined.area == Area { left: 0, top: 0, right: 4, bottom: 2 }
  expect joined.row(1) == bars(8, 8, "a", 2, four_pixels).row(1)
  expect joined.row(1)[4..12].all(coverage => coverage == 255)
}

test "glyphs that overlap are no more than solid" {
  expect bars(3, 0, "ab", 3, four_pixels).row(0)[..12]
    == [0, 0, 170, 0, 255, 255, 255, 255, 170, 0, 0, 0]
}

test "a glyph that's larger than the visible area is cut on every side" {
  visible = Area { left: 20, top: 1, right: 23, bottom: 2 }
  coverage = bars(200, 200, "a", -7, visible)
  expect coverage.area == visible and coverage.row(1) == List.filled(12, u8(255))
}

test "a line that's out of sight covers nothing" {
  expect bars(3, 3, "ab", each(-100, 100), four_pixels).area.is_empty()
  expect bars(3, 3, "", 0, four_pixels).area.is_empty()
}
