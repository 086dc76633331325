// What the tests here and the scripts in test/ share. Most of it is README.md's first example.
import sharptext { Advance, Cell, Color, Font, Ink, Mask, Painter, Run, Scale, Target }

const solid = List.filled(12 * 20, u8(255))
pub const block = Mask { coverage: solid[..12 * 8], width: 12, height: 8, left: 3, top: 8 }
pub const stem = Mask { coverage: solid[..3 * 8], width: 3, height: 8, left: 3, top: 8 }
pub const empty = Mask { coverage: [], width: 0, height: 0, left: 0, top: 0 }

pub const screen = Target {
  width: 80,
  height: 12,
  stride: 320,
  format: :rgba,
  stripes: :rgb,
  alpha: :opaque,
}

// The wide cell is the whole screen. In font A, twelve l's just fill the narrow one.
pub const wide = Cell { left: 0, top: 0, width: 80, height: 12, baseline: 10 }
pub const narrow = Cell { ..wide, width: 40 }
pub const twelve = "llllllllllll"

// This is the example's font, which has only an "l".
pub fn font_a(units: Int = 64) -> Font {
  var font = Font.new(Scale { across: 3, down: 1, units }, missing: block, advance: 384)
  font.add('l', stem, advance: 213)
  font
}

// It shares only its units with font A.
pub fn font_b() -> Font {
  var font = Font.new(Scale { across: 6, down: 2, units: 64 }, block, 256, :soft)
  font.add('l', Mask { coverage: solid, width: 12, height: 20, left: 6, top: 20 }, advance: 224)
  font.add(' ', empty, advance: 200)
  font
}

// This is font A with an empty space.
pub fn spaced_font(advance: Int = 192) -> Font {
  var font = font_a()
  font.add(' ', empty, advance)
  font
}

// Every glyph is a solid rectangle that hangs from the baseline, and advances by its width.
pub fn slabs(width: Int, height: Int, across: Int, down: Int) -> Font {
  coverage = List.filled(width * height, u8(255))
  Font.new(
    Scale { across, down, units: across },
    Mask { coverage, width, height, left: 0, top: 0 },
    width,
  )
}

pub fn dot(left: Int = 0) -> Mask { Mask { coverage: [255], width: 1, height: 1, left, top: 1 } }

// Every glyph is a dot. An advance is in thousandths of a pixel, and the missing glyph's is 5,000.
pub fn font_with(advances: [(Char, Advance)]) -> Font {
  var font = Font.new(Scale { across: 3, down: 1, units: 1000 }, dot(), 5000)
  for (char, advance) in advances { font.add(char, dot(), advance) }
  font
}

pub const black = Ink.new(Color { red: 0, green: 0, blue: 0 })
pub const red = Ink.new(Color { red: 255, green: 0, blue: 0 })

pub fn run(text: Str, font: Font, ink: Ink) -> Run { Run { text, font, ink } }

// An opaque target starts white, and any other clear.
pub fn fresh(target: Target = screen) -> List<u8> {
  List.filled(target.stride * target.height, if target.alpha is :opaque { u8(255) } else { u8(0) })
}

// Returns the picture of a plain black line, by a new painter on fresh pixels.
pub fn drawn(text: Str, font: Font, cell: Cell = wide, target: Target = screen) -> List<u8> {
  var pixels = fresh(target), painter = Painter.new()
  painter.draw(edit pixels, target, cell, text, font, black)
  pixels
}

// The same, for a line of runs.
pub fn drawn_runs(runs: [Run], cell: Cell = wide, target: Target = screen) -> List<u8> {
  var pixels = fresh(target), painter = Painter.new()
  painter.draw_runs(edit pixels, target, cell, runs)
  pixels
}

// Returns a pixel of the screen's row 5, which crosses every letter.
pub fn pixel(pixels: [u8], x: Int) -> [u8] {
  require pixels.size == screen.stride * screen.height

  pixels[5 * screen.stride + 4 * x..][..4]
}
