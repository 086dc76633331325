// A slow, simple model of the package. It calls none of its code, so no slip can change both.
import ../sharptext { Cell, Color, Curve, Filter, Scale, Target }

pub data Shape {
  char: Char,
  samples: List<u8>,
  width: Int,
  height: Int,
  left: Int,
  top: Int,
  advance: Int,
}

// Everything that one call is given. The first shape is the one for missing characters.
pub data Scene {
  scale: Scale,
  filter: Filter,
  shapes: List<Shape>,
  color: Color,
  curve: Curve,
  target: Target,
  pixels: List<u8>,
  cell: Cell,
  text: Text,
}

// A shape whose pen is on a stripe of the target.
data Letter { shape: read Shape, scale: Scale, filter: Filter, stripe: Int }

// Letters that are blended together.
data Stretch { color: Color, curve: Curve, letters: List<Letter> }

pub fn model_draw(scene: Scene) -> List<u8> { model_draw_runs([scene]) }

// Each scene is a run. The first also has the line's target, pixels and cell.
pub fn model_draw_runs(runs: [Scene]) -> List<u8> {
  (target, cell, units) = (runs[0].target, runs[0].cell, runs[0].scale.units)
  var stretches = List<Stretch>(), pen = 0, words_end = 0, spaces = 0
  for run in runs {
    if run.text.is_empty() { continue }
    if not (stretches.last() is some(last)
        and last.color == run.color
        and last.curve == run.curve) {
      stretches.push(Stretch { color: run.color, curve: run.curve, letters: [] })
    }

    for char in run.text.chars {
      shape = run.shapes[find_shape(run.shapes, char)]
      stripe = 3 * cell.left + cell.indent + rounded(3 * pen, units)
      stretches[stretches.size - 1].letters.push(Letter {
        shape,
        scale: run.scale,
        filter: run.filter,
        stripe,
      })

      pen += shape.advance
      if is_space(run.shapes, char) { spaces += 1 } else { (words_end, spaces) = (pen, 0) }
    }
  }

  end = cell.indent + rounded(3 * (if spaces > 4096 { pen } else { words_end }), units)
  var pixels = copy runs[0].pixels
  for y in 0..target.height {
    for x in 0..target.width {
      if not (cell.left <= x < cell.left + cell.width and cell.top <= y < cell.top + cell.height) {
        continue
      }

      at = y * target.stride + 4 * x
      for stretch in stretches {
        letters = stretch.letters.filter(letter => is_near(letter, x))
        draw_pixel(
          target,
          Stretch { color: stretch.color, curve: stretch.curve, letters },
          x,
          y - cell.top - cell.baseline,
          kept(cell, end, x),
          edit pixels[at..at + 4],
        )
      }
    }
  }

  pixels
}

// Returns the stripe where each run starts, and then the one where the line ends.
pub fn model_stops(runs: [Scene]) -> List<Int> {
  var stops: List<Int> = [0], pen = 0
  for run in runs {
    for char in run.text.chars { pen += run.shapes[find_shape(run.shapes, char)].advance }
    stops.push(rounded(3 * pen, run.scale.units))
  }

  stops
}

fn find_shape(shapes: [Shape], char: Char) -> Int {
  if shapes.find_last_where(known => known.char == char) is some(at) { return at }
  if is_tab_or_break(char) { find_shape(shapes, ' ') } else { 0 }
}

fn is_tab_or_break(char: Char) -> Bool { Int(char) is 0x09..=0x0d | 0x85 | 0x2028 | 0x2029 }

fn is_space(shapes: [Shape], char: Char) -> Bool {
  char == ' ' or (is_tab_or_break(char) and shapes.all(known => known.char != char))
}

// Leaving out the letters that are nowhere near a pixel keeps a long line quick enough to test.
fn is_near(letter: Letter, x: Int) -> Bool {
  (x - letter.stripe / 3).abs()
    <= (letter.shape.left.abs() + letter.shape.width) / letter.scale.across + 4
}

// Returns how many 256ths of the coverage are kept at x, if what counts of the line ends `end`
// stripes into the cell.
fn kept(cell: Cell, end: Int, x: Int) -> Int {
  length = min(cell.fade, cell.width / 2)
  from_left = x - cell.left
  from_right = cell.width - 1 - from_left
  if cell.indent < 0 and from_left < length { return 256 * from_left / length }
  if end > 3 * cell.width and from_right < length { return 256 * from_right / length }
  256
}

table taps_of(filter: Filter) -> [Int; 5] {
  :crisp    => [0, 1, 1, 1, 0]
  :balanced => [1, 9, 10, 9, 1]
  :soft     => [1, 2, 3, 2, 1]
}

fn draw_pixel(target: Target, stretch: Stretch, x: Int, row: Int, strength: Int, edit pixel: [u8]) {
  if stretch.letters.is_empty() { return }
  gray = covered(stretch.letters, 3 * x + 1, row, is_gray: true)
  if target.alpha is not :opaque {
    return draw_transparent(target, stretch, rounded(gray * strength, 256), edit pixel)
  }

  for channel, over in [stretch.color.red, stretch.color.green, stretch.color.blue] {
    edit level = pixel[if target.format is :rgba { channel } else { 2 - channel }]
    coverage = match target.stripes {
      :rgb => covered(stretch.letters, 3 * x + channel, row, is_gray: false)
      :bgr => covered(stretch.letters, 3 * x + 2 - channel, row, is_gray: false)
      :unknown => gray
    }

    level = u8(model_mix(stretch.curve, level, over, rounded(coverage * strength, 256)))
  }
}

// Porter and Duff's "over", with each step rounded to a byte.
fn draw_transparent(target: Target, stretch: Stretch, coverage: Int, edit pixel: [u8]) {
  if coverage == 0 { return }
  before = Int(pixel[3])
  after = rounded(255 * coverage + before * (255 - coverage), 255)
  is_premultiplied = target.alpha is :premultiplied
  for channel, over in [stretch.color.red, stretch.color.green, stretch.color.blue] {
    edit level = pixel[if target.format is :rgba { channel } else { 2 - channel }]
    under = if is_premultiplied and before > 0 {
      min(rounded(255 * Int(level), before), 255)
    } else {
      Int(level)
    }

    mixed = model_mix(stretch.curve, under, over, rounded(255 * coverage, after))
    level = u8(if is_premultiplied { rounded(mixed * after, 255) } else { mixed })
  }

  pixel[3] = u8(after)
}

// Returns a stripe's coverage, from a weighted mean of the five stripes around it.
fn covered(letters: [Letter], stripe: Int, row: Int, is_gray: Bool) -> Int {
  total = letters.sum(letter => {
    (scale, taps) = (letter.scale, if is_gray { [0, 1, 1, 1, 0] } else { taps_of(letter.filter) })
    var weighted = 0
    for k, tap in taps {
      weighted += tap * ink_on(scale, letter.shape, stripe + k - 2 - letter.stripe, row)
    }

    rounded(weighted, taps.sum() * scale.across * scale.down)
  })

  min(total, 255)
}

// Adds up each sample times the area that it shares with a stripe.
fn ink_on(scale: Scale, shape: Shape, stripe: Int, row: Int) -> Int {
  var total = 0
  for y in 0..shape.height {
    if not row * scale.down <= y - shape.top < (row + 1) * scale.down { continue }
    for x in 0..shape.width {
      start = max(3 * (shape.left + x), stripe * scale.across)
      end = min(3 * (shape.left + x + 1), (stripe + 1) * scale.across)
      total += shape.samples[y * shape.width + x] * max(end - start, 0)
    }
  }

  total
}

fn rounded(top: Int, bottom: Int) -> Int { top / bottom + Int(2 * (top % bottom) >= bottom) }

fn to_light(curve: Curve, level: Int) -> F64 {
  value = F64(level) / 255.0
  if curve is :gamma(gamma) { return value.pow(gamma) }
  if value <= 0.04045 { value / 12.92 } else { ((value + 0.055) / 1.055).pow(2.4) }
}

fn to_level(curve: Curve, light: F64) -> Int {
  value = match curve {
    :gamma(gamma) => light.pow(1.0 / gamma)
    :srgb => if light <= 0.0031308 { light * 12.92 } else { 1.055 * light.pow(1.0 / 2.4) - 0.055 }
  }

  (255.0 * value).round().to_int() else panic("a level is a number")
}

pub fn model_mix(curve: Curve, under: Int, over: Int, coverage: Int) -> Int {
  total = to_light(curve, under) * F64(255 - coverage) + to_light(curve, over) * F64(coverage)
  to_level(curve, total / 255.0)
}
