// Draws random scenes, and checks the package's rules on each.
import random { Rng }
import ../sharptext {
  Alpha, Cell, Color, Curve, Filter, Font, Format, Ink, Mask, Painter, Run, Scale, StripeOrder,
  Target, measure_runs,
}
import ./model { Scene, Shape, model_draw, model_draw_runs, model_stops }

fn between(edit rng: Rng, low: Int, high: Int) -> Int { low + rng.below(high - low + 1) }

fn pick<T: Copy>(edit rng: Rng, choices: [T]) -> T { choices[rng.below(choices.size)] }

// Blank and solid are much more common than they would be by chance.
fn any_byte(edit rng: Rng) -> u8 { u8(between(edit rng, -100, 355).clamp(0, 255)) }

fn any_bytes(edit rng: Rng, size: Int) -> List<u8> { List.filled_by(size, _ => any_byte(edit rng)) }

fn any_shape(edit rng: Rng, char: Char, scale: Scale) -> Shape {
  width = rng.below(pick(edit rng, [4, 4, 20]) * scale.across)
  height = rng.below(8 * scale.down)
  Shape {
    char,
    samples: any_bytes(edit rng, width * height),
    width,
    height,
    left: between(edit rng, -pick(edit rng, [1, 1, 12]) * scale.across, 2 * scale.across),
    top: between(edit rng, -1, 5 * scale.down),
    advance: rng.below(8 * scale.units),
  }
}

// Some rows are solid or clear nearly all the way across, since such runs are blended differently.
fn any_pixels(edit rng: Rng, target: Target) -> List<u8> {
  var pixels = any_bytes(edit rng, target.stride * target.height)
  for y in 0..target.height {
    alpha = any_byte(edit rng)
    for x in 0..target.width {
      if y % 3 > 0 and rng.below(20) > 0 { pixels[y * target.stride + 4 * x + 3] = alpha }
    }
  }

  pixels
}

// The cell often hangs off the target, and the text often hangs out of the cell.
fn any_scene(seed: u64) -> Scene {
  var rng = random.new(seed)
  scale = Scale {
    across: between(edit rng, 1, 8),
    down: between(edit rng, 1, 3),
    units: pick(edit rng, [1, 6, 7, 64, 2048]),
  }

  width = rng.below(44)
  target = Target {
    width,
    height: between(edit rng, 2, 7),
    stride: 4 * width + rng.below(6),
    format: pick(edit rng, Format.all),
    stripes: pick(edit rng, StripeOrder.all),
    alpha: pick(edit rng, [Alpha.opaque, Alpha.opaque, Alpha.premultiplied, Alpha.straight]),
  }

  cell = Cell {
    left: between(edit rng, -6, 8),
    top: between(edit rng, -2, 1),
    width: rng.below(44),
    height: between(edit rng, 2, 7),
    baseline: between(edit rng, 1, 4),
    indent: pick(edit rng, [0, rng.below(20), -rng.below(40)]),
    fade: rng.below(16),
  }

  var text = ""
  for _ in 0..rng.below(14) { text.push_char(pick(edit rng, ['a', 'é', 'Ж', 'z'])) }
  Scene {
    scale,
    filter: pick(edit rng, Filter.all),
    shapes: ['?', 'a', 'é', 'Ж'].map(char => any_shape(edit rng, char, scale)),
    color: Color { red: any_byte(edit rng), green: any_byte(edit rng), blue: any_byte(edit rng) },
    curve: pick(edit rng, [Curve.srgb, Curve.gamma(1.0), Curve.gamma(1.8)]),
    target,
    pixels: any_pixels(edit rng, target),
    cell,
    text,
  }
}

// Puts a scene on a target of another size, with a cell of about that size.
fn resized(edit rng: Rng, scene: Scene, width: Int, height: Int) -> Scene {
  target = Target { ..scene.target, width, height, stride: 4 * width + rng.below(6) }
  cell = Cell { ..scene.cell, width: width - rng.below(9), height: height + rng.below(3) }
  Scene { ..scene, target, cell, pixels: any_pixels(edit rng, target) }
}

// The line crosses several windows, and so may its fades. Some of its glyphs have been replaced.
fn any_long_scene(seed: u64) -> Scene {
  var rng = random.new(~seed)
  var scene = resized(edit rng, any_scene(seed), between(edit rng, 1530, 1600), 2)
  chars = ['a', 'é', 'Ж', '中', '😀']
  for _ in 0..rng.below(12) {
    char = pick(edit rng, chars)
    scene.shapes.push(any_shape(edit rng, char, scene.scale))
  }

  for _ in 0..rng.below(700) { scene.text.push_char(pick(edit rng, chars)) }
  scene.cell.fade = pick(edit rng, [24, 70, 600])
  scene
}

// The glyphs are tall, or far above or below the baseline.
fn any_tall_scene(seed: u64) -> Scene {
  var rng = random.new(~seed)
  var scene = resized(edit rng, any_scene(seed), 12, 80)
  scene.cell.baseline = between(edit rng, 20, 70)
  for edit shape in scene.shapes[2..] {
    shape.height = rng.below(40 * scene.scale.down)
    shape.top = between(edit rng, -12, 60) * scene.scale.down
    shape.samples = any_bytes(edit rng, shape.width * shape.height)
  }

  scene
}

// The line has tabs and line breaks. Its font may be given the space or any of them, in any order.
fn any_folded_scene(seed: u64) -> Scene {
  var rng = random.new(~seed), scene = any_scene(seed)
  chars = "    a\t\n\u{b}\u{c}\r\u{85}\u{2028}\u{2029}\u{e}\u{a0}".char_list()
  for _ in 0..rng.below(12) {
    char = pick(edit rng, chars)
    scene.shapes.push(any_shape(edit rng, char, scene.scale))
  }

  scene.text = ""
  for _ in 0..rng.below(14) { scene.text.push_char(pick(edit rng, chars)) }
  scene
}

// Ends a line in spaces, tabs and line breaks, with now and then another character among them. Its
// indent puts the end of one of its characters within a stripe of the cell's edge.
fn any_padded_scene(seed: u64) -> Scene {
  var rng = random.new(seed.rotate_left(4)), scene = any_folded_scene(seed)
  chars = "      \t\n\u{85}\u{2028}\u{a0}".char_list()
  for _ in 0..rng.below(8) { scene.text.push_char(pick(edit rng, chars)) }
  head = scene.text.first_bytes(rng.below(scene.text.size + 1))
  width = model_stops([Scene { ..scene, text: head }])[1]
  scene.cell.indent = 3 * scene.cell.width - width + between(edit rng, -1, 1)
  scene
}

// Adds so many spaces that, with any that the line ended in, there are about 4,096. Some lines then
// have a word and a space more.
fn any_heavily_padded_scene(seed: u64) -> Scene {
  var rng = random.new(seed.rotate_left(5)), scene = any_padded_scene(seed)
  space = pick(edit rng, [" ", " ", "\n", "\u{85}", "\u{2028}"])
  scene.text += space.repeat(between(edit rng, 4090, 4098))
  scene.text += pick(edit rng, ["", "", "", "a "])

  // Now and then, it's the whole line that ends within a stripe of the edge.
  if rng.below(4) == 0 {
    scene.cell.indent = 3 * scene.cell.width - model_stops([scene])[1] + between(edit rng, -1, 1)
  }

  scene
}

// Puts a scene on a few plain papers side by side, with a speck here and there.
fn on_any_papers(scene: Scene, seed: u64) -> Scene {
  var rng = random.new(seed.rotate_left(1)), pixels = copy scene.pixels
  papers = List.filled_by(3, _ => any_bytes(edit rng, 4))
  width = pick(edit rng, [21, 150, 2000])
  for y in 0..scene.target.height {
    for x in 0..scene.target.width {
      pixels[y * scene.target.stride + 4 * x..][..4].copy_from(papers[x / width % 3])
    }
  }

  for _ in 0..min(rng.below(4), pixels.size) { pixels[rng.below(pixels.size)] ^= 1 }
  Scene { ..scene, pixels }
}

// Cuts a scene's text into runs, some of them empty. They have any of three fonts, which share only
// their units, and any of three inks, two of which share a color.
fn in_any_runs(scene: Scene, seed: u64, count: Int) -> List<Scene> {
  var rng = random.new(seed.rotate_left(3))
  fonts = [scene, any_folded_scene(seed +% 1), any_tall_scene(seed +% 2)]
  inks = [
    (scene.color, scene.curve),
    (scene.color, Curve.gamma(1.6)),
    (fonts[1].color, scene.curve),
  ]
  chars = scene.text.char_list()
  cuts = List.filled_by(count - 1, _ => rng.below(chars.size + 1)).sorted() + [chars.size]
  List.filled_by(count, at => {
    (font, (color, curve)) = (pick(edit rng, fonts), inks[pick(edit rng, [0, 0, 0, 1, 2])])
    var shapes = copy font.shapes, text = ""
    for edit shape in shapes {
      shape.advance = shape.advance * scene.scale.units / font.scale.units
    }

    for char in chars[if at == 0 { 0 } else { cuts[at - 1] }..cuts[at]] { text.push_char(char) }
    scale = Scale { ..font.scale, units: scene.scale.units }
    Scene { ..scene, scale, filter: font.filter, shapes, color, curve, text }
  })
}

// Each of the things that a picture depends on.
type Input =
  | cell_left
  | cell_top
  | cell_width
  | cell_height
  | baseline
  | indent
  | fade
  | target_width
  | stripes
  | alpha
  | format
  | text
  | color
  | curve
  | filter
  | across
  | down
  | units
  | missing_samples
  | glyph_samples
  | glyph_char
  | glyph_advance
  | glyph_left
  | glyph_top
  | glyph_size

fn changed(take scene: Scene, input: Input) -> Scene {
  match input {
    :cell_left => scene.cell.left -= 1
    :cell_top => scene.cell.top += 1
    :cell_width => scene.cell.width += 3
    :cell_height => scene.cell.height -= 1
    :baseline => scene.cell.baseline += 1
    :indent => scene.cell.indent += 1
    :fade => scene.cell.fade /= 2
    :target_width => scene.target.width /= 2
    :stripes => scene.target.stripes = StripeOrder.all[(Int(scene.target.stripes) + 1) % 3]
    :alpha => scene.target.alpha = Alpha.all[(Int(scene.target.alpha) + 1) % 3]
    :format => scene.target.format = Format.all[1 - Int(scene.target.format)]
    :text => scene.text = scene.text.replace("a", "z")
    :color => scene.color.green ^= 128
    :curve => scene.curve = :gamma(3.0)
    :filter => scene.filter = Filter.all[(Int(scene.filter) + 1) % 3]
    :across => scene.scale.across += 1
    :down => scene.scale.down += 1
    :units => scene.scale.units *= 2
    :missing_samples => scene.shapes[0].samples.reverse()
    :glyph_samples => scene.shapes[1].samples.reverse()
    :glyph_char => scene.shapes[1].char = 'z'
    :glyph_advance => scene.shapes[1].advance += scene.scale.units
    :glyph_left => scene.shapes[1].left += 1
    :glyph_top => scene.shapes[1].top += 1
    :glyph_size => {
      edit shape = scene.shapes[1]
      (shape.width, shape.height) = (shape.height, shape.width)
    }
  }

  scene
}

fn mask_of(shape: Shape) -> Mask {
  Mask {
    coverage: shape.samples,
    width: shape.width,
    height: shape.height,
    left: shape.left,
    top: shape.top,
  }
}

fn font_of(scene: Scene) -> Font {
  missing = scene.shapes[0]
  var font = Font.new(scene.scale, mask_of(missing), missing.advance, scene.filter)
  for shape in scene.shapes[1..] { font.add(shape.char, mask_of(shape), shape.advance) }
  font
}

fn draw(scene: Scene, edit painter: Painter) -> List<u8> {
  font = font_of(scene)
  var pixels = copy scene.pixels
  painter.draw(
    edit pixels,
    scene.target,
    scene.cell,
    scene.text,
    font,
    Ink.new(scene.color, scene.curve),
  )
  pixels
}

fn drawn(scene: Scene) -> List<u8> {
  var painter = Painter.new()
  draw(scene, edit painter)
}

// Draws a line of runs, and returns its picture and its width.
fn draw_runs(scenes: [Scene], edit painter: Painter) -> (List<u8>, Int) {
  (fonts, inks) = (scenes.map(font_of), scenes.map(scene => Ink.new(scene.color, scene.curve)))
  runs =
    List.filled_by(scenes.size, at => Run { text: scenes[at].text, font: fonts[at], ink: inks[at] })
  var pixels = copy scenes[0].pixels
  painter.draw_runs(edit pixels, scenes[0].target, scenes[0].cell, runs)
  measures = measure_runs(runs)
  expect measures.starts + [measures.width] == model_stops(scenes)
  (pixels, measures.width)
}

fn pixel(pixels: [u8], target: Target, x: Int, y: Int) -> [u8] {
  pixels[y * target.stride + 4 * x..][..4]
}

// The same scene on paper of one shade.
fn on_paper(scene: Scene, level: u8) -> Scene {
  Scene { ..scene, pixels: List.filled(scene.pixels.size, level) }
}

test "one painter draws scene after scene as the model does" (seeds: [u64; 4]) {
  var painter = Painter.new()
  for seed in seeds {
    scene = any_scene(seed)
    expect draw(scene, edit painter) == model_draw(scene)
  }
}

test "very long and very tall lines are drawn as the model does" (seed: u64) {
  set_time_limit(120s)
  var painter = Painter.new()
  for scene in [any_long_scene(seed), any_tall_scene(seed), any_long_scene(seed +% 1)] {
    expect draw(scene, edit painter) == model_draw(scene)
  }
}

test "tabs and line breaks are drawn as the model does" (seeds: [u64; 4]) {
  var painter = Painter.new()
  for seed in seeds {
    scene = any_folded_scene(seed)
    expect draw(scene, edit painter) == model_draw(scene)
  }
}

test "lines that end in spaces near the edge are drawn as the model does" (
  seeds: [u64; 4],
  count: u8,
) {
  set_time_limit(120s)
  var painter = Painter.new()
  for seed in seeds {
    scene = any_padded_scene(seed)
    runs = in_any_runs(scene, seed, 1 + count % 6)
    expect draw(scene, edit painter) == model_draw(scene)
    expect draw_runs(runs, edit painter).0 == model_draw_runs(runs)
  }
}

test "lines that have about 4,096 spaces are drawn as the model does" (seed: u64, count: u8) {
  set_time_limit(120s)
  var painter = Painter.new()
  scene = any_heavily_padded_scene(seed)
  runs = in_any_runs(scene, seed, 1 + count % 6)
  expected = model_draw(scene)
  expect draw(scene, edit painter) == expected
  expect draw_runs(runs, edit painter).0 == model_draw_runs(runs)

  // Those cuts are seldom in sight.
  head = scene.text.first_bytes(count / 8)
  halves = [Scene { ..scene, text: head }, Scene { ..scene, text: scene.text[head.size..] }]
  expect draw_runs(halves, edit painter).0 == expected
}

test "spaces after a line that crosses several windows don't fade it" (seed: u64, over: Bool) {
  set_time_limit(120s)
  var painter = Painter.new(), scene = any_long_scene(seed)
  scene.cell.indent = 3 * scene.cell.width - model_stops([scene])[1] + Int(over)
  scene.text += " ".repeat(300)
  expected = model_draw(scene)
  expect draw(scene, edit painter) == expected and draw_runs([scene], edit painter).0 == expected
}

test "lines on plain paper are drawn as the model does" (seed: u64) {
  set_time_limit(120s)
  var painter = Painter.new()
  for scene in [any_scene(seed), any_long_scene(seed), any_tall_scene(seed), any_scene(~seed)] {
    papered = on_any_papers(scene, seed)
    expect draw(papered, edit painter) == model_draw(papered)
  }
}

test "a painter never shows an earlier line in place of one that's nearly the same" (seed: u64) {
  set_time_limit(120s)
  scene = on_any_papers(any_scene(seed), seed)
  var painter = Painter.new()
  var rng = random.new(seed.rotate_left(2))
  for input in List.filled_by(8, _ => pick(edit rng, Input.all)) {
    other = changed(scene, input)
    expect draw(other, edit painter) == drawn(other)
  }

  // The second of these finds the tiles that the first made.
  for _ in 0..2 { expect draw(scene, edit painter) == model_draw(scene) }
}

test "a line over a picture is the same after its ink has been given a table" {
  set_time_limit(120s)
  var scene = any_long_scene(3), painter = Painter.new()
  scene.target.alpha = each(Alpha.all)

  // These blots fill the line, so that it has enough tiles.
  (width, height) = (9 * scene.scale.across, 12 * scene.scale.down)
  samples = List.filled_by(width * height, at => u8.wrap(37 * at))
  scene.shapes = [
    Shape {
      char: '?',
      samples,
      width,
      height,
      left: 0,
      top: height / 2,
      advance: 9 * scene.scale.units,
    },
  ]
  scene.text = "a".repeat(200)
  (font, ink, expected) = (font_of(scene), Ink.new(scene.color, scene.curve), model_draw(scene))
  expect List.filled_by(expected.size, at => Int(expected[at] != scene.pixels[at])).sum() > 2000
  for _ in 0..70 {
    var pixels = copy scene.pixels
    painter.draw(edit pixels, scene.target, scene.cell, scene.text, font, ink)
    expect pixels == expected
  }
}

test "most scenes have something to see" {
  scenes = List.filled_by(40, seed => any_scene(u64(seed)))
  expect scenes.count(scene => drawn(scene) != scene.pixels) >= 20
}

test "nothing outside the cell changes, and nor does a row's padding" (seed: u64) {
  scene = any_scene(seed)
  cell = scene.cell
  for at, level in drawn(scene) {
    (x, y) = (at % scene.target.stride / 4, at / scene.target.stride)
    is_inside = cell.left <= x < min(cell.left + cell.width, scene.target.width)
      and cell.top <= y < cell.top + cell.height
    expect is_inside or level == scene.pixels[at]
  }
}

test "text that's moved by three stripes is the same picture, one pixel over" (seed: u64) {
  scene = on_paper(any_scene(seed), 128)

  // The cell's edges are far out of sight.
  cell = Cell { ..scene.cell, left: -100, width: 400, indent: 300 + scene.cell.indent }
  before = drawn(Scene { ..scene, cell })
  after = drawn(Scene { ..scene, cell: Cell { ..cell, indent: cell.indent + 3 } })
  expect_moved(before, after, scene.target)
}

test "a cell that's moved by a pixel takes its picture along" (seed: u64) {
  scene = on_paper(any_scene(seed), 128)
  after = drawn(Scene { ..scene, cell: Cell { ..scene.cell, left: scene.cell.left + 1 } })
  expect_moved(drawn(scene), after, scene.target)
}

fn expect_moved(before: [u8], after: [u8], target: Target) {
  for y in 0..target.height {
    for x in 1..target.width {
      expect pixel(after, target, x, y) == pixel(before, target, x - 1, y)
    }
  }
}

test "gray text on gray has no color, if the target is transparent or its stripes unknown" (
  seed: u64,
  paper: u8,
) {
  scene = on_paper(any_scene(seed), paper)
  target = if scene.target.alpha is :opaque {
    Target { ..scene.target, stripes: :unknown }
  } else {
    scene.target
  }

  pixels = drawn(Scene { ..scene, target, color: Color { red: 30, green: 30, blue: 30 } })
  for y in 0..target.height {
    for x in 0..target.width {
      levels = pixel(pixels, target, x, y)
      expect levels[0] == levels[1] and levels[1] == levels[2]
    }
  }
}

test "a transparent target's solid pixels get just what gray smoothing gives" (
  seed: u64,
  alpha: Alpha,
) {
  scene = on_paper(any_scene(seed), 255)
  gray = Target { ..scene.target, stripes: :unknown, alpha: :opaque }
  expect drawn(Scene { ..scene, target: Target { ..gray, alpha } })
    == drawn(Scene { ..scene, target: gray })
}

test "on a clear target, a premultiplied color is never over its alpha" (seed: u64) {
  scene = on_paper(any_scene(seed), 0)
  target = Target { ..scene.target, alpha: :premultiplied }

  // The second drawing lands on the first one's half-covered pixels.
  first = drawn(Scene { ..scene, target })
  second = drawn(Scene {
    ..scene,
    target,
    pixels: first,
    color: Color { red: 255, green: 255, blue: 255 },
  })

  for y in 0..target.height {
    for x in 0..target.width {
      levels = pixel(second, target, x, y)
      expect levels.all(level => level <= levels[3])
    }
  }
}

test "a line that fits doesn't fade, and one that doesn't is gone by its cell's last pixel" (
  seed: u64,
) {
  scene = any_scene(seed)
  cell = Cell { ..scene.cell, indent: scene.cell.indent.abs(), fade: scene.cell.fade + 1 }
  pixels = drawn(Scene { ..scene, cell })
  last = cell.left + cell.width - 1
  if cell.indent + font_of(scene).measure(scene.text) <= 3 * cell.width {
    expect pixels == drawn(Scene { ..scene, cell: Cell { ..cell, fade: 0 } })
  } else if cell.width >= 2 and 0 <= last < scene.target.width {
    for y in 0..scene.target.height {
      expect pixel(pixels, scene.target, last, y) == pixel(scene.pixels, scene.target, last, y)
    }
  }
}

test "lines of runs are drawn and measured as the model does" (seed: u64, count: u8) {
  set_time_limit(120s)
  var painter = Painter.new()
  for scene in [any_scene(seed), any_folded_scene(seed), any_tall_scene(seed)] {
    runs =
      in_any_runs(if count < 128 { scene } else { on_any_papers(scene, seed) }, seed, 1 + count % 6)
    expected = model_draw_runs(runs)

    // The second of these finds the tiles that the first made.
    for _ in 0..2 { expect draw_runs(runs, edit painter).0 == expected }
  }
}

test "runs that cross several windows are drawn as the model does" (seed: u64, count: u8) {
  set_time_limit(120s)
  var painter = Painter.new(), scene = on_any_papers(any_long_scene(seed), seed)
  if count >= 192 { scene.cell.indent = -900 }
  runs = in_any_runs(scene, seed, 2 + count % 12)
  expect draw_runs(runs, edit painter).0 == model_draw_runs(runs)
}

test "a line of one run is the plain line, however it's cut" (seed: u64, cut: u16) {
  set_time_limit(120s)
  var painter = Painter.new()
  for scene in [any_folded_scene(seed), any_long_scene(seed)] {
    expected = (drawn(scene), font_of(scene).measure(scene.text))
    head = scene.text.first_bytes(cut % (scene.text.size + 1))
    halves = [Scene { ..scene, text: head }, Scene { ..scene, text: scene.text[head.size..] }]
    expect draw_runs([scene], edit painter) == expected
    expect draw_runs(halves, edit painter) == expected
  }
}

test "cutting a run, with an empty one between its parts, changes nothing" (
  seed: u64,
  at: u8,
  cut: u8,
) {
  set_time_limit(120s)
  runs = in_any_runs(any_scene(seed), seed, 3)
  run = runs[at % 3]
  head = run.text.first_bytes(cut % (run.text.size + 1))
  parts = [
    Scene { ..run, text: head },
    Scene { ..runs[(at % 3 + 1) % 3], text: "", curve: :gamma(3.0) },
    Scene { ..run, text: run.text[head.size..] },
  ]

  var painter = Painter.new()
  expect draw_runs(runs[..at % 3] + parts + runs[at % 3 + 1..], edit painter)
    == draw_runs(runs, edit painter)
}

test "a painter never shows earlier runs in place of ones that are nearly the same" (seed: u64) {
  set_time_limit(120s)
  runs = in_any_runs(on_any_papers(any_scene(seed), seed), seed, 3)
  var painter = Painter.new(), rng = random.new(seed.rotate_left(2))
  _ = draw_runs(runs, edit painter)
  for _ in 0..4 {
    var other = copy runs, fresh = Painter.new()
    (at, input) = (rng.below(3), pick(edit rng, Input.all))
    if input is :units {
      // A line is refused unless all of its fonts have the same units.
      other = runs.map(run => changed(run, input))
    } else {
      other[at] = changed(runs[at], input)
    }

    expect draw_runs(other, edit painter) == draw_runs(other, edit fresh)
  }
}
