// A set of prepared glyphs, and where each goes along a line.
import ./filter { Filter }
import ./glyph { Glyph, prepare }
import ./mask { Mask, Oversize, WrongMaskSize, to_stripes }

// How far a glyph moves the pen, in its font's own units.
pub type Advance = Int where 0 <= it < 1 << 32
pub type UnitsPerPixel = Int where 1 <= it < 1 << 32

// What one pixel is to a font: `across` by `down` of a mask's samples, and `units` of an advance.
// The units are separate so that advances can be given exactly, with no rounding to add up.
pub data Scale { across: Oversize, down: Oversize, units: UnitsPerPixel }

type Entry { glyph: Glyph, advance: Advance }

// The first entry is for every character that has none of its own.
const missing_id = 0

// One typeface at one size.
pub type Font {
  scale: Scale,
  filter: Filter,
  entries: List<Entry>,
  latin_ids: List<Size>,  // The first 256 characters are found without hashing.
  other_ids: Map<Char, Size>,
  overhang: Int,  // No glyph's image starts more than this many pixels left of its pen's pixel.
}

// Makes a font that draws `missing`, which is usually a box, for any character that wasn't added.
pub fn Font.new(scale: Scale, missing: Mask, advance: Advance, filter: Filter = :balanced) -> Font
    fails WrongMaskSize {
  latin_ids = List<Size>.filled(256, missing_id)
  var font = Font { scale, filter, entries: [], latin_ids, other_ids: Map(), overhang: 0 }
  entry = font.make_entry(missing, advance)
  font.entries.push(entry)
  font
}

// Prepares a character's glyph, in place of any that it had. A failure changes nothing.
pub fn Font.add(edit self, char: Char, mask: Mask, advance: Advance) fails WrongMaskSize {
  entry = @make_entry(mask, advance)
  if @has(char) {
    @entries[@id_of(char)] = entry
    return
  }

  id = @entries.size
  @entries.push(entry)
  if Int(char) < 256 { @latin_ids[Int(char)] = id } else { @other_ids[char] = id }
}

// Whether the character has been added.
pub fn Font.has(self, char: Char) -> Bool { @id_of(char) != missing_id }

// Returns the text's width in stripes, which are thirds of a pixel.
pub fn Font.measure(self, text: Str) -> Int {
  var pen = 0
  for char in text.chars { pen += @entries[@id_of(char)].advance }
  nearest_stripe(pen, @scale.units)
}

fn Font.make_entry(edit self, mask: Mask, advance: Advance) -> Entry fails WrongMaskSize {
  glyph = prepare(to_stripes(mask, @scale.across, @scale.down), @filter)
  for image in glyph.images { @overhang = max(@overhang, -image.left) }
  Entry { glyph, advance }
}

fn Font.id_of(self, char: Char) -> Size {
  if Int(char) < 256 { @latin_ids[Int(char)] } else { @other_ids.get(char) else missing_id }
}

// A glyph whose pen is `stripe` stripes from the start of its line.
pub data Placed { id: Size, stripe: Int }

pub fn glyph_of(font: Font, placed: Placed) -> read Glyph { font.entries[placed.id].glyph }

// Replaces `line` with the text's glyphs, and returns whether the text is wider than `room`
// stripes. It stops once no more ink can land in that room, so the rest of a long text is free.
pub fn lay_out(font: Font, text: Str, room: Int, edit line: List<Placed>) -> Bool {
  // Each glyph is on the stripe that's nearest to the exact sum of the advances before it.
  claim every i, placed in line {
    is_nearest(placed.stripe, total_advance(font, line[..i]), font.scale.units)
  }

  line.clear()
  last_stripe = room + 3 * font.overhang
  var pen = 0, stripe = 0
  for char in text.chars {
    invariant pen == total_advance(font, line) and is_nearest(stripe, pen, font.scale.units)

    if stripe > last_stripe { break }
    id = font.id_of(char)
    line.push(Placed { id, stripe })
    pen += font.entries[id].advance
    stripe = nearest_stripe(pen, font.scale.units)
  }

  stripe > room
}

fn nearest_stripe(pen: Int, units: UnitsPerPixel) -> Int {
  require pen >= 0

  claim is_nearest(result, pen, units)

  (6 * pen + units) / (2 * units)
}

// Whether a stripe is within half a stripe of a pen that has moved by `pen` units.
spec fn is_nearest(stripe: Int, pen: Int, units: Int) -> Bool {
  2 * (stripe * units - 3 * pen).abs() <= units
}

spec fn total_advance(font: Font, line: [Placed]) -> Int {
  line.sum(placed => if placed.id < font.entries.size {
    font.entries[placed.id].advance
  } else {
    0
  })
}
