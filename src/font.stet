// A set of prepared glyphs, and where each goes along a line.
import ./area { Area }
import ./filter { Filter }
import ./glyph { extent, gray_picture, striped_picture }
import ./mask { Mask, Oversize, Stripes, WrongMaskSize, to_stripes }
import ./pen { Advance, Pen, Step, UnitsPerPixel }
import ./sheet { Image, Sheet }

// What one pixel is to a font: `across` by `down` of a mask's samples, and `units` of an advance.
// The units are separate so that advances can be given exactly, with no rounding to add up.
pub data Scale { across: Oversize, down: Oversize, units: UnitsPerPixel }

// The first glyph is for every character that has none of its own.
const missing_id = 0

// Characters are looked up by pages. The first page is ASCII, and the second stands for every page
// that has no glyphs.
const page_size = 128
const blank_page = 1

// One typeface at one size.
pub type Font {
  internal scale: Scale,
  filter: Filter,
  pages: List<u16>,
  ids: List<u32>,
  internal steps: List<Step>,
  internal striped: Sheet,
  internal gray: Sheet,
  internal reach: Area,  // No glyph goes outside these pixels, which are counted from its pen's.
} where ids.size >= 2 * page_size

// Makes a font that draws `missing`, which is usually a box, for any character that wasn't added.
pub fn Font.new(scale: Scale, missing: Mask, advance: Advance, filter: Filter = :balanced) -> Font
    fails WrongMaskSize {
  var font = Font {
    scale,
    filter,
    pages: [0],
    ids: List<u32>.filled(2 * page_size, missing_id),
    steps: [Step.new(advance, scale.units)],
    striped: Sheet.new(:striped),
    gray: Sheet.new(:gray),
    reach: Area { left: 0, top: 0, right: 0, bottom: 0 },
  }

  font.prepare(missing_id, to_stripes(missing, scale.across, scale.down))
  font
}

// Prepares a character's glyph, in place of any that it had. A failure changes nothing.
pub fn Font.add(edit self, char: Char, mask: Mask, advance: Advance) fails WrongMaskSize {
  stripes = to_stripes(mask, @scale.across, @scale.down)
  step = Step.new(advance, @scale.units)
  if @has(char) {
    @steps[@id_of(char)] = step
  } else {
    @set_id(char, u32(@steps.size))
    @steps.push(step)
  }

  @prepare(@id_of(char), stripes)
}

// Whether the character has been added.
pub fn Font.has(self, char: Char) -> Bool { @id_of(char) != missing_id }

// Returns the text's width in stripes, which are thirds of a pixel.
pub fn Font.measure(self, text: Str) -> Int {
  var pen = Pen.new(0, @scale.units)
  for char in text.chars { pen = pen.after(@steps[@id_of(char)], @scale.units) }
  pen.stripe
}

// Prepares a glyph at the three offsets. Its striped images share their pieces.
fn Font.prepare(edit self, id: Size, stripes: Stripes) {
  picture = striped_picture(stripes, @filter)
  first = @striped.cut(picture)
  @striped.put(id, at_each_offset(offset => @striped.image(picture, first, offset)))

  grays = [0, 1, 2].map(offset => gray_picture(stripes, offset))
  firsts = [@gray.cut(grays[0]), @gray.cut(grays[1]), @gray.cut(grays[2])]
  @gray.put(id, at_each_offset(offset => @gray.image(grays[offset], firsts[offset])))
  @reach = @reach.union(extent(stripes))
}

fn at_each_offset(image_at: fn(Int) -> Image) -> [Image; 3] {
  [image_at(0), image_at(1), image_at(2)]
}

inline fn Font.id_of(self, char: Char) -> Size { @id_of_code(Int(char)) }

inline fn Font.id_of_code(self, code: Size) -> Size {
  page = @pages.get(code / page_size) else return missing_id
  @ids[Int(page) * page_size + code % page_size]
}

fn Font.set_id(edit self, char: Char, id: u32) {
  number = Int(char) / page_size
  @pages.grow_to(number + 1, blank_page)
  if @pages[number] == blank_page {
    @pages[number] = u16(@ids.size / page_size)
    @ids.grow_by(page_size, missing_id)
  }

  @ids[Int(@pages[number]) * page_size + Int(char) % page_size] = id
}

// Returns the glyph of the character that starts at byte `at`, and where the next one starts.
pub inline fn glyph_at(font: Font, text: Str, at: Size) -> (Size, Size) {
  lead = Int(text[at])
  if lead < 0x80 { return (font.ids[lead], at + 1) }
  if lead < 0xe0 {
    return (font.id_of_code((lead & 0x1f) * 64 + (text[at + 1] & 0x3f)), at + 2)
  }

  high = (lead & 0x0f) * 4096 + Int(text[at + 1] & 0x3f) * 64 + (text[at + 2] & 0x3f)
  if lead < 0xf0 { return (font.id_of_code(high), at + 3) }
  (font.id_of_code(high * 64 + (text[at + 3] & 0x3f)), at + 4)
}

// A place in a line: the byte where a character starts, and that character's pen.
pub data Cursor { at: Size, pen: Pen }

// Moves to the first character whose pen is on stripe `limit` or past it, or else to the end.
pub fn skip(font: Font, text: Str, from: Cursor, limit: Int) -> Cursor {
  var at = from.at, pen = copy from.pen
  while at < text.size and pen.stripe < limit {
    (id, next) = glyph_at(font, text, at)
    (at, pen) = (next, pen.after(font.steps[id], font.scale.units))
  }

  Cursor { at, pen }
}

// Whether the text ends past stripe `edge`. The rest of a long text isn't read.
pub fn ends_past(font: Font, text: Str, from: Cursor, edge: Int) -> Bool {
  skip(font, text, from, edge + 1).pen.stripe > edge
}
