// A set of prepared glyphs, and where each goes along a line.
import sha256
import ./area { Area }
import ./filter { Filter }
import ./glyph { extent, gray_picture, striped_picture }
import ./mask { Mask, Oversize, Stripes, WrongMaskSize, to_stripes }
import ./pen { Advance, Pen, Ruler, UnitsPerPixel }
import ./sheet { Sheet }

// What one pixel is to a font: `across` by `down` of a mask's samples, and `units` of an advance.
// The units are separate so that advances can be given exactly, with no rounding to add up.
pub data Scale { across: Oversize, down: Oversize, units: UnitsPerPixel }

// The first glyph is for every character that has none of its own.
const missing_id = 0

// Characters are looked up by pages. The first page is ASCII, and the second stands for every page
// that has no glyphs.
const page_size = 128
const blank_page = 1

// One typeface at one size.
pub type Font {
  scale: Scale,
  filter: Filter,
  pages: List<u16>,
  ids: List<u32>,
  internal ruler: Ruler,
  internal striped: Sheet,
  internal gray: Sheet,
  internal reach: Area,  // No glyph goes outside these pixels, which are counted from its pen's.

  // A digest of all that the font was given. Fonts that have the same one draw alike.
  internal fingerprint: [u8; 32],
} where ids.size >= 2 * page_size

// Makes a font that draws `missing`, which is usually a box, for any character that wasn't added.
pub fn Font.new(scale: Scale, missing: Mask, advance: Advance, filter: Filter = :balanced) -> Font
    fails WrongMaskSize {
  var font = Font {
    scale,
    filter,
    pages: [0],
    ids: List<u32>.filled(2 * page_size, missing_id),
    ruler: Ruler.new(scale.units),
    striped: Sheet.new(:striped),
    gray: Sheet.new(:gray),
    reach: Area { left: 0, top: 0, right: 0, bottom: 0 },
    fingerprint: sha256.sha256("{scale} {filter}"),
  }

  font.prepare(missing_id, to_stripes(missing, scale.across, scale.down), advance)
  font.record('\0', missing, advance)
  font
}

// Prepares a character's glyph, in place of any that it had. A failure changes nothing.
pub fn Font.add(edit self, char: Char, mask: Mask, advance: Advance) fails WrongMaskSize {
  stripes = to_stripes(mask, @scale.across, @scale.down)
  if not @has(char) { @set_id(char, u32(@striped.glyphs.size)) }
  @prepare(@id_of(char), stripes, advance)
  @record(char, mask, advance)
}

// Whether the character has been added.
pub fn Font.has(self, char: Char) -> Bool { @id_of(char) != missing_id }

// Returns the text's width in stripes, which are thirds of a pixel.
pub fn Font.measure(self, text: Str) -> Int {
  var pen: Pen = 0
  for char in text.chars { pen += @striped.glyphs[@id_of(char)].advance }
  @ruler.nearest_stripe(pen)
}

fn Font.prepare(edit self, id: Size, stripes: Stripes, advance: Advance) {
  @striped.put(id, [striped_picture(stripes, @filter)], advance)
  @gray.put(id, List.filled_by(3, offset => gray_picture(stripes, offset)), advance)
  @reach = @reach.union(extent(stripes))
}

// Adds a glyph to the fingerprint. The first is always the one for missing characters.
fn Font.record(edit self, char: Char, mask: Mask, advance: Advance) {
  var hash = sha256.Sha256.new()
  hash.add(@fingerprint)
  for number in [Int(char), advance, mask.width, mask.height, mask.left, mask.top] {
    hash.add(u64.wrap(number).le_bytes())
  }

  @fingerprint = hash.digest_with(mask.coverage)
}

inline fn Font.id_of(self, char: Char) -> Size { @id_of_code(Int(char)) }

inline fn Font.id_of_code(self, code: Size) -> Size {
  page = @pages.get(code / page_size) else return missing_id
  @ids[Int(page) * page_size + code % page_size]
}

fn Font.set_id(edit self, char: Char, id: u32) {
  number = Int(char) / page_size
  @pages.grow_to(number + 1, blank_page)
  if @pages[number] == blank_page {
    @pages[number] = u16(@ids.size / page_size)
    @ids.grow_by(page_size, missing_id)
  }

  @ids[Int(@pages[number]) * page_size + Int(char) % page_size] = id
}

// Returns the glyph of the character that starts at byte `at`, and where the next one starts.
pub inline fn glyph_at(font: Font, text: Str, at: Size) -> (Size, Size) {
  lead = Int(text[at])
  if lead < 0x80 { return (font.ids[lead], at + 1) }
  if lead < 0xe0 {
    return (font.id_of_code((lead & 0x1f) * 64 + (text[at + 1] & 0x3f)), at + 2)
  }

  high = (lead & 0x0f) * 4096 + Int(text[at + 1] & 0x3f) * 64 + (text[at + 2] & 0x3f)
  if lead < 0xf0 { return (font.id_of_code(high), at + 3) }
  (font.id_of_code(high * 64 + (text[at + 3] & 0x3f)), at + 4)
}

// A place in a line: the byte where a character starts, and that character's pen.
pub data Cursor { at: Size, pen: Pen }

// Moves to the first character that's at least `limit` stripes along the line, or else to the end.
pub fn skip(font: Font, text: Str, from: Cursor, limit: Int) -> Cursor {
  require text.is_boundary(from.at)

  var at = from.at, pen = from.pen
  while at < text.size and font.ruler.nearest_stripe(pen) < limit {
    (id, next) = glyph_at(font, text, at)
    (at, pen) = (next, pen + font.striped.glyphs[id].advance)
  }

  Cursor { at, pen }
}

// Moves back over the characters that are at least `limit` stripes along the line.
pub fn rewind(font: Font, text: Str, from: Cursor, limit: Int) -> Cursor {
  require text.is_boundary(from.at)

  var cursor = copy from
  for at in reverse 0..from.at {
    if text[at] & 0xc0 == 0x80 { continue }  // This byte is inside a character.
    pen = cursor.pen - font.striped.glyphs[glyph_at(font, text, at).0].advance
    if font.ruler.nearest_stripe(pen) < limit { break }
    cursor = Cursor { at, pen }
  }

  cursor
}

// Whether the line is wider than `room` stripes. The rest of a long text isn't read.
pub fn ends_past(font: Font, text: Str, from: Cursor, room: Int) -> Bool {
  require text.is_boundary(from.at)

  font.ruler.nearest_stripe(skip(font, text, from, room + 1).pen) > room
}
