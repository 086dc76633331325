// A set of prepared glyphs, with their advances.
import sha256 { sha256 }
import ./area { Area }
import ./charmap { CharMap, missing_id }
import ./filter { Filter }
import ./glyph { Smoothing, extent, gray_picture, smoothed, striped_picture }
import ./mask { Mask, Oversize, Stripes, WrongMaskSize, to_stripes }
import ./pen { Advance, Ruler, UnitsPerPixel, rounded }
import ./sheet { Sheet, font_is_too_large }
import ./span { Span, line_is_too_long }

// What one pixel is to a font: `across` by `down` of a mask's samples, and `units` of an advance.
// The units are separate so that advances can be given exactly, with no rounding to add up.
pub data Scale { across: Oversize, down: Oversize, units: UnitsPerPixel }

// One typeface at one size.
pub type Font {
  scale: Scale,
  filter: Filter,
  internal readonly ids: CharMap,
  internal readonly ruler: Ruler,
  internal readonly striped: Sheet,
  internal readonly gray: Sheet,
  // No glyph goes outside these pixels, which are counted from its pen's.
  internal readonly reach: Area,

  // The SHA-256 of all that the font was given. Fonts that have the same one draw alike.
  internal readonly digest: [u8; 32],
}
  claim @striped.smoothing is :striped and @gray.smoothing is :gray
  claim @striped.glyphs.size == 1 + @ids.count() and @gray.glyphs.size == @striped.glyphs.size
  claim every code: Size { @ids.get(code) < @striped.glyphs.size }

  claim @striped.stays_in(@reach) and @gray.stays_in(@reach)
  claim max(max(@reach.left.abs(), @reach.right.abs()), max(@reach.top.abs(), @reach.bottom.abs()))
    < 1 << 20

  // Only the missing glyph is shared, and the space's with tabs and line breaks that weren't added.
  claim @ids.is_valid()

  // A line is the same width with either smoothing.
  claim every id in 0..min(@gray.glyphs.size, @striped.glyphs.size) {
    @gray.glyphs[id].advance == @striped.glyphs[id].advance
  }

pub spec fn Font.advance_of(self, code: Size) -> Advance { @striped.glyphs[@ids.get(code)].advance }

internal spec fn Font.sheet(self, smoothing: Smoothing) -> Sheet {
  if smoothing is :gray { @gray } else { @striped }
}

pub spec fn Font.collides_with(self, other: Font) -> Bool {
  @digest == other.digest and self != other
}

// Whether a character is drawn as these stripes, with either smoothing.
spec fn Font.shows(self, code: Size, stripes: Stripes) -> Bool {
  shows(@striped, @ids.get(code), stripes, @filter)
    and shows(@gray, @ids.get(code), stripes, @filter)
}

spec fn shows(sheet: Sheet, id: Int, stripes: Stripes, filter: Filter) -> Bool {
  every x: Int {
    every y: Int {
      sheet.covered(id, x, y) == smoothed(stripes, filter, sheet.smoothing, x, y)
    }
  }
}

spec fn are_alike(sheet: Sheet, other: Sheet, id: Int) -> Bool {
  every x: Int {
    every y: Int { sheet.covered(id, x, y) == other.covered(id, x, y) }
  }
}

// The exact sum of a text's advances.
pub spec fn Font.width_of(self, text: [u8]) -> Int { @advances(utf8_chars(text)) }

internal spec fn Font.advances(self, codes: [Int]) -> Int {
  codes.sum(code => if 0 <= code <= last_code { @advance_of(code) } else { 0 })
}

internal spec fn Font.glyph_of(self, code: Int) -> Int {
  if 0 <= code <= last_code { @ids.get(code) } else { missing_id }
}

const last_code = 0x10_ffff

// Makes a font that draws `missing`, which is usually a box, for any character that wasn't added.
// Once it has a space, it draws that for a tab or a line break instead.
pub fn Font.new(scale: Scale, missing: Mask, advance: Advance, filter: Filter = :balanced) -> Font
    fails WrongMaskSize {
  claim never panics except [font_is_too_large]
  claim terminates
  claim fails == (missing.coverage.size != missing.width * missing.height)
  claim if succeeds {
    every char: Char { not result.has(char) }
  }

  claim if succeeds {
    result.ruler.units == scale.units and every code: Size { result.advance_of(code) == advance }
  }

  claim if succeeds {
    result.scale == scale and result.filter == filter and every code: Size {
      result.shows(code, to_stripes(missing, scale.across, scale.down))
    }
  }

  // Its digest covers all that it was given.
  claim if succeeds {
    result.digest
      == sha256(glyph_bytes(sha256(settings_bytes(scale, filter)), '\0', missing, advance))
  }

  stripes = to_stripes(missing, scale.across, scale.down)
  var striped = Sheet.new(:striped), gray = Sheet.new(:gray)
  prepare(edit striped, missing_id, stripes, filter, advance)
  prepare(edit gray, missing_id, stripes, filter, advance)
  Font {
    scale,
    filter,
    ids: CharMap.new(),
    ruler: Ruler.new(scale.units),
    striped,
    gray,
    reach: Area { left: 0, top: 0, right: 0, bottom: 0 }.union(extent(stripes)),
    digest: sha256(glyph_bytes(sha256(settings_bytes(scale, filter)), '\0', missing, advance)),
  }
}

// Prepares a character's glyph, in place of any that it had. A failure changes nothing.
pub fn Font.add(edit self, char: Char, mask: Mask, advance: Advance) fails WrongMaskSize {
  claim never panics except [font_is_too_large]
  claim terminates
  claim fails == (mask.coverage.size != mask.width * mask.height)
  claim if fails { identical(self, old self) }
  claim @ruler.units == old @ruler.units and @scale == old @scale and @filter == old @filter
  claim if succeeds {
    every other: Char { @has(other) == (other == char or (old self).has(other)) }
  }

  // The character gets this picture and this advance, as do any that stand for it. The others keep
  // theirs.
  claim if succeeds {
    every code: Size {
      if (old @ids).follows(code, char) {
        @shows(code, to_stripes(mask, @scale.across, @scale.down))
      }
    }
  }

  claim every code: Size {
    id = (old @ids).get(code)
    (old @ids).follows(code, char)
      or (@ids.get(code) == id
        and are_alike(@striped, old @striped, id)
        and are_alike(@gray, old @gray, id))
  }

  claim if succeeds {
    every code: Size {
      @advance_of(code)
        == if (old @ids).follows(code, char) { advance } else { (old self).advance_of(code) }
    }
  }

  // Its digest covers the new glyph, so a painter doesn't take it for the font that it was.
  claim if succeeds {
    @digest == sha256(glyph_bytes(old @digest, char, mask, advance))
  }

  stripes = to_stripes(mask, @scale.across, @scale.down)
  id = if @has(char) { @id_of(char) } else { @striped.glyphs.size }
  prepare(edit @striped, id, stripes, @filter, advance)
  prepare(edit @gray, id, stripes, @filter, advance)
  @ids.set(char, u32(id))
  @reach = @reach.union(extent(stripes))
  @digest = sha256(glyph_bytes(@digest, char, mask, advance))
}

// Whether the character has been added. One that only stands for the space hasn't.
pub fn Font.has(self, char: Char) -> Bool {
  claim never panics
  claim terminates

  @ids.has(Int(char))
}

// Returns the text's width in stripes, which are thirds of a pixel.
pub fn Font.measure(self, text: Str) -> Int {
  claim never panics except [line_is_too_long]
  claim terminates
  claim result == rounded(@width_of(text), @ruler.units)

  @ruler.nearest_stripe(Span { font: self, text }.end())
}

fn prepare(edit sheet: Sheet, id: Size, stripes: Stripes, filter: Filter, advance: Advance) {
  proved require stripes.is_valid(), id <= sheet.glyphs.size

  claim never panics except [font_is_too_large]
  claim sheet.smoothing == old sheet.smoothing
    and sheet.glyphs.size == max(old sheet.glyphs.size, id + 1)
  claim shows(sheet, id, stripes, filter) and sheet.glyphs[id].advance == advance
  claim every other in 0..old sheet.glyphs.size {
    other == id
      or (are_alike(sheet, old sheet, other)
        and sheet.glyphs[other].advance == (old sheet).glyphs[other].advance)
  }

  match sheet.smoothing {
    :striped => sheet.put(id, [striped_picture(stripes, filter)], advance)
    :gray => {
      pictures = [gray_picture(stripes, 0), gray_picture(stripes, 1), gray_picture(stripes, 2)]
      sheet.put(id, pictures, advance)
    }
  }
}

// What's hashed to start a digest.
fn settings_bytes(scale: Scale, filter: Filter) -> List<u8> {
  var bytes = List<u8>()
  for number in [scale.across, scale.down, scale.units, Int(filter)] { bytes.put_le32(u32(number)) }
  bytes
}

// What's hashed to add a glyph to a digest. The first is always the missing glyph.
fn glyph_bytes(earlier: [u8; 32], char: Char, mask: Mask, advance: Advance) -> List<u8> {
  var bytes = copy earlier[..]
  for number in [Int(char), advance, mask.width, mask.height, mask.left, mask.top] {
    bytes.put_le32(u32.wrap(number))
  }

  bytes.extend(mask.coverage)
  bytes
}

// Neither leaves anything out, so fonts that were given different things hash different bytes.
pub proof fn every_setting_is_hashed(one: (Scale, Filter), other: (Scale, Filter)) {
  claim one == other or settings_bytes(one.0, one.1) != settings_bytes(other.0, other.1)
}

pub proof fn all_of_a_glyph_is_hashed(
  one: ([u8; 32], Char, Mask, Advance),
  other: ([u8; 32], Char, Mask, Advance),
) {
  claim one == other
    or glyph_bytes(one.0, one.1, one.2, one.3) != glyph_bytes(other.0, other.1, other.2, other.3)
}

internal inline fn Font.id_of(self, char: Char) -> Size { @ids.get(Int(char)) }
