// The demo's two fonts, from masks that fonts/bake.c drew ahead of time.
import cursor { Cursor }
import sharptext { Font, Mask, Scale }

const regular_masks: [u8] = embed "fonts/regular.masks"
const bold_masks: [u8] = embed "fonts/bold.masks"

pub fn regular() -> Font { load(regular_masks) }

pub fn bold() -> Font { load(bold_masks) }

// The file has a scale, the glyph for missing characters, and then the other glyphs.
fn load(bytes: [u8]) -> Font {
  var file = cursor.new(bytes)
  scale = read_scale(edit file)
  missing = read_glyph(edit file)
  var font = Font.new(scale, missing.mask, missing.advance)
  while not file.is_at_end() {
    glyph = read_glyph(edit file)
    font.add(glyph.char, glyph.mask, glyph.advance)
  }

  font
}

pub type DamagedFont = zero_scale | not_a_character

fn read_scale(edit file: Cursor) -> Scale {
  (across, down, units) = (file.le16(), file.le16(), file.le16())
  if across == 0 or down == 0 or units == 0 { fail DamagedFont.zero_scale }
  Scale { across, down, units }
}

data Baked { char: Char, advance: u32, mask: Mask }

fn read_glyph(edit file: Cursor) -> Baked {
  char = Char.of(file.le32()) else fail DamagedFont.not_a_character
  advance = file.le32()
  (width, height) = (file.le16(), file.le16())
  (left, top) = (i16.wrap(file.le16()), i16.wrap(file.le16()))
  Baked {
    char,
    advance,
    mask: Mask { coverage: file.bytes(Int(width) * height), width, height, left, top },
  }
}
