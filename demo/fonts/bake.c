// Writes the oversized masks of a font, as typeface.stet reads them. The two .masks files here are
// DejaVu Sans and DejaVu Sans Bold at 11 pixels.
//
//     cc bake.c $(pkg-config --cflags --libs freetype2) -o bake
//     ./bake DejaVuSans.ttf 11 > regular.masks
#include <stdio.h>
#include <stdlib.h>
#include <ft2build.h>
#include FT_FREETYPE_H

// The glyphs are hinted to the pixel rows, which keeps baselines crisp, so they're only oversized
// across.
enum { ACROSS = 6, DOWN = 1 };

enum { SOFT_HYPHEN = 0xad };

static void put(long number, int bytes) {
  for (int i = 0; i < bytes; i++) putchar((unsigned long)number >> (8 * i) & 0xff);
}

static void need(int is_ok, const char *problem) {
  if (is_ok) return;
  fprintf(stderr, "%s\n", problem);
  exit(1);
}

static void put_glyph(FT_Face face, int size, unsigned long code) {
  put(code, 4);

  // A soft hyphen should only show where a line is broken, and these lines never are.
  if (code == SOFT_HYPHEN) {
    put(0, 4);                              // It has no advance,
    for (int i = 0; i < 4; i++) put(0, 2);  // and an empty mask.
    return;
  }

  FT_GlyphSlot glyph = face->glyph;
  FT_UInt index = code == 0 ? 0 : FT_Get_Char_Index(face, code);

  // With units_per_EM units to a pixel, this advance is exact.
  need(!FT_Load_Glyph(face, index, FT_LOAD_NO_SCALE | FT_LOAD_IGNORE_TRANSFORM), "bad glyph");
  put(glyph->metrics.horiAdvance * size, 4);

  need(!FT_Load_Glyph(face, index, FT_LOAD_RENDER | FT_LOAD_TARGET_LIGHT | FT_LOAD_NO_BITMAP),
       "bad glyph");
  put(glyph->bitmap.width, 2);
  put(glyph->bitmap.rows, 2);
  put(glyph->bitmap_left, 2);
  put(glyph->bitmap_top, 2);
  for (unsigned y = 0; y < glyph->bitmap.rows; y++)
    fwrite(glyph->bitmap.buffer + y * glyph->bitmap.pitch, 1, glyph->bitmap.width, stdout);
}

int main(int count, char **args) {
  FT_Library library;
  FT_Face face;
  need(count == 3, "usage: bake FONT PIXELS");
  int size = atoi(args[2]);
  need(!FT_Init_FreeType(&library) && !FT_New_Face(library, args[1], 0, &face), "bad font");
  need(size > 0 && !FT_Set_Pixel_Sizes(face, 0, size), "bad size");
  FT_Set_Transform(face, &(FT_Matrix){ACROSS << 16, 0, 0, DOWN << 16}, NULL);

  put(ACROSS, 2);
  put(DOWN, 2);
  put(face->units_per_EM, 2);
  put_glyph(face, size, 0);  // This is the glyph for missing characters.

  // Each pair is the first and last of a range: ASCII, Latin-1, Greek, Cyrillic, punctuation and
  // the euro.
  for (const wchar_t *range = L" ~\u00a0ÿΑΡΣώЀџ\u200b…€€"; *range; range += 2)
    for (wchar_t code = range[0]; code <= range[1]; code++) put_glyph(face, size, code);
  need(fflush(stdout) == 0 && !ferror(stdout), "couldn't write the masks");
}
