# Notes

## Open questions about the spec
- **Should there be a limit on glyphs that don't move the pen?** Today every one is drawn. If a font has such accents, a subject with a million of them takes about 20 ms in each frame, which breaks rule 7. A limit would keep the list fast, but drop ink. Until then, a caller should shorten text from strangers.
- **Should a tab or a line break be drawn as a space?** Mail subjects can have them. Today they get the missing glyph, unless the caller adds one.

## Rules that must always hold
1. A letter is never more than half a stripe from where it belongs, however long the line is.
2. Text that's moved by three stripes is the same picture, one pixel over.
3. Nothing outside a line's column changes, not even by a fringe.
4. A transparent target, or a screen whose stripe order is unknown, gets gray smoothing and no colored fringes.
5. The filter shares every bit of ink evenly among red, green and blue, and adds or loses none, apart from rounding to a byte.
6. A line that's too long fades out before its column ends, and a line that fits doesn't fade.
7. A whole screen of the list is repainted well within one frame.
8. A picture never depends on what its painter drew before, and what a painter keeps doesn't grow with the number of lines that it has drawn.
9. A new program can add the package at the first try, with no extra step and no word of anything unproved. It can then run the README's example, prove itself and its dependencies, and be released.

## Other rules
- A mask may have any whole number of samples to a pixel, across and down.
- A line overflows by its advances. Ink that only overhangs, like the tail of a j, is cut off at the edge, and doesn't fade the line.
- The fade and the clipping belong to the column, so they move only when the column does.
- The three striped offsets may share one stored picture.
- A pen that's exactly halfway between two stripes goes to the right one.
- A line overflows on the right when its indent plus its measured width is more than its cell's, and trailing spaces count. It overflows on the left when its indent is negative.
- The fade of a narrow cell is shortened to half of its width, so a cell that's one pixel wide has none. A `fade` of 0 cuts the line off sharply.
- Text that's cut by the top or bottom of its cell, or by the edge of the target, doesn't fade there.
- Gray smoothing is placed to the nearest stripe too, so a line is the same width either way.
- Where glyphs overlap, their coverage adds up, as far as solid.
- An opaque target's fourth bytes are left alone. A transparent target's solid pixels get just what gray smoothing gives an opaque one.
- On a clear pixel, the coverage becomes the alpha, so an ink's curve makes no difference there.
- A premultiplied color that's over its alpha counts as full.
- A tab or a line break is a character like any other, and draws the missing glyph unless it was added.
