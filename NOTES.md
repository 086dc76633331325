# Notes

## Rules that must always hold
Each holds for a plain line, and for a line of runs as a whole.

1. A letter is never more than half a stripe from where it belongs, however long the line is.
2. Text that's moved by three stripes is the same picture, one pixel over.
3. Nothing outside a line's column changes, not even by a fringe.
4. A transparent target, or a screen whose stripe order is unknown, gets gray smoothing and no colored fringes.
5. The filter shares every bit of ink evenly among red, green and blue, and adds or loses none, apart from rounding to a byte.
6. A line that's too long fades out before its column ends, and a line that fits doesn't fade. The spaces at its end don't count toward that, unless there are more than 4,096.
7. A whole screen of the list is repainted well within one frame, however many spaces, tabs or line breaks its lines end in. That's for an optimized native build whose glyphs are already added, up to 1920x1080 on any background and 3840x2160 on a plain one. It leaves out lines that have more than 20 runs, or more than 1,000 bytes of glyphs that don't move the pen. Nor does it cover padding that never reaches the cell's right edge.
8. A picture never depends on what its painter drew before, and what a painter keeps doesn't grow with the number of lines that it has drawn.
9. A new program can add the package at the first try, with no extra step and no word of anything unproved. It can then run the README's examples, prove itself and its dependencies, and be released.
10. A line looks and measures just as it would with a space in place of each tab or line break that its font wasn't given. Those are U+0009 to U+000D, U+0085, U+2028 and U+2029.
11. Cutting a run in two between any characters, or putting in an empty run that has the same units, changes neither the picture nor the width. A line of one run is the plain line.

## Other rules
SPEC.md and README.md give the rest.

- A mask may have any whole number of samples to a pixel, across and down.
- A pen that's exactly halfway between two stripes goes to the right one. Gray smoothing is placed by stripes too, so a line is the same width either way.
- A line overflows by its advances, and not by its ink. Ink that only overhangs, like the tail of a j or a space that has ink, is drawn as far as the edge and doesn't fade the line. A line of only spaces is 0 wide without them.
- The fade and the clipping belong to the column. Text that's cut by the top or bottom of its cell, or by the edge of the target, doesn't fade there.
- A `fade` of 0, or a cell that's one pixel wide, cuts the line off sharply.
- `MixedUnits` has the first run's units, and the first that differ from those. Too few pixels are refused before the units are looked at, and even for a line of no runs.
- Measuring gives a start for every run. An empty run starts where the next one does, or else at the line's end.
- An opaque target's fourth bytes are left alone. A transparent target's solid pixels get just what gray smoothing gives an opaque one.
- On a clear pixel, the coverage becomes the alpha, so an ink's curve makes no difference there.
- A premultiplied color that's over its alpha counts as full.
- Adding or replacing the space changes the tabs and line breaks that stand for it, at once. One that was added keeps its own glyph, whether that came before or after the space.
- The demo's fonts have printable ASCII, U+00A0 to U+00FF, Greek from Α to ώ, U+0400 to U+045F, U+200B to U+2026 and the euro. Their soft hyphen is empty, with no advance.
- The demo's list cleans each sender, subject, preview and date by itself, when it's given the mail. It then takes the spaces off both ends of the date. It searches the cleaned text.
