# Notes

## Rules that must always hold
Each holds for a plain line, and for a line of runs as a whole.

1. A letter is never more than half a stripe from where it belongs, however long the line is.
2. Text that's moved by three stripes is the same picture, one pixel over.
3. Nothing outside a line's column changes, not even by a fringe.
4. A transparent target, or a screen whose stripe order is unknown, gets gray smoothing and no colored fringes.
5. The filter shares every bit of ink evenly among red, green and blue, and adds or loses none, apart from rounding to a byte.
6. A line that's too long fades out before its column ends, and a line that fits doesn't fade. The spaces at its end don't count toward that, unless there are more than 4,096.
7. A whole screen of the list is repainted well within one frame, however many spaces, tabs or line breaks its lines end in. That's for an optimized native build whose glyphs are already added, up to 1920x1080 on any background and 3840x2160 on a plain one. It leaves out lines that have more than 20 runs, or more than 1,000 bytes of glyphs that don't move the pen. Nor does it cover padding that never reaches the cell's right edge.
8. A picture never depends on what its painter drew before, and what a painter keeps doesn't grow with the number of lines that it has drawn.
9. A new program can add the package at the first try, with no extra step and no word of anything unproved. It can then run the README's examples, prove itself and its dependencies, and be released.
10. A line looks and measures just as it would with a space in place of each tab or line break that its font wasn't given. Those are U+0009 to U+000D, U+0085, U+2028 and U+2029.
11. Cutting a run in two between any characters, or putting in an empty run that has the same units, changes neither the picture nor the width. A line of one run is the plain line.

## Other rules
- A mask may have any whole number of samples to a pixel, across and down.
- A line overflows by its advances. Ink that only overhangs, like the tail of a j, is cut off at the edge, and doesn't fade the line.
- The fade and the clipping belong to the column, so they move only when the column does.
- The three striped offsets may share one stored picture.
- A pen that's exactly halfway between two stripes goes to the right one.
- A line overflows on the right when its indent plus its width without the spaces at its end is more than its cell's. If there are more than 4,096 of those, its whole width counts instead. It overflows on the left when its indent is negative.
- The spaces at a line's end are those after its last other character, whichever runs they're in. They're counted as characters, so CR LF is two. A line of only spaces is 0 wide without them.
- U+0020 is a space whatever its glyph, even the missing one. Any ink that it has is still drawn, and is cut off at the edge. No other blank character is a space, apart from the tabs and line breaks of rule 10.
- The fade of a narrow cell is shortened to half of its width, so a cell that's one pixel wide has none. A `fade` of 0 cuts the line off sharply.
- Text that's cut by the top or bottom of its cell, or by the edge of the target, doesn't fade there.
- Gray smoothing is placed to the nearest stripe too, so a line is the same width either way.
- Where glyphs of a plain line or of one stretch overlap, their coverage adds up, as far as solid. It's then faded and blended once.
- A stretch is the runs next to each other that have the same color and curve, whatever their fonts, once the empty runs are left out. Stretches are blended in order, each over those before it, and nothing is cut where two runs meet.
- Each character comes from its own run's font, as do the missing glyph and the space that stands for a tab or a line break.
- Every run gets the column's fade wherever it lies under it, if the whole line overflows.
- A line whose fonts differ in their units to a pixel is refused by drawing and by measuring, even if the odd run is empty or out of sight. The error has the first run's units, and the first that differ from those.
- Too few pixels are refused before the units are looked at, and even for a line of no runs.
- Measuring gives a start for every run. An empty run starts where the next one does, or else at the line's end.
- An opaque target's fourth bytes are left alone. A transparent target's solid pixels get just what gray smoothing gives an opaque one.
- On a clear pixel, the coverage becomes the alpha, so an ink's curve makes no difference there.
- A premultiplied color that's over its alpha counts as full.
- Each tab or line break that stands for a space counts as one. Nothing is merged or trimmed. At the end of a line it's left out of overflow and counts toward the 4,096, as a space does, unless its run's font was given it.
- A tab or a line break that was added keeps its own glyph, whether that came before or after the space. Adding it changes none of the other seven.
- Adding or replacing the space changes those that stand for it, at once. That's the only way in which adding a character changes another.
- There's no limit on glyphs that don't move the pen: every one is drawn.
- A glyph that reaches thousands of pixels may slow its font, as README.md says.
- The demo's fonts have printable ASCII, U+00A0 to U+00FF, Greek from Α to ώ, U+0400 to U+045F, U+200B to U+2026 and the euro. Their soft hyphen is empty, with no advance.
- The demo's list cleans each sender, subject, preview and date by itself, as README.md advises, once, when it's given the mail. It then takes the spaces off both ends of the date. It searches the cleaned text.
