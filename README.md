# sharptext
A Stet package that draws small text with a screen's separate red, green and blue stripes, for three times the horizontal detail. You give it oversized glyph masks from any rasterizer. It filters them against colored fringes, prepares each at three offsets, and blends lines of text into your pixels through brightness tables. A line may mix fonts and inks, and one that's too long for its column fades out.

Add it with `stet add DIR local/sharptext`, where DIR is this folder. The first time, that takes a minute or so on four cores, since it proves the package's guards.

```stet
import local/sharptext { Cell, Color, Font, Ink, Mask, Painter, Scale, Target }

fn main() {
  // These masks have 3 samples across each pixel, and advances are in 64ths of a pixel.
  scale = Scale { across: 3, down: 1, units: 64 }
  block = Mask { coverage: List.filled(12 * 8, u8(255)), width: 12, height: 8, left: 3, top: 8 }
  stem = Mask { coverage: List.filled(3 * 8, u8(255)), width: 3, height: 8, left: 3, top: 8 }

  // Make these once, and keep them.
  var font = Font.new(scale, missing: block, advance: 384)
  font.add('l', stem, advance: 213)
  ink = Ink.new(Color { red: 0, green: 0, blue: 0 })
  var painter = Painter.new()

  target = Target { width: 80, height: 12, stride: 320, format: :rgba, stripes: :rgb, alpha: :opaque }
  var pixels = List.filled(target.stride * target.height, u8(255))
  cell = Cell { left: 0, top: 0, width: 80, height: 12, baseline: 10 }
  painter.draw(edit pixels, target, cell, "lll", font, ink)

  Console.print("{font.measure("lll")} stripes wide")  // 30 stripes wide
  at = 5 * target.stride + 4  // This pixel is on the first stem.
  Console.print("{pixels[at]} {pixels[at + 1]} {pixels[at + 2]}")  // 156 73 156
}
```

`stet build demo/main.stet -o tmp/demo && tmp/demo` draws an inbox in a real typeface, with previews and a search match, and saves it as inbox.bmp. demo/inbox.stet is a scrolling list to start from, and demo/fonts/bake.c shows how to get masks from FreeType.

## The calls
| Call | What it does |
|-|-|
| `Font.new(scale, missing, advance, filter)` | Makes a font that draws the mask `missing` for any character that wasn't added, apart from tabs and line breaks (below). The filter is `:crisp`, `:balanced` (the default) or `:soft`. |
| `font.add(char, mask, advance)` | Prepares a glyph, in place of any that the character had. With `font.has(char)`, you can add glyphs as they're first needed. But one the size of a Chinese character takes about 12 microseconds, besides your rasterizer's time, so 1,500 new ones take 18 ms and miss a frame. |
| `font.measure(text)` | Returns the text's width in stripes. |
| `Ink.new(color, curve)` | Builds a color's brightness tables, which take about 20 KB and 20 microseconds. The curve is `:srgb` (the default) or `:gamma(g)`. The screen's true curve shows the least color, and a gamma near 1.6 makes thin, dark text stronger. |
| `Painter.new()` | Makes a painter. It remembers the lines that it drew lately, so keep one from frame to frame. |
| `painter.draw(edit pixels, target, cell, text, font, ink)` | Draws one line over whatever is in the cell. |
| `painter.draw_runs(edit pixels, target, cell, runs)` | Draws a list of runs as one line. Each is a `Run { text, font, ink }`. |
| `measure_runs(runs)` | Returns that line's `width`, and the `starts` of its runs, in stripes from the line's start. |

- **A Mask** has a byte of coverage for each sample. Its top left corner is `left` samples right of the pen and `top` above the baseline.
- **A Scale** says how many samples span a pixel, `across` and `down`, and how many `units` of an advance do. For exact advances, pass the typeface's units per em, and multiply each advance by the size in pixels.
- **A Target** describes your pixels, which are `:rgba` or `:bgra` bytes, with `stride` bytes from row to row. Its `stripes` are `:rgb`, `:bgr` or `:unknown`, and its `alpha` is `:opaque`, `:premultiplied` or `:straight`. It gets gray smoothing unless it's opaque and its stripe order is known.
- **A Cell** is one line's part of a column, in pixels, and may hang off the target. Its `baseline` is counted from its top. The line starts `indent` stripes from its left, so `3 * width - font.measure(text)` aligns it on the right. **Trim text before you align it so,** since measuring counts its spaces, and those at its end would push it into the left fade or out of sight. A fringe reaches two stripes past the ink and is cut at the cell's edge, so leave a pixel to spare. A line fades over the last `fade` pixels (24 by default) of an edge that it overflows.

Each character is one glyph, from left to right. There's no kerning, shaping, right-to-left text or line breaking, so Arabic and Hebrew come out wrong.

**Up to 4,096 spaces at a line's end don't fade it.** A line overflows on the right when its indent, plus its width without those spaces, is more than its cell's width. That width is the exact sum of the advances, rounded once, and a line that ends exactly at the edge fits. It overflows on the left when its indent is negative. There's no option for this.
- It's for the ordinary space, U+0020, whatever its glyph, and for a tab or a line break that stands for it (below). A no-break space counts, even if its glyph is blank. So do the spaces at a line's start, and those between its words.
- **If a line ends in more than 4,096, none is left out,** and its whole width decides whether it overflows. They're counted as characters, whichever runs they're in, with the tabs and line breaks that stand for spaces.
- Measuring counts every space, in a line's width and in the starts of its runs, so that you can place carets and highlights by those. So a line may measure more than its cell, and still not fade.

**A tab or a line break is drawn and measured as one space,** unless it was added itself. Those are U+0009 to U+000D, U+0085, U+2028 and U+2029, and there are no tab stops. If the font has no space either, they get the missing glyph. `has` is false of them until they're added, so if you add glyphs as they're first needed, add the space at the start and pass over these eight.

## Text from strangers
The package merges and trims nothing, and **a fade only shows where there's ink under it.** So "Invoice.pdf", 120 spaces and ".exe" can look exactly like "Invoice.pdf". Clean each text once, when you're given it, as `cleaned` in demo/inbox.stet does:
1. Drop U+00AD and U+200B to U+200F, which are invisible.
2. Turn each unbroken series of spaces, no-break spaces, tabs and line breaks into one space.
3. Cut it to at most 1,000 bytes, between characters, as `text.first_bytes(1000)` does.

Keep to that order, since cutting first can leave only spaces after a name, which then looks whole. **Cut text doesn't fade in a column that's wide enough for what's left.**

## Mixing fonts and inks
A `Run` only borrows its text, font and ink, so make the list afresh whenever you draw.

**All of a line's fonts must have the same `units`,** though they may differ in size, oversize and filter. Otherwise both calls fail with `MixedUnits`, even if the odd run is empty or out of sight, and no pixel changes. For typefaces with different units to the em, use a multiple of them all. 256,000 is both 256 times 1,000 and 125 times 2,048, so no advance is rounded:

```stet runs
import local/sharptext { Cell, Color, Font, Ink, Mask, Painter, Run, Scale, Target, measure_runs }

const units = 256_000

// Every letter is a stem, whose advance is in its typeface's own units. The size is in pixels.
fn stems(units_per_em: Int, size: Int, advance: Int) -> Font {
  stem = Mask { coverage: List.filled(3 * 8, u8(255)), width: 3, height: 8, left: 3, top: 8 }
  Font.new(Scale { across: 3, down: 1, units }, stem, advance * size * (units / units_per_em))
}

fn main() {
  serif = stems(units_per_em: 1000, size: 12, advance: 278)
  sans = stems(units_per_em: 2048, size: 11, advance: 569)
  black = Ink.new(Color { red: 0, green: 0, blue: 0 })
  red = Ink.new(Color { red: 255, green: 0, blue: 0 })
  runs = [Run { text: "lll", font: serif, ink: black }, Run { text: "ll", font: sans, ink: red }]

  // A highlight behind the red run would go from stripe 30 to 48, counted from the cell's indent.
  measures = measure_runs(runs)
  Console.print("{measures.starts} {measures.width}")  // [0, 30] 48

  target = Target { width: 80, height: 12, stride: 320, format: :rgba, stripes: :rgb, alpha: :opaque }
  var pixels = List.filled(target.stride * target.height, u8(255)), painter = Painter.new()
  cell = Cell { left: 0, top: 0, width: 80, height: 12, baseline: 10 }
  painter.draw_runs(edit pixels, target, cell, runs)
  at = 5 * target.stride + 4 * 11  // This pixel is on the first red stem.
  Console.print("{pixels[at]} {pixels[at + 1]} {pixels[at + 2]}")  // 255 73 156
}
```

- **The runs share the cell's baseline,** and each letter is on the stripe that's nearest to the exact sum of all the advances before it. Each character comes from its own run's font, as do the missing glyph and the space for a tab. There's no fallback to another font.
- **The line overflows and fades as a whole,** so a run that would fit alone fades too. The spaces at the whole line's end are left out, even if they're in several runs, unless there are more than 4,096 in all. Those at the end of a run count if a later run has anything but spaces.
- **Neighbors with the same color and curve form a stretch,** whatever their fonts, and empty runs are left out. A stretch's coverage adds up, and is blended once. Each stretch goes over those before it, and nothing is cut where two runs meet.

## Speed
**A whole screen is repainted well within one frame, in an optimized native build whose glyphs are already added, up to 1920x1080 on any background and 3840x2160 on a plain one.** The points below have its limits on runs and on glyphs that don't move the pen. It doesn't cover padding that never reaches the cell's right edge. A development build takes about 70 ms to repaint the demo's list, and the JavaScript that a web page gets, 120 to 330 ms. New text on a 3840x2160 screen takes 3 ms on plain paper, but 25 ms over random pixels.

`stet build bench/crowded.stet -o tmp/crowded && tmp/crowded` scrolls through 20,000 messages in 11-pixel text, with 3,000 whole repaints of a 1920x1080 screen. These times are for a frame, on one core of a shared EPYC with AVX-512. They include 0.1 ms for the caller to fill the background.

| The list | A frame |
|-|-|
| Scrolls by half a row in each frame | 0.18 ms |
| Scrolls by 7 rows, as the benchmark does | 0.23 ms |
| Jumps, so that every line is new | 0.37 ms |
| Scrolls by 7 rows, with only AVX2 (`--no-avx512`) | 0.73 ms |

`tmp/crowded 5` draws every subject as five runs, each in sight and in another ink than the one before. These times are from a slower machine, a shared Xeon with AVX-512, so compare them with each other.

| Each subject is | A frame |
|-|-|
| A plain line | 0.8 ms |
| Five runs | 1.1 ms |
| Twenty runs | 1.8 ms |

- **There's no limit on the number of runs,** but a repaint within one frame is only promised for lines of up to 20. On the Xeon, 201 new lines of 20 runs in 100 inks take about 5 ms, even over a picture.
- **Plain backgrounds are fastest.** A new line over a gradient or a picture takes four to ten times as long. bench/unusual.stet times those, and large and tiny text. bench/main.stet times the demo's list.
- **A painter keeps the coverage of lines that keep coming back,** whatever their ink, background or height on the screen. That grows to about one frame's worth, which is 5 MB here and at most about 8, and stays small if no line comes back. A line is known by its text, its column and a SHA-256 digest of its font, so there's nothing to invalidate. A line of runs is kept a stretch at a time, but its text is measured again at each call, as far as the right edge.
- **An ink that's used a lot over pictures gets a table of 256 KB** in the painter, which keeps up to 16 of those.
- **Drawing stops just past the cell's right edge,** however long the text is, unless it ends in a space (below). All the characters before that are read, including those that are off the left edge or have no advance. Of what's past the edge, only the fonts' units and reach and the line's last character are looked at. Measuring reads everything.
- **If a line ends in a space, up to 4,096 spaces past its right edge are read,** as far as the next word or the line's end, to see whether it overflows. To keep to that, the characters of each hidden text of up to 16 KB are counted first. On the EPYC, 204 new lines that each end in 4,096 spaces take 0.1 ms, and in as many tabs or line breaks, 1.5 to 2.5 ms. A column as wide as the screen adds about 1 ms. More padding past the edge takes no longer.
- **Clean and cut text from strangers,** as above. Every glyph that doesn't move the pen is drawn, and a line with more than 1,000 bytes of them may not be repainted within a frame. 204 new lines of 1,000 bytes that are nearly all accents take about 3 ms. But a line of over 4 KB isn't kept, so a million accents on one letter take about 20 ms in every frame.
- **A glyph that reaches thousands of pixels from its pen slows all of its font's long lines,** even after it's replaced. That includes any line that has a run in that font.

## How it works
1. A glyph is filtered, and cut into pieces of 8 by 4 pixels (src/glyph.stet, src/sheet.stet). Gray has a picture for each of the three offsets. The three striped ones only differ in where they start, so they share their pieces.
2. A line of runs is laid out as far as it's in sight, and split into stretches (src/layout.stet). A plain line is one stretch. A line overflows if it has a word past the edge (src/words.stet).
3. A stretch's pieces are added up and faded, in a small window that moves along it (src/coverage.stet, src/strip.stet).
4. The tiles of 16 by 4 pixels that have ink are kept (src/tiles.stet, src/cache.stet).
5. A tile on one color is blended through that color's ramp (src/paper.stet, src/ramp.stet), and any other pixel by pixel (src/blend.stet, src/ink.stet, src/mix_tables.stet).

## What's proved
These are about the code that drawing runs, for every font, text, cell and target. "Where the proofs stop", below, has the gaps that they share.

**Drawing a plain line**
- No byte changes outside the cell or the target, not even in a row's padding.
- It fails only if there are too few pixels for the target, and then changes none.
- Each pixel in the cell gets just the ink that it should. That's the sum of every character's own glyph, as far as solid, which is then faded and blended in once. So skipping glyphs or stopping early drops no visible ink. src/ideal.stet and src/pixel.stet define that picture, with no windows, tiles or caches.
- Each glyph is on the stripe that's nearest to the exact sum of the advances before it, so rounding never accumulates. `measure` returns the stripe that's nearest to the sum of them all.

**The picture** (src/laws.stet)
- It doesn't depend on what its painter drew before.
- Text that's moved by three stripes is the same picture, one pixel over, outside the fades. A cell that's moved by a pixel takes its fades along too.
- A line fades at each edge that it overflows, in a straight ramp to nothing, and nowhere else. The fade takes at most half of its cell, so there's none if the cell is one pixel wide, or if its `fade` is 0.
- A line overflows on the right just when its indent, plus what it would measure without the spaces at its end, is more than its cell's width. If it ends in more than 4,096 spaces, its whole width counts instead. Only the ordinary space, and a tab or a line break that its font wasn't given, count as spaces.
- A line looks and measures just as it would with a space in place of each tab or line break that its font wasn't given.
- Gray smoothing is drawn exactly when the target is transparent or its stripe order is unknown. It covers a pixel's three colors alike, so gray ink on gray stays gray.
- A stripe that isn't covered keeps its byte, and one that's wholly covered takes the ink's.

**A line of runs** (src/run_laws.stet)
- No byte changes outside the cell or the target. Drawing fails just when there are too few pixels or the fonts' units differ, and then changes none. Measuring fails just when the units differ.
- Each pixel in the cell gets just the inks that it should, whatever its painter drew before. Each letter is its own font's glyph, on the stripe that's nearest to the exact sum of all the advances before it. Each stretch is added up, faded and blended once, in order. src/ideal_runs.stet defines that picture.
- The width and each start are the exact sum of the advances before them, rounded once.
- A line of one run is the plain line, and a line of none draws nothing and measures 0.
- Cutting a run in two, or putting in an empty one that has the same units, changes neither the picture nor the width. Nor does putting a space in place of each tab or line break that its run's font wasn't given.
- Runs that are moved by three stripes are the same picture, one pixel over, outside the fades.
- Every stretch fades by the same straight ramp, to nothing, at each edge that the whole line overflows, and nowhere else. The spaces at the whole line's end are left out of that, whichever runs they're in, unless there are more than 4,096.
- On a target that's transparent or whose stripe order is unknown, gray inks on gray stay gray.

**Fonts**
- Shrinking a mask gives each stripe just the ink that lies on it.
- A character is drawn as those stripes, filtered or averaged for gray, to the nearest byte and at each offset. It keeps the advance that it was given. Adding it changes no other character, except that adding the space also changes the tabs and line breaks that weren't added.
- A tab or a line break that wasn't added gets the space's glyph, if there is one. Any other character that wasn't added gets the missing glyph.
- `has` is true of just the characters that were added.
- Before it's rounded to bytes, a filter gives each color exactly a third of a row's ink.
- A mask is refused exactly when it has the wrong number of bytes, and the font is then unchanged.

**Limits**
- However many lines it draws, a painter keeps under 15 MB, plus about 100 bytes for each pixel across its widest target. Most of that is 8 MB of recent lines' coverage, 1.2 MB to recognize those lines by, and 16 inks' tables of 256 KB.
- That figure leaves out its lists' spare room, a small record for each of fewer than 19,000 lines, and a list of the runs up to the right edge, which only lasts for the call.
- Every call ends. None panics, unless a line has over 256 MB of text and its advances add up to too much, or a font has over 96 GB of glyphs. But your own code panics if it passes a number that's out of range, such as a negative width (see "What's checked at run time").

### Where the proofs stop
- **The pixels in a cell are only proved right if no two of a painter's fonts differ and yet have the same SHA-256 digest.** A painter knows a font by that digest, which is proved to cover everything that the font was given. Staying inside the cell, and the limits, are proved either way.
- **The shade of a partly covered stripe is only tested,** since it comes from the brightness tables. It's proved that the same ink, background and coverage always give the same byte, but not that this is the byte nearest to their mixed light. test/brightness.stet checks that for every ink, background and coverage, with sRGB and four gammas. Other gammas are sampled.
- It isn't proved how long a call takes, or that there's enough memory for it.

## What's only tested
Besides the brightness tables, these are only tested: that a painter reuses its lines, ramps and tables, that its ring stays small if no line comes back, that drawing reads no further past the cell's right edge than is said above, that making a run copies no font, that two inks count as the same just when their color and curve are, and which error a refused line of runs gets, with its numbers. The speed is only measured.

The tests also check the proofs' idea of the picture from outside. Random scenes, plain and in runs, and a line in the demo's fonts are compared byte for byte with a slow, plain version in tests/model.tests. test/large.stet draws the widest and tallest masks, a subject of ten million letters, a run of as many, as many tabs and line breaks, as many spaces at a line's end, a million runs and an 8K screen. test/timing.stet times long and padded lines, to see that their hidden parts aren't read, and that a million spaces, tabs or line breaks take no longer than 4,096. test/crowded.sh checks the benchmark's checksum.

test/add.sh adds the package to a new tool, and runs the examples above. slow/release.sh does that with an empty cache, and then proves and releases the tool. It takes about three minutes, so run it by hand after you change a claim or a proof.

## What's checked at run time
A number outside its type's range panics in the caller, where it's passed, as does a stride that's too short for its row. A mask's sizes and oversize have 16 bits, and positions and advances 32. The two limits on a line's advances and a font's size are checked as those grow.
