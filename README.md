# sharptext
This Stet package draws small text sharply, and fast enough to repaint a crowded list while it scrolls. It lights a screen's red, green and blue stripes separately, for three times the horizontal detail.

You give it oversized glyph masks from any rasterizer. It filters them against colored fringes, blends lines of text into your pixels, and fades out any line that's too long for its column. It draws one glyph for each character, from left to right. There's no kerning, shaping or line breaking, so Arabic and Hebrew come out wrong.

## Drawing a line
Add the package with `stet add DIR local/sharptext`, where DIR is this folder. That's slow the first time, since it proves the package's guards.

```stet
import local/sharptext { Cell, Color, Font, Ink, Mask, Painter, Scale, Target }

fn main() {
  // These masks have 3 samples across each pixel, and advances are in 64ths of a pixel.
  scale = Scale { across: 3, down: 1, units: 64 }
  block = Mask { coverage: List.filled(12 * 8, u8(255)), width: 12, height: 8, left: 3, top: 8 }
  stem = Mask { coverage: List.filled(3 * 8, u8(255)), width: 3, height: 8, left: 3, top: 8 }

  // Make these once, and keep them.
  var font = Font.new(scale, missing: block, advance: 384)
  font.add('l', stem, advance: 213)
  ink = Ink.new(Color { red: 0, green: 0, blue: 0 })
  var painter = Painter.new()

  target = Target { width: 80, height: 12, stride: 320, format: :rgba, stripes: :rgb, alpha: :opaque }
  var pixels = List.filled(target.stride * target.height, u8(255))
  cell = Cell { left: 0, top: 0, width: 80, height: 12, baseline: 10 }
  painter.draw(edit pixels, target, cell, "lll", font, ink)

  Console.print("{font.measure("lll")} stripes wide")  // 30 stripes wide
  at = 5 * target.stride + 4  // This pixel is on the first stem.
  Console.print("{pixels[at]} {pixels[at + 1]} {pixels[at + 2]}")  // 156 73 156
}
```

For a real typeface, run `stet build demo/main.stet -o tmp/demo && tmp/demo`, which saves a picture of an inbox as inbox.bmp. demo/inbox.stet is a scrolling list to start from, and demo/fonts/bake.c shows how to get masks from FreeType.

### Fonts and inks
- **A Mask** has a byte of coverage for each sample. Its top left corner is `left` samples right of the pen and `top` above the baseline. One with the wrong number of bytes is refused with `WrongMaskSize`.
- **A Scale** says how many samples span a pixel, `across` and `down`, and how many `units` of an advance do. For exact advances, pass the typeface's units per em, and multiply each advance by the size in pixels.
- **A Font** draws its `missing` mask for any character that wasn't added. Its `filter` is `:crisp`, `:balanced` (the default) or `:soft`. `add` replaces any glyph that the character had, and `has` says whether it was added. `measure` returns a text's width in stripes, and counts every space.
- **An Ink** is a color with about 20 KB of brightness tables. Its `curve` is `:srgb` (the default) or `:gamma(g)`, from 1 to 4. The screen's true curve shows the least color, and a gamma near 1.6 makes thin, dark text stronger.

### Targets and cells
- **A Target** describes your pixels, which are `:rgba` or `:bgra` bytes, with `stride` bytes from row to row. Its `stripes` are `:rgb`, `:bgr` or `:unknown`, and its `alpha` is `:opaque`, `:premultiplied` or `:straight`. It gets gray smoothing unless it's opaque and its stripe order is known. If you pass fewer bytes than it describes, drawing fails with `TooFewPixels`.
- **A Cell** is one line's part of a column, in pixels, and may hang off the target. Its `baseline` is counted from its top, and the line starts `indent` stripes from its left. A fringe reaches two stripes past the ink and is cut off at the cell's edge, so leave a pixel to spare.
- **A Painter** remembers the lines that it drew lately, so keep one from frame to frame. It notices by itself when a font changes.

A number that's out of range panics where you pass it, as does a stride that's too short for its row. A mask's sizes and a scale's samples have 16 bits, and positions and advances have 32.

### Fading and spaces
A line fades over the last `fade` pixels (24 by default) of each edge that it overflows, but never over more than half of its cell. It overflows on the left when its indent is negative, and on the right when its indent plus its width is more than its cell's width. A line that ends exactly at the edge fits.

**The spaces at a line's end are left out of that width,** so a line may measure more than its cell and still not fade. But if there are more than 4,096 of them, none is left out. U+0020 is a space whatever its glyph. A no-break space or any other blank counts as a letter.

**A tab or a line break is one space in every way,** unless you added a glyph for it. Those are U+0009 to U+000D, U+0085, U+2028 and U+2029, so CR LF is two spaces and there are no tab stops. If the font has no space either, they get the missing glyph. If you add glyphs as they're first needed, add the space at the start and pass over these eight, since `has` is false of them.

**Trim text before you align it on the right.** The indent for that is `3 * width - font.measure(text)`, so any spaces at the text's end would push it into the left fade or out of sight.

### Text from strangers
The package merges and trims nothing, and a fade only shows where there's ink under it. So "Invoice.pdf", 120 spaces and ".exe" can look exactly like "Invoice.pdf". Clean each text once, when you're given it, as `cleaned` in demo/inbox.stet does:
1. Drop U+00AD and U+200B to U+200F, which are invisible.
2. Turn each unbroken series of spaces, no-break spaces, tabs and line breaks into one space.
3. Cut it to at most 1,000 bytes, between characters, as `text.first_bytes(1000)` does.

Keep to that order, since cutting first can leave only spaces after a name, which then looks whole. Cut text doesn't fade in a column that's wide enough for what's left.

### Mixing fonts and inks
A plain line has one font and one ink. To mix them, draw the line as a list of runs. A `Run` only borrows its text, font and ink, so make the list afresh whenever you draw. `measure_runs` returns the line's `width` and the `starts` of its runs, in stripes.

All of a line's fonts must have the same `units`, though they may differ in any other way. Otherwise drawing and measuring fail with `MixedUnits`, even if the odd run is empty or out of sight. For typefaces with different units to the em, use a multiple of them all, as 256,000 is of 1,000 and 2,048.

```stet runs
import local/sharptext { Cell, Color, Font, Ink, Mask, Painter, Run, Scale, Target, measure_runs }

const units = 256_000

// Every letter is a stem, whose advance is in its typeface's own units. The size is in pixels.
fn stems(units_per_em: Int, size: Int, advance: Int) -> Font {
  stem = Mask { coverage: List.filled(3 * 8, u8(255)), width: 3, height: 8, left: 3, top: 8 }
  Font.new(Scale { across: 3, down: 1, units }, stem, advance * size * (units / units_per_em))
}

fn main() {
  serif = stems(units_per_em: 1000, size: 12, advance: 278)
  sans = stems(units_per_em: 2048, size: 11, advance: 569)
  black = Ink.new(Color { red: 0, green: 0, blue: 0 })
  red = Ink.new(Color { red: 255, green: 0, blue: 0 })
  runs = [Run { text: "lll", font: serif, ink: black }, Run { text: "ll", font: sans, ink: red }]

  // A highlight behind the red run would go from stripe 30 to 48, counted from the cell's indent.
  measures = measure_runs(runs)
  Console.print("{measures.starts} {measures.width}")  // [0, 30] 48

  target = Target { width: 80, height: 12, stride: 320, format: :rgba, stripes: :rgb, alpha: :opaque }
  var pixels = List.filled(target.stride * target.height, u8(255)), painter = Painter.new()
  cell = Cell { left: 0, top: 0, width: 80, height: 12, baseline: 10 }
  painter.draw_runs(edit pixels, target, cell, runs)
  at = 5 * target.stride + 4 * 11  // This pixel is on the first red stem.
  Console.print("{pixels[at]} {pixels[at + 1]} {pixels[at + 2]}")  // 255 73 156
}
```

- The runs share the cell's baseline. Each character comes from its own run's font, as do the missing glyph and the space for a tab. There's no fallback to another font.
- The line overflows and fades as a whole, so a run that would fit alone fades too. The spaces at its end are those after its last letter, whichever runs they're in.
- Neighbors with the same color and curve form a *stretch*, whatever their fonts, and empty runs are left out. A stretch is blended as one plain line would be, over those before it. Nothing is cut off where two runs meet.

## Speed
**A whole screen is repainted well within one frame, up to 1920x1080 on any background and 3840x2160 on a plain one.** That holds however long the lines are, and however many spaces they end in, since drawing only reads far enough past a cell's right edge to see whether the line overflows. Measuring reads the whole text.

The promise stops in these places:
- It's for an optimized native build. A development build is far slower, and so is the JavaScript that a web page gets.
- It's for glyphs that are already added. Adding a screenful of new Chinese characters can miss a frame.
- It's for lines of up to 20 runs, though a line may have any number.
- It leaves out lines that have more than 1,000 bytes of glyphs that don't move the pen, such as accents, since every one of those is drawn.
- It doesn't cover padding that never reaches the cell's right edge, because the spaces have no advance or the indent puts them all left of it. Every character before that edge is read.
- A glyph that reaches thousands of pixels from its pen slows every long line that uses its font, even after the glyph is replaced.

These times are from one core of a shared Xeon with AVX-512, and vary by about a third. The crowded inbox is a 1920x1080 list in 11-pixel text, which scrolls by 7 rows in each frame.

| Job | Time |
|-|-|
| A frame of the crowded inbox, with its background | 0.6 ms |
| The same, with each subject in five runs | 0.8 ms |
| The same, with each subject in twenty runs | 1.3 ms |
| The same in plain lines, with only AVX2 | 1.5 ms |
| A 1920x1080 screen of new text, on a plain background | 0.7 ms |
| The same, over random pixels | 2.3 ms |
| A 3840x2160 screen of new text, on a plain background | 3 ms |
| The same, over random pixels | 10 ms |
| 204 new lines, each ending in as many line breaks as can be left out | 3 to 5 ms |
| 204 new lines, each ending in a million line breaks | 0.2 ms |
| A frame of the demo's list in a development build | 70 ms |
| Adding 1,500 glyphs the size of a Chinese character, without rasterizing them | 11 ms |
| Making an ink | 0.01 ms |

## What's proved
These hold for every font, text, cell and target, in a plain line and in runs.

**Drawing**
- No byte changes outside the cell or the target, not even in a row's padding.
- Each pixel in the cell gets just the ink that it should, whatever its painter drew before. That's the sum of the glyphs of a plain line or a stretch, as far as solid, which is then faded and blended in once.
- Each glyph is on the stripe that's nearest to the exact sum of the advances before it, so rounding never accumulates. A measured width or start is rounded once in the same way.
- Text that's moved by three stripes is the same picture, one pixel over, outside the fades. A cell that's moved by a pixel takes its fades along too.
- A line overflows just when the rules above say. It fades there in a straight ramp to nothing, and nowhere else.
- A tab or a line break that wasn't added looks and measures just as a space does.
- Gray smoothing is drawn on just the targets that should get it, and gray ink on gray then stays gray.
- A line of one run is the plain line, and a line of none draws nothing and measures 0. Cutting a run in two, or putting in an empty one that has the same units, changes neither the picture nor the width.
- In a plain line, a stripe that isn't covered keeps its byte, and one that's wholly covered takes the ink's.

**Fonts**
- Shrinking a mask gives each stripe just the ink that lies on it. Before it's rounded to bytes, a filter gives each color exactly a third of a row's ink.
- A character is drawn as those stripes, filtered or averaged for gray, to the nearest byte, and keeps the advance that it was given. Adding it changes no other character, except for the tabs and line breaks that follow the space.
- `has` is true of just the characters that were added, and the others get the space or the missing glyph as described above.

**Failures and limits**
- A call fails just when a mask has the wrong size, the pixels are too few or the units differ. It then changes no font and no pixel.
- Every call ends. None panics, unless a line has over 256 MB of text and its advances add up to too much, or a font has over 96 GB of glyphs. Those two limits are checked at run time.
- However many lines it draws, a painter keeps under 15 MB, plus about 100 bytes for each pixel across its widest target. That leaves out its lists' spare room, a small record for each of fewer than 19,000 lines, and a list of runs that only lasts for the call.

### Where the proofs stop
- A painter knows a font by its SHA-256 digest, which is proved to cover all that the font was given. The pixels in a cell are only proved right if no two of a painter's fonts differ and yet have the same digest. Staying inside the cell, and the limits, are proved either way.
- The same ink, background and coverage are proved to give the same byte, but it isn't proved to be the byte nearest to their mixed light.
- It isn't proved how long a call takes, or that there's enough memory for it.

### What's only tested
- That byte is tested to be the nearest for every ink, background and coverage, with sRGB and four gammas. Other gammas are sampled.
- A painter reuses its work, and keeps little if no line comes back. Making a run copies no font, and hidden text and long padding add little to the time for a line. The speed itself is only measured.
- Two inks count as the same just when their color and curve are.
- A refused call gets the right error, with the right numbers.
- The demo cleans text as advised above.
- A new program can add the package, run both examples and be released.

## Working on the package
NOTES.md has the rules that must always hold. A line is drawn in these steps, whose files are in src/:
1. A glyph is filtered and cut into pieces when it's added (font.stet, glyph.stet, sheet.stet).
2. Runs are laid out as far as they're in sight, and grouped into stretches (span.stet, layout.stet). A plain line is one stretch. overflow.stet decides whether either kind fades on the right.
3. A stretch's pieces are added up and faded, in a small window that moves along it (strip.stet, coverage.stet, fade.stet).
4. The tiles that have ink are kept for later frames (tiles.stet, cache.stet, key.stet).
5. A tile on one color is blended through that color's ramp (paper.stet, ramp.stet), and any other pixel by pixel (blend.stet, ink.stet, mix_tables.stet).

The claims in sharptext.stet say that this draws the pictures that ideal.stet, ideal_runs.stet and pixel.stet define. laws.stet and run_laws.stet prove what follows from those, and src/proofs/ has the steps. Random scenes are also compared byte for byte with a slow model, in tests/model.tests. Never merge a spec or a model with the code that it checks, since one slip would then change both.

Run `stet prove --thorough` and `stet test --thorough --scripts` before a change lands. The scripts in test/ try huge inputs, compare timings, check the brightness tables and the crowded inbox's checksum, and add the package to a new program. After you change a claim or a proof, also run slow/release.sh, which releases that program from an empty cache.

`stet build bench/crowded.stet -o tmp/crowded && tmp/crowded` times the crowded inbox, and `tmp/crowded 5` draws its subjects as five runs. bench/main.stet times the demo's list, and bench/unusual.stet times pictures, many inks, and large and tiny text.
