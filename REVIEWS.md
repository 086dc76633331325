# Reviews

## 2027-01-08, at 9128f7d
**No bug was found.**

### What was tried
- 90,000 random scenes, about half with visible ink, were compared byte for byte with a new model in Python. They had plain lines and runs, words that end within a stripe of the edge, padding across runs, pens that tie, odd characters, every kind of target, huge cells, and fonts that changed under one painter. All the pictures, widths and starts agreed, in the usual build, `--no-avx512` and `--dev`.
- Every ink, paper and coverage gave a nearest level, with 36 gammas from 1 to 4.
- A program that drew five million lines with one painter peaked at 15 MB, against 14 MB for a thousand. Threads that shared a font drew what one thread does.
- Screens of lines with a megabyte of hidden words took under 2 ms, with a space at the end or not.
- slow/release.sh passed.

### For the owner to decide
Each of these follows from a rule or a gap that's written down, but could hurt a user. They're in the demo's regular font.

1. **Padding still fades or hides a line that's aligned on the right.** README.md aligns one by an indent of `3 * width - font.measure(text)`, and the demo does much the same for dates. Measuring counts the spaces, so the indent goes negative. In a cell of 44 pixels, "Jan 31" fits. With 3 spaces after it, "Jan" fades, and with 13, nothing is drawn. Should README.md tell callers to trim such text first?
2. **A line can hide words and show no sign of it,** if the fade falls on a gap. In 400 pixels, "Invoice.pdf", 100 spaces and ".exe" draw the same bytes as "Invoice.pdf". A sender can do that on purpose. Should callers be told to merge strangers' spaces?
3. **Cutting text to 1,000 bytes, as README.md advises, can take its fade away.** In 101 pixels with an indent of 3, "jill@example.org", 1,000 spaces and "x" fade, but look whole once they're cut. Ordinary Russian that's cut ends with no fade in a column of over about 3,400 pixels.
4. **Padding by line breaks misses a frame at tens of kilobytes,** though the open question in NOTES.md speaks of megabytes. 204 new lines that each ended in 20 KB of CR LF took 8 ms, and with 100 KB, 38 ms. With a million spaces each, they took 4 ms on this machine.
5. **Rule 7 names no size of screen or background.** A 3840x2160 screen full of new text took 2 ms on plain paper. Over random pixels it took 8 ms in one ink and 13 ms in eight, and up to 19 ms in 17 inks on a premultiplied target. At 1920x1088, the worst of those was under 6 ms.

The two slow cases that the owner has already accepted are still there. 204 lines took 255 ms with 100 KB of accents each, and 13 ms with 10 KB of words each in a font that once had a glyph 11,000 pixels from its pen.

## 2027-01-08, at 471eef0
**No bug was found.** This review looked where the one above didn't.

### What was tried
- **The ends of the ranges.** 40,000 random scenes, nearly half with visible ink, agreed byte for byte with the plain version in tests/model.tests. They had up to 2^32 - 1 units and 65,535 samples to a pixel, glyphs 65,535 samples from their pens, cells that start 700 million pixels off the target, and the first and last characters of each UTF-8 length. Masks were refused and copies of the font were changed between additions, and the painter was copied between lines.
- **Other builds.** 10,000 of those scenes had the same checksum in Wasm and with `--min`, 2,000 in JavaScript, and 300 under valgrind, which reported nothing. An Arm build compiled, but wasn't run. This machine can't build for Windows or a Mac.
- **Other kinds of caller.** The package was added to a page, a server, a daemon, a terminal program, a tool and another package. With README.md's first example, the page, the server and a Python library were released. The server gave the right pixel to 16 callers at once, and the library did on a stack of 128 KB. The page wasn't opened in a browser.
- **Errors.** Each had the right numbers, in the order that NOTES.md gives. Adding a glyph to a font that a list of runs has borrowed is refused by the compiler, so runs can't go stale.
- **Times and memory.** Scrolling sideways, resizing, a new ink in each frame, dithered paper, 900-pixel fades and a table of 4,080 cells each took under 6 ms a frame. Adding and replacing up to 500,000 glyphs took about 10 microseconds each. Lines that kept coming back, and then 400,000 blank ones, six times around, grew a program by 12 MB.

### For the owner to decide
The times are for a 1920x1080 screen on a shared Xeon, where they varied by up to twice.

1. **In JavaScript, a repaint takes 120 to 330 ms.** That's the demo's list with the crowded inbox's mail, under node. It takes 1 to 4 ms natively, 5 to 11 in Wasm, about 7 with `--min`, and 80 to 120 with `--dev`. A web page, which is built as JavaScript, adds and releases the package with no error. Rule 7 names no kind of build. Should it, and README.md, say that it's for optimized native ones?
2. **Adding glyphs as they're first needed, as README.md suggests, misses frames in Chinese.** A screen with 1,500 new 11-pixel glyphs took 30 ms, and one with 2,900 took 56 ms, before any time for a rasterizer. README.md gives an ink's cost, but not a glyph's. Should rule 7 leave this out?
3. **An invisible character after the spaces brings the false fade back.** Give the demo's regular font U+200B and U+200E, both empty and with no advance. In the demo's sender column, "jill@example.org", a space and either of those fades, though nothing is hidden. With the space last, it doesn't. It also fades with a blank ideographic space (U+3000) after it. NOTES.md says that no other blank is a space. Should these be left out too?
4. **The demo, which README.md offers as a list to start from, stumbles on real mail.** Its own sample mail shows none of this.
   - Its search picks out "the" in "see the van", but not in "see\nthe van" or "see the\r\nvan", though the line breaks are drawn as spaces.
   - Its font draws a box for the no-break space, curly quotes, the en dash, "…" and "ё", though bake.c speaks of Latin-1 and Cyrillic. A soft hyphen is drawn as a hyphen in the middle of its word.
   - Its search reads the whole of a preview that has no match, in every frame. A frame took 11 ms with previews of 100 KB, and 87 ms with 1 MB. It doesn't cut them, as README.md advises.
