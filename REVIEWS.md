# Reviews

## 2027-01-08, at 9128f7d
**No bug was found.**

### What was tried
- 90,000 random scenes, about half with visible ink, were compared byte for byte with a new model in Python. They had plain lines and runs, words that end within a stripe of the edge, padding across runs, pens that tie, odd characters, every kind of target, huge cells, and fonts that changed under one painter. All the pictures, widths and starts agreed, in the usual build, `--no-avx512` and `--dev`.
- Every ink, paper and coverage gave a nearest level, with 36 gammas from 1 to 4.
- A program that drew five million lines with one painter peaked at 15 MB, against 14 MB for a thousand. Threads that shared a font drew what one thread does.
- Screens of lines with a megabyte of hidden words took under 2 ms, with a space at the end or not.
- slow/release.sh passed.

### For the owner to decide
Each of these follows from a rule or a gap that's written down, but could hurt a user. They're in the demo's regular font.

1. **Padding still fades or hides a line that's aligned on the right.** README.md aligns one by an indent of `3 * width - font.measure(text)`, and the demo does much the same for dates. Measuring counts the spaces, so the indent goes negative. In a cell of 44 pixels, "Jan 31" fits. With 3 spaces after it, "Jan" fades, and with 13, nothing is drawn. Should README.md tell callers to trim such text first?
2. **A line can hide words and show no sign of it,** if the fade falls on a gap. In 400 pixels, "Invoice.pdf", 100 spaces and ".exe" draw the same bytes as "Invoice.pdf". A sender can do that on purpose. Should callers be told to merge strangers' spaces?
3. **Cutting text to 1,000 bytes, as README.md advises, can take its fade away.** In 101 pixels with an indent of 3, "jill@example.org", 1,000 spaces and "x" fade, but look whole once they're cut. Ordinary Russian that's cut ends with no fade in a column of over about 3,400 pixels.
4. **Padding by line breaks misses a frame at tens of kilobytes,** though the open question in NOTES.md speaks of megabytes. 204 new lines that each ended in 20 KB of CR LF took 8 ms, and with 100 KB, 38 ms. With a million spaces each, they took 4 ms on this machine.
5. **Rule 7 names no size of screen or background.** A 3840x2160 screen full of new text took 2 ms on plain paper. Over random pixels it took 8 ms in one ink and 13 ms in eight, and up to 19 ms in 17 inks on a premultiplied target. At 1920x1088, the worst of those was under 6 ms.

The two slow cases that the owner has already accepted are still there. 204 lines took 255 ms with 100 KB of accents each, and 13 ms with 10 KB of words each in a font that once had a glyph 11,000 pixels from its pen.
