part of mask

// Where a stripe starts, in thirds of a sample.
spec fn edge(start: Int, across: Int, stripe: Int) -> Int {
  opaque

  start + stripe * across
}

proof fn ink_grows(row: [u8], from: Int, to: Int) {
  require from <= to
  decreases to - from

  claim 0
    <= ink_before(row, to) - ink_before(row, from)
    <= 255 * max(min(to, 3 * row.size) - max(from, 0), 0)

  if from < to { ink_grows(row, from, to - 1) }
}

proof fn other_rows_are_blank(mask: Mask, left: Int, right: Int, top: Int, bottom: Int) {
  require left <= right
  decreases bottom - top

  claim mask.ink(left, right, top, bottom)
    == mask.ink(left, right, max(top, 0), min(bottom, mask.height))

  if top < bottom { other_rows_are_blank(mask, left, right, top, bottom - 1) }
}

spec fn Mask.misses(self, left: Int, right: Int, top: Int, bottom: Int) -> Bool {
  min(right, 3 * @width) <= max(left, 0) or min(bottom, @height) <= max(top, 0)
}

proof fn ink_is_bounded(mask: Mask, left: Int, right: Int, top: Int, bottom: Int) {
  require left <= right, top <= bottom
  decreases bottom - top

  claim 0 <= mask.ink(left, right, top, bottom) <= 255 * (right - left) * (bottom - top)
  claim if mask.misses(left, right, top, bottom) { mask.ink(left, right, top, bottom) == 0 }

  if top < bottom {
    ink_is_bounded(mask, left, right, top, bottom - 1)
    ink_grows(mask.row(bottom - 1), left, right)
  }
}

proof fn stripes_are_bounded(mask: Mask, across: Oversize, down: Oversize) {
  claim every x: Int {
    every y: Int {
      (left, top, ink) =
        (x * across - 3 * mask.left, y * down + mask.top, mask.ink_on(across, down, x, y))
      0 <= ink <= 255 * across * down
        and (ink == 0 or not mask.misses(left, left + across, top, top + down))
    }
  } by {
    ink_is_bounded(
      mask,
      x * across - 3 * mask.left,
      x * across - 3 * mask.left + across,
      y * down + mask.top,
      y * down + mask.top + down,
    )
  }
}
