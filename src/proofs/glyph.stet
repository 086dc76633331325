part of glyph

// All that a color lacks of its third is what the last two stripes will give the next pixel.
proof fn shares_ink_so_far(stripes: Stripes, filter: Filter, y: Int, first: Int, pixels: Int) {
  require first <= stripes.left, pixels >= 0
  decreases pixels

  end = first + 3 * pixels

  claim range_list(0, pixels).sum(pixel => spread(stripes, filter, first + 3 * pixel, y))
        + filter.far * stripes.ink(end - 2, y)
        + filter.near * stripes.ink(end - 1, y)
      == filter.center * range_list(first, end).sum(x => stripes.ink(x, y)) by {
    cases filter
  }

  if pixels > 0 {
    shares_ink_so_far(stripes, filter, y, first, pixels - 1)
    prove range_list(first, end).sum(x => stripes.ink(x, y))
      == range_list(first, end - 3).sum(x => stripes.ink(x, y))
        + stripes.ink(end - 3, y)
        + stripes.ink(end - 2, y)
        + stripes.ink(end - 1, y)
  }
}
