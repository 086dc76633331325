test "multiplying and dividing by an alpha round to the nearest, for every pair of bytes" {
  for level in 0..256 {
    for alpha in 0..256 {
      (levels, alphas) = ([u32(level); block_pixels], [u32(alpha); block_pixels])
      expect scaled(levels, alphas)[0] == (2 * level * alpha + 255) / 510
      if alpha > 0 {
        expect unscaled(levels, alphas)[0] == min((510 * level + alpha) / (2 * alpha), 255)
      }
    }
  }
}
