// Draws small text with a screen's separate red, green and blue stripes.

pub module
