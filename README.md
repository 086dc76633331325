# sharptext
A Stet package that draws small text with a screen's separate red, green and blue stripes.
