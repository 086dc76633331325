// Draws small text with a screen's separate red, green and blue stripes.

pub module

import ./src/filter
import ./src/font
import ./src/ink
import ./src/mask

pub type Mask = mask.Mask
pub type Extent = mask.Extent
pub type Bearing = mask.Bearing
pub type WrongMaskSize = mask.WrongMaskSize
pub type Filter = filter.Filter

pub type Font = font.Font
pub type Scale = font.Scale
pub type Oversize = mask.Oversize
pub type UnitsPerPixel = font.UnitsPerPixel
pub type Advance = font.Advance

pub type Ink = ink.Ink
pub type Color = ink.Color
pub type Curve = ink.Curve
pub type Gamma = ink.Gamma
