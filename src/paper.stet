// The size of the print, and of the smallest tile on it.
import ./tiling { max_shrinkage }

pub type Millimeters = F64 where it > 0.0 and it.is_finite(), "has to be more than 0"

// `smallest` is the size of the smallest tile to draw, as a share of the width.
pub type Paper { pub readonly width: Millimeters, pub readonly smallest: F64 }
  claim @smallest >= 1.0 / max_shrinkage

pub type TooFine {}

pub fn Paper.new(width: Millimeters, smallest: Millimeters) -> Paper {
  if not smallest / width >= 1.0 / max_shrinkage { fail TooFine {} }
  Paper { width, smallest: smallest / width }
}

// The drawing's coordinates are whole numbers, and this many reach from the center to the rim. So
// one is a 40,000th of the width, or a 20th of the smallest tile if that's less.
pub fn Paper.radius_in_units(self) -> F64 { max(20_000.0, (10.0 / @smallest).ceil()) }

expect Paper(1000.0, 0.001).radius_in_units() == 10_000_000.0
expect Paper(1000.0, 0.000_999) fails TooFine {}
