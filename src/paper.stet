// The size of the print, and how much detail a tile gets at the size that it's printed.
import ./tiling { least_size }

pub type Millimeters = F64 where it > 0.0 and it.is_finite(), "has to be more than 0"

// `detailed_from` and `smallest` are tiles' sizes, as shares of the width.
pub type Paper {
  pub readonly width: Millimeters,
  pub readonly detailed_from: F64,
  pub readonly smallest: F64,
}
  claim @smallest >= least_size

pub type TooFine {}

pub fn Paper.new(width: Millimeters, detailed_from: Millimeters, smallest: Millimeters) -> Paper {
  // The limit is a millionth, to within rounding.
  claim if smallest / width >= 0.999_999_999_999_999_5e-6 { succeeds }
  claim if smallest / width < 0.999_999_999_999_99e-6 { fails }
  claim if succeeds {
    result.width == width
      and identical(result.detailed_from, detailed_from / width)
      and result.smallest == smallest / width
  }

  if not smallest / width >= least_size { fail TooFine {} }
  Paper { width, detailed_from: detailed_from / width, smallest: smallest / width }
}

pub type Detail = detailed | plain

// This is given a tile's size and nothing else, so its route and its place can't matter.
pub fn Paper.detail_at(self, size: F64) -> Detail {
  claim (result == :detailed) == (size >= @detailed_from)

  if size >= @detailed_from { :detailed } else { :plain }
}

// No tile is plain while one that's as small, or smaller, is detailed.
pub proof fn detail_never_returns(paper: Paper, large: F64, small: F64) {
  require large >= small
  claim not (paper.detail_at(large) == :plain and paper.detail_at(small) == :detailed)
}

// The drawing's coordinates are whole numbers, and this many reach from the center to the rim. So
// one is a 40,000th of the width, or a 20th of the smallest tile if that's less.
pub fn Paper.radius_in_units(self) -> F64 { max(20_000.0, (10.0 / @smallest).ceil()) }

expect Paper(1000.0, 4.0, 1.0).radius_in_units() == 20_000.0
expect Paper(1000.0, 4.0, 0.001).radius_in_units() == 10_000_000.0
expect Paper(1000.0, 4.0, 0.000_999) fails TooFine {}

// A tile of just the given size keeps its detail.
expect Paper(256.0, 4.0, 1.0).detail_at(4.0 / 256.0) == :detailed
expect Paper(256.0, 4.0, 1.0).detail_at(3.999 / 256.0) == :plain

// This is just a million to one, though the quotient comes out a little under a millionth.
expect Paper(300.1, 4.0, 0.000_300_1).width == 300.1
