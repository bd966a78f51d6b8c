// Decides which colors get plates, in what order, and which colors each plate is black for.
import colors { Color }

// `colors` has one for each plate, in the order that they're printed. All of them are opaque.
pub type Separation {
  pub readonly colors: List<Color>,
  pub readonly paper: Color,
  pub readonly is_reduction: Bool,
}
  claim not @colors.is_empty() and not @colors.has(@paper)
  claim every i, earlier in @colors {
    every j, later in @colors {
      if i < j { is_printed_before(earlier, later) }
    }
  }

// Light comes before dark, and in a tie, the lower hex code does.
spec fn is_printed_before(a: Color, b: Color) -> Bool {
  lead = 299 * (Int(a.red()) - Int(b.red()))
    + 587 * (Int(a.green()) - Int(b.green()))
    + 114 * (Int(a.blue()) - Int(b.blue()))
  lead > 0 or (lead == 0 and a.rgba < b.rgba)
}

pub type OnlyPaper {}

pub fn Separation.new(shown: Set<Color>, paper: Color, is_reduction: Bool) -> Separation {
  claim fails == every color in shown { color == paper }
  claim if succeeds {
    result.paper == paper and result.is_reduction == is_reduction and every color: Color {
      result.colors.has(color) == (shown.has(color) and color != paper)
    }
  }

  colors =
    shown.keys().filter(color => color != paper).sorted_by(color => (-lightness(color), color.rgba))
  if colors.is_empty() { fail OnlyPaper {} }
  Separation { colors, paper, is_reduction }
}

fn lightness(color: Color) -> Int {
  299 * Int(color.red()) + 587 * Int(color.green()) + 114 * Int(color.blue())
}

// Whether a plate, counted from 0, is black where this opaque color shows.
pub fn Separation.is_black(self, plate: Size, color: Color) -> Bool {
  require plate < @colors.size
  claim result == any own, other in @colors {
    other == color and (own == plate or (@is_reduction and own > plate))
  }

  if @is_reduction { @colors[plate..].has(color) } else { @colors[plate] == color }
}

// When the plates are printed in order, the last one to ink a color's place has that color. Without
// a reduction it's the only one, and none of them inks the bare paper.
pub proof fn each_color_ends_on_top(plates: Separation, own: Size, other: Size) {
  require own < plates.colors.size and other < plates.colors.size
  claim plates.is_black(own, plates.colors[own])
  claim if other > own or (other < own and not plates.is_reduction) {
    not plates.is_black(other, plates.colors[own])
  }

  claim not plates.is_black(other, plates.paper)
}

// A block is only ever cut further, so no plate needs what an earlier one has had cut away.
pub proof fn a_reduction_only_cuts(plates: Separation, earlier: Size, later: Size, color: Color) {
  require plates.is_reduction and earlier < later < plates.colors.size
  claim if plates.is_black(later, color) { plates.is_black(earlier, color) }
}
