// What the tests of several modules share: counts, colors, small drawings, and ways to fit them.
import colors { Color }
import ./disk { CentralTile }
import ./drawing { Design }
import ./motif { Motif }
import ./palette { Palette }
import ./paper { Paper }
import ./pattern { Count, Pattern }
import ./shape { Paint }
import ./svg/document
import ./tiling { Tiling }

pub table Counts | sides: Count | meet: Count {
  pentagons      | 5            | 4
  triangles      | 3            | 7
  spikes         | 3            | 1000
  heptagons      | 7            | 3
  squares        | 4            | 5
  roundish       | 30           | 3
  rounder        | 40           | 3
}

pub fn Counts.pattern(self) -> Pattern {
  Pattern(@sides, @meet) catch _ { panic("the counts are hyperbolic") }
}

pub fn Counts.tile(self) -> CentralTile { CentralTile(@pattern()) }

pub fn color(name: Str) -> Color { colors.parse(name) else panic("the color is misspelled") }

pub const red = Paint.fixed(colors.rgb(255, 0, 0))

pub const round = "<circle r='50'/>"

// These are the steps of a path around the left half of that disk.
pub const left_half = "M0-50A50 50 0 0 0 0 50Z"

// A turned drawing's shared edges differ by rounding, which mustn't leave a sliver that counts.
pub fn turned(degrees: i8, body: Str) -> Text { "<g transform='rotate({degrees})'>{body}</g>" }

// Reads the body of an SVG file, and fits it to the central tile.
pub fn fit(body: Str, counts: Counts = :pentagons) -> Motif {
  Motif.fit(document.read("<svg>{body}</svg>"), counts.tile(), 0.0)
}

// The motif has to have been fitted for the same counts.
pub fn design_of(
  take fitted: Motif,
  sheet: Paper,
  counts: Counts = :pentagons,
  take paints: Palette = palette.deep_water,
) -> Design {
  tiles = Tiling(counts.pattern(), sheet.smallest)
  Design { tiling: tiles, motif: fitted, paper: sheet, palette: paints }
}
