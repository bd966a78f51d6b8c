// Writes the design as an SVG, a tile at a time, so that a large one needn't fit in memory.
import colors { Color }
import ./disk { CentralTile, Motion }
import ./outline { Ring }
import ./palette { Palette }
import ./paper { Paper }
import ./plane { Point }
import ./tiling { Tiling }

// How far a line may stray from the curve that it stands for, in the drawing's units.
const tolerance = 1.0

pub fn write<E>(tiling: Tiling, paper: Paper, inks: Palette, add: fn([u8]) fails E) {
  add(opening(tiling, paper, inks))
  shades = palette.shades(tiling)
  for number, tile in tiling.atlas.tiles {
    pen = Pen { motion: tile.motion, radius: paper.radius_in_units() }
    add(path([pen.trace_tile(tiling.central)], inks.ground(shades[number])) + "\n")
  }

  add("</svg>\n")
}

// The disk behind the tiles fills the rim, where they're too small to draw.
fn opening(tiling: Tiling, paper: Paper, inks: Palette) -> Text {
  width = "{paper.width.without_exponent()}mm"
  radius = whole(paper.radius_in_units())
  view = "{-radius} {-radius} {2 * radius} {2 * radius}"
  """
    <svg xmlns="http://www.w3.org/2000/svg" width="{width}" height="{width}" viewBox="{view}">
    <title>{tiling.pattern.sides}-sided tiles, {tiling.pattern.meet} to a corner</title>
    <circle r="{radius}" {fill(inks.ground(0))}/>

    """
}

// Carries outlines from the central tile to another tile's place on the page.
type Pen { motion: Motion, radius: F64 }

fn Pen.place(self, z: Point) -> Point { @motion.apply(z) * @radius }

// A motion takes circular arcs to circular arcs, so three points are enough to carry one.
fn Pen.trace_tile(self, central: CentralTile) -> Ring {
  corners = central.corners.map(corner => @place(corner))
  var ring = Ring()
  for side, middle in central.side_middles {
    end = corners[(side + 1) % corners.size]
    outline.add_arc(edit ring, corners[side], @place(middle), end, tolerance)
  }

  ring
}

fn path(rings: [Ring], color: Color) -> Text {
  var steps = ""
  for ring in rings { add_steps(edit steps, ring) }
  "<path {fill(color)} d=\"{steps}\"/>"
}

// Each step is the difference between two rounded points, so rounding errors don't add up.
fn add_steps(edit steps: Text, ring: Ring) {
  var x = whole(ring[0].x), y = whole(ring[0].y)
  steps.add("M{x} {y}l")
  for z in ring[1..] {
    for step in [whole(z.x) - x, whole(z.y) - y] {
      if step >= 0 { steps.push(' ') }
      steps.add_int(step)
    }

    x = whole(z.x)
    y = whole(z.y)
  }

  steps.push('z')
}

fn whole(coordinate: F64) -> Int {
  coordinate.round().to_int() else panic("a point is on the page")
}

// Some editors and cutters don't read eight-digit colors, so opacity has its own attribute.
fn fill(color: Color) -> Text {
  opaque = "fill=\"#{(color.rgba >> 8).hex(6)}\""
  if color.alpha() == 255 { return opaque }
  "{opaque} fill-opacity=\"{(F64(color.alpha()) / 255.0).to_fixed(3)}\""
}

expect fill(colors.rgb(0, 128, 255)) == `fill="#0080ff"`
expect fill(colors.rgb(0, 0, 0).with_alpha(51)) == `fill="#000000" fill-opacity="0.200"`

test "steps are relative, and rounding doesn't build up along them" {
  var steps = ""
  add_steps(edit steps, List.filled_by(4, i => plane.point(F64(i) * 1.4, 5.0 - F64(i))))
  expect steps == "M0 5l 1-1 2-1 1-1z"
}
