// Finds what shows of a motif or a tracing.
import ./artwork { Artwork, Unfit }
import ./border { Border }
import ./carving
import ./fringe { Fringe }
import ./outline { Ring }
import ./plane
import ./shape { Shape, colored, points_of, reshaped, without_lone_groups }
import ./white

// The shapes to draw. `carved` is their border, if they have white that could hide anything.
pub type Picture { pub readonly shapes: List<Shape>, carved: Border? = none }

pub fn Picture.of(drawn: Artwork) -> Picture {
  shapes = without_blanks(drawn.shapes)
  if shapes.is_empty() { return Picture { shapes } }

  fringe = Fringe.of(drawn)
  found = carving.of(shapes, fringe) else return Picture { shapes }

  // A shape that white hides but for slivers is left out, since the motif's scale could make those
  // print.
  if not found.border.is_empty() and found.without_slivered(shapes, fringe) is some(others) {
    rest = without_blanks(others)
    return Picture { shapes: rest, carved: carving.of(rest, fringe)?.border }
  }

  Picture { shapes, carved: found.border }
}

// It's empty if nothing shows.
pub fn Picture.border(self) -> Border { @carved else Border.around(@shapes) }

// Returns the picture with the same change made to each ring, of its shapes and of its border.
pub fn Picture.reshaped(self, change: fn(Ring) -> Ring) -> Picture {
  Picture { shapes: reshaped(@shapes, change), carved: @carved?.reshaped(change) }
}

pub fn Picture.scaled(self, scale: F64) -> Picture { @reshaped(ring => ring.map(z => z * scale)) }

// Leaves out what would take up room in the tile and show nothing: outlines that have no area, such
// as an editor's stray points, and white that has nothing under it, such as a page's background.
fn without_blanks(drawn: [Shape]) -> List<Shape> {
  if not points_of(drawn).all(plane.is_workable) { fail Unfit.too_large }

  points = points_of(colored(drawn))
  extent = points.map(z => z.length()).max_by(length => length) else return []
  var shapes = List<Shape>()
  for shape in drawn {
    rings = shape.rings.filter(ring => outline.breadth(ring) > extent * plane.rounding)
    if not rings.is_empty() { shapes.push(shape.with_rings(rings)) }
  }

  if shapes.all(shape => shape.is_white()) { return [] }
  without_lone_groups(white.without_idle(white.trimmed(shapes)))
}
