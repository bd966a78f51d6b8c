// Cuts back the ink and colors that are buried under a motif's white. They may reach almost to the
// tile's edge, and where the white's edge falls in the same pixel as theirs, a browser lets a
// little of them through, as a hairline around the tile.
import math { tau }
import ./border { Border }
import ./carving
import ./fringe { Fringe }
import ./outline { Ring }
import ./plane
import ./retracing
import ./segment
import ./shape { Shape, colored, points_of }
import ./window { Window }

const sectors = 720

// These are shares of the motif's radius. Edges are sampled at the first, and the cut keeps the
// second away from them. Nearer the center than the third, an edge could pass right through a
// sector between two samples.
const spacing = 0.001
const leeway = 0.01
const core = 0.1

// Returns shapes that show the same picture, given a motif that's fitted to its tile.
pub fn without_buried_color(take shapes: List<Shape>, radius: F64) -> List<Shape> {
  if not shapes.any(shape => shape.is_white()) { return shapes }
  if points_of(colored(shapes)).is_empty() { return shapes }

  shown = carving.of(shapes, Fringe.of_fitted(shapes))?.border else return shapes
  var around = Window.of(outskirts(shown, radius))
  for edit shape in shapes {
    if shape.is_white() { continue }
    shape.rings.retain(ring => ring.size > 2)
    cut = shape.rings.map(ring => around.clip(ring))
    if cut == shape.rings { continue }

    // Outlines that were outside now run along the cut, which may cross bare ground. There they
    // cancel, but a browser would still show them.
    lines = cut.map(ring => segment.around(ring))
    shape.rings = retracing.removed(lines, shape.is_even_odd, window.error) else cut
  }

  shapes
}

// Returns a ring that's a little beyond the farthest of the border in each direction.
fn outskirts(shown: Border, radius: F64) -> Ring {
  var reach = List.filled(sectors, core * radius)
  for ring in shown.rings {
    for z in outline.subdivided(ring, spacing * radius) {
      sector = (z.angle() / tau * F64(sectors)).floor().to_int() else panic("an angle is finite")
      for corner in sector - 1..=sector + 2 {
        edit farthest = reach[corner.floor_mod(sectors)]
        farthest = max(farthest, z.length() + leeway * radius)
      }
    }
  }

  List.filled_by(sectors, i => plane.direction(tau * F64(i) / F64(sectors)) * reach[i])
}
