// The plain shape that stands in for a motif where it's too small for its detail to print.
import math { pi, tau }
import ./motif { Paint, Shape }
import ./outline { Ring }
import ./plane { Point, point }

const sectors = 120

// The outline may stray by this share of its radius, which leaves a few dozen corners.
const roughness = 0.02

// Returns one outline in one paint, for shapes that are centered in the circle of radius 1.
pub fn of(shapes: [Shape]) -> Shape {
  inked = shapes.filter(shape => shape.paint != :ground)
  ring = outline.simplify(outermost(inked.flat_map(motif.edge_points)), roughness)
  Shape { rings: [ring], paint: commonest_paint(shapes) else inked[0].paint }
}

// Returns the farthest point in each direction from the center. That works however a motif is
// divided into shapes, and fills in its holes.
fn outermost(points: [Point]) -> Ring {
  var farthest = List<Point?>.filled(sectors, none)
  for z in points {
    sector = ((z.angle() + pi) / tau * F64(sectors)).to_int() else panic("an angle is finite")
    edit best = farthest[sector % sectors]
    if z.length() > (best?.length() else 0.0) { best = z }
  }

  farthest.filter_map(z => z)
}

// Returns the paint that shows most, other than the ground, or none if the motif is all hairlines.
fn commonest_paint(shapes: [Shape]) -> Paint? {
  var seen = List<Paint>()
  for row in -12..=12 {
    for column in -12..=12 {
      z = point(F64(column), F64(row)) / 12.5
      top = shapes.last_where(shape => covers(shape, z)) else continue
      if top.paint != :ground { seen.push(top.paint) }
    }
  }

  seen.max_by(paint => seen.count(other => other == paint))
}

fn covers(shape: Shape, z: Point) -> Bool {
  turns = outline.winding(shape.rings, z)
  if shape.is_even_odd { turns % 2 != 0 } else { turns != 0 }
}
