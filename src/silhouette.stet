// The plain shape that stands in for a motif where it's too small for its detail to print.
import math { pi, tau }
import ./fading { Group }
import ./motif { Paint, Shape }
import ./outline { Ring }
import ./plane { Point, point }

const sectors = 120

// The outline may stray by this share of its radius, which leaves a few dozen corners.
const roughness = 0.02

// Nor may it stray by more than this share of its breadth, or a slender one would be flattened.
const thinning = 0.25

// Returns one outline in one paint, given the shapes and the edges of what shows of them, which
// is centered in the circle of radius 1.
pub fn of(shapes: [Shape], shown: [Shape]) -> Shape {
  edge = outermost(shown.flat_map(motif.edge_points))
  ring = outline.simplify(edge, min(roughness, thinning * outline.breadth(edge)))
  (paint, opacity) = overall_paint(shapes) else (shown[0].paint, opacity_alone(shown[0]))
  Shape { rings: [ring], paint, opacity }
}

fn opacity_alone(shape: Shape) -> F64 { fading.without_lone_groups([shape])[0].opacity }

// Returns the farthest point in each direction from the center. That works however a motif is
// divided into shapes, and fills in its holes.
fn outermost(points: [Point]) -> Ring {
  var farthest = List<Point?>.filled(sectors, none)
  for z in points {
    sector = ((z.angle() + pi) / tau * F64(sectors)).to_int() else panic("an angle is finite")
    edit best = farthest[sector % sectors]
    if z.length() > (best?.length() else 0.0) { best = z }
  }

  farthest.filter_map(z => z)
}

// Returns the paint that shows most, other than the ground, and how opaque the motif is on average
// where it shows. Returns none if the motif is all hairlines.
fn overall_paint(shapes: [Shape]) -> (Paint, F64)? {
  var totals = Map<Paint, F64>(), spots = 0
  for row in -12..=12 {
    for column in -12..=12 {
      here = shown_at(shapes, point(F64(column), F64(row)) / 12.5)
      if not here.is_empty() { spots += 1 }
      for (paint, share) in here { totals.get_or_insert(paint, 0.0) += share }
    }
  }

  most = try totals.entry_list().max_by(entry => entry.value)
  (most.key, totals.values().sum() / F64(spots))
}

// Returns each paint that shows at this point, other than the ground, with its share of the color.
fn shown_at(shapes: [Shape], z: Point) -> List<(Paint, F64)> {
  var shown = List<(Paint, F64)>(), uncovered = 1.0

  // Each group that we're in lets a share pass, to the shapes beneath it, whatever its own cover.
  var open = List<Group>(), passing = List<F64>()
  for shape in reverse shapes {
    if not shape.covers(z) { continue }

    kept = fading.shared(open, shape.groups)
    uncovered += passing.split_off(kept).sum()
    for group in shape.groups[kept..] {
      passing.push(uncovered * (1.0 - group.opacity))
      uncovered *= group.opacity
    }

    open = shape.groups
    if not shape.is_white() and uncovered > 0.0 {
      shown.push((shape.paint, uncovered * shape.opacity))
    }

    uncovered *= 1.0 - shape.opacity
    if uncovered == 0.0 and open.is_empty() { break }
  }

  shown
}
