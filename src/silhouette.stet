// The plain shape that stands in for a motif where it's too small for its detail to print.
import math { pi, tau }
import ./border { Border }
import ./fading { Group }
import ./outline { Ring }
import ./plane { Point }
import ./shape { Paint, Shape, without_lone_groups }
import ./survey

const sectors = 120

// The outline may stray by this share of its radius, which leaves a few dozen corners.
const roughness = 0.02

// Nor may it stray by more than this share of its breadth, or a slender one would be flattened.
const thinning = 0.25

// Returns one outline in one paint, given the shapes and their border, which is centered in the
// circle of radius 1.
pub fn of(shapes: [Shape], shown: Border) -> Shape {
  points = shown.rings.flat_map(ring => outline.edge_points(ring))
  var edge = outermost(points)

  // Thin dashes in a row lie in so few directions that their outermost points may be in line.
  breadth = outline.breadth(edge)
  if breadth < roughness and breadth < thinning * outline.breadth(points) { edge = kite(points) }

  ring = outline.simplify(edge, min(roughness, thinning * outline.breadth(edge)))
  first = shapes[shown.first_shape else panic("something shows")]
  (paint, opacity) =
    overall_paint(shapes, shown, first.paint) else (first.paint, opacity_alone(first))
  Shape { rings: [ring], paint, opacity }
}

fn opacity_alone(shape: Shape) -> F64 { without_lone_groups([shape])[0].opacity }

// Returns the farthest point in each direction from the center. That works however a motif is
// divided into shapes, and fills in its holes.
fn outermost(points: [Point]) -> Ring {
  var farthest = List<Point?>.filled(sectors, none)
  for z in points {
    sector = ((z.angle() + pi) / tau * F64(sectors)).to_int() else panic("an angle is finite")
    edit best = farthest[sector % sectors]
    if z.length() > (best?.length() else 0.0) { best = z }
  }

  farthest.filter_map(z => z)
}

// Returns the two ends of a slender motif, with its farthest point on each side.
fn kite(points: [Point]) -> Ring {
  start = points.max_by(z => z.length()) else return []
  end = points.max_by(z => z.distance_to(start)) else start
  left = points.min_by(z => (end - start).cross(z)) else start
  right = points.max_by(z => (end - start).cross(z)) else start
  [start, left, end, right]
}

// Returns the paint that shows most, other than the ground, and how opaque the motif is on average
// where it shows. Returns none if what shows is too thin to have any area.
fn overall_paint(shapes: [Shape], shown: Border, first: Paint) -> (Paint, F64)? {
  is_solid = shapes.all(shape => shape.opacity == 1.0 and shape.groups.is_empty())
  if is_solid and shapes.all(shape => shape.is_white() or shape.paint == first) {
    return (first, 1.0)
  }

  var amounts = List.filled(shapes.size, 0.0), shown_area = 0.0
  survey.each_piece(shapes, shown, (area, covering) => {
    var shows = false
    each_share(shapes, covering, (number, share) => {
      amounts[number] += area * share
      shows = true
    })

    if shows { shown_area += area }
  })

  if shown_area == 0.0 { return none }

  var totals = Map<Paint, F64>()
  for number, shape in shapes { totals.get_or_insert(shape.paint, 0.0) += amounts[number] }
  most = try totals.entry_list().max_by(entry => entry.value)
  (most.key, min(totals.values().sum() / shown_area, 1.0))
}

// Given the shapes over a spot, passes on each that shows there and isn't white, with its share of
// the color.
fn each_share(shapes: [Shape], covering: [Size], visit: fn(Size, F64)) {
  // Each group that we're in lets a share pass, to the shapes beneath it, whatever its own cover.
  var uncovered = 1.0, open: [Group] = [], passing = List<F64>()
  for number in reverse covering {
    shape = shapes[number]
    kept = fading.shared(open, shape.groups)
    uncovered += passing[kept..].sum()
    passing.truncate(kept)
    for group in shape.groups[kept..] {
      passing.push(uncovered * (1.0 - group.opacity))
      uncovered *= group.opacity
    }

    open = shape.groups
    if not shape.is_white() and uncovered > 0.0 { visit(number, uncovered * shape.opacity) }

    uncovered *= 1.0 - shape.opacity
    if uncovered == 0.0 and open.is_empty() { break }
  }
}
