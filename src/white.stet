// What a motif's white does to the colors beneath it. Here the ink counts as a color.
import ./bounds { Bounds }
import ./plane { Point }
import ./probe { Probe }
import ./shape { Shape, colored, points_of }
import ./track { Track }

// White is kept this far beyond the colors, as a share of their size, to cover their edges cleanly.
const overhang = 0.1

fn color_bounds(shapes: [Shape]) -> Bounds { bounds.around(points_of(colored(shapes))) }

// Returns the probe's clearance for shapes of any size and place, such as those not yet fitted.
pub fn probing_offset(shapes: [Shape]) -> F64 {
  box = color_bounds(shapes)
  box.diagonal() * probe.clearance + max(box.low.length(), box.high.length()) * plane.rounding
}

// Whether a shape has any effect on where color can be seen. See-through white hides nothing.
pub fn matters(shape: Shape) -> Bool { not shape.is_white() or shape.is_solid_white() }

// Given the shapes over a spot that matter, returns the front one whose color can be seen there.
pub fn top_color(shapes: [Shape], covering: [Size]) -> Size? {
  var rest = covering
  while rest.last() is some(top) {
    if not shapes[top].is_white() { return top }

    // A group's shapes follow one another, so those that it hides are the last.
    beneath = rest[..rest.size - 1]
    rest = beneath[..beneath.partition_point(at => not shapes[top].hides(shapes[at]))]
  }

  none
}

// Whether some ink or color can be seen at a spot.
pub fn leaves_color_at(shapes: [Shape], z: Point) -> Bool {
  numbers: List<Size> = List.filled_by(shapes.size, number => number)
  covering = numbers.filter(number => matters(shapes[number]) and shapes[number].covers(z))
  top_color(shapes, covering) is not none
}

// Cuts off white that's far from every color, where rounding would be more than the clearance.
pub fn trimmed(take shapes: List<Shape>) -> List<Shape> {
  box = color_bounds(shapes)
  reach = box.grown(box.diagonal() * overhang)
  for edit shape in shapes {
    if shape.is_white() { shape.rings = shape.rings.map(ring => reach.clip(ring)) }
  }

  shapes
}

// Leaves out each white shape, and each outline of one, that has no color beneath it. The white has
// to be trimmed.
pub fn without_idle(take shapes: List<Shape>) -> List<Shape> {
  if not shapes.any(shape => shape.is_white()) { return shapes }

  // Each white outline is first tried as a shape of its own. That finds a stray part of a path, but
  // not a border, whose two outlines both go around the colors.
  var parts = List<Shape>(), owners = List<Size>()
  for number, shape in shapes {
    if shape.is_white() {
      for ring in shape.rings { parts.push(Shape { rings: [ring], paint: :ground }) }
    } else {
      parts.push(shape)
    }

    owners.grow_to(parts.size, number)
  }

  for edit shape in shapes {
    if shape.is_white() { shape.rings.clear() }
  }

  for at in over_color(parts).keys().sorted() { shapes[owners[at]].rings += parts[at].rings }

  busy = over_color(shapes)
  var kept = List<Shape>()
  for number, shape in take shapes {
    if not shape.is_white() or busy.has(number) { kept.push(shape) }
  }

  kept
}

// Returns the positions of the white shapes that have some color beneath them. Where two shapes
// overlap, one of them covers a part of the other's edge.
fn over_color(shapes: [Shape]) -> Set<Size> {
  offset = probing_offset(shapes)
  var found = Set<Size>(), colors = Probe(shapes, number => not shapes[number].is_white())
  for number, shape in shapes {
    if not shape.is_white() { continue }
    follow_edges(edit colors, shape, offset, covering => {
      if covering.first() is some(other) and other < number { found.add(number) }
    })
  }

  var whites = Probe(shapes, number => shapes[number].is_white() and not found.has(number))
  for number, shape in shapes {
    if shape.is_white() { continue }
    follow_edges(edit whites, shape, offset, covering => {
      for other in covering {
        if other > number { found.add(other) }
      }
    })
  }

  found
}

fn follow_edges(edit walker: Probe, shape: Shape, offset: F64, visit: fn([Size])) {
  for ring in shape.rings {
    path = Track(ring)
    for side in [offset, -offset] { walker.follow(path, side, (_, covering) => visit(covering)) }
  }
}
