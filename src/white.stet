// What a motif's white does to the colors beneath it. Here the ink counts as a color.
import ./bounds { Bounds }
import ./plane
import ./probe { Probe }
import ./shape { Shape, colored, points_of }
import ./track { Track }

// White is kept this far beyond the colors, as a share of their size, to cover their edges cleanly.
const overhang = 0.1

fn color_bounds(shapes: [Shape]) -> Bounds { bounds.around(points_of(colored(shapes))) }

// Returns how far a probe keeps from an edge. That's far more than rounding can move one, and far
// less than anyone could draw.
pub fn clearance(shapes: [Shape]) -> F64 {
  box = color_bounds(shapes)
  box.diagonal() * 1e-9 + max(box.low.length(), box.high.length()) * plane.rounding
}

// Cuts off white that's far from every color, where rounding would be more than the clearance.
pub fn trimmed(take shapes: List<Shape>) -> List<Shape> {
  box = color_bounds(shapes)
  reach = box.grown(box.diagonal() * overhang)
  for edit shape in shapes {
    if shape.is_white() { shape.rings = shape.rings.map(ring => reach.clip(ring)) }
  }

  shapes
}

// Leaves out each white shape, and each outline of one, that has no color beneath it. The white has
// to be trimmed.
pub fn without_idle(take shapes: List<Shape>) -> List<Shape> {
  if not shapes.any(shape => shape.is_white()) { return shapes }

  // Each white outline is first tried as a shape of its own. That finds a stray part of a path, but
  // not a border, whose two outlines both go around the colors.
  var parts = List<Shape>(), owners = List<Size>()
  for number, shape in shapes {
    if shape.is_white() {
      for ring in shape.rings { parts.push(Shape { rings: [ring], paint: :ground }) }
    } else {
      parts.push(shape)
    }

    owners.grow_to(parts.size, number)
  }

  for edit shape in shapes {
    if shape.is_white() { shape.rings.clear() }
  }

  for at in over_color(parts).keys().sorted() { shapes[owners[at]].rings += parts[at].rings }

  busy = over_color(shapes)
  var kept = List<Shape>()
  for number, shape in take shapes {
    if not shape.is_white() or busy.has(number) { kept.push(shape) }
  }

  kept
}

// Returns the positions of the white shapes that have some color beneath them. Where two shapes
// overlap, one of them covers a part of the other's edge.
fn over_color(shapes: [Shape]) -> Set<Size> {
  offset = clearance(shapes)
  var found = Set<Size>(), colors = Probe(shapes, number => not shapes[number].is_white())
  for number, shape in shapes {
    if not shape.is_white() { continue }
    follow_edges(edit colors, shape, offset, covering => {
      if covering.first() is some(other) and other < number { found.add(number) }
    })
  }

  var whites = Probe(shapes, number => shapes[number].is_white() and not found.has(number))
  for number, shape in shapes {
    if shape.is_white() { continue }
    follow_edges(edit whites, shape, offset, covering => {
      for other in covering {
        if other > number { found.add(other) }
      }
    })
  }

  found
}

fn follow_edges(edit walker: Probe, shape: Shape, offset: F64, visit: fn([Size])) {
  for ring in shape.rings {
    path = Track(ring)
    for side in [offset, -offset] { walker.follow(path, side, (_, covering) => visit(covering)) }
  }
}
