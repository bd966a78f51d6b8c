// Finds which of a motif's paints can be seen, and which other shapes hide completely. A shape can
// peep out from under another that follows the same curve, and such a sliver doesn't count.
// sliver.stet says why the rule for that isn't the one for a motif's size.
import math { tau }
import ./plane { Point }
import ./probe { Probe, clearance }
import ./shape { Paint, Shape, colored }
import ./sliver
import ./track { Track }

// Returns the paints that show, other than the ground, given a motif that's fitted to its tile.
// Whatever shows of a shape is bordered by its own edges, or by those of solid shapes.
pub fn paints(shapes: [Shape], radius: F64) -> Set<Paint> {
  var shown = Set<Paint>(), unseen = Set.of(colored(shapes).map(shape => shape.paint))
  var walker = Probe(shapes, _ => true), scout = copy walker
  width = sliver.thickness_on_plates(radius)
  for shape in shapes {
    for ring in shape.rings {
      if unseen.is_empty() { return shown }
      if shape.opacity < 1.0 and not unseen.has(shape.paint) { break }

      path = Track(ring)
      for side in [1.0, -1.0] {
        walker.follow(path, side * clearance, (span, covering) => {
          if span.length() <= clearance { return }
          for number in covering {
            paint = shapes[number].paint
            if not unseen.has(paint) or is_hidden(shapes, number, covering) { continue }

            // It's no sliver if it's wide here, or if nothing that hides it is near.
            inside = path.beside(span.middle(), side * width * 0.51)
            is_wide = holds_around(edit scout, inside, width / 2.0, over => {
              over.has(number) and not is_hidden(shapes, number, over)
            })

            if is_wide or holds_around(edit scout, path.at(span.middle()), width, over => {
              not is_hidden(shapes, number, over)
            }) {
              shown.add(paint)
              unseen.swap_remove(paint)
            }
          }
        })
      }
    }
  }

  shown
}

// Whether any of the shapes over a spot would hide this one there.
fn is_hidden(shapes: [Shape], number: Size, covering: [Size]) -> Bool {
  for other in reverse covering {
    if other <= number { break }
    if shapes[other].hides(shapes[number]) { return true }
  }

  false
}

// Whether the shapes over each spot of a small circle pass the test.
fn holds_around(edit scout: Probe, center: Point, radius: F64, test: fn([Size]) -> Bool) -> Bool {
  circle = List.filled_by(8, i => center + plane.direction(tau * F64(i) / 8.0) * radius)
  failing = scout.spans_where(Track(circle), clearance, covering => not test(covering))
  failing.all(span => span.length() <= clearance)
}
