// Finds the outline of what a motif's solid white leaves showing.
import ./bounds
import ./fading
import ./motif { Shape }
import ./outline { Ring }
import ./probe { Probe }
import ./track { Span, Track }
import ./white

// Curves are drawn as short lines, so two copies of one curve can leave slivers between them that
// the drawing doesn't have. As shares of the ring's size, such lines and slivers are shorter than
// the first of these, and the slivers are thinner than the second.
const short = 0.05
const thin = 1e-4

// Gaps up to this share of what shows of a ring are ignored. Fine crosshatching has millions.
const negligible_gap = 1.0 / 500.0

fn is_solid_white(shape: Shape) -> Bool { shape.is_white() and shape.opacity == 1.0 }

// Returns the parts of the shapes' edges that border on something that shows, or none if no white
// could hide anything. They're only for measuring: a part of a ring goes there and back, and fills
// nothing. Each has the paint of the farthest back shape that it borders on.
pub fn shown_edges(shapes: [Shape]) -> List<Shape>? {
  if not shapes.any(is_solid_white) { return none }

  clearance = white.clearance(shapes)
  var probe = Probe(shapes, number => matters(shapes[number])), edges = List<Shape>()
  for shape in shapes {
    if not matters(shape) { continue }
    for ring in shape.rings {
      path = Track(ring)
      size = bounds.around(ring).diagonal()
      var spans = List<Span>(), seen = shapes.size
      for side in [1.0, -1.0] {
        found = probe.spans_where(path, side * clearance, covering => {
          top = top_color(shapes, covering) else return false
          seen = min(seen, top)
          true
        })

        for span in found {
          if span.length() <= clearance { continue }
          if max(span.length(), path.edge_length(span.middle())) < size * short {
            probe.move_to(path.beside(span.middle(), side * size * thin))
            if top_color(shapes, probe.covering()) is none { continue }
          }

          spans.push(span)
        }
      }

      if not spans.is_empty() { edges.push(shapes[seen].with_rings(joined(path, spans))) }
    }
  }

  edges
}

// See-through white hides nothing.
fn matters(shape: Shape) -> Bool { not shape.is_white() or is_solid_white(shape) }

// Given the shapes over a spot, returns the front one whose color can be seen there. Solid white
// hides what's beneath it in its own see-through group, and only veils the rest.
fn top_color(shapes: [Shape], covering: [Size]) -> Size? {
  var rest = covering
  while rest.last() is some(top) {
    if not shapes[top].is_white() { return top }

    groups = shapes[top].groups
    rest =
      rest[..rest.partition_point(at => fading.shared(shapes[at].groups, groups) < groups.size)]
  }

  none
}

// A ring that shows all the way round is left as it is, so it's measured as if there were no white.
fn joined(path: Track, spans: [Span]) -> List<Ring> {
  var box = bounds.empty
  for span in spans {
    box = box.with(path.at(span.from)).with(path.at(span.middle()))
  }

  gap = box.diagonal() * negligible_gap
  var runs = List<Span>()
  for span in spans.sorted_by(span => span.from) { track.add_span(edit runs, span, bridging: gap) }
  if runs is [only] and path.whole().length() - only.length() <= gap { return [path.ring] }

  runs.map(run => {
    points = path.points(run)
    points + points[1..points.size - 1].reversed()
  })
}
