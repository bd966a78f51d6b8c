// Says how thick a sliver can be at each spot. Curves are drawn as short lines, so two copies of
// one curve can leave slivers between them that the drawing doesn't have.
import ./artwork { Artwork }
import ./bounds
import ./edge_tree { Edge, EdgeTree }
import ./outline
import ./plane { Point }
import ./segment { RoughEdge }
import ./shape { Shape }

// A sliver may be this many times as thick as the lines stray from their curve, which allows for an
// edge that crosses it at a slant.
const leeway = 1.25

// It may be thicker again by this share of an outline's size, since editors round their nodes, and
// their circles aren't quite round.
const thin = 1e-4

// An edge that's shorter than this share of its ring's size may be part of a curve.
const short = 0.05

// For each edge, `strays` has how far it is from its curve, and `reaches` how far off that matters.
pub type Fringe { edges: EdgeTree, strays: List<F64>, reaches: List<F64> }

pub fn Fringe.of(drawn: Artwork) -> Fringe {
  // Only white leaves slivers that matter.
  Fringe.along(if drawn.shapes.any(shape => shape.is_white()) { drawn.curves[..] } else { [] })
}

// Once a motif is fitted, its curves are no longer known. This allows for smoothing them.
pub fn Fringe.of_fitted(shapes: [Shape]) -> Fringe {
  Fringe.along(shapes.flat_map(shape => shape.rings.map(ring => {
    longest = bounds.around(ring).diagonal() * short
    segment.around(ring).filter(line => line.length() < longest).map(line => line.rough())
  })))
}

fn Fringe.along(outlines: [List<RoughEdge>]) -> Fringe {
  var edges = List<Edge>(), strays = List<F64>(), reaches = List<F64>()
  for lines in outlines {
    size = bounds.around(lines.map(line => line.start)).diagonal()
    for line in lines {
      edges.push(Edge { start: line.start, end: line.end, owner: edges.size })
      strays.push(line.stray)
      reaches.push(thickness(line.stray, size))
    }
  }

  Fringe { edges: EdgeTree(edges, reaches), strays, reaches }
}

fn thickness(stray: F64, size: F64) -> F64 { stray * leeway + size * thin }

// Returns how thick a sliver can be at a point of an outline of this size, or none if no curve is
// near.
pub fn Fringe.thickness_at(self, z: Point, size: F64) -> F64? {
  var stray = -1.0
  @edges.each_near(z, z, edge => {
    if @strays[edge.owner] > stray
        and outline.distance_to_segment(z, edge.start, edge.end) <= @reaches[edge.owner] {
      stray = @strays[edge.owner]
    }
  })

  if stray < 0.0 { none } else { thickness(stray, size) }
}

// Returns how thick a sliver can be anywhere in a drawing of this size.
pub fn Fringe.greatest_thickness(self, size: F64) -> F64 {
  thickness(@strays.max_by(stray => stray) else 0.0, size)
}
