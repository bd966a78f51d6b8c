// Says how far a drawing's lines stray from their curves near each spot, as sliver.stet needs.
import ./artwork { Artwork }
import ./bounds
import ./edge_tree { Edge, EdgeTree }
import ./outline
import ./plane { Point }
import ./segment { RoughEdge }
import ./shape { Shape }
import ./sliver

// For each edge, `strays` has how far it is from its curve, and `reaches` how far off that matters.
pub type Fringe { edges: EdgeTree, strays: List<F64>, reaches: List<F64> }

pub fn Fringe.of(drawn: Artwork) -> Fringe {
  // Only white leaves slivers that matter.
  Fringe.along(if drawn.shapes.any(shape => shape.is_white()) { drawn.curves[..] } else { [] })
}

// Once a motif is fitted, its curves are no longer known. So any short edge is taken to be part of
// one, though with no stray.
pub fn Fringe.of_fitted(shapes: [Shape]) -> Fringe {
  Fringe.along(shapes.flat_map(shape => shape.rings.map(ring => {
    longest = bounds.around(ring).diagonal() * sliver.longest_curve_edge
    segment.around(ring).filter(line => line.length() < longest).map(line => line.rough())
  })))
}

fn Fringe.along(outlines: [List<RoughEdge>]) -> Fringe {
  var edges = List<Edge>(), strays = List<F64>(), reaches = List<F64>()
  for lines in outlines {
    size = bounds.around(lines.map(line => line.start)).diagonal()
    for line in lines {
      edges.push(Edge { start: line.start, end: line.end, owner: edges.size })
      strays.push(line.stray)
      reaches.push(sliver.thickness(line.stray, size))
    }
  }

  Fringe { edges: EdgeTree(edges, reaches), strays, reaches }
}

// Returns the greatest stray among the edges near a point, or none if no curve is near.
pub fn Fringe.stray_at(self, z: Point) -> F64? {
  var greatest: F64? = none
  @edges.each_near(z, z, edge => {
    stray = @strays[edge.owner]
    if stray > (greatest else -1.0)
        and outline.distance_to_segment(z, edge.start, edge.end) <= @reaches[edge.owner] {
      greatest = stray
    }
  })

  greatest
}

pub fn Fringe.greatest_stray(self) -> F64 { @strays.max_by(stray => stray) else 0.0 }
