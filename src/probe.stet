// A point that moves over some shapes, and keeps track of which ones cover it, by counting the
// edges that it crosses. It follows an outline a hair to one side, so it's never on an edge, even
// where several shapes share one.
import ./bounds
import ./cover { Cover, Crossing }
import ./edge_tree { Edge, EdgeTree }
import ./outline
import ./plane { Point, point }
import ./shape { Shape }
import ./track { Span, Track }

// Outlines are followed at this distance, where shapes are about as large as the disk. It's far
// more than rounding can move an edge, and far too little to draw or print.
pub const clearance = 1e-9

// A long, slanting edge would have a box that's mostly empty, so it's cut into pieces that are at
// most this share of its ring's size.
const longest_piece = 1.0 / 24.0

// Boxes are grown by this share of the largest coordinate, so that rounding can't hide an edge.
const slack = 1e-14

// Shapes are known by their positions in the list that the probe was made from.
pub type Probe { edges: EdgeTree, at: Point, over: Cover }

// Makes a probe that notices only the shapes whose positions pass the test.
pub fn Probe.new(shapes: [Shape], is_noticed: fn(Size) -> Bool) -> Probe {
  var edges = List<Edge>(), extent = 0.0
  for number, shape in shapes {
    if not is_noticed(number) { continue }
    for ring in shape.rings {
      points = outline.subdivided(ring, bounds.around(ring).diagonal() * longest_piece)
      edge_tree.add_ring(edit edges, points, owner: number)
      for z in points { extent = max(extent, z.length()) }
    }
  }

  Probe {
    edges: EdgeTree(edges, List.filled(shapes.size, extent * slack)),
    at: plane.direction(1.0) * (2.0 * extent),
    over: Cover(shapes),
  }
}

// Returns the shapes over the probe, from back to front.
pub fn Probe.covering(self) -> [Size] { @over.shapes }

pub fn Probe.move_to(edit self, end: Point) {
  @travel(end, (_, _) => {})
}

// Goes around the track, `offset` to its right, and passes on each span with the shapes over it.
pub fn Probe.follow(edit self, path: Track, offset: F64, visit: fn(Span, [Size])) {
  for i, start in path.ring {
    end = outline.after(path.ring, i)
    (from, to) = (path.distances[i], path.distances[i + 1])
    if from == to { continue }

    // The odd numbers keep the probe's own corners off the edges that meet this one. Along a smooth
    // curve, the last edge has left it near enough to go straight on.
    heading = (end - start) / start.distance_to(end)
    is_beside_edge = ((@at - start) / (heading * offset)).distance_to(point(0.0, 1.0)) < 0.7
    if not is_beside_edge {
      @move_to(start + heading * point(0.371_9 * offset.abs(), offset))
    }

    var reached = from
    @travel(end + heading * point(-0.613_7 * offset.abs(), offset), (share, covering) => {
      next = if share == 1.0 { to } else { from + (to - from) * share }
      if next > reached {
        visit(Span { from: reached, to: next }, covering)
        reached = next
      }
    })
  }
}

// Returns the longest spans of such a journey on which the shapes over the probe pass the test.
pub fn Probe.spans_where(
  edit self,
  path: Track,
  offset: F64,
  test: fn([Size]) -> Bool,
) -> List<Span> {
  var spans = List<Span>()
  @follow(path, offset, (span, covering) => {
    if test(covering) { track.add_span(edit spans, span, bridging: 0.0) }
  })

  spans
}

// Calls `arrive` just before each crossing, and at the end, with the share of the way that's done.
pub fn Probe.travel(edit self, end: Point, arrive: fn(F64, [Size])) {
  var crossings = @crossings_to(end)

  // A share is never negative, so its bits are in the same order, and those sort faster.
  crossings.sort_by_int(crossing => Int(crossing.at.abs().bits()))
  for crossing in crossings {
    arrive(crossing.at, @over.shapes)
    @over.cross(crossing)
  }

  arrive(1.0, @over.shapes)
  @at = end
}

fn Probe.crossings_to(self, end: Point) -> List<Crossing> {
  var found = List<Crossing>()

  // Each point is put on one side of a line or the other, and never on it. So if the probe passes
  // right through a corner, or stops right on an edge, that still counts just once.
  way = end - @at
  @edges.each_near(@at, end, edge => {
    if (way.cross(edge.start - @at) > 0.0) == (way.cross(edge.end - @at) > 0.0) { return }

    along = edge.end - edge.start
    (before, after) = (along.cross(@at - edge.start), along.cross(end - edge.start))
    if (before > 0.0) == (after > 0.0) { return }

    turns = if after > 0.0 { 1 } else { -1 }
    found.push(Crossing { at: before / (before - after), shape: edge.owner, turns })
  })

  found
}
