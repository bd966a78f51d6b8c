// Straight edges, sorted into a tree of boxes so that those near a line can be found quickly.
import sorted
import ./bounds { Bounds }
import ./outline
import ./plane { Point, point }

// `owner` says what the edge belongs to, in whatever way suits the caller.
pub data Edge { start: Point, end: Point, owner: Size }

pub fn add_ring(edit edges: List<Edge>, ring: [Point], owner: Size) {
  for (start, end) in outline.edges(ring) { edges.push(Edge { start, end, owner }) }
}

// A node holds the edges in a range. The nodes for its halves follow it, as far as `after`.
data Node { from: Size, to: Size, box: Bounds = bounds.empty, band: Band? = none, after: Size = 0 }

// The points whose cross product with `along` is in a range. It fits slanting hatching as no box
// can.
data Band { along: Point, low: F64, high: F64 }

fn Band.around(edges: [Edge], margin: F64) -> Band {
  along = edges[0].end - edges[0].start
  var low = F64.infinity(), high = -F64.infinity()
  for edge in edges {
    (start, end) = (along.cross(edge.start), along.cross(edge.end))
    low = min(low, min(start, end))
    high = max(high, max(start, end))
  }

  Band { along, low: low - margin * along.length(), high: high + margin * along.length() }
}

fn Band.meets(self, start: Point, end: Point) -> Bool {
  (first, last) = (@along.cross(start), @along.cross(end))
  max(first, last) >= @low and min(first, last) <= @high
}

const edges_per_leaf = 8

// A band is only worth finding for edges that are longer than this share of their box.
const banded_from = 1.0 / 32.0

pub type EdgeTree { edges: List<Edge>, nodes: List<Node> = [] }

// An edge is to be found by any line that comes within its owner's margin of it.
pub fn EdgeTree.new(take edges: List<Edge>, margins: [F64]) -> EdgeTree {
  var tree = EdgeTree { edges }
  _ = tree.add_node(0, tree.edges.size, margins)
  tree
}

// Makes a tree in which to find points. Each is held as an edge of no length, whose owner is the
// point's position in the list, and has its own margin.
pub fn EdgeTree.of_points(points: [Point], margins: [F64]) -> EdgeTree {
  dots = List.filled_by(points.size, i => Edge { start: points[i], end: points[i], owner: i })
  EdgeTree(dots, margins)
}

// Returns the largest margin among the node's edges.
fn EdgeTree.add_node(edit self, from: Size, to: Size, margins: [F64]) -> F64 {
  number = @nodes.size
  @nodes.push(Node { from, to })
  var box = bounds.empty, margin = 0.0
  if to - from <= edges_per_leaf {
    for edge in @edges[from..to] {
      box = box.with(edge.start).with(edge.end)
      margin = max(margin, margins[edge.owner])
    }

    box = box.grown(margin)
  } else {
    axis = longer_axis(@edges[from..to])
    half = (to - from) / 2
    sorted.select_nth(edit @edges[from..to], half, (a, b) => a.start.dot(axis) < b.start.dot(axis))
    margin = @add_node(from, from + half, margins)
    second = @nodes.size
    margin = max(margin, @add_node(from + half, to, margins))
    box = @nodes[number + 1].box.with(@nodes[second].box.low).with(@nodes[second].box.high)
  }

  @nodes[number].after = @nodes.size
  edit node = @nodes[number]
  node.box = box
  if from < to and @edges[from].start.distance_to(@edges[from].end) > box.diagonal() * banded_from {
    node.band = Band.around(@edges[from..to], margin)
  }

  margin
}

// A few of the edges are enough to tell which way they're spread.
fn longer_axis(edges: [Edge]) -> Point {
  var starts = bounds.empty
  for sample in 0..16 { starts = starts.with(edges[sample * edges.size / 16].start) }
  size = starts.high - starts.low
  if size.x > size.y { point(1.0, 0.0) } else { point(0.0, 1.0) }
}

// Passes on each edge that's near the line between two points, and some others.
pub fn EdgeTree.each_near(self, start: Point, end: Point, visit: fn(Edge)) {
  var from = 0
  while @next_leaf(from, start, end) is some(leaf) {
    for edge in @edges[@nodes[leaf].from..@nodes[leaf].to] { visit(edge) }
    from = leaf + 1
  }
}

// Returns false only if no edge is near the point.
pub fn EdgeTree.may_be_near(self, z: Point) -> Bool { @next_leaf(0, z, z) is not none }

fn EdgeTree.next_leaf(self, from: Size, start: Point, end: Point) -> Size? {
  var number = from
  while number < @nodes.size {
    node = @nodes[number]
    if not node.meets(start, end) {
      number = node.after
    } else if node.after == number + 1 {
      return number
    } else {
      number += 1
    }
  }

  none
}

fn Node.meets(self, start: Point, end: Point) -> Bool {
  if @band is some(band) and not band.meets(start, end) { return false }
  @box.meets(start, end)
}
