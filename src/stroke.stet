// Turns a stroked line into the outline of the ink that it lays down. An SVG stroke has one width
// all along, but an outline can be bent, and so it tapers with its tile.
import math { pi }
import ./bounds
import ./outline { Ring }
import ./plane { Point, direction, point }
import ./segment { RoughEdge, Segment }
import ./sliver

pub type Cap = butt | round | square
pub type Join = miter | round | bevel

// The defaults are SVG's.
pub data Stroke { width: F64 = 1.0, cap: Cap = :butt, join: Join = :miter, miter_limit: F64 = 4.0 }

// A turn of less than this many radians is taken as part of a smooth curve.
const gentle_turn = 0.1

// Inside a bend there's no join to draw, so a polygon that stands for a curve can count as one too.
const gentle_inner_turn = 0.3

// A round cap or join is drawn as this many lines.
const swing_steps = 24

// Between points that are closer than this, a line's direction would be only rounding error.
fn Stroke.nearest(self) -> F64 { @width * 1e-6 }

// Returns rings that cover the stroke when they're filled by the nonzero rule.
pub fn Stroke.outline(self, line: [Point], is_closed: Bool) -> List<Ring> {
  nearest = @nearest()
  var points = Ring()
  for z in line {
    if points.is_empty() or z.distance_to(points[points.size - 1]) > nearest { points.push(z) }
  }

  if is_closed and points.size > 1 and points[0].distance_to(points[points.size - 1]) <= nearest {
    _ = points.pop()
  }

  match points {
    [] => []
    [dot] => [@cap_at(dot, point(1.0, 0.0)) + @cap_at(dot, point(-1.0, 0.0))]
    _ if is_closed => [@closed_edge(points), @closed_edge(points.reversed())]
    else => [@open_edge(points) + @open_edge(points.reversed())]
  }
}

// Returns the edges of a line's outline that may stray from the true stroke's. They do so where the
// line is curved, and around a round cap or join.
pub fn Stroke.rough_edges(self, rings: [Ring], line: [Segment]) -> List<RoughEdge> {
  half = @width / 2.0
  var stray = 0.0, skew = 0.0
  for piece in line {
    stray = max(stray, piece.stray())
    if piece.length() > 0.0 { skew = max(skew, 4.0 * piece.stray() / piece.length()) }
  }

  step = if @cap == :round or @join == :round { pi / F64(swing_steps) } else { 0.0 }
  rounding = half * step * step / 8.0
  var rough = List<RoughEdge>()
  for ring in rings {
    at_corner = min(half * skew, bounds.around(ring).diagonal() * sliver.greatest_skew)
    edges = segment.around(ring)
    for i, edge in edges {
      is_at_corner = is_corner(edges[(i - 1).floor_mod(edges.size)], edge)
        or is_corner(edge, outline.after(edges, i))
      allowance = stray
        + (if is_at_corner { at_corner } else { min(at_corner, half * skew * skew / 2.0) })
        + (if edge.length() <= half * step { rounding } else { 0.0 })
      if allowance > 0.0 and edge.length() > 0.0 {
        rough.push(RoughEdge { start: edge.start, end: edge.end, stray: allowance })
      }
    }
  }

  rough
}

fn is_corner(before: Segment, after: Segment) -> Bool {
  turn = (after.end - after.start) * (before.end - before.start).conjugate()
  turn.y.abs() >= turn.x * gentle_turn
}

fn Stroke.closed_edge(self, points: [Point]) -> Ring {
  joins = List.filled_by(points.size, i => {
    z = points[i]
    @join_at(z, z - points[(i - 1).floor_mod(points.size)], outline.after(points, i) - z)
  })

  edge = @connected(points + [points[0]], joins + [copy joins[0][..1]])
  edge[..edge.size - 1]
}

// Follows the left edge of the line, and goes around its far end.
fn Stroke.open_edge(self, points: [Point]) -> Ring {
  last = points.size - 1
  joins = List<List<Point>>.filled_by(points.size, i => {
    z = points[i]
    if i == 0 { return [z + @to_left(points[1] - z)] }
    if i == last { return [z + @to_left(z - points[i - 1])] }
    @join_at(z, z - points[i - 1], points[i + 1] - z)
  })

  // The caps have the two ends.
  edge = @connected(points, joins)
  edge[1..edge.size - 1] + @cap_at(points[last], points[last] - points[last - 1])
}

// Returns the left edge, given its points at each of the line's. Inside a bend that's tighter than
// the stroke, the edge runs backward, and would empty what lies beyond the bend's centers. So there
// it follows the centers, and makes a loop the other way round, which fills that.
fn Stroke.connected(self, points: [Point], joins: [List<Point>]) -> Ring {
  var edge = Ring(), backward = Ring(), centers = Ring()
  for i, join in joins {
    exit = join[join.size - 1]
    center = if i + 1 < points.size {
      crossing(points[i], exit, points[i + 1], joins[i + 1][0])
    } else {
      none
    }

    if not backward.is_empty() and (center is none or join.size > 1) {
      centers.push(join[0])
      edge.push(backward[0])
      for part in [centers[..], backward.reversed()[..], centers[..]] { edge.extend(part) }
      backward.clear()
      centers.clear()
    }

    if backward.is_empty() { edge += join }
    if center is some(z) {
      backward.push(exit)
      if centers.last() is not some(last) or z.distance_to(last) > @nearest() { centers.push(z) }
    }
  }

  edge
}

// Returns where the ways from a segment's two ends to the stroke's edge cross, if they do.
fn crossing(start: Point, from_start: Point, end: Point, from_end: Point) -> Point? {
  along = end - start
  progress = (from_end - from_start).dot(along) / along.dot(along)
  if progress < 0.0 { start + (from_start - start) / (1.0 - progress) } else { none }
}

// Returns the way from the middle of the stroke to its left edge.
fn Stroke.to_left(self, heading: Point) -> Point {
  point(heading.y, -heading.x) * (@width / 2.0 / heading.length())
}

fn Stroke.cap_at(self, end: Point, heading: Point) -> List<Point> {
  left = @to_left(heading)
  ahead = left * point(0.0, 1.0)
  match @cap {
    :butt => [end + left, end - left]
    :square => [end + left + ahead, end - left + ahead]
    :round => swing(end, left, pi)
  }
}

// Returns the points of the left edge where the line turns from one segment to the next.
fn Stroke.join_at(self, corner: Point, before: Point, after: Point) -> List<Point> {
  // This is positive if the left edge is on the outside, as both are where the line doubles back.
  angle = (after / before).angle()
  turn = if angle == -pi { pi } else { angle }
  left = @to_left(before)
  next_left = @to_left(after)
  miter_ratio = 1.0 / (turn / 2.0).cos()
  miter = corner + left * direction(turn / 2.0) * miter_ratio

  if turn < 0.0 {
    // If the edges don't cross near the corner, a detour through it keeps the overlap filled. A
    // curve would need hundreds of those, so `connected` fills its overlaps all at once.
    overlap = @width / 2.0 * (turn / 2.0).tan().abs()
    is_near = 2.0 * overlap <= min(before.length(), after.length())
    is_curve = -turn < gentle_inner_turn and max(before.length(), after.length()) < @width / 2.0
    return if is_near or is_curve { [miter] } else { [corner + left, corner, corner + next_left] }
  }

  if turn < gentle_turn { return [miter] }

  match @join {
    :miter if miter_ratio <= @miter_limit => [miter]
    :miter | :bevel => [corner + left, corner + next_left]
    :round => swing(corner, left, turn)
  }
}

// Returns the points that the end of an arm passes as it turns about `center`.
fn swing(center: Point, arm: Point, angle: F64) -> List<Point> {
  List.filled_by(swing_steps + 1, step => {
    center + arm * direction(angle * F64(step) / F64(swing_steps))
  })
}
