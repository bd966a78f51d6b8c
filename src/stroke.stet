// Turns a stroked line into the outline of the ink that it lays down. An SVG stroke has one width
// all along, but an outline can be bent, and so it tapers with its tile.
import math { pi }
import ./outline { Ring }
import ./plane { Point, direction, point }

pub type Cap = butt | round | square
pub type Join = miter | round | bevel

// The defaults are SVG's.
pub data Stroke { width: F64 = 1.0, cap: Cap = :butt, join: Join = :miter, miter_limit: F64 = 4.0 }

// A turn of less than this many radians is taken as part of a smooth curve.
const gentle_turn = 0.1

// Returns rings that cover the stroke when they're filled by the nonzero rule.
pub fn Stroke.outline(self, line: [Point], is_closed: Bool) -> List<Ring> {
  // Between points that all but coincide, the line's direction would be only rounding error.
  nearest = @width * 1e-6
  var points = Ring()
  for z in line {
    if points.is_empty() or z.distance_to(points[points.size - 1]) > nearest { points.push(z) }
  }

  if is_closed and points.size > 1 and points[0].distance_to(points[points.size - 1]) <= nearest {
    _ = points.pop()
  }

  match points {
    [] => []
    [dot] => [@cap_at(dot, point(1.0, 0.0)) + @cap_at(dot, point(-1.0, 0.0))]
    _ if is_closed => [@closed_edge(points), @closed_edge(points.reversed())]
    else => [@open_edge(points) + @open_edge(points.reversed())]
  }
}

fn Stroke.closed_edge(self, points: [Point]) -> Ring {
  var edge = Ring()
  for i, z in points {
    edge += @join_at(
      z,
      z - points[(i - 1).floor_mod(points.size)],
      points[(i + 1) % points.size] - z,
    )
  }

  edge
}

// Follows the left edge of the line, and goes around its far end.
fn Stroke.open_edge(self, points: [Point]) -> Ring {
  var edge = Ring()
  last = points.size - 1
  for i in 1..last {
    edge += @join_at(points[i], points[i] - points[i - 1], points[i + 1] - points[i])
  }

  edge + @cap_at(points[last], points[last] - points[last - 1])
}

// Returns the way from the middle of the stroke to its left edge.
fn Stroke.to_left(self, heading: Point) -> Point {
  point(heading.y, -heading.x) * (@width / 2.0 / heading.length())
}

fn Stroke.cap_at(self, end: Point, heading: Point) -> List<Point> {
  left = @to_left(heading)
  ahead = left * point(0.0, 1.0)
  match @cap {
    :butt => [end + left, end - left]
    :square => [end + left + ahead, end - left + ahead]
    :round => swing(end, left, pi)
  }
}

// Returns the points of the left edge where the line turns from one segment to the next.
fn Stroke.join_at(self, corner: Point, before: Point, after: Point) -> List<Point> {
  // This is positive if the left edge is on the outside, as both are where the line doubles back.
  angle = (after / before).angle()
  turn = if angle == -pi { pi } else { angle }
  left = @to_left(before)
  next_left = @to_left(after)
  miter_ratio = 1.0 / (turn / 2.0).cos()
  miter = corner + left * direction(turn / 2.0) * miter_ratio

  if turn < 0.0 {
    // If the edges don't cross near the corner, a detour through it keeps the overlap filled.
    overlap = @width / 2.0 * (turn / 2.0).tan().abs()
    is_near = 2.0 * overlap <= min(before.length(), after.length())
    return if is_near { [miter] } else { [corner + left, corner, corner + next_left] }
  }

  if turn < gentle_turn { return [miter] }

  match @join {
    :miter if miter_ratio <= @miter_limit => [miter]
    :miter | :bevel => [corner + left, corner + next_left]
    :round => swing(corner, left, turn)
  }
}

// Returns the points that the end of an arm passes as it turns about `center`.
fn swing(center: Point, arm: Point, angle: F64) -> List<Point> {
  steps = 24
  List.filled_by(steps + 1, step => center + arm * direction(angle * F64(step) / F64(steps)))
}
