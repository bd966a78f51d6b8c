// Outlines as lists of points: following a circular arc, and dropping points that wouldn't show.
import ./plane { Point }

// A closed outline. Its last point is joined to its first.
pub type Ring = List<Point>

// Returns the item that follows the one at a position, where the first follows the last.
pub fn after<T: Plain>(items: [T], at: Size) -> T {
  if at + 1 < items.size { items[at + 1] } else { items[0] }
}

// Goes through the start and the end of each of a ring's edges, in order.
pub fn edges(ring: [Point]) -> Edges { Edges { ring } }

pub type Edges { ring: [Point], done: Size = 0 }

pub Edges is Iterator {
  fn next(edit self) -> (Point, Point)? {
    if @done >= @ring.size { return none }

    edge = (@ring[@done], after(@ring, @done))
    @done += 1
    edge
  }
}

test "a ring's last edge goes back to its start" {
  (a, b, c) = (plane.point(0.0, 0.0), plane.point(1.0, 0.0), plane.point(0.0, 1.0))
  expect edges([a, b, c]).list() == [(a, b), (b, c), (c, a)]
  expect edges([a]).list() == [(a, a)] and edges([]).count() == 0
}

// Adds points along the circular arc from `start` through `middle` to `end`, so that straight lines
// between them stay within `tolerance` of it. It adds `start`, and leaves `end` for the next arc.
pub fn add_arc(edit ring: Ring, start: Point, middle: Point, end: Point, tolerance: F64) {
  ring.push(start)

  // So short an arc can't show, and its shape would be mostly rounding error.
  chord = end - start
  if chord.length() < tolerance * 1e-4 { return }

  // Wherever `middle` is, the path turns there by half of the arc's angle.
  before = middle - start
  after = end - middle
  quarter_tangent = before.cross(after) / (before.length() * after.length() + before.dot(after))
  bulge = chord.length() / 2.0 * quarter_tangent.abs()
  if not bulge > tolerance { return }

  // Cutting an arc in n leaves each piece at most 1.25 / n² of the bulge for a half circle, and
  // 2.5 / n² for a whole one.
  pieces = (2.5 * bulge / tolerance).sqrt().ceil().to_int() else panic("an arc stays on the page")
  half_angle = 2.0 * quarter_tangent.atan()
  for piece in 1..pieces {
    ring.push(start + plane.along_arc(chord, half_angle, F64(piece) / F64(pieces)))
  }
}

// In hatching, the farthest point is always near one end of a span, so splitting there would take
// quadratic time. After this many splits a span is halved instead, which may keep a few more
// points.
const deepest_free_split = 32

// Returns some of the ring's points, such that the others are within `tolerance` of the new ring.
// This is the Douglas-Peucker method.
pub fn simplify(ring: [Point], tolerance: F64) -> Ring {
  var kept = Ring()
  if ring.is_empty() { return kept }

  var spans: List<(Int, Int, Int)> = [(0, ring.size, 0)]
  while spans.pop() is some((from, to, depth)) {
    var farthest = from, distance = tolerance
    for at in from + 1..to {
      gap = distance_to_segment(ring[at], ring[from], ring[to % ring.size])
      if gap > distance {
        farthest = at
        distance = gap
      }
    }

    if farthest == from {
      kept.push(ring[from])
    } else {
      split = if depth < deepest_free_split { farthest } else { (from + to) / 2 }
      spans.push((split, to, depth + 1))
      spans.push((from, split, depth + 1))
    }
  }

  kept
}

// Returns how far the ring strays from the line between its two ends, which are found by going to
// the farthest point twice. That's 0 just if all of its points are on one line.
pub fn breadth(ring: [Point]) -> F64 {
  start = ring.max_by(z => z.distance_to(ring[0])) else return 0.0
  end = ring.max_by(z => z.distance_to(start)) else return 0.0
  var widest = 0.0
  for z in ring { widest = max(widest, distance_to_segment(z, start, end)) }
  widest
}

// Returns how many times the rings go around the point, with the two directions canceling out.
pub fn winding(rings: [Ring], z: Point) -> Int {
  var turns = 0
  for ring in rings {
    for (start, end) in edges(ring) {
      side = (end - start).cross(z - start)
      if start.y <= z.y < end.y and side > 0.0 { turns += 1 }
      if end.y <= z.y < start.y and side < 0.0 { turns -= 1 }
    }
  }

  turns
}

pub fn is_filled(turns: Int, is_even_odd: Bool) -> Bool {
  if is_even_odd { turns % 2 != 0 } else { turns != 0 }
}

// Returns the same outline, with its edges cut into pieces that are no longer than `longest`.
pub fn subdivided(ring: [Point], longest: F64) -> Ring {
  var points = Ring()
  for (start, end) in edges(ring) {
    along = end - start
    points.push(start)
    if along.length() <= longest { continue }

    pieces = (along.length() / longest).ceil().to_int() else panic("an edge is finite")
    for piece in 1..pieces { points.push(start + along * (F64(piece) / F64(pieces))) }
  }

  points
}

pub fn distance_to_segment(z: Point, start: Point, end: Point) -> F64 {
  along = end - start
  progress = (z - start).dot(along)
  if progress <= 0.0 { return z.distance_to(start) }
  if progress >= along.dot(along) { return z.distance_to(end) }
  (z - start).cross(along).abs() / along.length()
}

// Returns closely spaced points along a ring that's in the circle of radius 1.
pub fn edge_points(ring: [Point]) -> List<Point> {
  var points = List<Point>()
  for (start, end) in edges(ring) {
    along = end - start
    steps = 1 + ((along.length() * 200.0).to_int() else panic("the ring is in the circle"))
    for step in 0..steps { points.push(start + along * (F64(step) / F64(steps))) }
  }

  points
}
