// Curves for generated tests, which can be written with any number of extra nodes.
import ./plane { Point, point }

type Handle = (Coordinate, Coordinate)
type Coordinate = Int where -6 <= it <= 15
type Radius = Int where 45 <= it <= 200
type Percent = Int where 1 <= it <= 99
pub type Nodes = List<Percent> where it.size <= 3

// Each goes from the origin to (90, 0). A handle is in tens.
pub type Spline = cubic(Handle, Handle) | arc(Radius, is_large: Bool)

// Returns the path's steps, with a node at each of these percents of the way. They're rounded to
// four places, as an editor might.
pub fn Spline.steps(self, nodes: [Percent], is_reversed: Bool = false) -> Text {
  var stops =
    Set.of(nodes.map(node => Int(node)) + [0, 100]).keys().sorted().map(n => F64(n) / 100.0)
  if is_reversed { stops.reverse() }
  List.filled_by(stops.size - 1, i => @step(stops[i], stops[i + 1])).join("")
}

fn Spline.step(self, from: F64, to: F64) -> Text {
  match self {
    :cubic(first, second) => {
      points = [(from, from, to), (from, to, to), (to, to, to)].map(
        ((a, b, c)) => written(blossom(first, second, [a, b, c]))
      )
      "C{points.join(" ")}"
    }
    :arc(radius, is_large) => {
      minor = (45.0 / F64(radius)).asin()
      half = if is_large { 180.0.to_radians() - minor } else { minor }

      // An arc of nearly half a turn can be moved a long way by rounding its ends.
      middle = (from + to) / 2.0
      if (to - from).abs() < 1.0 and (half * (to - from).abs() - 1.57).abs() < 0.5 {
        return @step(from, middle) + @step(middle, to)
      }

      flags = "{Int(half * (to - from).abs() > 1.58)} {Int(from < to)}"
      "A{radius} {radius} 0 {flags} {written(plane.along_arc(point(90.0, 0.0), half, to))}"
    }
  }
}

// This is de Casteljau's method, with its own share for each round.
fn blossom(first: Handle, second: Handle, shares: [F64]) -> Point {
  handles = [first, second].map(((x, y)) => point(F64(x), F64(y)) * 10.0)
  var points = [plane.origin] + handles + [point(90.0, 0.0)]
  for share in shares {
    points = List.filled_by(points.size - 1, i => points[i] + (points[i + 1] - points[i]) * share)
  }

  points[0]
}

fn written(z: Point) -> Text { "{z.x.to_fixed(4)} {z.y.to_fixed(4)}" }

// Whether it has no bend with a radius under 10.
pub fn Spline.is_gentle(self) -> Bool {
  :cubic(first, second) = self else return true
  points = List.filled_by(501, i => blossom(first, second, [F64(i) / 500.0; 3]))
  every i in 1..500 {
    (before, after) = (points[i] - points[i - 1], points[i + 1] - points[i])
    (after / before).angle().abs() * 10.0 < before.length()
  }
}
