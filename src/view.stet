// Centers and turns what shows of a motif, and brings it to a standard size.
import ./artwork { Unfit }
import ./outline
import ./picture { Picture }
import ./plane { Point, direction }

// Details finer than this share of the motif's radius are smoothed away.
const grain = 5e-5

// The smallest circle around what shows, and the turn to give it.
pub data View { center: Point, radius: F64, turn: Point }

// Refuses a picture of which nothing shows.
pub fn View.around(whole: Picture, turn_in_degrees: F64) -> View {
  points = whole.border().corners()
  if points.is_empty() { fail Unfit.blank }

  center = center_of(points)
  radius = farthest(points, center).distance_to(center)
  if radius == 0.0 { fail Unfit.blank }

  View { center, radius, turn: direction(turn_in_degrees.floor_mod(360.0).to_radians()) }
}

// Returns the picture turned, and moved so that the circle has radius 1 and is around the origin.
pub fn View.normalized(self, whole: Picture) -> Picture {
  whole.reshaped(ring => outline.simplify(ring.map(z => (z - @center) / @radius * @turn), grain))
}

// Closes in on the center of the smallest circle around the points. A bounding box would put a
// motif with three or five arms off center.
fn center_of(points: [Point]) -> Point {
  var center = points[0], anchor = center, leash = -1.0, outer = List<Point>()
  for step in 2..=1000 {
    // While the center stays near the anchor, only the outer points can be the farthest.
    if center.distance_to(anchor) > leash {
      anchor = center
      reach = farthest(points, anchor).distance_to(anchor)
      leash = reach / 50.0
      outer = points.filter(z => z.distance_to(anchor) >= reach - 3.0 * leash)
    }

    center += (farthest(outer, center) - center) / F64(step)
  }

  center
}

fn farthest(points: [Point], from: Point) -> Point {
  points.max_by(z => (z - from).dot(z - from)) else panic("a shape has points")
}
