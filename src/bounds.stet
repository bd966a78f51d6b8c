// Upright boxes around points.
import ./outline { Ring }
import ./plane { Point, point }

pub data Bounds { low: Point, high: Point }

// The box around no points is inside out, so that it meets nothing.
pub const empty = Bounds {
  low: Point { x: F64.infinity(), y: F64.infinity() },
  high: Point { x: -F64.infinity(), y: -F64.infinity() },
}

pub fn around(points: [Point]) -> Bounds {
  var box = empty
  for z in points { box = box.with(z) }
  box
}

pub fn Bounds.with(self, z: Point) -> Bounds {
  Bounds {
    low: point(min(@low.x, z.x), min(@low.y, z.y)),
    high: point(max(@high.x, z.x), max(@high.y, z.y)),
  }
}

pub fn Bounds.diagonal(self) -> F64 { @low.distance_to(@high) }

pub fn Bounds.grown(self, margin: F64) -> Bounds {
  Bounds { low: @low - point(margin, margin), high: @high + point(margin, margin) }
}

// Whether any of the straight line between two points is in the box.
pub fn Bounds.meets(self, start: Point, end: Point) -> Bool {
  if max(start.x, end.x) < @low.x or min(start.x, end.x) > @high.x { return false }
  if max(start.y, end.y) < @low.y or min(start.y, end.y) > @high.y { return false }

  along = end - start
  half = (@high - @low) / 2.0
  along.cross(@low + half - start).abs() <= along.x.abs() * half.y + along.y.abs() * half.x
}

// Returns a ring that fills the same part of the box, and nothing outside it.
pub fn Bounds.clip(self, ring: [Point]) -> Ring {
  // Quarter turns are exact, and bring each side to the right in turn.
  var kept = copy ring
  for limit in [@high.x, @high.y, -@low.x, -@low.y] {
    kept = left_of(kept, limit).map(z => point(z.y, -z.x))
  }

  kept
}

// This is the Sutherland-Hodgman method.
fn left_of(ring: [Point], limit: F64) -> Ring {
  var kept = Ring()
  for (start, end) in outline.edges(ring) {
    if start.x <= limit { kept.push(start) }
    if (start.x <= limit) != (end.x <= limit) {
      // Measuring from the nearer end keeps the digits that a remote one would lose.
      near = if (start.x - limit).abs() < (end.x - limit).abs() { start } else { end }
      kept.push(point(limit, near.y + (end.y - start.y) * ((limit - near.x) / (end.x - start.x))))
    }
  }

  kept
}
