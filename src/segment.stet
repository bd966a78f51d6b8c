// The short lines that curves are drawn as, with how far each falls from its curve.
import ./outline
import ./plane { Point, origin }

// `bulge` is the way from the line's middle to the curve's.
pub data Segment { start: Point, end: Point, is_curved: Bool, bulge: Point }

// Returns a ring's segments. Those that have no bulge are straight.
pub fn around(ring: [Point], bulges: [Point?] = []) -> List<Segment> {
  List.filled_by(ring.size, i => {
    bulge = if i < bulges.size { bulges[i] } else { none }
    end = ring[(i + 1) % ring.size]
    Segment { start: ring[i], end, is_curved: bulge is not none, bulge: bulge else origin }
  })
}

pub fn Segment.length(self) -> F64 { @start.distance_to(@end) }

// Returns the point that's some share of the way along the curve. So short a piece is a parabola.
pub fn Segment.at(self, share: F64) -> Point {
  @start + (@end - @start) * share + @bulge * (4.0 * share * (1.0 - share))
}

// Returns how far the curve is from the line.
pub fn Segment.stray(self) -> F64 {
  if not @is_curved { return 0.0 }

  // At a hairpin the curve turns back, and may go beyond the line's end.
  is_hairpin = 4.0 * @bulge.length() > @length()
  if is_hairpin { @bulge.length() } else { outline.distance_to_segment(@at(0.5), @start, @end) }
}

// Returns the share of the way at which the curve comes nearest to a point that's close to it.
pub fn Segment.share_nearest(self, z: Point) -> F64 {
  var share = 0.5
  for _ in 0..6 {
    heading = @end - @start + @bulge * (4.0 - 8.0 * share)
    speed = heading.dot(heading)
    if speed == 0.0 { break }
    share = (share + (z - @at(share)).dot(heading) / speed).clamp(0.0, 1.0)
  }

  share
}
