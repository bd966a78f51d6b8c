// The short lines that curves are drawn as, with how far each falls from its curve.
import ./outline
import ./plane { Point, origin, point }

// `bulge` is the way from the line's middle to its curve's. A straight line has none.
pub data Segment { start: Point, end: Point, bulge: Point? }

// Returns a ring's segments. Those beyond the last of the bulges are straight.
pub fn around(ring: [Point], bulges: [Point?] = []) -> List<Segment> {
  List.filled_by(ring.size, i => {
    bulge = if i < bulges.size { bulges[i] } else { none }
    Segment { start: ring[i], end: outline.after(ring, i), bulge }
  })
}

pub fn Segment.is_curved(self) -> Bool { @bulge is not none }

pub fn Segment.length(self) -> F64 { @start.distance_to(@end) }

// Returns the point that's some share of the way along the curve. So short a piece is a parabola.
pub fn Segment.at(self, share: F64) -> Point {
  @start + (@end - @start) * share + (@bulge else origin) * (4.0 * share * (1.0 - share))
}

// Returns how far the curve is from the line.
pub fn Segment.stray(self) -> F64 {
  bulge = @bulge else return 0.0

  // At a hairpin the curve turns back, and may go beyond the line's end.
  is_hairpin = 4.0 * bulge.length() > @length()
  if is_hairpin { bulge.length() } else { outline.distance_to_segment(@at(0.5), @start, @end) }
}

// Returns the share of the way at which the curve comes nearest to a point that's close to it.
pub fn Segment.share_nearest(self, z: Point) -> F64 {
  var share = 0.5
  for _ in 0..6 {
    heading = @end - @start + (@bulge else origin) * (4.0 - 8.0 * share)
    speed = heading.dot(heading)
    if speed == 0.0 { break }
    share = (share + (z - @at(share)).dot(heading) / speed).clamp(0.0, 1.0)
  }

  share
}

// An edge of an outline that only roughly follows the true one, which may be up to `stray` from it.
pub data RoughEdge { start: Point, end: Point, stray: F64 }

pub fn Segment.rough(self) -> RoughEdge { RoughEdge { start: @start, end: @end, stray: @stray() } }

// Returns a curve that's as far from the edge as the true one may be. The edge needs some length.
pub fn RoughEdge.farthest_curve(self) -> Segment {
  bulge = (@end - @start) * point(0.0, @stray / @start.distance_to(@end))
  Segment { start: @start, end: @end, bulge }
}
