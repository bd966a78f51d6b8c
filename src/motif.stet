// The picture that's repeated in every tile, as filled outlines.
import ./artwork { Artwork, Unfit }
import ./bounds
import ./carving
import ./disk { CentralTile }
import ./outline { Ring }
import ./paper { Detail }
import ./picture { Picture }
import ./plane { Point, direction }
import ./shape { Shape, reshaped }
import ./silhouette
import ./window { Window }

// Two versions of the picture as it lies in the central tile, each with its shapes from back to
// front. What shows of the detailed one is within `radius` of the center.
pub type Motif {
  pub readonly detailed: List<Shape>,
  pub readonly plain: List<Shape>,
  pub readonly radius: F64,
  view: View,
}

pub fn Motif.version(self, detail: Detail) -> [Shape] {
  match detail {
    :detailed => @detailed[..]
    :plain => @plain[..]
  }
}

// The motif grows to this share of the size at which it would touch its tile's edge.
const fullness = 0.96

// A tracing isn't scaled to fit, and is kept whole up to this share.
const greatest_fullness = 0.995

// White, and the colors that it hides, don't count toward either, and are cut off in the margin
// that's left. Where a color is cut, a frame of white covers the cut, so that no trace of it
// prints.
data Cuts { frame_from: F64, colors_at: F64, white_at: F64 }

fn Cuts.beyond(filled: F64) -> Cuts {
  eighth = (1.0 - filled) / 8.0
  Cuts {
    frame_from: filled + eighth,
    colors_at: filled + 3.0 * eighth,
    white_at: filled + 5.0 * eighth,
  }
}

expect Cuts.beyond(fullness) == Cuts { frame_from: 0.965, colors_at: 0.975, white_at: 0.985 }

// Details finer than this share of the motif's radius are smoothed away.
const grain = 5e-5

// Centers what shows of the shapes in the tile, turns it clockwise, and scales it to fill the tile.
pub fn Motif.fit(drawn: Artwork, tile: CentralTile, turn_in_degrees: F64) -> Motif {
  whole = Picture.of(drawn)
  view = View.around(whole, turn_in_degrees)
  centered = view.normalized(whole)
  shown = centered.border()
  plain = silhouette.of(centered.shapes, shown)

  // The plain shape cuts across the motif's hollows, so it may need to be a little smaller.
  detailed_scale = fitting_scale(shown.rings, tile)
  plain_scale = min(detailed_scale, fitting_scale(plain.rings, tile))
  Motif {
    detailed: confined(
      reshaped(centered.shapes, ring => ring.map(z => z * detailed_scale)),
      tile,
      fullness,
    ),
    plain: reshaped([plain], ring => ring.map(z => z * plain_scale)),
    radius: detailed_scale,
    view,
  }
}

// Returns the motif with a tracing as its plain version. That's drawn in the motif's coordinates,
// and gets its center, scale and turn.
pub fn Motif.with_tracing(self, drawn: Artwork, tile: CentralTile) -> Motif {
  claim if succeeds {
    identical(result.detailed, @detailed) and identical(result.radius, @radius)
  }

  // It's refused if it would be as a motif.
  _ = View.around(Picture.of(drawn), 0.0)

  // It may be any distance away, so what's off the whole disk goes first. That may be all of it.
  around_disk = bounds.around([@view.center]).grown(@view.radius / @radius)
  near = Artwork { ..drawn, shapes: reshaped(drawn.shapes, ring => around_disk.clip(ring)) }
  centered = @view.normalized(Picture.of(near))
  shown = centered.border()
  filled = fullness * @radius / fitting_scale(shown.rings, tile)
  placed = centered.reshaped(ring => ring.map(z => z * @radius))
  if (shown.is_empty() or filled > greatest_fullness) and not shows_in_frame(placed, tile) {
    fail Unfit.outside
  }

  Motif { ..self, plain: confined(placed.shapes, tile, filled) }
}

// Whether anything shows of a picture that's cut off at the tile's edge. If none of its border
// comes inside the frame, it's the same all over.
fn shows_in_frame(placed: Picture, tile: CentralTile) -> Bool {
  var frame = Window(tile, Cuts.beyond(fullness).frame_from)
  for ring in placed.border().rings {
    if frame.meets(ring) { return true }
  }

  // The odd numbers keep this spot off any hidden edge.
  carving.shows_at(placed.shapes, tile.side_middles[0] * plane.point(0.371_9, 0.061_37))
}

// Cuts off what would leave the tile. What shows reaches the share `filled` of the way to its edge.
fn confined(take shapes: List<Shape>, tile: CentralTile, filled: F64) -> List<Shape> {
  fits = filled <= greatest_fullness
  if fits and not shapes.any(shape => shape.is_white()) { return shapes }

  cuts = Cuts.beyond(if fits { max(filled, fullness) } else { fullness })
  var for_colors = Window(tile, cuts.colors_at), for_white = Window(tile, cuts.white_at)
  var needs_frame = false
  for edit shape in shapes {
    edit window = if shape.is_white() { for_white } else { for_colors }
    shape.rings.retain(ring => ring.size > 2)
    rings = shape.rings.map(ring => window.clip(ring))
    if not shape.is_white() and rings != shape.rings { needs_frame = true }
    shape.rings = rings
  }

  if needs_frame {
    rings: List<Ring> = [for_white.ring, Window(tile, cuts.frame_from).ring.reversed()]
    shapes.push(Shape { rings, paint: :ground })
  }

  shapes
}

// Returns the scale at which rings in the circle of radius 1 have the motif's fullness. Their
// corners alone wouldn't tell, since a tile's sides curve inward and can cut across a straight
// edge.
fn fitting_scale(rings: [Ring], tile: CentralTile) -> F64 {
  // The tile reaches least at the middle of a side, so most points can't be the first to touch it.
  least_reach = tile.side_middles[0].length()
  var room = F64.infinity()
  for ring in rings {
    for z in outline.edge_points(ring) {
      if z.length() * room < least_reach { continue }
      room = min(room, tile.reach(z.angle()) / z.length())
    }
  }

  room * fullness
}

// The smallest circle around what shows, and the turn to give it.
data View { center: Point, radius: F64, turn: Point }

fn View.around(whole: Picture, turn_in_degrees: F64) -> View {
  points = whole.border().corners()
  if points.is_empty() { fail Unfit.blank }

  center = center_of(points)
  radius = farthest(points, center).distance_to(center)
  if radius == 0.0 { fail Unfit.blank }

  View { center, radius, turn: direction(turn_in_degrees.floor_mod(360.0).to_radians()) }
}

// Returns the picture turned, and moved so that the circle has radius 1 and is around the origin.
fn View.normalized(self, whole: Picture) -> Picture {
  whole.reshaped(ring => outline.simplify(ring.map(z => (z - @center) / @radius * @turn), grain))
}

// Closes in on the center of the smallest circle around the points. A bounding box would put a
// motif with three or five arms off center.
fn center_of(points: [Point]) -> Point {
  var center = points[0], anchor = center, leash = -1.0, outer = List<Point>()
  for step in 2..=1000 {
    // While the center stays near the anchor, only the outer points can be the farthest.
    if center.distance_to(anchor) > leash {
      anchor = center
      reach = farthest(points, anchor).distance_to(anchor)
      leash = reach / 50.0
      outer = points.filter(z => z.distance_to(anchor) >= reach - 3.0 * leash)
    }

    center += (farthest(outer, center) - center) / F64(step)
  }

  center
}

fn farthest(points: [Point], from: Point) -> Point {
  points.max_by(z => (z - from).dot(z - from)) else panic("a shape has points")
}
