// The picture that's repeated in every tile, as filled outlines.
import colors { Color }
import ./disk { CentralTile }
import ./fading { Group }
import ./outline { Ring }
import ./plane { Point, direction }
import ./silhouette
import ./white

// As on a woodblock, a motif's black takes the tile's ink, and its white shows the tile's ground.
pub type Paint = ink | ground | fixed(Color)

pub data Shape {
  rings: List<Ring>,
  paint: Paint,
  opacity: F64 = 1.0,
  is_even_odd: Bool = false,
  groups: List<Group> = [],  // the see-through groups around it, from the outermost in
}

pub fn Shape.is_white(self) -> Bool { @paint == :ground }

pub fn Shape.covers(self, z: Point) -> Bool {
  outline.is_filled(outline.winding(@rings, z), @is_even_odd)
}

// Two versions of the picture as it lies in the central tile, each with its shapes from back to
// front.
pub type Motif { pub readonly detailed: List<Shape>, pub readonly plain: List<Shape> }

pub table Unfit | reason: Str {
  blank         | "it draws nothing, or only white"
  too_large     | "its coordinates are too large to work with"
}

// The motif grows to this share of the size at which it would touch its tile's edge.
const fullness = 0.96

// Details finer than this share of the motif's radius are smoothed away.
const grain = 5e-5

// Rounding can move a point by this share of the drawing's largest coordinate.
pub const rounding = 1e-12

// Centers the shapes in the tile, turns them clockwise, and scales them to fill it.
pub fn Motif.fit(drawn: [Shape], tile: CentralTile, turn_in_degrees: F64) -> Motif {
  shapes = normalized(showing(drawn), direction(turn_in_degrees.floor_mod(360.0).to_radians()))

  plain: List<Shape> = [silhouette.of(shapes)]

  // The plain shape cuts across the motif's hollows, so it may need to be a little smaller.
  detailed_scale = fitting_scale(shapes, tile)
  plain_scale = min(detailed_scale, fitting_scale(plain, tile))
  Motif {
    detailed: with_rings(shapes, ring => ring.map(z => z * detailed_scale)),
    plain: with_rings(plain, ring => ring.map(z => z * plain_scale)),
  }
}

// Leaves out what would take up room in the tile and show nothing: outlines that have no area, such
// as an editor's stray points, and white that has nothing under it, such as a page's background.
fn showing(drawn: [Shape]) -> List<Shape> {
  // Beyond this, squared distances could overflow. It also catches what has overflowed already.
  if not points_of(drawn).all(z => z.length() < 1e150) { fail Unfit.too_large }

  points = points_of(drawn.filter(shape => not shape.is_white()))
  extent = points.map(z => z.length()).max_by(length => length) else fail Unfit.blank
  var shapes = List<Shape>()
  for shape in drawn {
    rings = shape.rings.filter(ring => outline.breadth(ring) > extent * rounding)
    if not rings.is_empty() { shapes.push(Shape { ..shape, rings }) }
  }

  if shapes.all(shape => shape.is_white()) { fail Unfit.blank }
  fading.without_lone_groups(white.without_idle(shapes))
}

pub fn points_of(shapes: [Shape]) -> List<Point> { shapes.flat_map(shape => shape.rings.join([])) }

fn fitting_scale(shapes: [Shape], tile: CentralTile) -> F64 {
  var room = F64.infinity()
  for z in shapes.flat_map(edge_points) { room = min(room, tile.reach(z.angle()) / z.length()) }
  room * fullness
}

// Returns the shapes turned, and moved into the circle of radius 1 around the origin.
fn normalized(shapes: [Shape], turn: Point) -> List<Shape> {
  points = points_of(shapes)
  center = center_of(points)
  radius = farthest(points, center).distance_to(center)
  if radius == 0.0 { fail Unfit.blank }

  with_rings(shapes, ring => outline.simplify(ring.map(z => (z - center) / radius * turn), grain))
}

// Closes in on the center of the smallest circle around the points. A bounding box would put a
// motif with three or five arms off center.
fn center_of(points: [Point]) -> Point {
  var center = points[0]
  for step in 2..=1000 { center += (farthest(points, center) - center) / F64(step) }
  center
}

fn farthest(points: [Point], from: Point) -> Point {
  points.max_by(z => (z - from).dot(z - from)) else panic("a shape has points")
}

// Returns closely spaced points along a normalized shape's edges. Its corners alone wouldn't do,
// since a tile's sides curve inward and can cut across a straight edge.
pub fn edge_points(shape: Shape) -> List<Point> {
  var points = List<Point>()
  for ring in shape.rings {
    for i, start in ring {
      along = ring[(i + 1) % ring.size] - start
      steps = 1 + ((along.length() * 200.0).to_int() else panic("the shape is normalized"))
      for step in 0..steps { points.push(start + along * (F64(step) / F64(steps))) }
    }
  }

  points
}

fn with_rings(shapes: [Shape], change: fn(Ring) -> Ring) -> List<Shape> {
  shapes.map(shape => Shape { ..shape, rings: shape.rings.map(change) })
}
