// A slow model of the tiling, for other tests to compare with. It shares no geometry with the
// program. It keeps each tile as a center and a circle, reflects them by inversion, and compares
// each new tile with all of the others.
import math { pi }
import ./plane { Point, direction, origin, point }

pub data Circle { center: Point, radius: F64 }

// `inscribed` is the largest circle that fits in the tile. The disk has radius 1, so that circle's
// radius is also the tile's size as a share of the disk's width.
pub data Tile { center: Point, inscribed: Circle }

fn Circle.invert(self, z: Point) -> Point {
  offset = z - @center
  @center + offset * (@radius * @radius / offset.dot(offset))
}

fn Circle.invert_circle(self, other: Circle) -> Circle {
  offset = other.center - @center
  scale = @radius * @radius / (offset.dot(offset) - other.radius * other.radius)
  Circle { center: @center + offset * scale, radius: other.radius * scale.abs() }
}

// Returns the circles that the central tile's sides lie on. Each crosses the rim at right angles,
// and the next at the corner's angle.
pub fn mirrors(sides: Size, meet: Size) -> List<Circle> {
  half_step = pi / F64(sides)
  ratio = half_step.sin() / (pi / F64(meet)).cos()
  away = 1.0 / (1.0 - ratio * ratio).sqrt()
  List.filled_by(sides, i => {
    Circle { center: direction(F64(i) * 2.0 * half_step + half_step) * away, radius: away * ratio }
  })
}

// Returns the tiles whose size is at least `smallest`, with the central one first.
pub fn tiles(sides: Size, meet: Size, smallest: F64) -> List<Tile> {
  around = mirrors(sides, meet)
  inscribed = Circle { center: origin, radius: around[0].center.length() - around[0].radius }
  if inscribed.radius < smallest { return [] }

  // Reflecting whole tiles in the central tile's sides reaches every tile from a larger one.
  var found: List<Tile> = [Tile { center: origin, inscribed }], done = 0
  while done < found.size {
    for mirror in around {
      circle = mirror.invert_circle(found[done].inscribed)
      if circle.radius < smallest { continue }

      center = mirror.invert(found[done].center)
      if not found.any(tile => tile.is_at(center)) {
        found.push(Tile { center, inscribed: circle })
      }
    }

    done += 1
  }

  found
}

pub fn Tile.is_at(self, z: Point) -> Bool {
  (@center.x - z.x).abs() < 1e-8 and (@center.y - z.y).abs() < 1e-8
}

// Slides the disk along a diameter, so that `center` comes to the origin.
fn slide(center: Point, z: Point) -> Point {
  (z - center) / (point(1.0, 0.0) - center.conjugate() * z)
}

// Reflects the point across the side that this tile shares with its neighbor.
pub fn Tile.reflect_into(self, neighbor: Tile, z: Point) -> Point {
  side_center = point(1.0, 0.0) / slide(@center, neighbor.center).conjugate()
  side = Circle { center: side_center, radius: (side_center.dot(side_center) - 1.0).sqrt() }
  slide(-@center, side.invert(slide(@center, z)))
}

// Returns the positions in `all` of the tiles that share a side with this one. Their centers are as
// far from its own as the second tile's is from the origin.
pub fn Tile.neighbors(self, all: [Tile]) -> List<Int> {
  List.filled_by(all.size, at => at).filter(at => {
    slide(@center, all[at].center).length().is_near(all[1].center.length(), 1e-9)
  })
}

pub fn is_in_central_tile(around: [Circle], z: Point) -> Bool {
  z.length() < 1.0 and around.all(mirror => z.distance_to(mirror.center) > mirror.radius)
}

// Returns how much the points can be enlarged before one of them leaves the central tile.
pub fn touching_scale(around: [Circle], points: [Point]) -> F64 {
  var fits = 0.0, spills = 100.0
  while spills - fits > 1e-9 {
    scale = (fits + spills) / 2.0
    if points.all(z => is_in_central_tile(around, z * scale)) {
      fits = scale
    } else {
      spills = scale
    }
  }

  fits
}
