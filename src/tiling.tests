import math { pi, tau }
import ./plane { Point, direction, origin }

fn some_pattern() -> Pattern {
  (sides, meet) = each((3, 7), (7, 3), (4, 5), (5, 4), (6, 4), (4, 6), (5, 5), (3, 12), (12, 3))
  Pattern(sides, meet)
}

// A slow model that shares no geometry with the program. It keeps each tile as points, reflects
// them by inversion in a circle, and compares each new tile with all of the others.
data ModelTile { center: Point, side_middles: List<Point> }
data Circle { center: Point, radius: F64 }

fn circle_through(a: Point, b: Point, c: Point) -> Circle {
  u = b - a
  v = c - a
  twice_cross = 2.0 * (u.x * v.y - u.y * v.x)
  offset = Point { x: v.y * u.dot(u) - u.y * v.dot(v), y: u.x * v.dot(v) - v.x * u.dot(u) }
  Circle { center: a + offset / twice_cross, radius: (offset / twice_cross).length() }
}

fn Circle.invert(self, z: Point) -> Point {
  offset = z - @center
  @center + offset * (@radius * @radius / offset.dot(offset))
}

fn model_centers(pattern: Pattern, smallest: F64) -> List<Point> {
  // A side's circle crosses the rim at right angles, and the next side's at the corner's angle.
  half_step = pi / F64(pattern.sides)
  ratio = half_step.sin() / (pi / F64(pattern.meet)).cos()
  away = 1.0 / (1.0 - ratio * ratio).sqrt()
  toward = List.filled_by(pattern.sides, i => direction(F64(i) * 2.0 * half_step + half_step))
  mirrors = toward.map(unit => Circle { center: unit * away, radius: away * ratio })
  side_middles = toward.map(unit => unit * (away - away * ratio))

  // Reflecting whole tiles in the central tile's sides reaches every tile from a larger one.
  var tiles: List<ModelTile> = [ModelTile { center: origin, side_middles }], done = 0
  while done < tiles.size {
    for mirror in mirrors {
      center = mirror.invert(tiles[done].center)
      middles = tiles[done].side_middles.map(z => mirror.invert(z))
      is_known = tiles.any(tile => tile.center.distance_to(center) < 1e-7)
      if not is_known and circle_through(middles[0], middles[1], middles[2]).radius >= smallest {
        tiles.push(ModelTile { center, side_middles: middles })
      }
    }

    done += 1
  }

  tiles.map(tile => tile.center)
}

test "the tiles are those of a slow model, once each" {
  pattern = some_pattern()
  centers = Tiling(pattern, 0.004).atlas.tiles.map(tile => tile.motion.apply(origin))
  expected = model_centers(pattern, 0.004)
  expect centers.size == expected.size and centers.size > 50
  for center in expected {
    expect centers.count(each => each.distance_to(center) < 1e-7) == 1
  }
}

test "different tiles are several cells apart" {
  cells = Tiling(some_pattern(), 0.004).atlas.tiles.map(tile => tile.cell)
  for i, a in cells {
    expect cells[..i].all(b => max((a.x - b.x).abs(), (a.y - b.y).abs()) >= 5)
  }
}

test "going on to smaller tiles doesn't turn the large ones around" {
  pattern = some_pattern()
  coarse = Tiling(pattern, 0.02).atlas.tiles
  fine = Tiling(pattern, 0.004).atlas.tiles.filter(tile => tile.size >= 0.02)
  expect coarse == fine
}

expect Tiling(Pattern(6, 4), 0.9).atlas.tiles.is_empty()
