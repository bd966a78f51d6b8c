import math { pi, tau }
import ./pattern { Count }
import ./plane { Point, direction, origin }

fn some_pattern() -> Pattern {
  (sides, meet) = each((3, 7), (7, 3), (4, 5), (5, 4), (6, 4), (4, 6), (5, 5), (3, 12), (12, 3))
  Pattern(sides, meet)
}

// A slow model that shares no geometry with the program. It keeps each tile as points, reflects
// them by inversion in a circle, and compares each new tile with all of the others.
data ModelTile { center: Point, side_middles: List<Point> }
data Circle { center: Point, radius: F64 }

fn circle_through(a: Point, b: Point, c: Point) -> Circle {
  u = b - a
  v = c - a
  twice_cross = 2.0 * (u.x * v.y - u.y * v.x)
  offset = Point { x: v.y * u.dot(u) - u.y * v.dot(v), y: u.x * v.dot(v) - v.x * u.dot(u) }
  Circle { center: a + offset / twice_cross, radius: (offset / twice_cross).length() }
}

fn Circle.invert(self, z: Point) -> Point {
  offset = z - @center
  @center + offset * (@radius * @radius / offset.dot(offset))
}

fn model_centers(pattern: Pattern, smallest: F64) -> List<Point> {
  // A side's circle crosses the rim at right angles, and the next side's at the corner's angle.
  half_step = pi / F64(pattern.sides)
  ratio = half_step.sin() / (pi / F64(pattern.meet)).cos()
  away = 1.0 / (1.0 - ratio * ratio).sqrt()
  toward = List.filled_by(pattern.sides, i => direction(F64(i) * 2.0 * half_step + half_step))
  mirrors = toward.map(unit => Circle { center: unit * away, radius: away * ratio })
  side_middles = toward.map(unit => unit * (away - away * ratio))

  // Reflecting whole tiles in the central tile's sides reaches every tile from a larger one.
  var tiles: List<ModelTile> = [ModelTile { center: origin, side_middles }], done = 0
  while done < tiles.size {
    for mirror in mirrors {
      center = mirror.invert(tiles[done].center)
      middles = tiles[done].side_middles.map(z => mirror.invert(z))
      is_known = tiles.any(tile => tile.center.distance_to(center) < 1e-7)
      if not is_known and circle_through(middles[0], middles[1], middles[2]).radius >= smallest {
        tiles.push(ModelTile { center, side_middles: middles })
      }
    }

    done += 1
  }

  tiles.map(tile => tile.center)
}

test "the tiles are those of a slow model, once each" {
  pattern = some_pattern()
  centers = Tiling(pattern, 0.004).atlas.tiles.map(tile => tile.motion.apply(origin))
  expected = model_centers(pattern, 0.004)
  expect centers.size == expected.size and centers.size > 50
  for center in expected {
    expect centers.count(each => each.distance_to(center) < 1e-7) == 1
  }
}

test "different tiles are several cells apart" {
  cells = Tiling(some_pattern(), 0.004).atlas.tiles.map(tile => tile.cell)
  for i, a in cells {
    expect cells[..i].all(b => max((a.x - b.x).abs(), (a.y - b.y).abs()) >= 5)
  }
}

test "going on to smaller tiles doesn't turn the large ones around" {
  pattern = some_pattern()
  coarse = Tiling(pattern, 0.02).atlas.tiles
  fine = Tiling(pattern, 0.004).atlas.tiles.filter(tile => tile.size >= 0.02)
  expect coarse == fine
}

test "a tile mirrors its largest neighbor, and all of them if an even number meet" {
  pattern = some_pattern()
  grown = Tiling(pattern, 0.01)
  tiles = grown.atlas.tiles
  eye = Point { x: 0.05, y: 0.02 }
  for number in 1..tiles.size {
    neighbors = grown.joins[number].map(join => tiles[join.neighbor])
    mirrored = neighbors.filter(neighbor => grown.central.reflections.any(mirror => {
      neighbor.motion.after(mirror).apply(eye).distance_to(tiles[number].motion.apply(eye)) < 1e-9
    }))

    expect mirrored.any(best => neighbors.all(other => other.size <= best.size + 1e-12))
    expect pattern.meet % 2 == 1 or mirrored.size == neighbors.size
  }
}

test "the central tile's corners are all completed" {
  pattern = some_pattern()
  joins = Tiling(pattern, 0.001).joins
  expect joins[0].size == pattern.sides
  for join in joins[0] {
    expect corners.walk_around(pattern, joins, 0, join) == :completed(pattern.meet)
  }
}

// These are the growth series of the tilings, which come from counting and not from geometry.
test "the known number of tiles is at each number of steps from the center" {
  (sides, meet, expected) = each(
    (7, 3, [1, 7, 21, 56, 147]),
    (3, 7, [1, 3, 6, 12, 18]),
    (4, 5, [1, 4, 12, 28, 64]),
    (5, 4, [1, 5, 15, 40, 105]),
    (6, 4, [1, 6, 24, 90, 336]),
  )
  joins = Tiling(Pattern(sides, meet), 0.0005).joins
  var within_reach = Set.of<Size>([0]), counted = 0
  for count in expected {
    counted += count
    expect within_reach.size == counted
    for tile in within_reach.keys() { within_reach.extend(joins[tile].map(join => join.neighbor)) }
  }
}

// In this test and the next, `Tiling.new` panics if it gets a corner wrong.
test "corners come out right for any counts" (sides: Count, meet: Count) {
  pattern = Pattern(sides, meet) catch _ { return }
  expect not Tiling(pattern, 0.01).joins.is_empty()
}

test "corners come out right when the tiling stops at exactly some tiles' size" {
  pattern = some_pattern()
  for tile in Tiling(pattern, 0.01).atlas.tiles {
    expect Tiling(pattern, tile.size).atlas.tiles.has(tile)
  }
}

expect Tiling(Pattern(6, 4), 0.9).atlas.tiles.is_empty()
