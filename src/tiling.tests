import ./model
import ./pattern { Count }
import ./plane { Point, origin }

fn some_pattern() -> Pattern {
  (sides, meet) = each((3, 7), (7, 3), (4, 5), (5, 4), (6, 4), (4, 6), (5, 5), (3, 12), (12, 3))
  Pattern(sides, meet)
}

// Returns how many tiles there are.
fn compare_with_model(pattern: Pattern, smallest: F64) -> Size {
  tiles = Tiling(pattern, smallest).atlas.tiles.map(tile => (tile.motion.apply(origin), tile.size))
  expected = model.tiles(pattern.sides, pattern.meet, smallest)
  expect tiles.size == expected.size
  for wanted in expected {
    found = tiles.filter(((center, _)) => wanted.is_at(center))
    expect found is [(_, size)] and (size / wanted.inscribed.radius).is_near(1.0, 1e-8)
  }

  tiles.size
}

test "the tiles are those of a slow model, once each" {
  expect compare_with_model(some_pattern(), 0.004) > 50
}

test "no tile is missing or doubled, for every pair of counts up to 12" {
  pattern = Pattern(each(3..=12), each(3..=12)) catch _ { return }
  expect compare_with_model(pattern, 0.007) > pattern.sides
}

test "no tile is missing or doubled at the largest counts" {
  (sides, meet, smallest) = each(
    (3, 999, 0.002),
    (3, 1000, 0.002),
    (1000, 3, 0.0005),
    (999, 999, 0.001),
    (1000, 1000, 0.001),
  )
  expect compare_with_model(Pattern(sides, meet), smallest) > sides
}

// How many times the disk is as wide as its smallest tile.
type Shrinkage = Int where 1 <= it <= 300

test "no tile is missing or doubled, for any counts and wherever the tiling stops" (
  sides: Count,
  meet: Count,
  shrinkage: Shrinkage,
) {
  pattern = Pattern(sides, meet) catch _ { return }
  _ = compare_with_model(pattern, 1.0 / F64(shrinkage))
}

test "different tiles are several cells apart" {
  cells = Tiling(some_pattern(), 0.004).atlas.tiles.map(tile => tile.cell)
  for i, a in cells {
    expect cells[..i].all(b => max((a.x - b.x).abs(), (a.y - b.y).abs()) >= 5)
  }
}

test "going on to smaller tiles doesn't turn the large ones around" {
  pattern = some_pattern()
  coarse = Tiling(pattern, 0.02).atlas.tiles
  fine = Tiling(pattern, 0.004).atlas.tiles.filter(tile => tile.size >= 0.02)
  expect coarse == fine
}

test "a tile mirrors its largest neighbor, and all of them if an even number meet" {
  pattern = some_pattern()
  grown = Tiling(pattern, 0.01)
  tiles = grown.atlas.tiles
  eye = Point { x: 0.05, y: 0.02 }
  for number in 1..tiles.size {
    neighbors = grown.joins[number].map(join => tiles[join.neighbor])
    mirrored = neighbors.filter(neighbor => grown.central.reflections.any(mirror => {
      neighbor.motion.after(mirror).apply(eye).distance_to(tiles[number].motion.apply(eye)) < 1e-9
    }))

    expect mirrored.any(best => neighbors.all(other => other.size <= best.size + 1e-12))
    expect pattern.meet % 2 == 1 or mirrored.size == neighbors.size
  }
}

test "the central tile's corners are all completed" {
  pattern = some_pattern()
  joins = Tiling(pattern, 0.001).joins
  expect joins[0].size == pattern.sides
  for join in joins[0] {
    expect corners.walk_around(pattern, joins, 0, join) == :completed(pattern.meet)
  }
}

// These are the growth series of the tilings, which come from counting and not from geometry.
test "the known number of tiles is at each number of steps from the center" {
  (sides, meet, expected) = each(
    (7, 3, [1, 7, 21, 56, 147]),
    (3, 7, [1, 3, 6, 12, 18]),
    (4, 5, [1, 4, 12, 28, 64]),
    (5, 4, [1, 5, 15, 40, 105]),
    (6, 4, [1, 6, 24, 90, 336]),
  )
  joins = Tiling(Pattern(sides, meet), 0.0005).joins
  var within_reach = Set.of<Size>([0]), counted = 0
  for count in expected {
    counted += count
    expect within_reach.size == counted
    for tile in within_reach.keys() { within_reach.extend(joins[tile].map(join => join.neighbor)) }
  }
}

// In this test and the next, `Tiling.new` panics if it gets a corner wrong.
test "corners come out right for any counts" (sides: Count, meet: Count) {
  pattern = Pattern(sides, meet) catch _ { return }
  expect not Tiling(pattern, 0.01).joins.is_empty()
}

test "corners come out right when the tiling stops at exactly some tiles' size" {
  pattern = some_pattern()
  for tile in Tiling(pattern, 0.01).atlas.tiles {
    expect Tiling(pattern, tile.size).atlas.tiles.has(tile)
  }
}

expect Tiling(Pattern(6, 4), 0.9).atlas.tiles.is_empty()
