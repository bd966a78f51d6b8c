fn is_near(a: Point, b: Point) -> Bool { a.distance_to(b) < 1e-9 }

fn some_pattern() -> Pattern {
  (sides, meet) = each((3, 7), (7, 3), (4, 5), (6, 4), (4, 6), (30, 30))
  Pattern(sides, meet)
}

test "a reflection holds its side still, and undoes itself" {
  tile = CentralTile(some_pattern())
  for side, mirror in tile.reflections {
    next = (side + 1) % tile.corners.size
    for fixed in [tile.corners[side], tile.side_middles[side], tile.corners[next]] {
      expect is_near(mirror.apply(fixed), fixed)
    }

    expect mirror.apply(origin).length() > tile.side_middles[side].length()
    expect is_near(mirror.after(mirror).apply(point(0.1, 0.2)), point(0.1, 0.2))
  }
}

test "a corner's angle is an exact share of a full turn" {
  pattern = some_pattern()
  tile = CentralTile(pattern)

  // Reflecting in both sides of a corner turns about it by twice its angle.
  turn = tile.reflections[0].after(tile.reflections[1])
  corner = tile.corners[1]
  nudge = point(1e-8, 0.0)
  turned = ((turn.apply(corner + nudge) - corner) / nudge).angle().abs()
  expect (turned / 2.0).is_near(min(tau / F64(pattern.meet), pi - tau / F64(pattern.meet)), 1e-4)
}

type Side = Int where 0 <= it < 5
type Route = List<Side> where it.size <= 8

test "a route's motion is its reflections one after another" (route: Route) {
  tile = CentralTile(Pattern(5, 4))
  var motion = at_rest, moved = point(0.1, 0.2)
  for side in route {
    motion = tile.reflections[side].after(motion)
    moved = tile.reflections[side].apply(moved)
  }

  expect is_near(motion.apply(point(0.1, 0.2)), moved)
  expect motion.is_mirrored == (route.size % 2 == 1)
}

test "a tile's size is the width of the circle through the middles of its sides" (route: Route) {
  tile = CentralTile(Pattern(5, 4))
  var motion = at_rest
  for side in route { motion = motion.after(tile.reflections[side]) }

  // By the law of sines, that's a triangle's side over the sine of the angle that faces it.
  a = motion.apply(tile.side_middles[0])
  b = motion.apply(tile.side_middles[1])
  c = motion.apply(tile.side_middles[3])
  width = a.distance_to(b) / ((a - c) / (b - c)).angle().sin().abs()
  expect (2.0 * tile.size_after(motion) / width).is_near(1.0, 1e-6)
}
