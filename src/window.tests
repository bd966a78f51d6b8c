import ./fixtures { Counts }
import ./model
import ./pattern { Pattern }
import ./plane { point }
import ./printed

test "a clipped ring winds as it did inside the window, and stays in the tile" (
  first: [(i8, i8); 3],
  rest: List<(i8, i8)>,
  counts: Counts,
  is_huge: Bool,
) {
  var window = Window(counts.tile(), 0.98)
  ring = (rest + first).map(((x, y)) => point(F64(x), F64(y)) * if is_huge { 1e4 } else { 0.01 })
  clipped = window.clip(ring)
  mirrors = model.mirrors(counts.sides, counts.meet)
  expect outline.subdivided(clipped, 0.01).all(z => model.is_in_central_tile(mirrors, z))
  for step in 1..200 {
    z = plane.direction(F64(step)) * (F64(step) / 200.0).powi(2)
    if printed.distance_to_edge([ring, window.ring], z) < 1e-6 { continue }

    is_inside = outline.winding([window.ring], z) != 0
    expect outline.winding([clipped], z) == if is_inside { outline.winding([ring], z) } else { 0 }
  }
}

test "a window is within half a percent of the tile's shape" {
  (sides, meet) = each((3, 7), (3, 1000), (5, 4), (30, 3), (40, 1000))
  mirrors = model.mirrors(sides, meet)
  for z in outline.subdivided(Window(CentralTile(Pattern(sides, meet)), 1.0).ring, 0.001) {
    expect model.is_in_central_tile(mirrors, z * 0.995)
    expect not model.is_in_central_tile(mirrors, z * 1.005)
  }
}

test "a ring that's inside the window is left as it is" {
  var window = Window(CentralTile(Pattern(5, 4)), 0.98)
  ring: Ring = [point(0.1, 0.0), point(0.1, 0.0), point(0.0, 0.2), point(-0.1, -0.1)]
  expect window.clip(ring) == ring
}

test "a ring may begin at the origin, or be only that point" {
  var window = Window(CentralTile(Pattern(5, 4)), 0.98)
  wedge = window.clip([plane.origin, point(2.0, 0.0), point(0.0, 2.0)])
  expect outline.winding([wedge], point(0.1, 0.1)) == 1
    and outline.winding([wedge], point(-0.1, 0.1)) == 0
  expect window.clip([plane.origin]).is_empty()
  expect window.clip([point(2.0, 0.0)]).is_empty()
}
