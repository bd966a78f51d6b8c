const box = around([point(-20.0, -30.0), point(40.0, 10.0)])

test "a clipped ring winds as it did inside the box, and not at all outside" (
  spots: List<(i8, i8)>,
  x: i8,
  y: i8,
) {
  ring = spots.map(((across, down)) => point(F64(across), F64(down)))
  z = point(F64(x) / 2.0 + 0.123_457, F64(y) / 2.0 + 0.314_159)
  expected = if box.with(z) == box { outline.winding([ring], z) } else { 0 }
  expect outline.winding([box.clip(ring)], z) == expected
}

test "an upright edge keeps its place, however far it reaches" {
  ring = [point(7.0, -1e100), point(1e100, -1e100), point(1e100, 1e100), point(7.0, 1e100)]
  expect around(box.clip(ring)) == around([point(7.0, -30.0), point(40.0, 10.0)])
}

test "a line meets the box only if some of it is inside" {
  expect box.meets(point(-50.0, 0.0), point(50.0, 5.0)) and box.meets(plane.origin, plane.origin)
  expect not box.meets(point(30.0, 30.0), point(60.0, 0.0))
  expect not box.meets(point(50.0, 0.0), point(60.0, 0.0))
  expect not empty.meets(point(-50.0, 0.0), point(50.0, 5.0))
}
