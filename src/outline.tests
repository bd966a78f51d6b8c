import ./plane { direction, point }

type Degrees = Int where -350 <= it <= 350 and it != 0
type Tenths = Int where 1 <= it <= 9

test "an arc's lines stay within the tolerance of its circle" (sweep: Degrees, middle: Tenths) {
  angle = F64(sweep).to_radians()
  end = direction(angle) * 500.0
  var ring = Ring()
  add_arc(edit ring, point(500.0, 0.0), direction(angle * F64(middle) / 10.0) * 500.0, end, 0.5)
  ring.push(end)
  for at in 1..ring.size {
    expect ring[at].length().is_near(500.0, 1e-6)
    expect ((ring[at - 1] + ring[at]) / 2.0).length() >= 499.5
    expect ring[at - 1].cross(ring[at]) * angle > 0.0
  }
}

test "a straight line or a single spot needs no more points" {
  end = point(each(0.0, 100.0), 0.0)
  var ring = Ring()
  add_arc(edit ring, plane.origin, end / 2.0, end, 0.5)
  expect ring == [plane.origin]
}

test "simplifying moves no point's outline by more than the tolerance" (spots: List<(i8, i8)>) {
  ring = spots.map(((x, y)) => point(F64(x), F64(y)))
  kept = simplify(ring, 10.0)
  for z in ring {
    gaps =
      List.filled_by(kept.size, i => distance_to_segment(z, kept[i], kept[(i + 1) % kept.size]))
    expect gaps.any(gap => gap <= 10.0)
  }
}

test "simplifying keeps corners, and drops the points between them" {
  corners = [point(0.0, 0.0), point(9.0, 0.0), point(9.0, 9.0)]
  ring = [corners[0], point(4.0, 0.4), corners[1], corners[2], point(5.0, 5.0)]
  expect simplify(ring, 0.5) == corners
}
