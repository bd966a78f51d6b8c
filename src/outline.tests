import ./plane { direction, point }

type Degrees = Int where -350 <= it <= 350 and it != 0
type Tenths = Int where 1 <= it <= 9

test "an arc's lines stay within the tolerance of its circle" (sweep: Degrees, middle: Tenths) {
  angle = F64(sweep).to_radians()
  end = direction(angle) * 500.0
  var ring = Ring()
  add_arc(edit ring, point(500.0, 0.0), direction(angle * F64(middle) / 10.0) * 500.0, end, 0.5)
  ring.push(end)
  for at in 1..ring.size {
    expect ring[at].length().is_near(500.0, 1e-6)
    expect ((ring[at - 1] + ring[at]) / 2.0).length() >= 499.5
    expect ring[at - 1].cross(ring[at]) * angle > 0.0
  }
}

test "a straight line or a single spot needs no more points" {
  end = point(each(0.0, 100.0), 0.0)
  var ring = Ring()
  add_arc(edit ring, plane.origin, end / 2.0, end, 0.5)
  expect ring == [plane.origin]
}

test "simplifying moves no point's outline by more than the tolerance" (spots: List<(i8, i8)>) {
  ring = spots.map(((x, y)) => point(F64(x), F64(y)))
  kept = simplify(ring, 10.0)
  for z in ring {
    gaps =
      List.filled_by(kept.size, i => distance_to_segment(z, kept[i], kept[(i + 1) % kept.size]))
    expect gaps.any(gap => gap <= 10.0)
  }
}

test "simplifying keeps corners, and drops the points between them" {
  corners = [point(0.0, 0.0), point(9.0, 0.0), point(9.0, 9.0)]
  ring = [corners[0], point(4.0, 0.4), corners[1], corners[2], point(5.0, 5.0)]
  expect simplify(ring, 0.5) == corners
}

type Winding = zigzag | comb | spiral | coil | fading

fn wound(kind: Winding, step: Int) -> Point {
  along = F64(step)
  match kind {
    :zigzag => point(along, F64(step % 2) * 9000.0)
    :comb => point(F64(step / 2) * 3.0, F64((step + 1) / 2 % 2) * 9000.0)
    :spiral => direction(along) * along
    :coil => direction(along * 2.0) * 9000.0 + point(along, 0.0)
    :fading => point(along, F64(step % 2) * (400_000.0 - along))
  }
}

// Each of these has a corner at nearly every point, and the farthest is always near one end.
test "a long outline is simplified quickly, however it winds" {
  set_time_limit(60s)
  kind = each(Winding.all)
  ring = List.filled_by(300_000, step => wound(kind, step))
  kept = simplify(ring, 1.0)

  // Each point is kept, or is near the line that replaced it.
  var next = 0
  for z in ring {
    if next < kept.size and z == kept[next] {
      next += 1
    } else {
      expect distance_to_segment(z, kept[next - 1], kept[next % kept.size]) <= 1.0
    }
  }

  expect next == kept.size
}
