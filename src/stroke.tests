import ./printed
import ./track { Track }

fn covers(rings: [Ring], x: F64, y: F64) -> Bool { outline.winding(rings, point(x, y)) != 0 }

type Coordinate = Int where 0 <= it <= 12
type Line = List<(Coordinate, Coordinate)> where 1 <= it.size <= 6

test "a round stroke covers what's within half its width of the line" (
  spots: Line,
  is_closed: Bool,
) {
  line = spots.map(((x, y)) => point(F64(x), F64(y)))
  rings = Stroke { width: 4.0, cap: :round, join: :round }.outline(line, is_closed)
  ends = line[1..] + [if is_closed { line[0] } else { line[line.size - 1] }]
  for column in -3..=15 {
    for row in -3..=15 {
      z = point(F64(column) + 0.137, F64(row) + 0.291)
      gaps = List.filled_by(line.size, i => outline.distance_to_segment(z, line[i], ends[i]))
      if gaps.any(gap => gap < 1.99) { expect covers(rings, z.x, z.y) }
      if gaps.all(gap => gap > 2.01) { expect not covers(rings, z.x, z.y) }
    }
  }
}

test "each cap reaches as far as it should" {
  cap = each(Cap.all)
  rings = Stroke { width: 2.0, cap }.outline([point(0.0, 0.0), point(5.0, 0.0)], is_closed: false)
  expect covers(rings, 4.9, 0.9) and not covers(rings, 6.1, 0.0)
  expect covers(rings, 5.9, 0.0) == (cap != :butt)
  expect covers(rings, -0.9, 0.9) == (cap == :square)
}

test "each join reaches as far as it should" {
  (join, miter_limit) = (each(Join.all), each(1.4, 1.5))
  corner = [point(-5.0, 0.0), point(0.0, 0.0), point(0.0, each(5.0, -5.0))]
  outward = -corner[2].y.sign()
  rings = Stroke { width: 2.0, join, miter_limit }.outline(corner, is_closed: false)
  is_mitered = join == :miter and miter_limit == 1.5
  expect covers(rings, 0.4, 0.4 * outward)
  expect covers(rings, 0.6, 0.6 * outward) == (is_mitered or join == :round)
  expect covers(rings, 0.9, 0.9 * outward) == is_mitered
}

test "a line that doubles back is rounded at the turn" {
  rings = Stroke { width: 4.0, join: :round }.outline([point(0.0, 0.0), point(1.0, 0.0)], true)
  expect covers(rings, 2.9, 0.1) and covers(rings, -1.9, 0.1)
}

type Tenths = Int where 1 <= it <= 60
type Quarters = Int where 1 <= it <= 4

fn length_of(ring: [Point]) -> F64 { Track(copy ring).whole().length() }

// A longer outline costs time and space in every tile, and shows nothing for it.
test "a stroke around any bend covers what's near it, with an outline of about its own length" (
  across: Tenths,
  width: Tenths,
  quarters: Quarters,
  is_round: Bool,
  is_reversed: Bool,
) {
  is_closed = quarters == 4
  radii = point(F64(across) / 10.0, if is_round { F64(across) / 10.0 } else { 1.0 })
  var line = List.filled_by(192 * quarters + 1, i => {
    z = direction(pi / 2.0 * F64(i) / 192.0)
    point(z.x * radii.x, z.y * radii.y)
  })

  if is_reversed { line.reverse() }

  half = F64(width) / 10.0
  rings = Stroke { width: 2.0 * half, cap: :round, join: :round }.outline(line, is_closed)
  expect rings.sum(ring => length_of(ring)) < 8.0 * (length_of(line) + 2.0 * pi * half)

  there_and_back = line + line.reversed()
  for step in 0..300 {
    z = direction(F64(step) * 2.4) * ((half + max(radii.x, radii.y)) * F64(step) / 290.0)
    gap = printed.distance_to_edge([there_and_back], z)
    if (gap - half).abs() > 0.01 * half { expect covers(rings, z.x, z.y) == (gap < half) }
  }
}

test "a stroke that's wider than its bend is solid beyond the bend's center" {
  arch = List.filled_by(193, i => direction(pi * F64(i) / 192.0) * 5.0)
  rings = Stroke { width: 30.0 }.outline(arch, is_closed: false)

  // Each end is square to its last short line, and so is half a degree out.
  for step in 3..=297 {
    z = direction(pi * F64(step) / 300.0)
    expect [19.9, -9.9].all(far => covers(rings, z.x * far, z.y * far))
    expect not [20.1, -10.1].any(far => covers(rings, z.x * far, z.y * far))
  }
}
