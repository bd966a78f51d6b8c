import ./bounds

test "there's a cross 7.5 mm in from the middle of each side, 10 mm across and 0.3 mm thick" {
  rings = crosses(165.0)
  center = each(point(157.5, 0.0), point(-157.5, 0.0), point(0.0, 157.5), point(0.0, -157.5))
  arm = each(point(1.0, 0.0), point(-1.0, 0.0), point(0.0, 1.0), point(0.0, -1.0))
  (along, across, is_black) = each(
    (0.0, 0.0, true),
    (4.999, 0.149, true),
    (4.999, -0.149, true),
    (5.001, 0.0, false),
    (0.151, 0.151, false),
    (4.0, -0.151, false),
  )
  expect rings.size == 4
  expect (outline.winding(rings, center + arm * point(along, across)) != 0) == is_black
}

test "a number is 6 mm tall, and clear of the disk and the crosses, on any page" {
  reach = each(0.001, 5.0, 20.0, 300.0, 5000.0) / 2.0 + 15.0
  box = bounds.around(number(each(0..10) * each(1, 11, 11_111), reach).join([]))
  expect (box.high.y - box.low.y - 6.0).abs() < 0.01
  expect box.low.x > 2.49 - reach and box.high.x < min(-5.99, 26.0 - reach)
  expect box.low.y > reach - 8.51 and box.high.y < reach - 2.49
}

// Shows which spots of a coarse grid are black, on a page that's 100 mm wide.
fn dots(value: Size, left: F64, step: F64) -> List<Bool> {
  rings = number(value, 50.0)
  List.filled_by(9 * 15, at => {
    spot = point(left + step * (F64(at % 9) + 0.5), 41.5 + 0.4 * (F64(at / 9) + 0.5))
    outline.winding(rings, spot) != 0
  })
}

test "no digit looks like another, even in a mirror" {
  (digit, other) = (each(0..10), each(0..10))
  if digit == other { return }

  for seen in [dots(other, -47.5, 0.4), dots(other, -43.9, -0.4)] {
    own = dots(digit, -47.5, 0.4)
    expect List.filled_by(own.size, at => own[at] != seen[at]).count(differs => differs) >= 12
  }
}

test "a number's digits go from left to right" {
  expect dots(27, -47.5, 0.4) == dots(2, -47.5, 0.4)
  expect dots(27, -42.9, 0.4) == dots(7, -47.5, 0.4)
}
