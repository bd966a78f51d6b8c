fn is_same_path(a: Str, b: Str) -> Bool {
  (first, second) = (read(a).flat_map(each => each.points), read(b).flat_map(each => each.points))
  first.size == second.size
    and List.filled_by(first.size, i => first[i].distance_to(second[i])).all(gap => gap < 1e-9)
}

fn halfway(text: Str) -> Point {
  points = read(text)[0].points
  points[points.size / 2]
}

test "lines are absolute or relative, and more numbers after a move draw lines" {
  square = [point(1.0, 1.0), point(3.0, 1.0), point(3.0, 3.0), point(1.0, 3.0)]
  text = each("M1 1L3 1 3 3 1 3Z", "m1,1 2,0 0,2-2,0z", "M1 1H3V3H1z", "M9 9M1 1h2v2h-2z")
  expect read(text) == [Subpath { points: square, is_closed: true }]
}

test "after a subpath closes, drawing goes on from its start" {
  expect is_same_path("M1 1h2v2zl5 5m1 0h1", "M1 1H3V3ZM1 1L6 6M7 6H8")
}

test "curves pass where they should" {
  expect halfway("M0 0C0 8 4 8 4 0") == point(2.0, 6.0)
  expect halfway("M1 1q2 8 4 0").distance_to(point(3.0, 5.0)) < 1e-9
}

test "a smooth curve mirrors the last handle, if that was of the same kind" {
  expect is_same_path("M0 0C0 8 4 8 5 0s3 3 4 0", "M0 0C0 8 4 8 5 0C6-8 8 3 9 0")
  expect is_same_path("M0 0Q2 8 4 0t4 0", "M0 0Q2 8 4 0Q6-8 8 0")
  expect is_same_path("M0 0Q2 8 4 0S8 3 9 0", "M0 0Q2 8 4 0C4 0 8 3 9 0")
  expect is_same_path("M0 0C0 8 4 8 5 0T9 3", "M0 0C0 8 4 8 5 0Q5 0 9 3")
}

test "an arc's flags choose among its four ways round" {
  (text, y) = each(
    ("M-3 0A5 5 0 0 1 3 0", -1.0),
    ("M-3 0A5 5 0 0 0 3 0", 1.0),
    ("M-3 0A5 5 0 1 1 3 0", -9.0),
    ("M-3 0a5 5 0 106 0", 9.0),
    ("M-3 0A1 1 0 0 1 3 0", -3.0),  // A radius that's too small grows.
    ("M-3 0A7 3 90 0 1 3 0", -7.0),
  )
  expect halfway(text).distance_to(point(0.0, y)) < 1e-6
}

expect is_same_path("M0 0A0 5 0 0 0 3 0", "M0 0H3")
expect read("").is_empty()

test "mistakes are reported" {
  (text, message) = each(
    ("L1 1", "a path has to begin with M"),
    ("1 1", "expected a path command"),
    ("M0 0h1z 1 1", "expected a path command"),
    ("M0 0X", "'X' isn't a path command"),
    ("M0 0L1 z", "expected a number at 'z'"),
    ("M0 0A1 1 0 2 0 1 1", "an arc's flags have to be 0 or 1"),
  )
  expect read(text) fails Unreadable { message }
}
