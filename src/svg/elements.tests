import math

fn outlines(source: Str) -> List<Subpath> {
  :start(tag) = html.tokens("<svg>{source}")[1] else panic("the test has no tag")
  subpaths(tag, Page {}) else panic("the test has no shape")
}

fn area(source: Str) -> F64 {
  points = outlines(source)[0].points
  List.filled_by(points.size, i => points[i].cross(points[(i + 1) % points.size])).sum() / 2.0
}

test "each shape encloses the area that it should" {
  (source, expected) = each(
    (`<rect x="5" y="-5" width="4" height="3"/>`, 12.0),
    (`<rect width="4" height="3" rx="1"/>`, 8.0 + math.pi),
    (`<rect width="4" height="2" ry="9"/>`, 2.0 * math.pi),
    (`<circle cx="7" r="2"/>`, 4.0 * math.pi),
    (`<ellipse rx="2" ry="3"/>`, 6.0 * math.pi),
    (`<polygon points="0,0 4,0 4,3"/>`, 6.0),
  )
  expect area(source).is_near(expected, 1e-3)
}

test "a circle is around its center" {
  points = outlines(`<circle cx="7" cy="-1" r="2"/>`)[0].points
  expect points.all(z => z.distance_to(point(7.0, -1.0)).is_near(2.0, 1e-9))
}

test "a rectangle is placed by its top left corner" {
  points = outlines(`<rect x="5" y="-2" width="4" height="3"/>`)[0].points
  expect points.all(z => (z.x == 5.0 or z.x == 9.0) and (z.y == -2.0 or z.y == 1.0))
}

test "lines stay open" {
  source = each(`<line x1="1" x2="2" y2="3"/>`, `<polyline points="1 0 2 3"/>`)
  expect outlines(source) == [Subpath { points: [point(1.0, 0.0), point(2.0, 3.0)] }]
}

expect outlines(`<circle r="0"/>`).is_empty()
expect outlines(`<circle r="-1"/>`) fails Unreadable { message: "a size can't be negative" }
expect outlines(`<polygon points="1 2 3"/>`) fails Unreadable { message: "the last point has no y" }
