import colors

const red = Paint.fixed(colors.rgb(255, 0, 0))

fn box(left: F64, right: F64, half_height: F64, paint: Paint) -> Shape {
  corners = [(left, -half_height), (right, -half_height), (right, half_height), (left, half_height)]
  Shape { rings: [corners.map(((x, y)) => point(x, y))], paint }
}

test "a motif in several parts becomes one outline around them all" {
  plain = of([box(-0.7, 0.0, 0.7, :ink), box(0.0, 0.9, 0.2, :ink), box(-0.3, -0.2, 0.1, :ground)])
  expect plain.rings.size == 1 and plain.rings[0].size <= 12
  for z in [point(-0.6, 0.6), point(0.8, 0.1), point(-0.25, 0.0)] { expect covers(plain, z) }
  expect not covers(plain, point(0.5, 0.5))
}

test "the paint is the one that shows most, and not the one underneath" {
  expect of([box(-0.7, 0.7, 0.7, :ink), box(-0.6, 0.6, 0.6, red)]).paint == red
  expect of([box(-0.7, 0.7, 0.7, :ink), box(-0.2, 0.2, 0.2, red)]).paint == :ink
  expect of([box(-0.7, 0.7, 0.7, red), box(-0.6, 0.6, 0.6, :ground)]).paint == red
  expect of([box(0.01, 0.02, 0.9, red)]).paint == red
}

test "the paint that shows through a hole counts" {
  is_even_odd = each(false, true)
  rings = box(-0.7, 0.7, 0.7, red).rings + box(-0.6, 0.6, 0.6, red).rings
  frame = Shape { rings, paint: red, is_even_odd }
  expect of([box(-0.7, 0.7, 0.7, :ink), frame]).paint == if is_even_odd { :ink } else { red }
}
