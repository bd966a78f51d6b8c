import ./outline { Ring }

// With so few places for a corner, edges often overlap, or pass through other corners.
type Coordinate = Int where -3 <= it <= 3

data Polygon {
  first: [(Coordinate, Coordinate); 3],
  rest: List<(Coordinate, Coordinate)>,
  is_even_odd: Bool,
}

test "a probe knows which shapes are beside each part of an outline" (
  drawing: List<Polygon>,
  tilt: i8,
) {
  turn = plane.direction(F64(tilt))
  shapes = drawing.map(polygon => {
    ring = (polygon.rest + polygon.first).map(((x, y)) => point(F64(x), F64(y)) * turn)
    Shape { rings: [ring], paint: :ink, is_even_odd: polygon.is_even_odd }
  })

  var probe = Probe(shapes, _ => true)
  for shape in shapes {
    path = Track(shape.rings[0])
    for offset in [1e-9, -1e-9] {
      var reached = 0.0
      probe.follow(path, offset, (span, covering) => {
        expect span.from == reached
        reached = span.to
        if span.length() > 0.001 {
          z = path.beside(span.middle(), offset)
          for number, other in shapes { expect covering.has(number) == other.covers(z) }
        }
      })

      expect reached == path.distances[path.ring.size]
    }
  }
}

test "a probe notices only the shapes that it's told to" {
  ring: Ring = [point(-1.0, -1.0), point(2.0, -1.0), point(-1.0, 2.0)]
  shapes = [Shape { rings: [ring], paint: :ink }, Shape { rings: [ring], paint: :ground }]
  var white = Probe(shapes, number => number == 1), blind = Probe(shapes, _ => false)
  white.move_to(plane.origin)
  blind.move_to(plane.origin)
  expect white.covering() == [1] and blind.covering().is_empty()
}
