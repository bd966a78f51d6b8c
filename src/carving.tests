import ./artwork { Artwork }
import ./plane { Point, direction, point }
import ./printed
import ./silhouette
import ./sketch { Mark, Sketch }
import ./svg/document

// A sketch lies within the circle of radius 1 once it's placed like this.
const cell_size = 0.1

fn placed(z: Point, degrees: i8) -> Point {
  (z - point(4.3, 3.9)) * direction(F64(degrees).to_radians()) * cell_size
}

// This is a hair, and allows for the gaps that are ignored.
const hair = 0.02 * cell_size

fn read_placed(drawn: Sketch, degrees: i8) -> List<Shape> {
  document.read("<svg>{drawn.source()}</svg>").shapes.map(shape => {
    shape.with_rings(shape.rings.map(ring => ring.map(z => placed(z, degrees))))
  })
}

fn border_of(shapes: [Shape]) -> Border? { of(shapes, Fringe.of(Artwork { shapes }))?.border }

const corners = [point(-0.5, -0.5), point(0.5, -0.5), point(0.5, 0.5), point(-0.5, 0.5)]

fn squares(cells: [Point], degrees: i8) -> List<Ring> {
  cells.map(cell => corners.map(corner => placed(cell + corner, degrees)))
}

fn is_on(rings: [Ring], z: Point) -> Bool {
  outline.winding(rings, z) != 0 or printed.distance_to_edge(rings, z) <= hair
}

test "the edges that are found go all around what shows, and nowhere else" (
  marks: List<Mark>,
  degrees: i8,
) {
  drawn = Sketch.of(marks)
  edges = border_of(read_placed(drawn, degrees))?.rings else return
  cells = drawn.shown_cells()
  shown = squares(cells, degrees)
  for ring in edges {
    expect outline.subdivided(ring, cell_size / 2.0).all(z => is_on(shown, z))
  }

  for cell in cells {
    for outward in [point(1.0, 0.0), point(0.0, 1.0), point(-1.0, 0.0), point(0.0, -1.0)] {
      if cells.has(cell + outward) { continue }
      for along in [-0.5, 0.0, 0.5] {
        expect printed.distance_to_edge(edges, placed(cell + outward * point(0.5, along), degrees))
          <= hair
      }
    }
  }
}

test "the plain shape's corners are on what shows, and it reaches all of that" (
  marks: List<Mark>,
  degrees: i8,
) {
  drawn = Sketch.of(marks)
  shapes = read_placed(drawn, degrees)
  found = border_of(shapes) else return
  if found.is_empty() { return }

  plain = silhouette.of(shapes, found).rings[0]
  shown = squares(drawn.shown_cells(), degrees)
  expect plain.all(z => is_on(shown, z))

  // It has one point for every three degrees, and is then smoothed by 0.02.
  around = outline.subdivided(plain, 0.002)
  for z in shown.join([]) {
    expect around.any(near => {
      near.length() >= z.length() - 0.025
        and (near * z.conjugate()).angle().abs() <= 3.0.to_radians() + 0.025 / near.length()
    })
  }
}
