import math { tau }
import ./fixtures { Counts, fit }
import ./outline { Ring }
import ./plane { Point, direction, origin, point }
import ./printed

fn inked(ring: [Point]) -> Shape { Shape { rings: [copy ring], paint: :ink } }

fn regular(corners: Size, center: Point, radius: F64) -> Shape {
  inked(List.filled_by(corners, i => center + direction(tau * F64(i) / F64(corners)) * radius))
}

fn fit_shapes(shapes: [Shape], tile: CentralTile, turn: F64) -> Motif {
  Motif.fit(Artwork { shapes }, tile, turn)
}

fn fit_in_pentagon(shapes: [Shape], turn: F64 = 0.0) -> Motif {
  fit_shapes(shapes, Counts.pentagons.tile(), turn)
}

// A point is on the tile's side of a mirror if its reflection is farther from the center.
fn is_inside(tile: CentralTile, z: Point) -> Bool {
  tile.reflections.all(mirror => mirror.apply(z).length() > z.length())
}

fn along_edge(ring: Ring) -> List<Point> {
  var edge = List<Point>()
  for i, start in ring {
    along = ring[(i + 1) % ring.size] - start
    for step in 0..97 { edge.push(start + along * (F64(step) / 97.0)) }
  }

  edge
}

type Spots = List<(i8, i8)> where 3 <= it.size <= 8

test "any motif stays inside its tile, and nearly touches it" (
  spots: Spots,
  counts: Counts,
  turn: i16,
) {
  tile = counts.tile()
  points = spots.map(((x, y)) => point(F64(x), F64(y)))
  drawn = inked(points)
  if points.all(a => points.all(b => (a - points[0]).cross(b - points[0]) == 0.0)) {
    expect fit_shapes([drawn], tile, F64(turn)) fails :blank
    return
  }

  fitted = fit_shapes([drawn], tile, F64(turn))
  expect along_edge(fitted.detailed[0].rings[0]).all(z => is_inside(tile, z))
  expect along_edge(fitted.plain[0].rings[0]).all(z => is_inside(tile, z))
  expect along_edge(fitted.detailed[0].rings[0]).any(z => not is_inside(tile, z * 1.1))
}

// The plain shape joins the dots by straight lines, which the tile's sides would cut across.
test "the plain shape of a motif in separate parts stays inside its tile" {
  counts = each(Counts.all)
  tile = counts.tile()
  dots = regular(counts.sides, origin, 1.0).rings[0].map(center => regular(8, center, 0.01))
  edge = along_edge(fit_shapes(dots, tile, 0.0).plain[0].rings[0])
  expect edge.all(z => is_inside(tile, z)) and edge.any(z => not is_inside(tile, z * 1.1))
}

test "the plain shape doesn't grow into room that the motif's white took up" {
  halo = Shape { ..regular(5, origin, 3.0), paint: :ground }
  fitted = fit_in_pentagon([regular(5, origin, 1.0), halo, regular(5, origin, 1.0)])
  radius = fitted.detailed[0].rings[0][0].length()
  expect fitted.plain[0].rings[0].all(z => z.length() <= radius * 1.01)
}

test "fitting keeps a curve smooth" {
  ring = fit_in_pentagon([regular(2000, origin, 1.0)]).detailed[0].rings[0]
  for i, z in ring {
    expect ((z + ring[(i + 1) % ring.size]) / 2.0).length() >= 0.9999 * z.length()
  }
}

test "a symmetric motif is centered, wherever it was on its page" {
  ring = fit_in_pentagon([regular(each(3..=6), point(900.0, -40.0), 7.0)]).detailed[0].rings[0]
  expect ring.all(z => z.length().is_near(ring[0].length(), 0.002))
}

test "turning is clockwise, in degrees" {
  tip = fit_in_pentagon([regular(3, origin, 1.0)], each(90.0, -270.0)).detailed[0].rings[0][0]
  expect tip.y > 0.2 and tip.x.abs() < 0.002
}

test "a white page behind the motif doesn't shrink it" {
  page = Shape { ..regular(4, origin, 100.0), paint: :ground }
  expect fit_in_pentagon([page, regular(5, origin, 1.0)])
    == fit_in_pentagon([regular(5, origin, 1.0)])
  expect fit_in_pentagon([page]) fails :blank
}

expect fit_in_pentagon([]) fails :blank
expect fit_in_pentagon([regular(3, origin, 0.0)]) fails :blank
expect fit_in_pentagon([regular(3, origin, each(1e154, 1e300, F64.nan()))]) fails :too_large

// Each of these covers nothing, unless its attributes give it some area.
table Mark        | path: Str           | to_show: Str {
  closed_point    | "M0 0z"             | "stroke='red' stroke-linecap='round'"
  empty_line      | "M0 0h0"            | "stroke='red' stroke-linecap='square'"
  empty_curve     | "M.1.3c0 0 0 0 0 0" | "stroke='red' stroke-linecap='round'"
  straight_line   | "M0 0l.1.3.2.6z"    | "stroke='red' stroke-width='.001'"
  straight_curve  | "M0 0c1 2 2 4 7 14" | "stroke='red'"
  flattened_shape | "M0 0h4v4z"         | ""
}

table Mark.to_hide(self) -> Str {
  :closed_point or :empty_line or :empty_curve => "stroke='red'"
  :straight_line or :straight_curve            => ""
  :flattened_shape                             => "stroke='red' transform='scale(1 0)'"
}

test "a mark counts as part of the motif exactly if it covers something" (
  mark: Mark,
  x: i16,
  y: i16,
  degrees: i16,
  is_behind: Bool,
) {
  picture = "<rect width='99' height='99' fill='white'/><path d='M0 0L9 2L0 4Z'/>"
  alone = fit(picture)
  for (attributes, is_shown) in [(mark.to_hide(), false), (mark.to_show, true)] {
    place = "translate({x} {y}) rotate({degrees})"
    added = "<g transform='{place}'><path d='{mark.path}' {attributes}/></g>"
    body = if is_behind { added + picture } else { picture + added }
    expect (fit(body) != alone) == is_shown
  }
}

type Slenderness = Int where 1 <= it <= 1000

fn area(ring: Ring) -> F64 {
  List.filled_by(ring.size, i => ring[i].cross(ring[(i + 1) % ring.size])).sum().abs() / 2.0
}

test "the plain shape keeps much of a solid motif's area, however slender that is" (
  slenderness: Slenderness,
  tilt: i8,
  turn: i16,
) {
  for corners in [3, 4, 5, 60] {
    solid = regular(corners, origin, 1.0).rings[0].map(z => z * direction(F64(tilt) / 16.0))
    squashed = inked(solid.map(z => point(z.x, z.y / F64(slenderness))))
    fitted = fit_in_pentagon([squashed], F64(turn))
    expect area(fitted.plain[0].rings[0]) > area(fitted.detailed[0].rings[0]) / 3.0
  }
}

fn traced(drawn: [Shape], tracing: [Shape], tile: CentralTile, turn: F64 = 0.0) -> List<Shape> {
  fit_shapes(drawn, tile, turn).with_tracing(Artwork { shapes: tracing }, tile).plain
}

// Whether the front shape over a spot is ink.
fn is_inked(shapes: [Shape], z: Point) -> Bool {
  shapes.last_where(shape => shape.covers(z))?.paint == :ink
}

test "a tracing of a part of the motif is where that part is" (counts: Counts, turn: i16) {
  tile = counts.tile()
  parts = [regular(5, point(900.0, -40.0), 7.0), regular(3, point(880.0, -35.0), 2.0)]
  detailed = fit_shapes(parts, tile, F64(turn)).detailed
  for at, part in parts {
    expect traced(parts, [part], tile, F64(turn)) == [detailed[at]]
  }
}

test "any tracing stays inside its tile, and is as it was drawn away from the edge" (
  spots: Spots,
  counts: Counts,
  turn: i16,
  is_huge: Bool,
) {
  tile = counts.tile()
  ring = spots.map(((x, y)) => point(F64(x), F64(y)) * if is_huge { 1e6 } else { 1.0 })
  if outline.breadth(ring) == 0.0 { return }

  // The motif's first two corners show where the tile has put its coordinates.
  fitted = fit_shapes([inked([origin, point(30.0, 0.0), point(10.0, 20.0)])], tile, F64(turn))
  [first, second, _] = fitted.detailed[0].rings[0] else panic("the motif is a triangle")
  expected = ring.map(z => first + z * (second - first) / 30.0)

  // If it's refused, none of it may have been in the tile.
  plain = fitted.with_tracing(Artwork { shapes: [inked(ring)] }, tile).plain catch :outside {
    List<Shape>()
  }

  expect plain.flat_map(shape => shape.rings).flat_map(along_edge).all(z => is_inside(tile, z))
  for step in 1..200 {
    z = direction(F64(step)) * (tile.reach(F64(step)) * 0.96 * F64(step) / 200.0)
    if printed.distance_to_edge([expected], z) > 1e-4 {
      expect is_inked(plain, z) == (outline.winding([expected], z) != 0)
    }
  }
}

test "a tracing that's larger than the motif is whole if it fits, even if it's carved" {
  tile = Counts.pentagons.tile()
  (filled, is_whole) = each((0.97, true), (0.98, true), (0.994, true), (0.996, false), (9.0, false))
  disk = regular(200, origin, filled / 0.96)
  field = regular(4, origin, 99.0)
  mount = Shape { rings: field.rings + disk.rings, paint: :ground, is_even_odd: true }
  tracing: List<Shape> = if each(false, true) { [field, mount] } else { [disk] }
  plain = traced([regular(200, origin, 1.0)], tracing, tile)
  expect plain.flat_map(shape => shape.rings).flat_map(along_edge).all(z => is_inside(tile, z))

  reach = if is_whole { filled } else { 0.965 }
  for middle in tile.side_middles {
    expect is_inked(plain, middle * (reach - 0.002))
    expect not is_inked(plain, middle * (reach + 0.002))
  }
}

test "what a tracing has far off the tile changes nothing, but can't be all that it has" {
  tile = Counts.pentagons.tile()
  (whole, part) = (regular(5, origin, 1.0), regular(3, origin, 0.5))
  distance = each(50.0, 1e30, 1e149)
  remote = regular(3, point(distance, 0.0), distance / 9.0)
  expect traced([whole], [part, remote], tile) == traced([whole], [part], tile)
  expect traced([whole], [remote], tile) fails :outside
}
