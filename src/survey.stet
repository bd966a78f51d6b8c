// Measures the areas that a motif's shapes cover, along parallel lines. Each line is measured
// exactly from edge to edge, so it can't slip past a thin mark that it crosses.
import math { pi }
import ./border { Border }
import ./cover { Cover, Crossing }
import ./outline
import ./plane { Point }
import ./shape { Shape }

// There are as many lines as would cross edges this often, within these limits. Where edges are
// crowded, fewer lines are enough to average them out.
const crossings_wanted = 50_000.0
const fewest_lines = 256
const most_lines = 2048

const headings = 36

// Each line stands for a strip that's `width` wide.
data Line { y: F64, width: F64 }

// Passes on pieces of area, each with the shapes over it from back to front. Only what's within
// their border matters, and that is in the circle of radius 1.
pub fn each_piece(shapes: [Shape], shown: Border, visit: fn(F64, [Size])) {
  level = rarest_heading(shown).conjugate()
  lines = lines_across(shown.corners().map(z => (z * level).y), line_count(shapes, level))
  var crossings = List.filled(lines.size, List<Crossing>())
  each_edge(shapes, level, (shape, start, end) => {
    first = lines.partition_point(line => line.y < min(start.y, end.y))
    for number in first..lines.size {
      y = lines[number].y
      if y >= max(start.y, end.y) { break }

      x = start.x + (end.x - start.x) * ((y - start.y) / (end.y - start.y))
      turns = if start.y < end.y { 1 } else { -1 }
      crossings[number].push(Crossing { at: x.clamp(-1.0, 1.0), shape, turns })
    }
  })

  var over = Cover(shapes)
  for number, line in lines {
    crossings[number].sort_by(crossing => crossing.at)
    var reached = -1.0
    for crossing in crossings[number] {
      if crossing.at > reached { visit((crossing.at - reached) * line.width, over.shapes) }
      over.cross(crossing)
      reached = crossing.at
    }
  }
}

// Passes on each edge with its shape's position, after turning it.
fn each_edge(shapes: [Shape], turn: Point, visit: fn(Size, Point, Point)) {
  for number, shape in shapes {
    for ring in shape.rings {
      for (start, end) in outline.edges(ring) { visit(number, start * turn, end * turn) }
    }
  }
}

// A thin mark could lie between two lines if it ran their way, so they go where the least does.
fn rarest_heading(shown: Border) -> Point {
  var lengths = [0.0; headings]
  for ring in shown.rings {
    for (start, end) in outline.edges(ring) {
      along = end - start
      nearest = (along.angle() / pi * F64(headings)).round()
      heading = nearest.to_int() else panic("an angle is finite")
      lengths[heading.floor_mod(headings)] += along.length()
    }
  }

  rarest = lengths.find_min_by(length => length) else panic("there are headings")
  plane.direction(pi * F64(rarest) / F64(headings))
}

fn line_count(shapes: [Shape], level: Point) -> Int {
  var per_line = 0.0
  each_edge(shapes, level, (_, start, end) => {
    per_line += (end.y.clamp(-1.0, 1.0) - start.y.clamp(-1.0, 1.0)).abs() / 2.0
  })

  (crossings_wanted / per_line).to_int_clamped(fewest_lines, most_lines)
}

// Returns about `count` lines, in order. Half are spread evenly, and half crowd where the corners
// do, so that even the smallest marks get some.
fn lines_across(take corners: List<F64>, count: Int) -> List<Line> {
  corners.sort_by(y => y)
  bands = min(corners.size, count / 2)
  var cuts: List<F64> = [1.0]
  for band in 0..bands {
    cuts.push(corners[band * corners.size / bands])
    cuts.push(2.0 * F64(band) / F64(bands) - 1.0)
  }

  cuts.sort_by(y => y)
  var lines = List<Line>()
  for at in 1..cuts.size {
    strips = count / (2 * bands)
    width = (cuts[at] - cuts[at - 1]) / F64(strips)
    for strip in 0..strips {
      // Steps of the golden ratio keep the lines from falling in with a regular pattern.
      offset = (F64(lines.size + 1) * 0.618_033_988_749_895).floor_mod(1.0)
      lines.push(Line { y: cuts[at - 1] + width * (F64(strip) + offset), width })
    }
  }

  lines.sorted_by(line => line.y)
}
