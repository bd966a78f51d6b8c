// Reads the `d` attribute of an SVG path, and turns its curves into short lines.
import math { tau }
import scan { Scanner }
import ./numbers { Unreadable }
import ../plane { Point, direction, origin, point }
import ../segment { Segment }

// `bulges` has one for each line, as far as the last that's part of a curve.
pub data Subpath { points: List<Point>, is_closed: Bool = false, bulges: List<Point?> = [] }

// Returns its lines, ending with the one that goes back to its start.
pub fn Subpath.segments(self) -> List<Segment> { segment.around(@points, @bulges) }

// With this many lines, a curve as large as the page strays by about a hundredth of a millimeter.
const lines_per_curve = 48
const lines_per_arc = 192

pub fn read(text: Str) -> List<Subpath> {
  var reader = Reader { scanner: scan.new(text) }, repeated: u8? = none
  while numbers.peek(edit reader.scanner) is some(next) {
    command = if next.is_letter() {
      next
    } else {
      repeated else fail Unreadable { message: "expected a path command" }
    }

    if next.is_letter() { _ = reader.scanner.next() }
    reader.obey(command)

    // More numbers repeat a command, except that those after a move draw lines.
    repeated = match command {
      'M' => 'L'
      'm' => 'l'
      'Z' | 'z' => none
      else => command
    }
  }

  reader.subpaths.filter(subpath => subpath.points.size > 1 or subpath.is_closed)
}

// The last curve's last control point, which a smooth curve of the same kind continues from.
type Handle = cubic(Point) | quadratic(Point) | absent

type Reader {
  scanner: Scanner,
  subpaths: List<Subpath> = [],
  at: Point = origin,
  handle: Handle = :absent,
}

fn Reader.obey(edit self, command: u8) {
  kind = command.lower_ascii()
  if @subpaths.is_empty() and kind != 'm' {
    fail Unreadable { message: "a path has to begin with M" }
  }

  start = @at
  base = if command == kind { start } else { origin }
  handle = replace(edit @handle, :absent)
  match kind {
    'm' => {
      @at = @read_point(base)
      @subpaths.push(Subpath { points: [@at] })
    }
    'l' => @line_to(@read_point(base))
    'h' => @line_to(point(base.x + @read_number(), start.y))
    'v' => @line_to(point(start.x, base.y + @read_number()))
    'c' => @read_cubic(@read_point(base), base)
    's' => @read_cubic(if handle is :cubic(last) { start * 2.0 - last } else { start }, base)
    'q' => @read_quadratic(@read_point(base), base)
    't' => {
      @read_quadratic(if handle is :quadratic(last) { start * 2.0 - last } else { start }, base)
    }
    'a' => @read_arc(base)
    'z' => {
      edit current = @subpaths[@subpaths.size - 1]
      current.is_closed = true
      @at = current.points[0]
    }
    else => fail Unreadable { message: "'{Char(command)}' isn't a path command" }
  }
}

fn Reader.read_number(edit self) -> F64 { numbers.read(edit @scanner) }

fn Reader.read_point(edit self, base: Point) -> Point {
  x = @read_number()
  base + point(x, @read_number())
}

// A flag is one digit, and needs no separator after it.
fn Reader.read_flag(edit self) -> Bool {
  _ = numbers.peek(edit @scanner)
  if @scanner.eat("0") { return false }
  if @scanner.eat("1") { return true }
  fail Unreadable { message: "an arc's flags have to be 0 or 1" }
}

fn Reader.line_to(edit self, end: Point) {
  if @subpaths[@subpaths.size - 1].is_closed { @subpaths.push(Subpath { points: [@at] }) }
  @subpaths[@subpaths.size - 1].points.push(end)
  @at = end
}

// Draws lines to every second point of a curve, and notes how far each is from the point it skips.
fn Reader.follow(edit self, curve: [Point]) {
  for end in 2..curve.size by 2 {
    @line_to(curve[end])
    edit current = @subpaths[@subpaths.size - 1]
    current.bulges.grow_to(current.points.size - 2, none)
    current.bulges.push(curve[end - 1] - (curve[end - 2] + curve[end]) / 2.0)
  }
}

fn Reader.read_cubic(edit self, first: Point, base: Point) {
  second = @read_point(base)
  @curve_to(first, second, @read_point(base))
  @handle = :cubic(second)
}

fn Reader.read_quadratic(edit self, control: Point, base: Point) {
  end = @read_point(base)
  @curve_to((@at + control * 2.0) / 3.0, (end + control * 2.0) / 3.0, end)
  @handle = :quadratic(control)
}

fn Reader.curve_to(edit self, first: Point, second: Point, end: Point) {
  start = @at
  @follow(List.filled_by(2 * lines_per_curve + 1, half => {
    t = F64(half) / F64(2 * lines_per_curve)
    s = 1.0 - t
    (start * s + first * (3.0 * t)) * (s * s) + (second * (3.0 * s) + end * t) * (t * t)
  }))
}

fn Reader.read_arc(edit self, base: Point) {
  radii = @read_point(origin)
  tilt = direction(@read_number().to_radians())
  is_large = @read_flag()
  is_clockwise = @read_flag()
  end = @read_point(base)
  start = @at
  if end == start { return }
  if radii.x == 0.0 or radii.y == 0.0 { return @line_to(end) }

  // Work where the ellipse is a circle of radius 1, or a larger one if that can't reach the end.
  level = (end - start) / tilt
  half_chord = point(level.x / radii.x.abs(), level.y / radii.y.abs()) / 2.0
  minor_sweep = 2.0 * min(half_chord.length(), 1.0).asin()
  sweep = if is_large { tau - minor_sweep } else { minor_sweep }
  half_angle = (if is_clockwise { sweep } else { -sweep }) / 2.0
  between = List.filled_by(2 * lines_per_arc - 1, half => {
    offset = plane.along_arc(half_chord * 2.0, half_angle, F64(half + 1) / F64(2 * lines_per_arc))
    start + point(offset.x * radii.x.abs(), offset.y * radii.y.abs()) * tilt
  })

  @follow([start] + between + [end])
}
