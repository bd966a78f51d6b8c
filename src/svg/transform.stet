// SVG's `transform` attribute.
import ./numbers { Unreadable }
import ../plane { Point, direction, origin, point }
import ../segment { Segment }

// An affine map, given by where it takes the two axes and the origin.
pub data Transform { x_axis: Point, y_axis: Point, shift: Point = origin }

pub const unchanged = scaling(1.0, 1.0)

pub fn Transform.apply(self, z: Point) -> Point { @turn(z) + @shift }

pub fn Transform.carry(self, line: Segment) -> Segment {
  Segment { start: @apply(line.start), end: @apply(line.end), bulge: line.bulge.map(z => @turn(z)) }
}

fn Transform.turn(self, z: Point) -> Point { @x_axis * z.x + @y_axis * z.y }

// Returns the map that does `first`, and then this one.
pub fn Transform.after(self, first: Transform) -> Transform {
  Transform { x_axis: @turn(first.x_axis), y_axis: @turn(first.y_axis), shift: @apply(first.shift) }
}

pub fn read(text: Str) -> Transform {
  var total = unchanged
  for call in text.split(')') {
    if call.is_blank() { continue }
    (name, some(arguments)) = call.cut('(') else fail unknown(call)
    step = named(name.trim().trim_prefix(",").trim(), numbers.read_all(arguments))
      else fail unknown(call)
    total = total.after(step)
  }

  total
}

fn unknown(call: Str) -> Unreadable { Unreadable { message: "'{call.trim()})' isn't a transform" } }

fn named(name: Str, arguments: [F64]) -> Transform? {
  match (name, arguments) {
    ("matrix", [a, b, c, d, e, f]) => {
      Transform { x_axis: point(a, b), y_axis: point(c, d), shift: point(e, f) }
    }
    ("translate", [x]) => moving(point(x, 0.0))
    ("translate", [x, y]) => moving(point(x, y))
    ("scale", [both]) => scaling(both, both)
    ("scale", [x, y]) => scaling(x, y)
    ("rotate", [degrees]) => rotation(degrees)
    ("rotate", [degrees, x, y]) => {
      moving(point(x, y)).after(rotation(degrees)).after(moving(-point(x, y)))
    }
    ("skewX", [degrees]) => Transform {
      ..unchanged,
      y_axis: point(degrees.to_radians().tan(), 1.0),
    }
    ("skewY", [degrees]) => Transform {
      ..unchanged,
      x_axis: point(1.0, degrees.to_radians().tan()),
    }
    else => none
  }
}

fn moving(shift: Point) -> Transform { Transform { ..unchanged, shift } }

fn scaling(x: F64, y: F64) -> Transform {
  Transform { x_axis: point(x, 0.0), y_axis: point(0.0, y) }
}

fn rotation(degrees: F64) -> Transform {
  x_axis = direction(degrees.to_radians())
  Transform { x_axis, y_axis: point(-x_axis.y, x_axis.x) }
}

test "each transform moves a point as SVG says, and the last in a list goes first" {
  (text, x, y) = each(
    ("", 1.0, 2.0),
    ("matrix(1 2 3 4 5 6)", 12.0, 16.0),
    ("translate(5)", 6.0, 2.0),
    ("scale(2, -3)", 2.0, -6.0),
    ("rotate(90)", -2.0, 1.0),
    ("rotate(90 1 1)", 0.0, 1.0),
    ("skewX(45)", 3.0, 2.0),
    ("skewY(45)", 1.0, 3.0),
    ("translate(10 20) , scale(2)", 12.0, 24.0),
  )
  expect read(text).apply(point(1.0, 2.0)).distance_to(point(x, y)) < 1e-9
}

expect read("rotate(1 2)") fails Unreadable { message: "'rotate(1 2)' isn't a transform" }
