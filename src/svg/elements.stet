// The geometry of SVG's shape elements.
import html { Tag }
import ./numbers { Unreadable }
import ./page { Page }
import ./path_data { Subpath }
import ../plane { Point, point }

// Returns none if the element isn't a shape.
pub fn subpaths(tag: Tag, page: Page) -> List<Subpath>? {
  match tag.name {
    "path" => path_data.read(tag.get("d") else "")
    "polygon" => through_points(tag, is_closed: true)
    "polyline" => through_points(tag, is_closed: false)
    "line" => [
      Subpath { points: [position(tag, page, "x1", "y1"), position(tag, page, "x2", "y2")] },
    ]
    "circle" => ellipse(tag, page, position(tag, page, "r", "r"))
    "ellipse" => ellipse(tag, page, radii(tag, page))
    "rect" => rectangle(tag, page)
    else => none
  }
}

// SVG takes a missing length as 0.
fn position(tag: Tag, page: Page, x: Str, y: Str) -> Point {
  point(page.read_length(x, tag.get(x) else "0"), page.read_length(y, tag.get(y) else "0"))
}

// If only one radius is given, it stands for both.
fn radii(tag: Tag, page: Page) -> Point {
  x = if tag.get("rx") is none { "ry" } else { "rx" }
  y = if tag.get("ry") is none { "rx" } else { "ry" }
  position(tag, page, x, y)
}

fn through_points(tag: Tag, is_closed: Bool) -> List<Subpath> {
  values = numbers.read_all(tag.get("points") else "")
  if values.size % 2 == 1 { fail Unreadable { message: "the last point has no y" } }
  if values.is_empty() { return [] }
  points = List.filled_by(values.size / 2, i => point(values[2 * i], values[2 * i + 1]))
  [Subpath { points, is_closed }]
}

fn ellipse(tag: Tag, page: Page, radius: Point) -> List<Subpath> {
  rounded_box(position(tag, page, "cx", "cy") - radius, radius * 2.0, radius)
}

fn rectangle(tag: Tag, page: Page) -> List<Subpath> {
  size = position(tag, page, "width", "height")
  wanted = radii(tag, page)
  radius = point(min(wanted.x, size.x / 2.0), min(wanted.y, size.y / 2.0))
  rounded_box(position(tag, page, "x", "y"), size, radius)
}

fn rounded_box(corner: Point, size: Point, radius: Point) -> List<Subpath> {
  if min(min(size.x, size.y), min(radius.x, radius.y)) < 0.0 {
    fail Unreadable { message: "a size can't be negative" }
  }

  if size.x == 0.0 or size.y == 0.0 { return [] }

  Point { x, y } = radius
  straight = size - radius * 2.0
  arc = "a{x} {y} 0 0 1"
  path_data.read(
    "M{corner.x + x} {corner.y} h{straight.x} {arc} {x} {y} v{straight.y} {arc} {-x} {y}"
      + " h{-straight.x} {arc} {-x} {-y} v{-straight.y} {arc} {x} {-y} z"
  )
}
