// Writes the design as an SVG, a tile at a time, so that a large one needn't fit in memory.
import colors { Color }
import ./atlas { Tile }
import ./disk { CentralTile, Motion }
import ./fading { Group }
import ./motif { Motif }
import ./outline { Ring }
import ./palette { Palette }
import ./paper { Paper }
import ./plane { Point }
import ./shape { Shape }
import ./tiling { Tiling }

// How far a line may stray from the curve that it stands for, in the drawing's units.
const tolerance = 1.0

pub data Design { tiling: Tiling, motif: Motif, paper: Paper, palette: Palette }

pub fn Design.write<E>(self, add: fn([u8]) fails E) {
  // Each recorded tile is drawn once, in order, and no other is.
  claim before Design.tile_group(_, tile, _) {
    Design.tile_group.calls.size < @tiling.atlas.tiles.size
      and identical(tile, @tiling.atlas.tiles[Design.tile_group.calls.size])
  }

  claim if succeeds { Design.tile_group.calls.size == @tiling.atlas.tiles.size }

  add(@opening())
  shades = palette.shades(@tiling)
  for number, tile in @tiling.atlas.tiles { add(@tile_group(tile, shades[number])) }
  add("</svg>\n")
}

// The disk behind the tiles fills the rim, where they're too small to draw.
fn Design.opening(self) -> Text {
  width = "{@paper.width.without_exponent()}mm"
  radius = whole(@paper.radius_in_units())
  view = "{-radius} {-radius} {2 * radius} {2 * radius}"
  """
    <svg xmlns="http://www.w3.org/2000/svg" width="{width}" height="{width}" viewBox="{view}">
    <title>{@tiling.pattern.sides}-sided tiles, {@tiling.pattern.meet} to a corner</title>
    <circle r="{radius}" {fill(@palette.color(:ground, 0), 1.0)}/>

    """
}

// Returns a group that holds the tile's ground, and then its motif.
fn Design.tile_group(self, tile: Tile, shade: Size) -> Text {
  ground = Shape { rings: [@pen(tile).trace_tile(@tiling.central)], paint: :ground }
  detail = @paper.detail_at(tile.size)
  var text = "<g class=\"{detail.name}\">" + @path(ground, ground.rings, shade)
  @add_shapes(edit text, @motif.version(detail), tile, shade)
  text + "</g>\n"
}

// Adds the paths and groups of some shapes, bent from the central tile into this one.
pub fn Design.add_shapes(self, edit text: Text, shapes: [Shape], tile: Tile, shade: Size) {
  pen = @pen(tile)
  var open = List<Group>()
  for shape in shapes {
    path = @path(shape, shape.rings.map(ring => pen.trace(ring)), shade)
    if path.is_empty() { continue }

    text += regroup(open, shape.groups) + path
    open = copy shape.groups
  }

  text += regroup(open, [])
}

// Returns the motif as the SVG has it in this tile, though still unbent: without the outlines that
// are too thin there, and with each opacity as it's written.
pub fn Design.motif_as_drawn(self, tile: Tile, shade: Size) -> List<Shape> {
  pen = @pen(tile)
  var drawn = List<Shape>()
  for shape in @motif.version(@paper.detail_at(tile.size)) {
    rings = shape.rings.filter(ring => simplified(pen.trace(ring)) is not none)
    opacity = as_written(cover(@palette.color(shape.paint, shade), shape.opacity))
    groups = shape.groups
      .map(group => Group { ..group, opacity: as_written(group.opacity) })
      .filter(group => group.opacity < 1.0)
    if not rings.is_empty() and opacity > 0.0 and groups.all(group => group.opacity > 0.0) {
      drawn.push(Shape { ..shape, rings, opacity, groups })
    }
  }

  drawn
}

// Returns one of a tile's sides as it lies on the page, from end to end. The sides are numbered as
// they are in joins, and each runs clockwise.
pub fn Design.side_line(self, tile: Tile, clockwise: Size) -> List<Point> {
  pen = @pen(tile)
  corners = @tiling.central.corners
  side = if tile.motion.is_mirrored { corners.size - 1 - clockwise } else { clockwise }
  middle = pen.place(@tiling.central.side_middles[side])
  end = pen.place(outline.after(corners, side))
  var line = List<Point>()
  outline.add_arc(edit line, pen.place(corners[side]), middle, end, tolerance)
  line.push(end)
  if tile.motion.is_mirrored { line.reverse() }
  line
}

// Returns the tags that go between two shapes, given the groups around each.
fn regroup(before: [Group], after: [Group]) -> Text {
  kept = fading.shared(before, after)
  var tags = "</g>".repeat(before.size - kept)
  for group in after[kept..] { tags.add("<g opacity=\"{group.opacity.to_fixed(3)}\">") }
  tags
}

// Fills the shape's rings as they lie on the page. Returns nothing if they're too small to show.
fn Design.path(self, shape: Shape, on_page: [Ring], shade: Size) -> Text {
  var steps = ""
  for ring in on_page {
    if simplified(ring) is some(simple) { add_steps(edit steps, simple) }
  }

  if steps.is_empty() { return "" }

  rule = if shape.is_even_odd { ` fill-rule="evenodd"` } else { "" }
  "<path {fill(@palette.color(shape.paint, shade), shape.opacity)}{rule} d=\"{steps}\"/>"
}

// Returns none if the ring is too thin to show.
fn simplified(on_page: Ring) -> Ring? {
  simple = outline.simplify(on_page, tolerance)
  if simple.size >= 3 { simple } else { none }
}

// Carries outlines from the central tile to another tile's place on the page.
type Pen { motion: Motion, radius: F64 }

fn Design.pen(self, tile: Tile) -> Pen {
  Pen { motion: tile.motion, radius: @paper.radius_in_units() }
}

fn Pen.place(self, z: Point) -> Point { @motion.apply(z) * @radius }

// A motion takes circular arcs to circular arcs, so three points are enough to carry one.
fn Pen.trace_tile(self, central: CentralTile) -> Ring {
  corners = central.corners.map(corner => @place(corner))
  var ring = Ring()
  for side, middle in central.side_middles {
    end = outline.after(corners, side)
    outline.add_arc(edit ring, corners[side], @place(middle), end, tolerance)
  }

  ring
}

// A straight edge bends into an arc too.
fn Pen.trace(self, straight: Ring) -> Ring {
  corners = straight.map(corner => @place(corner))
  var ring = Ring()
  for i, start in straight {
    middle = @place((start + outline.after(straight, i)) / 2.0)
    outline.add_arc(edit ring, corners[i], middle, outline.after(corners, i), tolerance)
  }

  ring
}

// Each step is the difference between two rounded points, so rounding errors don't add up.
pub fn add_steps(edit steps: Text, ring: Ring) {
  var x = whole(ring[0].x), y = whole(ring[0].y)
  steps.add("M{x} {y}l")
  for z in ring[1..] {
    for step in [whole(z.x) - x, whole(z.y) - y] {
      if step >= 0 { steps.push(' ') }
      steps.add_int(step)
    }

    x = whole(z.x)
    y = whole(z.y)
  }

  steps.push('z')
}

fn whole(coordinate: F64) -> Int {
  coordinate.round().to_int() else panic("a point is on the page")
}

// Some editors and cutters don't read eight-digit colors, so opacity has its own attribute.
pub fn fill(color: Color, opacity: F64) -> Text {
  opaque = "fill=\"{hex_code(color)}\""
  share = cover(color, opacity)
  if share > 0.9995 { opaque } else { "{opaque} fill-opacity=\"{share.to_fixed(3)}\"" }
}

pub fn hex_code(color: Color) -> Text { "#{(color.rgba >> 8).hex(6)}" }

fn cover(color: Color, opacity: F64) -> F64 { opacity * F64(color.alpha()) / 255.0 }

fn as_written(opacity: F64) -> F64 {
  opacity.to_fixed(3).to_float() else panic("an opacity is a number")
}

expect fill(colors.rgb(0, 128, 255), 1.0) == `fill="#0080ff"`
expect fill(colors.rgb(0, 0, 0).with_alpha(51), 0.5) == `fill="#000000" fill-opacity="0.100"`

test "steps are relative, and rounding doesn't build up along them" {
  var steps = ""
  add_steps(edit steps, List.filled_by(4, i => plane.point(F64(i) * 1.4, 5.0 - F64(i))))
  expect steps == "M0 5l 1-1 2-1 1-1z"
}
