// Writes a plate for each color. A plate is the design painted over again, with the same opacities,
// in black for its own color and in white for the others. So its gray is that color's share.
import colors { Color }
import ./drawing { Design, fill }
import ./marks
import ./outline { Ring }
import ./palette
import ./paper { Detail }
import ./patches
import ./plane { point }
import ./separation { Separation }
import ./shape { Shape }
import ./trimming

const black = colors.rgb(0, 0, 0)
pub const white = colors.rgb(255, 255, 255)

// Here plates are counted from 0. They draw `trimmed` in place of each version of the motif.
pub type Plates {
  pub readonly design: Design,
  pub readonly separation: Separation,
  is_mirrored: Bool,
  trimmed: Map<Detail, List<Shape>>,
}

pub fn Plates.new(take design: Design, take chosen: Separation, is_mirrored: Bool) -> Plates {
  trimmed = Map.of(Detail.all, detail => {
    (detail, trimming.without_buried_color(design.motif.version(detail), design.motif.radius))
  })

  Plates { design, separation: chosen, is_mirrored, trimmed }
}

pub fn file_name(plate: Size) -> Text { "plate-{plate + 1}.svg" }

pub fn Plates.list(self) -> Text {
  var lines = ""
  for plate, color in @separation.colors {
    lines.add("{file_name(plate)} {drawing.hex_code(color)}\n")
  }

  lines
}

pub fn Plates.write<E>(self, plate: Size, add: fn([u8]) fails E) {
  shades = palette.shades(@design.tiling)
  add(@opening(plate))
  @write_grounds(plate, shades, add)
  @write_motifs(plate, shades, add)
  add("</g></g>\n</svg>\n")
}

// The page is in millimeters. This ends by opening the group that has the design's own units.
fn Plates.opening(self, plate: Size) -> Text {
  width = @design.paper.width + 2.0 * marks.margin
  reach = width / 2.0
  page = [point(-reach, -reach), point(reach, -reach), point(reach, reach), point(-reach, reach)]
  size = "{width.without_exponent()}mm"
  view = [-reach, -reach, width, width].map(length => length.without_exponent()).join(" ")
  flip = if @is_mirrored { ` transform="scale(-1 1)"` } else { "" }
  unit = @design.paper.width / 2.0 / @design.paper.radius_in_units()
  """
    <svg xmlns="http://www.w3.org/2000/svg" width="{size}" height="{size}" viewBox="{view}">
    {path_in_mm([page], white)}
    <g{flip}>
    {path_in_mm(marks.crosses(reach), black)}
    {path_in_mm(marks.number(plate + 1, reach), black)}
    <g transform="scale({unit.without_exponent()})">

    """
}

fn path_in_mm(rings: [Ring], color: Color) -> Text {
  steps = rings.map(ring => {
    "M{ring.map(z => "{z.x.to_fixed(3)} {z.y.to_fixed(3)}").join(" ")}z"
  })

  "<path {fill(color, 1.0)} d=\"{steps.join("")}\"/>"
}

// Returns black or white, as see-through as the color is.
fn Plates.tone(self, plate: Size, color: Color) -> Color {
  is_black = @separation.is_black(plate, color.with_alpha(255))
  (if is_black { black } else { white }).with_alpha(color.alpha())
}

fn Plates.ground_tone(self, plate: Size, shade: Size) -> Color {
  @tone(plate, @design.palette.color(:ground, shade))
}

// The disk stands for the rim and the tiles that match it, and patches for the other tiles. So no
// edge is drawn between two tiles that match.
fn Plates.write_grounds<E>(self, plate: Size, shades: [Size], add: fn([u8]) fails E) {
  rim = @ground_tone(plate, 0)
  add("<circle r=\"{@design.paper.radius_in_units()}\" {fill(rim, 1.0)}/>\n")

  other = fill(if rim == black { white } else { black }, 1.0)
  patches.each_patch(@design, shades.map(shade => @ground_tone(plate, shade) != rim), rings => {
    var steps = ""
    for ring in rings { drawing.add_steps(edit steps, ring) }
    add("<path {other} d=\"{steps}\"/>\n")
  })
}

fn Plates.write_motifs<E>(self, plate: Size, shades: [Size], add: fn([u8]) fails E) {
  var versions = Map<(Size, Detail), List<Shape>>()
  for number, tile in @design.tiling.atlas.tiles {
    (shade, detail) = (shades[number], @design.paper.detail_at(tile.size))
    shapes = versions.get_or_insert_by((shade, detail), () => @repainted(plate, shade, detail))
    var text = ""
    @design.add_shapes(edit text, shapes, tile, shade)
    if not text.is_empty() { add(text + "\n") }
  }
}

// Returns the motif in black and white, from the first shape that differs from its ground. It
// leaves out the colors that show nowhere, whose edges could otherwise leave a trace.
fn Plates.repainted(self, plate: Size, shade: Size, detail: Detail) -> List<Shape> {
  ground = @ground_tone(plate, shade)
  var shapes = List<Shape>()
  for shape in @trimmed.get(detail) else panic("each version is trimmed") {
    color = @design.palette.color(shape.paint, shade)
    opaque = color.with_alpha(255)
    if opaque != @separation.paper and not @separation.colors.has(opaque) { continue }
    if shapes.is_empty() and @tone(plate, opaque) == ground { continue }

    shapes.push(Shape { ..shape, paint: :fixed(@tone(plate, color)) })
  }

  shapes
}
