// Finds the colors that show anywhere in a design.
import colors { Color }
import ./atlas { Tile }
import ./drawing { Design }
import ./palette
import ./paper { Detail }
import ./shape { Paint, Shape }
import ./visibility

// Returns them as opaque colors, since a see-through one is printed as a tint of that.
pub fn of(design: Design) -> Set<Color> {
  var found = Set<Color>(), judged = List<(List<Shape>, Set<Paint>)>()
  for (tile, shade) in samples(design) {
    // A motif never fills its tile, so the ground always shows.
    found.add(design.palette.color(:ground, shade))

    shapes = design.motif_as_drawn(tile, shade)
    if shapes.all(shape => found.has(opaque(design, shape.paint, shade))) { continue }

    at = judged.find_where(((earlier, _)) => earlier == shapes) else judged.size
    if at == judged.size {
      judged.push((shapes, visibility.paints(shapes, design.motif.radius)))
    }

    for paint in judged[at].1 { found.add(opaque(design, paint, shade)) }
  }

  found
}

fn opaque(design: Design, paint: Paint, shade: Size) -> Color {
  design.palette.color(paint, shade).with_alpha(255)
}

// Tiles of one shade and version differ only in the thin outlines that the smaller ones leave out.
// So this returns the largest and the smallest within each doubling of size, with their shades.
fn samples(design: Design) -> List<(Tile, Size)> {
  shades = palette.shades(design.tiling)
  var ends = Map<(Size, Detail, Int), (Tile, Tile)>()
  for number, tile in design.tiling.atlas.tiles {
    doubling = tile.size.log2().floor().to_int() else panic("a tile has some size")
    kind = (shades[number], design.paper.detail_at(tile.size), doubling)
    edit pair = ends.get_or_insert(kind, (tile, tile))
    if tile.size > pair.0.size { pair.0 = tile }
    if tile.size < pair.1.size { pair.1 = tile }
  }

  var chosen = List<(Tile, Size)>()
  for (shade, _, _), (largest, smallest) in ends {
    chosen.push((largest, shade))
    chosen.push((smallest, shade))
  }

  chosen
}
