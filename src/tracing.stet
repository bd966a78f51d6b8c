// Places a tracing in the central tile, just where its motif is.
import ./artwork { Artwork, Unfit }
import ./bounds
import ./disk { CentralTile }
import ./margin { fullness, greatest_fullness }
import ./picture { Picture }
import ./shape { Shape, reshaped }
import ./view { View }

// Returns the shapes to draw, given the motif's view, and the scale that it got in the tile.
pub fn placed(drawn: Artwork, of_motif: View, scale: F64, tile: CentralTile) -> List<Shape> {
  // It's refused if it would be as a motif. Finding a view is the last step that can refuse one.
  _ = View.around(Picture.of(drawn), 0.0)

  centered = of_motif.normalized(Picture.of(near_disk(drawn, of_motif, scale)))
  shown = centered.border()
  filled = fullness * scale / margin.fitting_scale(shown.rings, tile)
  in_tile = centered.scaled(scale)
  prints_whole = not shown.is_empty() and filled <= greatest_fullness
  if not prints_whole and not margin.shows_in_frame(in_tile, tile) { fail Unfit.outside }

  margin.confined(in_tile.shapes, tile, filled)
}

// A tracing may be any distance away, so what's off the whole disk is cut off first. That may be
// all of it.
fn near_disk(drawn: Artwork, of_motif: View, scale: F64) -> Artwork {
  box = bounds.around([of_motif.center]).grown(of_motif.radius / scale)
  Artwork { ..drawn, shapes: reshaped(drawn.shapes, ring => box.clip(ring)) }
}
