// The picture that's repeated in every tile, fitted to the central one.
import ./artwork { Artwork }
import ./disk { CentralTile }
import ./margin
import ./paper { Detail }
import ./picture { Picture }
import ./shape { Shape, reshaped }
import ./silhouette
import ./tracing
import ./view { View }

// Two versions of the picture as it lies in the central tile, each with its shapes from back to
// front. What shows of the detailed one is within `radius` of the center.
pub type Motif {
  pub readonly detailed: List<Shape>,
  pub readonly plain: List<Shape>,
  pub readonly radius: F64,
  view: View,
}

pub fn Motif.version(self, detail: Detail) -> [Shape] {
  match detail {
    :detailed => @detailed[..]
    :plain => @plain[..]
  }
}

// Centers what shows of the shapes in the tile, turns it clockwise, and scales it to fill the tile.
pub fn Motif.fit(drawn: Artwork, tile: CentralTile, turn_in_degrees: F64) -> Motif {
  whole = Picture.of(drawn)
  view = View.around(whole, turn_in_degrees)
  centered = view.normalized(whole)
  shown = centered.border()
  plain = silhouette.of(centered.shapes, shown)

  // The plain shape cuts across the motif's hollows, so it may need to be a little smaller.
  detailed_scale = margin.fitting_scale(shown.rings, tile)
  plain_scale = min(detailed_scale, margin.fitting_scale(plain.rings, tile))
  Motif {
    detailed: margin.confined(centered.scaled(detailed_scale).shapes, tile, margin.fullness),
    plain: reshaped([plain], ring => ring.map(z => z * plain_scale)),
    radius: detailed_scale,
    view,
  }
}

// Returns the motif with a tracing as its plain version. That's drawn in the motif's coordinates,
// and gets its center, scale and turn.
pub fn Motif.with_tracing(self, drawn: Artwork, tile: CentralTile) -> Motif {
  claim if succeeds {
    identical(result.detailed, @detailed) and identical(result.radius, @radius)
  }

  Motif { ..self, plain: tracing.placed(drawn, @view, @radius, tile) }
}
