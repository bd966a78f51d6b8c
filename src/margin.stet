// Keeps shapes inside the central tile, by scaling them or by cutting them off in its margin.
import ./disk { CentralTile }
import ./outline { Ring }
import ./picture { Picture }
import ./plane
import ./shape { Shape }
import ./white
import ./window { Window }

// The motif grows to this share of the size at which it would touch its tile's edge.
pub const fullness = 0.96

// A tracing isn't scaled to fit, and is kept whole up to this share.
pub const greatest_fullness = 0.995

// White, and the colors that it hides, don't count toward either, and are cut off in the margin
// that's left. Where a color is cut, a frame of white covers the cut, so that no trace of it
// prints.
data Cuts { frame_from: F64, colors_at: F64, white_at: F64 }

fn Cuts.beyond(filled: F64) -> Cuts {
  eighth = (1.0 - filled) / 8.0
  Cuts {
    frame_from: filled + eighth,
    colors_at: filled + 3.0 * eighth,
    white_at: filled + 5.0 * eighth,
  }
}

expect Cuts.beyond(fullness) == Cuts { frame_from: 0.965, colors_at: 0.975, white_at: 0.985 }

// Returns the scale at which rings in the circle of radius 1 have the motif's fullness. Their
// corners alone wouldn't tell, since a tile's sides curve inward and can cut across a straight
// edge.
pub fn fitting_scale(rings: [Ring], tile: CentralTile) -> F64 {
  // The tile reaches least at the middle of a side, so most points can't be the first to touch it.
  least_reach = tile.side_middles[0].length()
  var room = F64.infinity()
  for ring in rings {
    for z in outline.edge_points(ring) {
      if z.length() * room < least_reach { continue }
      room = min(room, tile.reach(z.angle()) / z.length())
    }
  }

  room * fullness
}

// Cuts off what would leave the tile. What shows reaches the share `filled` of the way to its edge.
pub fn confined(take shapes: List<Shape>, tile: CentralTile, filled: F64) -> List<Shape> {
  fits = filled <= greatest_fullness
  if fits and not shapes.any(shape => shape.is_white()) { return shapes }

  cuts = Cuts.beyond(if fits { max(filled, fullness) } else { fullness })
  var for_colors = Window(tile, cuts.colors_at), for_white = Window(tile, cuts.white_at)
  var needs_frame = false
  for edit shape in shapes {
    edit window = if shape.is_white() { for_white } else { for_colors }
    shape.rings.retain(ring => ring.size > 2)
    rings = shape.rings.map(ring => window.clip(ring))
    if not shape.is_white() and rings != shape.rings { needs_frame = true }
    shape.rings = rings
  }

  if needs_frame {
    rings: List<Ring> = [for_white.ring, Window(tile, cuts.frame_from).ring.reversed()]
    shapes.push(Shape { rings, paint: :ground })
  }

  shapes
}

// Whether anything shows of a picture that's cut off at the tile's edge. If none of its border
// comes inside the frame, it's the same all over.
pub fn shows_in_frame(placed: Picture, tile: CentralTile) -> Bool {
  var frame = Window(tile, Cuts.beyond(fullness).frame_from)
  for ring in placed.border().rings {
    if frame.meets(ring) { return true }
  }

  // The odd numbers keep this spot off any hidden edge.
  white.leaves_color_at(placed.shapes, tile.side_middles[0] * plane.point(0.371_9, 0.061_37))
}
