// Colors the tiles so that neighbors differ.
import colors { Color }
import ./shape { Paint }
import ./tiling { Tiling }

// Returns a shade for each tile, numbered from 0, which none of its neighbors has. When an even
// number of tiles meet at a corner, they alternate between two shades. Large tiles choose first, so
// they keep their shades wherever the tiling stops.
pub fn shades(tiling: Tiling) -> List<Size> {
  claim result.size == tiling.atlas.tiles.size
  claim every tile, own in tiling.joins {
    every join in own { result[tile] != result[join.neighbor] }
  }

  tiles = tiling.atlas.tiles
  var chosen = List<Size?>.filled(tiles.size, none)
  for tile in List.filled_by(tiles.size, i => i).sorted_by(i => -tiles[i].size) {
    invariant every number, own in tiling.joins {
      every join in own {
        chosen[number] is none or chosen[number] != chosen[join.neighbor]
      }
    }

    var shade = 0
    while tiling.joins[tile].any(join => chosen[join.neighbor] == shade) { shade += 1 }
    chosen[tile] = shade
  }

  chosen.map(shade => shade else panic("every tile had a turn"))
}

// A motif's white is painted over its ink in the ground's color, so that has to cover it.
pub type Ground = Color where it.alpha() == 255, "has to be opaque"

// Each shade has its own ink and ground, until a list runs out and starts again.
pub data Palette { inks: List<Color>, grounds: List<Ground> }
  where not inks.is_empty() and not grounds.is_empty()

pub fn Palette.color(self, paint: Paint, shade: Size) -> Color {
  match paint {
    :ink => @inks[shade % @inks.size]
    :ground => @grounds[shade % @grounds.size]
    :fixed(color) => color
  }
}

fn hex(text: Str) -> Color { colors.parse(text) else panic("the color is misspelled") }

pub const deep_water = Palette {
  inks: [hex("#f2794b"), hex("#f6e7c1"), hex("#f0b840"), hex("#7fd1c0")],
  grounds: [hex("#10263f"), hex("#175066"), hex("#1d3a5f"), hex("#0f3d47")],
}
