// Grows a tiling outward from the central tile, by reflecting each tile across its sides.
import ./atlas { Atlas, Cell, Tile, is_same_place }
import ./corners { Join, Wedge }
import ./disk { CentralTile, Motion }
import ./pattern { Pattern }

// A tile may be a millionth as wide as the disk. Below that, rounding errors would come too close
// to the size of a Cell. This is a hair less, since dividing two sizes can round a millionth down.
pub const least_size = 0.999_999_999_999_999e-6

// Tiles' positions are at least 1 apart, so their cells are at least 5 apart across or down.
const cells_per_unit = 8.0

pub type Tiling {
  pub readonly pattern: Pattern,
  pub readonly smallest: F64,  // This is a share of the disk's width.
  pub readonly central: CentralTile,
  pub readonly atlas: Atlas,
  pub readonly joins: List<List<Join>>,  // This has a list for each tile.
}
  claim @joins.size == @atlas.tiles.size
  // Each tile is large enough, and is recorded with its own size and place.
  claim every tile in @atlas.tiles { is_measured(@central, @smallest, tile) }
  // No tile that's large enough is missing from the center, or from beside another tile. The join
  // to it is there too, so no corner can pass for open because one was overlooked.
  claim is_recorded(@central, @smallest, @atlas.tiles, disk.at_rest)
  claim every number, tile in @atlas.tiles {
    every side in 0..@central.reflections.size {
      is_joined(@central, @smallest, @atlas.tiles, tile, side, @joins[number])
    }
  }
  // `new` checks these on every run, since they rest on floating-point geometry.
  claim corners.are_connected(@joins) and corners.are_mutual(@joins)
  claim every fan: List<Wedge> {
    if corners.is_fan(@pattern, @joins, fan) { corners.closes_on_count(@pattern, @joins, fan) }
  }

// Whether the tile is large enough, and has the size and the cell that its motion gives.
spec fn is_measured(central: CentralTile, smallest: F64, tile: Tile) -> Bool {
  not tile.size < smallest
    and identical(tile.size, central.size_after(tile.motion))
    and cell_after(central, tile.motion) returns _
    and cell_after(central, tile.motion) == tile.cell
}

// Whether the motion makes a tile that's too small, or one at the place of a tile in the list.
spec fn is_recorded(central: CentralTile, smallest: F64, tiles: [Tile], motion: Motion) -> Bool {
  central.size_after(motion) < smallest
    or (cell_after(central, motion) returns _
      and any tile in tiles { is_same_place(tile.cell, cell_after(central, motion)) })
}

// Whether each of the tile's reflections is too small, or is in the list.
spec fn is_surrounded(central: CentralTile, smallest: F64, tiles: [Tile], tile: Tile) -> Bool {
  every mirror in central.reflections {
    is_recorded(central, smallest, tiles, tile.motion.after(mirror))
  }
}

// Whether the tile's reflection across this side is too small, or the side is joined to the tile
// that's at its place.
spec fn is_joined(
  central: CentralTile,
  smallest: F64,
  tiles: [Tile],
  tile: Tile,
  side: Int,
  joins: [Join],
) -> Bool {
  if not 0 <= side < central.reflections.size { return false }
  across = tile.motion.after(central.reflections[side])
  clockwise = if tile.motion.is_mirrored { central.reflections.size - 1 - side } else { side }
  central.size_after(across) < smallest
    or (cell_after(central, across) returns _ and any join in joins {
      join.side == clockwise
        and join.neighbor < tiles.size
        and is_same_place(tiles[join.neighbor].cell, cell_after(central, across))
    })
}

// Finds every tile whose size is at least `smallest`, which is a share of the disk's width.
pub fn Tiling.new(pattern: Pattern, smallest: F64) -> Tiling {
  require smallest >= least_size
  claim result.pattern == pattern and result.smallest == smallest
  claim identical(result.central, CentralTile(pattern))

  central = CentralTile(pattern)
  atlas = grow(central, smallest)
  joins = atlas.tiles.map(tile => joins_of(tile, central, atlas, smallest))
  if not corners.are_exact(pattern, joins) { panic("a corner has the wrong number of tiles") }

  Tiling { pattern, smallest, central, atlas, joins }
}

// Every tile but the central one has a larger neighbor, so stopping at small tiles hides no large
// one. The largest tile is always reflected next, so each tile is first reached from its largest
// neighbor, wherever the tiling stops. That matters when routes disagree on which way it faces.
fn grow(central: CentralTile, smallest: F64) -> Atlas {
  claim every tile in result.tiles { is_measured(central, smallest, tile) }
  claim is_recorded(central, smallest, result.tiles, disk.at_rest)
  claim every tile in result.tiles { is_surrounded(central, smallest, result.tiles, tile) }

  var atlas = Atlas(), waiting = Heap<(F64, Size)>()
  reach(edit atlas, edit waiting, central, smallest, disk.at_rest)
  while waiting.pop(is_sooner) is some((_, largest)) {
    invariant every tile in atlas.tiles { is_measured(central, smallest, tile) }
    invariant every number, tile in atlas.tiles {
      is_waiting(waiting.items(), number) or is_surrounded(central, smallest, atlas.tiles, tile)
    }

    motion = atlas.tiles[largest].motion
    for side, mirror in central.reflections {
      invariant largest < atlas.tiles.size and identical(atlas.tiles[largest].motion, motion)
      invariant every done in 0..side {
        is_recorded(central, smallest, atlas.tiles, motion.after(central.reflections[done]))
      }

      invariant every number, tile in atlas.tiles {
        number == largest
          or is_waiting(waiting.items(), number)
          or is_surrounded(central, smallest, atlas.tiles, tile)
      }

      reach(edit atlas, edit waiting, central, smallest, motion.after(mirror))
    }
  }

  atlas
}

spec fn is_waiting(waiting: [(F64, Size)], number: Int) -> Bool {
  any entry in waiting { entry.1 == number }
}

// Records the tile that the motion makes, if it's new and large enough, to be reflected in its
// turn.
fn reach(
  edit atlas: Atlas,
  edit waiting: Heap<(F64, Size)>,
  central: CentralTile,
  smallest: F64,
  motion: Motion,
) {
  claim is_recorded(central, smallest, atlas.tiles, motion)
  claim atlas.tiles.size >= old atlas.tiles.size
  claim every number, tile in old atlas.tiles { identical(atlas.tiles[number], tile) }
  claim every number in old atlas.tiles.size..atlas.tiles.size {
    is_measured(central, smallest, atlas.tiles[number]) and is_waiting(waiting.items(), number)
  }

  claim every entry in (old waiting).items() { is_waiting(waiting.items(), entry.1) }

  if tile_after(central, motion, smallest) is some(tile) and atlas.add(tile) is some(number) {
    waiting.push((tile.size, number), is_sooner)
  }
}

// Orders tiles from large to small, and those of one size by their numbers.
fn is_sooner(a: (F64, Size), b: (F64, Size)) -> Bool { a.0 > b.0 or (a.0 == b.0 and a.1 < b.1) }

fn joins_of(tile: Tile, central: CentralTile, atlas: Atlas, smallest: F64) -> List<Join> {
  claim if smallest > 0.0 and is_surrounded(central, smallest, atlas.tiles, tile) {
    every side in 0..central.reflections.size {
      is_joined(central, smallest, atlas.tiles, tile, side, result)
    }
  }

  var joins = List<Join>()
  for side, mirror in central.reflections {
    invariant if smallest > 0.0 and is_surrounded(central, smallest, atlas.tiles, tile) {
      every done in 0..side { is_joined(central, smallest, atlas.tiles, tile, done, joins) }
    }

    proof margin_only_lowers(smallest)

    // A neighbor of just the smallest size may come out a little under it by this route.
    across = tile_after(central, tile.motion.after(mirror), smallest * 0.99) else continue
    neighbor = atlas.find(across.cell) else continue
    clockwise = if tile.motion.is_mirrored { central.reflections.size - 1 - side } else { side }
    joins.push(Join { side: clockwise, neighbor })
  }

  joins
}

proof fn margin_only_lowers(smallest: F64) {
  claim if smallest > 0.0 { smallest * 0.99 <= smallest }
}

// Returns the tile that the motion makes, or none if it's too small.
fn tile_after(central: CentralTile, motion: Motion, smallest: F64) -> Tile? {
  size = central.size_after(motion)
  if size < smallest { return none }

  Tile { motion, cell: cell_after(central, motion), size }
}

fn cell_after(central: CentralTile, motion: Motion) -> Cell {
  position = central.position_after(motion) * cells_per_unit
  Cell { x: grid_line(position.x), y: grid_line(position.y) }
}

fn grid_line(coordinate: F64) -> Int {
  coordinate.floor().to_int() else panic("least_size keeps positions small")
}
