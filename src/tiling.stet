// Grows a tiling outward from the central tile, by reflecting each tile across its sides.
import ./atlas { Atlas, Cell, Tile }
import ./corners { Join, Wedge }
import ./disk { CentralTile, Motion }
import ./pattern { Pattern }

// The disk may be this many times as wide as its smallest tile. Beyond that, rounding errors would
// come too close to the size of a Cell.
pub const max_shrinkage = 1_000_000.0

// Tiles' positions are at least 1 apart, so their cells are at least 5 apart across or down.
const cells_per_unit = 8.0

pub type Tiling {
  pub readonly pattern: Pattern,
  pub readonly central: CentralTile,
  pub readonly atlas: Atlas,
  pub readonly joins: List<List<Join>>,  // This has a list for each tile.
}
  // `new` checks these on every run, since they rest on floating-point geometry.
  claim corners.are_connected(@joins) and corners.are_mutual(@joins)
  claim every fan: List<Wedge> {
    if corners.is_fan(@pattern, @joins, fan) { corners.closes_on_count(@pattern, @joins, fan) }
  }

// Finds every tile whose size is at least `smallest`, which is a share of the disk's width.
pub fn Tiling.new(pattern: Pattern, smallest: F64) -> Tiling {
  require smallest >= 1.0 / max_shrinkage

  central = CentralTile(pattern)
  atlas = grow(central, smallest)
  joins = atlas.tiles.map(tile => joins_of(tile, central, atlas, smallest))
  if not corners.are_exact(pattern, joins) { panic("a corner has the wrong number of tiles") }

  Tiling { pattern, central, atlas, joins }
}

// Every tile but the central one has a larger neighbor, so stopping at small tiles hides no large
// one. The largest tile is always reflected next, so each tile is first reached from its largest
// neighbor, wherever the tiling stops. That matters when routes disagree on which way it faces.
fn grow(central: CentralTile, smallest: F64) -> Atlas {
  var atlas = Atlas(), waiting = Heap<(F64, Size)>()
  var reached: List<Motion> = [disk.at_rest]
  loop {
    for motion in reached {
      if tile_after(central, motion, smallest) is some(tile) and atlas.add(tile) is some(number) {
        waiting.push((tile.size, number), is_sooner)
      }
    }

    (_, largest) = waiting.pop(is_sooner) else return atlas
    reached = central.reflections.map(mirror => atlas.tiles[largest].motion.after(mirror))
  }
}

// Orders tiles from large to small, and those of one size by their numbers.
fn is_sooner(a: (F64, Size), b: (F64, Size)) -> Bool { a.0 > b.0 or (a.0 == b.0 and a.1 < b.1) }

fn joins_of(tile: Tile, central: CentralTile, atlas: Atlas, smallest: F64) -> List<Join> {
  var joins = List<Join>()
  for side, mirror in central.reflections {
    // A neighbor of just the smallest size may come out a little under it by this route.
    across = tile_after(central, tile.motion.after(mirror), smallest * 0.99) else continue
    neighbor = atlas.find(across.cell) else continue
    clockwise = if tile.motion.is_mirrored { central.reflections.size - 1 - side } else { side }
    joins.push(Join { side: clockwise, neighbor })
  }

  joins
}

// Returns the tile that the motion makes, or none if it's too small.
fn tile_after(central: CentralTile, motion: Motion, smallest: F64) -> Tile? {
  size = central.size_after(motion)
  if size < smallest { return none }

  position = central.position_after(motion) * cells_per_unit
  Tile { motion, cell: Cell { x: grid_line(position.x), y: grid_line(position.y) }, size }
}

fn grid_line(coordinate: F64) -> Int {
  coordinate.floor().to_int() else panic("max_shrinkage keeps positions small")
}
