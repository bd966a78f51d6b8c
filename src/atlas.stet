// The record of the tiles that have been reached, which recognizes a tile when it's reached again.
import ./disk { Motion }

type Coordinate = Int where -(1 << 60) <= it <= 1 << 60

// The grid cell that a tile's center falls in. Rounding may put one tile in either of two cells
// that touch, but the grid is so fine that different tiles are always several cells apart.
pub data Cell { x: Coordinate, y: Coordinate }

pub data Tile {
  motion: Motion,  // This takes the central tile here.
  cell: Cell,
  size: F64,  // This is a share of the disk's width.
}

pub spec fn is_same_place(a: Cell, b: Cell) -> Bool {
  -1 <= a.x - b.x <= 1 and -1 <= a.y - b.y <= 1
}

// A tile's number is its position in `tiles`.
pub type Atlas { pub readonly tiles: List<Tile>, numbers: Map<(Int, Int), Size> }
  // No place has two tiles.
  claim every i, a in @tiles {
    every j, b in @tiles { i == j or not is_same_place(a.cell, b.cell) }
  }
  // `numbers` indexes exactly the tiles that there are.
  claim every number, tile in @tiles { @numbers.get((tile.cell.x, tile.cell.y)) == number }
  claim every key, number in @numbers {
    number < @tiles.size and key == (@tiles[number].cell.x, @tiles[number].cell.y)
  }

pub fn Atlas.new() -> Atlas { Atlas { tiles: [], numbers: Map() } }

// Returns the number of the tile that's at this place.
pub fn Atlas.find(self, cell: Cell) -> Size? {
  claim match result {
    some(number) => number < @tiles.size and is_same_place(@tiles[number].cell, cell)
    none => every tile in @tiles { not is_same_place(tile.cell, cell) }
  }

  @find_in_row(cell.x, cell.y)
    else @find_in_row(cell.x, cell.y - 1)
    else @find_in_row(cell.x, cell.y + 1)
}

fn Atlas.find_in_row(self, x: Coordinate, y: Int) -> Size? {
  @numbers.get((x, y)) else @numbers.get((x - 1, y)) else @numbers.get((x + 1, y))
}

// Records the tile and returns its number, or returns none if its place was already taken.
pub fn Atlas.add(edit self, tile: Tile) -> Size? {
  claim (result is none) == any known in old @tiles { is_same_place(known.cell, tile.cell) }
  claim identical(@tiles, if result is none { old @tiles } else { old @tiles + [tile] })

  if @find(tile.cell) is not none { return none }

  number = @tiles.size
  @numbers[(tile.cell.x, tile.cell.y)] = number
  @tiles.push(tile)
  number
}

test "a tile is recognized in the cells that touch its own, and no farther" {
  var atlas = Atlas()
  expect atlas.add(Tile { motion: disk.at_rest, cell: Cell { x: 0, y: 5 }, size: 1.0 }) == 0

  cell = Cell { x: each(-2..=2), y: each(3..=7) }
  is_new = cell.x.abs() == 2 or cell.y is 3 | 7
  expect (atlas.add(Tile { motion: disk.at_rest, cell, size: 1.0 }) == 1) == is_new
}
