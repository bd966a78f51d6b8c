// Counts the tiles around each corner, from nothing but which tiles share which sides.
import ./pattern { Pattern }

// One of a tile's sides, and the number of the tile across it. Here every tile numbers its sides
// clockwise on the page, even if it's mirrored.
pub data Join { side: Int, neighbor: Size }

// What a walk around a corner found. The numbers count the tiles that it passed through.
pub type Corner =
  | completed(Int)  // It came back to where it began.
  | open(Int)       // It came to a side with no tile beyond.
  | broken          // A tile didn't join its neighbor back, or the walk went on too long.

// Walks from the tile `start` across its join `first`, and on around the corner where that side
// ends.
pub fn walk_around(pattern: Pattern, joins: [List<Join>], start: Size, first: Join) -> Corner {
  var tile = start, exit = first
  for count in 1..=pattern.meet {
    entrance = joins[exit.neighbor].first_where(join => join.neighbor == tile) else return :broken
    tile = exit.neighbor

    // Neighbors run along their shared side in opposite directions, so the corner is where this
    // side begins, and where the one before it ends.
    onward = (entrance.side - 1).floor_mod(pattern.sides)
    if tile == start {
      return if onward == first.side { :completed(count) } else { :broken }
    }

    exit = joins[tile].first_where(join => join.side == onward) else return :open(count + 1)
  }

  :broken
}

// Returns whether every completed corner has exactly the pattern's number of tiles, and every open
// one has fewer. `joins` has a list for each tile.
pub fn are_exact(pattern: Pattern, joins: [List<Join>]) -> Bool {
  for tile, its_joins in joins {
    for join in its_joins {
      is_exact = match walk_around(pattern, joins, tile, join) {
        :completed(count) => count == pattern.meet
        :open(count) => count < pattern.meet
        :broken => false
      }

      if not is_exact { return false }
    }
  }

  true
}
