// Counts the tiles around each corner, from nothing but which tiles share which sides.
import ./pattern { Pattern }

// One of a tile's sides, and the number of the tile across it. Here every tile numbers its sides
// clockwise on the page, even if it's mirrored.
pub data Join { side: Int, neighbor: Size }

// The part of a tile that's at one of its corners: the corner where `side` ends.
pub data Wedge { tile: Size, side: Int }

// Whether `next` is at the same corner, just across the wedge's side. It's entered by the side that
// begins at that corner.
pub spec fn leads_to(pattern: Pattern, joins: [List<Join>], wedge: Wedge, next: Wedge) -> Bool {
  entrance = if next.side == pattern.sides - 1 { 0 } else { next.side + 1 }
  wedge.tile < joins.size
    and next.tile < joins.size
    and 0 <= next.side < pattern.sides
    and any join in joins[wedge.tile] { join.side == wedge.side and join.neighbor == next.tile }
    and any join in joins[next.tile] { join.side == entrance and join.neighbor == wedge.tile }
}

// Whether these are two or more different tiles, which follow one another around a corner.
pub spec fn is_fan(pattern: Pattern, joins: [List<Join>], fan: [Wedge]) -> Bool {
  fan.size >= 2
    and every i in 1..fan.size { leads_to(pattern, joins, fan[i - 1], fan[i]) }
    and every i, a in fan {
      every j, b in fan { i == j or a.tile != b.tile }
    }
}

// The rule for corners: a fan never has more than the requested number of tiles, and it closes up
// exactly when it has that many.
pub spec fn closes_on_count(pattern: Pattern, joins: [List<Join>], fan: [Wedge]) -> Bool {
  0 < fan.size <= pattern.meet
    and leads_to(pattern, joins, fan[fan.size - 1], fan[0]) == (fan.size == pattern.meet)
}

// Every tile but the first is joined to an earlier one, so they're all in one piece.
pub spec fn are_connected(joins: [List<Join>]) -> Bool {
  every tile in 1..joins.size {
    any join in joins[tile] { join.neighbor < tile }
  }
}

// A tile is never its own neighbor, and each of its neighbors joins it back.
pub spec fn are_mutual(joins: [List<Join>]) -> Bool {
  every tile, its_joins in joins {
    every join in its_joins {
      join.neighbor < joins.size
        and join.neighbor != tile
        and any back in joins[join.neighbor] { back.neighbor == tile }
    }
  }
}

// A tile has at most one join on each of its sides, and at most one to each neighbor.
spec fn is_well_formed(pattern: Pattern, own: [Join]) -> Bool {
  every i, a in own {
    0 <= a.side < pattern.sides
      and every j, b in own { i == j or (a.side != b.side and a.neighbor != b.neighbor) }
  }
}

// What a walk around a corner found. The numbers count the tiles that it passed through.
pub type Corner =
  | completed(Int)  // It came back to where it began.
  | open(Int)       // It came to a side with no tile beyond.
  | broken          // A tile didn't join its neighbor back, or the walk went on too long.

// Walks from the tile `start` across its join `first`, and on around the corner where that side
// ends.
pub fn walk_around(pattern: Pattern, joins: [List<Join>], start: Size, first: Join) -> Corner {
  claim if is_exact(pattern, result) {
    first.neighbor < joins.size
      and first.neighbor != start
      and any back in joins[first.neighbor] { back.neighbor == start }
  }

  // One good walk settles the rule for every fan that begins where it did.
  claim if is_exact(pattern, result) and starts_well(pattern, joins, start, first) {
    every fan: List<Wedge> {
      if starts_at(pattern, joins, fan, start, first) { closes_on_count(pattern, joins, fan) }
    }
  }

  var tile = start, exit = first
  for count in 1..=pattern.meet {
    invariant if count == 1 {
      tile == start and exit == first
    } else {
      tile != start
        and first.neighbor < joins.size
        and first.neighbor != start
        and any back in joins[first.neighbor] { back.neighbor == start }
    }

    invariant if starts_well(pattern, joins, start, first) {
      tile < joins.size and joins[tile].has(exit)
    }

    invariant if starts_well(pattern, joins, start, first) {
      every fan: List<Wedge> {
        if starts_at(pattern, joins, fan, start, first) {
          if fan.size >= count {
            fan[count - 1].tile == tile and fan[count - 1].side == exit.side
          } else {
            not leads_to(pattern, joins, fan[fan.size - 1], fan[0])
          }
        }
      }
    }

    entrance = joins[exit.neighbor].first_where(join => join.neighbor == tile) else return :broken
    tile = exit.neighbor

    // Neighbors run along their shared side in opposite directions, so the corner is where this
    // side begins, and where the one before it ends.
    onward = (entrance.side - 1).floor_mod(pattern.sides)
    if tile == start {
      return if onward == first.side { :completed(count) } else { :broken }
    }

    exit = joins[tile].first_where(join => join.side == onward) else return :open(count + 1)
  }

  :broken
}

// Whether `first` is one of the tile's joins, and no tile's joins could send a walk two ways.
spec fn starts_well(pattern: Pattern, joins: [List<Join>], start: Size, first: Join) -> Bool {
  start < joins.size
    and joins[start].has(first)
    and every own in joins { is_well_formed(pattern, own) }
}

spec fn starts_at(
  pattern: Pattern,
  joins: [List<Join>],
  fan: [Wedge],
  start: Size,
  first: Join,
) -> Bool {
  is_fan(pattern, joins, fan) and fan[0].tile == start and fan[0].side == first.side
}

fn is_exact(pattern: Pattern, corner: Corner) -> Bool {
  match corner {
    :completed(count) => count == pattern.meet
    :open(count) => count < pattern.meet
    :broken => false
  }
}

fn has_sound_joins(pattern: Pattern, own: [Join]) -> Bool {
  claim if result { is_well_formed(pattern, own) }

  for at, join in own {
    if not 0 <= join.side < pattern.sides { return false }
    if own[..at].any(other => other.side == join.side or other.neighbor == join.neighbor) {
      return false
    }
  }

  true
}

// Returns whether the tiles are joined into one piece, in which every completed corner has exactly
// the pattern's number of tiles, and every open one has fewer. `joins` has a list for each tile.
pub fn are_exact(pattern: Pattern, joins: [List<Join>]) -> Bool {
  claim if result { are_connected(joins) }
  claim if result { are_mutual(joins) }
  claim if result {
    every fan: List<Wedge> {
      if is_fan(pattern, joins, fan) { closes_on_count(pattern, joins, fan) }
    }
  }

  if not joins.all(own => has_sound_joins(pattern, own)) { return false }

  for tile, own in joins {
    invariant every fan: List<Wedge> {
      if is_fan(pattern, joins, fan) and fan[0].tile < tile { closes_on_count(pattern, joins, fan) }
    }

    if tile > 0 and not own.any(join => join.neighbor < tile) { return false }

    for at, join in own {
      invariant every fan: List<Wedge> {
        every done in 0..at {
          if starts_at(pattern, joins, fan, tile, own[done]) {
            closes_on_count(pattern, joins, fan)
          }
        }
      }

      if not is_exact(pattern, walk_around(pattern, joins, tile, join)) { return false }
    }
  }

  true
}
