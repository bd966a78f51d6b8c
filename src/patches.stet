// Merges tiles that share sides into patches. A browser smooths each outline's edge on its own, and
// so shows a hairline between two that only touch. A patch has no edge there.
import ./drawing { Design }
import ./outline { Ring }
import ./plane { Point, point }
import ./tiling { Tiling }

// One of a tile's sides, numbered clockwise.
data Side { tile: Size, number: Size }

// Passes on each patch of the chosen tiles, as the rings around it and its holes, in whole units.
pub fn each_patch<E>(design: Design, is_chosen: [Bool], visit: fn([Ring]) fails E) {
  sides = design.tiling.pattern.sides
  var is_left = copy is_chosen, is_traced = List.filled(is_chosen.size * sides, false)
  for first in 0..is_chosen.size {
    if not is_left[first] { continue }

    var rings = List<Ring>()
    for tile in gather(design.tiling, first, edit is_left) {
      for number in 0..sides {
        var side = Side { tile, number }, ring = Ring()
        if inner_twin(design.tiling, is_chosen, side) is not none { continue }

        while not is_traced[side.tile * sides + side.number] {
          is_traced[side.tile * sides + side.number] = true
          add_side(edit ring, design, side)
          side = next_on_edge(design.tiling, is_chosen, side)
        }

        if ring.size >= 3 { rings.push(ring) }
      }
    }

    visit(rings)
  }
}

// Takes a tile from those that are left, along with all that can be reached from it through them.
fn gather(tiling: Tiling, first: Size, edit is_left: [Bool]) -> List<Size> {
  var patch: List<Size> = [first], done = 0
  is_left[first] = false
  while done < patch.size {
    for join in tiling.joins[patch[done]] {
      if replace(edit is_left[join.neighbor], false) { patch.push(join.neighbor) }
    }

    done += 1
  }

  patch
}

// Returns the same side as the tile across it knows it, if there's a tile there.
fn twin(tiling: Tiling, side: Side) -> Side? {
  across = try tiling.joins[side.tile].first_where(join => join.side == side.number)
  back = tiling.joins[across.neighbor].first_where(join => join.neighbor == side.tile)
    else panic("joins are mutual")
  Side { tile: across.neighbor, number: back.side }
}

fn inner_twin(tiling: Tiling, is_chosen: [Bool], side: Side) -> Side? {
  other = try twin(tiling, side)
  if is_chosen[other.tile] { other } else { none }
}

// Turns around the corner where a side ends, through chosen tiles, to where the patch's edge goes
// on.
fn next_on_edge(tiling: Tiling, is_chosen: [Bool], side: Side) -> Side {
  var entered = side
  loop {
    next = Side { tile: entered.tile, number: (entered.number + 1) % tiling.pattern.sides }
    entered = inner_twin(tiling, is_chosen, next) else return next
  }
}

// Two tiles would each trace the side between them a little differently. The later one always does
// it, so that patches on different plates fit together exactly.
fn add_side(edit ring: Ring, design: Design, side: Side) {
  tiles = design.tiling.atlas.tiles
  line = if twin(design.tiling, side) is some(other) and other.tile > side.tile {
    design.side_line(tiles[other.tile], other.number).reversed()
  } else {
    design.side_line(tiles[side.tile], side.number)
  }

  for z in line {
    rounded: Point = point(z.x.round(), z.y.round())
    if ring.last() != rounded { ring.push(rounded) }
  }
}
