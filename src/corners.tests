// Returns tiles in a row around one corner, each joined to the next.
fn fan(size: Size, is_closed: Bool) -> List<List<Join>> {
  var joins = List.filled(size, List<Join>())
  for tile in 0..(if is_closed { size } else { size - 1 }) {
    next = (tile + 1) % size
    joins[tile].push(Join { side: 0, neighbor: next })
    joins[next].push(Join { side: 1, neighbor: tile })
  }

  joins
}

test "a completed corner passes only with the requested number of tiles" {
  size = each(3..=8)
  expect are_exact(Pattern(4, 5), fan(size, is_closed: true)) == (size == 5)
}

test "an open corner passes only with fewer" {
  size = each(1..=8)
  expect are_exact(Pattern(4, 5), fan(size, is_closed: false)) == (size < 5)
}

test "a join that only one of its tiles knows of is refused" {
  var joins = fan(3, is_closed: false)
  joins[2].clear()
  expect not are_exact(Pattern(4, 5), joins)
}

test "tiles that aren't joined into one piece are refused" {
  expect not are_exact(Pattern(4, 5), List.filled(each(2, 5), List<Join>()))

  // Each of these fans would pass alone.
  apart = fan(2, is_closed: false)
    .map(own => own.map(join => { Join { ..join, neighbor: join.neighbor + 5 } }))
  expect not are_exact(Pattern(4, 5), fan(5, is_closed: true) + apart)
}

test "a side with two neighbors, or one that the tile doesn't have, is refused" {
  side = each(-1..=4)
  var joins = fan(2, is_closed: false)
  joins[0].push(Join { side, neighbor: 2 })
  joins.push([Join { side: 0, neighbor: 0 }])
  expect are_exact(Pattern(4, 5), joins) == (side is 1..=3)
}

test "two tiles that share two sides are refused" {
  both = [Join { side: 0, neighbor: 1 }, Join { side: 2, neighbor: 1 }]
  back = both.map(join => Join { ..join, neighbor: 0 })
  expect not are_exact(Pattern(4, 5), [copy both, back])
}

test "a walk that comes back to its tile at another corner is refused" {
  var joins = fan(5, is_closed: true)
  joins[0][1].side = 2
  expect walk_around(Pattern(4, 5), joins, 0, joins[0][0]) == :broken
  expect not are_exact(Pattern(4, 5), joins)
}
