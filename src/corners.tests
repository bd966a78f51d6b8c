// Returns tiles in a row around one corner, each joined to the next.
fn fan(size: Size, is_closed: Bool) -> List<List<Join>> {
  var joins = List.filled(size, List<Join>())
  for tile in 0..(if is_closed { size } else { size - 1 }) {
    next = (tile + 1) % size
    joins[tile].push(Join { side: 0, neighbor: next })
    joins[next].push(Join { side: 1, neighbor: tile })
  }

  joins
}

test "a completed corner passes only with the requested number of tiles" {
  size = each(3..=8)
  expect are_exact(Pattern(4, 5), fan(size, is_closed: true)) == (size == 5)
}

test "an open corner passes only with fewer" {
  size = each(1..=8)
  expect are_exact(Pattern(4, 5), fan(size, is_closed: false)) == (size < 5)
}

test "a join that only one of its tiles knows of is refused" {
  var joins = fan(3, is_closed: false)
  joins[2].clear()
  expect not are_exact(Pattern(4, 5), joins)
}
