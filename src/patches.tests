import ./fixtures { Counts, design_of, fit }
import ./paper { Paper }
import ./printed

fn dotted(counts: Counts) -> Design {
  design_of(fit("<circle r='1'/>", counts), Paper(300.0, 3.0, 10.0), counts)
}

fn rings_of(design: Design, is_chosen: [Bool]) -> List<Ring> {
  var all = List<Ring>()
  each_patch(design, is_chosen, rings => all.extend(rings))
  all
}

// Each tile is chosen by one of the bits.
fn choose(design: Design, bits: u64) -> List<Bool> {
  List.filled_by(design.tiling.atlas.tiles.size, tile => (bits >> (tile % 64)) & 1 == 1)
}

test "patches cover just the chosen tiles, with no edge between two of them" (
  counts: Counts,
  bits: u64,
) {
  design = dotted(counts)
  is_chosen = choose(design, bits)
  rings = rings_of(design, is_chosen)
  radius = design.paper.radius_in_units()
  for number, tile in design.tiling.atlas.tiles {
    turns = outline.winding(rings, tile.motion.apply(plane.origin) * radius)
    expect turns == if is_chosen[number] { 1 } else { 0 }
    if not is_chosen[number] { continue }

    // A side is on an edge unless the spot just beyond its middle is in a patch too.
    for middle in design.tiling.central.side_middles.first_items(7) {
      is_inner = outline.winding(rings, tile.motion.apply(middle * 1.02) * radius) != 0
      expect (printed.distance_to_edge(rings, tile.motion.apply(middle) * radius) > 2.0) == is_inner
    }
  }
}

// Counts each step along the rings, less those that go the other way.
fn net_steps(rings: [Ring]) -> Map<(Int, Int, Int, Int), Int> {
  var steps = Map<(Int, Int, Int, Int), Int>()
  for ring in rings {
    for i, start in ring {
      end = ring[(i + 1) % ring.size]
      [a, b, c, d] = [start.x, start.y, end.x, end.y].map(x => x.to_int() else panic("it's whole"))
        else panic("there are four")
      steps.get_or_insert((a, b, c, d), 0) += 1
      steps.get_or_insert((c, d, a, b), 0) -= 1
    }
  }

  steps.retain((_, count) => count != 0)
  steps
}

test "the patches of some tiles and of the rest fit together exactly" (counts: Counts, bits: u64) {
  design = dotted(counts)
  parts = rings_of(design, choose(design, bits)) + rings_of(design, choose(design, ~bits))
  expect net_steps(parts) == net_steps(rings_of(design, choose(design, ~u64(0))))
}
