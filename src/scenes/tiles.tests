// Which tiles are drawn and with how much detail, how the motif lies in each, and their colors.
import server/scenarios { run_command }
import ./helpers { draw, only_ring, refusal, some_counts, write_svg }
import ../main { with_tool }
import ../model
import ../outline
import ../pattern { Count, Pattern }
import ../plane { direction, point }
import ../printed { Print }

// The central pentagon is 91.1 mm wide. Then come 5 of 64.8 mm, 5 of 50.3 mm and 10 of 29.1 mm.
test "detail stops, and tiles stop, at the printed sizes that were asked for" with scenarios {
  (sizes, detailed, plain) = each(
    ("--detail 92 --smallest 91", 0, 1),
    ("--detail 65 --smallest 30", 1, 10),
    ("--detail 64 --smallest 29", 6, 15),
    ("--detail 1 --smallest 48", 11, 0),
    ("--width 600 --detail 65 --smallest 58", 11, 10),
  )
  with_tool(() => {
    design = run_command(sizes).stdout
    expect (design.count(`class="detailed"`), design.count(`class="plain"`)) == (detailed, plain)
  })
}

type Width = Int where 20 <= it <= 2000
type Shrinkage = Int where 1 <= it <= 100

// The design has to hold the model's tiles and no others. Each one has to measure what the model
// says, and be detailed just if that's at least `detail`. The sizes are in millimeters.
fn expect_drawn_by_size(sides: Count, meet: Count, width: F64, detail: F64, smallest: F64) {
  arguments =
    "wedge.svg -p {sides} -q {meet} --width {width} --detail {detail} --smallest {smallest}"
  expected = model.tiles(sides, meet, smallest / width)
  if expected.is_empty() {
    expect run_command(arguments) == refusal(2, "even the central tile is narrower than --smallest")
    return
  }

  print = draw(arguments)
  expect print.width_in_mm == width and print.tiles.size == expected.size
  for at, tile in print.tiles_at(expected.map(each => each.center)) {
    circle = expected[at].inscribed
    measured = printed.distance_to_edge(tile.ground.rings, circle.center)
    expect (measured - circle.radius).abs() <= 3.0 * print.unit
    expect tile.is_detailed == (circle.radius * width >= detail)
    expect tile.motif.size == 1
  }
}

test "printed size decides what each tile gets, for any counts and sizes" (
  sides: Count,
  meet: Count,
  width: Width,
  to_detail: Shrinkage,
  to_smallest: Shrinkage,
) with scenarios {
  _ = Pattern(sides, meet) catch _ { return }
  mm = F64(width)
  with_tool(() => expect_drawn_by_size(sides, meet, mm, mm / F64(to_detail), mm / F64(to_smallest)))
}

test "a millionth of a tile's printed size is enough to change what it gets" with scenarios {
  (sides, meet) = each((5, 4), (4, 5), (7, 3), (3, 7), (6, 4), (4, 6), (5, 5), (3, 12), (12, 3))
  width = 420.0
  sizes =
    model.tiles(sides, meet, 0.02).map(tile => tile.inscribed.radius * width).sorted_by(x => x)
  nudge = each(0.999_999, 1.000_001)
  with_tool(() => {
    expect_drawn_by_size(sides, meet, width, sizes[sizes.size - 2] * nudge, sizes[0] * nudge)
  })
}

test "where detail stops changes only which version of the motif a tile gets" with scenarios {
  with_tool(() => {
    [detailed, mixed, plain] = [1, 40, 999].map(mm => draw("--detail {mm} --smallest 20").tiles)
      else panic("there are three designs")
    expect mixed.size == 31 and mixed.count(tile => tile.is_detailed) == 11
    for at, tile in mixed {
      expect tile == if tile.is_detailed { detailed[at] } else { plain[at] }
    }
  })
}

test "a plain tile holds only its ground and one shape" with scenarios {
  with_tool(() => {
    for line in run_command("--detail 40 --smallest 10").stdout.lines() {
      if line.contains(`class="plain"`) { expect line.count("<path") == 2 }
      if line.contains(`class="detailed"`) { expect line.count("<path") > 20 }
    }
  })
}

// No turn or reflection of this shape matches it. Its tips at (-10, 0) and (10, 0) are on the
// smallest circle around it, and all of its outline can be seen from that circle's center.
const dart = [(10.0, 0.0), (-4.0, 3.0), (-10.0, 0.0), (-3.0, -8.0), (1.0, -3.0)]

// The dart is drawn far from its page's corner, which mustn't matter.
fn draw_darts(sides: Count, meet: Count, options: Str) -> Print {
  points = dart.map(((x, y)) => "{x + 40.0},{y + 70.0}").join(" ")
  write_svg("dart.svg", "<polygon points='{points}'/>")
  draw("dart.svg -p {sides} -q {meet} {options}")
}

test "a wider or finer print only adds tiles, and changes none that were there" with scenarios {
  (sides, meet) = some_counts()
  larger = each("--smallest 3", "--width 1100 --smallest 12")
  with_tool(() => {
    before = draw_darts(sides, meet, "--smallest 12").tiles
    after = draw_darts(sides, meet, larger).tiles
    expect after.size > before.size and before.all(tile => after.has(tile))
  })
}

test "a supplied motif is drawn once in each tile" with scenarios {
  with_tool(() => {
    design = run_command("wedge.svg -p 7 -q 3 --smallest 50").stdout
    expect design.count("</g>") == 8 and design.count("#ff0000") == 8
  })
}

test "the central tile shows the motif as supplied, centered, turned and enlarged" with scenarios {
  (sides, meet) = some_counts()
  degrees = each(0.0, 25.0, -100.0, 450.0)

  // Since y points down, a positive angle is clockwise.
  turn = direction(degrees.to_radians())
  expected = outline.subdivided(dart.map(((x, y)) => point(x, y) * turn), 0.2)
  scale = 0.96 * model.touching_scale(model.mirrors(sides, meet), expected)

  // A plain shape is only a rough copy. These errors are shares of the dart's radius.
  (detail, error) = each((1, 0.004), (999, 0.06))
  with_tool(() => {
    print = draw_darts(sides, meet, "--turn {degrees} --detail {detail} --smallest 30")
    ring = only_ring(print.tiles_at([plane.origin])[0])
    expect printed.is_same_outline(ring, expected.map(z => z * scale), error * 10.0 * scale)
  })
}

// With the test above, this ties the motif in every tile to the one that was supplied.
test "each motif is its largest neighbor's, bent across the side that they share" with scenarios {
  (sides, meet) = some_counts()
  detail = each(1, 999)
  places = model.tiles(sides, meet, 9.0 / 300.0)
  with_tool(() => {
    print = draw_darts(sides, meet, "--turn 25 --detail {detail} --smallest 9")
    rings = print.tiles_at(places.map(place => place.center)).map(only_ring)
    for at in 1..places.size {
      neighbors = places[at].neighbors(places)
      size = places[at].inscribed.radius
      no_smaller = neighbors.filter(other => places[other].inscribed.radius > size - 1e-9)
      mirrored = no_smaller.filter(other => {
        // A line bends as it's reflected, so only short ones can be carried by their ends.
        source = outline.subdivided(rings[other], 0.005)
        bent = source.map(z => places[other].reflect_into(places[at], z))
        printed.is_same_outline(rings[at], bent, 4.0 * print.unit)
      })

      expect mirrored.any(best => neighbors.all(other => {
        places[other].inscribed.radius < places[best].inscribed.radius + 1e-9
      }))

      expect meet % 2 == 1 or mirrored == no_smaller
    }
  })
}

test "neighbors take the inks and grounds in turn" with scenarios {
  with_tool(() => {
    design = run_command("--detail 99 --smallest 60 --ink red --ink #00f --ground white").stdout
    expect (design.count("#ff0000"), design.count("#0000ff"), design.count("#ffffff")) == (1, 5, 7)
    expect run_command("--ink fishy").exit_code == 2
    expect run_command("--ground transparent").stderr.contains("has to be opaque")
  })
}

const inks: List<Text> = ["#aa0000", "#bb0000", "#cc0000", "#dd0000"]
const grounds: List<Text> = ["#000011", "#000022", "#000033", "#000044"]

fn color_options(ink_count: Size, ground_count: Size) -> Text {
  "--ink {inks[..ink_count].join(" --ink ")} --ground {grounds[..ground_count].join(" --ground ")}"
}

test "neighbors differ in ground and in ink, and a short list starts again" with scenarios {
  (sides, meet) = some_counts()
  places = model.tiles(sides, meet, 9.0 / 300.0)
  centers = places.map(place => place.center)
  with_tool(() => {
    full = draw_darts(sides, meet, "--detail 20 --smallest 9 {color_options(4, 4)}")
    short = draw_darts(sides, meet, "--detail 20 --smallest 9 {color_options(3, 2)}")
    expect full.rim == grounds[0] and short.rim == grounds[0]

    tiles = full.tiles_at(centers)
    for at, repeated in short.tiles_at(centers) {
      shade = grounds.find(tiles[at].ground.fill) else panic("a ground is one of those given")
      expect shade < if at == 0 { 1 } else if meet % 2 == 0 { 2 } else { 4 }
      expect tiles[at].motif[0].fill == inks[shade] and tiles[at].ground.opacity == "1"
      expect repeated.motif[0].fill == inks[shade % 3]
        and repeated.ground.fill == grounds[shade % 2]
      expect places[at].neighbors(places).all(other => tiles[other].ground.fill != grounds[shade])
    }
  })
}

test "a motif's shapes keep their order, paints and opacities in every tile" with scenarios {
  layers = """
    <circle r="9"/><circle r="7" fill="white" stroke="lime" stroke-opacity=".25"/>
    <circle r="4" fill="#ff00ff80" opacity=".5"/>
    """
  with_tool(() => {
    write_svg("layers.svg", layers)
    tiles = draw("layers.svg -p 7 -q 3 --smallest 20 {color_options(4, 4)}").tiles
    expect tiles.any(tile => tile.ground.fill == grounds[2])
    for tile in tiles {
      shade = grounds.find(tile.ground.fill) else panic("a ground is one of those given")
      expect tile.motif.map(path => "{path.fill} {path.opacity}").join(", ")
        == "{inks[shade]} 1, {grounds[shade]} 1, #00ff00 0.250, #ff00ff 0.251"
    }
  })
}

test "an odd count gives only two shades if no corner is completed" with scenarios {
  with_tool(() => {
    tiles = draw_darts(101, 101, color_options(4, 4)).tiles
    expect Set.of(tiles.map(tile => copy tile.ground.fill)) == Set.of(grounds[..2])
  })
}
