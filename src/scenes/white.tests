// What a motif's white hides, and that only what's left decides its size and center.
import server/scenarios { run_command }
import ./helpers {
  central_svg, draw, draw_alone, draws_nothing, expect_inside_tile, landmark, only_ring, roughness,
  triangle, write_svg,
}
import ../fixtures { Counts, left_half, round, turned }
import ../main { with_tool }
import ../outline
import ../plane { direction, point }
import ../printed { Mix, mix_at, pure_colors }
import ../sketch { Mark, Sketch }

test "a white dot away from a triangle, or a white page behind it, changes nothing" with scenarios {
  page = each(
    `<svg>BODY<circle cx="40" cy="40" r="1" fill="white"/></svg>`,
    `<svg viewBox="0 0 10 10"><rect width="100%" height="100%" fill="white"/>BODY</svg>`,
  )
  with_tool(() => {
    svg = central_svg(triangle, page: page)
    expect svg.ends_with(`d="M-5629 -3198l 12082 2685-10740 5370z"/></g>` + "\n</svg>\n")
    expect svg == central_svg(triangle)
  })
}

// None of these touches the landmark or a sketch's cells.
table Stray     | tag: Str {
  near_dot      | "<circle cx='5' cy='-1.5' r='.2'/>"
  far_dot       | "<circle cx='90' cy='40' r='3'/>"
  remote_wedge  | "<path d='M1e30 0h1e30v1e30z'/>"
  half_plane    | "<path d='M-1e9 11H1e9V1e9H-1e9Z'/>"
  border        | "<rect x='-4' y='-4' width='17' height='17' fill='none' stroke='white'/>"
  close_mount   | "<path d='M-99-99H99V99H-99Z M-2.1-3.1V10.1H11.1V-3.1Z'/>"
  veil          | "<circle cx='30' r='9' opacity='.5'/>"
  faded_strokes | "<circle cx='30' r='9' stroke='white' opacity='.5'/>"
}

test "white that touches no color changes nothing in the file, wherever it's added" (
  marks: List<Mark>,
  stray: Stray,
  position: u8,
) with scenarios {
  var tags = Sketch.of(marks).tags
  tags.insert(0, landmark)
  with_tool(() => {
    without = central_svg(tags.join(""))
    tags.insert(Int(position) % (tags.size + 1), "<g fill='white'>{stray.tag}</g>")
    expect central_svg(tags.join("")) == without
  })
}

test "the parts of a white path that touch no color change nothing either" with scenarios {
  (paint, stray) = (each("fill='white'", "fill='none' stroke='white'"), each("M7 5", "M70 50"))
  with_tool(() => {
    expect central_svg("{triangle}<path {paint} d='M2 2h1v1z {stray}h1v1z'/>")
      == central_svg("{triangle}<path {paint} d='M2 2h1v1z'/>")
  })
}

test "white that's see-through, however slightly, hides nothing" with scenarios {
  veil = each(
    "<circle cx='40' r='900' fill='white' opacity='.999'/>",
    "<g opacity='.999' fill='white'><circle cx='40' r='900'/><circle r='9'/></g>",
  )
  with_tool(() => {
    veiled = draw_alone(triangle + veil)
    expect veiled.motif[0] == draw_alone(triangle).motif[0]
    expect_inside_tile(veiled, :pentagons)
  })
}

test "a crescent that's carved with white is as large as one that's drawn as a path"
    with scenarios {
  with_tool(() => {
    for detail in [25, 99] {
      tile =
        draw_alone(`<circle r="50"/><circle cx="40" r="60" fill="white"/>`, "--detail {detail}")

      // Its back is 43.7 mm to the left of the center, and its tips are as far above and below.
      for z in [point(-42.0, 0.0), point(-10.0, 41.0), point(-10.0, -41.0)] {
        expect mix_at(tile.layers, z / 150.0) == Mix { ink: 1.0 }
      }

      for z in [point(-45.0, 0.0), point(10.0, 0.0), point(30.0, 0.0)] {
        expect mix_at(tile.layers, z / 150.0) == Mix { ground: 1.0 }
      }
    }
  })
}

test "a carved motif has the size and center of what shows, and stays in its tile" (
  marks: List<Mark>,
  degrees: i8,
  counts: Counts,
) with scenarios {
  drawn = Sketch.of(marks)
  with_tool(() => {
    write_svg("carved.svg", turned(degrees, drawn.source()))
    write_svg("cut.svg", turned(degrees, drawn.cut_source()))
    options = "-p {counts.sides} -q {counts.meet} --smallest 40 {pure_colors}"
    first_cell = drawn.shown_cells().first() else {
      expect run_command("carved.svg {options}") == draws_nothing("carved.svg")
      return
    }

    // The first square of the cut motif shows where the cells belong.
    square = draw("cut.svg {options}").tiles[0].motif[0].rings[0]
    tile = draw("carved.svg {options}").tiles[0]
    for cell in sketch.cells() {
      for z in [point(0.4, 0.4), point(-0.4, -0.4)].map(nudge => cell + nudge) {
        on_page = square[0] + (z - first_cell + point(0.5, 0.5)) * (square[1] - square[0])
        expect mix_at(tile.layers, on_page).is_near(mix_at(drawn.layers, z))
      }
    }

    expect_inside_tile(tile, counts)
  })
}

test "a carved motif's plain shape is as strong as what shows" (marks: List<Mark>, degrees: i8)
    with scenarios {
  drawn = Sketch.of(marks)
  with_tool(() => {
    carved = draw_alone(turned(degrees, landmark + drawn.source()), "--detail 99")
    cut = draw_alone(turned(degrees, landmark + drawn.cut_source()), "--detail 99")
    strengths =
      [carved, cut].map(tile => tile.motif[0].opacity.to_float() else panic("it has no opacity"))
    expect (strengths[0] - strengths[1]).abs() < 0.02
  })
}

// Each has the ink, the white over it, and a path that shows the same.
const carvings: List<(Text, Text, Text)> = [
  (
    round,
    "<circle cx='40' r='60'/>",
    "M6.25-49.608A50 50 0 1 0 6.25 49.608A60 60 0 0 1 6.25-49.608",
  ),
  (round, "<circle cx='2' r='50'/>", "M1-49.99A50 50 0 1 0 1 49.99A50 50 0 0 1 1-49.99"),
  (round, "<path d='M0-1e12H1e12V1e12H0Z'/>", left_half),
  // The same curve is cut into other straight lines here than in the disk.
  (round, "<path d='M0-50A50 50 0 0 1 0 50Z'/>", left_half),
  (
    round,
    "<circle r='49'/>",
    "M0-50a50 50 0 0 1 0 100a50 50 0 0 1 0-100M0-49a49 49 0 0 0 0 98a49 49 0 0 0 0-98",
  ),
  // A star, whose points are cusps.
  (
    "<rect x='-9' y='-9' width='18' height='18'/>",
    "<circle cx='9' cy='9' r='9'/><circle cx='-9' cy='9' r='9'/>"
      + "<circle cx='9' cy='-9' r='9'/><circle cx='-9' cy='-9' r='9'/>",
    "M0-9A9 9 0 0 0 9 0A9 9 0 0 0 0 9A9 9 0 0 0-9 0A9 9 0 0 0 0-9",
  ),
  // A small opening onto a vast field of ink.
  ("<circle r='1e5'/>", "<path d='M-1e6-1e6H1e6V1e6H-1e6Z M0 0L1 6L9 2Z'/>", "M0 0L9 2L1 6Z"),
  // A hairline, and a speck, that are left over.
  (
    "{round}<path d='M60 0h99v1h-99z'/>",
    "<path d='M55 .001h199v9h-199z'/>",
    "M0-50a50 50 0 0 1 0 100a50 50 0 0 1 0-100 M60 0h99v.001h-99z",
  ),
  (
    triangle + "<path d='M20 0h9v9z'/>",
    "<path d='M20.001-1h19v19h-19z'/>",
    "M0 0L9 2L1 6Z M20 0h.001v.001z",
  ),
]

test "curves and slivers that are carved with white print as if they were cut" with scenarios {
  (ink, white, path) = carvings[each(0..carvings.size)]
  with_tool(() => {
    source = "{ink}<g fill='white'>{white}</g>"
    (carved, cut) = (draw_alone(source), draw_alone("<path d='{path}'/>"))
    expect_inside_tile(carved, :pentagons)

    // Beside every edge, they agree to within a third of a millimeter.
    edges = cut.motif[0].rings
    for step, z in edges.flat_map(ring => outline.subdivided(ring, 0.01)) {
      spot = z + direction(F64(step)) * 0.003
      if printed.distance_to_edge(edges, spot) > 0.002 {
        expect mix_at(carved.layers, spot) == mix_at(cut.layers, spot)
      }
    }

    [plain, expected] = [source, "<path d='{path}'/>"].map(
      body => only_ring(draw_alone(body, "--detail 99"))
    ) else panic("there are two")
    expect printed.is_same_outline(plain, expected, roughness)
  })
}

test "a motif that white hides completely is refused" with scenarios {
  with_tool(() => {
    write_svg("hidden.svg", `<circle r="50"/><circle r="60" fill="white"/>`)
    expect run_command("hidden.svg --smallest 90") == draws_nothing("hidden.svg")
  })
}

test "a motif is refused however white hides it, even with no room to spare" with scenarios {
  curve = "M0 0C0 40 60 40 60 0Q30-9 0 0"
  (ink, white) = each(
    (round, round),
    (round, "<circle r='50' transform='rotate(10)'/>"),
    (round, "<path d='{left_half}'/><path d='{left_half}' transform='scale(-1)'/>"),
    (round, "<circle r='25' stroke='white' stroke-width='50'/>"),
    ("<path d='{curve}'/>", "<path d='M0 0C0 20 15 30 30 30S60 20 60 0Q30-9 0 0'/>"),
    ("<path d='M0 0L999 1L999 2Z'/>", "<path d='M999 2L999 1L0 0Z'/>"),
    ("<path d='{curve}' stroke='red'/>", "<path d='{curve}' stroke='white'/>"),
  )
  with_tool(() => {
    body = "{ink}<g fill='white'>{white}</g>"
    write_svg("hidden.svg", turned(each(0, 37), "<g opacity='{each(1.0, 0.5)}'>{body}</g>"))
    expect run_command("hidden.svg --smallest 90") == draws_nothing("hidden.svg")
  })
}
