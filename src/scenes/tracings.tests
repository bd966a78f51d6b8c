// A tracing that's passed to --plain: where it lands, what it leaves alone, and when it's refused.
import server/scenarios { CommandResult, read_file, run_command, write_file }
import ./helpers {
  Radius, Under, central_svg, draw, draw_alone, editor_page, expect_inside_tile, landmark, listing,
  nothing_drawn, only_ring, refusal, some_counts, speck, triangle, write_svg,
}
import ../fixtures { Counts, round }
import ../main { wedge_body, with_tool }
import ../model
import ../plane { point }
import ../printed { Print, mix_at }
import ../sketch { Mark, Sketch }

const fish_body = `<path d="M30 50L70 25L110 50L70 75Z"/>`
const fish_tail = `<path d="M30 50L5 35L5 65Z"/>`
const fish_eye = `<path fill="red" d="M88 46L94 46L91 51Z"/>`

// The design has to be the central tile alone, with just these paths over its ground.
fn expect_central_tile(arguments: Str, class: Str, paths: Str) {
  (opening, _) = central_svg(wedge_body).cut_text(`<path fill="#ff0000"`)
  stdout = "{opening.replace("detailed", class)}{paths}</g>\n</svg>\n"
  expect run_command("{arguments} --smallest 90") == CommandResult { stdout }
}

const printed_body = `<path fill="#f2794b" d="M-2998 2l 4529-2831 4529 2831-4529 2830z"/>`

// The white spot hides the lime one.
const spotted_body = fish_body
  + `<circle cx="70" cy="50" r="10" fill="blue"/><circle cx="50" cy="50" r="3" fill="lime"/>`
  + `<circle cx="50" cy="50" r="6" fill="white"/>`

test "a tracing of the body stays where the body was, and only in plain tiles" with scenarios {
  with_tool(() => {
    write_svg("fish.svg", fish_body + fish_tail + fish_eye, editor_page)
    write_svg("plain.svg", fish_body, editor_page)
    expect_central_tile("fish.svg --plain plain.svg --detail 200", "plain", printed_body)

    write_svg("plain.svg", spotted_body, editor_page)
    expect_central_tile(
      "fish.svg --plain plain.svg",
      "detailed",
      printed_body
        + `<path fill="#f2794b" d="M-2998 2l-2830-1699 0 3397z"/>`
        + `<path fill="#ff0000" d="M3569 -451l 680 0-340 566z"/>`,
    )
  })
}

const hollow_body =
  `<path fill-rule="evenodd" d="M40 50L70 31L100 50L70 69ZM55 50L70 41L85 50L70 59Z"/>`

test "a tracing keeps its hole and its eye, and turns with the motif, whatever its page"
    with scenarios {
  with_tool(() => {
    write_svg("fish.svg", hollow_body + fish_tail + fish_eye, editor_page)
    write_svg(
      "plain.svg",
      hollow_body + fish_eye,
      editor_page.replace("0 0 120 100", "30 20 80 60"),
    )
    expect_central_tile(
      "fish.svg --plain plain.svg --detail 200 --turn 90",
      "plain",
      `<path fill="#f2794b" fill-rule="evenodd" `
        + `d="M0 -1353l 2275 3592-2275 3593-2275-3593zM0 443l 1078 1796-1078 1797-1078-1797z"/>`
        + `<path fill="#ff0000" d="M479 4395l 0 718-599-359z"/>`,
    )
  })
}

const built_in_fish: Str = embed "../../motifs/fish.svg"

test "the built-in fish, as its own tracing, is in plain tiles as it is in detailed ones"
    with scenarios {
  (sides, meet) = some_counts()
  design = "-p {sides} -q {meet} --turn 25 --smallest 20"
  with_tool(() => {
    write_file("fish.svg", built_in_fish)
    expect run_command("{design} --detail 999 --plain fish.svg")
      == CommandResult { stdout: run_command(design).stdout.replace("detailed", "plain") }
  })
}

test "a tracing changes only what's drawn in the plain tiles, and stays inside them" (
  marks: List<Mark>,
  under: Under,
  counts: Counts,
  degrees: i16,
) with scenarios {
  design = "motif.svg -p {counts.sides} -q {counts.meet} --turn {degrees} --smallest 20"
  with_tool(() => {
    write_svg("motif.svg", under.body, editor_page)
    write_svg("plain.svg", landmark + Sketch.of(marks).source() + speck, editor_page)
    (without, traced) =
      (draw("{design} --detail 40"), draw("{design} --detail 40 --plain plain.svg"))
    expect without.tiles[0].is_detailed and without.tiles.any(tile => not tile.is_detailed)
    expect Print { ..traced, tiles: without.tiles } == without
      and traced.tiles.size == without.tiles.size
    for at, tile in traced.tiles {
      before = without.tiles[at]
      expect tile.is_detailed == before.is_detailed and tile.ground == before.ground
      expect tile == before or not tile.is_detailed
    }

    expect_inside_tile(draw("{design} --detail 999 --plain plain.svg").tiles[0], counts)
  })
}

test "a tracing prints as SVG paints it, at the motif's points, even if it's cut off" (
  marks: List<Mark>,
  radius: Radius,
  degrees: i16,
) with scenarios {
  drawn = Sketch.of(marks)
  mirrors = model.mirrors(5, 4)
  with_tool(() => {
    // The motif's first two corners show where the print has put its coordinates.
    motif_body = "<path d='M{4 - radius} 4h{2 * radius}l{-radius} 1z'/>"
    [first, second, _] =
      only_ring(draw_alone(motif_body, "--turn {degrees}")) else panic("the motif is a triangle")

    // The dot is between the cells' middles, and keeps the tracing from missing the tile.
    write_svg(
      "plain.svg",
      landmark + drawn.source() + "<circle cx='4' cy='4' r='.05'/>",
      editor_page,
    )
    tile = draw_alone(motif_body, "--turn {degrees} --detail 99 --plain plain.svg")
    for z in sketch.cells() {
      on_page = first + (z - point(F64(4 - radius), 4.0)) * (second - first) / F64(2 * radius)
      if on_page.length() < 0.9 and model.is_in_central_tile(mirrors, on_page / 0.96) {
        expect mix_at(tile.layers, on_page).is_near(mix_at(drawn.layers, z))
      }
    }
  })
}

test "a tracing of any size, over a motif of any size, is drawn without a panic" with scenarios {
  (over, under) = (each("1e-150", "1e-9", "1", "1e9", "1e148"), each("1e-150", "1", "1e148"))
  carving = each("", "<path d='M2-9H3V9z' fill='white'/>")
  with_tool(() => {
    write_svg("motif.svg", "<g transform='scale({under})'>{triangle}</g>", editor_page)
    write_svg(
      "plain.svg",
      "<g transform='scale({over})'><path d='M-5-5H9V20z'/>{carving}</g>",
      editor_page,
    )
    design = "motif.svg --plain plain.svg --detail 99 --smallest 90"
    expect_inside_tile(draw(design).tiles[0], :pentagons)
    expect run_command("{design} --plates out").exit_code == 0
  })
}

test "a tracing's own color gets a plate just if it shows" with scenarios {
  (design, codes) = each(
    (
      "fish.svg --plain spotted.svg --detail 20 --smallest 2",
      "#f6e7c1 #f2794b #ff0000 #175066 #10263f #0000ff",
    ),
    (
      "fish.svg --plain spotted.svg --detail 5 --smallest 5",
      "#f6e7c1 #f2794b #ff0000 #175066 #10263f",
    ),
    ("--plain gold.svg --detail 200 --smallest 5", "#ffd700 #175066 #10263f"),
    ("fish.svg --plain spilling.svg --detail 200 --smallest 5", "#ffd700 #175066 #10263f"),
  )
  with_tool(() => {
    write_svg("fish.svg", fish_body + fish_tail + fish_eye, editor_page)
    write_svg("spotted.svg", spotted_body, editor_page)
    write_svg("gold.svg", `<ellipse cx="25" rx="40" ry="25" fill="gold"/>`)

    // The ring goes all around the tile, and the dot is beside it.
    outside = "<circle cx='57' cy='50' r='90' fill='none' stroke='blue'/>"
      + "<circle cx='-20' cy='50' r='9' fill='lime'/>"
    write_svg("spilling.svg", "<circle r='999' fill='gold'/>{outside}", editor_page)
    expect run_command("{design} --plates out") == listing(codes)
    expect read_file("out/proof.svg") == run_command(design).stdout
  })
}

test "a tracing that can't be used is reported by name, even if no tile is plain" with scenarios {
  (name, reason) = each(
    ("none.svg", "no such file or folder"),
    ("lettered.svg", "line 2: <text>: this isn't supported, so convert it to plain paths"),
    ("blank.svg", nothing_drawn),
    ("white.svg", nothing_drawn),
    ("hidden.svg", nothing_drawn),
    ("vast.svg", "its coordinates are too large to work with"),
  )
  output = each("--smallest 90", "-o design.svg", "--plates out")
  with_tool(() => {
    write_svg("fish.svg", fish_body + fish_tail + fish_eye, editor_page)
    write_svg("lettered.svg", fish_body + "\n<text x='60' y='50'>fish</text>", editor_page)
    write_svg("white.svg", `<circle cx="70" cy="50" r="10" fill="white"/>`, editor_page)
    write_svg("hidden.svg", fish_body + `<circle r="200" fill="white"/>`, editor_page)
    write_svg("vast.svg", fish_body + `<circle r="1e200"/>`, editor_page)
    expect run_command("fish.svg --plain {name} {output}") == refusal(1, "{name}: {reason}")
    expect run_command("{name} --plain fish.svg {output}") == refusal(1, "{name}: {reason}")
    expect read_file("design.svg") is none and read_file("out/proof.svg") is none
  })
}

const astray = "it's outside the tile, so none of it would print"

test "a tracing that misses the built-in fish is refused, even if no tile is plain" with scenarios {
  with_tool(() => {
    write_svg("plain.svg", `<ellipse cx="400" cy="560" rx="60" ry="40"/>`, editor_page)
    output = each("--smallest 90", "-o design.svg", "--plates out")
    expect run_command("--plain plain.svg {output}") == refusal(1, "plain.svg: {astray}")
    expect read_file("design.svg") is none and read_file("out/proof.svg") is none
  })
}

// Over this disk, the tile's left side is 52.1 from the origin, and a tracing is cut off at 50.3.
test "a tracing is refused just if nothing of it would print" with scenarios {
  (body, prints) = each(
    ("<circle r='90' fill='none' stroke='blue'/><circle cx='-70' r='9'/>", false),
    ("<path d='M-99-1H-50.5V1H-99Z'/>", false),
    ("<path d='M-99-1H-50.1V1H-99Z'/>", true),
    ("<path d='M-51.5-1H-50.5V1H-51.5Z'/>", true),
    ("<circle r='999'/>", true),
    ("<circle r='999'/><circle r='80' fill='white'/>", false),
    ("<circle r='999'/><circle r='80' fill='white' opacity='.9'/>", true),
    ("<circle r='999'/><circle r='60' fill='white'/>", true),
    ("<circle r='9'/><circle r='10' fill='white'/><circle cx='99' r='9'/>", false),
    ("<path d='M0 0H90L99 5V-5L90 0Z'/>", false),
    ("<path d='M0-999H1V999H0Z'/>", true),
  )
  with_tool(() => {
    write_svg("plain.svg", body, editor_page)
    if prints {
      tile = draw_alone(round, "--detail 99 --plain plain.svg")
      expect tile.motif.any(path => path.fill == "#0000ff")
    } else {
      write_svg("motif.svg", round, editor_page)
      expect run_command("motif.svg --plain plain.svg") == refusal(1, "plain.svg: {astray}")
    }
  })
}

// The tiny motif's tile has a corner of each of the four cells around it, and nothing of any other.
test "any tracing is refused just if none of what shows is in the tile" (
  marks: List<Mark>,
  counts: Counts,
  degrees: i16,
) with scenarios {
  drawn = Sketch.of(marks)
  prints = drawn.shown_cells().any(z => z.distance_to(point(2.0, 2.0)) < 1.0)
  with_tool(() => {
    write_svg("motif.svg", Under.tiny.body, editor_page)
    write_svg("plain.svg", landmark + drawn.source(), editor_page)
    design = "-p {counts.sides} -q {counts.meet} --turn {degrees} --smallest 40 -o design.svg"
    expect run_command("motif.svg --plain plain.svg {design}")
      == if prints { CommandResult {} } else { refusal(1, "plain.svg: {astray}") }
  })
}
