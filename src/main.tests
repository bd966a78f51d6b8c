// These tests run the real main on a simulated machine. They're about its options, its refusals and
// saving the design. What it draws is tested in scenes/, which has a file for each subject.
import server/scenarios {
  CommandResult, check_all_or_nothing, check_concurrent, read_file, run_command, write_file,
}
import ./bounds
import ./fixtures { Counts, left_half, round, turned }
import ./marks as margin_marks
import ./model
import ./outline
import ./plane { direction, point }
import ./printed { Mix, Print, mix_at, pure_colors }
import ./scenes/helpers {
  Radius, Stop, Under, central_svg, draw, draw_alone, draws_nothing, editor_page,
  expect_inside_tile, landmark, listing, nothing_drawn, only_ring, refusal, roughness, some_counts,
  speck, triangle, write_svg,
}
import ./sketch { Mark, Sketch }
import ./splines { Nodes, Spline }

pub const wedge_body = `<path fill="red" d="M0 0L9 2L0 4Z"/>`
pub const wedge = "<svg>" + wedge_body + "</svg>"

pub fn with_tool(scene: fn()) {
  files = [("wedge.svg", wedge), ("text.svg", "<svg>\n<text/></svg>"), ("blank.svg", "<svg/>")]
  scenarios.run(
    main,
    autostart: false,
    files: files.map(((name, text)) => (name, text.bytes)),
    scene,
  )
}

test "counts that aren't hyperbolic are refused, with the reason" with scenarios {
  with_tool(() => {
    flat = "they tile a flat plane and never shrink, so raise one of the counts"
    expect run_command("-p 4 -q 4") == refusal(2, "can't draw 4-sided tiles, 4 to a corner: {flat}")
    expect run_command("--sides 5 --meet 3").stderr.contains("sphere")
    expect run_command("--sides 2").stderr.contains("at least 3 sides")
    expect run_command("--meet 1001").stderr.contains("above 1,000")
    expect run_command("--sides 7 --meet 3 --smallest 20").exit_code == 0
  })
}

test "sizes that leave nothing to draw, or too much, are refused" with scenarios {
  with_tool(() => {
    expect run_command("--smallest 299")
      == refusal(2, "even the central tile is narrower than --smallest")
    expect run_command("--smallest 0.0001")
      == refusal(2, "--width can be at most 1,000,000 times --smallest")
    for size in ["0", "-3", "nan", "inf", "wide"] {
      expect run_command("--width {size}").exit_code == 2
    }
  })
}

test "the design is as wide as was asked, and is printed or saved" with scenarios {
  with_tool(() => {
    output = run_command("--width 120.5 --smallest 10").stdout
    expect output.contains(`width="120.5mm" height="120.5mm"`) and output.ends_with("</svg>\n")
    expect run_command("--width 120.5 --smallest 10 -o disk.svg") == CommandResult {}
    expect read_file("disk.svg") == output
    expect run_command("--smallest 10 -o missing/disk.svg").exit_code == 3
  })
}

test "whatever fails, the saved design is the old one or the new one" with scenarios {
  with_tool(() => {
    expect run_command("wedge.svg --smallest 80 -o disk.svg").exit_code == 0
    check_all_or_nothing("wedge.svg --smallest 30 -o disk.svg")
  })
}

test "a motif that can't be used is reported, and nothing is saved" with scenarios {
  with_tool(() => {
    expect run_command("none.svg -o disk.svg") == refusal(1, "none.svg: no such file or folder")
    expect run_command("blank.svg -o disk.svg") == draws_nothing("blank.svg")
    expect run_command("text.svg -o disk.svg")
      == refusal(1, "text.svg: line 2: <text>: this isn't supported, so convert it to plain paths")
    expect read_file("disk.svg") is none
  })
}

test "the design never overwrites its motif" with scenarios {
  with_tool(() => {
    expect run_command("wedge.svg -o ./wedge.svg") == refusal(2, "--out would overwrite the motif")
    expect read_file("wedge.svg") == wedge
  })
}

test "a run that's refused leaves an earlier design as it was" with scenarios {
  (arguments, exit_code) = each(
    ("text.svg", 1),
    ("none.svg", 1),
    ("-p 4 -q 4", 2),
    ("--smallest 299", 2),
    ("--smallest 0.0001", 2),
    ("--ink fishy", 2),
  )
  with_tool(() => {
    write_file("disk.svg", "earlier")
    expect run_command("{arguments} -o disk.svg").exit_code == exit_code
    expect read_file("disk.svg") == "earlier"
  })
}

test "a stray point that draws nothing doesn't shrink the motif" with scenarios {
  with_tool(() => {
    write_svg("stray.svg", wedge_body + `<path d="M900 900z" stroke="black"/>`)
    expect draw("stray.svg --smallest 90") == draw("wedge.svg --smallest 90")
  })
}

test "a white dot away from a triangle, or a white page behind it, changes nothing" with scenarios {
  page = each(
    `<svg>BODY<circle cx="40" cy="40" r="1" fill="white"/></svg>`,
    `<svg viewBox="0 0 10 10"><rect width="100%" height="100%" fill="white"/>BODY</svg>`,
  )
  with_tool(() => {
    svg = central_svg(triangle, page: page)
    expect svg.ends_with(`d="M-5629 -3198l 12082 2685-10740 5370z"/></g>` + "\n</svg>\n")
    expect svg == central_svg(triangle)
  })
}

// None of these touches the landmark or a sketch's cells.
table Stray     | tag: Str {
  near_dot      | "<circle cx='5' cy='-1.5' r='.2'/>"
  far_dot       | "<circle cx='90' cy='40' r='3'/>"
  remote_wedge  | "<path d='M1e30 0h1e30v1e30z'/>"
  half_plane    | "<path d='M-1e9 11H1e9V1e9H-1e9Z'/>"
  border        | "<rect x='-4' y='-4' width='17' height='17' fill='none' stroke='white'/>"
  close_mount   | "<path d='M-99-99H99V99H-99Z M-2.1-3.1V10.1H11.1V-3.1Z'/>"
  veil          | "<circle cx='30' r='9' opacity='.5'/>"
  faded_strokes | "<circle cx='30' r='9' stroke='white' opacity='.5'/>"
}

test "white that touches no color changes nothing in the file, wherever it's added" (
  marks: List<Mark>,
  stray: Stray,
  position: u8,
) with scenarios {
  var tags = Sketch.of(marks).tags
  tags.insert(0, landmark)
  with_tool(() => {
    without = central_svg(tags.join(""))
    tags.insert(Int(position) % (tags.size + 1), "<g fill='white'>{stray.tag}</g>")
    expect central_svg(tags.join("")) == without
  })
}

test "the parts of a white path that touch no color change nothing either" with scenarios {
  (paint, stray) = (each("fill='white'", "fill='none' stroke='white'"), each("M7 5", "M70 50"))
  with_tool(() => {
    expect central_svg("{triangle}<path {paint} d='M2 2h1v1z {stray}h1v1z'/>")
      == central_svg("{triangle}<path {paint} d='M2 2h1v1z'/>")
  })
}

test "a crescent that's carved with white is as large as one that's drawn as a path"
    with scenarios {
  with_tool(() => {
    for detail in [25, 99] {
      tile =
        draw_alone(`<circle r="50"/><circle cx="40" r="60" fill="white"/>`, "--detail {detail}")

      // Its back is 43.7 mm to the left of the center, and its tips are as far above and below.
      for z in [point(-42.0, 0.0), point(-10.0, 41.0), point(-10.0, -41.0)] {
        expect mix_at(tile.layers, z / 150.0) == Mix { ink: 1.0 }
      }

      for z in [point(-45.0, 0.0), point(10.0, 0.0), point(30.0, 0.0)] {
        expect mix_at(tile.layers, z / 150.0) == Mix { ground: 1.0 }
      }
    }
  })
}

test "a motif that white hides completely is refused" with scenarios {
  with_tool(() => {
    write_svg("hidden.svg", `<circle r="50"/><circle r="60" fill="white"/>`)
    expect run_command("hidden.svg --smallest 90") == draws_nothing("hidden.svg")
  })
}

test "a carved motif has the size and center of what shows, and stays in its tile" (
  marks: List<Mark>,
  degrees: i8,
  counts: Counts,
) with scenarios {
  drawn = Sketch.of(marks)
  with_tool(() => {
    write_svg("carved.svg", turned(degrees, drawn.source()))
    write_svg("cut.svg", turned(degrees, drawn.cut_source()))
    options = "-p {counts.sides} -q {counts.meet} --smallest 40 {pure_colors}"
    first_cell = drawn.shown_cells().first() else {
      expect run_command("carved.svg {options}") == draws_nothing("carved.svg")
      return
    }

    // The first square of the cut motif shows where the cells belong.
    square = draw("cut.svg {options}").tiles[0].motif[0].rings[0]
    tile = draw("carved.svg {options}").tiles[0]
    for cell in sketch.cells() {
      for z in [point(0.4, 0.4), point(-0.4, -0.4)].map(nudge => cell + nudge) {
        on_page = square[0] + (z - first_cell + point(0.5, 0.5)) * (square[1] - square[0])
        expect mix_at(tile.layers, on_page).is_near(mix_at(drawn.layers, z))
      }
    }

    expect_inside_tile(tile, counts)
  })
}

test "a carved motif's plain shape is as strong as what shows" (marks: List<Mark>, degrees: i8)
    with scenarios {
  drawn = Sketch.of(marks)
  with_tool(() => {
    carved = draw_alone(turned(degrees, landmark + drawn.source()), "--detail 99")
    cut = draw_alone(turned(degrees, landmark + drawn.cut_source()), "--detail 99")
    strengths =
      [carved, cut].map(tile => tile.motif[0].opacity.to_float() else panic("it has no opacity"))
    expect (strengths[0] - strengths[1]).abs() < 0.02
  })
}

// Each has the ink, the white over it, and a path that shows the same.
const carvings: List<(Text, Text, Text)> = [
  (
    round,
    "<circle cx='40' r='60'/>",
    "M6.25-49.608A50 50 0 1 0 6.25 49.608A60 60 0 0 1 6.25-49.608",
  ),
  (round, "<circle cx='2' r='50'/>", "M1-49.99A50 50 0 1 0 1 49.99A50 50 0 0 1 1-49.99"),
  (round, "<path d='M0-1e12H1e12V1e12H0Z'/>", left_half),
  // The same curve is cut into other straight lines here than in the disk.
  (round, "<path d='M0-50A50 50 0 0 1 0 50Z'/>", left_half),
  (
    round,
    "<circle r='49'/>",
    "M0-50a50 50 0 0 1 0 100a50 50 0 0 1 0-100M0-49a49 49 0 0 0 0 98a49 49 0 0 0 0-98",
  ),
  // A star, whose points are cusps.
  (
    "<rect x='-9' y='-9' width='18' height='18'/>",
    "<circle cx='9' cy='9' r='9'/><circle cx='-9' cy='9' r='9'/>"
      + "<circle cx='9' cy='-9' r='9'/><circle cx='-9' cy='-9' r='9'/>",
    "M0-9A9 9 0 0 0 9 0A9 9 0 0 0 0 9A9 9 0 0 0-9 0A9 9 0 0 0 0-9",
  ),
  // A small opening onto a vast field of ink.
  ("<circle r='1e5'/>", "<path d='M-1e6-1e6H1e6V1e6H-1e6Z M0 0L1 6L9 2Z'/>", "M0 0L9 2L1 6Z"),
  // A hairline, and a speck, that are left over.
  (
    "{round}<path d='M60 0h99v1h-99z'/>",
    "<path d='M55 .001h199v9h-199z'/>",
    "M0-50a50 50 0 0 1 0 100a50 50 0 0 1 0-100 M60 0h99v.001h-99z",
  ),
  (
    triangle + "<path d='M20 0h9v9z'/>",
    "<path d='M20.001-1h19v19h-19z'/>",
    "M0 0L9 2L1 6Z M20 0h.001v.001z",
  ),
]

test "curves and slivers that are carved with white print as if they were cut" with scenarios {
  (ink, white, path) = carvings[each(0..carvings.size)]
  with_tool(() => {
    source = "{ink}<g fill='white'>{white}</g>"
    (carved, cut) = (draw_alone(source), draw_alone("<path d='{path}'/>"))
    expect_inside_tile(carved, :pentagons)

    // Beside every edge, they agree to within a third of a millimeter.
    edges = cut.motif[0].rings
    for step, z in edges.flat_map(ring => outline.subdivided(ring, 0.01)) {
      spot = z + direction(F64(step)) * 0.003
      if printed.distance_to_edge(edges, spot) > 0.002 {
        expect mix_at(carved.layers, spot) == mix_at(cut.layers, spot)
      }
    }

    [plain, expected] = [source, "<path d='{path}'/>"].map(
      body => only_ring(draw_alone(body, "--detail 99"))
    ) else panic("there are two")
    expect printed.is_same_outline(plain, expected, roughness)
  })
}

test "a motif is refused however white hides it, even with no room to spare" with scenarios {
  curve = "M0 0C0 40 60 40 60 0Q30-9 0 0"
  (ink, white) = each(
    (round, round),
    (round, "<circle r='50' transform='rotate(10)'/>"),
    (round, "<path d='{left_half}'/><path d='{left_half}' transform='scale(-1)'/>"),
    (round, "<circle r='25' stroke='white' stroke-width='50'/>"),
    ("<path d='{curve}'/>", "<path d='M0 0C0 20 15 30 30 30S60 20 60 0Q30-9 0 0'/>"),
    ("<path d='M0 0L999 1L999 2Z'/>", "<path d='M999 2L999 1L0 0Z'/>"),
    ("<path d='{curve}' stroke='red'/>", "<path d='{curve}' stroke='white'/>"),
  )
  with_tool(() => {
    body = "{ink}<g fill='white'>{white}</g>"
    write_svg("hidden.svg", turned(each(0, 37), "<g opacity='{each(1.0, 0.5)}'>{body}</g>"))
    expect run_command("hidden.svg --smallest 90") == draws_nothing("hidden.svg")
  })
}

test "white that's see-through, however slightly, hides nothing" with scenarios {
  veil = each(
    "<circle cx='40' r='900' fill='white' opacity='.999'/>",
    "<g opacity='.999' fill='white'><circle cx='40' r='900'/><circle r='9'/></g>",
  )
  with_tool(() => {
    veiled = draw_alone(triangle + veil)
    expect veiled.motif[0] == draw_alone(triangle).motif[0]
    expect_inside_tile(veiled, :pentagons)
  })
}

const koi = """
  <circle cx="-20" r="8" fill="lime"/>
  <circle cx="10" r="5" fill="blue"/><ellipse rx="50" ry="30"/><circle cx="25" r="10" fill="white"/>
  <circle cx="25" r="5" fill="red"/><circle cx="-25" r="4" fill="#f6e7c1"/>
  """

test "each color that shows gets a plate, from light to dark, beside the proof" with scenarios {
  (design, printing, codes) = each(
    ("--smallest 1", "", "#f6e7c1 #f2794b #175066 #10263f"),
    (
      "-p 6 -q 4 --smallest 1 --ink black --ink white --ground white --ground black",
      "--mirror",
      "#000000",
    ),
    ("koi.svg --smallest 1", "--paper #10263f --reduction", "#f6e7c1 #f2794b #ff0000 #175066"),
    ("koi.svg --detail 200 --smallest 90", "", "#f2794b #10263f"),
    (
      "--smallest 1 --ink #ff436d4d --ink white --ink red --ground #01bd93",
      "--paper black",
      "#ffffff #01bd93 #ff436d",
    ),
  )
  with_tool(() => {
    write_svg("koi.svg", koi, `<svg xmlns="http://www.w3.org/2000/svg">BODY</svg>`)
    expect run_command("{design} {printing} --plates out") == listing(codes)
    expect read_file("out/proof.svg") == run_command(design).stdout
    count = codes.words().count()
    for number in 0..=count + 1 {
      expect (read_file("out/plate-{number}.svg") is not none) == (1 <= number <= count)
    }
  })
}

// Makes the plates, and returns each one with its color.
fn make(arguments: Str, folder: Str = "out") -> List<(Text, printed.Plate)> {
  result = run_command("{arguments} --plates {folder}")
  expect result.exit_code == 0 and result.stderr == ""
  result.stdout.lines().map(line => {
    (name, some(code)) = line.cut(' ') else panic("a line has no color")
    (copy code, printed.read_plate(read_file("{folder}/{name}") else panic("a plate is missing")))
  })
}

// Returns spots all over the disk, apart from those where rounding could decide which side of an
// edge they're on.
fn spots_in(print: Print, count: Size) -> List<plane.Point> {
  edges = print.tiles.flat_map(tile => tile.ground.rings)
  List
    .filled_by(count, i => direction(F64(i) * 2.4) * (0.999 * (F64(i) + 0.5) / F64(count)))
    .filter(z => {
      own = print.tiles.first_where(tile => tile.ground.covers(z))?.motif else []
      printed.distance_to_edge(edges, z) > 4.0 * print.unit
        and own.all(path => printed.distance_to_edge(path.rings, z) > 4.0 * print.unit)
    })
}

fn expect_plates_make_proof(arguments: Str, paper_code: Str, spots: Size) {
  made = make("{arguments} --paper {paper_code}")
  reduced = make("{arguments} --paper {paper_code} --reduction", "reduced")
  expect reduced.map(((code, _)) => copy code) == made.map(((code, _)) => copy code)

  print = printed.read(read_file("out/proof.svg") else panic("the proof is missing"))
  layers = print.layers()
  for z in spots_in(print, spots) {
    shares = printed.shares_at(layers, z)
    grays = made.map(((_, plate)) => plate.black_at(z * (print.width_in_mm / 2.0)))
    for at, (code, _) in made {
      expect (grays[at] - (shares.get(code) else 0.0)).abs() < 1e-9
    }

    expect (grays.sum() + (shares.get(paper_code) else 0.0)).is_near(1.0, 1e-9)
    for at, (_, plate) in reduced {
      expect (plate.black_at(z * (print.width_in_mm / 2.0)) - grays[at..].sum()).abs() < 1e-9
    }
  }
}

test "a plate is black where its color shows, and in a reduction, where later ones do"
    with scenarios {
  (sides, meet) = some_counts()
  with_tool(() => {
    design = "-p {sides} -q {meet} --width 120 --detail 16 --smallest 5"
    expect_plates_make_proof(design, each("#ffffff", "#10263f", "#f6e7c1"), 300)
  })
}

// These include a tint, and colors that the inks, the grounds, the motif and the paper share.
table Swatch | code: Str {
  white      | "#ffffff"
  red        | "#ff0000"
  navy       | "#000080"
  gold       | "#ffd700"
}

table Alpha | digits: Str {
  solid     | "ff"
  tint      | "4d"
  clear     | "00"
}

test "the plates make the proof, whatever its colors, groups and opacities" (
  marks: List<Mark>,
  shades: [(Swatch, Alpha, Swatch); 3],
  counts: Counts,
  sheet: Swatch,
) with scenarios {
  var design = "motif.svg -p {counts.sides} -q {counts.meet} --detail 45 --smallest 25"
  for (ink, alpha, ground) in shades {
    design.add(" --ink {ink.code}{alpha.digits} --ground {ground.code}")
  }

  with_tool(() => {
    write_svg("motif.svg", "{Sketch.of(marks).source()}<g fill='teal'>{landmark}</g>")

    // The landmark's color is no paper's, but it needn't show if every tile is plain.
    paths = draw(design).tiles.flat_map(tile => tile.motif + [tile.ground])
    if paths.all(path => path.fill == sheet.code or path.opacity == "0.000") {
      expect run_command("{design} --paper {sheet.code} --plates out")
        == refusal(2, "only the paper's color shows, so there's nothing to print")
    } else {
      expect_plates_make_proof(design, sheet.code, 150)
    }
  })
}

test "ink at 30% is 30% black on its own plate, and 70% on its ground's" with scenarios {
  with_tool(() => {
    made = make("wedge.svg --smallest 90 --ground navy", "solid")
    write_svg("tint.svg", "<circle r='9' opacity='.3'/>")
    tinted = make("tint.svg --smallest 90 --ink red --ground navy")
    expect made.map(((_, plate)) => plate.black_at(plane.origin)) == [1.0, 0.0]
    expect tinted.map(((_, plate)) => plate.black_at(plane.origin)) == [0.3, 0.7]
  })
}

test "each plate has the disk at its true size, the crosses and its number" with scenarios {
  width = each(300.0, 120.5, 2.0)
  reach = width / 2.0 + 15.0
  with_tool(() => {
    made = make("wedge.svg --width {width} --smallest {width / 5.0}")
    for at, (code, plate) in made {
      expect plate.width_in_mm == width + 30.0
      expect plate.black_at(point(reach, reach) * 0.999) == 0.0
      for toward in [point(1.0, 0.0), point(0.0, 1.0), point(-1.0, 0.0), point(0.0, -1.0)] {
        expect plate.black_at(toward * (width * 0.4999))
          == if code == "#10263f" { 1.0 } else { 0.0 }
        expect plate.black_at(toward * (width * 0.5001)) == 0.0
        expect plate.black_at(toward * point(reach - 7.5, 4.99)) == 1.0
        expect plate.black_at(toward * point(reach - 7.34, 4.99)) == 0.0
      }

      digit = margin_marks.number(at + 1, reach)
      for i in 0..150 {
        z = point(2.013 + F64(i % 10) / 2.0 - reach, reach - 2.013 - F64(i / 10) / 2.0)
        expect (plate.black_at(z) == 1.0) == (outline.winding(digit, z) != 0)
      }
    }
  })
}

test "a mirrored plate is flipped whole, with its number, and the proof isn't" with scenarios {
  design = "-p 7 -q 3 --turn 20 --detail 60 --smallest 30 {each("", "--reduction")}"
  with_tool(() => {
    (plain, mirrored) = (make(design), make("{design} --mirror", "blocks"))
    expect read_file("blocks/proof.svg") == read_file("out/proof.svg")
    expect mirrored.size == plain.size
    for at, (code, plate) in plain {
      // Only the page, which is the same either way, needn't be flipped.
      expect mirrored[at].0 == code and mirrored[at].1.layers[0] == plate.layers[0]
      expect mirrored[at].1.layers[1..] == plate.layers[1..].map(flipped)
    }
  })
}

fn flipped(layer: printed.Layer) -> printed.Layer {
  :path(path) = layer else return layer
  :path(printed.Outline { ..path, rings: path.rings.map(ring => ring.map(z => point(-z.x, z.y))) })
}

test "old plates never mix with new ones" with scenarios {
  folder = each("fish", "fish/", "fish/.", ".", "wedge.svg")
  with_tool(() => {
    expect run_command("--smallest 50 --plates fish").exit_code == 0
    first = read_file("fish/plate-1.svg")
    expect run_command("--smallest 50 --mirror --plates {folder}")
      == refusal(2, "{folder} already exists, and --plates makes a new folder")
    expect read_file("fish/plate-1.svg") == first and read_file("wedge.svg") == wedge
  })
}

test "a run that can't make plates says why, prints no list and saves nothing" with scenarios {
  (arguments, exit_code, reason) = each(
    ("--plates out -o design.svg", 2, "--plates can't be used with --out"),
    ("--paper white", 2, "--paper needs --plates"),
    ("--mirror", 2, "--mirror needs --plates"),
    ("--reduction -o design.svg", 2, "--reduction needs --plates"),
    ("--paper #fffffffe --plates out", 2, "has to be opaque"),
    ("--ink white --ground white --plates out", 2, "nothing to print"),
    ("--ink transparent --ground navy --paper #000080 --plates out", 2, "nothing to print"),
    ("-p 4 -q 4 --plates out", 2, "flat plane"),
    ("text.svg --plates out", 1, "isn't supported"),
    ("--plates missing/out", 3, "can't write the plates: missing/out: no such file or folder"),
    ("--plates wedge.svg/out", 3, "can't write the plates"),
  )
  with_tool(() => {
    result = run_command("--smallest 1 {arguments}")
    expect result.exit_code == exit_code and result.stdout == "" and result.stderr.contains(reason)
    expect read_file("design.svg") is none and read_file("missing/out/proof.svg") is none
    expect run_command("--smallest 90 --plates out").exit_code == 0
  })
}

test "whatever fails, the folder of plates is whole or missing" with scenarios {
  with_tool(() => check_all_or_nothing("wedge.svg --smallest 80 --plates out"))
}

test "of two runs that make one folder at the same time, one gets all of it" with scenarios {
  with_tool(() => {
    check_concurrent(
      "wedge.svg --smallest 60 --plates out",
      "wedge.svg --smallest 80 --mirror --plates out",
      busy: ["busy"],
    )
  })
}

// An edge there is what a browser would show as a hairline.
test "a plate has no edge between tiles that are both black, or both white" with scenarios {
  (sides, meet) = each((7, 3), (3, 7), (5, 4))
  options = each("", "--reduction", "--ground navy --ground gold --ground gold")
  with_tool(() => {
    made = make("wedge.svg -p {sides} -q {meet} --smallest 25 {options}")
    print = printed.read(read_file("out/proof.svg") else panic("the proof is missing"))
    on_sides = print.tiles.flat_map(tile => outline.subdivided(tile.ground.rings[0], 0.1))
    var seams = 0
    for (_, plate) in made {
      edges =
        plate.layers.flat_map(layer => if layer is :path(path) { copy path.rings } else { [] })
      for at in 0..on_sides.size by 13 {
        z = on_sides[at] * 150.0
        around = List.filled_by(9, i => plate.black_at(z + direction(F64(i) * 0.7) * 0.1))
        if around.all(gray => gray == around[0]) {
          expect printed.distance_to_edge(edges, z) > 0.025
          seams += 1
        }
      }
    }

    expect seams > 20
  })
}

test "there's nothing to print if every tile is plain, and all in the paper's color"
    with scenarios {
  with_tool(() => {
    write_svg("spot.svg", "<circle r='9' fill='red'/><circle r='1' fill='teal'/>")
    design = "spot.svg --smallest 30 --ground red --paper red --plates out"
    expect run_command("{design} --detail 92")
      == refusal(2, "only the paper's color shows, so there's nothing to print")
    expect run_command("{design} --detail 91") == listing("#008080")
  })
}

const fish_body = `<path d="M30 50L70 25L110 50L70 75Z"/>`

const hollow_body =
  `<path fill-rule="evenodd" d="M40 50L70 31L100 50L70 69ZM55 50L70 41L85 50L70 59Z"/>`

const fish_tail = `<path d="M30 50L5 35L5 65Z"/>`
const fish_eye = `<path fill="red" d="M88 46L94 46L91 51Z"/>`

// The white spot hides the lime one.
const spotted_body = fish_body
  + `<circle cx="70" cy="50" r="10" fill="blue"/><circle cx="50" cy="50" r="3" fill="lime"/>`
  + `<circle cx="50" cy="50" r="6" fill="white"/>`

// The design has to be the central tile alone, with just these paths over its ground.
fn expect_central_tile(arguments: Str, class: Str, paths: Str) {
  (opening, _) = central_svg(wedge_body).cut_text(`<path fill="#ff0000"`)
  stdout = "{opening.replace("detailed", class)}{paths}</g>\n</svg>\n"
  expect run_command("{arguments} --smallest 90") == CommandResult { stdout }
}

const printed_body = `<path fill="#f2794b" d="M-2998 2l 4529-2831 4529 2831-4529 2830z"/>`

test "a tracing of the body stays where the body was, and only in plain tiles" with scenarios {
  with_tool(() => {
    write_svg("fish.svg", fish_body + fish_tail + fish_eye, editor_page)
    write_svg("plain.svg", fish_body, editor_page)
    expect_central_tile("fish.svg --plain plain.svg --detail 200", "plain", printed_body)

    write_svg("plain.svg", spotted_body, editor_page)
    expect_central_tile(
      "fish.svg --plain plain.svg",
      "detailed",
      printed_body
        + `<path fill="#f2794b" d="M-2998 2l-2830-1699 0 3397z"/>`
        + `<path fill="#ff0000" d="M3569 -451l 680 0-340 566z"/>`,
    )
  })
}

test "a tracing keeps its hole and its eye, and turns with the motif, whatever its page"
    with scenarios {
  with_tool(() => {
    write_svg("fish.svg", hollow_body + fish_tail + fish_eye, editor_page)
    write_svg(
      "plain.svg",
      hollow_body + fish_eye,
      editor_page.replace("0 0 120 100", "30 20 80 60"),
    )
    expect_central_tile(
      "fish.svg --plain plain.svg --detail 200 --turn 90",
      "plain",
      `<path fill="#f2794b" fill-rule="evenodd" `
        + `d="M0 -1353l 2275 3592-2275 3593-2275-3593zM0 443l 1078 1796-1078 1797-1078-1797z"/>`
        + `<path fill="#ff0000" d="M479 4395l 0 718-599-359z"/>`,
    )
  })
}

test "the built-in fish, as its own tracing, is in plain tiles as it is in detailed ones"
    with scenarios {
  (sides, meet) = some_counts()
  design = "-p {sides} -q {meet} --turn 25 --smallest 20"
  with_tool(() => {
    write_file("fish.svg", fish)
    expect run_command("{design} --detail 999 --plain fish.svg")
      == CommandResult { stdout: run_command(design).stdout.replace("detailed", "plain") }
  })
}

test "a tracing that can't be used is reported by name, even if no tile is plain" with scenarios {
  (name, reason) = each(
    ("none.svg", "no such file or folder"),
    ("lettered.svg", "line 2: <text>: this isn't supported, so convert it to plain paths"),
    ("blank.svg", nothing_drawn),
    ("white.svg", nothing_drawn),
    ("hidden.svg", nothing_drawn),
    ("vast.svg", "its coordinates are too large to work with"),
  )
  output = each("--smallest 90", "-o design.svg", "--plates out")
  with_tool(() => {
    write_svg("fish.svg", fish_body + fish_tail + fish_eye, editor_page)
    write_svg("lettered.svg", fish_body + "\n<text x='60' y='50'>fish</text>", editor_page)
    write_svg("white.svg", `<circle cx="70" cy="50" r="10" fill="white"/>`, editor_page)
    write_svg("hidden.svg", fish_body + `<circle r="200" fill="white"/>`, editor_page)
    write_svg("vast.svg", fish_body + `<circle r="1e200"/>`, editor_page)
    expect run_command("fish.svg --plain {name} {output}") == refusal(1, "{name}: {reason}")
    expect run_command("{name} --plain fish.svg {output}") == refusal(1, "{name}: {reason}")
    expect read_file("design.svg") is none and read_file("out/proof.svg") is none
  })
}

test "the design never overwrites its tracing" with scenarios {
  with_tool(() => {
    expect run_command("--plain wedge.svg -o ./wedge.svg")
      == refusal(2, "--out would overwrite the --plain file")
    expect read_file("wedge.svg") == wedge
  })
}

test "a tracing changes only what's drawn in the plain tiles, and stays inside them" (
  marks: List<Mark>,
  under: Under,
  counts: Counts,
  degrees: i16,
) with scenarios {
  design = "motif.svg -p {counts.sides} -q {counts.meet} --turn {degrees} --smallest 20"
  with_tool(() => {
    write_svg("motif.svg", under.body, editor_page)
    write_svg("plain.svg", landmark + Sketch.of(marks).source() + speck, editor_page)
    (without, traced) =
      (draw("{design} --detail 40"), draw("{design} --detail 40 --plain plain.svg"))
    expect without.tiles[0].is_detailed and without.tiles.any(tile => not tile.is_detailed)
    expect Print { ..traced, tiles: without.tiles } == without
      and traced.tiles.size == without.tiles.size
    for at, tile in traced.tiles {
      before = without.tiles[at]
      expect tile.is_detailed == before.is_detailed and tile.ground == before.ground
      expect tile == before or not tile.is_detailed
    }

    expect_inside_tile(draw("{design} --detail 999 --plain plain.svg").tiles[0], counts)
  })
}

test "a tracing prints as SVG paints it, at the motif's points, even if it's cut off" (
  marks: List<Mark>,
  radius: Radius,
  degrees: i16,
) with scenarios {
  drawn = Sketch.of(marks)
  mirrors = model.mirrors(5, 4)
  with_tool(() => {
    // The motif's first two corners show where the print has put its coordinates.
    motif_body = "<path d='M{4 - radius} 4h{2 * radius}l{-radius} 1z'/>"
    [first, second, _] =
      only_ring(draw_alone(motif_body, "--turn {degrees}")) else panic("the motif is a triangle")

    // The dot is between the cells' middles, and keeps the tracing from missing the tile.
    write_svg(
      "plain.svg",
      landmark + drawn.source() + "<circle cx='4' cy='4' r='.05'/>",
      editor_page,
    )
    tile = draw_alone(motif_body, "--turn {degrees} --detail 99 --plain plain.svg")
    for z in sketch.cells() {
      on_page = first + (z - point(F64(4 - radius), 4.0)) * (second - first) / F64(2 * radius)
      if on_page.length() < 0.9 and model.is_in_central_tile(mirrors, on_page / 0.96) {
        expect mix_at(tile.layers, on_page).is_near(mix_at(drawn.layers, z))
      }
    }
  })
}

test "a tracing of any size, over a motif of any size, is drawn without a panic" with scenarios {
  (over, under) = (each("1e-150", "1e-9", "1", "1e9", "1e148"), each("1e-150", "1", "1e148"))
  carving = each("", "<path d='M2-9H3V9z' fill='white'/>")
  with_tool(() => {
    write_svg("motif.svg", "<g transform='scale({under})'>{triangle}</g>", editor_page)
    write_svg(
      "plain.svg",
      "<g transform='scale({over})'><path d='M-5-5H9V20z'/>{carving}</g>",
      editor_page,
    )
    design = "motif.svg --plain plain.svg --detail 99 --smallest 90"
    expect_inside_tile(draw(design).tiles[0], :pentagons)
    expect run_command("{design} --plates out").exit_code == 0
  })
}

test "a tracing's own color gets a plate just if it shows" with scenarios {
  (design, codes) = each(
    (
      "fish.svg --plain spotted.svg --detail 20 --smallest 2",
      "#f6e7c1 #f2794b #ff0000 #175066 #10263f #0000ff",
    ),
    (
      "fish.svg --plain spotted.svg --detail 5 --smallest 5",
      "#f6e7c1 #f2794b #ff0000 #175066 #10263f",
    ),
    ("--plain gold.svg --detail 200 --smallest 5", "#ffd700 #175066 #10263f"),
    ("fish.svg --plain spilling.svg --detail 200 --smallest 5", "#ffd700 #175066 #10263f"),
  )
  with_tool(() => {
    write_svg("fish.svg", fish_body + fish_tail + fish_eye, editor_page)
    write_svg("spotted.svg", spotted_body, editor_page)
    write_svg("gold.svg", `<ellipse cx="25" rx="40" ry="25" fill="gold"/>`)

    // The ring goes all around the tile, and the dot is beside it.
    outside = "<circle cx='57' cy='50' r='90' fill='none' stroke='blue'/>"
      + "<circle cx='-20' cy='50' r='9' fill='lime'/>"
    write_svg("spilling.svg", "<circle r='999' fill='gold'/>{outside}", editor_page)
    expect run_command("{design} --plates out") == listing(codes)
    expect read_file("out/proof.svg") == run_command(design).stdout
  })
}

test "the plates make the proof, whatever the tracing" (
  marks: List<Mark>,
  under: Under,
  counts: Counts,
  sheet: Swatch,
) with scenarios {
  set_time_limit(120s)
  design =
    "motif.svg --plain plain.svg -p {counts.sides} -q {counts.meet} --detail 99 --smallest 25"
  with_tool(() => {
    write_svg("motif.svg", under.body, editor_page)
    write_svg(
      "plain.svg",
      "{Sketch.of(marks).source()}<g fill='teal'>{landmark}{speck}</g>",
      editor_page,
    )
    expect_plates_make_proof(design, sheet.code, 150)
  })
}

// Ink that's buried out to the tile's edge is what a browser would show as a hairline.
test "a plate cuts back the ink that's buried under a tracing's white" with scenarios {
  with_tool(() => {
    write_svg("motif.svg", "<circle r='9'/>", editor_page)
    write_svg(
      "plain.svg",
      "<circle r='50'/><path d='M-60-60H60V60H-60ZM-3-2V2L3 0Z' fill='white'/>",
      editor_page,
    )
    made = make("motif.svg --plain plain.svg --detail 99 --smallest 90 --ink red --ground white")
    [(_, plate)] = made else panic("there's one color")
    ink = plate.layers
        .filter_map(layer => if layer is :path(path) { path } else { none })
        .last_where(path => path.fill == "#000000")
      else panic("the plate is blank")

    // The opening's corners are 17.5 mm from the center, and the tile's sides 45.6.
    expect plate.black_at(plane.origin) == 1.0
    expect ink.rings.join([]).all(z => z.length() < 19.0)
  })
}

test "the parts of a path that cover nothing change nothing" with scenarios {
  (built, plain) = each(
    (
      `fill-rule="evenodd" d="M0 0H50V30H0Z M10 0H50V30H10Z"`,
      `fill-rule="evenodd" d="M0 0H10V30H0Z"`,
    ),
    (`d="M0 0H10H100H10V10H0Z"`, `d="M0 0H10V10H0Z"`),
  )
  detail = each("--detail 1", "--detail 99")
  with_tool(() => {
    expect draw_alone("<path {built}/>", detail) == draw_alone("<path {plain}/>", detail)
  })
}

test "a path that cancels itself is refused, as a motif or as a tracing" with scenarios {
  with_tool(() => {
    write_svg(
      "void.svg",
      `<path fill-rule="evenodd" d="M0 0H50V30H0Z M0 0H50V30H0Z"/>`,
      editor_page,
    )
    expect run_command("{each("", "--plain")} void.svg --smallest 90") == draws_nothing("void.svg")
  })
}

test "a tracing lands on a square as if its spike weren't there" with scenarios {
  with_tool(() => {
    write_svg("motif.svg", `<path d="M0 0H10H100H10V10H0Z"/>`, editor_page)
    write_svg(
      "plain.svg",
      `<rect x="2" y="2" width="6" height="6" fill="blue"/>`
        + `<rect x="50" y="-5" width="10" height="10" fill="red"/>`,
      editor_page,
    )
    design = "motif.svg --plain plain.svg --smallest 90 --detail 200 --ink black --ground white"
    expect run_command("{design} --plates out") == listing("#0000ff")
  })
}

type Tour = List<(Stop, Stop)> where 2 <= it.size <= 4

// Each tour goes across and then down to each of its stops, so its edges often run over others.
test "a path prints as just what it covers, however it's built" (
  tours: List<Tour>,
  is_even_odd: Bool,
  degrees: i8,
) with scenarios {
  rings = tours.map(tour => {
    List
      .filled_by(tour.size, i => [tour[i], (tour[(i + 1) % tour.size].0, tour[i].1)])
      .flat_map(pair => pair.map(((x, y)) => point(F64(x), F64(y))))
  })

  steps = rings.map(ring => "M{ring.map(z => "{z.x} {z.y}").join(" ")}Z").join("")
  rule = if is_even_odd { "evenodd" } else { "nonzero" }
  built = turned(degrees, "<path fill-rule='{rule}' d='{steps}'/>")
  filled = printed.Outline { rings, fill: "", opacity: "1", is_even_odd }
  cells = sketch.cells().filter(z => filled.covers(z))
  squares = cells.map(z => "<path d='M{z.x - 0.5} {z.y - 0.5}h1v1h-1z'/>").join("")
  with_tool(() => {
    if cells.is_empty() {
      write_svg("void.svg", built, editor_page)
      expect run_command("void.svg") == draws_nothing("void.svg")
      return
    }

    // The same spots are filled, and no edge is left anywhere else, for a browser to show.
    [path] = draw_alone(built).motif else panic("there's one path")
    expected = draw_alone(turned(degrees, squares)).motif.flat_map(square => square.rings)
    is_near = 0.003
    for z in path.rings.flat_map(ring => outline.subdivided(ring, 0.01)) {
      expect printed.distance_to_edge(expected, z) < is_near
    }

    for step in 0..200 {
      z = direction(F64(step) * 2.4) * (F64(step) / 500.0)
      if printed.distance_to_edge(expected, z) > is_near {
        expect path.covers(z) == (outline.winding(expected, z) != 0)
      }
    }
  })
}

test "a curve that a path goes over twice covers nothing, wherever its nodes are" (
  curve: Spline,
  first: Nodes,
  second: Nodes,
  is_spike: Bool,
  degrees: i8,
) with scenarios {
  wedge_steps = "M0 0L-9 2L-1 6Z"
  path = if is_spike {
    "d='M0 0{curve.steps(first)}{curve.steps(second, is_reversed: true)}L-9 2L-1 6Z'"
  } else {
    "fill-rule='evenodd' d='{wedge_steps}M0 0{curve.steps(first)}ZM0 0{curve.steps(second)}Z'"
  }

  // If the curve sets off along the wedge's edge, the outline may start elsewhere, and so lean.
  (detail, error) = each(("--detail 1", 0.002), ("--detail 99", roughness))
  with_tool(() => {
    built = only_ring(draw_alone(turned(degrees, "<path {path}/>"), detail))
    alone = only_ring(draw_alone(turned(degrees, "<path d='{wedge_steps}'/>"), detail))
    expect printed.is_same_outline(built, alone, error)
  })
}

const hidden_bowl = `<path d="M0 0C0 30 22.5 45 45 45C67.5 45 90 30 90 0Z"/>`
  + `<path d="M0 0C0 60 90 60 90 0Z" fill="white"/>`

test "a bowl that's hidden by itself with one node less counts for nothing" with scenarios {
  dot = `<circle cx="45" cy="10" r="8"/>`
  detail = each("--detail 1", "--detail 99")
  with_tool(() => {
    expect draw_alone(hidden_bowl + dot, detail).motif.last() == draw_alone(dot, detail).motif[0]

    write_svg("bowl.svg", hidden_bowl, editor_page)
    expect run_command("bowl.svg --smallest 90") == draws_nothing("bowl.svg")
  })
}

test "a thin rim that really shows gets its plate" with scenarios {
  with_tool(() => {
    write_svg("rim.svg", `<circle r="50"/><circle r="49.8" fill="white"/>`, editor_page)
    expect run_command("rim.svg --smallest 90 --ink black --ground white --plates out")
      == listing("#000000")
  })
}

table Covering | attributes: Str {
  filled       | "stroke='none'"
  thin_line    | "fill='none' stroke-width='.5'"
  broad_line   | "fill='none' stroke-width='6'"
  rounded      | "stroke-width='9' stroke-linecap='round' stroke-linejoin='round'"
}

fn painted_curve(curve: Spline, nodes: Nodes, covering: Covering, color: Str) -> Text {
  path = "<path {covering.attributes} d='M0 0{curve.steps(nodes)}'/>"
  "<g fill='{color}' stroke='{color}'>{path}</g>"
}

test "a curve that white hides counts for nothing, wherever the nodes of either are" (
  curve: Spline,
  under: Nodes,
  over: Nodes,
  covering: Covering,
  dot: (u8, i8),
  degrees: i8,
) with scenarios {
  // Around a sharp bend a stroke gets its join, so there its outline does depend on the nodes.
  if covering != :filled and not curve.is_gentle() { return }

  hidden = hidden_curve(curve, under, over, covering)
  spot = "<path d='M{dot.0 / 2} {dot.1 / 2}l9 2-8 4z'/>"

  // The center leans a hair toward wherever the first edge that shows begins.
  (detail, error) = each(("--detail 1", 0.002), ("--detail 99", roughness))
  with_tool(() => {
    alone = only_ring(draw_alone(turned(degrees, spot), detail))
    paths = draw_alone(turned(degrees, hidden + spot), detail).motif
    [inked] = paths.filter(path => path.fill == "#0000ff") else panic("the spot is missing")
    expect printed.is_same_outline(inked.rings[0], alone, error)
    expect run_command("motif.svg --smallest 90 --ground white --plates out") == listing("#f2794b")

    write_svg("hidden.svg", turned(degrees, hidden), editor_page)
    expect run_command("hidden.svg") == draws_nothing("hidden.svg")
  })
}

type Degrees = Int where 0 <= it < 360

test "a dot that touches the inside of a white circle is hidden, whatever its size" (
  size: Radius,
  at: Degrees,
  is_stroke: Bool,
) with scenarios {
  radius = F64(size * size) / 4.0
  center = direction(F64(at).to_radians()) * (50.0 - radius)
  over = if is_stroke {
    "<path d='M0 0z' stroke='white' stroke-width='100' stroke-linecap='round'/>"
  } else {
    "<circle r='50' fill='white'/>"
  }

  with_tool(() => {
    write_svg(
      "hidden.svg",
      "<circle cx='{center.x}' cy='{center.y}' r='{radius}'/>{over}",
      editor_page,
    )
    expect run_command("hidden.svg") == draws_nothing("hidden.svg")
  })
}

// Returns the width and height of what the central tile's plain shape covers, in millimeters.
fn plain_size(body: Str) -> plane.Point {
  box = bounds.around(only_ring(draw_alone(body, "--detail 99")))
  (box.high - box.low) * 150.0
}

test "the part of a curve that white hides counts for nothing, though the rest shows" (
  under: Nodes,
  over: Nodes,
  curve_is_round: Bool,
) with scenarios {
  curve: Spline = if curve_is_round { :arc(50, true) } else { :cubic((0, 6), (9, 6)) }
  base = if curve_is_round { "l-9 6H9Z" } else { "l-9-6H9Z" }
  ink = "<path d='M0 0{curve.steps(under)}{base}'/>"
  white = "<path d='M0 0{curve.steps(over)}Z' fill='white'/>"
  with_tool(() => {
    expect plain_size(ink + white).distance_to(plain_size("<path d='M0 0H90{base}'/>")) < 1.5
  })
}

test "a rim counts if it's as thick as README.md says, and a hairline however thin" with scenarios {
  bowl = "d='M0 0C0 60 90 60 90 0'"
  (thin, solid) = each(
    ("{round}<circle r='49.98' fill='white'/>", round),
    (
      "<path {bowl} stroke='black' stroke-width='.4'/><path {bowl} fill='white'/>",
      "<path {bowl}/>",
    ),
    ("<path {bowl} fill='white' stroke='black' stroke-width='.01'/>", "<path {bowl}/>"),
    (
      "<rect width='99' height='9'/><path d='M.001 0H98.999V8.999H.001' fill='white'/>",
      "<rect width='99' height='9'/>",
    ),
  )
  dot = "<circle cx='20' cy='5' r='2'/><circle cx='20' cy='5' r='1' fill='white'/>"
  with_tool(() => {
    // The dot's size shows the scale.
    sizes = [thin, solid].map(body => {
      [.., ink, _] = draw_alone(body + dot).motif else panic("the dot is missing")
      bounds.around(ink.rings[0]).diagonal()
    })

    expect (sizes[0] / sizes[1]).is_near(1.0, 0.02)
  })
}

// A browser shows a trace of any edge, even one with nothing on either side. So each edge of a
// plate's black has to be where the proof has ink, or else be under white.
fn expect_no_scratches(arguments: Str) {
  made = make("{arguments} --ink black --ground white")
  print = printed.read(read_file("out/proof.svg") else panic("the proof is missing"))
  drawn = print.tiles.flat_map(tile => tile.motif.filter(path => path.fill != "#ffffff"))
  near = 3.0 * print.unit
  for (_, plate) in made {
    // The first four are the page, the crosses, the number and the disk.
    paths = plate.layers.filter_map(layer => if layer is :path(path) { path } else { none })
    for at, path in paths[4..] {
      if path.fill != "#000000" { continue }
      for z in path.rings.flat_map(ring => outline.subdivided(ring, 2.0)) {
        spot = z / 150.0
        expect paths[4 + at..].any(over => over.fill == "#ffffff" and over.covers(z))
          or drawn.any(ink => ink.covers(spot) or printed.distance_to_edge(ink.rings, spot) < near)
      }
    }
  }
}

test "a plate is clean inside a ring that white has cut a gap in" with scenarios {
  with_tool(() => {
    write_svg(
      "motif.svg",
      `<circle r="50" fill="none" stroke="black" stroke-width="6"/>`
        + `<rect x="20" y="-30" width="50" height="60" fill="white"/>`,
      editor_page,
    )
    expect_no_scratches("motif.svg --smallest 50")
    expect run_command("motif.svg --ink black --ground white --smallest 3 --plates fine")
      == listing("#000000")
  })
}

table Hollow | tag: Str {
  stroked    | "<circle cx='4' cy='4' r='4' fill='none' stroke='black'/>"
  even_odd   | "<path fill-rule='evenodd' d='M0 0H8V8H0ZM1 1H7V7H1Z'/>"
  nonzero    | "<path d='M0 0H8V8H0ZM1 1V7H7V1Z'/>"
  hooked     | "<path fill='none' stroke='black' d='M0 0H8V8H0V2H6V6H2'/>"
  looped     | "<path fill-rule='evenodd' d='M0 0H8V8H0V1H7V7H1V0.5Z'/>"
}

test "a plate has no edge where the proof is bare, whatever white hides" (
  hollow: Hollow,
  gap: (Stop, Stop),
  marks: List<Mark>,
  under: Under?,
  degrees: i8,
) with scenarios {
  cut = "<rect x='{3 * gap.0 - 4}' y='{3 * gap.1 - 4}' width='4' height='4' fill='white'/>"
  with_tool(() => {
    write_svg("drawn.svg", hollow.tag + cut + Sketch.of(marks).source() + speck, editor_page)
    if under is some(motif_shape) { write_svg("motif.svg", motif_shape.body, editor_page) }

    files = if under is none { "drawn.svg" } else { "motif.svg --plain drawn.svg --detail 99" }
    expect_no_scratches("{files} --turn {degrees} --smallest 90")
  })
}

const astray = "it's outside the tile, so none of it would print"

test "a tracing that misses the built-in fish is refused, even if no tile is plain" with scenarios {
  with_tool(() => {
    write_svg("plain.svg", `<ellipse cx="400" cy="560" rx="60" ry="40"/>`, editor_page)
    output = each("--smallest 90", "-o design.svg", "--plates out")
    expect run_command("--plain plain.svg {output}") == refusal(1, "plain.svg: {astray}")
    expect read_file("design.svg") is none and read_file("out/proof.svg") is none
  })
}

// Over this disk, the tile's left side is 52.1 from the origin, and a tracing is cut off at 50.3.
test "a tracing is refused just if nothing of it would print" with scenarios {
  (body, prints) = each(
    ("<circle r='90' fill='none' stroke='blue'/><circle cx='-70' r='9'/>", false),
    ("<path d='M-99-1H-50.5V1H-99Z'/>", false),
    ("<path d='M-99-1H-50.1V1H-99Z'/>", true),
    ("<path d='M-51.5-1H-50.5V1H-51.5Z'/>", true),
    ("<circle r='999'/>", true),
    ("<circle r='999'/><circle r='80' fill='white'/>", false),
    ("<circle r='999'/><circle r='80' fill='white' opacity='.9'/>", true),
    ("<circle r='999'/><circle r='60' fill='white'/>", true),
    ("<circle r='9'/><circle r='10' fill='white'/><circle cx='99' r='9'/>", false),
    ("<path d='M0 0H90L99 5V-5L90 0Z'/>", false),
    ("<path d='M0-999H1V999H0Z'/>", true),
  )
  with_tool(() => {
    write_svg("plain.svg", body, editor_page)
    if prints {
      tile = draw_alone(round, "--detail 99 --plain plain.svg")
      expect tile.motif.any(path => path.fill == "#0000ff")
    } else {
      write_svg("motif.svg", round, editor_page)
      expect run_command("motif.svg --plain plain.svg") == refusal(1, "plain.svg: {astray}")
    }
  })
}

// The tiny motif's tile has a corner of each of the four cells around it, and nothing of any other.
test "any tracing is refused just if none of what shows is in the tile" (
  marks: List<Mark>,
  counts: Counts,
  degrees: i16,
) with scenarios {
  drawn = Sketch.of(marks)
  prints = drawn.shown_cells().any(z => z.distance_to(point(2.0, 2.0)) < 1.0)
  with_tool(() => {
    write_svg("motif.svg", Under.tiny.body, editor_page)
    write_svg("plain.svg", landmark + drawn.source(), editor_page)
    design = "-p {counts.sides} -q {counts.meet} --turn {degrees} --smallest 40 -o design.svg"
    expect run_command("motif.svg --plain plain.svg {design}")
      == if prints { CommandResult {} } else { refusal(1, "plain.svg: {astray}") }
  })
}

// Each has a tip that stays thinner than a curve's lines stray, for several of them.
test "a slender tip is hidden by itself with other nodes" with scenarios {
  (ink, white) = each(
    (
      "M0 20C81 10 62 7 73 6C73 6 30 14 0 20Z",
      "M0 20C30 14 73 6 73 6C67.5 6.5 69.5 7.5 62.75 9.625C56 11.75 40.5 15 0 20Z",
    ),
    (
      "M17 94C95 90 34 20 18 21C18 21 44 93 17 94Z",
      "M17 94C30.5 93.5 30.75 75.25 27.625 57.125C24.5 39 18 21 18 21C34 20 95 90 17 94Z",
    ),
  )
  with_tool(() => {
    write_svg("hidden.svg", "<path d='{ink}'/><path d='{white}' fill='white'/>", editor_page)
    expect run_command("hidden.svg") == draws_nothing("hidden.svg")
  })
}

test "a stroke with corners is hidden by itself with other nodes, and shows if it's a little wider"
    with scenarios {
  (whole, split) = ("M0 0C0 60 90 60 90 0", "M0 0C0 30 22.5 45 45 45C67.5 45 90 30 90 0")
  (under, over) = each((whole, split), (split, whole))
  (close, width) = (each("", "Z"), each(1.0, 6.0, 12.0))
  (extra, exit_code) = each((0.0, 1), (0.2, 0))
  with_tool(() => {
    write_svg(
      "motif.svg",
      "<path d='{under}{close}' fill='none' stroke='black' stroke-width='{width + extra}'/>"
        + "<path d='{over}{close}' fill='none' stroke='white' stroke-width='{width}'/>",
      editor_page,
    )
    expect run_command("motif.svg --smallest 90").exit_code == exit_code
  })
}

test "a sliver doesn't count for running beside something that shows" with scenarios {
  (curve, node, covering, corner) = each(
    (Spline.cubic((0, 5), (5, 5)), 1, Covering.broad_line, "3 5"),
    (Spline.cubic((-4, 3), (3, 14)), 3, Covering.thin_line, "0 63"),
  )
  hidden = hidden_curve(curve, [node], [], covering)
  spot = "<path d='M{corner}l9 2-8 4z'/>"
  with_tool(() => { expect draw_alone(hidden + spot) == draw_alone(spot) })
}

fn hidden_curve(curve: Spline, under: Nodes, over: Nodes, covering: Covering) -> Text {
  painted_curve(curve, under, covering, "red") + painted_curve(curve, over, covering, "white")
}

fn canceled_curve(curve: Spline, first: Nodes, second: Nodes) -> Text {
  "<path fill-rule='evenodd' d='M0 0{curve.steps(first)}ZM0 0{curve.steps(second)}Z'/>"
}

test "awkward curves leave nothing that counts, when they're hidden or canceled" with scenarios {
  body = each(
    // A stroke's end is askew.
    hidden_curve(:arc(53, true), [5], [], :broad_line),
    hidden_curve(:arc(96, true), [33], [], :broad_line),
    // A curve grazes the line that closes it.
    hidden_curve(:cubic((0, 1), (0, 0)), [], [82], :filled),
    hidden_curve(:cubic((0, 1), (0, 0)), [], [99], :filled),
    // These have a cusp, double back, and start off straight.
    canceled_curve(:cubic((15, 6), (6, 6)), [1], []),
    canceled_curve(:cubic((-6, -6), (10, 11)), [], [46]),
    canceled_curve(:cubic((2, 1), (4, 2)), [1], [2]),
  )
  spot = "<path d='M0-30l9 2-8 4z'/>"
  with_tool(() => { expect draw_alone(body + spot) == draw_alone(spot) })
}
