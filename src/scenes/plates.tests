// The plates: which there are, what's on them, that they have no hairlines, and saving their
// folder.
import server/scenarios { check_all_or_nothing, check_concurrent, read_file, run_command }
import ./helpers {
  Stop, Under, draw, editor_page, landmark, listing, refusal, some_counts, speck, write_svg,
}
import ../fixtures { Counts }
import ../main { wedge, with_tool }
import ../marks as margin_marks
import ../outline
import ../plane { direction, point }
import ../printed { Print }
import ../sketch { Mark, Sketch }

const koi = """
  <circle cx="-20" r="8" fill="lime"/>
  <circle cx="10" r="5" fill="blue"/><ellipse rx="50" ry="30"/><circle cx="25" r="10" fill="white"/>
  <circle cx="25" r="5" fill="red"/><circle cx="-25" r="4" fill="#f6e7c1"/>
  """

test "each color that shows gets a plate, from light to dark, beside the proof" with scenarios {
  (design, printing, codes) = each(
    ("--smallest 1", "", "#f6e7c1 #f2794b #175066 #10263f"),
    (
      "-p 6 -q 4 --smallest 1 --ink black --ink white --ground white --ground black",
      "--mirror",
      "#000000",
    ),
    ("koi.svg --smallest 1", "--paper #10263f --reduction", "#f6e7c1 #f2794b #ff0000 #175066"),
    ("koi.svg --detail 200 --smallest 90", "", "#f2794b #10263f"),
    (
      "--smallest 1 --ink #ff436d4d --ink white --ink red --ground #01bd93",
      "--paper black",
      "#ffffff #01bd93 #ff436d",
    ),
  )
  with_tool(() => {
    write_svg("koi.svg", koi, `<svg xmlns="http://www.w3.org/2000/svg">BODY</svg>`)
    expect run_command("{design} {printing} --plates out") == listing(codes)
    expect read_file("out/proof.svg") == run_command(design).stdout
    count = codes.words().count()
    for number in 0..=count + 1 {
      expect (read_file("out/plate-{number}.svg") is not none) == (1 <= number <= count)
    }
  })
}

test "with an odd count at a corner, all four of the usual inks and grounds can get plates"
    with scenarios {
  with_tool(() => {
    expect run_command("-p 7 -q 3 --smallest 50 --plates out")
      == listing("#f6e7c1 #f0b840 #7fd1c0 #f2794b #175066 #1d3a5f #0f3d47 #10263f")
  })
}

test "a motif's own color gets a plate just if it shows" with scenarios {
  eyed = "<circle r='50'/><circle r='9' fill='red'/>"
  veiled = "<circle cx='-20' r='9' fill='red'/>"
    + "<g opacity='.5'><circle cx='20' r='9' fill='lime'/><circle r='50'/></g>"
  under_bend = "<circle cy='6' r='3' fill='red'/>"
    + "<path d='M-5 0A5 5 0 0 1 5 0' fill='none' stroke='black' stroke-width='30'/>"
  dashes = "<path d='M0 0H40M62 0H102' stroke='black' stroke-width='.1'/>"
  (body, options, codes) = each(
    (eyed, "--detail 91", "#ff0000 #000080"),
    (eyed, "--detail 92", "#000080"),
    (veiled, "", "#ff0000 #000080"),
    (under_bend, "", "#000080"),
    (dashes, "--detail 200 --turn 359", "#000080"),
  )
  with_tool(() => {
    write_svg("motif.svg", body)
    expect run_command("motif.svg {options} --smallest 90 --ink navy --ground white --plates out")
      == listing(codes)
  })
}

test "there's nothing to print if every tile is plain, and all in the paper's color"
    with scenarios {
  with_tool(() => {
    write_svg("spot.svg", "<circle r='9' fill='red'/><circle r='1' fill='teal'/>")
    design = "spot.svg --smallest 30 --ground red --paper red --plates out"
    expect run_command("{design} --detail 92")
      == refusal(2, "only the paper's color shows, so there's nothing to print")
    expect run_command("{design} --detail 91") == listing("#008080")
  })
}

// Makes the plates, and returns each one with its color.
fn make(arguments: Str, folder: Str = "out") -> List<(Text, printed.Plate)> {
  result = run_command("{arguments} --plates {folder}")
  expect result.exit_code == 0 and result.stderr == ""
  result.stdout.lines().map(line => {
    (name, some(code)) = line.cut(' ') else panic("a line has no color")
    (copy code, printed.read_plate(read_file("{folder}/{name}") else panic("a plate is missing")))
  })
}

// Returns spots all over the disk, apart from those where rounding could decide which side of an
// edge they're on.
fn spots_in(print: Print, count: Size) -> List<plane.Point> {
  edges = print.tiles.flat_map(tile => tile.ground.rings)
  List
    .filled_by(count, i => direction(F64(i) * 2.4) * (0.999 * (F64(i) + 0.5) / F64(count)))
    .filter(z => {
      own = print.tiles.first_where(tile => tile.ground.covers(z))?.motif else []
      printed.distance_to_edge(edges, z) > 4.0 * print.unit
        and own.all(path => printed.distance_to_edge(path.rings, z) > 4.0 * print.unit)
    })
}

fn expect_plates_make_proof(arguments: Str, paper_code: Str, spots: Size) {
  made = make("{arguments} --paper {paper_code}")
  reduced = make("{arguments} --paper {paper_code} --reduction", "reduced")
  expect reduced.map(((code, _)) => copy code) == made.map(((code, _)) => copy code)

  print = printed.read(read_file("out/proof.svg") else panic("the proof is missing"))
  layers = print.layers()
  for z in spots_in(print, spots) {
    shares = printed.shares_at(layers, z)
    grays = made.map(((_, plate)) => plate.black_at(z * (print.width_in_mm / 2.0)))
    for at, (code, _) in made {
      expect (grays[at] - (shares.get(code) else 0.0)).abs() < 1e-9
    }

    expect (grays.sum() + (shares.get(paper_code) else 0.0)).is_near(1.0, 1e-9)
    for at, (_, plate) in reduced {
      expect (plate.black_at(z * (print.width_in_mm / 2.0)) - grays[at..].sum()).abs() < 1e-9
    }
  }
}

test "a plate is black where its color shows, and in a reduction, where later ones do"
    with scenarios {
  (sides, meet) = some_counts()
  with_tool(() => {
    design = "-p {sides} -q {meet} --width 120 --detail 16 --smallest 5"
    expect_plates_make_proof(design, each("#ffffff", "#10263f", "#f6e7c1"), 300)
  })
}

// These include a tint, and colors that the inks, the grounds, the motif and the paper share.
table Swatch | code: Str {
  white      | "#ffffff"
  red        | "#ff0000"
  navy       | "#000080"
  gold       | "#ffd700"
}

table Alpha | digits: Str {
  solid     | "ff"
  tint      | "4d"
  clear     | "00"
}

test "the plates make the proof, whatever its colors, groups and opacities" (
  marks: List<Mark>,
  shades: [(Swatch, Alpha, Swatch); 3],
  counts: Counts,
  sheet: Swatch,
) with scenarios {
  var design = "motif.svg -p {counts.sides} -q {counts.meet} --detail 45 --smallest 25"
  for (ink, alpha, ground) in shades {
    design.add(" --ink {ink.code}{alpha.digits} --ground {ground.code}")
  }

  with_tool(() => {
    write_svg("motif.svg", "{Sketch.of(marks).source()}<g fill='teal'>{landmark}</g>")

    // The landmark's color is no paper's, but it needn't show if every tile is plain.
    paths = draw(design).tiles.flat_map(tile => tile.motif + [tile.ground])
    if paths.all(path => path.fill == sheet.code or path.opacity == "0.000") {
      expect run_command("{design} --paper {sheet.code} --plates out")
        == refusal(2, "only the paper's color shows, so there's nothing to print")
    } else {
      expect_plates_make_proof(design, sheet.code, 150)
    }
  })
}

test "the plates make the proof, whatever the tracing" (
  marks: List<Mark>,
  under: Under,
  counts: Counts,
  sheet: Swatch,
) with scenarios {
  set_time_limit(120s)
  design =
    "motif.svg --plain plain.svg -p {counts.sides} -q {counts.meet} --detail 99 --smallest 25"
  with_tool(() => {
    write_svg("motif.svg", under.body, editor_page)
    write_svg(
      "plain.svg",
      "{Sketch.of(marks).source()}<g fill='teal'>{landmark}{speck}</g>",
      editor_page,
    )
    expect_plates_make_proof(design, sheet.code, 150)
  })
}

test "ink at 30% is 30% black on its own plate, and 70% on its ground's" with scenarios {
  with_tool(() => {
    made = make("wedge.svg --smallest 90 --ground navy", "solid")
    write_svg("tint.svg", "<circle r='9' opacity='.3'/>")
    tinted = make("tint.svg --smallest 90 --ink red --ground navy")
    expect made.map(((_, plate)) => plate.black_at(plane.origin)) == [1.0, 0.0]
    expect tinted.map(((_, plate)) => plate.black_at(plane.origin)) == [0.3, 0.7]
  })
}

test "each plate has the disk at its true size, the crosses and its number" with scenarios {
  width = each(300.0, 120.5, 2.0)
  reach = width / 2.0 + 15.0
  with_tool(() => {
    made = make("wedge.svg --width {width} --smallest {width / 5.0}")
    for at, (code, plate) in made {
      expect plate.width_in_mm == width + 30.0
      expect plate.black_at(point(reach, reach) * 0.999) == 0.0
      for toward in [point(1.0, 0.0), point(0.0, 1.0), point(-1.0, 0.0), point(0.0, -1.0)] {
        expect plate.black_at(toward * (width * 0.4999))
          == if code == "#10263f" { 1.0 } else { 0.0 }
        expect plate.black_at(toward * (width * 0.5001)) == 0.0
        expect plate.black_at(toward * point(reach - 7.5, 4.99)) == 1.0
        expect plate.black_at(toward * point(reach - 7.34, 4.99)) == 0.0
      }

      digit = margin_marks.number(at + 1, reach)
      for i in 0..150 {
        z = point(2.013 + F64(i % 10) / 2.0 - reach, reach - 2.013 - F64(i / 10) / 2.0)
        expect (plate.black_at(z) == 1.0) == (outline.winding(digit, z) != 0)
      }
    }
  })
}

fn flipped(layer: printed.Layer) -> printed.Layer {
  :path(path) = layer else return layer
  :path(printed.Outline { ..path, rings: path.rings.map(ring => ring.map(z => point(-z.x, z.y))) })
}

test "a mirrored plate is flipped whole, with its number, and the proof isn't" with scenarios {
  design = "-p 7 -q 3 --turn 20 --detail 60 --smallest 30 {each("", "--reduction")}"
  with_tool(() => {
    (plain, mirrored) = (make(design), make("{design} --mirror", "blocks"))
    expect read_file("blocks/proof.svg") == read_file("out/proof.svg")
    expect mirrored.size == plain.size
    for at, (code, plate) in plain {
      // Only the page, which is the same either way, needn't be flipped.
      expect mirrored[at].0 == code and mirrored[at].1.layers[0] == plate.layers[0]
      expect mirrored[at].1.layers[1..] == plate.layers[1..].map(flipped)
    }
  })
}

// An edge there is what a browser would show as a hairline.
test "a plate has no edge between tiles that are both black, or both white" with scenarios {
  (sides, meet) = each((7, 3), (3, 7), (5, 4))
  options = each("", "--reduction", "--ground navy --ground gold --ground gold")
  with_tool(() => {
    made = make("wedge.svg -p {sides} -q {meet} --smallest 25 {options}")
    print = printed.read(read_file("out/proof.svg") else panic("the proof is missing"))
    on_sides = print.tiles.flat_map(tile => outline.subdivided(tile.ground.rings[0], 0.1))
    var seams = 0
    for (_, plate) in made {
      edges =
        plate.layers.flat_map(layer => if layer is :path(path) { copy path.rings } else { [] })
      for at in 0..on_sides.size by 13 {
        z = on_sides[at] * 150.0
        around = List.filled_by(9, i => plate.black_at(z + direction(F64(i) * 0.7) * 0.1))
        if around.all(gray => gray == around[0]) {
          expect printed.distance_to_edge(edges, z) > 0.025
          seams += 1
        }
      }
    }

    expect seams > 20
  })
}

// Ink that's buried out to the tile's edge is what a browser would show as a hairline.
test "a plate cuts back the ink that's buried under a tracing's white" with scenarios {
  with_tool(() => {
    write_svg("motif.svg", "<circle r='9'/>", editor_page)
    write_svg(
      "plain.svg",
      "<circle r='50'/><path d='M-60-60H60V60H-60ZM-3-2V2L3 0Z' fill='white'/>",
      editor_page,
    )
    made = make("motif.svg --plain plain.svg --detail 99 --smallest 90 --ink red --ground white")
    [(_, plate)] = made else panic("there's one color")
    ink = plate.layers
        .filter_map(layer => if layer is :path(path) { path } else { none })
        .last_where(path => path.fill == "#000000")
      else panic("the plate is blank")

    // The opening's corners are 17.5 mm from the center, and the tile's sides 45.6.
    expect plate.black_at(plane.origin) == 1.0
    expect ink.rings.join([]).all(z => z.length() < 19.0)
  })
}

// A browser shows a trace of any edge, even one with nothing on either side. So each edge of a
// plate's black has to be where the proof has ink, or else be under white.
fn expect_no_scratches(arguments: Str) {
  made = make("{arguments} --ink black --ground white")
  print = printed.read(read_file("out/proof.svg") else panic("the proof is missing"))
  drawn = print.tiles.flat_map(tile => tile.motif.filter(path => path.fill != "#ffffff"))
  near = 3.0 * print.unit
  for (_, plate) in made {
    // The first four are the page, the crosses, the number and the disk.
    paths = plate.layers.filter_map(layer => if layer is :path(path) { path } else { none })
    for at, path in paths[4..] {
      if path.fill != "#000000" { continue }
      for z in path.rings.flat_map(ring => outline.subdivided(ring, 2.0)) {
        spot = z / 150.0
        expect paths[4 + at..].any(over => over.fill == "#ffffff" and over.covers(z))
          or drawn.any(ink => ink.covers(spot) or printed.distance_to_edge(ink.rings, spot) < near)
      }
    }
  }
}

test "a plate is clean inside a ring that white has cut a gap in" with scenarios {
  with_tool(() => {
    write_svg(
      "motif.svg",
      `<circle r="50" fill="none" stroke="black" stroke-width="6"/>`
        + `<rect x="20" y="-30" width="50" height="60" fill="white"/>`,
      editor_page,
    )
    expect_no_scratches("motif.svg --smallest 50")
    expect run_command("motif.svg --ink black --ground white --smallest 3 --plates fine")
      == listing("#000000")
  })
}

table Hollow | tag: Str {
  stroked    | "<circle cx='4' cy='4' r='4' fill='none' stroke='black'/>"
  even_odd   | "<path fill-rule='evenodd' d='M0 0H8V8H0ZM1 1H7V7H1Z'/>"
  nonzero    | "<path d='M0 0H8V8H0ZM1 1V7H7V1Z'/>"
  hooked     | "<path fill='none' stroke='black' d='M0 0H8V8H0V2H6V6H2'/>"
  looped     | "<path fill-rule='evenodd' d='M0 0H8V8H0V1H7V7H1V0.5Z'/>"
}

test "a plate has no edge where the proof is bare, whatever white hides" (
  hollow: Hollow,
  gap: (Stop, Stop),
  marks: List<Mark>,
  under: Under?,
  degrees: i8,
) with scenarios {
  cut = "<rect x='{3 * gap.0 - 4}' y='{3 * gap.1 - 4}' width='4' height='4' fill='white'/>"
  with_tool(() => {
    write_svg("drawn.svg", hollow.tag + cut + Sketch.of(marks).source() + speck, editor_page)
    if under is some(motif_shape) { write_svg("motif.svg", motif_shape.body, editor_page) }

    files = if under is none { "drawn.svg" } else { "motif.svg --plain drawn.svg --detail 99" }
    expect_no_scratches("{files} --turn {degrees} --smallest 90")
  })
}

test "old plates never mix with new ones" with scenarios {
  folder = each("fish", "fish/", "fish/.", ".", "wedge.svg")
  with_tool(() => {
    expect run_command("--smallest 50 --plates fish").exit_code == 0
    first = read_file("fish/plate-1.svg")
    expect run_command("--smallest 50 --mirror --plates {folder}")
      == refusal(2, "{folder} already exists, and --plates makes a new folder")
    expect read_file("fish/plate-1.svg") == first and read_file("wedge.svg") == wedge
  })
}

test "a run that can't make plates says why, prints no list and saves nothing" with scenarios {
  (arguments, exit_code, reason) = each(
    ("--plates out -o design.svg", 2, "--plates can't be used with --out"),
    ("--paper white", 2, "--paper needs --plates"),
    ("--mirror", 2, "--mirror needs --plates"),
    ("--reduction -o design.svg", 2, "--reduction needs --plates"),
    ("--paper #fffffffe --plates out", 2, "has to be opaque"),
    ("--ink white --ground white --plates out", 2, "nothing to print"),
    ("--ink transparent --ground navy --paper #000080 --plates out", 2, "nothing to print"),
    ("-p 4 -q 4 --plates out", 2, "flat plane"),
    ("text.svg --plates out", 1, "isn't supported"),
    ("--plates missing/out", 3, "can't write the plates: missing/out: no such file or folder"),
    ("--plates wedge.svg/out", 3, "can't write the plates"),
  )
  with_tool(() => {
    result = run_command("--smallest 1 {arguments}")
    expect result.exit_code == exit_code and result.stdout == "" and result.stderr.contains(reason)
    expect read_file("design.svg") is none and read_file("missing/out/proof.svg") is none
    expect run_command("--smallest 90 --plates out").exit_code == 0
  })
}

test "whatever fails, the folder of plates is whole or missing" with scenarios {
  with_tool(() => check_all_or_nothing("wedge.svg --smallest 80 --plates out"))
}

test "of two runs that make one folder at the same time, one gets all of it" with scenarios {
  with_tool(() => {
    check_concurrent(
      "wedge.svg --smallest 60 --plates out",
      "wedge.svg --smallest 80 --mirror --plates out",
      busy: ["busy"],
    )
  })
}
