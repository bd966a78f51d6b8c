// These tests run the real main on a simulated machine. They're about its options, its refusals and
// saving the design. What it draws is tested in scenes/, which has a file for each subject.
import server/scenarios {
  CommandResult, check_all_or_nothing, check_concurrent, read_file, run_command, write_file,
}
import ./fixtures { Counts, round }
import ./marks as margin_marks
import ./model
import ./outline
import ./plane { direction, point }
import ./printed { Print, mix_at }
import ./scenes/helpers {
  Radius, Stop, Under, central_svg, draw, draw_alone, draws_nothing, editor_page,
  expect_inside_tile, landmark, listing, nothing_drawn, only_ring, refusal, some_counts, speck,
  triangle, write_svg,
}
import ./sketch { Mark, Sketch }

pub const wedge_body = `<path fill="red" d="M0 0L9 2L0 4Z"/>`
pub const wedge = "<svg>" + wedge_body + "</svg>"

pub fn with_tool(scene: fn()) {
  files = [("wedge.svg", wedge), ("text.svg", "<svg>\n<text/></svg>"), ("blank.svg", "<svg/>")]
  scenarios.run(
    main,
    autostart: false,
    files: files.map(((name, text)) => (name, text.bytes)),
    scene,
  )
}

test "counts that aren't hyperbolic are refused, with the reason" with scenarios {
  with_tool(() => {
    flat = "they tile a flat plane and never shrink, so raise one of the counts"
    expect run_command("-p 4 -q 4") == refusal(2, "can't draw 4-sided tiles, 4 to a corner: {flat}")
    expect run_command("--sides 5 --meet 3").stderr.contains("sphere")
    expect run_command("--sides 2").stderr.contains("at least 3 sides")
    expect run_command("--meet 1001").stderr.contains("above 1,000")
    expect run_command("--sides 7 --meet 3 --smallest 20").exit_code == 0
  })
}

test "sizes that leave nothing to draw, or too much, are refused" with scenarios {
  with_tool(() => {
    expect run_command("--smallest 299")
      == refusal(2, "even the central tile is narrower than --smallest")
    expect run_command("--smallest 0.0001")
      == refusal(2, "--width can be at most 1,000,000 times --smallest")
    for size in ["0", "-3", "nan", "inf", "wide"] {
      expect run_command("--width {size}").exit_code == 2
    }
  })
}

test "the design is as wide as was asked, and is printed or saved" with scenarios {
  with_tool(() => {
    output = run_command("--width 120.5 --smallest 10").stdout
    expect output.contains(`width="120.5mm" height="120.5mm"`) and output.ends_with("</svg>\n")
    expect run_command("--width 120.5 --smallest 10 -o disk.svg") == CommandResult {}
    expect read_file("disk.svg") == output
    expect run_command("--smallest 10 -o missing/disk.svg").exit_code == 3
  })
}

test "whatever fails, the saved design is the old one or the new one" with scenarios {
  with_tool(() => {
    expect run_command("wedge.svg --smallest 80 -o disk.svg").exit_code == 0
    check_all_or_nothing("wedge.svg --smallest 30 -o disk.svg")
  })
}

test "a motif that can't be used is reported, and nothing is saved" with scenarios {
  with_tool(() => {
    expect run_command("none.svg -o disk.svg") == refusal(1, "none.svg: no such file or folder")
    expect run_command("blank.svg -o disk.svg") == draws_nothing("blank.svg")
    expect run_command("text.svg -o disk.svg")
      == refusal(1, "text.svg: line 2: <text>: this isn't supported, so convert it to plain paths")
    expect read_file("disk.svg") is none
  })
}

test "the design never overwrites its motif" with scenarios {
  with_tool(() => {
    expect run_command("wedge.svg -o ./wedge.svg") == refusal(2, "--out would overwrite the motif")
    expect read_file("wedge.svg") == wedge
  })
}

test "a run that's refused leaves an earlier design as it was" with scenarios {
  (arguments, exit_code) = each(
    ("text.svg", 1),
    ("none.svg", 1),
    ("-p 4 -q 4", 2),
    ("--smallest 299", 2),
    ("--smallest 0.0001", 2),
    ("--ink fishy", 2),
  )
  with_tool(() => {
    write_file("disk.svg", "earlier")
    expect run_command("{arguments} -o disk.svg").exit_code == exit_code
    expect read_file("disk.svg") == "earlier"
  })
}

const koi = """
  <circle cx="-20" r="8" fill="lime"/>
  <circle cx="10" r="5" fill="blue"/><ellipse rx="50" ry="30"/><circle cx="25" r="10" fill="white"/>
  <circle cx="25" r="5" fill="red"/><circle cx="-25" r="4" fill="#f6e7c1"/>
  """

test "each color that shows gets a plate, from light to dark, beside the proof" with scenarios {
  (design, printing, codes) = each(
    ("--smallest 1", "", "#f6e7c1 #f2794b #175066 #10263f"),
    (
      "-p 6 -q 4 --smallest 1 --ink black --ink white --ground white --ground black",
      "--mirror",
      "#000000",
    ),
    ("koi.svg --smallest 1", "--paper #10263f --reduction", "#f6e7c1 #f2794b #ff0000 #175066"),
    ("koi.svg --detail 200 --smallest 90", "", "#f2794b #10263f"),
    (
      "--smallest 1 --ink #ff436d4d --ink white --ink red --ground #01bd93",
      "--paper black",
      "#ffffff #01bd93 #ff436d",
    ),
  )
  with_tool(() => {
    write_svg("koi.svg", koi, `<svg xmlns="http://www.w3.org/2000/svg">BODY</svg>`)
    expect run_command("{design} {printing} --plates out") == listing(codes)
    expect read_file("out/proof.svg") == run_command(design).stdout
    count = codes.words().count()
    for number in 0..=count + 1 {
      expect (read_file("out/plate-{number}.svg") is not none) == (1 <= number <= count)
    }
  })
}

// Makes the plates, and returns each one with its color.
fn make(arguments: Str, folder: Str = "out") -> List<(Text, printed.Plate)> {
  result = run_command("{arguments} --plates {folder}")
  expect result.exit_code == 0 and result.stderr == ""
  result.stdout.lines().map(line => {
    (name, some(code)) = line.cut(' ') else panic("a line has no color")
    (copy code, printed.read_plate(read_file("{folder}/{name}") else panic("a plate is missing")))
  })
}

// Returns spots all over the disk, apart from those where rounding could decide which side of an
// edge they're on.
fn spots_in(print: Print, count: Size) -> List<plane.Point> {
  edges = print.tiles.flat_map(tile => tile.ground.rings)
  List
    .filled_by(count, i => direction(F64(i) * 2.4) * (0.999 * (F64(i) + 0.5) / F64(count)))
    .filter(z => {
      own = print.tiles.first_where(tile => tile.ground.covers(z))?.motif else []
      printed.distance_to_edge(edges, z) > 4.0 * print.unit
        and own.all(path => printed.distance_to_edge(path.rings, z) > 4.0 * print.unit)
    })
}

fn expect_plates_make_proof(arguments: Str, paper_code: Str, spots: Size) {
  made = make("{arguments} --paper {paper_code}")
  reduced = make("{arguments} --paper {paper_code} --reduction", "reduced")
  expect reduced.map(((code, _)) => copy code) == made.map(((code, _)) => copy code)

  print = printed.read(read_file("out/proof.svg") else panic("the proof is missing"))
  layers = print.layers()
  for z in spots_in(print, spots) {
    shares = printed.shares_at(layers, z)
    grays = made.map(((_, plate)) => plate.black_at(z * (print.width_in_mm / 2.0)))
    for at, (code, _) in made {
      expect (grays[at] - (shares.get(code) else 0.0)).abs() < 1e-9
    }

    expect (grays.sum() + (shares.get(paper_code) else 0.0)).is_near(1.0, 1e-9)
    for at, (_, plate) in reduced {
      expect (plate.black_at(z * (print.width_in_mm / 2.0)) - grays[at..].sum()).abs() < 1e-9
    }
  }
}

test "a plate is black where its color shows, and in a reduction, where later ones do"
    with scenarios {
  (sides, meet) = some_counts()
  with_tool(() => {
    design = "-p {sides} -q {meet} --width 120 --detail 16 --smallest 5"
    expect_plates_make_proof(design, each("#ffffff", "#10263f", "#f6e7c1"), 300)
  })
}

// These include a tint, and colors that the inks, the grounds, the motif and the paper share.
table Swatch | code: Str {
  white      | "#ffffff"
  red        | "#ff0000"
  navy       | "#000080"
  gold       | "#ffd700"
}

table Alpha | digits: Str {
  solid     | "ff"
  tint      | "4d"
  clear     | "00"
}

test "the plates make the proof, whatever its colors, groups and opacities" (
  marks: List<Mark>,
  shades: [(Swatch, Alpha, Swatch); 3],
  counts: Counts,
  sheet: Swatch,
) with scenarios {
  var design = "motif.svg -p {counts.sides} -q {counts.meet} --detail 45 --smallest 25"
  for (ink, alpha, ground) in shades {
    design.add(" --ink {ink.code}{alpha.digits} --ground {ground.code}")
  }

  with_tool(() => {
    write_svg("motif.svg", "{Sketch.of(marks).source()}<g fill='teal'>{landmark}</g>")

    // The landmark's color is no paper's, but it needn't show if every tile is plain.
    paths = draw(design).tiles.flat_map(tile => tile.motif + [tile.ground])
    if paths.all(path => path.fill == sheet.code or path.opacity == "0.000") {
      expect run_command("{design} --paper {sheet.code} --plates out")
        == refusal(2, "only the paper's color shows, so there's nothing to print")
    } else {
      expect_plates_make_proof(design, sheet.code, 150)
    }
  })
}

test "ink at 30% is 30% black on its own plate, and 70% on its ground's" with scenarios {
  with_tool(() => {
    made = make("wedge.svg --smallest 90 --ground navy", "solid")
    write_svg("tint.svg", "<circle r='9' opacity='.3'/>")
    tinted = make("tint.svg --smallest 90 --ink red --ground navy")
    expect made.map(((_, plate)) => plate.black_at(plane.origin)) == [1.0, 0.0]
    expect tinted.map(((_, plate)) => plate.black_at(plane.origin)) == [0.3, 0.7]
  })
}

test "each plate has the disk at its true size, the crosses and its number" with scenarios {
  width = each(300.0, 120.5, 2.0)
  reach = width / 2.0 + 15.0
  with_tool(() => {
    made = make("wedge.svg --width {width} --smallest {width / 5.0}")
    for at, (code, plate) in made {
      expect plate.width_in_mm == width + 30.0
      expect plate.black_at(point(reach, reach) * 0.999) == 0.0
      for toward in [point(1.0, 0.0), point(0.0, 1.0), point(-1.0, 0.0), point(0.0, -1.0)] {
        expect plate.black_at(toward * (width * 0.4999))
          == if code == "#10263f" { 1.0 } else { 0.0 }
        expect plate.black_at(toward * (width * 0.5001)) == 0.0
        expect plate.black_at(toward * point(reach - 7.5, 4.99)) == 1.0
        expect plate.black_at(toward * point(reach - 7.34, 4.99)) == 0.0
      }

      digit = margin_marks.number(at + 1, reach)
      for i in 0..150 {
        z = point(2.013 + F64(i % 10) / 2.0 - reach, reach - 2.013 - F64(i / 10) / 2.0)
        expect (plate.black_at(z) == 1.0) == (outline.winding(digit, z) != 0)
      }
    }
  })
}

test "a mirrored plate is flipped whole, with its number, and the proof isn't" with scenarios {
  design = "-p 7 -q 3 --turn 20 --detail 60 --smallest 30 {each("", "--reduction")}"
  with_tool(() => {
    (plain, mirrored) = (make(design), make("{design} --mirror", "blocks"))
    expect read_file("blocks/proof.svg") == read_file("out/proof.svg")
    expect mirrored.size == plain.size
    for at, (code, plate) in plain {
      // Only the page, which is the same either way, needn't be flipped.
      expect mirrored[at].0 == code and mirrored[at].1.layers[0] == plate.layers[0]
      expect mirrored[at].1.layers[1..] == plate.layers[1..].map(flipped)
    }
  })
}

fn flipped(layer: printed.Layer) -> printed.Layer {
  :path(path) = layer else return layer
  :path(printed.Outline { ..path, rings: path.rings.map(ring => ring.map(z => point(-z.x, z.y))) })
}

test "old plates never mix with new ones" with scenarios {
  folder = each("fish", "fish/", "fish/.", ".", "wedge.svg")
  with_tool(() => {
    expect run_command("--smallest 50 --plates fish").exit_code == 0
    first = read_file("fish/plate-1.svg")
    expect run_command("--smallest 50 --mirror --plates {folder}")
      == refusal(2, "{folder} already exists, and --plates makes a new folder")
    expect read_file("fish/plate-1.svg") == first and read_file("wedge.svg") == wedge
  })
}

test "a run that can't make plates says why, prints no list and saves nothing" with scenarios {
  (arguments, exit_code, reason) = each(
    ("--plates out -o design.svg", 2, "--plates can't be used with --out"),
    ("--paper white", 2, "--paper needs --plates"),
    ("--mirror", 2, "--mirror needs --plates"),
    ("--reduction -o design.svg", 2, "--reduction needs --plates"),
    ("--paper #fffffffe --plates out", 2, "has to be opaque"),
    ("--ink white --ground white --plates out", 2, "nothing to print"),
    ("--ink transparent --ground navy --paper #000080 --plates out", 2, "nothing to print"),
    ("-p 4 -q 4 --plates out", 2, "flat plane"),
    ("text.svg --plates out", 1, "isn't supported"),
    ("--plates missing/out", 3, "can't write the plates: missing/out: no such file or folder"),
    ("--plates wedge.svg/out", 3, "can't write the plates"),
  )
  with_tool(() => {
    result = run_command("--smallest 1 {arguments}")
    expect result.exit_code == exit_code and result.stdout == "" and result.stderr.contains(reason)
    expect read_file("design.svg") is none and read_file("missing/out/proof.svg") is none
    expect run_command("--smallest 90 --plates out").exit_code == 0
  })
}

test "whatever fails, the folder of plates is whole or missing" with scenarios {
  with_tool(() => check_all_or_nothing("wedge.svg --smallest 80 --plates out"))
}

test "of two runs that make one folder at the same time, one gets all of it" with scenarios {
  with_tool(() => {
    check_concurrent(
      "wedge.svg --smallest 60 --plates out",
      "wedge.svg --smallest 80 --mirror --plates out",
      busy: ["busy"],
    )
  })
}

// An edge there is what a browser would show as a hairline.
test "a plate has no edge between tiles that are both black, or both white" with scenarios {
  (sides, meet) = each((7, 3), (3, 7), (5, 4))
  options = each("", "--reduction", "--ground navy --ground gold --ground gold")
  with_tool(() => {
    made = make("wedge.svg -p {sides} -q {meet} --smallest 25 {options}")
    print = printed.read(read_file("out/proof.svg") else panic("the proof is missing"))
    on_sides = print.tiles.flat_map(tile => outline.subdivided(tile.ground.rings[0], 0.1))
    var seams = 0
    for (_, plate) in made {
      edges =
        plate.layers.flat_map(layer => if layer is :path(path) { copy path.rings } else { [] })
      for at in 0..on_sides.size by 13 {
        z = on_sides[at] * 150.0
        around = List.filled_by(9, i => plate.black_at(z + direction(F64(i) * 0.7) * 0.1))
        if around.all(gray => gray == around[0]) {
          expect printed.distance_to_edge(edges, z) > 0.025
          seams += 1
        }
      }
    }

    expect seams > 20
  })
}

test "there's nothing to print if every tile is plain, and all in the paper's color"
    with scenarios {
  with_tool(() => {
    write_svg("spot.svg", "<circle r='9' fill='red'/><circle r='1' fill='teal'/>")
    design = "spot.svg --smallest 30 --ground red --paper red --plates out"
    expect run_command("{design} --detail 92")
      == refusal(2, "only the paper's color shows, so there's nothing to print")
    expect run_command("{design} --detail 91") == listing("#008080")
  })
}

const fish_body = `<path d="M30 50L70 25L110 50L70 75Z"/>`

const hollow_body =
  `<path fill-rule="evenodd" d="M40 50L70 31L100 50L70 69ZM55 50L70 41L85 50L70 59Z"/>`

const fish_tail = `<path d="M30 50L5 35L5 65Z"/>`
const fish_eye = `<path fill="red" d="M88 46L94 46L91 51Z"/>`

// The white spot hides the lime one.
const spotted_body = fish_body
  + `<circle cx="70" cy="50" r="10" fill="blue"/><circle cx="50" cy="50" r="3" fill="lime"/>`
  + `<circle cx="50" cy="50" r="6" fill="white"/>`

// The design has to be the central tile alone, with just these paths over its ground.
fn expect_central_tile(arguments: Str, class: Str, paths: Str) {
  (opening, _) = central_svg(wedge_body).cut_text(`<path fill="#ff0000"`)
  stdout = "{opening.replace("detailed", class)}{paths}</g>\n</svg>\n"
  expect run_command("{arguments} --smallest 90") == CommandResult { stdout }
}

const printed_body = `<path fill="#f2794b" d="M-2998 2l 4529-2831 4529 2831-4529 2830z"/>`

test "a tracing of the body stays where the body was, and only in plain tiles" with scenarios {
  with_tool(() => {
    write_svg("fish.svg", fish_body + fish_tail + fish_eye, editor_page)
    write_svg("plain.svg", fish_body, editor_page)
    expect_central_tile("fish.svg --plain plain.svg --detail 200", "plain", printed_body)

    write_svg("plain.svg", spotted_body, editor_page)
    expect_central_tile(
      "fish.svg --plain plain.svg",
      "detailed",
      printed_body
        + `<path fill="#f2794b" d="M-2998 2l-2830-1699 0 3397z"/>`
        + `<path fill="#ff0000" d="M3569 -451l 680 0-340 566z"/>`,
    )
  })
}

test "a tracing keeps its hole and its eye, and turns with the motif, whatever its page"
    with scenarios {
  with_tool(() => {
    write_svg("fish.svg", hollow_body + fish_tail + fish_eye, editor_page)
    write_svg(
      "plain.svg",
      hollow_body + fish_eye,
      editor_page.replace("0 0 120 100", "30 20 80 60"),
    )
    expect_central_tile(
      "fish.svg --plain plain.svg --detail 200 --turn 90",
      "plain",
      `<path fill="#f2794b" fill-rule="evenodd" `
        + `d="M0 -1353l 2275 3592-2275 3593-2275-3593zM0 443l 1078 1796-1078 1797-1078-1797z"/>`
        + `<path fill="#ff0000" d="M479 4395l 0 718-599-359z"/>`,
    )
  })
}

test "the built-in fish, as its own tracing, is in plain tiles as it is in detailed ones"
    with scenarios {
  (sides, meet) = some_counts()
  design = "-p {sides} -q {meet} --turn 25 --smallest 20"
  with_tool(() => {
    write_file("fish.svg", fish)
    expect run_command("{design} --detail 999 --plain fish.svg")
      == CommandResult { stdout: run_command(design).stdout.replace("detailed", "plain") }
  })
}

test "a tracing that can't be used is reported by name, even if no tile is plain" with scenarios {
  (name, reason) = each(
    ("none.svg", "no such file or folder"),
    ("lettered.svg", "line 2: <text>: this isn't supported, so convert it to plain paths"),
    ("blank.svg", nothing_drawn),
    ("white.svg", nothing_drawn),
    ("hidden.svg", nothing_drawn),
    ("vast.svg", "its coordinates are too large to work with"),
  )
  output = each("--smallest 90", "-o design.svg", "--plates out")
  with_tool(() => {
    write_svg("fish.svg", fish_body + fish_tail + fish_eye, editor_page)
    write_svg("lettered.svg", fish_body + "\n<text x='60' y='50'>fish</text>", editor_page)
    write_svg("white.svg", `<circle cx="70" cy="50" r="10" fill="white"/>`, editor_page)
    write_svg("hidden.svg", fish_body + `<circle r="200" fill="white"/>`, editor_page)
    write_svg("vast.svg", fish_body + `<circle r="1e200"/>`, editor_page)
    expect run_command("fish.svg --plain {name} {output}") == refusal(1, "{name}: {reason}")
    expect run_command("{name} --plain fish.svg {output}") == refusal(1, "{name}: {reason}")
    expect read_file("design.svg") is none and read_file("out/proof.svg") is none
  })
}

test "the design never overwrites its tracing" with scenarios {
  with_tool(() => {
    expect run_command("--plain wedge.svg -o ./wedge.svg")
      == refusal(2, "--out would overwrite the --plain file")
    expect read_file("wedge.svg") == wedge
  })
}

test "a tracing changes only what's drawn in the plain tiles, and stays inside them" (
  marks: List<Mark>,
  under: Under,
  counts: Counts,
  degrees: i16,
) with scenarios {
  design = "motif.svg -p {counts.sides} -q {counts.meet} --turn {degrees} --smallest 20"
  with_tool(() => {
    write_svg("motif.svg", under.body, editor_page)
    write_svg("plain.svg", landmark + Sketch.of(marks).source() + speck, editor_page)
    (without, traced) =
      (draw("{design} --detail 40"), draw("{design} --detail 40 --plain plain.svg"))
    expect without.tiles[0].is_detailed and without.tiles.any(tile => not tile.is_detailed)
    expect Print { ..traced, tiles: without.tiles } == without
      and traced.tiles.size == without.tiles.size
    for at, tile in traced.tiles {
      before = without.tiles[at]
      expect tile.is_detailed == before.is_detailed and tile.ground == before.ground
      expect tile == before or not tile.is_detailed
    }

    expect_inside_tile(draw("{design} --detail 999 --plain plain.svg").tiles[0], counts)
  })
}

test "a tracing prints as SVG paints it, at the motif's points, even if it's cut off" (
  marks: List<Mark>,
  radius: Radius,
  degrees: i16,
) with scenarios {
  drawn = Sketch.of(marks)
  mirrors = model.mirrors(5, 4)
  with_tool(() => {
    // The motif's first two corners show where the print has put its coordinates.
    motif_body = "<path d='M{4 - radius} 4h{2 * radius}l{-radius} 1z'/>"
    [first, second, _] =
      only_ring(draw_alone(motif_body, "--turn {degrees}")) else panic("the motif is a triangle")

    // The dot is between the cells' middles, and keeps the tracing from missing the tile.
    write_svg(
      "plain.svg",
      landmark + drawn.source() + "<circle cx='4' cy='4' r='.05'/>",
      editor_page,
    )
    tile = draw_alone(motif_body, "--turn {degrees} --detail 99 --plain plain.svg")
    for z in sketch.cells() {
      on_page = first + (z - point(F64(4 - radius), 4.0)) * (second - first) / F64(2 * radius)
      if on_page.length() < 0.9 and model.is_in_central_tile(mirrors, on_page / 0.96) {
        expect mix_at(tile.layers, on_page).is_near(mix_at(drawn.layers, z))
      }
    }
  })
}

test "a tracing of any size, over a motif of any size, is drawn without a panic" with scenarios {
  (over, under) = (each("1e-150", "1e-9", "1", "1e9", "1e148"), each("1e-150", "1", "1e148"))
  carving = each("", "<path d='M2-9H3V9z' fill='white'/>")
  with_tool(() => {
    write_svg("motif.svg", "<g transform='scale({under})'>{triangle}</g>", editor_page)
    write_svg(
      "plain.svg",
      "<g transform='scale({over})'><path d='M-5-5H9V20z'/>{carving}</g>",
      editor_page,
    )
    design = "motif.svg --plain plain.svg --detail 99 --smallest 90"
    expect_inside_tile(draw(design).tiles[0], :pentagons)
    expect run_command("{design} --plates out").exit_code == 0
  })
}

test "a tracing's own color gets a plate just if it shows" with scenarios {
  (design, codes) = each(
    (
      "fish.svg --plain spotted.svg --detail 20 --smallest 2",
      "#f6e7c1 #f2794b #ff0000 #175066 #10263f #0000ff",
    ),
    (
      "fish.svg --plain spotted.svg --detail 5 --smallest 5",
      "#f6e7c1 #f2794b #ff0000 #175066 #10263f",
    ),
    ("--plain gold.svg --detail 200 --smallest 5", "#ffd700 #175066 #10263f"),
    ("fish.svg --plain spilling.svg --detail 200 --smallest 5", "#ffd700 #175066 #10263f"),
  )
  with_tool(() => {
    write_svg("fish.svg", fish_body + fish_tail + fish_eye, editor_page)
    write_svg("spotted.svg", spotted_body, editor_page)
    write_svg("gold.svg", `<ellipse cx="25" rx="40" ry="25" fill="gold"/>`)

    // The ring goes all around the tile, and the dot is beside it.
    outside = "<circle cx='57' cy='50' r='90' fill='none' stroke='blue'/>"
      + "<circle cx='-20' cy='50' r='9' fill='lime'/>"
    write_svg("spilling.svg", "<circle r='999' fill='gold'/>{outside}", editor_page)
    expect run_command("{design} --plates out") == listing(codes)
    expect read_file("out/proof.svg") == run_command(design).stdout
  })
}

test "the plates make the proof, whatever the tracing" (
  marks: List<Mark>,
  under: Under,
  counts: Counts,
  sheet: Swatch,
) with scenarios {
  set_time_limit(120s)
  design =
    "motif.svg --plain plain.svg -p {counts.sides} -q {counts.meet} --detail 99 --smallest 25"
  with_tool(() => {
    write_svg("motif.svg", under.body, editor_page)
    write_svg(
      "plain.svg",
      "{Sketch.of(marks).source()}<g fill='teal'>{landmark}{speck}</g>",
      editor_page,
    )
    expect_plates_make_proof(design, sheet.code, 150)
  })
}

// Ink that's buried out to the tile's edge is what a browser would show as a hairline.
test "a plate cuts back the ink that's buried under a tracing's white" with scenarios {
  with_tool(() => {
    write_svg("motif.svg", "<circle r='9'/>", editor_page)
    write_svg(
      "plain.svg",
      "<circle r='50'/><path d='M-60-60H60V60H-60ZM-3-2V2L3 0Z' fill='white'/>",
      editor_page,
    )
    made = make("motif.svg --plain plain.svg --detail 99 --smallest 90 --ink red --ground white")
    [(_, plate)] = made else panic("there's one color")
    ink = plate.layers
        .filter_map(layer => if layer is :path(path) { path } else { none })
        .last_where(path => path.fill == "#000000")
      else panic("the plate is blank")

    // The opening's corners are 17.5 mm from the center, and the tile's sides 45.6.
    expect plate.black_at(plane.origin) == 1.0
    expect ink.rings.join([]).all(z => z.length() < 19.0)
  })
}

// A browser shows a trace of any edge, even one with nothing on either side. So each edge of a
// plate's black has to be where the proof has ink, or else be under white.
fn expect_no_scratches(arguments: Str) {
  made = make("{arguments} --ink black --ground white")
  print = printed.read(read_file("out/proof.svg") else panic("the proof is missing"))
  drawn = print.tiles.flat_map(tile => tile.motif.filter(path => path.fill != "#ffffff"))
  near = 3.0 * print.unit
  for (_, plate) in made {
    // The first four are the page, the crosses, the number and the disk.
    paths = plate.layers.filter_map(layer => if layer is :path(path) { path } else { none })
    for at, path in paths[4..] {
      if path.fill != "#000000" { continue }
      for z in path.rings.flat_map(ring => outline.subdivided(ring, 2.0)) {
        spot = z / 150.0
        expect paths[4 + at..].any(over => over.fill == "#ffffff" and over.covers(z))
          or drawn.any(ink => ink.covers(spot) or printed.distance_to_edge(ink.rings, spot) < near)
      }
    }
  }
}

test "a plate is clean inside a ring that white has cut a gap in" with scenarios {
  with_tool(() => {
    write_svg(
      "motif.svg",
      `<circle r="50" fill="none" stroke="black" stroke-width="6"/>`
        + `<rect x="20" y="-30" width="50" height="60" fill="white"/>`,
      editor_page,
    )
    expect_no_scratches("motif.svg --smallest 50")
    expect run_command("motif.svg --ink black --ground white --smallest 3 --plates fine")
      == listing("#000000")
  })
}

table Hollow | tag: Str {
  stroked    | "<circle cx='4' cy='4' r='4' fill='none' stroke='black'/>"
  even_odd   | "<path fill-rule='evenodd' d='M0 0H8V8H0ZM1 1H7V7H1Z'/>"
  nonzero    | "<path d='M0 0H8V8H0ZM1 1V7H7V1Z'/>"
  hooked     | "<path fill='none' stroke='black' d='M0 0H8V8H0V2H6V6H2'/>"
  looped     | "<path fill-rule='evenodd' d='M0 0H8V8H0V1H7V7H1V0.5Z'/>"
}

test "a plate has no edge where the proof is bare, whatever white hides" (
  hollow: Hollow,
  gap: (Stop, Stop),
  marks: List<Mark>,
  under: Under?,
  degrees: i8,
) with scenarios {
  cut = "<rect x='{3 * gap.0 - 4}' y='{3 * gap.1 - 4}' width='4' height='4' fill='white'/>"
  with_tool(() => {
    write_svg("drawn.svg", hollow.tag + cut + Sketch.of(marks).source() + speck, editor_page)
    if under is some(motif_shape) { write_svg("motif.svg", motif_shape.body, editor_page) }

    files = if under is none { "drawn.svg" } else { "motif.svg --plain drawn.svg --detail 99" }
    expect_no_scratches("{files} --turn {degrees} --smallest 90")
  })
}

const astray = "it's outside the tile, so none of it would print"

test "a tracing that misses the built-in fish is refused, even if no tile is plain" with scenarios {
  with_tool(() => {
    write_svg("plain.svg", `<ellipse cx="400" cy="560" rx="60" ry="40"/>`, editor_page)
    output = each("--smallest 90", "-o design.svg", "--plates out")
    expect run_command("--plain plain.svg {output}") == refusal(1, "plain.svg: {astray}")
    expect read_file("design.svg") is none and read_file("out/proof.svg") is none
  })
}

// Over this disk, the tile's left side is 52.1 from the origin, and a tracing is cut off at 50.3.
test "a tracing is refused just if nothing of it would print" with scenarios {
  (body, prints) = each(
    ("<circle r='90' fill='none' stroke='blue'/><circle cx='-70' r='9'/>", false),
    ("<path d='M-99-1H-50.5V1H-99Z'/>", false),
    ("<path d='M-99-1H-50.1V1H-99Z'/>", true),
    ("<path d='M-51.5-1H-50.5V1H-51.5Z'/>", true),
    ("<circle r='999'/>", true),
    ("<circle r='999'/><circle r='80' fill='white'/>", false),
    ("<circle r='999'/><circle r='80' fill='white' opacity='.9'/>", true),
    ("<circle r='999'/><circle r='60' fill='white'/>", true),
    ("<circle r='9'/><circle r='10' fill='white'/><circle cx='99' r='9'/>", false),
    ("<path d='M0 0H90L99 5V-5L90 0Z'/>", false),
    ("<path d='M0-999H1V999H0Z'/>", true),
  )
  with_tool(() => {
    write_svg("plain.svg", body, editor_page)
    if prints {
      tile = draw_alone(round, "--detail 99 --plain plain.svg")
      expect tile.motif.any(path => path.fill == "#0000ff")
    } else {
      write_svg("motif.svg", round, editor_page)
      expect run_command("motif.svg --plain plain.svg") == refusal(1, "plain.svg: {astray}")
    }
  })
}

// The tiny motif's tile has a corner of each of the four cells around it, and nothing of any other.
test "any tracing is refused just if none of what shows is in the tile" (
  marks: List<Mark>,
  counts: Counts,
  degrees: i16,
) with scenarios {
  drawn = Sketch.of(marks)
  prints = drawn.shown_cells().any(z => z.distance_to(point(2.0, 2.0)) < 1.0)
  with_tool(() => {
    write_svg("motif.svg", Under.tiny.body, editor_page)
    write_svg("plain.svg", landmark + drawn.source(), editor_page)
    design = "-p {counts.sides} -q {counts.meet} --turn {degrees} --smallest 40 -o design.svg"
    expect run_command("motif.svg --plain plain.svg {design}")
      == if prints { CommandResult {} } else { refusal(1, "plain.svg: {astray}") }
  })
}
