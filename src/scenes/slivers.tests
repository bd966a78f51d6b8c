// Slivers that white leaves along a curve don't count, and real rims do. sliver.stet has the rule.
import server/scenarios { run_command }
import ./helpers {
  Radius, draw_alone, draws_nothing, editor_page, listing, only_ring, roughness, write_svg,
}
import ../bounds
import ../fixtures { round, turned }
import ../main { with_tool }
import ../plane { direction }
import ../printed
import ../splines { Nodes, Spline }

const hidden_bowl = `<path d="M0 0C0 30 22.5 45 45 45C67.5 45 90 30 90 0Z"/>`
  + `<path d="M0 0C0 60 90 60 90 0Z" fill="white"/>`

test "a bowl that's hidden by itself with one node less counts for nothing" with scenarios {
  dot = `<circle cx="45" cy="10" r="8"/>`
  detail = each("--detail 1", "--detail 99")
  with_tool(() => {
    expect draw_alone(hidden_bowl + dot, detail).motif.last() == draw_alone(dot, detail).motif[0]

    write_svg("bowl.svg", hidden_bowl, editor_page)
    expect run_command("bowl.svg --smallest 90") == draws_nothing("bowl.svg")
  })
}

table Covering | attributes: Str {
  filled       | "stroke='none'"
  thin_line    | "fill='none' stroke-width='.5'"
  broad_line   | "fill='none' stroke-width='6'"
  rounded      | "stroke-width='9' stroke-linecap='round' stroke-linejoin='round'"
}

fn painted_curve(curve: Spline, nodes: Nodes, covering: Covering, color: Str) -> Text {
  path = "<path {covering.attributes} d='M0 0{curve.steps(nodes)}'/>"
  "<g fill='{color}' stroke='{color}'>{path}</g>"
}

fn hidden_curve(curve: Spline, under: Nodes, over: Nodes, covering: Covering) -> Text {
  painted_curve(curve, under, covering, "red") + painted_curve(curve, over, covering, "white")
}

test "a curve that white hides counts for nothing, wherever the nodes of either are" (
  curve: Spline,
  under: Nodes,
  over: Nodes,
  covering: Covering,
  dot: (u8, i8),
  degrees: i8,
) with scenarios {
  // Around a sharp bend a stroke gets its join, so there its outline does depend on the nodes.
  if covering != :filled and not curve.is_gentle() { return }

  hidden = hidden_curve(curve, under, over, covering)
  spot = "<path d='M{dot.0 / 2} {dot.1 / 2}l9 2-8 4z'/>"

  // The center leans a hair toward wherever the first edge that shows begins.
  (detail, error) = each(("--detail 1", 0.002), ("--detail 99", roughness))
  with_tool(() => {
    alone = only_ring(draw_alone(turned(degrees, spot), detail))
    paths = draw_alone(turned(degrees, hidden + spot), detail).motif
    [inked] = paths.filter(path => path.fill == "#0000ff") else panic("the spot is missing")
    expect printed.is_same_outline(inked.rings[0], alone, error)
    expect run_command("motif.svg --smallest 90 --ground white --plates out") == listing("#f2794b")

    write_svg("hidden.svg", turned(degrees, hidden), editor_page)
    expect run_command("hidden.svg") == draws_nothing("hidden.svg")
  })
}

type Degrees = Int where 0 <= it < 360

test "a dot that touches the inside of a white circle is hidden, whatever its size" (
  size: Radius,
  at: Degrees,
  is_stroke: Bool,
) with scenarios {
  radius = F64(size * size) / 4.0
  center = direction(F64(at).to_radians()) * (50.0 - radius)
  over = if is_stroke {
    "<path d='M0 0z' stroke='white' stroke-width='100' stroke-linecap='round'/>"
  } else {
    "<circle r='50' fill='white'/>"
  }

  with_tool(() => {
    write_svg(
      "hidden.svg",
      "<circle cx='{center.x}' cy='{center.y}' r='{radius}'/>{over}",
      editor_page,
    )
    expect run_command("hidden.svg") == draws_nothing("hidden.svg")
  })
}

// Returns the width and height of what the central tile's plain shape covers, in millimeters.
fn plain_size(body: Str) -> plane.Point {
  box = bounds.around(only_ring(draw_alone(body, "--detail 99")))
  (box.high - box.low) * 150.0
}

test "the part of a curve that white hides counts for nothing, though the rest shows" (
  under: Nodes,
  over: Nodes,
  curve_is_round: Bool,
) with scenarios {
  curve: Spline = if curve_is_round { :arc(50, true) } else { :cubic((0, 6), (9, 6)) }
  base = if curve_is_round { "l-9 6H9Z" } else { "l-9-6H9Z" }
  ink = "<path d='M0 0{curve.steps(under)}{base}'/>"
  white = "<path d='M0 0{curve.steps(over)}Z' fill='white'/>"
  with_tool(() => {
    expect plain_size(ink + white).distance_to(plain_size("<path d='M0 0H90{base}'/>")) < 1.5
  })
}

// Each has a tip that stays thinner than a curve's lines stray, for several of them.
test "a slender tip is hidden by itself with other nodes" with scenarios {
  (ink, white) = each(
    (
      "M0 20C81 10 62 7 73 6C73 6 30 14 0 20Z",
      "M0 20C30 14 73 6 73 6C67.5 6.5 69.5 7.5 62.75 9.625C56 11.75 40.5 15 0 20Z",
    ),
    (
      "M17 94C95 90 34 20 18 21C18 21 44 93 17 94Z",
      "M17 94C30.5 93.5 30.75 75.25 27.625 57.125C24.5 39 18 21 18 21C34 20 95 90 17 94Z",
    ),
  )
  with_tool(() => {
    write_svg("hidden.svg", "<path d='{ink}'/><path d='{white}' fill='white'/>", editor_page)
    expect run_command("hidden.svg") == draws_nothing("hidden.svg")
  })
}

test "a stroke with corners is hidden by itself with other nodes, and shows if it's a little wider"
    with scenarios {
  (whole, split) = ("M0 0C0 60 90 60 90 0", "M0 0C0 30 22.5 45 45 45C67.5 45 90 30 90 0")
  (under, over) = each((whole, split), (split, whole))
  (close, width) = (each("", "Z"), each(1.0, 6.0, 12.0))
  (extra, exit_code) = each((0.0, 1), (0.2, 0))
  with_tool(() => {
    write_svg(
      "motif.svg",
      "<path d='{under}{close}' fill='none' stroke='black' stroke-width='{width + extra}'/>"
        + "<path d='{over}{close}' fill='none' stroke='white' stroke-width='{width}'/>",
      editor_page,
    )
    expect run_command("motif.svg --smallest 90").exit_code == exit_code
  })
}

test "a sliver doesn't count for running beside something that shows" with scenarios {
  (curve, node, covering, corner) = each(
    (Spline.cubic((0, 5), (5, 5)), 1, Covering.broad_line, "3 5"),
    (Spline.cubic((-4, 3), (3, 14)), 3, Covering.thin_line, "0 63"),
  )
  hidden = hidden_curve(curve, [node], [], covering)
  spot = "<path d='M{corner}l9 2-8 4z'/>"
  with_tool(() => { expect draw_alone(hidden + spot) == draw_alone(spot) })
}

fn canceled_curve(curve: Spline, first: Nodes, second: Nodes) -> Text {
  "<path fill-rule='evenodd' d='M0 0{curve.steps(first)}ZM0 0{curve.steps(second)}Z'/>"
}

test "awkward curves leave nothing that counts, when they're hidden or canceled" with scenarios {
  body = each(
    // A stroke's end is askew.
    hidden_curve(:arc(53, true), [5], [], :broad_line),
    hidden_curve(:arc(96, true), [33], [], :broad_line),
    // A curve grazes the line that closes it.
    hidden_curve(:cubic((0, 1), (0, 0)), [], [82], :filled),
    hidden_curve(:cubic((0, 1), (0, 0)), [], [99], :filled),
    // These have a cusp, double back, and start off straight.
    canceled_curve(:cubic((15, 6), (6, 6)), [1], []),
    canceled_curve(:cubic((-6, -6), (10, 11)), [], [46]),
    canceled_curve(:cubic((2, 1), (4, 2)), [1], [2]),
  )
  spot = "<path d='M0-30l9 2-8 4z'/>"
  with_tool(() => { expect draw_alone(body + spot) == draw_alone(spot) })
}

test "a rim counts if it's as thick as README.md says, and a hairline however thin" with scenarios {
  bowl = "d='M0 0C0 60 90 60 90 0'"
  (thin, solid) = each(
    ("{round}<circle r='49.98' fill='white'/>", round),
    (
      "<path {bowl} stroke='black' stroke-width='.4'/><path {bowl} fill='white'/>",
      "<path {bowl}/>",
    ),
    ("<path {bowl} fill='white' stroke='black' stroke-width='.01'/>", "<path {bowl}/>"),
    (
      "<rect width='99' height='9'/><path d='M.001 0H98.999V8.999H.001' fill='white'/>",
      "<rect width='99' height='9'/>",
    ),
  )
  dot = "<circle cx='20' cy='5' r='2'/><circle cx='20' cy='5' r='1' fill='white'/>"
  with_tool(() => {
    // The dot's size shows the scale.
    sizes = [thin, solid].map(body => {
      [.., ink, _] = draw_alone(body + dot).motif else panic("the dot is missing")
      bounds.around(ink.rings[0]).diagonal()
    })

    expect (sizes[0] / sizes[1]).is_near(1.0, 0.02)
  })
}

test "a thin rim that really shows gets its plate" with scenarios {
  with_tool(() => {
    write_svg("rim.svg", `<circle r="50"/><circle r="49.8" fill="white"/>`, editor_page)
    expect run_command("rim.svg --smallest 90 --ink black --ground white --plates out")
      == listing("#000000")
  })
}
