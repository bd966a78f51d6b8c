// The parts of a path that cover nothing, such as stray points, spikes and edges that cancel.
import server/scenarios { run_command }
import ./helpers {
  Stop, draw, draw_alone, draws_nothing, editor_page, listing, only_ring, roughness, write_svg,
}
import ../fixtures { turned }
import ../main { wedge_body, with_tool }
import ../outline
import ../plane { direction, point }
import ../printed
import ../sketch
import ../splines { Nodes, Spline }

test "a stray point that draws nothing doesn't shrink the motif" with scenarios {
  with_tool(() => {
    write_svg("stray.svg", wedge_body + `<path d="M900 900z" stroke="black"/>`)
    expect draw("stray.svg --smallest 90") == draw("wedge.svg --smallest 90")
  })
}

test "the parts of a path that cover nothing change nothing" with scenarios {
  (built, plain) = each(
    (
      `fill-rule="evenodd" d="M0 0H50V30H0Z M10 0H50V30H10Z"`,
      `fill-rule="evenodd" d="M0 0H10V30H0Z"`,
    ),
    (`d="M0 0H10H100H10V10H0Z"`, `d="M0 0H10V10H0Z"`),
  )
  detail = each("--detail 1", "--detail 99")
  with_tool(() => {
    expect draw_alone("<path {built}/>", detail) == draw_alone("<path {plain}/>", detail)
  })
}

test "a path that cancels itself is refused, as a motif or as a tracing" with scenarios {
  with_tool(() => {
    write_svg(
      "void.svg",
      `<path fill-rule="evenodd" d="M0 0H50V30H0Z M0 0H50V30H0Z"/>`,
      editor_page,
    )
    expect run_command("{each("", "--plain")} void.svg --smallest 90") == draws_nothing("void.svg")
  })
}

test "a tracing lands on a square as if its spike weren't there" with scenarios {
  with_tool(() => {
    write_svg("motif.svg", `<path d="M0 0H10H100H10V10H0Z"/>`, editor_page)
    write_svg(
      "plain.svg",
      `<rect x="2" y="2" width="6" height="6" fill="blue"/>`
        + `<rect x="50" y="-5" width="10" height="10" fill="red"/>`,
      editor_page,
    )
    design = "motif.svg --plain plain.svg --smallest 90 --detail 200 --ink black --ground white"
    expect run_command("{design} --plates out") == listing("#0000ff")
  })
}

type Tour = List<(Stop, Stop)> where 2 <= it.size <= 4

// Each tour goes across and then down to each of its stops, so its edges often run over others.
test "a path prints as just what it covers, however it's built" (
  tours: List<Tour>,
  is_even_odd: Bool,
  degrees: i8,
) with scenarios {
  rings = tours.map(tour => {
    List
      .filled_by(tour.size, i => [tour[i], (tour[(i + 1) % tour.size].0, tour[i].1)])
      .flat_map(pair => pair.map(((x, y)) => point(F64(x), F64(y))))
  })

  steps = rings.map(ring => "M{ring.map(z => "{z.x} {z.y}").join(" ")}Z").join("")
  rule = if is_even_odd { "evenodd" } else { "nonzero" }
  built = turned(degrees, "<path fill-rule='{rule}' d='{steps}'/>")
  filled = printed.Outline { rings, fill: "", opacity: "1", is_even_odd }
  cells = sketch.cells().filter(z => filled.covers(z))
  squares = cells.map(z => "<path d='M{z.x - 0.5} {z.y - 0.5}h1v1h-1z'/>").join("")
  with_tool(() => {
    if cells.is_empty() {
      write_svg("void.svg", built, editor_page)
      expect run_command("void.svg") == draws_nothing("void.svg")
      return
    }

    // The same spots are filled, and no edge is left anywhere else, for a browser to show.
    [path] = draw_alone(built).motif else panic("there's one path")
    expected = draw_alone(turned(degrees, squares)).motif.flat_map(square => square.rings)
    is_near = 0.003
    for z in path.rings.flat_map(ring => outline.subdivided(ring, 0.01)) {
      expect printed.distance_to_edge(expected, z) < is_near
    }

    for step in 0..200 {
      z = direction(F64(step) * 2.4) * (F64(step) / 500.0)
      if printed.distance_to_edge(expected, z) > is_near {
        expect path.covers(z) == (outline.winding(expected, z) != 0)
      }
    }
  })
}

test "a curve that a path goes over twice covers nothing, wherever its nodes are" (
  curve: Spline,
  first: Nodes,
  second: Nodes,
  is_spike: Bool,
  degrees: i8,
) with scenarios {
  wedge_steps = "M0 0L-9 2L-1 6Z"
  path = if is_spike {
    "d='M0 0{curve.steps(first)}{curve.steps(second, is_reversed: true)}L-9 2L-1 6Z'"
  } else {
    "fill-rule='evenodd' d='{wedge_steps}M0 0{curve.steps(first)}ZM0 0{curve.steps(second)}Z'"
  }

  // If the curve sets off along the wedge's edge, the outline may start elsewhere, and so lean.
  (detail, error) = each(("--detail 1", 0.002), ("--detail 99", roughness))
  with_tool(() => {
    built = only_ring(draw_alone(turned(degrees, "<path {path}/>"), detail))
    alone = only_ring(draw_alone(turned(degrees, "<path d='{wedge_steps}'/>"), detail))
    expect printed.is_same_outline(built, alone, error)
  })
}
