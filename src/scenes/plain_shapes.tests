// The plain shape that's made from a motif: its paint, its opacity and its outline.
import math
import server/scenarios { run_command }
import ./helpers { draw, draw_alone, editor_page, listing, write_svg }
import ../main { with_tool }
import ../plane { point }
import ../printed { mix_at }
import ../sketch { Mark, Sketch }

test "a faint wash over the motif doesn't take over its plain shape" with scenarios {
  with_tool(() => {
    write_svg("wash.svg", `<circle r="9"/><circle r="9" fill="red" opacity=".05"/>`)
    plain = draw("wash.svg --detail 99 --smallest 90 --ink navy").tiles[0].motif[0]
    expect plain.fill == "#000080" and plain.opacity == "1"
  })
}

test "the plain shape is as strong as a motif's groups leave it" (marks: List<Mark>)
    with scenarios {
  drawn = Sketch.of(marks.map(mark => mark.on_one_area()))
  seen = mix_at(drawn.layers, point(0.5, 0.5))
  if seen.ink + seen.red == 0.0 { return }

  with_tool(() => {
    plain = mix_at(draw_alone(drawn.source(), "--detail 99").layers, plane.origin)
    expect (plain.ground - seen.ground).abs() < 0.001
    expect if plain.red > 0.0 {
      seen.red > seen.ink - 1e-9
    } else {
      plain.ink == 0.0 or seen.ink > seen.red - 1e-9
    }
  })
}

test "a small eye doesn't color the plain shape of a thin outline" with scenarios {
  eyed = `<rect width="80" height="50" fill="none" stroke="black" stroke-width="2"/>`
    + `<circle cx="60" cy="17" r="3" fill="red"/>`
  with_tool(() => {
    write_svg("motif.svg", eyed, editor_page)
    expect run_command("motif.svg --smallest 90 --detail 200 --plates out")
      == listing("#f2794b #10263f")
  })
}

type Texture = spot | line | frame | hatching | stipple | rim | grille
type Area = Int where 1 <= it <= 10

// Returns marks of which just this much area shows, within 30 of the origin.
fn textured(texture: Texture, area: F64) -> Text {
  box = "x='-20' y='-20' width='40' height='40'"
  match texture {
    :spot => "<circle r='{(area / math.pi).sqrt()}' stroke='none'/>"
    :line => "<path d='M-20 0H20' stroke-width='{area / 40.0}'/>"
    :frame => "<rect {box} fill='none' stroke-width='{area / 160.0}'/>"
    :hatching => {
      lines = List.filled_by(10, i => "M-20 {4 * i - 20}h40")
      "<path d='{lines.join("")}' stroke-width='{area / 400.0}'/>"
    }
    :stipple => {
      side = area.sqrt() / 10.0
      dots = List.filled_by(100, i => "M{i % 10 * 4 - 20} {i / 10 * 4 - 20}h{side}v{side}h-{side}z")
      "<path d='{dots.join("")}' stroke='none'/>"
    }
    :rim => {
      inner = (1.0 - area / 1600.0).sqrt()
      "<g stroke='none'><rect {box}/><rect {box} fill='white' transform='scale({inner})'/></g>"
    }
    :grille => {
      bars = List.filled_by(10, i => "M-21 {4 * i - 20}h42v{4.0 - area / 400.0}h-42z")
      "<g stroke='none'><rect {box}/><path d='{bars.join("")}' fill='white'/></g>"
    }
  }
}

test "the plain shape takes the paint with more area, in any texture and at any turn" (
  more: (Texture, i16),
  less: (Texture, i16),
  size: Area,
  is_ink_more: Bool,
  turn: i16,
) with scenarios {
  area = 4.0 * F64(size * size)
  (winner, loser) = if is_ink_more { ("black", "red") } else { ("red", "black") }
  parts = [(winner, more, 1.11 * area, 0), (loser, less, area, 62)].map(
    ((color, (texture, tilt), amount, x)) => {
      place = "translate({x}) rotate({F64(tilt) / 10.0})"
      "<g fill='{color}' stroke='{color}' transform='{place}'>{textured(texture, amount)}</g>"
    }
  )

  with_tool(() => {
    plain = draw_alone(parts.join(""), "--detail 99 --turn {turn}").motif[0]
    expect plain.fill == (if is_ink_more { "#0000ff" } else { "#ff0000" }) and plain.opacity == "1"
  })
}

test "a slender motif has a plain shape" with scenarios {
  with_tool(() => {
    write_svg("eel.svg", `<rect width="100" height="1"/>`)
    tile = draw("eel.svg --detail 99 --smallest 90").tiles[0]
    expect tile.motif.size == 1 and tile.motif[0].covers(plane.origin)
  })
}

test "thin dashes in a row have a plain shape, at any turn" (turn: i16, rise: i8) with scenarios {
  with_tool(() => {
    for (degrees, y) in [(-1, 0.0), (Int(turn), F64(rise) / 100.0)] {
      dashes = "<path d='M0 0H40M62 0l40 {y}' stroke='black' stroke-width='.1'/>"
      expect draw_alone(dashes, "--detail 99 --turn {degrees}").motif.size == 1
    }
  })
}
