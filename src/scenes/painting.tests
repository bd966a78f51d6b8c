// A motif prints as SVG paints it, with its holes, groups, opacities and lengths.
import server/scenarios
import ./helpers { central_svg, draw, draw_alone, landmark, triangle, write_svg }
import ../main { with_tool }
import ../model
import ../plane { point }
import ../printed { Mix, mix_at }
import ../sketch { Mark, Sketch }

test "a motif's holes stay open in detailed tiles, and are filled in plain ones" with scenarios {
  (shape, has_hole) = each(
    (`<path d="M-9-9H9V9H-9Z M-5-5H5V5H-5Z" fill-rule="evenodd"/>`, true),
    (`<path d="M-9-9H9V9H-9Z M-5-5H5V5H-5Z"/>`, false),
    (`<path d="M-9-9H9V9H-9Z M-5-5V5H5V-5Z"/>`, true),
    (`<path d="M0-9L5 7-9-3H9L-5 7Z" fill-rule="evenodd"/>`, true),
    (`<path d="M0-9L5 7-9-3H9L-5 7Z"/>`, false),
    (`<circle r="7" fill="none" stroke="black" stroke-width="4"/>`, true),
    // Where two strokes cross, the rule for fills mustn't cut a hole.
    (`<path d="M-9 0H9M0-9V9" stroke="black" stroke-width="4" fill-rule="evenodd"/>`, false),
  )
  centers = model.tiles(5, 4, 10.0 / 300.0).map(place => place.center)
  with_tool(() => {
    write_svg("holes.svg", shape)
    for at, tile in draw("holes.svg --detail 25 --smallest 10").tiles_at(centers) {
      expect tile.motif.size == 1
      expect tile.motif[0].covers(centers[at]) == not (has_hole and tile.is_detailed)
    }
  })
}

test "a white eye on a half-faded fish is bare ground" with scenarios {
  with_tool(() => {
    fish = draw_alone(
      `<g opacity=".5"><ellipse rx="50" ry="30"/><circle cx="25" r="10" fill="white"/></g>`
    )
    expect mix_at(fish.layers, point(0.16, 0.0)) == Mix { ground: 1.0 }
    expect mix_at(fish.layers, point(-0.16, 0.0)) == Mix { ground: 0.5, ink: 0.5 }
  })
}

test "a motif prints as SVG paints it, whatever its groups and opacities" (marks: List<Mark>)
    with scenarios {
  drawn = Sketch.of(marks)
  with_tool(() => {
    tile = draw_alone(landmark + drawn.source())
    [first, second, _] = tile.motif[0].rings[0] else panic("the landmark is a triangle")
    for z in sketch.cells() {
      on_page = first + (z - point(-2.0, -2.0)) * (second - first) / 13.0
      expect mix_at(tile.layers, on_page).is_near(mix_at(drawn.layers, z))
    }
  })
}

test "an opacity that's inherited fades a group's child a second time" with scenarios {
  with_tool(() => {
    expect draw_alone("<g opacity='.5'><circle r='9' opacity='inherit'/></g>")
      == draw_alone("<circle r='9' opacity='.25'/>")
  })
}

test "a bar that's placed in percent is printed beside the triangle" with scenarios {
  (opening, bar, corner) = each(
    (
      `<svg width="30mm" height="12mm" viewBox="0 0 40 16"><metadata><p>Carp</p></metadata><title/>`
        + `<rect x="25%" width="50%" height="25%"/>`,
      "M-1949 -778l 7780 0 0 1556-7780 0z",
      "M-5839 -778l 3501 778-3112 1556z",
    ),
    (
      `<svg width="32" height="16">` + `<rect y="50%" width="50%" height="25%"/>`,
      "M-4665 1162l 9330 0 0 2332-9330 0z",
      "M-4665 -3504l 5248 1167-4665 2332z",
    ),
  )
  with_tool(() => {
    expect central_svg(triangle, page: "{opening}BODY</svg>")
      .ends_with("d=\"{bar}\"/><path fill=\"#f2794b\" d=\"{corner}\"/></g>\n</svg>\n")
  })
}
