import ./fixtures { color, design_of, fit, round }
import ./palette { Palette }
import ./paper { Paper }

fn named(names: Str) -> Set<Color> { Set.of(names.words().map(color)) }

// The grounds are white, and the print is 300 mm wide. The largest tile is 91 mm, and the next 65.
fn shown(body: Str, inks: Str, detail: F64 = 3.0, smallest: F64 = 20.0) -> Set<Color> {
  paints = Palette { inks: inks.words().map(color), grounds: [color("white")] }
  of(design_of(fit(body), Paper(300.0, detail, smallest), paints: paints))
}

const red_spot = "<circle r='9' fill='red'/>"

test "an ink that no tile takes doesn't show" {
  expect shown(round, "navy teal olive") == named("white navy teal")
  expect shown(round, "navy teal olive", smallest: 90.0) == named("white navy")
  expect shown(red_spot, "navy teal") == named("white red")
}

test "a color that's only in the detailed motif shows just if some tile is detailed" {
  expect shown(round + red_spot, "navy", detail: 91.0) == named("white navy red")
  expect shown(round + red_spot, "navy", detail: 92.0) == named("white navy")
}

test "an ink that's only in the detailed motif shows just if a tile of its shade is detailed" {
  body = "<circle r='50' fill='red'/><circle r='9'/>"
  expect shown(body, "navy teal", detail: 64.0) == named("white red navy teal")
  expect shown(body, "navy teal", detail: 65.0) == named("white red navy")
}

test "a see-through ink hides nothing in its own tiles, and a transparent one doesn't show" {
  expect shown(red_spot + round, "navy teal") == named("white navy teal")
  expect shown(red_spot + round, "navy #000080fe") == named("white navy red")
  expect shown(red_spot + round, "navy #000080fe", detail: 90.0) == named("white navy")
  expect shown(red_spot + round, "#00808000") == named("white red")
}

test "an opacity counts as it's written, to three places" {
  for group in [
    "<g opacity='.0004'>{red_spot}{red_spot}</g>",
    "<g opacity='.0004'>{red_spot}</g>",
  ] {
    expect shown(round + group, "navy") == named("white navy")
  }

  for group in ["<g opacity='.9996'>{round}{round}</g>", "<g opacity='.9996'>{round}</g>"] {
    expect shown(red_spot + group, "navy") == named("white navy")
  }

  expect shown("{round}<g opacity='.001'>{red_spot}</g>", "navy") == named("white navy red")
}

test "a speck that's left out of every tile doesn't show" {
  speck = "{round}<circle r='.003' fill='red'/>"
  expect shown(speck, "navy") == named("white navy")
  expect shown(speck, "navy", smallest: 0.02) == named("white navy red")
}

test "a color shows in small tiles that leave out the thin shapes over it" {
  bars =
    List.filled_by(100, i => "<rect x='{F64(i) / 5.0 - 10.0}' y='-10' width='.3' height='20'/>")
  body = "{round}{red_spot}{bars.join("")}"
  expect shown(body, "navy", detail: 20.0, smallest: 0.5) == named("white navy")
  expect shown(body, "navy", detail: 0.5, smallest: 0.5) == named("white navy red")
}
