import ./fixtures { fit, left_half, red, round, turned }
import ./printed
import ./sketch { Mark, Sketch }

fn shown_in(body: Str, degrees: i8) -> Set<Paint> {
  fitted = fit(turned(degrees, body))
  paints(fitted.detailed, fitted.radius)
}

test "a paint shows just if some spot of the motif has a share of it" (
  marks: List<Mark>,
  degrees: i8,
) {
  drawn = Sketch.of(marks)
  if drawn.shown_cells().is_empty() { return }

  mixes = sketch.cells().map(z => printed.mix_at(drawn.layers, z))
  shown = shown_in(drawn.source(), degrees)
  expect shown.has(:ink) == mixes.any(mix => mix.ink > 0.0)
  expect shown.has(red) == mixes.any(mix => mix.red > 0.0)
  expect not shown.has(:ground)
}

const half_disk = "<path d='" + left_half + "'/>"
const crescent = "<path d='M1-49.99A50 50 0 1 0 1 49.99A50 50 0 0 1 1-49.99'/>"
const annulus = "M0-60a60 60 0 0 0 0 120a60 60 0 0 0 0-120M0-50a50 50 0 0 1 0 100a50 50 0 0 1 0-100"

test "a color is hidden by shapes that follow its own edges, however their curves are divided" {
  (beneath, over) = each(
    (round, round),
    (round, "<circle r='50' transform='rotate(10)'/>"),
    (half_disk, round),
    (round, "{half_disk}<g transform='scale(-1)'>{half_disk}</g>"),
    (round, "<circle r='25' stroke='black' stroke-width='50'/>"),
    (crescent, round),
    (crescent, "<path d='M1-49.99A50 50 0 0 0-50 0A50 50 0 0 0 1 49.99A50 50 0 0 1 1-49.99'/>"),
    ("<rect x='9' width='30' height='9'/>", "<rect width='80' height='40' rx='9'/>"),
    ("<rect width='80' height='40'/>", "<rect x='.0001' width='80' height='40'/>"),
    // Two shapes meet along a curve, and neither hides it alone.
    ("<circle r='55'/>", "<circle r='50' transform='rotate(10)'/><path d='{annulus}'/>"),
  )
  expect shown_in("<g fill='red'>{beneath}</g>{over}", each(0, 37)) == Set.of([Paint.ink])
}

test "a color shows however little of it there is, unless that's a sliver" {
  body = each(
    "{round}<circle cx='20' r='.01' fill='red'/>",
    "{round}<path d='M-20 0H20' stroke='red' stroke-width='.01'/>",
    "<circle r='50.03' fill='red'/>{round}",
    "<circle r='9' fill='red'/><path d='M-50-50H50V50H-50ZM3 3v.05h.05v-.05z'/>",
    "<circle r='9' fill='red'/><path d='M-35-35H0V35H-35ZM.02-35H35V35H.02Z'/>",
    "<circle r='9' fill='red'/><circle r='50' opacity='.99'/>",
  )
  expect shown_in(body, each(0, 37)) == Set.of([Paint.ink, red])
}
