import ./fixtures { fit, turned }
import ./printed
import ./sketch { Mark, Sketch }

test "color is cut only where solid white hides it" (marks: List<Mark>, degrees: i8) {
  drawn = Sketch.of(marks)
  if drawn.shown_cells().is_empty() { return }

  fitted = fit(turned(degrees, drawn.source()), :heptagons)
  trimmed = without_buried_color(fitted.detailed, fitted.radius)
  for i in 0..1000 {
    z = plane.direction(F64(i) * 2.4) * (fitted.radius * (F64(i) + 0.5) / 950.0)
    for at, shape in fitted.detailed {
      if trimmed[at].covers(z) == shape.covers(z) { continue }

      expect shape.covers(z) and not shape.is_white()
      expect fitted.detailed[at + 1..].any(over => {
        over.is_white()
          and over.opacity == 1.0
          and over.covers(z)
          and shape.groups.first_items(over.groups.size) == over.groups
      })
    }
  }
}

test "a field of ink that shows through a small opening is cut back to near that" {
  fitted =
    fit("<circle r='99'/><path d='M-200-200H200V200H-200ZM-5-2V2L5 0Z' fill='white'/>", :heptagons)
  opening = fitted.detailed[1].rings[1]
  ink = without_buried_color(fitted.detailed, fitted.radius)[0]
  expect opening.size == 3 and opening.all(z => ink.covers(z))
  expect ink.rings[0].all(z => printed.distance_to_edge([opening], z) < 0.12 * fitted.radius)
}
