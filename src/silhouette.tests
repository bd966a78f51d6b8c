import ./fixtures { red }
import ./plane { point }

fn box(left: F64, right: F64, half_height: F64, paint: Paint) -> Shape {
  corners = [(left, -half_height), (right, -half_height), (right, half_height), (left, half_height)]
  Shape { rings: [corners.map(((x, y)) => point(x, y))], paint }
}

fn uncarved(shapes: [Shape]) -> Shape { of(shapes, Border.around(shapes)) }

test "a motif in several parts becomes one outline around them all" {
  plain =
    uncarved([box(-0.7, 0.0, 0.7, :ink), box(0.0, 0.9, 0.2, :ink), box(-0.3, -0.2, 0.1, :ground)])
  expect plain.rings.size == 1 and plain.rings[0].size <= 12
  for z in [point(-0.6, 0.6), point(0.8, 0.1), point(-0.25, 0.0)] { expect plain.covers(z) }
  expect not plain.covers(point(0.5, 0.5))
}

test "the paint is the one that shows most, and not the one underneath" {
  expect uncarved([box(-0.7, 0.7, 0.7, :ink), box(-0.6, 0.6, 0.6, red)]).paint == red
  expect uncarved([box(-0.7, 0.7, 0.7, :ink), box(-0.2, 0.2, 0.2, red)]).paint == :ink
  expect uncarved([box(-0.7, 0.7, 0.7, red), box(-0.6, 0.6, 0.6, :ground)]).paint == red
  expect uncarved([box(0.01, 0.02, 0.9, red)]).paint == red
}

test "the paint that shows through a hole counts" {
  is_even_odd = each(false, true)
  rings = box(-0.7, 0.7, 0.7, red).rings + box(-0.6, 0.6, 0.6, red).rings
  frame = Shape { rings, paint: red, is_even_odd }
  expect uncarved([box(-0.7, 0.7, 0.7, :ink), frame]).paint == if is_even_odd { :ink } else { red }
}

type Percent = Int where 1 <= it <= 100
type Layer = Int where 0 <= it <= 2
type Layers = List<(Layer, Percent)> where it.size <= 4

test "the plain shape has the paint that shows most through any layers, and is as strong" (
  first: Percent,
  rest: Layers,
) {
  paints: List<Paint> = [:ink, red, :ground]
  layers: List<(Layer, Percent)> = [(0, first)]
  var shapes = List<Shape>(), shown = [0.0, 0.0, 0.0]
  for (layer, percent) in layers + rest {
    opacity = F64(percent) / 100.0
    shapes.push(Shape { ..box(-0.7, 0.7, 0.7, paints[layer]), opacity })
    for edit share in shown { share *= 1.0 - opacity }
    shown[layer] += opacity
  }

  plain = uncarved(shapes)
  chosen = paints[..2].find(plain.paint) else panic("the plain shape is in the ground's color")
  expect shown[chosen] >= shown[1 - chosen] - 1e-9

  // If white covers everything, there's nothing to match.
  strength = shown[0] + shown[1]
  expect strength == 0.0 or (plain.opacity - strength).abs() < 1e-9
}

test "a motif of faint hairlines has a faint plain shape" {
  expect uncarved([Shape { ..box(0.01, 0.02, 0.9, red), opacity: 0.25 }]).opacity == 0.25
}

test "hairlines in a faint group have a faint plain shape" {
  line = Shape { ..box(0.01, 0.02, 0.9, red), groups: [Group { id: 0, opacity: 0.25 }] }
  expect uncarved([line, line]).opacity == 0.25
}
