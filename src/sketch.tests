// Motifs for generated tests. They're boxes on a small grid, so they often overlap and share edges,
// and each cell of the grid has one color, which is worked out here without the program's help.
import ./outline { Ring }
import ./plane { Point, point }
import ./printed { Layer, Outline }

type Corner = Int where 0 <= it <= 4
type Side = Int where 1 <= it <= 5

table Hue | written: Str | printed: Str {
  ink     | "black"      | "#0000ff"
  white   | "white"      | "#00ff00"
  red     | "red"        | "#ff0000"
}

table Strength | opacity: F64 {
  solid        | 1.0
  half         | 0.5
  faint        | 0.125
}

data Area { x: Corner, y: Corner, width: Side, height: Side }

// A group that's still open at the end is closed there, and an `end` with no group is ignored.
pub type Mark =
  | solid(Area, Hue)
  | see_through(Area, Hue, Strength)
  | outlined(Area, fill: Hue, stroke: Hue, Strength)
  | begin(Strength)
  | end

pub data Sketch { tags: List<Text> = [], layers: List<Layer> = [] }

pub fn Sketch.of(marks: [Mark]) -> Sketch {
  var sketch = Sketch {}, depth = 0
  for mark in marks {
    if mark is :begin(_) { depth += 1 }
    if mark is :end {
      if depth == 0 { continue }
      depth -= 1
    }

    sketch.add(mark)
  }

  for _ in 0..depth { sketch.add(:end) }
  sketch
}

pub fn Sketch.source(self) -> Text { @tags.join("") }

fn Sketch.add(edit self, mark: Mark) {
  match mark {
    :solid(area, hue) => @add(:see_through(area, hue, :solid))
    :see_through(area, hue, strength) => {
      @tags.push(area.element("fill='{hue.written}' fill-opacity='{strength.opacity}'"))
      @layers.push(path([area.grown(0)], hue, strength))
    }
    :outlined(area, fill, stroke, strength) => {
      paints = "fill='{fill.written}' stroke='{stroke.written}'"
      @tags.push(area.element("{paints} stroke-width='2' opacity='{strength.opacity}'"))
      hole: List<Ring> = if min(area.width, area.height) > 2 { [area.grown(-1)] } else { [] }
      @layers.push(:begin(strength.opacity))
      @layers.push(path([area.grown(0)], fill, :solid))
      @layers.push(path(hole + [area.grown(1)], stroke, :solid))
      @layers.push(:end)
    }
    :begin(strength) => {
      @tags.push("<g opacity='{strength.opacity}'>")
      @layers.push(:begin(strength.opacity))
    }
    :end => {
      @tags.push("</g>")
      @layers.push(:end)
    }
  }
}

fn path(rings: [Ring], hue: Hue, strength: Strength) -> Layer {
  :path(Outline { rings, fill: hue.printed, opacity: "{strength.opacity}", is_even_odd: true })
}

fn Area.element(self, paints: Str) -> Text {
  "<rect x='{@x}' y='{@y}' width='{@width}' height='{@height}' {paints}/>"
}

fn Area.grown(self, by: Int) -> Ring {
  (left, right) = (F64(@x - by), F64(@x + @width + by))
  (top, bottom) = (F64(@y - by), F64(@y + @height + by))
  [point(left, top), point(right, top), point(right, bottom), point(left, bottom)]
}

// Returns the middle of each cell that a mark can cover.
pub fn cells() -> List<Point> {
  List.filled_by(11 * 11, at => point(F64(at % 11) - 0.5, F64(at / 11) - 0.5))
}

// Returns the mark moved to the cell at the origin, without any stroke.
pub fn Mark.on_one_area(self) -> Mark {
  cell = Area { x: 0, y: 0, width: 1, height: 1 }
  match self {
    :solid(_, hue) => :solid(cell, hue)
    :see_through(_, hue, strength) | :outlined(_, hue, _, strength) =>
      :see_through(cell, hue, strength)
    :begin(_) | :end => self
  }
}

// Returns the cells where some ink or color can be seen.
pub fn Sketch.shown_cells(self) -> List<Point> {
  cells().filter(z => {
    mix = printed.mix_at(@layers, z)
    mix.ink + mix.red > 0.0
  })
}

// Returns a motif with no white, which has a square as strong as each of those cells.
pub fn Sketch.cut_source(self) -> Text {
  @shown_cells()
    .map(z => {
      mix = printed.mix_at(@layers, z)
      "<path d='M{z.x - 0.5} {z.y - 0.5}h1v1h-1z' opacity='{mix.ink + mix.red}'/>"
    })
    .join("")
}
