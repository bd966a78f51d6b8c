// The properties that say how an SVG shape is painted, which an element passes to its children.
import colors { Color }
import html { Tag }
import ./numbers { Unreadable }
import ./page { Page }
import ./transform { Transform }
import ../fading { Group }
import ../shape { Paint }
import ../stroke { Cap, Join, Stroke }

// `current` is inherited as it is, and stands for the `color` of whichever shape it ends up on.
pub type Source = current | color(Color)

const black = colors.rgb(0, 0, 0)

pub data Style {
  page: Page,
  transform: Transform = transform.unchanged,
  is_visible: Bool = true,
  opacity: F64 = 1.0,  // the element's own, which fades it as a group
  groups: List<Group> = [],
  current_color: Color = black,
  fill: Source? = :color(black),
  fill_opacity: F64 = 1.0,
  is_even_odd: Bool = false,
  stroke: Source? = none,
  stroke_opacity: F64 = 1.0,
  pen: Stroke = Stroke {},
  is_stroke_first: Bool = false,
}

// These change the picture in ways that can't be turned into outlines here.
const unsupported: List<Text> = [
  "clip-path", "filter", "marker", "marker-end", "marker-mid", "marker-start", "mask",
  "mix-blend-mode", "offset", "offset-path", "rotate", "scale", "stroke-dasharray", "transform-box",
  "transform-origin", "translate", "vector-effect",
]

// Returns an element's own properties. Those in its `style` win over its attributes, and those that
// are marked `!important` win over the rest.
pub fn properties(tag: Tag) -> Map<Text, Text> {
  var found = Map.of_pairs(copy tag.attributes), important = Map<Text, Text>()
  for declaration in without_comments(tag.get("style") else "").split(';') {
    (name, some(setting)) = declaration.cut(':') else continue
    (value, mark) = setting.cut_last('!')
    if mark is some(word) and word.trim().equals_no_case_ascii("important") {
      important[name.trim().lower_ascii()] = value.trim()
    } else {
      found[name.trim().lower_ascii()] = setting.trim()
    }
  }

  for name, value in important { found[name] = value }
  found
}

fn without_comments(css: Str) -> Text {
  var kept = "", rest = css
  while rest.cut_text("/*") is (before, some(comment)) {
    kept.add("{before} ")
    rest = comment.cut_text("*/").1 else ""
  }

  kept + rest
}

// Returns the style of a child that has these properties. If it's see-through, it's a new group.
pub fn Style.with_properties(self, own: Map<Text, Text>, group_id: Size) -> Style {
  var style = copy self
  if not own.has("opacity") { style.opacity = 1.0 }
  for name, value in own { style.set(name, value.trim()) }
  if style.opacity < 1.0 {
    style.groups.push(Group { id: group_id, opacity: style.opacity })
  }

  style
}

type Visibility = visible | hidden | collapse
type FillRule = nonzero | evenodd
type PaintOrder = normal | fill | stroke | markers

fn Style.set(edit self, name: Str, value: Str) {
  keyword = value.lower_ascii()
  if keyword == "inherit" { return }

  match name {
    "transform" if keyword != "none" => @transform = @transform.after(transform.read(value))
    "visibility" => {
      @is_visible = (Visibility.from_name(keyword) else fail bad_value(name, value)) == :visible
    }
    "opacity" => @opacity = read_opacity(value)
    "color" => @current_color = @color_of(read_source(value) else fail bad_value(name, value))
    "fill" => @fill = read_source(value)
    "fill-opacity" => @fill_opacity = read_opacity(value)
    "fill-rule" => {
      @is_even_odd = (FillRule.from_name(keyword) else fail bad_value(name, value)) == :evenodd
    }
    "stroke" => @stroke = read_source(value)
    "stroke-opacity" => @stroke_opacity = read_opacity(value)
    "stroke-width" => @pen.width = @page.read_length(name, value)
    "stroke-linecap" => @pen.cap = Cap.from_name(keyword) else fail bad_value(name, value)
    "stroke-linejoin" => @pen.join = Join.from_name(keyword) else fail bad_value(name, value)
    "stroke-miterlimit" => @pen.miter_limit = value.to_float() else fail bad_value(name, value)
    "paint-order" => {
      order =
        keyword.words().map(word => PaintOrder.from_name(word) else fail bad_value(name, value))
      @is_stroke_first = order.first_where(part => part != :markers) == :stroke
    }
    "mix-blend-mode" if keyword == "normal" => {}
    "transform-box" if keyword == "view-box" => {}
    _ if keyword != "none" and unsupported.any(known => known == name) => {
      fail Unreadable { message: "{name} isn't supported, so convert its effect to plain paths" }
    }
    else => {}
  }
}

fn bad_value(name: Str, value: Str) -> Unreadable {
  Unreadable { message: "{name} can't be '{value}'" }
}

fn read_source(value: Str) -> Source? {
  if value.equals_no_case_ascii("none") { return none }
  if value.equals_no_case_ascii("currentColor") { return :current }

  :color(colors.parse(value) else fail Unreadable { message: "'{value}' isn't a flat color" })
}

fn Style.color_of(self, source: Source) -> Color {
  match source {
    :current => @current_color
    :color(color) => color
  }
}

// Returns the paint for a fill or a stroke, and the opacity that its color has of its own.
pub fn Style.paint_of(self, source: Source) -> (Paint, F64) {
  color = @color_of(source)
  opaque = color.with_alpha(255)
  paint: Paint = match opaque.rgba {
    0x000000ff => :ink
    0xffffffff => :ground
    else => :fixed(opaque)
  }

  (paint, F64(color.alpha()) / 255.0)
}

// SVG says to clamp an opacity.
fn read_opacity(value: Str) -> F64 {
  amount = value.trim_suffix("%").to_float() else fail bad_value("an opacity", value)
  (if value.ends_with("%") { amount / 100.0 } else { amount }).clamp(0.0, 1.0)
}
