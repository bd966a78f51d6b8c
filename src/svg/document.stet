// Reads a motif's shapes from an SVG file. What can't be drawn faithfully is refused, not dropped.
import html { Tag }
import ./elements
import ./numbers { Unreadable }
import ./page { Page }
import ./path_data { Subpath }
import ./style { Style }
import ./xml_syntax { Namespaces }
import ../artwork { Artwork }
import ../retracing
import ../segment { Segment }
import ../shape { Shape, without_lone_groups }

// An element whose end tag is still to come. It has no style if nothing in it is drawn. A note is a
// title, a description or metadata, or anything inside one of those.
data Open { name: Text, namespaces: Namespaces, is_note: Bool, style: Style? }

pub fn read(text: Str) -> Artwork {
  var drawn = Artwork {}, open = List<Open>(), has_root = false, offset = 0
  while xml_syntax.first_token(text[offset..]) is some((token, size)) {
    written = text[offset..offset + size]
    is_in_note = open.last()?.is_note else false
    match token {
      :start(prefixed) => {
        namespaces = (open.last()?.namespaces else Namespaces {}).within(prefixed)
        tag = namespaces.resolve(prefixed)
        if open.is_empty() and (has_root or tag.name != "svg") { fail not_svg() }
        has_root = true
        is_note = is_in_note or tag.name is "desc" | "metadata" | "title"
        own = if is_note {
          none
        } else {
          enter(tag, open.last(), edit drawn) catch e {
            fail on_line(text, offset, "<{tag.name}>: {e.message}")
          }
        }

        if not tag.is_self_closing {
          open.push(Open { name: prefixed.name, namespaces, is_note, style: own })
        }
      }
      :end(name) => if open.pop()?.name != name { fail not_svg() }
      :text(content) => if open.last() is some(parent) {
        if parent.namespaces.has_style_rules(parent.name, content) {
          fail on_line(text, offset, no_style_sheets)
        }

        if parent.style is not none and xml_syntax.find_entity(written) is some(at) {
          fail on_line(text, offset + at, no_entities)
        }
      }
      :comment(_) => if not is_in_note and xml_syntax.is_style_sheet(written) {
        fail on_line(text, offset, no_style_sheets)
      }
    }

    offset += size
  }

  if not has_root or not open.is_empty() { fail not_svg() }
  drawn.shapes = without_lone_groups(take drawn.shapes)
  drawn
}

const no_entities = "entities aren't supported, so export with inline styles"
const no_style_sheets = "style sheets aren't supported, so export with inline styles"

fn on_line(text: Str, offset: Size, problem: Str) -> Unreadable {
  line = text.bytes[..offset].count(byte => byte == '\n') + 1
  Unreadable { message: "line {line}: {problem}" }
}

fn not_svg() -> Unreadable { Unreadable { message: "this isn't a complete SVG file" } }

// Adds the element's own shapes, and returns the style for its children.
fn enter(tag: Tag, parent: read Open?, edit drawn: Artwork) -> Style? {
  // A style sheet has its effect even where nothing is drawn.
  if tag.name == "style" { fail Unreadable { message: no_style_sheets } }

  inherited = if parent is some(outer) { try outer.style } else { Style { page: Page.of(tag) } }
  properties = style.properties(tag)
  is_displayed = not (properties.get("display") else "").trim().equals_no_case_ascii("none")
  if is_never_drawn(tag.name) or not is_displayed { return none }

  // Any other attribute that we read is refused if it isn't understood.
  if ["style", "display"].any(name => xml_syntax.find_entity(tag.get(name) else "") is not none) {
    fail Unreadable { message: no_entities }
  }

  own = inherited.with_properties(properties, group_id: drawn.shapes.size)
  if parent is none or tag.name is "g" | "a" { return own }

  // A style can set a shape's size and place too.
  attributes = properties.map((name, value) => (copy name, copy value))
  subpaths = elements.subpaths(Tag { name: tag.name, attributes }, own.page)
    else fail Unreadable { message: "this isn't supported, so convert it to plain paths" }
  add_painted(edit drawn, subpaths, own)
  own
}

// A name that still has a prefix, such as sodipodi:namedview, holds an editor's own notes.
fn is_never_drawn(name: Str) -> Bool {
  name.has(':')
    or name is "clippath" | "defs" | "filter" | "lineargradient" | "marker" | "mask"
    or name is "pattern" | "radialgradient" | "symbol"
}

// An element's fill or its stroke, before its transform. `curves` are the true outline's, or for a
// stroke, the farthest that those may be from its rings.
data Coat { shape: Shape, curves: List<Segment> }

fn add_painted(edit drawn: Artwork, subpaths: [Subpath], own: Style) {
  if not (own.is_visible and own.groups.all(group => group.opacity > 0.0)) { return }

  var coats = List<Coat>()
  if fill_of(subpaths, own) is some(coat) { coats.push(coat) }
  if stroke_of(subpaths, own) is some(coat) { coats.push(coat) }
  if own.is_stroke_first { coats.reverse() }
  for Coat { shape, curves } in coats {
    if shape.opacity > 0.0 and not shape.rings.is_empty() {
      rings = shape.rings.map(ring => ring.map(z => own.transform.apply(z)))
      drawn.shapes.push(shape.with_rings(rings))
      drawn.curves.push(curves.map(line => own.transform.carry(line).rough()))
    }
  }
}

fn fill_of(subpaths: [Subpath], own: Style) -> Coat? {
  (paint, alpha) = own.paint_of(try own.fill)
  filled = subpaths.filter(each => each.points.size > 2)
  outlines = filled.map(each => each.segments())
  rings = retracing.removed(outlines, own.is_even_odd) else filled.map(each => copy each.points)
  opacity = alpha * own.fill_opacity
  Coat {
    shape: Shape { rings, paint, opacity, is_even_odd: own.is_even_odd, groups: own.groups },
    curves: outlines.flat_map(lines => lines.filter(line => line.is_curved())),
  }
}

fn stroke_of(subpaths: [Subpath], own: Style) -> Coat? {
  if not own.pen.width > 0.0 { return none }

  (paint, alpha) = own.paint_of(try own.stroke)
  var shape = Shape { rings: [], paint, opacity: alpha * own.stroke_opacity, groups: own.groups }
  var curves = List<Segment>()
  for each in subpaths {
    rings = own.pen.outline(each.points, each.is_closed)
    for edge in own.pen.rough_edges(rings, each.segments()) { curves.push(edge.farthest_curve()) }
    shape.rings += rings
  }

  Coat { shape, curves }
}
