// The motif's page, which crops nothing, and serves only to measure lengths in percent.
import html { Tag }
import ./numbers { Unreadable }
import ./style
import ./xml_syntax

// A side is none if the file doesn't say how long it is.
pub data Page { width: F64? = none, height: F64? = none }

// Goes by the viewBox, or by the width and height if there's none that a browser would use.
pub fn Page.of(root: Tag) -> Page {
  view_box = root.get("viewbox") else ""
  if xml_syntax.find_entity(view_box) is not none { return Page {} }

  view = numbers.read_all(view_box) catch _ { List<F64>() }
  if view is [_, _, width, height] and min(width, height) >= 0.0 {
    return Page { width: side(width), height: side(height) }
  }

  sizes = style.properties(root)
  Page {
    width: read_side(sizes.get("width") else ""),
    height: read_side(sizes.get("height") else ""),
  }
}

fn read_side(text: Str) -> F64? {
  side(numbers.read_length(text) catch _ { return none })
}

fn side(length: F64) -> F64? {
  if length > 0.0 { length } else { none }
}

// Reads the length that an attribute of this name has.
pub fn Page.read_length(self, name: Str, text: Str) -> F64 {
  percent = text.trim().strip_suffix("%")?.to_float() else return numbers.read_length(text)
  whole = @full_length(name)
    else fail Unreadable { message: "'{text}' needs a viewBox, or a page with a fixed size" }
  whole * percent / 100.0
}

// Returns what 100% stands for. A radius or a stroke's width has no direction, so it goes by both.
fn Page.full_length(self, name: Str) -> F64? {
  match name {
    "x" | "x1" | "x2" | "cx" | "rx" | "width" => @width
    "y" | "y1" | "y2" | "cy" | "ry" | "height" => @height
    else => (((try @width).powi(2) + (try @height).powi(2)) / 2.0).sqrt()
  }
}
