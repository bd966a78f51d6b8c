// The parts of XML that can change a picture, and that the HTML tokenizer knows nothing of.
import html { Tag }

const svg_namespace = "http://www.w3.org/2000/svg"

// The prefixes that the file has declared to stand for SVG, as in <svg:path>.
pub data Prefixes { of_svg: Set<Text> = Set() }

// Notes the prefixes that the tag declares, and returns it without its own if that's one of SVG's.
pub fn Prefixes.resolve(edit self, tag: Tag) -> Tag {
  for (name, value) in tag.attributes {
    if value == svg_namespace and name.strip_prefix("xmlns:") is some(prefix) {
      @of_svg.add(prefix)
    }
  }

  (prefix, some(name)) = tag.name.cut(':') else return tag
  if @of_svg.has(prefix) { Tag { ..tag, name } } else { tag }
}

// Returns where the text first refers to an entity that the file has defined for itself.
pub fn find_entity(text: Str) -> Size? {
  var at = 0
  for part in text.split('&') {
    if at > 0 and part.cut(';') is (name, some(_)) and is_own_entity(name) { return at - 1 }
    at += part.size + 1
  }

  none
}

fn is_own_entity(name: Str) -> Bool {
  not (name.starts_with("#") or name.has(' ') or name is "amp" | "apos" | "gt" | "lt" | "quot")
}

// Whether this declaration styles elements from afar, by a link or by giving attributes defaults.
pub fn is_style_sheet(declaration: Str) -> Bool {
  not declaration.starts_with("<!--")
    and (declaration.contains("<?xml-stylesheet") or declaration.contains("<!ATTLIST"))
}

expect find_entity("a;&amp;&#9; & b; &c") is none
expect find_entity("&st0;") == 0 and find_entity("&lt;&eye;") == 4
