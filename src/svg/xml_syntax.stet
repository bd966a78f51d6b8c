// The parts of XML that can change a picture, and that the HTML tokenizer knows nothing of.
import html { Tag, Token }

// Returns the token that the text begins with, and its size. Each tag gets a new tokenizer, since
// in HTML a tag such as <p> or <title> changes how all that follows it is read.
pub fn first_token(text: Str) -> (Token, Size)? {
  if text.is_empty() { return none }

  if enclosed(text, "<![CDATA[", "]]>") is some((inner, size)) { return (:text(inner), size) }
  if (enclosed(text, "<!--", "-->") else enclosed(text, "<?", "?>")) is some((inner, size)) {
    return (:comment(inner), size)
  }

  plain = text.cut('<').0
  if not plain.is_empty() { return (:text(html.unescape(plain)), plain.size) }

  var tokens = html.tokenizer(text)
  token = try tokens.next()
  (token, tokens.position)
}

// If the text begins with `opening`, returns what comes before `closing`, and the size of all
// three.
fn enclosed(text: Str, opening: Str, closing: Str) -> (Str, Size)? {
  (inner, rest) = (try text.strip_prefix(opening)).cut_text(closing)
  (inner, text.size - (try rest).size)
}

const svg_namespace = "http://www.w3.org/2000/svg"
const html_namespace = "http://www.w3.org/1999/xhtml"

// What each prefix stands for within an element. The empty prefix is for names that have none.
pub data Namespaces { by_prefix: Map<Text, Text> = Map() }

// Returns the namespaces within a child that has this tag.
pub fn Namespaces.within(self, tag: Tag) -> Namespaces {
  var inner = copy self
  for (name, value) in tag.attributes {
    (first, prefix) = name.cut(':')
    if first == "xmlns" { inner.by_prefix[prefix else ""] = value }
  }

  inner
}

// Returns the tag without its prefix, if that stands for SVG, as in <svg:path>.
pub fn Namespaces.resolve(self, tag: Tag) -> Tag {
  (prefix, some(name)) = tag.name.cut(':') else return tag
  if @by_prefix.get(prefix) == svg_namespace { Tag { ..tag, name } } else { tag }
}

// Whether a browser might obey this text, in an element with this name. A rule needs a { or an @.
// An entity could stand for those, or for the namespace.
pub fn Namespaces.has_style_rules(self, element: Str, text: Str) -> Bool {
  prefix = if element == "style" { "" } else { element.strip_suffix(":style") else return false }
  namespace = @by_prefix.get(prefix) else svg_namespace
  (text.has('{') or text.has('@') or find_entity(text) is not none)
    and (namespace == svg_namespace or namespace == html_namespace or namespace.starts_with("&"))
}

// Returns where the text first refers to an entity that the file has defined for itself.
pub fn find_entity(text: Str) -> Size? {
  var at = 0
  for part in text.split('&') {
    if at > 0 and part.cut(';') is (name, some(_)) and is_own_entity(name) { return at - 1 }
    at += part.size + 1
  }

  none
}

fn is_own_entity(name: Str) -> Bool {
  not (name.starts_with("#") or name.has(' ') or name is "amp" | "apos" | "gt" | "lt" | "quot")
}

// Whether this declaration styles elements from afar, by a link or by giving attributes defaults.
pub fn is_style_sheet(declaration: Str) -> Bool {
  not declaration.starts_with("<!--")
    and (declaration.contains("<?xml-stylesheet") or declaration.contains("<!ATTLIST"))
}

expect find_entity("a;&amp;&#9; & b; &c") is none
expect find_entity("&st0;") == 0 and find_entity("&lt;&eye;") == 4
