import colors
import ../fixtures { red }
import ../outline
import ../plane { point }
import ../shape { Paint }

const triangle = `points="0 0 4 0 4 3"`

fn paints(body: Str) -> List<Paint> { read("<svg>{body}</svg>").shapes.map(shape => shape.paint) }

test "black is the tile's ink, white is its ground, and other colors stay" {
  expect paints("<polygon {triangle}/>") == [:ink]
  expect paints("<polygon {triangle} fill='#fff' stroke='black'/>") == [:ground, :ink]
  expect paints("<polygon {triangle} fill='currentColor' color='red'/>") == [red]
  expect paints("<polygon {triangle} fill='none' stroke='transparent'/>").is_empty()
}

test "a group's style reaches only its own children, and a style beats an attribute" {
  body = """
    <g fill="red">
      <polygon {triangle}/>
      <polygon {triangle} style="fill: white; stroke: red; paint-order: markers stroke" fill="blue"/>
    </g>
    <polygon {triangle}></polygon>
    """
  expect paints(body) == [red, red, :ground, :ink]
}

test "a style may have comments, capitals in its names, and !important" {
  declarations = each(
    "FILL:red",
    "/* a: b; */fill:/**/red/* unfinished",
    "fill:red; visibility: visible !important",
    "fill:red ! IMPORTANT; fill:blue",
    "fill:blue!important; fill:red!important",
    "fill:red; mix-blend-mode:normal",
  )
  expect paints("<polygon {triangle} style='{declarations}'/>") == [red]
}

expect paints("<polygon {triangle} style='display:none !important'/>").is_empty()

test "transforms and opacities build up through groups" {
  drawn = read("""
    <svg><g transform="translate(10 0)" opacity="0.5" fill-rule="evenodd">
      <polygon {triangle} transform="scale(2)" fill-opacity="50%"/>
    </g></svg>
    """)
  ring: List<plane.Point> = [point(10.0, 0.0), point(18.0, 0.0), point(18.0, 6.0)]
  shape = Shape { rings: [ring], paint: :ink, opacity: 0.25, is_even_odd: true }
  expect drawn == Artwork { shapes: [shape], curves: [[]] }
}

// The line runs right to (0, 0), where it turns down. Each spot is just inside or outside its ink.
test "a stroke's width, caps and joins come from its attributes" {
  (attributes, x, y, is_inked) = each(
    ("", -5.0, 0.9, true),
    ("", -5.0, 1.1, false),
    ("stroke-width='inherit'", -5.0, 0.9, true),
    ("stroke-width='3'", -5.0, 1.4, true),
    ("", -9.9, 0.9, false),
    ("stroke-linecap='square'", -9.9, 0.9, true),
    ("", 0.9, -0.9, true),
    ("stroke-linejoin='bevel'", 0.9, -0.9, false),
    ("stroke-miterlimit='1.4'", 0.9, -0.9, false),
    ("", -4.5, 4.5, false),
  )
  line = "<path d='M-9 0H0V9' {attributes}/>"
  shapes = read("<svg fill='none' stroke='red' stroke-width='2'>{line}</svg>").shapes
  expect shapes is [ink] and (outline.winding(ink.rings, point(x, y)) != 0) == is_inked
}

test "a closed shape is stroked along its last side too" {
  shapes = read("<svg><polygon {triangle} fill='none' stroke='red'/></svg>").shapes
  expect outline.winding(shapes[0].rings, point(2.0, 1.5)) != 0
}

test "an editor's notes, definitions and hidden layers draw nothing" {
  source = """
    <?xml version="1.0" encoding="UTF-8" standalone="no"?>
    <!DOCTYPE svg PUBLIC "-//W3C//DTD SVG 1.1//EN" "svg11.dtd">
    <!-- Made by hand -->
    <svg xmlns="http://www.w3.org/2000/svg" width="210mm" viewBox="0 0 210 297">
      <title>A &amp; B</title>
      <sodipodi:namedview id="base"><inkscape:grid/></sodipodi:namedview>
      <metadata><rdf:RDF><dc:title/></rdf:RDF></metadata>
      <defs><linearGradient><stop/></linearGradient><polygon {triangle}/></defs>
      <g style="display:none"><image href="sketch.png"/></g>
      <polygon {triangle} visibility="hidden"/>
      <polygon {triangle} style="fill:#ff0000;stroke-dasharray:none;"/>
    </svg>
    """
  expect read(source).shapes.map(shape => shape.paint) == [red]
}

test "what can't be drawn faithfully is refused, with its line" {
  (body, problem) = each(
    ("<text>Hi</text>", "<text>: this isn't supported, so convert it to plain paths"),
    ("<g fill='url(#a)'/>", "<g>: 'url(#a)' isn't a flat color"),
    ("<g mask='url(#a)'/>", "<g>: mask isn't supported, so convert its effect to plain paths"),
    (
      "<defs><style/></defs>",
      "<style>: style sheets aren't supported, so export with inline styles",
    ),
    (
      "<g style='mix-blend-mode:multiply'/>",
      "<g>: mix-blend-mode isn't supported, so convert its effect to plain paths",
    ),
    ("<g stroke-linecap='pointy'/>", "<g>: stroke-linecap can't be 'pointy'"),
    ("<path\nd='M0'/>", "<path>: expected a number at ''"),
  )
  expect paints("\n{body}") fails Unreadable { message } and message == "line 2: {problem}"
}

test "a file that's cut short, badly nested or not SVG is refused" {
  source = each("", "fish", "<html></html>", "<svg><g></svg>", "<svg><path d='M0", "<svg/><svg/>")
  expect read(source) fails Unreadable { message: "this isn't a complete SVG file" }
}

test "black that's half transparent is still the ink" {
  expect paints("<polygon {triangle} fill='rgba(0,0,0,.5)'/>") == [:ink]
}

test "an inherited currentColor is the shape's own color" {
  expect paints("<g fill='currentColor'><polygon {triangle} color='white'/></g>") == [:ground]
}

table Hue | red: u8 | green: u8 | blue: u8 {
  black   | 0       | 0         | 0
  white   | 255     | 255       | 255
  sooty   | 0       | 0         | 1
  coral   | 255     | 127       | 80
}

test "a shape's paint and opacity don't depend on how its color is written" (hue: Hue, alpha: u8) {
  solid = colors.rgb(hue.red, hue.green, hue.blue)
  paint: Paint = match hue {
    :black => :ink
    :white => :ground
    :sooty | :coral => :fixed(solid)
  }

  cover = F64(alpha) / 255.0
  opaque = "#{(solid.rgba >> 8).hex(6)}"
  color = "{opaque}{Int(alpha).hex(2)}"
  for part in ["fill", "stroke"] {
    spellings = [
      ("", "{part}='{opaque}' {part}-opacity='{cover}'"),
      ("opacity='{cover}'", "{part}='{opaque}'"),
      ("", "{part}='{color}'"),
      ("{part}='{color}'", "color='blue'"),
      ("{part}='#0000ff11'", "{part}='{color}'"),
      ("color='{color}'", "{part}='currentColor'"),
      ("color='{color}'", "{part}='currentColor' color='currentColor'"),
      ("{part}='currentColor' color='blue'", "color='{color}'"),
    ]
    for (outer, inner) in spellings {
      shapes = read("<svg fill='none'><g {outer}><polygon {triangle} {inner}/></g></svg>").shapes
      expect shapes.size == if alpha == 0 { 0 } else { 1 }
      expect shapes.all(shape => shape.paint == paint and shape.opacity == cover)
    }
  }
}

test "a keyword in capitals still hides a layer, shows one or cuts a hole" {
  expect paints("<polygon {triangle} style='display:NONE'/>").is_empty()
  expect paints("<polygon {triangle} style='visibility:Visible'/>") == [:ink]
  expect read("<svg><polygon {triangle} fill-rule='evenOdd'/></svg>").shapes[0].is_even_odd
}

test "a circle's size may be in its style" { expect paints("<circle style='r:6px'/>") == [:ink] }

// This has a fill with a hole, and a stroke with corners and ends, so every keyword can change it.
fn frame(attributes: Str) -> Artwork {
  read("<svg stroke='red'><path d='M0 0H9V9H0ZM3 3H6V6' {attributes}/></svg>")
}

test "a keyword means the same however it's written, and one that isn't known is refused" {
  (name, keyword, is_change) = each(
    ("display", "none", true),
    ("display", "inline", false),
    ("visibility", "visible", false),
    ("visibility", "hidden", true),
    ("visibility", "collapse", true),
    ("visibility", "inherit", false),
    ("fill", "none", true),
    ("fill-rule", "evenodd", true),
    ("fill-rule", "nonzero", false),
    ("stroke", "none", true),
    ("stroke-linecap", "round", true),
    ("stroke-linejoin", "bevel", true),
    ("paint-order", "stroke fill markers", true),
    ("paint-order", "normal", false),
    ("transform", "none", false),
    ("transform-box", "view-box", false),
    ("mix-blend-mode", "normal", false),
    ("mask", "none", false),
  )
  expected = frame("{name}='{keyword}'")
  expect (expected != frame("")) == is_change
  for spelling in [keyword.upper_ascii(), " {keyword}\n"] {
    expect frame("{name}='{spelling}'") == expected
    expect frame("style='{name}:{spelling}'") == expected
  }

  // To `display`, every other word means that the element is shown.
  if name != "display" { expect frame("style='{name}:unset'") fails Unreadable { .. } }
}

test "a style's other ways to place or size a shape are read or refused, and never ignored" {
  rectangle = ["x", "y", "width", "height", "rx", "ry"].map(name => ("rect", name))
  for (element, name) in rectangle + ["cx", "cy", "r"].map(name => ("circle", name)) {
    tag = "<{element} x='8' y='8' width='8' height='8' rx='8' ry='8' cx='8' cy='8' r='8'"
    expect read("<svg>{tag} style='{name}:3px'/></svg>")
      == read("<svg>{tag.replace(" {name}='8'", " {name}='3'")}/></svg>")
  }

  refused = [
    "translate:2px 0",
    "rotate:9deg",
    "scale:2",
    "transform-box:fill-box",
    "offset:ray(0deg)",
    "offset-path:ray(0deg)",
    `d:path("M0 0H4V3")`,
  ]
  for declaration in refused {
    expect frame("style='{declaration}'") fails Unreadable { .. }
  }
}

const svg_namespace = "http://www.w3.org/2000/svg"

test "a shape whose name has SVG's own prefix is drawn" {
  expect read("<svg xmlns:svg='{svg_namespace}'><svg:polygon {triangle}/></svg>").shapes.size == 1
}

// Illustrator writes styles like this if it's told to use entity references.
test "a style that's kept in an entity isn't ignored" {
  doctype = `<!DOCTYPE svg [<!ENTITY st0 "fill:#FFFFFF;">]>`
  expect read("{doctype}<svg><polygon {triangle} style='&st0;'/></svg>") fails Unreadable { .. }
}

fn with_prefix(source: Str, prefix: Str) -> Text {
  source.replace("<", "<{prefix}:").replace("<{prefix}:/", "</{prefix}:")
}

test "a name's namespace, and not its prefix, decides whether it's part of the picture" {
  prefix = each("svg", "ns0", "S")
  body = "<title>A</title><defs><circle r='9'/></defs><g fill='red'><polygon {triangle}/></g>"
  expected = read("<svg>{body}</svg>")
  root = "<svg xmlns:{prefix}='{svg_namespace}'>"
  expect read("{root}{with_prefix(body, prefix)}</svg>") == expected
  expect read(with_prefix("{root}{body}</svg>", prefix)) == expected
  expect read("{root}<{prefix}:text/></svg>") fails Unreadable { .. }
  expect read("{root}<defs><{prefix}:style/></defs></svg>") fails Unreadable { .. }
  expect read("<svg xmlns:{prefix}='urn:notes'>{with_prefix(body, prefix)}</svg>").shapes.is_empty()
}

test "whatever a file's prolog adds to the picture is refused, with its line" {
  entities = `<!DOCTYPE svg [<!ENTITY a "fill:red"> <!ENTITY b "<circle r='1'/>">]>`
  source = each(
    "{entities}\n<svg><circle r='1' style='&a;'/></svg>",
    "{entities}\n<svg><circle r='1' style='stroke:red; &a;'/></svg>",
    "{entities}\n<svg><circle r='1' display='&a;'/></svg>",
    "{entities}\n<svg><circle r='1' fill='&a;'/></svg>",
    "{entities}<svg>\n<g>&b;</g></svg>",
    "\n<!DOCTYPE svg [<!ATTLIST circle fill CDATA 'red'>]><svg><circle r='1'/></svg>",
    "<!DOCTYPE svg [<!ENTITY a 'b'>\n<!ATTLIST circle fill CDATA 'red'>]><svg><circle r='1'/></svg>",
    "<?xml version='1.0'?>\n<?xml-stylesheet href='a.css'?><svg><circle r='1'/></svg>",
  )
  expect read(source) fails Unreadable { message } and message.starts_with("line 2: ")
}

test "entities and notes that don't affect the picture are let through" {
  source = """
    <!-- <?xml-stylesheet href='old.css'?> <!ATTLIST -->
    <!DOCTYPE svg [<!ENTITY ns_svg "{svg_namespace}"> <!ENTITY ns_ai "urn:ai">]>
    <svg xmlns="&ns_svg;" xmlns:i="&ns_ai;"><metadata>&ns_ai;</metadata>&#10;
    <g id="a&amp;b;"><circle r="1" style="font-family:&quot;A &amp; B&quot;;fill:red"/></g></svg>
    """
  expect read("{each("", "\u{feff}")}{source}").shapes.map(shape => shape.paint) == [red]
}

test "a paragraph in the metadata doesn't make the file incomplete" {
  expect paints("<metadata><p>Carp</p></metadata><title/><polygon {triangle}/>") == [:ink]
}

// These are all well-formed XML, and most would mean something else in a web page or a picture.
const remarks: List<Text> = [
  "Carp &amp; koi > eels",
  "\u{feff}",
  "<!-- <g> -->",
  "<!--> <g> -->",
  "<![CDATA[ a > <g> </desc></title></metadata> ]]>",
  "<![CDATA[ <?xml-stylesheet href='a.css'?> <!ATTLIST ]]>",
  "<?editor a > <g> ?>",
  "<?editor <!ATTLIST ?>",
  "<_draft by='a>b'/><作者>北斎</作者>",
  "<circle r='9%' fill='url(#a)' style='&a;'/>",
  "<a xmlns:notes='{svg_namespace}'/>",
  "<style>Woodcut</style>",
  "<card xmlns='urn:notes'><style>\{bold}</style></card>",
  "<s:style xmlns:s='urn:notes'>\{bold}</s:style>",
]

type Element =
  | p
  | br
  | div
  | font
  | table
  | title
  | desc
  | metadata
  | svg
  | math
  | foreignobject
  | script
  | textarea
  | plaintext
  | xmp
  | iframe
  | noembed
  | noframes

type Remark = Int where 0 <= it < remarks.size
type Note = remark(Remark) | empty(Element) | inside(Element)
type Holder = metadata | title | desc

fn written(notes: [Note]) -> Text {
  var text = ""
  for note in notes {
    text = match note {
      :remark(number) => text + remarks[number]
      :empty(element) => "{text}<{element.name}/>"
      :inside(element) => "<{element.name}>{text}</{element.name}>"
    }
  }

  text
}

fn expect_no_effect(holder: Holder, notes: Str) {
  root = "<svg xmlns:s='{svg_namespace}' xmlns:notes='urn:notes'>"
  rest = "<title/><notes:circle r='1'/><s:circle r='2'/><desc/><g><![CDATA[><g>]]></g>"
  held = "<{holder.name}>{notes}</{holder.name}>"
  expected = read("{root}<polygon {triangle}/><circle r='2'/></svg>")
  expect read("{root}{held}<polygon {triangle}/>{rest}</svg>") == expected
  expect read("{root}<polygon {triangle}>{held}</polygon>{rest}{held}</svg>") == expected
}

test "no remark changes how the rest is read" {
  expect_no_effect(each(Holder.all), remarks[each(0..remarks.size)])
}

test "well-formed notes never change how the rest is read" (holder: Holder, notes: List<Note>) {
  expect_no_effect(holder, written(notes))
}

test "a style sheet that a browser would obey is refused, even among notes" {
  sheet = each(
    `<style>circle{fill:red}</style>`,
    `<p><style><![CDATA[circle{fill:red}]]></style></p>`,
    `<style>circle&#123;fill:red</style>`,
    `<style>@import "a.css";</style>`,
    `<style>&rules;</style>`,
    `<p xmlns="http://www.w3.org/1999/xhtml"><style>circle{fill:red}</style></p>`,
    `<p xmlns="urn:notes"><s:style>circle{fill:red}</s:style></p>`,
  )
  source = "<svg xmlns:s='{svg_namespace}'><desc>\n{sheet}</desc><circle r='1'/></svg>"
  expect read(source) fails Unreadable { message } and message.starts_with("line 2: ")
}

test "notes that are cut short or badly nested are refused" {
  notes = each("<desc>", "<desc><p></desc>", "<desc><p></b></desc>", "<desc><![CDATA[</desc>")
  expect paints(notes) fails Unreadable { message: "this isn't a complete SVG file" }
}

test "a white background may be given in percent" {
  source = "<svg viewBox='0 0 10 10'><rect width='100%' height='100%' fill='white'/></svg>"
  expect read(source) == read("<svg><rect width='10' height='10' fill='white'/></svg>")
}

// Each of these pages is 672 by 96, and its diagonal over the square root of 2 is 480.
const pages: List<Text> = [
  "viewBox='0 0 672 96'",
  "viewBox=' -5,7, 672 96 ' width='30mm' height='30mm'",
  "viewBox='0 0 672 96' width='100%' height='100%'",
  "width='672' height='96px'",
  "width='7in' height='72pt'",
  "width='1' height='96' style='width:672px'",
  "viewBox='0 0 5' width='672' height='96'",
  "viewBox='0 0 -5 5' width='672' height='96'",
]

test "any length in percent is that share of the page's width, height or diagonal" (percent: u8) {
  lengths = [
    ("rect height='50' width='900'", "x rx", "y ry"),
    ("rect height='50'", "width", ""),
    ("rect width='50'", "", "height"),
    ("ellipse", "rx", "ry"),
    ("ellipse rx='9'", "cx", "cy ry"),
    ("line", "x1 x2", "y1 y2"),
  ]
  var cases = [("circle", "r", 480.0), ("line x2='9'", "stroke-width", 480.0)].map(row => row)
  for (element, across, down) in lengths {
    for name in across.words() { cases.push((element, name, 672.0)) }
    for name in down.words() { cases.push((element, name, 96.0)) }
  }

  for page in pages {
    for (element, name, whole) in cases {
      expected =
        read("<svg stroke='red'><{element} {name}='{whole * F64(percent) / 100.0}'/></svg>")
      for length in ["{name}='{percent}%'", "style='{name}: {percent}% '"] {
        expect read("<svg stroke='red' {page}><{element} {length}/></svg>") == expected
      }
    }
  }
}

test "a stroke's width in percent is inherited, and is scaled with its shape" {
  line = "<g transform='scale(3)'><line x2='9' stroke='red'/></g>"
  expect read("<svg stroke-width='5%' {pages[0]}>{line}</svg>")
    == read("<svg stroke-width='24'>{line}</svg>")
}

test "a page with no usable size refuses only lengths in percent, with their line" {
  page = each(
    "",
    "width='100%' height='100%'",
    "width='auto' height='9em'",
    "width='-9' height='-9'",
    "viewBox='wide'",
    "viewBox='0 0 0 0' width='9' height='9'",
    "viewBox='&box;' width='9' height='9'",
  )
  expect read("<svg {page}><polygon {triangle}/></svg>") == read("<svg><polygon {triangle}/></svg>")
  for shape in ["rect x='5%'", "rect height='0%'", "circle r='5%'", "g stroke-width='5%'"] {
    expect read("<svg {page}>\n<{shape}/></svg>") fails Unreadable { message }
      and message.starts_with("line 2: ")
  }
}

test "a page with only a width gives a meaning only to percentages of that" {
  expect read("<svg width='8'><rect width='50%' height='1'/></svg>")
    == read("<svg><rect width='4' height='1'/></svg>")
  expect read("<svg width='8'><rect width='1' height='50%'/></svg>") fails Unreadable { .. }
  expect read("<svg width='8'><circle r='50%'/></svg>") fails Unreadable { .. }
}
