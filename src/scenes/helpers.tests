// What the scenes share: ways to write a motif, run the command and read its design, and a few
// drawings. Each scene runs inside main.tests' `with_tool`.
import server/scenarios { CommandResult, run_command, write_file }
import ../fixtures { Counts }
import ../model
import ../outline { Ring }
import ../pattern { Count }
import ../printed { Print, pure_colors }

pub fn refusal(exit_code: u8, message: Str) -> CommandResult {
  CommandResult { exit_code, stderr: "fishrim: {message}\n" }
}

pub const nothing_drawn = "it draws nothing, or only white"

pub fn draws_nothing(name: Str) -> CommandResult { refusal(1, "{name}: {nothing_drawn}") }

// Returns the result of a run that makes plates in these colors, which are separated by spaces.
pub fn listing(codes: Str) -> CommandResult {
  var stdout = ""
  for at, code in codes.words().list() { stdout.add("plate-{at + 1}.svg {code}\n") }
  CommandResult { stdout }
}

// A page is a whole file, with BODY where its shapes go.
pub const bare_page = "<svg>BODY</svg>"

pub const editor_page = "<svg xmlns='http://www.w3.org/2000/svg' viewBox='0 0 120 100'>BODY</svg>\n"

// Writes a motif or a tracing.
pub fn write_svg(name: Str, body: Str, page: Str = bare_page) {
  write_file(name, page.replace("BODY", body))
}

// Returns the SVG from a run that has to succeed.
pub fn design_svg(arguments: Str) -> Text {
  result = run_command(arguments)
  expect result.exit_code == 0 and result.stderr == ""
  result.stdout
}

pub fn draw(arguments: Str) -> Print { printed.read(design_svg(arguments)) }

// Saves a motif as motif.svg, and returns the SVG that has only its central tile.
pub fn central_svg(body: Str, options: Str = "", page: Str = bare_page) -> Text {
  write_svg("motif.svg", body, page)
  design_svg("motif.svg --smallest 90 {options}")
}

// Returns that central tile, drawn in pure colors.
pub fn draw_alone(body: Str, options: Str = "") -> printed.Tile {
  printed.read(central_svg(body, "{pure_colors} {options}")).tiles[0]
}

pub fn only_ring(tile: printed.Tile) -> Ring {
  expect tile.motif.size == 1 and tile.motif[0].rings.size == 1
  tile.motif[0].rings[0]
}

// The plain shape is only a rough copy, so it may choose other corners along the same outline.
pub const roughness = 0.012

pub fn expect_inside_tile(central: printed.Tile, counts: Counts) {
  mirrors = model.mirrors(counts.sides, counts.meet)
  for ring in central.motif.flat_map(path => path.rings) {
    expect outline.subdivided(ring, 0.005).all(z => model.is_in_central_tile(mirrors, z))
  }
}

pub fn some_counts() -> (Count, Count) {
  each((5, 4), (4, 5), (7, 3), (3, 7), (4, 6), (8, 3), (3, 12))
}

pub const triangle = `<path d="M0 0L9 2L1 6Z"/>`

// This is clear of a sketch's cells. Its first two corners show where the print has put them.
pub const landmark = "<path d='M-2-2H11L0-3Z'/>"

// A sketch fits in the tile of the first of these, and spills out of the others'.
pub table Under | body: Str {
  wide          | "<circle cx='4' cy='5' r='9'/>"
  snug          | "<circle cx='4' cy='5' r='4'/>"
  tiny          | "<circle cx='2' cy='2' r='.2'/>"
}

// This is in all of their tiles, so a tracing that has it is never refused for missing them.
pub const speck = "<circle cx='2' cy='2' r='.05'/>"

// These keep generated drawings small: a radius, and a coordinate on a grid.
pub type Radius = Int where 1 <= it <= 12

pub type Stop = Int where 0 <= it <= 4
