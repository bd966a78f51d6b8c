// The command: it reads the options, writes the design, and reports what went wrong.
import cli
import colors { Color }
import error
import file_trees
import io
import system
import ./artwork { Artwork, Unfit }
import ./disk { CentralTile }
import ./drawing { Design }
import ./motif { Motif }
import ./palette { Ground, Palette }
import ./paper { Millimeters, Paper }
import ./pattern { Pattern }
import ./plates { Plates }
import ./separation { Separation }
import ./svg/document
import ./swatches
import ./tiling { Tiling }

const fish: Str = embed "../motifs/fish.svg"

// The one way to change a file is the save at the end, of a design or of a folder of plates, which
// is all or nothing. It comes only after the whole design has been made and checked.
claim never uses files except [
  files.read,
  io.save_or_print,
  file_trees.save_tree_with,
  file_trees.TreeWriter.add_file,
]

claim before io.save_or_print(_, _) inside run {
  make_design returned _ and not io.save_or_print called and not file_trees.save_tree_with called
}

claim before file_trees.save_tree_with(_, _, _) inside run {
  make_design returned _ and not io.save_or_print called and not file_trees.save_tree_with called
}

// The folder never takes the place of one that's there, even an empty one.
claim before file_trees.save_tree_with(_, how, _) {
  not how.replace_target and not how.allow_empty_target
}

// Repeats a motif across a hyperbolic disk, and writes the design as an SVG.
data Options {
  motif: cli.File?,             // an SVG file to repeat, in place of the built-in fish
  plain: cli.File?,             // an SVG file traced over the motif, to be the plain shape
  sides: Int = 5,               // sides of each tile
  meet: Int = 4,                // tiles that meet at each corner
  turn: F64 = 0.0,              // turn the motif clockwise in its tile
  width: Millimeters = 300.0,   // printed width of the disk, in mm
  detail: Millimeters = 3.0,    // draw a plain shape in tiles narrower than this, in mm
  smallest: Millimeters = 0.1,  // leave out tiles narrower than this, in mm
  inks: List<Color>,            // color of the motif's black
  grounds: List<Ground>,        // color of the tiles, and of the motif's white
  out: cli.File?,               // save here, instead of printing
  plates: cli.File?,            // make this new folder, with a plate for each color and a proof
  paper: Ground?,               // color of the paper, which gets no plate (default: white)
  mirror: Bool,                 // flip each plate from left to right, for a block
  reduction: Bool,              // make each plate black for the later plates' colors too
}
  where plates is none or out is none, "--plates can't be used with --out",
    plates is not none or paper is none, "--paper needs --plates",
    plates is not none or not mirror, "--mirror needs --plates",
    plates is not none or not reduction, "--reduction needs --plates"

Options is cli.Cli {
  motif as "MOTIF",
  plain as "--plain FILE",
  sides as "-p --sides N",
  meet as "-q --meet N",
  turn as "--turn DEGREES",
  width as "--width MM",
  detail as "--detail MM",
  smallest as "--smallest MM",
  inks as "--ink COLOR",
  grounds as "--ground COLOR",
  out as "-o --out FILE",
  plates as "--plates FOLDER",
  paper as "--paper COLOR"
}

// The ways that a run can fail. Each one holds the message for the user. Artwork is a motif or a
// tracing.
type Failure = bad_artwork(Text) | refused(Text) | write_failed(Text)

fn read_pattern(options: Options) -> Pattern {
  Pattern(options.sides, options.meet) catch refusal {
    counts = "{options.sides}-sided tiles, {options.meet} to a corner"
    fail Failure.refused("can't draw {counts}: {refusal.reason}")
  }
}

fn read_paper(options: Options) -> Paper {
  Paper(options.width, options.detail, options.smallest) catch _ {
    fail Failure.refused("--width can be at most 1,000,000 times --smallest")
  }
}

fn read_palette(options: Options) -> Palette {
  var chosen = copy palette.deep_water
  if not options.inks.is_empty() { chosen.inks = options.inks }
  if not options.grounds.is_empty() { chosen.grounds = options.grounds }
  chosen
}

fn read_source(file: cli.File) -> Text {
  io.read(file.path()).utf8_lossy() catch e { fail Failure.bad_artwork("{e.unquoted()}") }
}

fn read_artwork(name: Str, source: Str) -> Artwork {
  document.read(source) catch e { fail Failure.bad_artwork("{name}: {e.message}") }
}

fn read_motif(options: Options, tile: CentralTile) -> Motif {
  name = options.motif?.text() else "the built-in fish"
  source = if options.motif is some(file) { read_source(file) } else { copy fish }
  Motif.fit(read_artwork(name, source), tile, options.turn) catch Unfit(e) {
    fail Failure.bad_artwork("{name}: {e.reason}")
  }
}

fn add_tracing(take fitted: Motif, options: Options, tile: CentralTile) -> Motif {
  file = options.plain else return fitted
  drawn = read_artwork(file.text(), read_source(file))
  fitted.with_tracing(drawn, tile) catch e { fail Failure.bad_artwork("{file.text()}: {e.reason}") }
}

fn make_design(options: Options) -> Design {
  // The design has the counts and sizes that were asked for, and at least one tile.
  claim if succeeds {
    result.tiling.pattern.sides == options.sides and result.tiling.pattern.meet == options.meet
  }

  claim if succeeds {
    result.paper.width == options.width
      and identical(result.paper.detailed_from, options.detail / options.width)
      and result.tiling.smallest == options.smallest / options.width
  }

  claim if succeeds { not result.tiling.atlas.tiles.is_empty() }

  counts = read_pattern(options)
  sheet = read_paper(options)
  central = CentralTile(counts)
  fitted = add_tracing(read_motif(options, central), options, central)
  tiles = Tiling(counts, sheet.smallest)
  if tiles.atlas.tiles.is_empty() {
    fail Failure.refused("even the central tile is narrower than --smallest")
  }

  Design { tiling: tiles, motif: fitted, paper: sheet, palette: read_palette(options) }
}

fn refuse_to_overwrite(input: cli.File?, name: Str, options: Options) {
  if input is some(source) and options.out is some(out) {
    if io.is_same_file(source.path(), out.path()) {
      fail Failure.refused("--out would overwrite {name}")
    }
  }
}

fn save(design: Design, options: Options) {
  refuse_to_overwrite(options.motif, "the motif", options)
  refuse_to_overwrite(options.plain, "the --plain file", options)
  io.save_or_print(options.out?.path(), add => design.write(add))
}

fn make_plates(take design: Design, options: Options) -> Plates {
  // The plates are for the paper that was named, or else white, and are a reduction just if asked.
  claim if succeeds {
    result.separation.paper == (options.paper else colors.rgb(255, 255, 255))
      and result.separation.is_reduction == options.reduction
  }

  bare = options.paper else plates.white
  chosen = Separation(swatches.of(design), bare, options.reduction) catch _ {
    fail Failure.refused("only the paper's color shows, so there's nothing to print")
  }

  Plates(design, chosen, options.mirror)
}

fn name_is_taken(folder: cli.File) -> Failure {
  :refused("{folder.text()} already exists, and --plates makes a new folder")
}

fn save_plates(all: Plates, folder: cli.File) {
  // The save refuses a name that's taken too, but for some, such as `.`, it gives another reason.
  // If the name can't even be looked up, the save says why.
  if (io.exists(folder.path()) catch _ { false }) { fail name_is_taken(folder) }

  how = system.TreeOptions { max_total_bytes: Size.largest(), mode: 0o666 }
  file_trees.save_tree_with(folder.path(), how, (edit tree) => {
    for plate in 0..all.separation.colors.size {
      tree.add_file(plates.file_name(plate), fill: add => all.write(plate, add))
    }

    tree.add_file("proof.svg", fill: add => all.design.write(add))
  }) catch e {
    if e is error.Error { code: "exists", .. } { fail name_is_taken(folder) }
    fail Failure.write_failed("can't write the plates: {e.operator_message()}")
  }

  // The folder is there by now, so this doesn't fail the run.
  _ = io.write_stdout(all.list()) catch e {
    io.print_error("fishrim: the plates are saved, but their list was lost: {e.unquoted()}")
  }
}

fn run(options: Options) {
  // The design goes only where --out says, and only once that's known not to be the motif's file,
  // or the tracing's.
  claim before io.save_or_print(to, _) { identical(to, options.out?.path()) }
  claim before io.save_or_print(_, _) {
    if options.motif is some(source) and options.out is some(out) {
      any io.is_same_file(first, second) returned false {
        identical(first, source.path()) and identical(second, out.path())
      }
    }
  }

  claim before io.save_or_print(_, _) {
    if options.plain is some(source) and options.out is some(out) {
      any io.is_same_file(first, second) returned false {
        identical(first, source.path()) and identical(second, out.path())
      }
    }
  }

  // Plates go only where --plates says, and are listed only once they're saved.
  claim before file_trees.save_tree_with(to, _, _) {
    options.plates is some(folder) and identical(to, folder.path())
  }

  claim before io.write_stdout(_) { file_trees.save_tree_with returned _ }

  design = make_design(options)
  if options.plates is some(folder) { return save_plates(make_plates(design, options), folder) }

  save(design, options) catch io.Error(e) {
    fail Failure.write_failed("can't write the design: {e.unquoted()}")
  }
}

// Prints the message on standard error, with any control characters escaped, and returns the code.
fn report_error(exit_code: u8, message: Str) -> u8 {
  io.report(exit_code, "fishrim: {system.unquoted_line(message)}")
}

fn main() -> u8 {
  // A run that has saved its design doesn't fail, and one that couldn't save doesn't succeed.
  claim if io.save_or_print called { (result == 0) == (io.save_or_print returned _) }
  claim if file_trees.save_tree_with called {
    (result == 0) == (file_trees.save_tree_with returned _)
  }

  options = cli.read<Options>("fishrim") catch e { return cli.report(e) }
  run(options) catch failure {
    return match failure {
      :bad_artwork(message) => report_error(1, message)
      :refused(message) => report_error(2, message)
      :write_failed(message) => report_error(3, message)
    }
  }

  0
}
