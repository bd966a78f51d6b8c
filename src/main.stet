// The command: it reads the options, writes the design, and reports what went wrong.
import cli
import io
import system
import ./drawing
import ./palette
import ./paper { Millimeters, Paper }
import ./pattern { Pattern }
import ./tiling { Tiling }

// Repeats a motif across a hyperbolic disk, and writes the design as an SVG.
data Options {
  sides: Int = 6,               // sides of each tile
  meet: Int = 4,                // tiles that meet at each corner
  width: Millimeters = 300.0,   // printed width of the disk, in mm
  smallest: Millimeters = 0.1,  // leave out tiles narrower than this, in mm
  out: cli.File?,               // save here, instead of printing
}

Options is cli.Cli {
  sides as "-p --sides N",
  meet as "-q --meet N",
  width as "--width MM",
  smallest as "--smallest MM",
  out as "-o --out FILE"
}

// The ways that a run can fail. Each one holds the message for the user.
type Failure = refused(Text) | write_failed(Text)

fn read_pattern(options: Options) -> Pattern {
  Pattern(options.sides, options.meet) catch refusal {
    counts = "{options.sides}-sided tiles, {options.meet} to a corner"
    fail Failure.refused("can't draw {counts}: {refusal.reason}")
  }
}

fn read_paper(options: Options) -> Paper {
  Paper(options.width, options.smallest) catch _ {
    fail Failure.refused("--width can be at most 1,000,000 times --smallest")
  }
}

fn run(options: Options) {
  counts = read_pattern(options)
  sheet = read_paper(options)
  tiles = Tiling(counts, sheet.smallest)
  if tiles.atlas.tiles.is_empty() {
    fail Failure.refused("even the central tile is narrower than --smallest")
  }

  io.save_or_print(options.out?.path(), add => {
    drawing.write(tiles, sheet, palette.deep_water, add)
  }) catch e {
    fail Failure.write_failed("can't write the design: {e}")
  }
}

// Prints the message on standard error, with any control characters escaped, and returns the code.
fn report_error(exit_code: u8, message: Str) -> u8 {
  io.report(exit_code, "fishrim: {system.unquoted_line(message)}")
}

fn main() -> u8 {
  options = cli.read<Options>("fishrim") catch e { return cli.report(e) }
  run(options) catch failure {
    return match failure {
      :refused(message) => report_error(2, message)
      :write_failed(message) => report_error(3, message)
    }
  }

  0
}
