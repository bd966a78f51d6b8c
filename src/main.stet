// The command: it reads the options, and reports what went wrong.
import cli
import io
import system
import ./pattern { Pattern }

// Repeats a motif across a hyperbolic disk, and writes the design as an SVG.
data Options {
  sides: Int = 6,  // sides of each tile
  meet: Int = 4,   // tiles that meet at each corner
}

Options is cli.Cli { sides as "-p --sides", meet as "-q --meet" }

// The ways that a run can fail. Each one holds the message for the user.
type Failure = refused(Text)

fn read_pattern(options: Options) -> Pattern {
  Pattern(options.sides, options.meet) catch refusal {
    counts = "{options.sides}-sided tiles, {options.meet} to a corner"
    fail Failure.refused("can't draw {counts}: {refusal.reason}")
  }
}

fn run(options: Options) { _ = read_pattern(options) }

// Prints the message on standard error, with any control characters escaped, and returns the code.
fn report_error(exit_code: u8, message: Str) -> u8 {
  io.report(exit_code, "fishrim: {system.unquoted_line(message)}")
}

fn main() -> u8 {
  options = cli.read<Options>("fishrim") catch e { return cli.report(e) }
  run(options) catch failure {
    return match failure {
      :refused(message) => report_error(2, message)
    }
  }

  0
}
