// The command line: reads the files, and prints the report.
import cli
import io
import printf
import system
import ./frame { Frame }
import ./grid { Color, Grid }
import ./report
import ./sheet { Sheet }
import ./survey { Percent, Survey }

// Locates source frames in a sprite sheet, and shows the touch-ups that only one side has.
// Exits with 0 if the two sides agree, 1 if they differ or a frame is unconfirmed, and 2 if there's
// an error.
data Options {
  sheet: cli.File,          // the finished sheet, as a text grid of palette numbers
  frames: FrameFiles,       // the source frames, one in each file
  tolerance: Percent = 25,  // how much of a frame a near match may differ in
  transparent: Color = 0,   // the palette number that means transparent
}

type FrameFiles = List<cli.File> where it.size > 0

Options is cli.Cli {
  sheet as "SHEET",
  frames as "FRAME",
  tolerance as "--tolerance PERCENT",
  transparent as "--transparent NUMBER"
}

type Failure { message: Text }

fn display_name(file: cli.File) -> Text { printf.replace_control_chars(file.text()) }

fn read_grid(file: cli.File, transparent: Color) -> Grid {
  text = io.read_text(file.path()) catch e { fail Failure { message: e.unquoted() } }
  grid.parse(text, transparent) catch e {
    fail Failure { message: "{display_name(file)}: {e.message()}" }
  }
}

// A pattern such as *.txt can include the sheet, which would then account for all of its own art.
fn read_frame(file: cli.File, options: Options) -> Frame {
  picture = read_grid(file, options.transparent)
  is_sheet = io.is_same_file(file.path(), options.sheet.path()) catch e {
    fail Failure { message: e.unquoted() }
  }

  name = display_name(file)
  if is_sheet {
    fail Failure { message: "{name}: this is the sheet, so it can't be a frame too" }
  }

  Frame(name, picture)
}

fn run(options: Options) -> u8 {
  sheet = Sheet(read_grid(options.sheet, options.transparent))
  frames = options.frames.map(file => read_frame(file, options))
  survey = Survey(sheet, frames, options.tolerance)
  output = report.render(display_name(options.sheet), sheet.picture, frames, survey)
  io.with_stdout(add => add(output)) catch e {
    fail Failure { message: "the report is incomplete: {e}" }
  }

  if survey.is_in_sync() { 0 } else { 1 }
}

fn main() -> u8 {
  options = cli.read<Options>("spritematch") catch e { return cli.report(e) }
  run(options) catch failure {
    io.report(2, "spritematch: {system.unquoted_line(failure.message)}")
  }
}
