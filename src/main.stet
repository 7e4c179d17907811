// The command line: reads the files, and prints the report.
import cli
import io
import printf
import system
import ./grid { Color, Grid }

// Locates source frames in a sprite sheet, and shows the touch-ups that only one side has.
data Options {
  sheet: cli.File,         // the finished sheet, as a text grid of palette numbers
  frames: FrameFiles,      // the source frames, one in each file
  transparent: Color = 0,  // the palette number that means transparent
}

type FrameFiles = List<cli.File> where it.size > 0

Options is cli.Cli {
  sheet as "SHEET", frames as "FRAME", transparent as "--transparent NUMBER"
}

type Failure { message: Text }

fn display_name(file: cli.File) -> Text { printf.replace_control_chars(file.text()) }

fn read_grid(file: cli.File, transparent: Color) -> Grid {
  text = io.read_text(file.path()) catch e { fail Failure { message: e.unquoted() } }
  grid.parse(text, transparent) catch e {
    fail Failure { message: "{display_name(file)}: {e.message()}" }
  }
}

fn run(options: Options) -> u8 {
  var output = ""
  for file in [options.sheet] + options.frames {
    picture = read_grid(file, options.transparent)
    output.add("{display_name(file)}: {picture.width}x{picture.height()}\n")
  }

  io.with_stdout(add => add(output)) catch e {
    fail Failure { message: "the report is incomplete: {e}" }
  }

  0
}

fn main() -> u8 {
  options = cli.read<Options>("spritematch") catch e { return cli.report(e) }
  run(options) catch failure {
    io.report(2, "spritematch: {system.unquoted_line(failure.message)}")
  }
}
