// The command line: reads the files, writes any copies, and prints the report.
import cli
import io
import printf
import system
import ./board { Percent }
import ./carry { Transfer }
import ./frame { Frame }
import ./grid { Color, Grid }
import ./output { NewFile }
import ./report
import ./sheet { Sheet }
import ./survey { Survey }

// Locates source frames in a sprite sheet, and shows the touch-ups that only one side has.
// Exits with 0 if the two sides agree, 1 if they differ or a frame is unconfirmed, and 2 if there's
// an error.
data Options {
  sheet: cli.File,            // the finished sheet, as a text grid of palette numbers
  frames: FrameFiles,         // the source frames, one in each file
  tolerance: Percent = 25,    // how much of a frame a near match may differ in
  transparent: Color = 0,     // the palette number that means transparent
  sheet_transparent: Color?,  // the same for the sheet, so --transparent is only for the frames
  new_frames: cli.File?,      // make this folder of frame copies, with the sheet's touch-ups
  new_sheet: cli.File?,       // write this copy of the sheet, with the frames' touch-ups
} where new_frames is none or new_sheet is none, "--new-frames and --new-sheet can't both be given"

type FrameFiles = List<cli.File> where it.size > 0

Options is cli.Cli {
  sheet as "SHEET",
  frames as "FRAME",
  tolerance as "--tolerance PERCENT",
  transparent as "--transparent NUMBER",
  sheet_transparent as "--sheet-transparent NUMBER",
  new_frames as "--new-frames FOLDER",
  new_sheet as "--new-sheet FILE"
}

type Failure { message: Text }

fn display_name(file: cli.File) -> Text { printf.replace_control_chars(file.text()) }

fn read_grid(file: cli.File, transparent: Color, known_number: Color? = none) -> Grid {
  text = io.read_text(file.path()) catch e { fail Failure { message: e.unquoted() } }
  grid.parse(text, transparent, known_number) catch e {
    fail Failure { message: "{display_name(file)}: {e.message()}" }
  }
}

fn read_sheet(options: Options) -> Sheet {
  own_number = options.sheet_transparent
  Sheet(read_grid(options.sheet, own_number else options.transparent, known_number: own_number))
}

// A pattern such as *.txt can include the sheet, which would then account for all of its own art.
fn read_frame(file: cli.File, options: Options) -> Frame {
  picture = read_grid(file, options.transparent)
  is_sheet = io.is_same_file(file.path(), options.sheet.path()) catch e {
    fail Failure { message: e.unquoted() }
  }

  name = display_name(file)
  if is_sheet {
    fail Failure { message: "{name}: this is the sheet, so it can't be a frame too" }
  }

  Frame(name, picture)
}

// This comes before the search, which can be long.
fn check_destination(options: Options) {
  if options.new_sheet is some(file) { check_is_free(file) }
  if options.new_frames is some(folder) {
    check_is_free(folder)
    check_names_of_copies(options.frames)
  }
}

fn check_names_of_copies(files: [cli.File]) {
  var names = Set<Text>()
  for file in files {
    name = name_of_copy(file)
    if names.has(name) {
      fail Failure { message: "{display_name(file)}: this path would be in the new folder twice" }
    }

    names.add(name)
  }
}

fn check_is_free(file: cli.File) {
  is_taken = io.exists(file.path()) catch e { fail Failure { message: e.unquoted() } }
  if is_taken {
    fail Failure { message: "{display_name(file)}: already exists" }
  }
}

fn name_of_copy(file: cli.File) -> Text {
  output.name_inside(file.text()) else fail Failure {
    message: "{display_name(file)}: with --new-frames, a frame's path must be relative, with no .. part",
  }
}

// Writes the copies that were asked for, if any, and returns the lines that follow the report.
fn write_copies(options: Options, sheet: Sheet, frames: [Frame], survey: Survey) -> Text {
  proved require survey.is_true_of(frames, sheet)

  if options.new_frames is some(folder) {
    transfers = carry.to_frames(sheet, frames, survey)
    output.create_folder(folder.path(), frame_copies(options.frames, frames, transfers))
    report.render_transfers(display_name(folder), frames, transfers)
  } else if options.new_sheet is some(file) {
    transfers = carry.to_sheet(sheet, frames, survey)
    output.create_file(file.path(), sheet.picture.edited_text(carry.all_edits(transfers)))
    report.render_transfers(display_name(file), frames, transfers)
  } else {
    ""
  }
}

fn frame_copies(files: [cli.File], frames: [Frame], transfers: [Transfer]) -> List<NewFile> {
  transfers.filter_map(transfer => {
    :carried(edits) = transfer.verdict else return none
    frame = transfer.finding.frame
    NewFile { name: name_of_copy(files[frame]), text: frames[frame].picture.edited_text(edits) }
  })
}

fn run(options: Options) -> u8 {
  check_destination(options)
  sheet = read_sheet(options)
  frames = options.frames.map(file => read_frame(file, options))
  survey = Survey(sheet, frames, options.tolerance)
  carried = write_copies(options, sheet, frames, survey) catch io.Error(e) {
    fail Failure { message: e.unquoted() }
  }

  text = report.render(display_name(options.sheet), sheet.picture, frames, survey) + carried
  io.with_stdout(add => add(text)) catch e {
    fail Failure { message: "the report is incomplete: {e}" }
  }

  if survey.is_in_sync() { 0 } else { 1 }
}

fn main() -> u8 {
  claim never uses files except [files.read, output.create_file, output.create_folder]

  options = cli.read<Options>("spritematch") catch e { return cli.report(e) }
  run(options) catch failure {
    io.report(2, "spritematch: {system.unquoted_line(failure.message)}")
  }
}
