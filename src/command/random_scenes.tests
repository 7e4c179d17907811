// Random sheets, whose reports are read back, and whose copies are compared with a plain model's.
import server/scenarios { CommandResult, run_command, write_file }
import ../board { Percent }
import ../fixtures { grid_text }
import ../generators
import ../grid { Color }
import ../main { all_files, files_since, with_tool, write_sketch }
import ../model
import ../plain_carry
import ../report_audit
import ../report_reader { frame_names }

// 0, or the number of a color that random pictures have.
type Number = Int where 0 <= it <= 4

// The number that means transparent on each side.
data Transparency { sheet: Number = 0, frames: Number = 0 }

fn Transparency.options(self) -> Text {
  (if @frames == 0 { "" } else { " --transparent {@frames}" })
    + if @sheet == @frames { "" } else { " --sheet-transparent {@sheet}" }
}

fn picture_text(picture: model.Picture, transparent: Int) -> Text {
  grid_text(model.sketch(picture)).replace("0", "{transparent}")
}

// Writes the files, and returns the arguments that compare them.
fn write_scene(scene: model.Scene, numbers: Transparency) -> Text {
  names = frame_names[..scene.frames.size]
  write_file("sheet", picture_text(scene.sheet, numbers.sheet))
  for at, name in names {
    write_file(name, picture_text(scene.frames[at], numbers.frames))
  }

  "sheet {names.join(" ")}{numbers.options()}"
}

fn check_carrying(
  scene: model.Scene,
  tolerance: Percent,
  to_sheet: Bool,
  numbers: Transparency = Transparency {},
) {
  names = frame_names[..scene.frames.size]
  command = "{write_scene(scene, numbers)} --tolerance {tolerance}"
  before = all_files()
  transparent = if to_sheet { numbers.sheet } else { numbers.frames }
  plain = run_command(command)
  expected =
    plain_carry.carry(report_reader.read(plain.stdout), scene, tolerance, to_sheet, transparent)
  carried = expected.carried
  total = "Wrote new: {carried.size} carried, {expected.lines.size - carried.size} skipped."
  expect run_command(command + if to_sheet { " --new-sheet new" } else { " --new-frames new" })
    == CommandResult {
      ..plain,
      stdout: "{plain.stdout}\n{(expected.lines + [total]).join("\n")}\n",
    }

  copies: List<(Text, model.Picture)> = if to_sheet {
    [("new", expected.scene.sheet)]
  } else {
    carried.map(place => ("new/{names[place.frame]}", expected.scene.frames[place.frame]))
  }

  expect files_since(before)
    == copies.map(((path, picture)) => (path, picture_text(picture, transparent)))
  expect carried.all(place => plain_carry.agree(place, scene, expected.scene))
  if not to_sheet {
    for (path, _) in copies {
      expect run_command("sheet {path}{numbers.options()}").stdout.contains("{path}: exact match")
    }
  }
}

test "the sheet can be rebuilt from the frames and the report" (
  seed: u64,
  kind: generators.Kind,
  tolerance: Percent,
) with scenarios {
  scene = kind.random(seed)
  with_tool(() => {
    names = frame_names[..scene.frames.size]
    write_sketch("sheet", model.sketch(scene.sheet))
    for at, name in names { write_sketch(name, model.sketch(scene.frames[at])) }
    result = run_command("sheet {names.join(" ")} --tolerance {tolerance}")
    expect result.stderr == ""

    report = report_reader.read(result.stdout)
    report_audit.check_frames(report, scene, tolerance)
    report_audit.check_regions(report, scene)
    report_audit.check_totals(report)
    report_audit.check_unconfirmed(report, scene)

    // Whatever an artist would have to look at makes the exit code 1.
    has_differences = [
      ": near match",
      ": not found",
      "Sheet regions with no source:",
      "Unconfirmed: ",
    ].any(words => result.stdout.contains(words))
    expect result.exit_code == if has_differences { 1 } else { 0 }
  })
}

test "renumbering the sheet's transparent pixels changes neither the report nor the exit code" (
  seed: u64,
  kind: generators.Kind,
  tolerance: Percent,
  number: Color,
) with scenarios {
  drawn = kind.random(seed)

  // A low number is one that the frames may use as a color.
  unused = each(Int(number % 5), max(Int(number), 5))
  scene = model.Scene { ..drawn, sheet: generators.with_number_freed(drawn.sheet, unused) }
  with_tool(() => {
    command = "{write_scene(scene, Transparency {})} --tolerance {tolerance}"
    before = run_command(command)
    write_file("sheet", picture_text(scene.sheet, unused))
    expect before.stderr == "" and run_command("{command} --sheet-transparent {unused}") == before
  })
}

test "what's carried is what a plain model carries, and then agrees" (
  seed: u64,
  kind: generators.Kind,
  tolerance: Percent,
  to_sheet: Bool,
) with scenarios {
  with_tool(() => check_carrying(kind.random(seed), tolerance, to_sheet))
}

test "carrying follows the plain model where a sprite has variants" (seed: u64, to_sheet: Bool)
    with scenarios {
  with_tool(() => check_carrying(generators.random_variants(seed), 25, to_sheet))
}

test "carrying follows the plain model where poses differ in the pixel that's touched up" (
  seed: u64,
) with scenarios {
  with_tool(() => check_carrying(generators.random_poses(seed), 25, to_sheet: true))
}

test "carrying follows the plain model where tiles are alike, and a match may have a rival" (
  seed: u64,
  share: u8,
  to_sheet: Bool,
) with scenarios {
  with_tool(() => check_carrying(generators.random_similar_tiles(seed), 10 + share % 30, to_sheet))
}

test "carrying follows the plain model where one side's transparent number is the other's color" (
  seed: u64,
  to_sheet: Bool,
  numbers: Transparency,
) with scenarios {
  drawn = generators.random_variants(seed)
  scene = model.Scene {
    sheet: generators.with_number_freed(drawn.sheet, numbers.sheet),
    frames: drawn.frames.map(frame => generators.with_number_freed(frame, numbers.frames)),
  }

  with_tool(() => check_carrying(scene, 25, to_sheet, numbers))
}
