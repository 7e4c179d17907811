// Runs the real main on a simulated machine, for the tests in command/.
import server/scenarios { CommandResult, run_command, write_file }
import ./fixtures { grid_text }
import ./model
import ./plain_carry
import ./report_audit
import ./report_reader { frame_names }

pub fn with_tool(scene: fn()) {
  scenarios.run(
    main,
    autostart: false,
    files: [("sheet", "0 0 0\n0 1 2\n"), ("dash", "1 2\n")],
    scene,
  )
}

pub fn refusal(message: Str) -> CommandResult {
  CommandResult { exit_code: 2, stderr: "spritematch: {message}\n" }
}

pub fn write_sketch(path: Str, sketch: Str) { write_file(path, grid_text(sketch)) }

pub fn write_rows(path: Str, rows: [Str]) { write_sketch(path, rows.join("/")) }

pub type Files = Map<Text, List<u8>>

pub fn all_files() -> Files { scenarios.main_host().edit_disk(disk => disk.files) }

// Returns the path and the text of each file that's new, and checks that the others haven't
// changed.
pub fn files_since(before: Files) -> List<(Text, Text)> {
  after = all_files()
  expect before.all((path, contents) => after.get(path) == contents)
  added = after.keys().filter(path => not before.has(path)).sorted()
  added.map(path => (path, "{after[path].utf8_lossy()}"))
}

pub fn has_folder(path: Str) -> Bool {
  scenarios.main_host().edit_disk(disk => disk.is_folder(path))
}

test "the sheet can be rebuilt from the frames and the report" (
  seed: u64,
  kind: model.Kind,
  tolerance: Percent,
) with scenarios {
  scene = kind.random(seed)
  with_tool(() => {
    names = frame_names[..scene.frames.size]
    write_sketch("sheet", model.sketch(scene.sheet))
    for at, name in names { write_sketch(name, model.sketch(scene.frames[at])) }
    result = run_command("sheet {names.join(" ")} --tolerance {tolerance}")
    expect result.stderr == ""

    report = report_reader.read(result.stdout)
    report_audit.check_frames(report, scene, tolerance)
    report_audit.check_regions(report, scene)
    report_audit.check_totals(report)
    report_audit.check_unconfirmed(report, scene)

    // Whatever an artist would have to look at makes the exit code 1.
    has_differences = [
      ": near match",
      ": not found",
      "Sheet regions with no source:",
      "Unconfirmed: ",
    ].any(words => result.stdout.contains(words))
    expect result.exit_code == if has_differences { 1 } else { 0 }
  })
}

const readme: [u8] = embed "../README.md"

const example_files = embed "../example/"

test "the example prints what README.md shows" with scenarios {
  with_tool(() => {
    for (name, contents) in example_files { write_file(name, contents) }
    result = run_command("sheet.txt idle.txt walk.txt jump.txt")
    expect result.exit_code == 1 and readme.contains("```text\n{result.stdout}```")
  })
}

const round_trip_files = embed "../example/round_trip/"

test "the round trip in README.md ends with both sides in agreement" with scenarios {
  with_tool(() => {
    for (name, contents) in round_trip_files { write_file(name, contents) }
    for option in ["--new-frames out", "--new-sheet new.txt"] {
      command = "{option} sheet.txt hero.txt gem.txt"
      (_, some(lines)) = run_command(command).stdout.cut_text("source.\n\n") else panic("no copies")
      expect readme.contains("spritematch {command}\n") and readme.contains("```text\n{lines}```")
      write_file("gem.txt", scenarios.read_file("out/gem.txt") else panic("no gem"))
    }

    expect run_command("new.txt hero.txt gem.txt").exit_code == 0
  })
}

test "the two options can't both be given" with scenarios {
  with_tool(() => {
    before = all_files()
    result = run_command("sheet dash --new-frames out --new-sheet new")
    expect result.exit_code == 2 and result.stdout == "" and result.stderr.contains("both")
    expect not has_folder("out") and files_since(before).is_empty()
  })
}

test "a destination is refused if it's taken, or if the folder above is missing" with scenarios {
  with_tool(() => {
    write_file("art/notes", "")
    before = all_files()
    option = each("--new-frames", "--new-sheet")
    taken = each("sheet", "dash", "art", "art/notes", ".")
    expect run_command("sheet dash {option} {taken}") == refusal("{taken}: already exists")
    expect run_command("sheet dash {option} above/new")
      == refusal("above/new: no such file or folder")
    expect not has_folder("above") and files_since(before).is_empty()
  })
}

fn write_two_near_matches() {
  write_sketch("sheet", "1121.5655/2331.5776/1134.9.75")
  write_sketch("hero/idle", "1121/2331/1334")
  write_sketch("walk", "5655/5776/9775")
}

test "whichever step of the writing fails, nothing is printed or left behind" with scenarios {
  with_tool(() => {
    write_two_near_matches()
    before = all_files()
    command = "sheet hero/idle walk {each("--new-frames", "--new-sheet")} new"
    var failures = 0
    loop {
      scenarios.main_host().edit_disk(disk => { disk.failing_changes = [failures] })
      result = run_command(command)
      if result.exit_code != 2 {
        expect result.stdout.ends_with("Wrote new: 2 carried, 0 skipped.\n") and failures >= 3
        break
      }

      expect result.stdout == "" and result.stderr.starts_with("spritematch: new")
      expect not has_folder("new") and files_since(before).is_empty()
      failures += 1
    }
  })
}

test "of two runs that write to the same place, one is refused and spoils nothing" with scenarios {
  with_tool(() => {
    write_two_near_matches()
    (first, second) = (each("--new-frames", "--new-sheet"), each("--new-frames", "--new-sheet"))
    scenarios.check_concurrent("sheet hero/idle {first} new", "sheet walk {second} new")
  })
}

fn picture_text(picture: model.Picture, transparent: Int) -> Text {
  grid_text(model.sketch(picture)).replace("0", "{transparent}")
}

// 0, or the number of a color that random pictures have.
type Number = Int where 0 <= it <= 4

// The number that means transparent on each side.
data Transparency { sheet: Number = 0, frames: Number = 0 }

fn Transparency.options(self) -> Text {
  (if @frames == 0 { "" } else { " --transparent {@frames}" })
    + if @sheet == @frames { "" } else { " --sheet-transparent {@sheet}" }
}

// Writes the files, and returns the arguments that compare them.
fn write_scene(scene: model.Scene, numbers: Transparency) -> Text {
  names = frame_names[..scene.frames.size]
  write_file("sheet", picture_text(scene.sheet, numbers.sheet))
  for at, name in names {
    write_file(name, picture_text(scene.frames[at], numbers.frames))
  }

  "sheet {names.join(" ")}{numbers.options()}"
}

fn check_carrying(
  scene: model.Scene,
  tolerance: Percent,
  to_sheet: Bool,
  numbers: Transparency = Transparency {},
) {
  names = frame_names[..scene.frames.size]
  command = "{write_scene(scene, numbers)} --tolerance {tolerance}"
  before = all_files()
  transparent = if to_sheet { numbers.sheet } else { numbers.frames }
  plain = run_command(command)
  expected =
    plain_carry.carry(report_reader.read(plain.stdout), scene, tolerance, to_sheet, transparent)
  carried = expected.carried
  total = "Wrote new: {carried.size} carried, {expected.lines.size - carried.size} skipped."
  expect run_command(command + if to_sheet { " --new-sheet new" } else { " --new-frames new" })
    == CommandResult {
      ..plain,
      stdout: "{plain.stdout}\n{(expected.lines + [total]).join("\n")}\n",
    }

  copies: List<(Text, model.Picture)> = if to_sheet {
    [("new", expected.scene.sheet)]
  } else {
    carried.map(place => ("new/{names[place.frame]}", expected.scene.frames[place.frame]))
  }

  expect files_since(before)
    == copies.map(((path, picture)) => (path, picture_text(picture, transparent)))
  expect carried.all(place => plain_carry.agree(place, scene, expected.scene))
  if not to_sheet {
    for (path, _) in copies {
      expect run_command("sheet {path}{numbers.options()}").stdout.contains("{path}: exact match")
    }
  }
}

test "what's carried is what a plain model carries, and then agrees" (
  seed: u64,
  kind: model.Kind,
  tolerance: Percent,
  to_sheet: Bool,
) with scenarios {
  with_tool(() => check_carrying(kind.random(seed), tolerance, to_sheet))
}

test "so it is where a sprite has variants" (seed: u64, to_sheet: Bool) with scenarios {
  with_tool(() => check_carrying(model.random_variants(seed), 25, to_sheet))
}

test "so it is where poses differ in the pixel that's touched up" (seed: u64) with scenarios {
  with_tool(() => check_carrying(model.random_poses(seed), 25, to_sheet: true))
}

test "so it is where tiles are alike, and a match may have a rival" (
  seed: u64,
  share: u8,
  to_sheet: Bool,
) with scenarios {
  with_tool(() => check_carrying(model.random_similar_tiles(seed), 10 + share % 30, to_sheet))
}

test "so it is where one side's transparent number is a color on the other" (
  seed: u64,
  to_sheet: Bool,
  numbers: Transparency,
) with scenarios {
  drawn = model.random_variants(seed)
  scene = model.Scene {
    sheet: model.with_number_freed(drawn.sheet, numbers.sheet),
    frames: drawn.frames.map(frame => model.with_number_freed(frame, numbers.frames)),
  }

  with_tool(() => check_carrying(scene, 25, to_sheet, numbers))
}

test "renumbering the sheet's transparent pixels changes neither the report nor the exit code" (
  seed: u64,
  kind: model.Kind,
  tolerance: Percent,
  number: Color,
) with scenarios {
  drawn = kind.random(seed)

  // A low number is one that the frames may use as a color.
  unused = each(Int(number % 5), max(Int(number), 5))
  scene = model.Scene { ..drawn, sheet: model.with_number_freed(drawn.sheet, unused) }
  with_tool(() => {
    command = "{write_scene(scene, Transparency {})} --tolerance {tolerance}"
    before = run_command(command)
    write_file("sheet", picture_text(scene.sheet, unused))
    expect before.stderr == "" and run_command("{command} --sheet-transparent {unused}") == before
  })
}

test "a tile isn't carried from another's cell while its own is closer" with scenarios {
  with_tool(() => {
    write_rows("sheet.txt", [
      "111111111111111111111111",
      "252322232223266322232223",
      "252322232223266322232223",
      "111111111111111111111111",
      "239223222322232223292322",
      "232223222322232223222322",
    ])
    write_sketch("torch.txt", "11111111/25232223/25232223/11111111/23222322/23222322")
    write_sketch("window.txt", "11111111/22232663/22232663/11111111/23222322/23222322")
    write_sketch("wall.txt", "11111111/22232223/22232223/11111111/23222322/23222322")
    before = all_files()
    expect run_command("--new-frames out sheet.txt torch.txt window.txt wall.txt")
      == CommandResult {
        exit_code: 1,
        stdout: """
          Sheet sheet.txt is 24x6. Positions are x,y from 0,0 at the top left.

          torch.txt: near match
            at 16,0 size 8x6, not flipped, same colors
              3 changed pixels, in a map whose top left is 16,0:
                o o o o o o
                o X o o o o
                o X o o o o
                o o o o o o
                o o o X o o
                o o o o o o
              X sheet 17,1 is 2, frame 1,1 is 5 (merged with the frame's color 2)
              X sheet 17,2 is 2, frame 1,2 is 5 (merged with the frame's color 2)
              X sheet 19,4 is 9, frame 3,4 is 2
          window.txt: exact match
            at 8,0 size 8x6, not flipped, same colors
          wall.txt: exact match
            at 4,0 size 8x6, not flipped, same colors
              shares pixels with window.txt

          Sheet regions with no source:
            at 0,0 size 4x6, 24 pixels, touches wall.txt

          In the maps: + only in the sheet, - only in the frame, X another color, o unchanged, . transparent
          3 frames: 2 exact, 1 near, 0 not found. 1 region with no source.

          Skipped torch.txt at 16,0: may belong at 0,0
          Wrote out: 0 carried, 1 skipped.

          """,
      }

    expect has_folder("out") and files_since(before).is_empty()
  })
}

test "a closer place that's all accounted for is no rival" with scenarios {
  with_tool(() => {
    write_rows("sheet.txt", [
      "111111111111111108",
      "252322232223222300",
      "252322232223222300",
      "111111111111111100",
      "239993222322232200",
      "232223222322232200",
    ])
    write_sketch("torch.txt", "11111111/25232223/25232223/11111111/23222322/23222322")
    write_sketch("wall.txt", "11111111/22232223/22232223/11111111/23222322/23222322")
    before = all_files()
    expect run_command("--new-frames out sheet.txt torch.txt wall.txt") == CommandResult {
      exit_code: 1,
      stdout: """
        Sheet sheet.txt is 18x6. Positions are x,y from 0,0 at the top left.

        torch.txt: near match
          at 0,0 size 8x6, not flipped, same colors
            3 changed pixels, in a map whose top left is 0,2:
              o o o o o o o
              o o o o o o o
              o o X X X o o
              o o o o o o o
            X sheet 2,4 is 9, frame 2,4 is 2
            X sheet 3,4 is 9, frame 3,4 is 2
            X sheet 4,4 is 9, frame 4,4 is 2
        wall.txt: exact match
          at 8,0 size 8x6, not flipped, same colors

        Sheet regions with no source:
          at 17,0 size 1x1, 1 pixel

        In the maps: + only in the sheet, - only in the frame, X another color, o unchanged, . transparent
        2 frames: 1 exact, 1 near, 0 not found. 1 region with no source.

        Carried torch.txt at 0,0: 3 pixels
        Wrote out: 1 carried, 0 skipped.

        """,
    }

    copied = grid_text("11111111/25232223/25232223/11111111/23999322/23222322")
    expect files_since(before) == [("out/torch.txt", copied)]
  })
}

test "a tile that slid off the grid isn't carried while its cell has art with no source"
    with scenarios {
  with_tool(() => {
    write_rows("sheet.txt", [
      "111111111111",
      "222222229222",
      "344333333333",
      "144111111111",
      "222222222229",
      "333333333333",
    ])
    write_sketch("knot.txt", "111111/222222/344333/144111/222222/333333")
    write_sketch("plank.txt", "111111/222222/333333/111111/222222/333333")
    before = all_files()
    expect run_command("--new-frames out sheet.txt knot.txt plank.txt") == CommandResult {
      exit_code: 1,
      stdout: """
        Sheet sheet.txt is 12x6. Positions are x,y from 0,0 at the top left.

        knot.txt: exact match
          at 0,0 size 6x6, not flipped, same colors
        plank.txt: near match
          at 5,0 size 6x6, not flipped, same colors
            shares pixels with knot.txt
            1 changed pixel, in a map whose top left is 6,0:
              o o o o o
              o o X o o
              o o o o o
              o o o o o
            X sheet 8,1 is 9, frame 3,1 is 2

        Sheet regions with no source:
          at 11,0 size 1x6, 6 pixels, touches plank.txt

        In the maps: + only in the sheet, - only in the frame, X another color, o unchanged, . transparent
        2 frames: 1 exact, 1 near, 0 not found. 1 region with no source.

        Skipped plank.txt at 5,0: may belong at 6,0
        Wrote out: 0 carried, 1 skipped.

        """,
    }

    expect has_folder("out") and files_since(before).is_empty()
  })
}

test "a new sheet takes a match that stands alone, and skips its variant that has a rival"
    with scenarios {
  with_tool(() => {
    write_rows("sheet.txt", [
      "1111111111110111111",
      "2222222292220222922",
      "3443333333330333333",
      "1441111111110111111",
      "2222222222290222222",
      "3333333333330333333",
    ])
    write_sketch("knot.txt", "111111/222222/344333/144111/222222/333333")
    write_sketch("plank.txt", "111111/222222/333333/111111/222222/333333")
    before = all_files()
    expect run_command("--new-sheet new.txt sheet.txt knot.txt plank.txt") == CommandResult {
      exit_code: 1,
      stdout: """
        Sheet sheet.txt is 19x6. Positions are x,y from 0,0 at the top left.

        knot.txt: exact match
          at 0,0 size 6x6, not flipped, same colors
        plank.txt: near match
          at 13,0 size 6x6, not flipped, same colors
            1 changed pixel, in a map whose top left is 14,0:
              o o o o o
              o o X o o
              o o o o o
              o o o o o
            X sheet 16,1 is 9, frame 3,1 is 2

        Sheet regions with no source:
          at 5,0 size 6x6, resembles plank.txt, not flipped, same colors
            shares pixels with knot.txt
            1 changed pixel, in a map whose top left is 6,0:
              o o o o o
              o o X o o
              o o o o o
              o o o o o
            X sheet 8,1 is 9, frame 3,1 is 2
          at 11,0 size 1x6, 6 pixels, touches plank.txt

        In the maps: + only in the sheet, - only in the frame, X another color, o unchanged, . transparent
        2 frames: 1 exact, 1 near, 0 not found. 2 regions with no source.

        Carried plank.txt at 13,0: 1 pixel
        Skipped plank.txt at 5,0: may belong at 6,0
        Wrote new.txt: 1 carried, 1 skipped.

        """,
    }

    copied = [
      "1111111111110111111",
      "2222222292220222222",
      "3443333333330333333",
      "1441111111110111111",
      "2222222222290222222",
      "3333333333330333333",
    ]

    expect files_since(before) == [("new.txt", grid_text(copied.join("/")))]
  })
}
