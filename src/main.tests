// Runs the real main on a simulated machine, for the tests in command/.
import server/scenarios { CommandResult, run_command, write_file }
import ./fixtures { grid_text }
import ./model
import ./plain_carry
import ./report_audit
import ./report_reader { frame_names }

pub fn with_tool(scene: fn()) {
  scenarios.run(
    main,
    autostart: false,
    files: [("sheet", "0 0 0\n0 1 2\n"), ("dash", "1 2\n")],
    scene,
  )
}

pub fn refusal(message: Str) -> CommandResult {
  CommandResult { exit_code: 2, stderr: "spritematch: {message}\n" }
}

pub fn write_sketch(path: Str, sketch: Str) { write_file(path, grid_text(sketch)) }

pub fn write_rows(path: Str, rows: [Str]) { write_sketch(path, rows.join("/")) }

pub type Files = Map<Text, List<u8>>

pub fn all_files() -> Files { scenarios.main_host().edit_disk(disk => disk.files) }

// Returns the path and the text of each file that's new, and checks that the others haven't
// changed.
pub fn files_since(before: Files) -> List<(Text, Text)> {
  after = all_files()
  expect before.all((path, contents) => after.get(path) == contents)
  added = after.keys().filter(path => not before.has(path)).sorted()
  added.map(path => (path, "{after[path].utf8_lossy()}"))
}

pub fn has_folder(path: Str) -> Bool {
  scenarios.main_host().edit_disk(disk => disk.is_folder(path))
}

test "the sheet can be rebuilt from the frames and the report" (
  seed: u64,
  kind: model.Kind,
  tolerance: Percent,
) with scenarios {
  scene = kind.random(seed)
  with_tool(() => {
    names = frame_names[..scene.frames.size]
    write_sketch("sheet", model.sketch(scene.sheet))
    for at, name in names { write_sketch(name, model.sketch(scene.frames[at])) }
    result = run_command("sheet {names.join(" ")} --tolerance {tolerance}")
    expect result.stderr == ""

    report = report_reader.read(result.stdout)
    report_audit.check_frames(report, scene, tolerance)
    report_audit.check_regions(report, scene)
    report_audit.check_totals(report)
    report_audit.check_unconfirmed(report, scene)

    // Whatever an artist would have to look at makes the exit code 1.
    has_differences = [
      ": near match",
      ": not found",
      "Sheet regions with no source:",
      "Unconfirmed: ",
    ].any(words => result.stdout.contains(words))
    expect result.exit_code == if has_differences { 1 } else { 0 }
  })
}

const readme: [u8] = embed "../README.md"

const example_files = embed "../example/"

test "the example prints what README.md shows" with scenarios {
  with_tool(() => {
    for (name, contents) in example_files { write_file(name, contents) }
    result = run_command("sheet.txt idle.txt walk.txt jump.txt")
    expect result.exit_code == 1 and readme.contains("```text\n{result.stdout}```")
  })
}

const round_trip_files = embed "../example/round_trip/"

test "the round trip in README.md ends with both sides in agreement" with scenarios {
  with_tool(() => {
    for (name, contents) in round_trip_files { write_file(name, contents) }
    for option in ["--new-frames out", "--new-sheet new.txt"] {
      command = "{option} sheet.txt hero.txt gem.txt"
      (_, some(lines)) = run_command(command).stdout.cut_text("source.\n\n") else panic("no copies")
      expect readme.contains("spritematch {command}\n") and readme.contains("```text\n{lines}```")
      write_file("gem.txt", scenarios.read_file("out/gem.txt") else panic("no gem"))
    }

    expect run_command("new.txt hero.txt gem.txt").exit_code == 0
  })
}

test "--new-frames writes a copy that matches exactly, and won't write it again" with scenarios {
  with_tool(() => {
    write_sketch("sheet.txt", ".111..565/16861.686/18661.767/.111...../17971..../..1.1....")
    write_sketch("gem.txt", "565/686/767")
    write_file(
      "hero/jump.txt",
      """
        # jump, second draft
        . . 1 1 1 . .
        . 1 2 2 2 1 . # eyes
        . 1 2 2 3 1 .
        . . 1 1 1 . .
        . 1 4 4 4 1 .
        . 1 . . . 1 .

        """,
    )

    before = all_files()
    expect run_command("--new-frames out sheet.txt hero/jump.txt gem.txt") == CommandResult {
      exit_code: 1,
      stdout: """
        Sheet sheet.txt is 9x6. Positions are x,y from 0,0 at the top left.

        hero/jump.txt: near match (trimmed left 1, right 1)
          at 0,0 size 5x6, flipped horizontally, colors 2->6 3->8 4->7
            4 changed pixels, in a map whose top left is 0,0:
              . o o o .
              o o X o o
              o o o o o
              . o o o .
              o o X o o
              - . + . o
            X sheet 2,1 is 8, frame 3,1 is 2 (which became 6 elsewhere)
            X sheet 2,4 is 9, frame 3,4 is 4 (which became 7 elsewhere)
            - sheet 0,5 is transparent, frame 5,5 is 1
            + sheet 2,5 is 1, frame 3,5 is transparent
        gem.txt: exact match
          at 6,0 size 3x3, not flipped, same colors

        In the maps: + only in the sheet, - only in the frame, X another color, o unchanged, . transparent
        2 frames: 1 exact, 1 near, 0 not found. 0 regions with no source.

        Carried hero/jump.txt at 0,0: 4 pixels
        Wrote out: 1 carried, 0 skipped.

        """,
    }

    expect run_command("sheet.txt out/hero/jump.txt gem.txt") == CommandResult {
      stdout: """
        Sheet sheet.txt is 9x6. Positions are x,y from 0,0 at the top left.

        out/hero/jump.txt: exact match (trimmed left 1, right 1)
          at 0,0 size 5x6, flipped horizontally, colors 2->6 3->8 4->7
        gem.txt: exact match
          at 6,0 size 3x3, not flipped, same colors

        2 frames: 2 exact, 0 near, 0 not found. 0 regions with no source.

        """,
    }

    expect run_command("--new-frames out sheet.txt hero/jump.txt gem.txt")
      == refusal("out: already exists")
    copied = """
      # jump, second draft
      . . 1 1 1 . .
      . 1 2 3 2 1 . # eyes
      . 1 2 2 3 1 .
      . . 1 1 1 . .
      . 1 4 9 4 1 .
      . 1 . 1 . . .

      """
    expect files_since(before) == [("out/hero/jump.txt", copied)]
  })
}

test "--new-frames carries identical frames, and skips shared pixels and coincidences"
    with scenarios {
  with_tool(() => {
    write_sketch(
      "sheet.txt",
      ".111..1221.77778/12321.2342.77679/.141..2442....../15351.1231....../.1.11...........",
    )
    write_sketch("a.txt", ".111./12321/.141./15551/.1.11")
    write_sketch("b.txt", ".111./12321/.141./15551/.1.11")
    write_sketch("c.txt", "3221/2342/2442/1231")
    write_sketch("d.txt", "1221/2342/2442/1234")
    write_sketch("e.txt", "7777/7777")
    before = all_files()
    expect run_command("--new-frames out sheet.txt a.txt b.txt c.txt d.txt e.txt")
      == CommandResult {
        exit_code: 1,
        stdout: """
          Sheet sheet.txt is 16x5. Positions are x,y from 0,0 at the top left.

          a.txt: near match
            at 0,0 size 5x5, not flipped, same colors
              1 changed pixel, in a map whose top left is 0,1:
                o o o o o
                . o o o .
                o o X o o
                . o . o o
              X sheet 2,3 is 3, frame 2,3 is 5
          b.txt: near match
            at 0,0 size 5x5, not flipped, same colors
              shares pixels with a.txt
              1 changed pixel, in a map whose top left is 0,1:
                o o o o o
                . o o o .
                o o X o o
                . o . o o
              X sheet 2,3 is 3, frame 2,3 is 5
          c.txt: near match
            at 6,0 size 4x4, not flipped, same colors
              1 changed pixel, in a map whose top left is 6,0:
                X o o
                o o o
                o o o
              X sheet 6,0 is 1, frame 0,0 is 3
          d.txt: near match
            at 6,0 size 4x4, not flipped, same colors
              shares pixels with c.txt
              1 changed pixel, in a map whose top left is 7,1:
                o o o
                o o o
                o o X
              X sheet 9,3 is 1, frame 3,3 is 4
          e.txt: near match
            at 11,0 size 4x2, not flipped, same colors
              may be a coincidence: it has little detail and touches other art
              1 changed pixel, in a map whose top left is 11,0:
                o o o o
                o o X o
              X sheet 13,1 is 6, frame 2,1 is 7

          Sheet regions with no source:
            at 15,0 size 1x2, 2 pixels, touches e.txt

          In the maps: + only in the sheet, - only in the frame, X another color, o unchanged, . transparent
          5 frames: 0 exact, 5 near, 0 not found. 1 region with no source.

          Carried a.txt at 0,0: 1 pixel
          Carried b.txt at 0,0: 1 pixel
          Skipped c.txt at 6,0: shared pixels
          Skipped d.txt at 6,0: shared pixels
          Skipped e.txt at 11,0: may be a coincidence
          Wrote out: 2 carried, 3 skipped.

          """,
      }

    copied = grid_text(".111./12321/.141./15351/.1.11")
    expect files_since(before) == [("out/a.txt", copied), ("out/b.txt", copied)]
  })
}

test "the folder is made even if nothing is carried" with scenarios {
  with_tool(() => {
    before = all_files()
    report = run_command("sheet dash").stdout
    expect run_command("sheet dash --new-frames out")
      == CommandResult { stdout: report + "\nWrote out: 0 carried, 0 skipped.\n" }
    expect has_folder("out") and files_since(before).is_empty()
  })
}

test "--new-frames refuses a path that could lead out of the folder, or is there twice"
    with scenarios {
  with_tool(() => {
    for name in ["sheet.txt", "gem.txt", "art/other.txt"] { write_sketch(name, "565/686/767") }
    before = all_files()
    outside = each("art/../gem.txt", "/here/gem.txt")
    expect run_command("--new-frames out sheet.txt {outside}")
      == refusal("{outside}: with --new-frames, a frame's path must be relative, with no .. part")

    again = each("art/other.txt", "./art//other.txt")
    expect run_command("--new-frames out sheet.txt art/other.txt gem.txt {again}")
      == refusal("{again}: this path would be in the new folder twice")
    expect not has_folder("out") and files_since(before).is_empty()
  })
}

test "--new-sheet writes a copy in which a sprite and its variant match exactly" with scenarios {
  with_tool(() => {
    write_sketch(
      "sheet.txt",
      ".111...111...111./12321.12821.14321/.141...141...121./15551.17771.15551/.1.11.11.1...1.11",
    )
    write_sketch("hero.txt", ".111./12321/.141./15351/.1.11")
    before = all_files()
    expect run_command("--new-sheet new.txt sheet.txt hero.txt") == CommandResult {
      exit_code: 1,
      stdout: """
        Sheet sheet.txt is 17x5. Positions are x,y from 0,0 at the top left.

        hero.txt: near match
          at 0,0 size 5x5, not flipped, same colors
            1 changed pixel, in a map whose top left is 0,1:
              o o o o o
              . o o o .
              o o X o o
              . o . o o
            X sheet 2,3 is 5, frame 2,3 is 3

        Sheet regions with no source:
          at 6,0 size 5x5, resembles hero.txt, flipped horizontally, colors 3->8 5->7
            1 changed pixel, in a map whose top left is 6,1:
              o o o o o
              . o o o .
              o o X o o
              o o . o .
            X sheet 8,3 is 7, frame 2,3 is 3 (which became 8 elsewhere)
          at 12,0 size 5x5, resembles hero.txt, not flipped, colors 2->4 4->2
            2 changed pixels, in a map whose top left is 12,0:
              . o o o .
              o o o X o
              . o o o .
              o o X o o
              . o . o o
            X sheet 15,1 is 2, frame 3,1 is 2 (which became 4 elsewhere)
            X sheet 14,3 is 5, frame 2,3 is 3

        In the maps: + only in the sheet, - only in the frame, X another color, o unchanged, . transparent
        1 frame: 0 exact, 1 near, 0 not found. 2 regions with no source.

        Carried hero.txt at 0,0: 1 pixel
        Carried hero.txt at 6,0: 1 pixel
        Wrote new.txt: 2 carried, 0 skipped.

        """,
    }

    expect run_command("new.txt hero.txt") == CommandResult {
      exit_code: 1,
      stdout: """
        Sheet new.txt is 17x5. Positions are x,y from 0,0 at the top left.

        hero.txt: exact match
          at 0,0 size 5x5, not flipped, same colors
          at 6,0 size 5x5, flipped horizontally, colors 3->8 5->7

        Sheet regions with no source:
          at 12,0 size 5x5, resembles hero.txt, not flipped, colors 2->4 4->2
            2 changed pixels, in a map whose top left is 12,0:
              . o o o .
              o o o X o
              . o o o .
              o o X o o
              . o . o o
            X sheet 15,1 is 2, frame 3,1 is 2 (which became 4 elsewhere)
            X sheet 14,3 is 5, frame 2,3 is 3

        In the maps: + only in the sheet, - only in the frame, X another color, o unchanged, . transparent
        1 frame: 1 exact, 0 near, 0 not found. 1 region with no source.

        """,
    }

    copied = grid_text(
      ".111...111...111./12321.12821.14321/.141...141...121./15351.17871.15551/.1.11.11.1...1.11"
    )

    expect files_since(before) == [("new.txt", copied)]
  })
}

test "--new-sheet says why it skips a match" with scenarios {
  with_tool(() => {
    write_sketch(
      "sheet.txt",
      "111101222100020030787/163101300000024530898/166101400000025430787/133101509999026600090/000001200000046650099",
    )
    write_sketch("box.txt", "1111/1231/1221/6331")
    write_sketch("crane.txt", "12221/13000/14400/15000/12000")
    write_sketch("cup.txt", "2003/2453/2543/0660/4665")
    write_sketch("key.txt", "7870/8980/7870/0900/0998")
    before = all_files()
    expect run_command("--new-sheet new.txt sheet.txt box.txt crane.txt cup.txt key.txt")
      == CommandResult {
        exit_code: 1,
        stdout: """
          Sheet sheet.txt is 21x5. Positions are x,y from 0,0 at the top left.

          box.txt: near match
            at 0,0 size 4x4, not flipped, colors 2->6
              1 changed pixel, in a map whose top left is 0,1:
                o o o
                o o o
                X o o
              X sheet 0,3 is 1, frame 0,3 is 6 (merged with the frame's color 1)
          crane.txt: near match
            at 5,0 size 5x5, not flipped, same colors
              1 changed pixel, in a map whose top left is 5,0:
                o o o o o
                o o . . .
                o o - . .
                o o . . .
                o o . . .
              - sheet 7,2 is transparent, frame 2,2 is 4
          cup.txt: near match
            at 13,0 size 4x5, not flipped, same colors
              1 changed pixel, in a map whose top left is 13,1:
                o o o
                o o o
                + o o
                o o o
              + sheet 13,3 is 2, frame 0,3 is transparent
          key.txt: near match
            at 18,0 size 4x5, not flipped, same colors
              1 changed pixel, in a map whose top left is 19,2:
                o o .
                o . .
                o o -
              - sheet 21,4 is past the edge, frame 3,4 is 8

          Sheet regions with no source:
            at 8,3 size 4x1, 4 pixels

          In the maps: + only in the sheet, - only in the frame, X another color, o unchanged, . transparent
          4 frames: 0 exact, 4 near, 0 not found. 1 region with no source.

          Skipped box.txt at 0,0: color 6 is taken
          Skipped crane.txt at 5,0: touches other art
          Carried cup.txt at 13,0: 1 pixel
          Skipped key.txt at 18,0: past the edge
          Wrote new.txt: 1 carried, 3 skipped.

          """,
      }

    copied = grid_text(
      "111101222100020030787/163101300000024530898/166101400000025430787/133101509999006600090/000001200000046650099"
    )

    expect files_since(before) == [("new.txt", copied)]
  })
}

test "the new sheet is written even if nothing is carried" with scenarios {
  with_tool(() => {
    before = all_files()
    report = run_command("sheet dash").stdout
    expect run_command("sheet dash --new-sheet new")
      == CommandResult { stdout: report + "\nWrote new: 0 carried, 0 skipped.\n" }
    expect files_since(before) == [("new", "0 0 0\n0 1 2\n")]
  })
}

test "the two options can't both be given" with scenarios {
  with_tool(() => {
    before = all_files()
    result = run_command("sheet dash --new-frames out --new-sheet new")
    expect result.exit_code == 2 and result.stdout == "" and result.stderr.contains("both")
    expect not has_folder("out") and files_since(before).is_empty()
  })
}

test "a destination is refused if it's taken, or if the folder above is missing" with scenarios {
  with_tool(() => {
    write_file("art/notes", "")
    before = all_files()
    option = each("--new-frames", "--new-sheet")
    taken = each("sheet", "dash", "art", "art/notes", ".")
    expect run_command("sheet dash {option} {taken}") == refusal("{taken}: already exists")
    expect run_command("sheet dash {option} above/new")
      == refusal("above/new: no such file or folder")
    expect not has_folder("above") and files_since(before).is_empty()
  })
}

fn write_two_near_matches() {
  write_sketch("sheet", "1121.5655/2331.5776/1134.9.75")
  write_sketch("hero/idle", "1121/2331/1334")
  write_sketch("walk", "5655/5776/9775")
}

test "whichever step of the writing fails, nothing is printed or left behind" with scenarios {
  with_tool(() => {
    write_two_near_matches()
    before = all_files()
    command = "sheet hero/idle walk {each("--new-frames", "--new-sheet")} new"
    var failures = 0
    loop {
      scenarios.main_host().edit_disk(disk => { disk.failing_changes = [failures] })
      result = run_command(command)
      if result.exit_code != 2 {
        expect result.stdout.ends_with("Wrote new: 2 carried, 0 skipped.\n") and failures >= 3
        break
      }

      expect result.stdout == "" and result.stderr.starts_with("spritematch: new")
      expect not has_folder("new") and files_since(before).is_empty()
      failures += 1
    }
  })
}

test "of two runs that write to the same place, one is refused and spoils nothing" with scenarios {
  with_tool(() => {
    write_two_near_matches()
    (first, second) = (each("--new-frames", "--new-sheet"), each("--new-frames", "--new-sheet"))
    scenarios.check_concurrent("sheet hero/idle {first} new", "sheet walk {second} new")
  })
}

fn picture_text(picture: model.Picture, transparent: Int) -> Text {
  grid_text(model.sketch(picture)).replace("0", "{transparent}")
}

// 0, or the number of a color that random pictures have.
type Number = Int where 0 <= it <= 4

// The number that means transparent on each side.
data Transparency { sheet: Number = 0, frames: Number = 0 }

fn Transparency.options(self) -> Text {
  (if @frames == 0 { "" } else { " --transparent {@frames}" })
    + if @sheet == @frames { "" } else { " --sheet-transparent {@sheet}" }
}

// Writes the files, and returns the arguments that compare them.
fn write_scene(scene: model.Scene, numbers: Transparency) -> Text {
  names = frame_names[..scene.frames.size]
  write_file("sheet", picture_text(scene.sheet, numbers.sheet))
  for at, name in names {
    write_file(name, picture_text(scene.frames[at], numbers.frames))
  }

  "sheet {names.join(" ")}{numbers.options()}"
}

fn check_carrying(
  scene: model.Scene,
  tolerance: Percent,
  to_sheet: Bool,
  numbers: Transparency = Transparency {},
) {
  names = frame_names[..scene.frames.size]
  command = "{write_scene(scene, numbers)} --tolerance {tolerance}"
  before = all_files()
  transparent = if to_sheet { numbers.sheet } else { numbers.frames }
  plain = run_command(command)
  expected =
    plain_carry.carry(report_reader.read(plain.stdout), scene, tolerance, to_sheet, transparent)
  carried = expected.carried
  total = "Wrote new: {carried.size} carried, {expected.lines.size - carried.size} skipped."
  expect run_command(command + if to_sheet { " --new-sheet new" } else { " --new-frames new" })
    == CommandResult {
      ..plain,
      stdout: "{plain.stdout}\n{(expected.lines + [total]).join("\n")}\n",
    }

  copies: List<(Text, model.Picture)> = if to_sheet {
    [("new", expected.scene.sheet)]
  } else {
    carried.map(place => ("new/{names[place.frame]}", expected.scene.frames[place.frame]))
  }

  expect files_since(before)
    == copies.map(((path, picture)) => (path, picture_text(picture, transparent)))
  expect carried.all(place => plain_carry.agree(place, scene, expected.scene))
  if not to_sheet {
    for (path, _) in copies {
      expect run_command("sheet {path}{numbers.options()}").stdout.contains("{path}: exact match")
    }
  }
}

test "what's carried is what a plain model carries, and then agrees" (
  seed: u64,
  kind: model.Kind,
  tolerance: Percent,
  to_sheet: Bool,
) with scenarios {
  with_tool(() => check_carrying(kind.random(seed), tolerance, to_sheet))
}

test "so it is where a sprite has variants" (seed: u64, to_sheet: Bool) with scenarios {
  with_tool(() => check_carrying(model.random_variants(seed), 25, to_sheet))
}

test "so it is where poses differ in the pixel that's touched up" (seed: u64) with scenarios {
  with_tool(() => check_carrying(model.random_poses(seed), 25, to_sheet: true))
}

test "so it is where tiles are alike, and a match may have a rival" (
  seed: u64,
  share: u8,
  to_sheet: Bool,
) with scenarios {
  with_tool(() => check_carrying(model.random_similar_tiles(seed), 10 + share % 30, to_sheet))
}

test "so it is where one side's transparent number is a color on the other" (
  seed: u64,
  to_sheet: Bool,
  numbers: Transparency,
) with scenarios {
  drawn = model.random_variants(seed)
  scene = model.Scene {
    sheet: model.with_number_freed(drawn.sheet, numbers.sheet),
    frames: drawn.frames.map(frame => model.with_number_freed(frame, numbers.frames)),
  }

  with_tool(() => check_carrying(scene, 25, to_sheet, numbers))
}

test "renumbering the sheet's transparent pixels changes neither the report nor the exit code" (
  seed: u64,
  kind: model.Kind,
  tolerance: Percent,
  number: Color,
) with scenarios {
  drawn = kind.random(seed)

  // A low number is one that the frames may use as a color.
  unused = each(Int(number % 5), max(Int(number), 5))
  scene = model.Scene { ..drawn, sheet: model.with_number_freed(drawn.sheet, unused) }
  with_tool(() => {
    command = "{write_scene(scene, Transparency {})} --tolerance {tolerance}"
    before = run_command(command)
    write_file("sheet", picture_text(scene.sheet, unused))
    expect before.stderr == "" and run_command("{command} --sheet-transparent {unused}") == before
  })
}

test "a tile isn't carried from another's cell while its own is closer" with scenarios {
  with_tool(() => {
    write_rows("sheet.txt", [
      "111111111111111111111111",
      "252322232223266322232223",
      "252322232223266322232223",
      "111111111111111111111111",
      "239223222322232223292322",
      "232223222322232223222322",
    ])
    write_sketch("torch.txt", "11111111/25232223/25232223/11111111/23222322/23222322")
    write_sketch("window.txt", "11111111/22232663/22232663/11111111/23222322/23222322")
    write_sketch("wall.txt", "11111111/22232223/22232223/11111111/23222322/23222322")
    before = all_files()
    expect run_command("--new-frames out sheet.txt torch.txt window.txt wall.txt")
      == CommandResult {
        exit_code: 1,
        stdout: """
          Sheet sheet.txt is 24x6. Positions are x,y from 0,0 at the top left.

          torch.txt: near match
            at 16,0 size 8x6, not flipped, same colors
              3 changed pixels, in a map whose top left is 16,0:
                o o o o o o
                o X o o o o
                o X o o o o
                o o o o o o
                o o o X o o
                o o o o o o
              X sheet 17,1 is 2, frame 1,1 is 5 (merged with the frame's color 2)
              X sheet 17,2 is 2, frame 1,2 is 5 (merged with the frame's color 2)
              X sheet 19,4 is 9, frame 3,4 is 2
          window.txt: exact match
            at 8,0 size 8x6, not flipped, same colors
          wall.txt: exact match
            at 4,0 size 8x6, not flipped, same colors
              shares pixels with window.txt

          Sheet regions with no source:
            at 0,0 size 4x6, 24 pixels, touches wall.txt

          In the maps: + only in the sheet, - only in the frame, X another color, o unchanged, . transparent
          3 frames: 2 exact, 1 near, 0 not found. 1 region with no source.

          Skipped torch.txt at 16,0: may belong at 0,0
          Wrote out: 0 carried, 1 skipped.

          """,
      }

    expect has_folder("out") and files_since(before).is_empty()
  })
}

test "a closer place that's all accounted for is no rival" with scenarios {
  with_tool(() => {
    write_rows("sheet.txt", [
      "111111111111111108",
      "252322232223222300",
      "252322232223222300",
      "111111111111111100",
      "239993222322232200",
      "232223222322232200",
    ])
    write_sketch("torch.txt", "11111111/25232223/25232223/11111111/23222322/23222322")
    write_sketch("wall.txt", "11111111/22232223/22232223/11111111/23222322/23222322")
    before = all_files()
    expect run_command("--new-frames out sheet.txt torch.txt wall.txt") == CommandResult {
      exit_code: 1,
      stdout: """
        Sheet sheet.txt is 18x6. Positions are x,y from 0,0 at the top left.

        torch.txt: near match
          at 0,0 size 8x6, not flipped, same colors
            3 changed pixels, in a map whose top left is 0,2:
              o o o o o o o
              o o o o o o o
              o o X X X o o
              o o o o o o o
            X sheet 2,4 is 9, frame 2,4 is 2
            X sheet 3,4 is 9, frame 3,4 is 2
            X sheet 4,4 is 9, frame 4,4 is 2
        wall.txt: exact match
          at 8,0 size 8x6, not flipped, same colors

        Sheet regions with no source:
          at 17,0 size 1x1, 1 pixel

        In the maps: + only in the sheet, - only in the frame, X another color, o unchanged, . transparent
        2 frames: 1 exact, 1 near, 0 not found. 1 region with no source.

        Carried torch.txt at 0,0: 3 pixels
        Wrote out: 1 carried, 0 skipped.

        """,
    }

    copied = grid_text("11111111/25232223/25232223/11111111/23999322/23222322")
    expect files_since(before) == [("out/torch.txt", copied)]
  })
}

test "a tile that slid off the grid isn't carried while its cell has art with no source"
    with scenarios {
  with_tool(() => {
    write_rows("sheet.txt", [
      "111111111111",
      "222222229222",
      "344333333333",
      "144111111111",
      "222222222229",
      "333333333333",
    ])
    write_sketch("knot.txt", "111111/222222/344333/144111/222222/333333")
    write_sketch("plank.txt", "111111/222222/333333/111111/222222/333333")
    before = all_files()
    expect run_command("--new-frames out sheet.txt knot.txt plank.txt") == CommandResult {
      exit_code: 1,
      stdout: """
        Sheet sheet.txt is 12x6. Positions are x,y from 0,0 at the top left.

        knot.txt: exact match
          at 0,0 size 6x6, not flipped, same colors
        plank.txt: near match
          at 5,0 size 6x6, not flipped, same colors
            shares pixels with knot.txt
            1 changed pixel, in a map whose top left is 6,0:
              o o o o o
              o o X o o
              o o o o o
              o o o o o
            X sheet 8,1 is 9, frame 3,1 is 2

        Sheet regions with no source:
          at 11,0 size 1x6, 6 pixels, touches plank.txt

        In the maps: + only in the sheet, - only in the frame, X another color, o unchanged, . transparent
        2 frames: 1 exact, 1 near, 0 not found. 1 region with no source.

        Skipped plank.txt at 5,0: may belong at 6,0
        Wrote out: 0 carried, 1 skipped.

        """,
    }

    expect has_folder("out") and files_since(before).is_empty()
  })
}

test "a frame's touch-up goes to its own sprite, and not to a larger one that has it inside"
    with scenarios {
  with_tool(() => {
    write_rows("sheet.txt", [
      "044440044440000000",
      "011110011110011110",
      "012210012210012210",
      "033330033330033330",
      "033330033330033330",
      "030030030030030030",
    ])
    write_sketch("bare.txt", "000000/011110/012210/083330/033330/030030")
    write_sketch("hat.txt", "044440/011110/012210/033330/033390/030030")
    before = all_files()
    expect run_command("--new-sheet new.txt sheet.txt bare.txt hat.txt") == CommandResult {
      exit_code: 1,
      stdout: """
        Sheet sheet.txt is 18x6. Positions are x,y from 0,0 at the top left.

        bare.txt: near match (trimmed left 1, top 1, right 1)
          at 13,1 size 4x5, not flipped, same colors
            1 changed pixel, in a map whose top left is 13,1:
              o o o
              o o o
              X o o
              o o o
              o . .
            X sheet 13,3 is 3, frame 1,3 is 8 (merged with the frame's color 3)
        hat.txt: near match (trimmed left 1, right 1)
          at 1,0 size 4x6, not flipped, same colors
            1 changed pixel, in a map whose top left is 2,2:
              o o o
              o o o
              o o X
              . . o
            X sheet 4,4 is 3, frame 4,4 is 9 (merged with the frame's color 3)

        Sheet regions with no source:
          at 7,0 size 4x6, resembles hat.txt, not flipped, same colors
            1 changed pixel, in a map whose top left is 8,2:
              o o o
              o o o
              o o X
              . . o
            X sheet 10,4 is 3, frame 4,4 is 9 (merged with the frame's color 3)

        In the maps: + only in the sheet, - only in the frame, X another color, o unchanged, . transparent
        2 frames: 0 exact, 2 near, 0 not found. 1 region with no source.

        Carried bare.txt at 13,1: 1 pixel
        Carried hat.txt at 1,0: 1 pixel
        Carried hat.txt at 7,0: 1 pixel
        Wrote new.txt: 3 carried, 0 skipped.

        """,
    }

    copied = [
      "044440044440000000",
      "011110011110011110",
      "012210012210012210",
      "033330033330083330",
      "033390033390033330",
      "030030030030030030",
    ]

    expect files_since(before) == [("new.txt", grid_text(copied.join("/")))]
  })
}

test "a new sheet leaves another pose as it is" with scenarios {
  with_tool(() => {
    write_rows("sheet.txt", [
      "04444000444400066660",
      "44222104422210122266",
      "42242104222210126226",
      "12222101222210122221",
      "12322101232210122321",
      "01111000111100011110",
    ])
    write_sketch("face.txt", "044440/442221/422721/122221/123221/011110")
    before = all_files()
    expect run_command("--new-sheet new.txt sheet.txt face.txt") == CommandResult {
      exit_code: 1,
      stdout: """
        Sheet sheet.txt is 20x6. Positions are x,y from 0,0 at the top left.

        face.txt: near match
          at 0,0 size 6x6, not flipped, same colors
            1 changed pixel, in a map whose top left is 1,0:
              o o o o .
              o o o o o
              o o X o o
              o o o o o
              o o o o o
            X sheet 3,2 is 4, frame 3,2 is 7 (merged with the frame's color 4)

        Sheet regions with no source:
          at 7,0 size 6x6, resembles face.txt, not flipped, same colors
            1 changed pixel, in a map whose top left is 8,0:
              o o o o .
              o o o o o
              o o X o o
              o o o o o
              o o o o o
            X sheet 10,2 is 2, frame 3,2 is 7 (merged with the frame's color 2)
          at 14,0 size 6x6, resembles face.txt, flipped horizontally, colors 4->6
            1 changed pixel, in a map whose top left is 14,0:
              . o o o o
              o o o o o
              o o X o o
              o o o o o
              o o o o o
            X sheet 16,2 is 6, frame 3,2 is 7 (merged with the frame's color 4)

        In the maps: + only in the sheet, - only in the frame, X another color, o unchanged, . transparent
        1 frame: 0 exact, 1 near, 0 not found. 2 regions with no source.

        Carried face.txt at 0,0: 1 pixel
        Carried face.txt at 14,0: 1 pixel
        Wrote new.txt: 2 carried, 0 skipped.

        """,
    }

    copied = [
      "04444000444400066660",
      "44222104422210122266",
      "42272104222210127226",
      "12222101222210122221",
      "12322101232210122321",
      "01111000111100011110",
    ]

    expect files_since(before) == [("new.txt", grid_text(copied.join("/")))]
  })
}

test "a new sheet takes a match that stands alone, and skips its variant that has a rival"
    with scenarios {
  with_tool(() => {
    write_rows("sheet.txt", [
      "1111111111110111111",
      "2222222292220222922",
      "3443333333330333333",
      "1441111111110111111",
      "2222222222290222222",
      "3333333333330333333",
    ])
    write_sketch("knot.txt", "111111/222222/344333/144111/222222/333333")
    write_sketch("plank.txt", "111111/222222/333333/111111/222222/333333")
    before = all_files()
    expect run_command("--new-sheet new.txt sheet.txt knot.txt plank.txt") == CommandResult {
      exit_code: 1,
      stdout: """
        Sheet sheet.txt is 19x6. Positions are x,y from 0,0 at the top left.

        knot.txt: exact match
          at 0,0 size 6x6, not flipped, same colors
        plank.txt: near match
          at 13,0 size 6x6, not flipped, same colors
            1 changed pixel, in a map whose top left is 14,0:
              o o o o o
              o o X o o
              o o o o o
              o o o o o
            X sheet 16,1 is 9, frame 3,1 is 2

        Sheet regions with no source:
          at 5,0 size 6x6, resembles plank.txt, not flipped, same colors
            shares pixels with knot.txt
            1 changed pixel, in a map whose top left is 6,0:
              o o o o o
              o o X o o
              o o o o o
              o o o o o
            X sheet 8,1 is 9, frame 3,1 is 2
          at 11,0 size 1x6, 6 pixels, touches plank.txt

        In the maps: + only in the sheet, - only in the frame, X another color, o unchanged, . transparent
        2 frames: 1 exact, 1 near, 0 not found. 2 regions with no source.

        Carried plank.txt at 13,0: 1 pixel
        Skipped plank.txt at 5,0: may belong at 6,0
        Wrote new.txt: 1 carried, 1 skipped.

        """,
    }

    copied = [
      "1111111111110111111",
      "2222222292220222222",
      "3443333333330333333",
      "1441111111110111111",
      "2222222222290222222",
      "3333333333330333333",
    ]

    expect files_since(before) == [("new.txt", grid_text(copied.join("/")))]
  })
}

test "a new frame keeps its layout, and loses a pixel that's past the sheet's edge" with scenarios {
  with_tool(() => {
    write_sketch("sheet.txt", "1221/3453/3663/7007")
    write_file("imp.txt", "# imp\r\n0,8,0,0\r\n1,2,2,1\r\n3,4,5,3\r\n3,6,6,3\r\n7,0,0,7\r\n")
    before = all_files()
    expect run_command("--new-frames out sheet.txt imp.txt") == CommandResult {
      exit_code: 1,
      stdout: """
        Sheet sheet.txt is 4x4. Positions are x,y from 0,0 at the top left.

        imp.txt: near match
          at 0,-1 size 4x5, not flipped, same colors
            1 changed pixel, in a map whose top left is 0,-1:
              . - . .
              o o o o
              o o o o
            - sheet 1,-1 is past the edge, frame 1,0 is 8

        In the maps: + only in the sheet, - only in the frame, X another color, o unchanged, . transparent
        1 frame: 0 exact, 1 near, 0 not found. 0 regions with no source.

        Carried imp.txt at 0,-1: 1 pixel
        Wrote out: 1 carried, 0 skipped.

        """,
    }

    copied = "# imp\r\n0,0,0,0\r\n1,2,2,1\r\n3,4,5,3\r\n3,6,6,3\r\n7,0,0,7\r\n"
    expect files_since(before) == [("out/imp.txt", copied)]
  })
}
