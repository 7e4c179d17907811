// --transparent and --sheet-transparent, in the report and in the copies.
import server/scenarios { CommandResult, run_command, write_file }
import ../fixtures { grid_text }
import ../main { all_files, files_since, refusal, with_tool, write_sketch }

test "--transparent chooses the number that's transparent" with scenarios {
  with_tool(() => {
    write_sketch("sheet", "999/901")
    expect run_command("sheet dash --transparent 9").stdout
      .contains("at 1,1 size 2x1, flipped horizontally, colors 2->0\n")
  })
}

test "--sheet-transparent gives the sheet its own number, beside the dot" with scenarios {
  with_tool(() => {
    write_file(
      "sheet.txt",
      """
        255 . 255 1 1 1 255
        255 . 1 2 3 2 1
        255 . 255 1 4 1 255
        255 . 1 5 5 5 1
        255 . 1 1 255 1 255

        """,
    )

    write_sketch("hero.txt", "00000/01110/12321/01410/15551/01011")
    expect run_command("--sheet-transparent 255 sheet.txt hero.txt") == CommandResult {
      stdout: """
        Sheet sheet.txt is 7x5. Positions are x,y from 0,0 at the top left.

        hero.txt: exact match (trimmed top 1)
          at 2,0 size 5x5, flipped horizontally, same colors

        1 frame: 1 exact, 0 near, 0 not found. 0 regions with no source.

        """,
    }
  })
}

test "with --sheet-transparent, the frames' transparent number is a color in the sheet"
    with scenarios {
  with_tool(() => {
    write_file(
      "sheet.txt",
      """
        255 1 1 1 255 255 255
        1 2 3 2 1 255 255
        255 1 4 1 255 255 0
        1 5 5 5 1 255 255
        255 1 255 1 1 255 255

        """,
    )

    write_sketch("hero.txt", "01110/12321/01410/15551/01011")
    expect run_command("--sheet-transparent 255 sheet.txt hero.txt") == CommandResult {
      exit_code: 1,
      stdout: """
        Sheet sheet.txt is 7x5. Positions are x,y from 0,0 at the top left.

        hero.txt: exact match
          at 0,0 size 5x5, not flipped, same colors

        Sheet regions with no source:
          at 6,2 size 1x1, 1 pixel

        1 frame: 1 exact, 0 near, 0 not found. 1 region with no source.

        """,
    }
  })
}

test "with --sheet-transparent, --transparent is only for the frames, whichever comes first"
    with scenarios {
  with_tool(() => {
    write_sketch("sheet.txt", "01110/12321/01410/17771/01011")
    write_sketch("hero.txt", "91119/12321/91419/15551/91911")
    options = each("--sheet-transparent 0 --transparent 9", "--transparent 9 --sheet-transparent 0")
    expect run_command("{options} sheet.txt hero.txt") == CommandResult {
      stdout: """
        Sheet sheet.txt is 5x5. Positions are x,y from 0,0 at the top left.

        hero.txt: exact match
          at 0,0 size 5x5, not flipped, colors 5->7

        1 frame: 1 exact, 0 near, 0 not found. 0 regions with no source.

        """,
    }
  })
}

test "--sheet-transparent takes just the numbers that --transparent does" with scenarios {
  with_tool(() => {
    expect run_command("--sheet-transparent 4294967295 sheet dash").stdout.starts_with("Sheet ")
    value = each(" 4294967296", " -1", " .", " red", " 1.0", "=", "")
    result = run_command("sheet dash --sheet-transparent{value}")
    expect result.exit_code == 2 and result.stdout == ""
    expect result.stderr.lines()[0].contains("--sheet-transparent")
  })
}

test "the help describes --sheet-transparent" with scenarios {
  with_tool(() => {
    expect run_command("--help").stdout
      .contains("--sheet-transparent NUMBER  the same for the sheet")
  })
}

test "a sheet that's one pixel wide may have a long number, if it's named as the sheet's own"
    with scenarios {
  with_tool(() => {
    write_file("sheet", "1\n0\n")
    write_file("spark", "1\n")
    before = run_command("sheet spark")
    write_file("sheet", "1\n1000\n")
    expect before.exit_code == 0 and run_command("sheet spark --sheet-transparent 1000") == before

    why = "pixels must be separated by spaces, tabs or commas. If this picture is one pixel wide, end its rows with commas"
    expect run_command("sheet spark --transparent 1000") == refusal("sheet: {why}")
    write_file("spark", "1000\n")
    expect run_command("sheet spark --sheet-transparent 1000") == refusal("spark: {why}")
  })
}

test "a new sheet gets the sheet's number for an erased pixel" with scenarios {
  with_tool(() => {
    write_file(
      "sheet.txt",
      """
        255 1 1 1 255
        1 3 3 2 1
        255 1 4 1 255
        1 5 5 5 1
        1 1 255 1 255

        """,
    )

    write_sketch("hero.txt", "01110/12331/01410/15551/01010")
    before = all_files()
    expect run_command("--sheet-transparent 255 --new-sheet new.txt sheet.txt hero.txt")
      == CommandResult {
        exit_code: 1,
        stdout: """
          Sheet sheet.txt is 5x5. Positions are x,y from 0,0 at the top left.

          hero.txt: near match
            at 0,0 size 5x5, flipped horizontally, same colors
              1 changed pixel, in a map whose top left is 0,2:
                . o o
                o o o
                + o .
              + sheet 0,4 is 1, frame 4,4 is transparent

          In the maps: + only in the sheet, - only in the frame, X another color, o unchanged, . transparent
          1 frame: 0 exact, 1 near, 0 not found. 0 regions with no source.

          Carried hero.txt at 0,0: 1 pixel
          Wrote new.txt: 1 carried, 0 skipped.

          """,
      }

    expect run_command("--sheet-transparent 255 new.txt hero.txt") == CommandResult {
      stdout: """
        Sheet new.txt is 5x5. Positions are x,y from 0,0 at the top left.

        hero.txt: exact match
          at 0,0 size 5x5, flipped horizontally, same colors

        1 frame: 1 exact, 0 near, 0 not found. 0 regions with no source.

        """,
    }

    copied = """
      255 1 1 1 255
      1 3 3 2 1
      255 1 4 1 255
      1 5 5 5 1
      255 1 255 1 255

      """
    expect files_since(before) == [("new.txt", copied)]
  })
}

test "a new frame gets the frames' number for an erased pixel" with scenarios {
  with_tool(() => {
    write_file(
      "sheet.txt",
      """
        255 1 1 1 255
        1 2 3 3 1
        255 1 4 1 255
        1 5 5 5 1
        255 1 255 1 255

        """,
    )

    write_sketch("hero.txt", "01110/12331/01410/15551/01011")
    before = all_files()
    expect run_command("--sheet-transparent 255 --new-frames out sheet.txt hero.txt")
      == CommandResult {
        exit_code: 1,
        stdout: """
          Sheet sheet.txt is 5x5. Positions are x,y from 0,0 at the top left.

          hero.txt: near match
            at 0,0 size 5x5, not flipped, same colors
              1 changed pixel, in a map whose top left is 2,2:
                o o .
                o o o
                . o -
              - sheet 4,4 is transparent, frame 4,4 is 1

          In the maps: + only in the sheet, - only in the frame, X another color, o unchanged, . transparent
          1 frame: 0 exact, 1 near, 0 not found. 0 regions with no source.

          Carried hero.txt at 0,0: 1 pixel
          Wrote out: 1 carried, 0 skipped.

          """,
      }

    expect run_command("--sheet-transparent 255 sheet.txt out/hero.txt") == CommandResult {
      stdout: """
        Sheet sheet.txt is 5x5. Positions are x,y from 0,0 at the top left.

        out/hero.txt: exact match
          at 0,0 size 5x5, not flipped, same colors

        1 frame: 1 exact, 0 near, 0 not found. 0 regions with no source.

        """,
    }

    expect files_since(before) == [("out/hero.txt", grid_text("01110/12331/01410/15551/01010"))]
  })
}

test "the sheet's color 0 can't reach a frame in which 0 is transparent" with scenarios {
  with_tool(() => {
    write_file("sheet.txt", "1 1 2 1 1 255 5 6 5\n2 3 3 1 2 255 6 8 6\n1 0 3 4 4 255 7 6 255\n")
    write_sketch("crate.txt", "11211/23312/11344")
    write_sketch("gem.txt", "565/686/767")
    before = all_files()
    expect run_command("--sheet-transparent 255 --new-frames out sheet.txt crate.txt gem.txt")
      == CommandResult {
        exit_code: 1,
        stdout: """
          Sheet sheet.txt is 9x3. Positions are x,y from 0,0 at the top left.

          crate.txt: near match
            at 0,0 size 5x3, not flipped, same colors
              1 changed pixel, in a map whose top left is 0,0:
                o o o o
                o o o o
                o X o o
              X sheet 1,2 is 0, frame 1,2 is 1
          gem.txt: near match
            at 6,0 size 3x3, not flipped, same colors
              1 changed pixel, in a map whose top left is 6,0:
                o o o
                o o o
                o o -
              - sheet 8,2 is transparent, frame 2,2 is 7

          In the maps: + only in the sheet, - only in the frame, X another color, o unchanged, . transparent
          2 frames: 0 exact, 2 near, 0 not found. 0 regions with no source.

          Skipped crate.txt at 0,0: color 0 is taken
          Carried gem.txt at 6,0: 1 pixel
          Wrote out: 1 carried, 1 skipped.

          """,
      }

    expect files_since(before) == [("out/gem.txt", grid_text("565/686/760"))]
  })
}
