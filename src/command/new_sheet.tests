// What --new-sheet carries and writes.
import server/scenarios { CommandResult, run_command }
import ../fixtures { grid_text }
import ../main { all_files, files_since, with_tool, write_rows, write_sketch }

test "--new-sheet writes a copy in which a sprite and its variant match exactly" with scenarios {
  with_tool(() => {
    write_sketch(
      "sheet.txt",
      ".111...111...111./12321.12821.14321/.141...141...121./15551.17771.15551/.1.11.11.1...1.11",
    )
    write_sketch("hero.txt", ".111./12321/.141./15351/.1.11")
    before = all_files()
    expect run_command("--new-sheet new.txt sheet.txt hero.txt") == CommandResult {
      exit_code: 1,
      stdout: """
        Sheet sheet.txt is 17x5. Positions are x,y from 0,0 at the top left.

        hero.txt: near match
          at 0,0 size 5x5, not flipped, same colors
            1 changed pixel, in a map whose top left is 0,1:
              o o o o o
              . o o o .
              o o X o o
              . o . o o
            X sheet 2,3 is 5, frame 2,3 is 3

        Sheet regions with no source:
          at 6,0 size 5x5, resembles hero.txt, flipped horizontally, colors 3->8 5->7
            1 changed pixel, in a map whose top left is 6,1:
              o o o o o
              . o o o .
              o o X o o
              o o . o .
            X sheet 8,3 is 7, frame 2,3 is 3 (which became 8 elsewhere)
          at 12,0 size 5x5, resembles hero.txt, not flipped, colors 2->4 4->2
            2 changed pixels, in a map whose top left is 12,0:
              . o o o .
              o o o X o
              . o o o .
              o o X o o
              . o . o o
            X sheet 15,1 is 2, frame 3,1 is 2 (which became 4 elsewhere)
            X sheet 14,3 is 5, frame 2,3 is 3

        In the maps: + only in the sheet, - only in the frame, X another color, o unchanged, . transparent
        1 frame: 0 exact, 1 near, 0 not found. 2 regions with no source.

        Carried hero.txt at 0,0: 1 pixel
        Carried hero.txt at 6,0: 1 pixel
        Wrote new.txt: 2 carried, 0 skipped.

        """,
    }

    expect run_command("new.txt hero.txt") == CommandResult {
      exit_code: 1,
      stdout: """
        Sheet new.txt is 17x5. Positions are x,y from 0,0 at the top left.

        hero.txt: exact match
          at 0,0 size 5x5, not flipped, same colors
          at 6,0 size 5x5, flipped horizontally, colors 3->8 5->7

        Sheet regions with no source:
          at 12,0 size 5x5, resembles hero.txt, not flipped, colors 2->4 4->2
            2 changed pixels, in a map whose top left is 12,0:
              . o o o .
              o o o X o
              . o o o .
              o o X o o
              . o . o o
            X sheet 15,1 is 2, frame 3,1 is 2 (which became 4 elsewhere)
            X sheet 14,3 is 5, frame 2,3 is 3

        In the maps: + only in the sheet, - only in the frame, X another color, o unchanged, . transparent
        1 frame: 1 exact, 0 near, 0 not found. 1 region with no source.

        """,
    }

    copied = grid_text(
      ".111...111...111./12321.12821.14321/.141...141...121./15351.17871.15551/.1.11.11.1...1.11"
    )

    expect files_since(before) == [("new.txt", copied)]
  })
}

test "--new-sheet says why it skips a match" with scenarios {
  with_tool(() => {
    write_sketch(
      "sheet.txt",
      "111101222100020030787/163101300000024530898/166101400000025430787/133101509999026600090/000001200000046650099",
    )
    write_sketch("box.txt", "1111/1231/1221/6331")
    write_sketch("crane.txt", "12221/13000/14400/15000/12000")
    write_sketch("cup.txt", "2003/2453/2543/0660/4665")
    write_sketch("key.txt", "7870/8980/7870/0900/0998")
    before = all_files()
    expect run_command("--new-sheet new.txt sheet.txt box.txt crane.txt cup.txt key.txt")
      == CommandResult {
        exit_code: 1,
        stdout: """
          Sheet sheet.txt is 21x5. Positions are x,y from 0,0 at the top left.

          box.txt: near match
            at 0,0 size 4x4, not flipped, colors 2->6
              1 changed pixel, in a map whose top left is 0,1:
                o o o
                o o o
                X o o
              X sheet 0,3 is 1, frame 0,3 is 6 (merged with the frame's color 1)
          crane.txt: near match
            at 5,0 size 5x5, not flipped, same colors
              1 changed pixel, in a map whose top left is 5,0:
                o o o o o
                o o . . .
                o o - . .
                o o . . .
                o o . . .
              - sheet 7,2 is transparent, frame 2,2 is 4
          cup.txt: near match
            at 13,0 size 4x5, not flipped, same colors
              1 changed pixel, in a map whose top left is 13,1:
                o o o
                o o o
                + o o
                o o o
              + sheet 13,3 is 2, frame 0,3 is transparent
          key.txt: near match
            at 18,0 size 4x5, not flipped, same colors
              1 changed pixel, in a map whose top left is 19,2:
                o o .
                o . .
                o o -
              - sheet 21,4 is past the edge, frame 3,4 is 8

          Sheet regions with no source:
            at 8,3 size 4x1, 4 pixels

          In the maps: + only in the sheet, - only in the frame, X another color, o unchanged, . transparent
          4 frames: 0 exact, 4 near, 0 not found. 1 region with no source.

          Skipped box.txt at 0,0: color 6 is taken
          Skipped crane.txt at 5,0: touches other art
          Carried cup.txt at 13,0: 1 pixel
          Skipped key.txt at 18,0: past the edge
          Wrote new.txt: 1 carried, 3 skipped.

          """,
      }

    copied = grid_text(
      "111101222100020030787/163101300000024530898/166101400000025430787/133101509999006600090/000001200000046650099"
    )

    expect files_since(before) == [("new.txt", copied)]
  })
}

test "a new sheet leaves another pose as it is" with scenarios {
  with_tool(() => {
    write_rows("sheet.txt", [
      "04444000444400066660",
      "44222104422210122266",
      "42242104222210126226",
      "12222101222210122221",
      "12322101232210122321",
      "01111000111100011110",
    ])
    write_sketch("face.txt", "044440/442221/422721/122221/123221/011110")
    before = all_files()
    expect run_command("--new-sheet new.txt sheet.txt face.txt") == CommandResult {
      exit_code: 1,
      stdout: """
        Sheet sheet.txt is 20x6. Positions are x,y from 0,0 at the top left.

        face.txt: near match
          at 0,0 size 6x6, not flipped, same colors
            1 changed pixel, in a map whose top left is 1,0:
              o o o o .
              o o o o o
              o o X o o
              o o o o o
              o o o o o
            X sheet 3,2 is 4, frame 3,2 is 7 (merged with the frame's color 4)

        Sheet regions with no source:
          at 7,0 size 6x6, resembles face.txt, not flipped, same colors
            1 changed pixel, in a map whose top left is 8,0:
              o o o o .
              o o o o o
              o o X o o
              o o o o o
              o o o o o
            X sheet 10,2 is 2, frame 3,2 is 7 (merged with the frame's color 2)
          at 14,0 size 6x6, resembles face.txt, flipped horizontally, colors 4->6
            1 changed pixel, in a map whose top left is 14,0:
              . o o o o
              o o o o o
              o o X o o
              o o o o o
              o o o o o
            X sheet 16,2 is 6, frame 3,2 is 7 (merged with the frame's color 4)

        In the maps: + only in the sheet, - only in the frame, X another color, o unchanged, . transparent
        1 frame: 0 exact, 1 near, 0 not found. 2 regions with no source.

        Carried face.txt at 0,0: 1 pixel
        Carried face.txt at 14,0: 1 pixel
        Wrote new.txt: 2 carried, 0 skipped.

        """,
    }

    copied = [
      "04444000444400066660",
      "44222104422210122266",
      "42272104222210127226",
      "12222101222210122221",
      "12322101232210122321",
      "01111000111100011110",
    ]

    expect files_since(before) == [("new.txt", grid_text(copied.join("/")))]
  })
}

test "a frame's touch-up goes to its own sprite, and not to a larger one that has it inside"
    with scenarios {
  with_tool(() => {
    write_rows("sheet.txt", [
      "044440044440000000",
      "011110011110011110",
      "012210012210012210",
      "033330033330033330",
      "033330033330033330",
      "030030030030030030",
    ])
    write_sketch("bare.txt", "000000/011110/012210/083330/033330/030030")
    write_sketch("hat.txt", "044440/011110/012210/033330/033390/030030")
    before = all_files()
    expect run_command("--new-sheet new.txt sheet.txt bare.txt hat.txt") == CommandResult {
      exit_code: 1,
      stdout: """
        Sheet sheet.txt is 18x6. Positions are x,y from 0,0 at the top left.

        bare.txt: near match (trimmed left 1, top 1, right 1)
          at 13,1 size 4x5, not flipped, same colors
            1 changed pixel, in a map whose top left is 13,1:
              o o o
              o o o
              X o o
              o o o
              o . .
            X sheet 13,3 is 3, frame 1,3 is 8 (merged with the frame's color 3)
        hat.txt: near match (trimmed left 1, right 1)
          at 1,0 size 4x6, not flipped, same colors
            1 changed pixel, in a map whose top left is 2,2:
              o o o
              o o o
              o o X
              . . o
            X sheet 4,4 is 3, frame 4,4 is 9 (merged with the frame's color 3)

        Sheet regions with no source:
          at 7,0 size 4x6, resembles hat.txt, not flipped, same colors
            1 changed pixel, in a map whose top left is 8,2:
              o o o
              o o o
              o o X
              . . o
            X sheet 10,4 is 3, frame 4,4 is 9 (merged with the frame's color 3)

        In the maps: + only in the sheet, - only in the frame, X another color, o unchanged, . transparent
        2 frames: 0 exact, 2 near, 0 not found. 1 region with no source.

        Carried bare.txt at 13,1: 1 pixel
        Carried hat.txt at 1,0: 1 pixel
        Carried hat.txt at 7,0: 1 pixel
        Wrote new.txt: 3 carried, 0 skipped.

        """,
    }

    copied = [
      "044440044440000000",
      "011110011110011110",
      "012210012210012210",
      "033330033330083330",
      "033390033390033330",
      "030030030030030030",
    ]

    expect files_since(before) == [("new.txt", grid_text(copied.join("/")))]
  })
}

test "the new sheet is written even if nothing is carried" with scenarios {
  with_tool(() => {
    before = all_files()
    report = run_command("sheet dash").stdout
    expect run_command("sheet dash --new-sheet new")
      == CommandResult { stdout: report + "\nWrote new: 0 carried, 0 skipped.\n" }
    expect files_since(before) == [("new", "0 0 0\n0 1 2\n")]
  })
}
