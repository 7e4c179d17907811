// What --new-frames carries and writes.
import server/scenarios { CommandResult, run_command, write_file }
import ../fixtures { grid_text }
import ../main { all_files, files_since, has_folder, refusal, with_tool, write_sketch }

test "--new-frames writes a copy that matches exactly, and won't write it again" with scenarios {
  with_tool(() => {
    write_sketch("sheet.txt", ".111..565/16861.686/18661.767/.111...../17971..../..1.1....")
    write_sketch("gem.txt", "565/686/767")
    write_file(
      "hero/jump.txt",
      """
        # jump, second draft
        . . 1 1 1 . .
        . 1 2 2 2 1 . # eyes
        . 1 2 2 3 1 .
        . . 1 1 1 . .
        . 1 4 4 4 1 .
        . 1 . . . 1 .

        """,
    )

    before = all_files()
    expect run_command("--new-frames out sheet.txt hero/jump.txt gem.txt") == CommandResult {
      exit_code: 1,
      stdout: """
        Sheet sheet.txt is 9x6. Positions are x,y from 0,0 at the top left.

        hero/jump.txt: near match (trimmed left 1, right 1)
          at 0,0 size 5x6, flipped horizontally, colors 2->6 3->8 4->7
            4 changed pixels, in a map whose top left is 0,0:
              . o o o .
              o o X o o
              o o o o o
              . o o o .
              o o X o o
              - . + . o
            X sheet 2,1 is 8, frame 3,1 is 2 (which became 6 elsewhere)
            X sheet 2,4 is 9, frame 3,4 is 4 (which became 7 elsewhere)
            - sheet 0,5 is transparent, frame 5,5 is 1
            + sheet 2,5 is 1, frame 3,5 is transparent
        gem.txt: exact match
          at 6,0 size 3x3, not flipped, same colors

        In the maps: + only in the sheet, - only in the frame, X another color, o unchanged, . transparent
        2 frames: 1 exact, 1 near, 0 not found. 0 regions with no source.

        Carried hero/jump.txt at 0,0: 4 pixels
        Wrote out: 1 carried, 0 skipped.

        """,
    }

    expect run_command("sheet.txt out/hero/jump.txt gem.txt") == CommandResult {
      stdout: """
        Sheet sheet.txt is 9x6. Positions are x,y from 0,0 at the top left.

        out/hero/jump.txt: exact match (trimmed left 1, right 1)
          at 0,0 size 5x6, flipped horizontally, colors 2->6 3->8 4->7
        gem.txt: exact match
          at 6,0 size 3x3, not flipped, same colors

        2 frames: 2 exact, 0 near, 0 not found. 0 regions with no source.

        """,
    }

    expect run_command("--new-frames out sheet.txt hero/jump.txt gem.txt")
      == refusal("out: already exists")
    copied = """
      # jump, second draft
      . . 1 1 1 . .
      . 1 2 3 2 1 . # eyes
      . 1 2 2 3 1 .
      . . 1 1 1 . .
      . 1 4 9 4 1 .
      . 1 . 1 . . .

      """
    expect files_since(before) == [("out/hero/jump.txt", copied)]
  })
}

test "--new-frames carries identical frames, and skips shared pixels and coincidences"
    with scenarios {
  with_tool(() => {
    write_sketch(
      "sheet.txt",
      ".111..1221.77778/12321.2342.77679/.141..2442....../15351.1231....../.1.11...........",
    )
    write_sketch("a.txt", ".111./12321/.141./15551/.1.11")
    write_sketch("b.txt", ".111./12321/.141./15551/.1.11")
    write_sketch("c.txt", "3221/2342/2442/1231")
    write_sketch("d.txt", "1221/2342/2442/1234")
    write_sketch("e.txt", "7777/7777")
    before = all_files()
    expect run_command("--new-frames out sheet.txt a.txt b.txt c.txt d.txt e.txt")
      == CommandResult {
        exit_code: 1,
        stdout: """
          Sheet sheet.txt is 16x5. Positions are x,y from 0,0 at the top left.

          a.txt: near match
            at 0,0 size 5x5, not flipped, same colors
              1 changed pixel, in a map whose top left is 0,1:
                o o o o o
                . o o o .
                o o X o o
                . o . o o
              X sheet 2,3 is 3, frame 2,3 is 5
          b.txt: near match
            at 0,0 size 5x5, not flipped, same colors
              shares pixels with a.txt
              1 changed pixel, in a map whose top left is 0,1:
                o o o o o
                . o o o .
                o o X o o
                . o . o o
              X sheet 2,3 is 3, frame 2,3 is 5
          c.txt: near match
            at 6,0 size 4x4, not flipped, same colors
              1 changed pixel, in a map whose top left is 6,0:
                X o o
                o o o
                o o o
              X sheet 6,0 is 1, frame 0,0 is 3
          d.txt: near match
            at 6,0 size 4x4, not flipped, same colors
              shares pixels with c.txt
              1 changed pixel, in a map whose top left is 7,1:
                o o o
                o o o
                o o X
              X sheet 9,3 is 1, frame 3,3 is 4
          e.txt: near match
            at 11,0 size 4x2, not flipped, same colors
              may be a coincidence: it has little detail and touches other art
              1 changed pixel, in a map whose top left is 11,0:
                o o o o
                o o X o
              X sheet 13,1 is 6, frame 2,1 is 7

          Sheet regions with no source:
            at 15,0 size 1x2, 2 pixels, touches e.txt

          In the maps: + only in the sheet, - only in the frame, X another color, o unchanged, . transparent
          5 frames: 0 exact, 5 near, 0 not found. 1 region with no source.

          Carried a.txt at 0,0: 1 pixel
          Carried b.txt at 0,0: 1 pixel
          Skipped c.txt at 6,0: shared pixels
          Skipped d.txt at 6,0: shared pixels
          Skipped e.txt at 11,0: may be a coincidence
          Wrote out: 2 carried, 3 skipped.

          """,
      }

    copied = grid_text(".111./12321/.141./15351/.1.11")
    expect files_since(before) == [("out/a.txt", copied), ("out/b.txt", copied)]
  })
}

test "a new frame keeps its layout, and loses a pixel that's past the sheet's edge" with scenarios {
  with_tool(() => {
    write_sketch("sheet.txt", "1221/3453/3663/7007")
    write_file("imp.txt", "# imp\r\n0,8,0,0\r\n1,2,2,1\r\n3,4,5,3\r\n3,6,6,3\r\n7,0,0,7\r\n")
    before = all_files()
    expect run_command("--new-frames out sheet.txt imp.txt") == CommandResult {
      exit_code: 1,
      stdout: """
        Sheet sheet.txt is 4x4. Positions are x,y from 0,0 at the top left.

        imp.txt: near match
          at 0,-1 size 4x5, not flipped, same colors
            1 changed pixel, in a map whose top left is 0,-1:
              . - . .
              o o o o
              o o o o
            - sheet 1,-1 is past the edge, frame 1,0 is 8

        In the maps: + only in the sheet, - only in the frame, X another color, o unchanged, . transparent
        1 frame: 0 exact, 1 near, 0 not found. 0 regions with no source.

        Carried imp.txt at 0,-1: 1 pixel
        Wrote out: 1 carried, 0 skipped.

        """,
    }

    copied = "# imp\r\n0,0,0,0\r\n1,2,2,1\r\n3,4,5,3\r\n3,6,6,3\r\n7,0,0,7\r\n"
    expect files_since(before) == [("out/imp.txt", copied)]
  })
}

test "--new-frames makes its folder even if nothing is carried" with scenarios {
  with_tool(() => {
    before = all_files()
    report = run_command("sheet dash").stdout
    expect run_command("sheet dash --new-frames out")
      == CommandResult { stdout: report + "\nWrote out: 0 carried, 0 skipped.\n" }
    expect has_folder("out") and files_since(before).is_empty()
  })
}

test "--new-frames refuses a path that could lead out of the folder, or is there twice"
    with scenarios {
  with_tool(() => {
    for name in ["sheet.txt", "gem.txt", "art/other.txt"] { write_sketch(name, "565/686/767") }
    before = all_files()
    outside = each("art/../gem.txt", "/here/gem.txt")
    expect run_command("--new-frames out sheet.txt {outside}")
      == refusal("{outside}: with --new-frames, a frame's path must be relative, with no .. part")

    again = each("art/other.txt", "./art//other.txt")
    expect run_command("--new-frames out sheet.txt art/other.txt gem.txt {again}")
      == refusal("{again}: this path would be in the new folder twice")
    expect not has_folder("out") and files_since(before).is_empty()
  })
}
