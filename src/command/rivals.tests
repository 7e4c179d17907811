// A match isn't carried if it may belong somewhere else.
import server/scenarios { CommandResult, run_command }
import ../fixtures { grid_text }
import ../main { all_files, files_since, has_folder, with_tool, write_rows, write_sketch }

test "a tile isn't carried from another's cell while its own is closer" with scenarios {
  with_tool(() => {
    write_rows("sheet.txt", [
      "111111111111111111111111",
      "252322232223266322232223",
      "252322232223266322232223",
      "111111111111111111111111",
      "239223222322232223292322",
      "232223222322232223222322",
    ])
    write_sketch("torch.txt", "11111111/25232223/25232223/11111111/23222322/23222322")
    write_sketch("window.txt", "11111111/22232663/22232663/11111111/23222322/23222322")
    write_sketch("wall.txt", "11111111/22232223/22232223/11111111/23222322/23222322")
    before = all_files()
    expect run_command("--new-frames out sheet.txt torch.txt window.txt wall.txt")
      == CommandResult {
        exit_code: 1,
        stdout: """
          Sheet sheet.txt is 24x6. Positions are x,y from 0,0 at the top left.

          torch.txt: near match
            at 16,0 size 8x6, not flipped, same colors
              3 changed pixels, in a map whose top left is 16,0:
                o o o o o o
                o X o o o o
                o X o o o o
                o o o o o o
                o o o X o o
                o o o o o o
              X sheet 17,1 is 2, frame 1,1 is 5 (merged with the frame's color 2)
              X sheet 17,2 is 2, frame 1,2 is 5 (merged with the frame's color 2)
              X sheet 19,4 is 9, frame 3,4 is 2
          window.txt: exact match
            at 8,0 size 8x6, not flipped, same colors
          wall.txt: exact match
            at 4,0 size 8x6, not flipped, same colors
              shares pixels with window.txt

          Sheet regions with no source:
            at 0,0 size 4x6, 24 pixels, touches wall.txt

          In the maps: + only in the sheet, - only in the frame, X another color, o unchanged, . transparent
          3 frames: 2 exact, 1 near, 0 not found. 1 region with no source.

          Skipped torch.txt at 16,0: may belong at 0,0
          Wrote out: 0 carried, 1 skipped.

          """,
      }

    expect has_folder("out") and files_since(before).is_empty()
  })
}

test "a closer place that's all accounted for is no rival" with scenarios {
  with_tool(() => {
    write_rows("sheet.txt", [
      "111111111111111108",
      "252322232223222300",
      "252322232223222300",
      "111111111111111100",
      "239993222322232200",
      "232223222322232200",
    ])
    write_sketch("torch.txt", "11111111/25232223/25232223/11111111/23222322/23222322")
    write_sketch("wall.txt", "11111111/22232223/22232223/11111111/23222322/23222322")
    before = all_files()
    expect run_command("--new-frames out sheet.txt torch.txt wall.txt") == CommandResult {
      exit_code: 1,
      stdout: """
        Sheet sheet.txt is 18x6. Positions are x,y from 0,0 at the top left.

        torch.txt: near match
          at 0,0 size 8x6, not flipped, same colors
            3 changed pixels, in a map whose top left is 0,2:
              o o o o o o o
              o o o o o o o
              o o X X X o o
              o o o o o o o
            X sheet 2,4 is 9, frame 2,4 is 2
            X sheet 3,4 is 9, frame 3,4 is 2
            X sheet 4,4 is 9, frame 4,4 is 2
        wall.txt: exact match
          at 8,0 size 8x6, not flipped, same colors

        Sheet regions with no source:
          at 17,0 size 1x1, 1 pixel

        In the maps: + only in the sheet, - only in the frame, X another color, o unchanged, . transparent
        2 frames: 1 exact, 1 near, 0 not found. 1 region with no source.

        Carried torch.txt at 0,0: 3 pixels
        Wrote out: 1 carried, 0 skipped.

        """,
    }

    copied = grid_text("11111111/25232223/25232223/11111111/23999322/23222322")
    expect files_since(before) == [("out/torch.txt", copied)]
  })
}

test "a tile that slid off the grid isn't carried while its cell has art with no source"
    with scenarios {
  with_tool(() => {
    write_rows("sheet.txt", [
      "111111111111",
      "222222229222",
      "344333333333",
      "144111111111",
      "222222222229",
      "333333333333",
    ])
    write_sketch("knot.txt", "111111/222222/344333/144111/222222/333333")
    write_sketch("plank.txt", "111111/222222/333333/111111/222222/333333")
    before = all_files()
    expect run_command("--new-frames out sheet.txt knot.txt plank.txt") == CommandResult {
      exit_code: 1,
      stdout: """
        Sheet sheet.txt is 12x6. Positions are x,y from 0,0 at the top left.

        knot.txt: exact match
          at 0,0 size 6x6, not flipped, same colors
        plank.txt: near match
          at 5,0 size 6x6, not flipped, same colors
            shares pixels with knot.txt
            1 changed pixel, in a map whose top left is 6,0:
              o o o o o
              o o X o o
              o o o o o
              o o o o o
            X sheet 8,1 is 9, frame 3,1 is 2

        Sheet regions with no source:
          at 11,0 size 1x6, 6 pixels, touches plank.txt

        In the maps: + only in the sheet, - only in the frame, X another color, o unchanged, . transparent
        2 frames: 1 exact, 1 near, 0 not found. 1 region with no source.

        Skipped plank.txt at 5,0: may belong at 6,0
        Wrote out: 0 carried, 1 skipped.

        """,
    }

    expect has_folder("out") and files_since(before).is_empty()
  })
}

test "a new sheet takes a match that stands alone, and skips its variant that has a rival"
    with scenarios {
  with_tool(() => {
    write_rows("sheet.txt", [
      "1111111111110111111",
      "2222222292220222922",
      "3443333333330333333",
      "1441111111110111111",
      "2222222222290222222",
      "3333333333330333333",
    ])
    write_sketch("knot.txt", "111111/222222/344333/144111/222222/333333")
    write_sketch("plank.txt", "111111/222222/333333/111111/222222/333333")
    before = all_files()
    expect run_command("--new-sheet new.txt sheet.txt knot.txt plank.txt") == CommandResult {
      exit_code: 1,
      stdout: """
        Sheet sheet.txt is 19x6. Positions are x,y from 0,0 at the top left.

        knot.txt: exact match
          at 0,0 size 6x6, not flipped, same colors
        plank.txt: near match
          at 13,0 size 6x6, not flipped, same colors
            1 changed pixel, in a map whose top left is 14,0:
              o o o o o
              o o X o o
              o o o o o
              o o o o o
            X sheet 16,1 is 9, frame 3,1 is 2

        Sheet regions with no source:
          at 5,0 size 6x6, resembles plank.txt, not flipped, same colors
            shares pixels with knot.txt
            1 changed pixel, in a map whose top left is 6,0:
              o o o o o
              o o X o o
              o o o o o
              o o o o o
            X sheet 8,1 is 9, frame 3,1 is 2
          at 11,0 size 1x6, 6 pixels, touches plank.txt

        In the maps: + only in the sheet, - only in the frame, X another color, o unchanged, . transparent
        2 frames: 1 exact, 1 near, 0 not found. 2 regions with no source.

        Carried plank.txt at 13,0: 1 pixel
        Skipped plank.txt at 5,0: may belong at 6,0
        Wrote new.txt: 1 carried, 1 skipped.

        """,
    }

    copied = [
      "1111111111110111111",
      "2222222292220222222",
      "3443333333330333333",
      "1441111111110111111",
      "2222222222290222222",
      "3333333333330333333",
    ]

    expect files_since(before) == [("new.txt", grid_text(copied.join("/")))]
  })
}
