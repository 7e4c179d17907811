// What the report says, and the exit code.
import server/scenarios { CommandResult, run_command }
import ../main { refusal, with_tool, write_sketch }

test "a sheet that agrees with its frames exits with 0" with scenarios {
  with_tool(() => {
    write_sketch("sheet", "112.655/3.4.4.3")
    write_sketch("hero", "....../..112./..3.4./....../......")
    write_sketch("pause", "../..")
    expect run_command("sheet hero pause") == CommandResult {
      stdout: """
        Sheet sheet is 7x2. Positions are x,y from 0,0 at the top left.

        hero: exact match (trimmed left 2, top 1, right 1, bottom 2)
          at 0,0 size 3x2, not flipped, same colors
          at 4,0 size 3x2, flipped horizontally, colors 1->5 2->6
        pause: blank, so there's nothing to find

        2 frames: 1 exact, 0 near, 0 not found, 1 blank. 0 regions with no source.

        """,
    }
  })
}

test "missing frames and art with no source exit with 1" with scenarios {
  with_tool(() => {
    write_sketch("sheet", ".9..../112..7/3.4..7")
    write_sketch("hero", "112/3.4")
    write_sketch("bar", "1234567")
    expect run_command("sheet hero dash bar") == CommandResult {
      exit_code: 1,
      stdout: """
        Sheet sheet is 6x3. Positions are x,y from 0,0 at the top left.

        hero: exact match
          at 0,1 size 3x2, not flipped, same colors
        dash: exact match
          at 1,1 size 2x1, not flipped, same colors
            shares pixels with hero
            may be a coincidence: it has little detail and touches other art
        bar: not found

        Sheet regions with no source:
          at 1,0 size 1x1, 1 pixel, touches hero
          at 5,1 size 1x2, 2 pixels

        3 frames: 2 exact, 0 near, 1 not found. 2 regions with no source.
        Unconfirmed: dash

        """,
    }
  })
}

test "near matches and lookalikes come with maps" with scenarios {
  with_tool(() => {
    write_sketch("sheet", "1122.5566.1122/1332.5776.1332/4.45.8.99.4..5")
    write_sketch("hero", "1122/1332/4.45")
    write_sketch("limp", "5566/5776/8.9.")
    write_sketch("jump", "1122/1332/4445")
    write_sketch("only_hero", "1122/1332/4.45")
    expect run_command("sheet limp hero --tolerance 10") == CommandResult {
      exit_code: 1,
      stdout: """
        Sheet sheet is 14x3. Positions are x,y from 0,0 at the top left.

        limp: near match
          at 5,0 size 4x3, not flipped, same colors
            1 changed pixel, in a map whose top left is 6,0:
              o o o
              o o o
              . o +
            + sheet 8,2 is 9, frame 3,2 is transparent
        hero: exact match
          at 0,0 size 4x3, not flipped, same colors

        Sheet regions with no source:
          at 10,0 size 4x3, resembles hero, not flipped, same colors
            1 changed pixel, in a map whose top left is 10,0:
              o o o o
              o o o o
              o . - o
            - sheet 12,2 is transparent, frame 2,2 is 4

        In the maps: + only in the sheet, - only in the frame, X another color, o unchanged, . transparent
        2 frames: 1 exact, 1 near, 0 not found. 1 region with no source.

        """,
    }

    expect run_command("only_hero jump hero").stdout.contains("""
      jump: not found, but it resembles art that another frame accounts for
        at 0,0 size 4x3, not flipped, same colors
          shares pixels with hero
          1 changed pixel, in a map whose top left is 0,0:
      """)
  })
}

test "a neighbor is left out of a near match's map, and has no source" with scenarios {
  with_tool(() => {
    write_sketch("sheet.txt", "12121./13..../14.676/15.686/12..96/....76/.78776")
    write_sketch("crane.txt", "12221/13.../14.../15.../12...")
    expect run_command("sheet.txt crane.txt") == CommandResult {
      exit_code: 1,
      stdout: """
        Sheet sheet.txt is 6x7. Positions are x,y from 0,0 at the top left.

        crane.txt: near match
          at 0,0 size 5x5, not flipped, same colors
            1 changed pixel, in a map whose top left is 0,0:
              o o X o o
              o o . . .
              o o . . .
            X sheet 2,0 is 1, frame 2,0 is 2

        Sheet regions with no source:
          at 1,2 size 5x5, 15 pixels

        In the maps: + only in the sheet, - only in the frame, X another color, o unchanged, . transparent
        1 frame: 0 exact, 1 near, 0 not found. 1 region with no source.

        """,
    }
  })
}

test "each kind of difference alone exits with 1" with scenarios {
  with_tool(() => {
    (sheet, frames) = each(
      ("9122/1332", "hero"),            // a near match
      ("1122/1332", "hero bar"),        // a frame that isn't found
      ("1122/1332", "hero limp"),       // one that resembles another frame's art
      ("1122.9/1332..", "hero"),        // a region
      ("1122.9122/1332.1332", "hero"),  // a lookalike
    )

    write_sketch("hero", "1122/1332")
    write_sketch("limp", "1122/1342")
    write_sketch("bar", "1234567")
    write_sketch("sheet", "1122/1332")
    expect run_command("sheet hero").exit_code == 0
    write_sketch("sheet", sheet)
    expect run_command("sheet {frames}").exit_code == 1
  })
}

test "large counts have no separator, which would make them look like positions" with scenarios {
  with_tool(() => {
    write_sketch("sheet", "1".repeat(1024) + ".1".repeat(1024))
    write_sketch("pause", ".")
    report = run_command("sheet" + " pause".repeat(1000)).stdout
    expect report.contains("  at 0,0 size 1024x1, 1024 pixels\n")
    expect report.ends_with(
      "\n1000 frames: 0 exact, 0 near, 0 not found, 1000 blank. 1025 regions with no source.\n"
    )

    write_sketch("uneven", "1/" + "1".repeat(1024))
    expect run_command("uneven dash")
      == refusal("uneven: line 2: this row has 1024 pixels, but the first has 1")
  })
}

test "a spark that's only found inside a hero is unconfirmed" with scenarios {
  with_tool(() => {
    write_sketch("sheet.txt", ".111./12321/.141./15551/.1.1.")
    write_sketch("hero.txt", ".111./12321/.141./15551/.1.1.")
    write_sketch("spark.txt", "9")
    expect run_command("sheet.txt hero.txt spark.txt") == CommandResult {
      exit_code: 1,
      stdout: """
        Sheet sheet.txt is 5x5. Positions are x,y from 0,0 at the top left.

        hero.txt: exact match
          at 0,0 size 5x5, not flipped, same colors
        spark.txt: exact match
          at 1,0 size 1x1, not flipped, colors 9->1
            shares pixels with hero.txt
            may be a coincidence: it has little detail and touches other art

        2 frames: 2 exact, 0 near, 0 not found. 0 regions with no source.
        Unconfirmed: spark.txt

        """,
    }
  })
}

test "unconfirmed frames are named in the order of the command line" with scenarios {
  with_tool(() => {
    write_sketch("sheet", "1122/1332")
    write_sketch("hero", "1122/1332")
    write_sketch("spark", "9")
    expect run_command("sheet spark hero dash").stdout
      .ends_with("source.\nUnconfirmed: spark, dash\n")
  })
}

test "--tolerance 0 turns near matches off" with scenarios {
  with_tool(() => {
    write_sketch("sheet", "9122/1332")
    write_sketch("hero", "1122/1332")
    expect run_command("sheet hero").stdout.contains("hero: near match\n")
    expect run_command("sheet hero --tolerance 0").stdout.contains("hero: not found\n")
  })
}

test "a near match is found just at its tolerance, beside every other outcome" with scenarios {
  with_tool(() => {
    write_sketch("sheet.txt", "404400005/139207765/112207665")
    write_sketch("chest.txt", "1122/1332/4444")
    write_sketch("flag.txt", "5667/5677/5000")
    write_sketch("torn.txt", "5667/5657/5000")
    write_sketch("pause.txt", "00/00")
    write_sketch("rope.txt", "123456789")
    expect run_command("--tolerance 17 sheet.txt chest.txt flag.txt torn.txt pause.txt rope.txt")
      == CommandResult {
        exit_code: 1,
        stdout: """
          Sheet sheet.txt is 9x3. Positions are x,y from 0,0 at the top left.

          chest.txt: near match
            at 0,0 size 4x3, flipped vertically, same colors
              2 changed pixels, in a map whose top left is 0,0:
                o - o o
                o o X o
                o o o o
              - sheet 1,0 is transparent, frame 1,2 is 4
              X sheet 2,1 is 9, frame 2,1 is 3
          flag.txt: exact match
            at 5,0 size 4x3, flipped both ways, same colors
          torn.txt: not found, but it resembles art that another frame accounts for
            at 5,0 size 4x3, flipped both ways, same colors
              shares pixels with flag.txt
              1 changed pixel, in a map whose top left is 5,0:
                . . . o
                o X o o
                o o o o
              X sheet 6,1 is 7, frame 2,1 is 5
          pause.txt: blank, so there's nothing to find
          rope.txt: not found

          In the maps: + only in the sheet, - only in the frame, X another color, o unchanged, . transparent
          5 frames: 1 exact, 1 near, 2 not found, 1 blank. 0 regions with no source.

          """,
      }

    expect run_command("--tolerance 16 sheet.txt chest.txt flag.txt torn.txt pause.txt rope.txt")
      == CommandResult {
        exit_code: 1,
        stdout: """
          Sheet sheet.txt is 9x3. Positions are x,y from 0,0 at the top left.

          chest.txt: not found
          flag.txt: exact match
            at 5,0 size 4x3, flipped both ways, same colors
          torn.txt: not found, but it resembles art that another frame accounts for
            at 5,0 size 4x3, flipped both ways, same colors
              shares pixels with flag.txt
              1 changed pixel, in a map whose top left is 5,0:
                . . . o
                o X o o
                o o o o
              X sheet 6,1 is 7, frame 2,1 is 5
          pause.txt: blank, so there's nothing to find
          rope.txt: not found

          Sheet regions with no source:
            at 0,0 size 4x3, 11 pixels

          In the maps: + only in the sheet, - only in the frame, X another color, o unchanged, . transparent
          5 frames: 1 exact, 0 near, 3 not found, 1 blank. 1 region with no source.

          """,
      }
  })
}
