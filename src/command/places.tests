// Which places a frame is listed at, when sprites are packed, nested or tiled.
import server/scenarios { CommandResult, run_command }
import ../main { with_tool, write_rows, write_sketch }

test "sprites that are packed into each other's boxes are exact" with scenarios {
  with_tool(() => {
    write_sketch("sheet.txt", "12221./13..../14.676/15.686/12..96/....76/.78776")
    write_sketch("crane.txt", "12221/13.../14.../15.../12...")
    write_sketch("hook.txt", "676../686../69.../67.../67787")
    expect run_command("sheet.txt crane.txt hook.txt") == CommandResult {
      stdout: """
        Sheet sheet.txt is 6x7. Positions are x,y from 0,0 at the top left.

        crane.txt: exact match
          at 0,0 size 5x5, not flipped, same colors
        hook.txt: exact match
          at 1,2 size 5x5, flipped horizontally, same colors

        2 frames: 2 exact, 0 near, 0 not found. 0 regions with no source.

        """,
    }
  })
}

test "a touched-up hero is near, though its head is a frame too" with scenarios {
  with_tool(() => {
    write_sketch("sheet.txt", ".111...111./12321.12321/.141...141./15651....../.1.1.......")
    write_sketch("hero.txt", ".111./12321/.141./15551/.1.1.")
    write_sketch("head.txt", ".111./12321/.141.")
    expect run_command("sheet.txt hero.txt head.txt") == CommandResult {
      exit_code: 1,
      stdout: """
        Sheet sheet.txt is 11x5. Positions are x,y from 0,0 at the top left.

        hero.txt: near match
          at 0,0 size 5x5, not flipped, same colors
            shares pixels with head.txt
            1 changed pixel, in a map whose top left is 0,1:
              o o o o o
              . o o o .
              o o X o o
              . o . o .
            X sheet 2,3 is 6, frame 2,3 is 5
        head.txt: exact match
          at 6,0 size 5x3, not flipped, same colors
          at 0,0 size 5x3, not flipped, same colors

        In the maps: + only in the sheet, - only in the frame, X another color, o unchanged, . transparent
        2 frames: 1 exact, 1 near, 0 not found. 0 regions with no source.

        """,
    }
  })
}

test "a plain tile is listed in each cell that repeats it" with scenarios {
  with_tool(() => {
    write_sketch("sheet.txt", "3333333311213333/3333333322223333/3333333312113333/3333333322223333")
    write_sketch("sky.txt", "3333/3333/3333/3333")
    write_sketch("brick.txt", "1121/2222/1211/2222")
    expect run_command("sheet.txt sky.txt brick.txt") == CommandResult {
      stdout: """
        Sheet sheet.txt is 16x4. Positions are x,y from 0,0 at the top left.

        sky.txt: exact match
          at 0,0 size 4x4, not flipped, same colors
            may be a coincidence: it has little detail and touches other art
          at 4,0 size 4x4, not flipped, same colors
            may be a coincidence: it has little detail and touches other art
          at 12,0 size 4x4, not flipped, same colors
            may be a coincidence: it has little detail and touches other art
        brick.txt: exact match
          at 8,0 size 4x4, not flipped, same colors

        2 frames: 2 exact, 0 near, 0 not found. 0 regions with no source.

        """,
    }
  })
}

test "a plain tile isn't repeated in another color" with scenarios {
  with_tool(() => {
    write_sketch("sheet.txt", "3333333311215555/3333333322225555/3333333312115555/3333333322225555")
    write_sketch("sky.txt", "3333/3333/3333/3333")
    write_sketch("brick.txt", "1121/2222/1211/2222")
    expect run_command("sheet.txt sky.txt brick.txt") == CommandResult {
      exit_code: 1,
      stdout: """
        Sheet sheet.txt is 16x4. Positions are x,y from 0,0 at the top left.

        sky.txt: exact match
          at 0,0 size 4x4, not flipped, same colors
            may be a coincidence: it has little detail and touches other art
          at 4,0 size 4x4, not flipped, same colors
            may be a coincidence: it has little detail and touches other art
        brick.txt: exact match
          at 8,0 size 4x4, not flipped, same colors

        Sheet regions with no source:
          at 12,0 size 4x4, 16 pixels, touches brick.txt

        2 frames: 2 exact, 0 near, 0 not found. 1 region with no source.

        """,
    }
  })
}

test "a horizon isn't listed again across a cell of sky and one of ground" with scenarios {
  with_tool(() => {
    write_rows("sheet.txt", [
      "111111111111111111111111",
      "111111111111111111111111",
      "111111111111111111111111",
      "111111111111111111111111",
      "111111111111111111111111",
      "111111111111111111111111",
      "111111111111111111111111",
      "111111111111111111111111",
      "111111112222222222222222",
      "111111112222222222222222",
      "111111112222222222222222",
      "111111112222222222222222",
      "222222222222222222222222",
      "222222222222222222222222",
      "222222222222222222222222",
      "222222222222222222222222",
    ])
    write_rows("sky.txt", [
      "11111111",
      "11111111",
      "11111111",
      "11111111",
      "11111111",
      "11111111",
      "11111111",
      "11111111",
    ])
    write_rows("ground.txt", [
      "22222222",
      "22222222",
      "22222222",
      "22222222",
      "22222222",
      "22222222",
      "22222222",
      "22222222",
    ])
    write_rows("horizon.txt", [
      "11111111",
      "11111111",
      "11111111",
      "11111111",
      "22222222",
      "22222222",
      "22222222",
      "22222222",
    ])
    expect run_command("sheet.txt sky.txt ground.txt horizon.txt") == CommandResult {
      stdout: """
        Sheet sheet.txt is 24x16. Positions are x,y from 0,0 at the top left.

        sky.txt: exact match
          at 0,0 size 8x8, not flipped, same colors
            may be a coincidence: it has little detail and touches other art
          at 8,0 size 8x8, not flipped, same colors
            may be a coincidence: it has little detail and touches other art
          at 16,0 size 8x8, not flipped, same colors
            may be a coincidence: it has little detail and touches other art
        ground.txt: exact match
          at 8,8 size 8x8, not flipped, same colors
            may be a coincidence: it has little detail and touches other art
          at 16,8 size 8x8, not flipped, same colors
            may be a coincidence: it has little detail and touches other art
        horizon.txt: exact match
          at 0,8 size 8x8, not flipped, same colors

        3 frames: 3 exact, 0 near, 0 not found. 0 regions with no source.

        """,
    }
  })
}

test "a platform's middle isn't listed again across its two smaller ends" with scenarios {
  with_tool(() => {
    write_rows("sheet.txt", [
      "011111111111111110",
      "532323232323232326",
      "523232323232323237",
      "044444444444444440",
      "011111111110000000",
      "532323232326000000",
      "523232323237000000",
      "044444444440000000",
    ])
    write_sketch("left.txt", "011111/532323/523232/044444")
    write_sketch("mid.txt", "111111/232323/323232/444444")
    write_sketch("right.txt", "111110/232326/323237/444440")
    expect run_command("sheet.txt left.txt mid.txt right.txt") == CommandResult {
      stdout: """
        Sheet sheet.txt is 18x8. Positions are x,y from 0,0 at the top left.

        left.txt: exact match
          at 0,0 size 6x4, not flipped, same colors
          at 0,4 size 6x4, not flipped, same colors
        mid.txt: exact match
          at 6,0 size 6x4, not flipped, same colors
        right.txt: exact match
          at 12,0 size 6x4, not flipped, same colors
          at 6,4 size 6x4, not flipped, same colors

        3 frames: 3 exact, 0 near, 0 not found. 0 regions with no source.

        """,
    }
  })
}

test "a repeat that lies across a tile waits, and is then listed off its grid" with scenarios {
  with_tool(() => {
    write_rows("sheet.txt", [
      "1122333355556666",
      "1122333355556666",
      "1122333355556666",
      "1122333355556666",
      "1122333355556666",
      "1122333355556666",
    ])
    write_sketch("fence.txt", "1122/1122/1122/1122/1122/1122")
    write_sketch("sky.txt", "3333/3333/3333/3333/3333/3333")
    expect run_command("sheet.txt fence.txt sky.txt") == CommandResult {
      exit_code: 1,
      stdout: """
        Sheet sheet.txt is 16x6. Positions are x,y from 0,0 at the top left.

        fence.txt: exact match
          at 0,0 size 4x6, not flipped, same colors
          at 10,0 size 4x6, not flipped, colors 1->5 2->6
        sky.txt: exact match
          at 4,0 size 4x6, not flipped, same colors
            may be a coincidence: it has little detail and touches other art

        Sheet regions with no source:
          at 8,0 size 2x6, 12 pixels, touches fence.txt, sky.txt
          at 14,0 size 2x6, 12 pixels, touches fence.txt

        2 frames: 2 exact, 0 near, 0 not found. 2 regions with no source.

        """,
    }
  })
}

test "a hero's repeat keeps its turn, though it's off the grid and its head is a frame"
    with scenarios {
  with_tool(() => {
    write_rows("sheet.txt", [
      "0011100111001110",
      "0123211232112321",
      "0014100141000000",
      "0155511555100000",
      "0010110101100000",
    ])
    write_sketch("hero.txt", "01110/12321/01410/15551/01011")
    write_sketch("head.txt", "01110/12321")
    expect run_command("sheet.txt hero.txt head.txt") == CommandResult {
      stdout: """
        Sheet sheet.txt is 16x5. Positions are x,y from 0,0 at the top left.

        hero.txt: exact match
          at 1,0 size 5x5, not flipped, same colors
          at 6,0 size 5x5, not flipped, same colors
        head.txt: exact match
          at 11,0 size 5x2, not flipped, same colors

        2 frames: 2 exact, 0 near, 0 not found. 0 regions with no source.

        """,
    }
  })
}

test "a repeat that meets no other art keeps its place, though a tile overlaps it" with scenarios {
  with_tool(() => {
    write_rows("sheet.txt", [
      "12340000000001234009",
      "21430000000002143000",
      "34121200000003412120",
      "43212100000004321210",
      "12134300000001213430",
    ])
    write_sketch("boot.txt", "123400/214300/341212/432121/121343")
    write_sketch("heel.txt", "34009/43000/12120/21210/13430")
    expect run_command("sheet.txt boot.txt heel.txt") == CommandResult {
      stdout: """
        Sheet sheet.txt is 20x5. Positions are x,y from 0,0 at the top left.

        boot.txt: exact match
          at 0,0 size 6x5, not flipped, same colors
          at 13,0 size 6x5, not flipped, same colors
        heel.txt: exact match
          at 15,0 size 5x5, not flipped, same colors
            shares pixels with boot.txt

        2 frames: 2 exact, 0 near, 0 not found. 0 regions with no source.

        """,
    }
  })
}
