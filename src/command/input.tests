// The files and command lines that are refused.
import server/scenarios { run_command, write_file }
import ../main { refusal, with_tool, write_sketch }

test "a bad file is named, and nothing is reported" with scenarios {
  with_tool(() => {
    write_file("uneven", "1 2\n3\n")
    write_file("word", "1 red\n")
    write_file("two", "1\n\n2\n")
    write_file("empty", "")
    expect run_command("sheet dash x") == refusal("x: no such file or folder")
    expect run_command("empty dash") == refusal("empty: there are no rows of pixels")
    expect run_command("sheet uneven")
      == refusal("uneven: line 2: this row has 1 pixel, but the first has 2")
    expect run_command("sheet word")
      == refusal("word: line 1: pixel 2 isn't a dot or a number from 0 to 4294967295")
    expect run_command("sheet two")
      == refusal("two: line 3: a second grid starts after a blank line, but a file holds only one")
  })
}

test "rows of digits with no separators are refused" with scenarios {
  with_tool(() => {
    write_file("sheet.txt", "0110\n1221\n0110\n")
    write_file("ring.txt", "1001\n3443\n1001\n")
    expect run_command("sheet.txt ring.txt") == refusal(
      "sheet.txt: pixels must be separated by spaces, tabs or commas. If this picture is one pixel wide, end its rows with commas"
    )
  })
}

test "an empty cell between tabs is refused" with scenarios {
  with_tool(() => {
    write_file("sheet.txt", "1\t\t2\n\t3\t4\n")
    write_file("block.txt", "1 2\n3 4\n")
    expect run_command("sheet.txt block.txt")
      == refusal("sheet.txt: line 1: pixel 2 isn't a dot or a number from 0 to 4294967295")
  })
}

test "the sheet can't be its own source" with scenarios {
  with_tool(() => {
    write_sketch("sheet", "12.345")
    expect run_command("sheet dash").exit_code == 1
    name = each("sheet", "./sheet")
    expect run_command(each("sheet {name} dash", "sheet dash {name}"))
      == refusal("{name}: this is the sheet, so it can't be a frame too")
  })
}

test "the sheet is refused as a frame, but another file with the same text isn't" with scenarios {
  with_tool(() => {
    write_sketch("sheet.txt", "12/34")
    write_sketch("block.txt", "12/34")
    expect run_command("sheet.txt block.txt").exit_code == 0
    expect run_command("sheet.txt block.txt ./sheet.txt")
      == refusal("./sheet.txt: this is the sheet, so it can't be a frame too")
  })
}

test "a wrong command line is refused" with scenarios {
  with_tool(() => {
    result =
      run_command(each("", "sheet", "sheet dash --transparent -1", "sheet dash --tolerance 100"))
    expect result.exit_code == 2 and result.stdout == ""
  })
}
