// These tests run the real main on a simulated machine.
import server/scenarios { CommandResult, run_command, write_file }

fn with_tool(scene: fn()) {
  scenarios.run(
    main,
    autostart: false,
    files: [("sheet", "0 0 0\n0 1 2\n"), ("dash", "1 2\n")],
    scene,
  )
}

fn refusal(message: Str) -> CommandResult {
  CommandResult { exit_code: 2, stderr: "spritematch: {message}\n" }
}

test "each file's size is printed" with scenarios {
  with_tool(() => {
    expect run_command("sheet dash") == CommandResult { stdout: "sheet: 3x2\ndash: 2x1\n" }
  })
}

test "a bad file is named, and nothing is reported" with scenarios {
  with_tool(() => {
    write_file("uneven", "1 2\n3\n")
    write_file("word", "1 red\n")
    write_file("two", "1\n\n2\n")
    write_file("empty", "")
    expect run_command("sheet dash x") == refusal("x: no such file or folder")
    expect run_command("empty dash") == refusal("empty: there are no rows of pixels")
    expect run_command("sheet uneven")
      == refusal("uneven: line 2: this row has 1 pixel, but the first has 2")
    expect run_command("sheet word")
      == refusal("word: line 1: pixel 2 isn't a dot or a number from 0 to 4294967295")
    expect run_command("sheet two")
      == refusal("two: line 3: a second grid starts after a blank line, but a file holds only one")
  })
}

test "a wrong command line is refused" with scenarios {
  with_tool(() => {
    result = run_command(each("", "sheet", "sheet dash --transparent -1"))
    expect result.exit_code == 2 and result.stdout == ""
  })
}
