// README.md's examples print what it shows.
import server/scenarios { run_command, write_file }
import ../main { with_tool }

const readme: [u8] = embed "../../README.md"

const example_files = embed "../../example/"

const round_trip_files = embed "../../example/round_trip/"

test "the first example prints what README.md shows" with scenarios {
  with_tool(() => {
    for (name, contents) in example_files { write_file(name, contents) }
    result = run_command("sheet.txt idle.txt walk.txt jump.txt")
    expect result.exit_code == 1 and readme.contains("```text\n{result.stdout}```")
  })
}

test "the round trip in README.md ends with both sides in agreement" with scenarios {
  with_tool(() => {
    for (name, contents) in round_trip_files { write_file(name, contents) }
    for option in ["--new-frames out", "--new-sheet new.txt"] {
      command = "{option} sheet.txt hero.txt gem.txt"
      (_, some(lines)) = run_command(command).stdout.cut_text("source.\n\n") else panic("no copies")
      expect readme.contains("spritematch {command}\n") and readme.contains("```text\n{lines}```")
      write_file("gem.txt", scenarios.read_file("out/gem.txt") else panic("no gem"))
    }

    expect run_command("new.txt hero.txt gem.txt").exit_code == 0
  })
}
