// Either kind of copy is written whole or not at all, and never over anything.
import server/scenarios { run_command, write_file }
import ../main { all_files, files_since, has_folder, refusal, with_tool, write_sketch }

fn write_two_near_matches() {
  write_sketch("sheet", "1121.5655/2331.5776/1134.9.75")
  write_sketch("hero/idle", "1121/2331/1334")
  write_sketch("walk", "5655/5776/9775")
}

test "--new-frames and --new-sheet can't both be given" with scenarios {
  with_tool(() => {
    before = all_files()
    result = run_command("sheet dash --new-frames out --new-sheet new")
    expect result.exit_code == 2 and result.stdout == "" and result.stderr.contains("both")
    expect not has_folder("out") and files_since(before).is_empty()
  })
}

test "a destination is refused if it's taken, or if the folder above is missing" with scenarios {
  with_tool(() => {
    write_file("art/notes", "")
    before = all_files()
    option = each("--new-frames", "--new-sheet")
    taken = each("sheet", "dash", "art", "art/notes", ".")
    expect run_command("sheet dash {option} {taken}") == refusal("{taken}: already exists")
    expect run_command("sheet dash {option} above/new")
      == refusal("above/new: no such file or folder")
    expect not has_folder("above") and files_since(before).is_empty()
  })
}

test "whichever step of the writing fails, nothing is printed or left behind" with scenarios {
  with_tool(() => {
    write_two_near_matches()
    before = all_files()
    command = "sheet hero/idle walk {each("--new-frames", "--new-sheet")} new"
    var failures = 0
    loop {
      scenarios.main_host().edit_disk(disk => { disk.failing_changes = [failures] })
      result = run_command(command)
      if result.exit_code != 2 {
        expect result.stdout.ends_with("Wrote new: 2 carried, 0 skipped.\n") and failures >= 3
        break
      }

      expect result.stdout == "" and result.stderr.starts_with("spritematch: new")
      expect not has_folder("new") and files_since(before).is_empty()
      failures += 1
    }
  })
}

test "of two runs that write to the same place, one is refused and spoils nothing" with scenarios {
  with_tool(() => {
    write_two_near_matches()
    (first, second) = (each("--new-frames", "--new-sheet"), each("--new-frames", "--new-sheet"))
    scenarios.check_concurrent("sheet hero/idle {first} new", "sheet walk {second} new")
  })
}
