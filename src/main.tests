// Runs the real main on a simulated machine, for the tests in command/.
import server/scenarios { CommandResult, write_file }
import ./fixtures { grid_text }

pub fn with_tool(scene: fn()) {
  scenarios.run(
    main,
    autostart: false,
    files: [("sheet", "0 0 0\n0 1 2\n"), ("dash", "1 2\n")],
    scene,
  )
}

pub fn refusal(message: Str) -> CommandResult {
  CommandResult { exit_code: 2, stderr: "spritematch: {message}\n" }
}

pub fn write_sketch(path: Str, sketch: Str) { write_file(path, grid_text(sketch)) }

pub fn write_rows(path: Str, rows: [Str]) { write_sketch(path, rows.join("/")) }

pub type Files = Map<Text, List<u8>>

pub fn all_files() -> Files { scenarios.main_host().edit_disk(disk => disk.files) }

// Returns the path and the text of each file that's new, and checks that the others haven't
// changed.
pub fn files_since(before: Files) -> List<(Text, Text)> {
  after = all_files()
  expect before.all((path, contents) => after.get(path) == contents)
  added = after.keys().filter(path => not before.has(path)).sorted()
  added.map(path => (path, "{after[path].utf8_lossy()}"))
}

pub fn has_folder(path: Str) -> Bool {
  scenarios.main_host().edit_disk(disk => disk.is_folder(path))
}
