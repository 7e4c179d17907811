// Makes new files and folders. This is the only module that may write.
import file_details
import io

// `name` is the path inside the new folder.
pub data NewFile { name: Text, text: Text }

// Returns a frame's path as it's spelled inside a new folder, or none if it could lead out of one.
pub fn name_inside(path: Str) -> Text? {
  parts = path.split('/').filter(part => part != "" and part != ".")
  if path.starts_with("/") or parts.has("..") { return none }
  parts.join("/")
}

// Fails if the name is taken, and leaves nothing behind if it fails later. `io.save_new` can fail
// with its file in place, and then nothing says whose file that is.
pub fn create_file(path: Path, text: Str) {
  file = io.create_new(path, replacing: none)
  fill_file(file, text) catch e {
    io.remove(path, durable: false)
    fail e
  }
}

fn fill_file(take file: io.File, text: Str) {
  file.add(text)
  file.sync()
}

// Fails if the name is taken, and leaves nothing behind if it fails later.
pub fn create_folder(path: Path, files: [NewFile]) {
  // A sync here could fail with the folder already made.
  file_details.make_folder(path, 0o777, durable: false)
  fill_folder(path, files) catch e {
    io.remove_tree(path, durable: false)
    fail e
  }
}

fn fill_folder(path: Path, files: [NewFile]) {
  folder = io.Folder.open_to_edit(path)
  for file in files {
    if file.name.cut_last('/') is (parent, some(_)) { folder.make_folders(parent, durable: false) }
    folder.save_new(file.name, file.text, durable: false)
  }

  folder.sync_tree()
}
