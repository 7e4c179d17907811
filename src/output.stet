// Makes new files and folders. This is the only module that may write.
import file_details
import io

// `name` is the path inside the new folder.
pub data NewFile { name: Text, text: Text }

// Returns a frame's path as it's spelled inside a new folder, or none if it could lead out of one.
pub fn name_inside(path: Str) -> Text? {
  parts = path.split('/').filter(part => part != "" and part != ".")
  if path.starts_with("/") or parts.has("..") { return none }
  parts.join("/")
}

// Fails if the name is taken, and leaves nothing behind if it fails later. `io.save_new` can fail
// with its file in place, and then nothing says whose file that is.
pub fn create_file(path: Path, text: Str) {
  // Only a file that this call has made is written or removed.
  claim before fill_file(filled, _) { io.create_new(path, _) returned filled }
  claim before io.remove(removed, _) { io.create_new(removed, _) returned _ }
  claim never uses files except [io.create_new, fill_file, io.remove]

  file = io.create_new(path, replacing: none)
  fill_file(file, text) catch e {
    io.remove(path, durable: false)
    fail e
  }
}

fn fill_file(take file: io.File, text: Str) {
  claim never uses files except [io.File.add, io.File.sync]

  file.add(text)
  file.sync()
}

// Fails if the name is taken, and leaves nothing behind if it fails later.
pub fn create_folder(path: Path, files: [NewFile]) {
  // Only a folder that this call has made is filled or removed.
  claim before fill_folder(filled, _) { file_details.make_folder(filled, _, _) returned _ }
  claim before io.remove_tree(removed, _) { file_details.make_folder(removed, _, _) returned _ }
  claim never uses files except [file_details.make_folder, fill_folder, io.remove_tree]

  // A sync here could fail with the folder already made.
  file_details.make_folder(path, 0o777, durable: false)
  fill_folder(path, files) catch e {
    io.remove_tree(path, durable: false)
    fail e
  }
}

fn fill_folder(path: Path, files: [NewFile]) {
  // None of these replaces a file.
  claim never uses files except [
    io.Folder.open_to_edit,
    io.Folder.make_folders,
    io.Folder.save_new,
    io.Folder.sync_tree,
  ]

  folder = io.Folder.open_to_edit(path)
  for file in files {
    if file.name.cut_last('/') is (parent, some(_)) { folder.make_folders(parent, durable: false) }
    folder.save_new(file.name, file.text, durable: false)
  }

  folder.sync_tree()
}
