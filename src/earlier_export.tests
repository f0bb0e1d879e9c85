import system { FakeDisk }

with Fs, Disk, FileInfo, FileControl = FakeDisk.new()

pub fn make_export() {
  for name in ["contacts.json", "set-aside.json", "audit.json"] { Fs.files["out/{name}"] = [] }
}

test "an export has the usual files, and any of a repair's, whatever is in them" {
  make_export()
  for name in ["contacts.dat", "notes.dat", "repairs.json"] {
    if each(false, true) { io.save("out/{name}", "anything") }
  }

  expect what_is_at("out") == :export
  expect what_is_at("./out/") == :export
}

test "a folder that lacks one of the usual files isn't an export" {
  make_export()
  io.save("out/repairs.json", "")
  name = each("contacts.json", "set-aside.json", "audit.json")
  io.remove("out/{name}")
  expect what_is_at("out") == :something_else
}

test "a folder with any other file isn't an export" {
  make_export()
  name = each("todo.txt", ".hidden", "Notes.dat", "contacts.json.bak", ".partial-tree-lock")
  Fs.files["out/{name}"] = []
  expect what_is_at("out") == :something_else
}

test "an export's files are all ordinary" {
  make_export()
  name = each("audit.json", "notes.dat")
  path: Path = "out/{name}"
  io.remove(path)
  match each(system.FileKind.folder, :link, :pipe) {
    :folder => io.make_folders(path)
    :link => file_details.make_symlink("contacts.json", path)
    else => file_details.make_pipe(path, 0o600)
  }

  expect what_is_at("out") == :something_else
}

test "a free name is told from an empty folder or a file" {
  expect what_is_at("out") == :nothing
  if each(false, true) { io.make_folders("out") } else { io.save("out", "") }
  expect what_is_at("out") == :something_else
  expect what_is_at("out/") == :something_else
}

test "a link isn't an export, wherever it leads" {
  if each(false, true) { make_export() }
  file_details.make_symlink("out", "link")
  expect what_is_at("link") == :something_else
  expect what_is_at("link/") == :something_else
}
