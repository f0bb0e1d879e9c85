import system { FakeDisk }

with Fs, Disk, FileInfo, FileControl = FakeDisk.new()

fn make_export() {
  for name in ["contacts.json", "set-aside.json", "audit.json"] { Fs.files["out/{name}"] = [] }
}

test "an export has the usual files, and any of a repair's, whatever is in them" {
  make_export()
  for name in ["contacts.dat", "notes.dat", "repairs.json"] {
    if each(false, true) { io.save("out/{name}", "anything") }
  }

  expect look_at("out") == :export
  expect look_at("./out/") == :export
}

test "a folder that lacks one of the usual files isn't an export" {
  make_export()
  io.save("out/repairs.json", "")
  name = each("contacts.json", "set-aside.json", "audit.json")
  io.remove("out/{name}")
  expect look_at("out") == :something_else
}

test "a folder with any other file isn't an export" {
  make_export()
  name = each("todo.txt", ".hidden", "Notes.dat", "contacts.json.bak", ".partial-tree-lock")
  Fs.files["out/{name}"] = []
  expect look_at("out") == :something_else
}

test "an export's files are all ordinary" {
  make_export()
  name = each("audit.json", "notes.dat")
  path: Path = "out/{name}"
  io.remove(path)
  match each(system.FileKind.folder, :link, :pipe) {
    :folder => io.make_folders(path)
    :link => file_details.make_symlink("contacts.json", path)
    else => file_details.make_pipe(path, 0o600)
  }

  expect look_at("out") == :something_else
}

test "a free name is told from an empty folder or a file" {
  expect look_at("out") == :nothing
  if each(false, true) { io.make_folders("out") } else { io.save("out", "") }
  expect look_at("out") == :something_else
  expect look_at("out/") == :something_else
}

test "a link isn't an export, wherever it leads" {
  if each(false, true) { make_export() }
  file_details.make_symlink("out", "link")
  expect look_at("link") == :something_else
  expect look_at("link/") == :something_else
}

test "an export holds its files, by any path" {
  make_export()
  file_details.make_symlink("out/audit.json", "link")
  file_details.make_symlink("out", "linked")
  if each(false, true) { file_details.make_hard_link("out/audit.json", "hard") }
  expect holds("out", "out/audit.json") and holds("./out/", "out/../out/audit.json")
  expect holds("out", "link") and holds("out", "linked/audit.json")
}

test "an export holds its files on a disk that ignores case" {
  Fs.ignores_case = true
  make_export()
  expect holds("out", "OUT/Audit.json")
}

test "an export doesn't hold a copy, or a hard link that's elsewhere" {
  make_export()
  Fs.files["out2/audit.json"] = []
  file_details.make_hard_link("out/audit.json", "hard")
  expect not holds("out", "out2/audit.json") and not holds("out", "hard")
}
