import system { FakeDisk }

with Fs, Disk, FileInfo, FileControl = FakeDisk.new()

const left: Path = "desk/.partial-tree-of-out/.partial-tree-7/notes.dat"

test "a name's length is counted in bytes, without its folder or a last slash" {
  (fits, too_long) = each(("x".repeat(238), "x".repeat(239)), ("é".repeat(119), "é".repeat(120)))
  expect can_be_found("desk/{fits}") and can_be_found("desk/{fits}/")
  expect not can_be_found("desk/{too_long}") and not can_be_found("desk/{too_long}/")
}

test "a file in the partial folder is noticed under another spelling" {
  Fs.ignores_case = true
  Fs.files["{left}"] = []
  file_details.make_symlink(left, "link")
  if each(false, true) { file_details.make_hard_link(left, "hard") }
  expect may_hold("desk/OUT", "DESK/.PARTIAL-TREE-OF-OUT/.partial-tree-7/notes.dat")
  expect may_hold("desk/OUT", "link")
}

test "a hard link that's elsewhere, or a file in another name's partial folder, is safe" {
  Fs.files["{left}"] = []
  file_details.make_hard_link(left, "hard")
  expect not may_hold("desk/out", "hard")
  expect not may_hold("desk/OUT", left)
}

test "a failing disk doesn't hide a file that's in the partial folder" {
  Fs.ignores_case = true
  Fs.files["{left}"] = []
  Fs.failing_calls = [each(0..30)]
  expect may_hold("desk/OUT", left)
}

test "the folder is named as --out is spelled" {
  expect shown("out") == ".partial-tree-of-out"
  expect shown("../desk/out//") == "../desk/.partial-tree-of-out"
  expect shown("/out") == "/.partial-tree-of-out"
}

test "folders alone don't count, but any other entry does, however deep" {
  io.make_folders("desk")
  expect not may_have_files("desk/out")
  io.make_folders("desk/.partial-tree-of-out/a/b")
  io.make_folders("desk/.partial-tree-of-out/c")
  io.make_folders("desk/.partial-tree-of-other")
  io.save("desk/.partial-tree-of-other/notes.dat", "")
  expect not may_have_files("desk/out")

  name = each("a/b/.hidden", "c/notes.dat", ".partial-tree-lock")
  folder: Path = "desk/.partial-tree-of-out"
  path = folder.inside(name) else panic("it's below")
  if each(false, true) { io.save(path, "") } else { file_details.make_symlink("nowhere", path) }
  expect may_have_files("desk/out")
}

test "a folder that can't be examined may have files" {
  Fs.files["{left}"] = []
  file_details.chmod("desk/.partial-tree-of-out/.partial-tree-7", each(0o700, 0o400, 0))
  Fs.failing_calls = [each(0..20)]
  expect may_have_files("desk/out")
}
