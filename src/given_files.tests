import system { FakeDisk }
import ./earlier_export { make_export }

with Fs, Disk, FileInfo, FileControl = FakeDisk.new()

const left: Path = "desk/.partial-tree-of-out/.partial-tree-7/notes.dat"

test "a file in the partial folder is noticed under another spelling" {
  Fs.ignores_case = true
  Fs.files["{left}"] = []
  file_details.make_symlink(left, "link")
  if each(false, true) { file_details.make_hard_link(left, "hard") }
  expect may_be_in_partial_folder("desk/OUT", "DESK/.PARTIAL-TREE-OF-OUT/.partial-tree-7/notes.dat")
  expect may_be_in_partial_folder("desk/OUT", "link")
}

test "a hard link that's elsewhere, or a file in another name's partial folder, is safe" {
  Fs.files["{left}"] = []
  file_details.make_hard_link(left, "hard")
  expect not may_be_in_partial_folder("desk/out", "hard")
  expect not may_be_in_partial_folder("desk/OUT", left)
}

test "a failing disk doesn't hide a file that's in the partial folder" {
  Fs.ignores_case = true
  Fs.files["{left}"] = []
  Fs.failing_calls = [each(0..30)]
  expect may_be_in_partial_folder("desk/OUT", left)
}

test "an export holds its files, by any path" {
  make_export()
  file_details.make_symlink("out/audit.json", "link")
  file_details.make_symlink("out", "linked")
  if each(false, true) { file_details.make_hard_link("out/audit.json", "hard") }
  expect is_in_earlier_export("out", "out/audit.json")
  expect is_in_earlier_export("./out/", "out/../out/audit.json")
  expect is_in_earlier_export("out", "link")
  expect is_in_earlier_export("out", "linked/audit.json")
}

test "an export holds its files on a disk that ignores case" {
  Fs.ignores_case = true
  make_export()
  expect is_in_earlier_export("out", "OUT/Audit.json")
}

test "an export doesn't hold a copy, or a hard link that's elsewhere" {
  make_export()
  Fs.files["out2/audit.json"] = []
  file_details.make_hard_link("out/audit.json", "hard")
  expect not is_in_earlier_export("out", "out2/audit.json")
  expect not is_in_earlier_export("out", "hard")
}
