import system { FakeDisk }

with Fs, Disk, FileInfo, FileControl = FakeDisk.new()

const left: Path = "desk/.partial-tree-of-out/.partial-tree-7/notes.dat"

test "a name's length is counted in bytes, without its folder or a last slash" {
  (fits, too_long) = each(("x".repeat(238), "x".repeat(239)), ("é".repeat(119), "é".repeat(120)))
  expect can_be_found("desk/{fits}") and can_be_found("desk/{fits}/")
  expect not can_be_found("desk/{too_long}") and not can_be_found("desk/{too_long}/")
}

test "a file in the partial folder is noticed under another spelling" {
  Fs.ignores_case = true
  Fs.files["{left}"] = []
  file_details.make_symlink(left, "link")
  if each(false, true) { file_details.make_hard_link(left, "hard") }
  expect may_hold("desk/OUT", "DESK/.PARTIAL-TREE-OF-OUT/.partial-tree-7/notes.dat")
  expect may_hold("desk/OUT", "link")
}

test "a hard link that's elsewhere, or a file in another name's partial folder, is safe" {
  Fs.files["{left}"] = []
  file_details.make_hard_link(left, "hard")
  expect not may_hold("desk/out", "hard")
  expect not may_hold("desk/OUT", left)
}

test "a failing disk doesn't hide a file that's in the partial folder" {
  Fs.ignores_case = true
  Fs.files["{left}"] = []
  Fs.failing_calls = [each(0..30)]
  expect may_hold("desk/OUT", left)
}
