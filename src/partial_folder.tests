import file_details
import file_trees
import io
import system { FakeDisk }
import unix { FakeProcess }

with Fs, Disk, FileInfo, FileControl = FakeDisk.new(), Process = FakeProcess.new()

const left: Path = "desk/.partial-tree-of-out/.partial-tree-7/notes.dat"

test "a name's length is counted in bytes, without its folder or a last slash" {
  (fits, too_long) = each(("x".repeat(238), "x".repeat(239)), ("é".repeat(119), "é".repeat(120)))
  expect can_be_found("desk/{fits}") and can_be_found("desk/{fits}/")
  expect not can_be_found("desk/{too_long}") and not can_be_found("desk/{too_long}/")
}

test named_in {
  "/desk/.partial-tree-of-out/.partial-tree-7/notes.dat", "out"   => :same_name
  "/desk/.partial-tree-12-34/.partial-tree-7/notes.dat", "out"    => :hashed_name
  "/desk/.partial-tree-of-other/.partial-tree-7/notes.dat", "out" => :other_name
  "/desk/.partial-tree-of-OUT/.partial-tree-7/notes.dat", "out"   => :other_name
  "/desk/out/notes.dat", "out"                                    => :no_name
}

test "the folder is named as --out is spelled" {
  expect shown("out") == ".partial-tree-of-out"
  expect shown("../desk/out//") == "../desk/.partial-tree-of-out"
  expect shown("/out") == "/.partial-tree-of-out"
}

test "folders alone don't count, but any other entry does, however deep" {
  io.make_folders("desk")
  expect not may_have_files("desk/out")
  io.make_folders("desk/.partial-tree-of-out/a/b")
  io.make_folders("desk/.partial-tree-of-out/c")
  io.make_folders("desk/.partial-tree-of-other")
  io.save("desk/.partial-tree-of-other/notes.dat", "")
  expect not may_have_files("desk/out")

  name = each("a/b/.hidden", "c/notes.dat", ".partial-tree-lock")
  folder: Path = "desk/.partial-tree-of-out"
  path = folder.inside(name) else panic("it's below")
  if each(false, true) { io.save(path, "") } else { file_details.make_symlink("nowhere", path) }
  expect may_have_files("desk/out")
}

test "a folder that can't be examined may have files" {
  Fs.files["{left}"] = []
  file_details.chmod("desk/.partial-tree-of-out/.partial-tree-7", each(0o700, 0o400, 0))
  Fs.failing_calls = [each(0..20)]
  expect may_have_files("desk/out")
}

fn mode_of(path: Path) -> Int? {
  file_details.metadata(path, false).map(details => details.mode)
}

// Starts a replacement of a folder that's open to all, and calls `before_swap` once it's written.
fn replace_open_folder<E>(before_swap: fn() fails E) {
  Fs.default_umask = 0
  file_details.make_folder("out", 0o777)
  options = system.TreeOptions { max_total_bytes: 9, replace_target: true }
  file_trees.save_tree_with("out", options, tree => {
    tree.add_file("audit.json", add => add("new"))
    before_swap()
  })
}

test "only the new export's mode is changed, even inside a partial folder that's kept" {
  kept = each(".partial-tree-of-out/a", ".partial-tree-of-out/.partial-tree-of-out/a")
  Fs.files["{kept}/notes.dat"] = []
  here: Path = "."
  kept_path = here.inside(kept) else panic("it's below")
  before = mode_of(kept_path)
  replace_open_folder(() => { expect make_export_private("out") })
  expect mode_of("out") == 0o700 and mode_of(kept_path) == before
}

test "a mode that can't be changed isn't called private" {
  replace_open_folder(() => {
    FileControl.chmod_in.answer_next(each(:done, :failed(:denied)))
    expect not make_export_private("out")
  })

  expect mode_of("out") == 0o777
}
