// Puts an export's files at --out, whole or not at all.
import error
import file_trees
import io
import system
import ./export_files { ExportFile }
import ./options { Options }
import ./outcome { Failure }
import ./partial_folder
import ./replacement

type Attempt =
  | saved
  | perhaps_saved(reason: Text)  // the disk failed at a point where the export may be in place
  | not_saved(reason: Text)

pub fn save(options: Options, files: [ExportFile]) {
  claim before file_trees.save_tree_with(path, _, _) { path == options.out.path() }

  // **A save is followed by a warning, unless a look at its partial folder then finds no file.**
  claim after file_trees.save_tree_with(path, _, _) returned _ {
    partial_folder.may_have_files(path) returned false or Log.line called
  }

  attempt = attempt_save(options, files)
  if attempt is :saved | :perhaps_saved(_) { warn_of_files_left(options.out.path()) }
  if attempt is :perhaps_saved(reason) | :not_saved(reason) {
    if options.replace { replacement.refuse_if_in_the_way(options.out) }
    fail Failure { outcome: :output_lost, message: "can't create {options.out}: {reason}" }
  }
}

// It fails only if a replacement is refused.
fn attempt_save(options: Options, files: [ExportFile]) -> Attempt {
  write_folder(options, files) catch e {
    return match e {
      Failure(refusal) => fail refusal
      io.Error(reason) => :not_saved("{reason}")
      error.Error(reason) => if reason.had_no_effect() {
        :not_saved("{reason}")
      } else {
        :perhaps_saved("{reason}")
      }
    }
  }

  :saved
}

fn write_folder(options: Options, files: [ExportFile]) {
  if options.replace { replacement.start_private() }
  tree_options = system.TreeOptions {
    max_total_bytes: Size.largest(),
    replace_target: options.replace,
  }

  file_trees.save_tree_with(options.out.path(), tree_options, tree => {
    // Nothing is put in place unless this succeeds.
    claim if succeeds and options.replace { replacement.prepare_swap(options) returned _ }

    for file in files {
      tree.add_file(file.kind.file_name, add => add(file.contents))
    }

    // Other runs are locked out here, and it's the last chance to notice a file that someone added.
    if options.replace { replacement.prepare_swap(options) }
  })
}

fn warn_of_files_left(out: Path) {
  if partial_folder.may_have_files(out) {
    folder = system.unquoted_line(partial_folder.shown(out))
    Log.line("contact-notes: {folder} was left behind, and may hold private notes")
  }
}
