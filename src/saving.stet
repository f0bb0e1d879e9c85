// Puts an export's files at --out.
import cli
import error
import file_trees
import io
import system
import unix { ProcessControl }
import ./earlier_export
import ./options { Options }
import ./outcome { Failure }
import ./partial_folder
import ./report { File }

pub fn save(options: Options, files: [File]) {
  claim before file_trees.save_tree_with(path, _, _) { path == options.out.path() }

  // The new folder gets the permissions of the one that it replaces, less the umask. But a default
  // access list overrides the umask, so `make_private` has the last word.
  if options.replace { _ = ProcessControl.umask(0o077) }
  tree_options = system.TreeOptions {
    max_total_bytes: Size.largest(),
    replace_target: options.replace,
  }

  file_trees.save_tree_with(options.out.path(), tree_options, tree => {
    // Nothing is put in place unless this succeeds.
    claim if succeeds and options.replace { check_replaceable(options) returned _ }
    claim if succeeds {
      after earlier_export.look_at(_) returned :export {
        partial_folder.make_export_private(options.out.path()) returned true
      }
    }

    for (name, contents) in files { tree.add_file(name, add => add(contents)) }

    // Other runs are locked out here, and it's the last chance to notice a file that someone added.
    if options.replace and check_replaceable(options) { make_private(options.out) }
  }) catch e {
    fail match e {
      Failure(refusal) => refusal
      io.Error(reason) => not_saved(options, "{reason}")
      error.Error(reason) => {
        // The export may be in place, with the earlier one in the partial folder.
        if not reason.had_no_effect() { warn_of_files_left(options.out.path()) }
        not_saved(options, "{reason}")
      }
    }
  }

  warn_of_files_left(options.out.path())
}

// A save refuses some things, such as a link, before it gets as far as `check_replaceable`.
fn not_saved(options: Options, reason: Str) -> Failure {
  is_in_the_way = options.replace
    and ((earlier_export.look_at(options.out.path()) is :something_else) catch _ { false })

  if is_in_the_way { return not_an_export(options.out) }
  Failure { outcome: :output_lost, message: "can't create {options.out}: {reason}" }
}

fn warn_of_files_left(out: Path) {
  if partial_folder.may_have_files(out) {
    folder = system.unquoted_line(partial_folder.shown(out))
    Log.line("contact-notes: {folder} was left behind, and may hold private notes")
  }
}

// Returns whether there's an earlier export.
fn check_replaceable(options: Options) -> Bool {
  // **It passes only a free name, or an earlier export that has neither given file.**
  claim if succeeds {
    out = options.out.path()
    earlier_export.look_at(out) returned :nothing
      or (earlier_export.look_at(out) returned :export
        and earlier_export.holds(out, options.contacts.path()) returned false
        and earlier_export.holds(out, options.notes.path()) returned false)
  }

  match earlier_export.look_at(options.out.path()) {
    :nothing => false
    :something_else => fail not_an_export(options.out)
    :export => {
      refuse_if_in_export(options.contacts, options.out)
      refuse_if_in_export(options.notes, options.out)
      true
    }
  }
}

fn not_an_export(folder: cli.File) -> Failure {
  Failure {
    outcome: :output_lost,
    message: "{folder} isn't an earlier export, so it wasn't replaced",
  }
}

fn refuse_if_in_export(file: cli.File, out: cli.File) {
  claim if succeeds { earlier_export.holds(out.path(), file.path()) returned false }

  if earlier_export.holds(out.path(), file.path()) {
    fail Failure {
      outcome: :bad_input,
      message: "{file} is in the earlier export to {out}, which this run would remove",
    }
  }
}

fn make_private(out: cli.File) {
  is_private = partial_folder.make_export_private(out.path()) catch _ { false }
  if not is_private {
    fail Failure {
      outcome: :output_lost,
      message: "can't make the new {out} private, so it wasn't replaced",
    }
  }
}
