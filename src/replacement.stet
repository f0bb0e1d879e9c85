// What --replace adds to a save: it removes only an earlier export, and leaves a private folder.
import cli
import unix { ProcessControl }
import ./earlier_export
import ./given_files
import ./options { Options }
import ./outcome { Failure }
import ./partial_folder

// The new folder gets the permissions of the one that it replaces, less the umask. But a default
// access list overrides the umask, so `make_private` has the last word.
pub fn start_private() { _ = ProcessControl.umask(0o077) }

// Fails unless the new export, which is written by now, may take the place of what's at --out.
pub fn prepare_swap(options: Options) {
  // **It passes only a free name, or an earlier export that has neither given file.**
  claim if succeeds {
    out = options.out.path()
    earlier_export.what_is_at(out) returned :nothing
      or (earlier_export.what_is_at(out) returned :export
        and given_files.is_in_earlier_export(out, options.contacts.path()) returned false
        and given_files.is_in_earlier_export(out, options.notes.path()) returned false)
  }

  // **What replaces an earlier export is private.**
  claim if succeeds {
    after earlier_export.what_is_at(_) returned :export {
      partial_folder.make_export_private(options.out.path()) returned true
    }
  }

  match earlier_export.what_is_at(options.out.path()) {
    :nothing => {}
    :something_else => fail not_an_export(options.out)
    :export => {
      given_files.refuse_if_in_earlier_export(options)
      make_private(options.out)
    }
  }
}

// The same refusal, for a save that has failed. A link at --out or a full disk stops a save before
// `prepare_swap`, with an error that doesn't say whether an earlier export is there.
pub fn refuse_if_in_the_way(out: cli.File) {
  found = earlier_export.what_is_at(out.path()) catch _ { return }
  if found is :something_else { fail not_an_export(out) }
}

fn not_an_export(out: cli.File) -> Failure {
  Failure { outcome: :output_lost, message: "{out} isn't an earlier export, so it wasn't replaced" }
}

fn make_private(out: cli.File) {
  is_private = partial_folder.make_export_private(out.path()) catch _ { false }
  if not is_private {
    fail Failure {
      outcome: :output_lost,
      message: "can't make the new {out} private, so it wasn't replaced",
    }
  }
}
