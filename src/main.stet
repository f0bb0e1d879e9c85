// contact-notes CONTACTS NOTES --out FOLDER [--replace] [--repair [--restore SLOTS]]
//
// Audits the old contact manager's two files, and exports what can be trusted to a new folder,
// which may take the place of an earlier export. A repair adds a sound pair of files to it.
import cli
import error
import file_trees
import glue
import io
import system
import tasks
import unix { FileControl, ProcessControl }
import ./audit { Audit }
import ./blocks
import ./comparison
import ./earlier_export
import ./entries { Entry }
import ./old_reader { OldReader }
import ./partial_folder
import ./repair { Repair }
import ./report { File }
import ./restore { is_slot_list }
import ./slots

// **What's saved is what the old reader confirmed,** in the two files that the command line names.
claim before save(saved_options, export) {
  any cli.read<Options>(_, _, _, _, _) returned options {
    saved_options == options
      and any comparison.check(contacts_file, notes_file, compared) returned _ {
        was_read(options.contacts, contacts_file)
          and was_read(options.notes, notes_file)
          and OldReader.read(contacts_file, notes_file, _) returned _
          and is_export_of(options, contacts_file, notes_file, compared, export)
      }
  }
}

// Only `save` writes, and only a new folder, which is private and survives a power cut.
claim before file_trees.save_tree_with(_, options, _) inside save {
  not options.allow_empty_target and options.mode == 0o600 and options.durable
}

// **Nothing is replaced without --replace.**
claim before file_trees.save_tree_with(_, tree_options, _) {
  any cli.read<Options>(_, _, _, _, _) returned options {
    tree_options.replace_target == options.replace
  }
}

spec fn was_read(file: cli.File, contents: [u8]) -> Bool {
  any io.read(path, _) returned bytes { path == file.path() and bytes == contents }
}

spec fn is_export_of(
  options: Options,
  contacts_file: [u8],
  notes_file: [u8],
  all_entries: [Entry],
  export: [File],
) -> Bool {
  any audit: Audit {
    slots.are_slots_in(contacts_file, audit.slots)
      and blocks.are_notes_in(notes_file, audit.notes)
      and entries.are_entries_of(audit, all_entries)
      and starts_with_files_of(audit, all_entries, export)
      and if options.repair {
        adds_repair(options.restore, contacts_file, audit, export[3..])
      } else {
        export.size == 3
      }
  }
}

spec fn starts_with_files_of(audit: Audit, all_entries: [Entry], export: [File]) -> Bool {
  export.size >= 3 and report.are_files_of(audit, all_entries, export[..3])
}

// **A repair restores only what the command line names,** and the old reader confirmed its pair.
spec fn adds_repair(lists: [Text], contacts_file: [u8], audit: Audit, files: [File]) -> Bool {
  any repair.make(_, _, named) returned repaired {
    are_named_in(lists, named)
      and repair.is_repair_of(contacts_file, audit, named, repaired)
      and report.are_repair_files_of(audit, repaired, files)
      and was_confirmed(audit, repaired)
  }
}

spec fn are_named_in(lists: [Text], named: Set<Size>) -> Bool {
  every slot: Size {
    named.has(slot) == (not lists.is_empty() and restore.names(lists.join(","), slot))
  }
}

spec fn was_confirmed(audit: Audit, repaired: Repair) -> Bool {
  any comparison.check_exactly(contacts_file, notes_file, intended) returned _ {
    contacts_file == repaired.pair.contacts_file
      and notes_file == repaired.pair.notes_file
      and repair.are_intended(audit, repaired.actions, intended)
  }
}

claim never uses files except [
  files.read,
  file_trees.save_tree_with,
  file_trees.TreeWriter.add_file,
  FileControl.chmod_in,
]

// A change of mode never opens anything to other users.
claim before FileControl.chmod_in(_, _, mode) { mode & 0o077 == 0 }

// Audits a contacts file and its notes file, and exports the contacts.
data Options {
  contacts: cli.File,
  notes: cli.File,
  out: cli.File,        // the folder to create for the export
  replace: Bool,        // if that folder is an earlier export, replace it and keep no copy
  repair: Bool,         // add a sound pair of files, and a list of what to follow up
  restore: List<Text>,  // with --repair, give these slots their disputed notes, as in 3,17
}
  where repair or restore.is_empty(), "--restore needs --repair",
    restore.all(list => is_slot_list(list)),
    "--restore takes decimal numbers with single commas between them",
    partial_folder.can_be_found(out.path()), "--out's own name can have at most 238 bytes"

Options is cli.Cli {
  contacts as "CONTACTS", notes as "NOTES", out as "--out FOLDER", restore as "--restore SLOTS"
}

table Outcome   | exit_code: u8 {
  clean         | 0
  damage_found  | 1
  bad_input     | 2
  not_confirmed | 3
  output_lost   | 4
}

type Failure { outcome: Outcome, message: Text }

fn read(file: cli.File) -> List<u8> {
  io.read(file.path()) catch e { fail Failure { outcome: :bad_input, message: "{e}" } }
}

fn slots_to_restore(audit: Audit, lists: [Text]) -> Set<Size> {
  claim if succeeds { are_named_in(lists, result) }

  if lists.is_empty() { return Set() }
  restore.named_slots(audit, lists.join(",")) catch e {
    fail Failure { outcome: :bad_input, message: "slot {e.slot} can't be restored" }
  }
}

// A killed repair leaves a pair of files in its partial folder, which the next save to the same
// place removes. That mustn't take a given file with it.
fn refuse_if_in_partial_copy(file: cli.File, out: cli.File) {
  if partial_folder.may_hold(out.path(), file.path()) {
    fail Failure {
      outcome: :bad_input,
      message: "{file} is in an unfinished export to {out}, which this run would remove",
    }
  }
}

// `place` ends the message, to say which files the old reader was given.
fn confirm(place: Str, compare: fn() fails comparison.Mismatch | glue.LibraryError) {
  // If the old reader's process dies, the call to it panics.
  tasks.isolated(() => compare()) catch e {
    problem = match e {
      comparison.Mismatch(mismatch) => "reads slot {mismatch.slot} differently"
      glue.LibraryError(error) => "failed with \"{error.message}\""
      tasks.StopReport(_) => "crashed"
    }

    fail Failure {
      outcome: :not_confirmed,
      message: "nothing was exported: the old reader {problem}{place}",
    }
  }
}

fn confirm_repair(audit: Audit, repaired: Repair) {
  intended = repair.intended_entries(audit, repaired.actions)
  confirm(" in the repaired files", () => {
    comparison.check_exactly(repaired.pair.contacts_file, repaired.pair.notes_file, intended)
  })
}

fn not_an_export(folder: cli.File) -> Failure {
  Failure {
    outcome: :output_lost,
    message: "{folder} isn't an earlier export, so it wasn't replaced",
  }
}

// Returns whether there's an earlier export.
fn check_replaceable(options: Options) -> Bool {
  // **It passes only a free name, or an earlier export that has neither given file.**
  claim if succeeds {
    out = options.out.path()
    earlier_export.look_at(out) returned :nothing
      or (earlier_export.look_at(out) returned :export
        and earlier_export.holds(out, options.contacts.path()) returned false
        and earlier_export.holds(out, options.notes.path()) returned false)
  }

  match earlier_export.look_at(options.out.path()) {
    :nothing => false
    :something_else => fail not_an_export(options.out)
    :export => {
      refuse_if_in_export(options.contacts, options.out)
      refuse_if_in_export(options.notes, options.out)
      true
    }
  }
}

fn refuse_if_in_export(file: cli.File, out: cli.File) {
  claim if succeeds { earlier_export.holds(out.path(), file.path()) returned false }

  if earlier_export.holds(out.path(), file.path()) {
    fail Failure {
      outcome: :bad_input,
      message: "{file} is in the earlier export to {out}, which this run would remove",
    }
  }
}

fn make_private(out: cli.File) {
  is_private = partial_folder.make_export_private(out.path()) catch _ { false }
  if not is_private {
    fail Failure {
      outcome: :output_lost,
      message: "can't make the new {out} private, so it wasn't replaced",
    }
  }
}

// A save refuses some things, such as a link, before it gets as far as `check_replaceable`.
fn not_saved(options: Options, reason: Str) -> Failure {
  is_in_the_way = options.replace
    and ((earlier_export.look_at(options.out.path()) is :something_else) catch _ { false })

  if is_in_the_way { return not_an_export(options.out) }
  Failure { outcome: :output_lost, message: "can't create {options.out}: {reason}" }
}

fn warn_of_files_left(out: Path) {
  if partial_folder.may_have_files(out) {
    folder = system.unquoted_line(partial_folder.shown(out))
    Log.line("contact-notes: {folder} was left behind, and may hold private notes")
  }
}

fn save(options: Options, files: [File]) {
  claim before file_trees.save_tree_with(path, _, _) { path == options.out.path() }

  // The new folder gets the permissions of the one that it replaces, less the umask. But a default
  // access list overrides the umask, so `make_private` has the last word.
  if options.replace { _ = ProcessControl.umask(0o077) }
  tree_options = system.TreeOptions {
    max_total_bytes: Size.largest(),
    replace_target: options.replace,
  }

  file_trees.save_tree_with(options.out.path(), tree_options, tree => {
    // Nothing is put in place unless this succeeds.
    claim if succeeds and options.replace { check_replaceable(options) returned _ }
    claim if succeeds {
      after earlier_export.look_at(_) returned :export {
        partial_folder.make_export_private(options.out.path()) returned true
      }
    }

    for (name, contents) in files { tree.add_file(name, add => add(contents)) }

    // Other runs are locked out here, and it's the last chance to notice a file that someone added.
    if options.replace and check_replaceable(options) { make_private(options.out) }
  }) catch e {
    fail match e {
      Failure(refusal) => refusal
      io.Error(reason) => not_saved(options, "{reason}")
      error.Error(reason) => {
        // The export may be in place, with the earlier one in the partial folder.
        if not reason.had_no_effect() { warn_of_files_left(options.out.path()) }
        not_saved(options, "{reason}")
      }
    }
  }

  warn_of_files_left(options.out.path())
}

fn run(options: Options) -> Outcome {
  // It reports only an export that it saved, and its verdict is about that export.
  claim if succeeds { save returned _ and result is :clean | :damage_found }
  claim if succeeds {
    last report.has_damage returned found and found == (result is :damage_found)
  }

  claim before report.has_damage(audit, all_entries) {
    entries.are_entries_of(audit, all_entries)
      and any save(_, export) returned _ { starts_with_files_of(audit, all_entries, export) }
  }

  // **A save is followed by a warning, unless a look at its partial folder then finds no file.**
  claim after file_trees.save_tree_with(path, _, _) returned _ {
    partial_folder.may_have_files(path) returned false or Log.line called
  }

  contacts_file = read(options.contacts)
  notes_file = read(options.notes)
  refuse_if_in_partial_copy(options.contacts, options.out)
  refuse_if_in_partial_copy(options.notes, options.out)
  all_slots = slots.parse(contacts_file) catch _ {
    fail Failure { outcome: :bad_input, message: "{options.contacts} isn't a contacts file" }
  }

  notes = blocks.parse(notes_file) catch _ {
    fail Failure { outcome: :bad_input, message: "{options.notes} isn't a notes file" }
  }

  audit = Audit(all_slots, notes)
  all_entries = entries.list(audit)
  named = slots_to_restore(audit, options.restore)
  confirm("", () => comparison.check(contacts_file, notes_file, all_entries))
  var files = report.files(audit, all_entries), summary = report.summary(audit, all_entries)
  if options.repair {
    repaired = repair.make(contacts_file, audit, named)
    confirm_repair(audit, repaired)
    files.append(report.repair_files(audit, repaired))
    summary.add("\n" + report.repair_summary(repaired.actions))
  }

  save(options, files)
  io.write_stdout(summary + "\n") catch e {
    fail Failure {
      outcome: :output_lost,
      message: "the export is saved, but its summary was lost: {e}",
    }
  }

  if report.has_damage(audit, all_entries) { :damage_found } else { :clean }
}

fn main() -> u8 {
  options = cli.read<Options>("contact-notes") catch e { return cli.report(e) }
  outcome = run(options) catch failure {
    message = system.unquoted_line(failure.message)
    return io.report(failure.outcome.exit_code, "contact-notes: {message}")
  }

  outcome.exit_code
}
