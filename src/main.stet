// contact-notes CONTACTS NOTES --out FOLDER [--replace] [--repair [--restore SLOTS]]
//
// Audits the old contact manager's two files, and exports what can be trusted to a new folder,
// which may take the place of an earlier export. A repair adds a sound pair of files to it.
import cli
import file_trees
import io
import system
import unix { FileControl }
import ./audit { Audit }
import ./blocks
import ./confirmation { confirm_entries, confirm_repair }
import ./entries
import ./export_files
import ./export_spec { are_named_in, is_confirmed_export, starts_with_files_of }
import ./given_files
import ./options { Options }
import ./outcome { Failure, Outcome }
import ./repair
import ./restore
import ./saving { save }
import ./slots
import ./summary
import ./verdict

// **What's saved is what the old reader confirmed,** in the two files that the command line names.
claim before save(saved_options, export) {
  any cli.read<Options>(_, _, _, _, _) returned options {
    saved_options == options and is_confirmed_export(options, export)
  }
}

// Only `save` writes, and only a new folder, which is private and survives a power cut.
claim before file_trees.save_tree_with(_, options, _) inside save {
  not options.allow_empty_target and options.mode == 0o600 and options.durable
}

// **Nothing is replaced without --replace.**
claim before file_trees.save_tree_with(_, tree_options, _) {
  any cli.read<Options>(_, _, _, _, _) returned options {
    tree_options.replace_target == options.replace
  }
}

claim never uses files except [
  files.read,
  file_trees.save_tree_with,
  file_trees.TreeWriter.add_file,
  FileControl.chmod_in,
]

// A change of mode never opens anything to other users.
claim before FileControl.chmod_in(_, _, mode) { mode & 0o077 == 0 }

fn read(file: cli.File) -> List<u8> {
  io.read(file.path()) catch e { fail Failure { outcome: :bad_input, message: "{e}" } }
}

fn slots_to_restore(audit: Audit, lists: [Text]) -> Set<Size> {
  claim if succeeds { are_named_in(lists, result) }

  if lists.is_empty() { return Set() }
  restore.named_slots(audit, lists.join(",")) catch e {
    fail Failure { outcome: :bad_input, message: "slot {e.slot} can't be restored" }
  }
}

fn run(options: Options) -> Outcome {
  // It reports only an export that it saved, and its verdict is about that export.
  claim if succeeds { save returned _ and result is :clean | :damage_found }
  claim if succeeds {
    last verdict.has_damage returned found and found == (result is :damage_found)
  }

  claim before verdict.has_damage(audit, all_entries) {
    entries.are_entries_of(audit, all_entries)
      and any save(_, export) returned _ { starts_with_files_of(audit, all_entries, export) }
  }

  contacts_file = read(options.contacts)
  notes_file = read(options.notes)
  given_files.refuse_if_in_partial_folder(options)
  all_slots = slots.parse(contacts_file) catch _ {
    fail Failure { outcome: :bad_input, message: "{options.contacts} isn't a contacts file" }
  }

  notes = blocks.parse(notes_file) catch _ {
    fail Failure { outcome: :bad_input, message: "{options.notes} isn't a notes file" }
  }

  audit = Audit(all_slots, notes)
  all_entries = entries.list(audit)
  named = slots_to_restore(audit, options.restore)
  confirm_entries(contacts_file, notes_file, all_entries)
  var files = export_files.usual_files(audit, all_entries)
  var printed = summary.of_audit(audit, all_entries)
  if options.repair {
    repaired = repair.make(contacts_file, audit, named)
    confirm_repair(audit, repaired)
    files.append(export_files.repair_files(audit, repaired))
    printed.add("\n" + summary.of_repair(repaired.actions))
  }

  save(options, files)
  io.write_stdout(printed + "\n") catch e {
    fail Failure {
      outcome: :output_lost,
      message: "the export is saved, but its summary was lost: {e}",
    }
  }

  if verdict.has_damage(audit, all_entries) { :damage_found } else { :clean }
}

fn main() -> u8 {
  options = cli.read<Options>("contact-notes") catch e { return cli.report(e) }
  outcome = run(options) catch failure {
    message = system.unquoted_line(failure.message)
    return io.report(failure.outcome.exit_code, "contact-notes: {message}")
  }

  outcome.exit_code
}
