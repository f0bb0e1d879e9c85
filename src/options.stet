// The command line.
import cli
import ./partial_folder
import ./restore { is_slot_list }

// Audits a contacts file and its notes file, and exports the contacts.
pub data Options {
  contacts: cli.File,
  notes: cli.File,
  out: cli.File,        // the folder to create for the export
  replace: Bool,        // if that folder is an earlier export, replace it and keep no copy
  repair: Bool,         // add a sound pair of files, and a list of what to follow up
  restore: List<Text>,  // with --repair, give these slots their disputed notes, as in 3,17
}
  where repair or restore.is_empty(), "--restore needs --repair",
    restore.all(list => is_slot_list(list)),
    "--restore takes decimal numbers with single commas between them",
    partial_folder.can_be_found(out.path()), "--out's own name can have at most 238 bytes"

pub Options is cli.Cli {
  contacts as "CONTACTS", notes as "NOTES", out as "--out FOLDER", restore as "--restore SLOTS"
}
