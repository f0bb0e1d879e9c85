// What main's claims mean by the right export. Nothing here runs.
import cli
import io
import ./audit { Audit }
import ./blocks
import ./comparison
import ./entries { Entry }
import ./export_files { ExportFile }
import ./old_reader { OldReader }
import ./options { Options }
import ./repair { Repair }
import ./restore
import ./slots

// It's made from the two files that the options name, and the old reader has confirmed it.
pub spec fn is_confirmed_export(options: Options, export: [ExportFile]) -> Bool {
  any comparison.check(contacts_file, notes_file, compared) returned _ {
    was_read(options.contacts, contacts_file)
      and was_read(options.notes, notes_file)
      and OldReader.read(contacts_file, notes_file, _) returned _
      and is_export_of(options, contacts_file, notes_file, compared, export)
  }
}

spec fn was_read(file: cli.File, contents: [u8]) -> Bool {
  any io.read(path, _) returned bytes { path == file.path() and bytes == contents }
}

spec fn is_export_of(
  options: Options,
  contacts_file: [u8],
  notes_file: [u8],
  all_entries: [Entry],
  export: [ExportFile],
) -> Bool {
  any audit: Audit {
    slots.are_slots_in(contacts_file, audit.slots)
      and blocks.are_notes_in(notes_file, audit.notes)
      and entries.are_entries_of(audit, all_entries)
      and starts_with_files_of(audit, all_entries, export)
      and if options.repair {
        adds_repair(options.restore, contacts_file, audit, export[3..])
      } else {
        export.size == 3
      }
  }
}

pub spec fn starts_with_files_of(audit: Audit, all_entries: [Entry], export: [ExportFile]) -> Bool {
  export.size >= 3 and export_files.are_usual_files_of(audit, all_entries, export[..3])
}

// **A repair restores only what the command line names,** and the old reader confirmed its pair.
spec fn adds_repair(lists: [Text], contacts_file: [u8], audit: Audit, files: [ExportFile]) -> Bool {
  any repair.make(_, _, named) returned repaired {
    are_named_in(lists, named)
      and repair.is_repair_of(contacts_file, audit, named, repaired)
      and export_files.are_repair_files_of(audit, repaired, files)
      and was_confirmed(audit, repaired)
  }
}

pub spec fn are_named_in(lists: [Text], named: Set<Size>) -> Bool {
  every slot: Size {
    named.has(slot) == (not lists.is_empty() and restore.names(lists.join(","), slot))
  }
}

spec fn was_confirmed(audit: Audit, repaired: Repair) -> Bool {
  any comparison.check_exactly(contacts_file, notes_file, intended) returned _ {
    contacts_file == repaired.pair.contacts_file
      and notes_file == repaired.pair.notes_file
      and repair.are_intended(audit, repaired.actions, intended)
  }
}
