// Turns what the audit found into the export's files.
import ./audit { Audit }
import ./entries { Entry }
import ./formats/audit_json { shows_audit }
import ./formats/contacts_json { lists_contacts }
import ./formats/repairs_json { lists_repairs }
import ./formats/set_aside_json { lists_pieces }
import ./repair { Repair }

// A name and its contents.
pub type File = (Text, List<u8>)

pub fn files(audit: Audit, all_entries: [Entry]) -> List<File> {
  claim are_files_of(audit, all_entries, result)

  [
    ("contacts.json", contacts_json.encode(all_entries).into_bytes()),
    ("set-aside.json", set_aside_json.encode(audit, all_entries).into_bytes()),
    ("audit.json", audit_json.encode(audit).into_bytes()),
  ]
}

pub spec fn are_files_of(audit: Audit, all_entries: [Entry], export: [File]) -> Bool {
  export.size == 3
    and export[0].0 == "contacts.json"
    and lists_contacts(export[0].1, all_entries)
    and export[1].0 == "set-aside.json"
    and lists_pieces(export[1].1, audit, all_entries)
    and export[2].0 == "audit.json"
    and shows_audit(export[2].1, audit)
}

pub fn repair_files(audit: Audit, repaired: Repair) -> List<File> {
  claim are_repair_files_of(audit, repaired, result)

  [
    ("contacts.dat", repaired.pair.contacts_file),
    ("notes.dat", repaired.pair.notes_file),
    ("repairs.json", repairs_json.encode(audit, repaired.actions).into_bytes()),
  ]
}

pub spec fn are_repair_files_of(audit: Audit, repaired: Repair, export: [File]) -> Bool {
  export.size == 3
    and export[0].0 == "contacts.dat"
    and export[0].1 == repaired.pair.contacts_file
    and export[1].0 == "notes.dat"
    and export[1].1 == repaired.pair.notes_file
    and export[2].0 == "repairs.json"
    and lists_repairs(export[2].1, audit, repaired.actions)
}
