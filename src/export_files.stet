// The files that an export has.
import ./audit { Audit }
import ./entries { Entry }
import ./formats/audit_json { shows_audit }
import ./formats/contacts_json { lists_contacts }
import ./formats/repairs_json { lists_repairs }
import ./formats/set_aside_json { lists_pieces }
import ./repair { Repair }

// An export is both written and recognized by this list, so --replace accepts whatever a run saves.
// The spec functions spell the names out again, so that a slip here is caught.
pub table Kind      | file_name: Str   | is_in_every_export: Bool {
  contacts          | "contacts.json"  | true
  set_aside         | "set-aside.json" | true
  audit             | "audit.json"     | true
  repaired_contacts | "contacts.dat"   | false
  repaired_notes    | "notes.dat"      | false
  repairs           | "repairs.json"   | false
}

pub data ExportFile { kind: Kind, contents: List<u8> }

pub fn usual_files(audit: Audit, all_entries: [Entry]) -> List<ExportFile> {
  claim are_usual_files_of(audit, all_entries, result)

  [
    json_file(:contacts, contacts_json.encode(all_entries)),
    json_file(:set_aside, set_aside_json.encode(audit, all_entries)),
    json_file(:audit, audit_json.encode(audit)),
  ]
}

pub spec fn are_usual_files_of(audit: Audit, all_entries: [Entry], files: [ExportFile]) -> Bool {
  [contacts, set_aside, classes] = files else return false
  contacts.kind.file_name == "contacts.json"
    and lists_contacts(contacts.contents, all_entries)
    and set_aside.kind.file_name == "set-aside.json"
    and lists_pieces(set_aside.contents, audit, all_entries)
    and classes.kind.file_name == "audit.json"
    and shows_audit(classes.contents, audit)
}

pub fn repair_files(audit: Audit, repaired: Repair) -> List<ExportFile> {
  claim are_repair_files_of(audit, repaired, result)

  [
    ExportFile { kind: :repaired_contacts, contents: repaired.pair.contacts_file },
    ExportFile { kind: :repaired_notes, contents: repaired.pair.notes_file },
    json_file(:repairs, repairs_json.encode(audit, repaired.actions)),
  ]
}

pub spec fn are_repair_files_of(audit: Audit, repaired: Repair, files: [ExportFile]) -> Bool {
  [contacts, notes, repairs] = files else return false
  contacts.kind.file_name == "contacts.dat"
    and contacts.contents == repaired.pair.contacts_file
    and notes.kind.file_name == "notes.dat"
    and notes.contents == repaired.pair.notes_file
    and repairs.kind.file_name == "repairs.json"
    and lists_repairs(repairs.contents, audit, repaired.actions)
}

fn json_file(kind: Kind, take text: Text) -> ExportFile {
  ExportFile { kind, contents: text.into_bytes() }
}
