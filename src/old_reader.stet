// Reads contacts with the old storage module. old_reader.py answers the port.
import glue

pub data OldEntry { name: Text, company: Text, phone: Text, email: Text, note: Text }

pub port OldReader {
  // It's given the bytes that were audited, so it needs no access to files, and can't see a later
  // save. An entry is none if the old reader finds no contact in that slot.
  read(contacts_file: [u8], notes_file: [u8], slots: [Size]) readonly -> List<OldEntry?>
    fails glue.LibraryError

  live_slots(contacts_file: [u8], notes_file: [u8]) readonly -> List<Size> fails glue.LibraryError
}
