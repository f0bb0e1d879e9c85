// Compares the undamaged entries with the old reader's. Nothing can be proved about the Python, so
// this is done on every run.
import ./entries { Entry }
import ./old_reader { OldEntry, OldReader }

pub data Mismatch { slot: Size }

// Fails at the first undamaged entry that the old reader reads differently, or doesn't return.
pub fn check(contacts_file: [u8], notes_file: [u8], all_entries: [Entry]) {
  claim if succeeds {
    any OldReader.read(contacts, notes, slots) returned answer {
      compared = all_entries.filter(entry => entry.note is :undamaged(_))
      contacts == contacts_file
        and notes == notes_file
        and slots == compared.map(entry => entry.slot)
        and all_agree(compared, answer)
    }
  }

  undamaged = all_entries.filter(entry => entry.note is :undamaged(_))
  old_entries = OldReader.read(contacts_file, notes_file, undamaged.map(entry => entry.slot))
  for at, entry in undamaged {
    invariant all_agree(undamaged[..at], old_entries)

    some(some(old_entry)) = old_entries.get(at) else fail Mismatch { slot: entry.slot }
    if as_old_entry(entry) != old_entry { fail Mismatch { slot: entry.slot } }
  }
}

// As `check`, and also fails unless the old reader lists just these entries' slots as live.
pub fn check_exactly(contacts_file: [u8], notes_file: [u8], all_entries: [Entry]) {
  claim if succeeds {
    any check(contacts, notes, compared) returned _ {
      contacts == contacts_file and notes == notes_file and compared == all_entries
    }
  }

  claim if succeeds {
    any OldReader.live_slots(contacts, notes) returned live {
      contacts == contacts_file and notes == notes_file and every slot: Size {
        live.has(slot) == all_entries.any(entry => entry.slot == slot)
      }
    }
  }

  check(contacts_file, notes_file, all_entries)

  ours = Set.of(all_entries.map(entry => entry.slot))
  theirs = Set.of(OldReader.live_slots(contacts_file, notes_file))
  for slot in ours.union(theirs) {
    if ours.has(slot) != theirs.has(slot) { fail Mismatch { slot } }
  }
}

fn as_old_entry(entry: Entry) -> OldEntry? {
  :undamaged(note) = entry.note else return none
  details = entry.details
  OldEntry {
    name: details.name,
    company: details.company,
    phone: details.phone,
    email: details.email,
    note,
  }
}

spec fn all_agree(undamaged: [Entry], old_entries: [OldEntry?]) -> Bool {
  every at, entry in undamaged {
    old_entries.get(at) is some(some(theirs))
      and entry.note == :undamaged(theirs.note)
      and entry.details.name == theirs.name
      and entry.details.company == theirs.company
      and entry.details.phone == theirs.phone
      and entry.details.email == theirs.email
  }
}
