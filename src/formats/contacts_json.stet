// contacts.json has a row for each live contact.
import json { Json }
import /src/entries { Entry }
import ./lists { is_array_of, one_per_line }

data ContactRow {
  slot: Size,
  name: Text,
  company: Text,
  phone: Text,
  email: Text,
  note: Text?,
  note_damage: Text?,
}

ContactRow is Json { writes_null = true }

pub fn encode(all_entries: [Entry]) -> Text {
  claim lists_contacts(result, all_entries)

  one_per_line(all_entries.map(entry => contact_line(entry)))
}

// The file has a line for each entry, and nothing else.
pub spec fn lists_contacts(file: [u8], all_entries: [Entry]) -> Bool {
  any lines: List<Text> {
    is_array_of(file, lines)
      and lines.size == all_entries.size
      and every at, line in lines { shows_contact(line, all_entries[at]) }
  }
}

// **A row has its own entry's note, and no note if that was withheld.**
spec fn shows_contact(line: Str, entry: Entry) -> Bool {
  any row: ContactRow {
    json.spells(line, row)
      and row.slot == entry.slot
      and row.name == entry.details.name
      and row.company == entry.details.company
      and row.phone == entry.details.phone
      and row.email == entry.details.email
      and match entry.note {
        :undamaged(text) => row.note == some(text) and row.note_damage is none
        :withheld(damage) =>
          row.note is none and row.note_damage is some(name) and name == damage.name
      }
  }
}

fn contact_line(entry: Entry) -> Text {
  claim shows_contact(result, entry)

  json.encode(contact_row(entry))
}

fn contact_row(entry: Entry) -> ContactRow {
  details = entry.details
  ContactRow {
    slot: entry.slot,
    name: details.name,
    company: details.company,
    phone: details.phone,
    email: details.email,
    note: if entry.note is :undamaged(text) { text } else { none },
    note_damage: if entry.note is :withheld(damage) { damage.name } else { none },
  }
}
