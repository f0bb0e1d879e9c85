// Turns what the audit found into the export's files and a summary.
import json { Json }
import ./audit { Audit, Class }
import ./entries { Entry }

data ContactRow {
  slot: Size,
  name: Text,
  company: Text,
  phone: Text,
  email: Text,
  note: Text?,
  note_damage: Text?,
}

ContactRow is Json { writes_null = true }

// Each file is a name and its contents.
pub fn files(all_entries: [Entry]) -> List<(Text, Text)> {
  [("contacts.json", one_per_line(all_entries.map(entry => json.encode(contact_row(entry)))))]
}

fn contact_row(entry: Entry) -> ContactRow {
  details = entry.details
  ContactRow {
    slot: entry.slot,
    name: details.name,
    company: details.company,
    phone: details.phone,
    email: details.email,
    note: if entry.note is :undamaged(text) { text } else { none },
    note_damage: if entry.note is :withheld(damage) { damage.name } else { none },
  }
}

fn one_per_line(items: [Text]) -> Text {
  if items.is_empty() { "[]\n" } else { "[\n{items.join(",\n")}\n]\n" }
}

pub fn has_damage(audit: Audit, all_entries: [Entry]) -> Bool {
  audit.slots.has(:unreadable)
    or audit.free_list.ending is not :end_mark
    or audit.classes.any(class => class is :orphaned | :disputed)
    or all_entries.any(entry => entry.note is :withheld(_))
}

// It has only counts, so that nothing from the files reaches the terminal.
pub fn summary(audit: Audit, all_entries: [Entry]) -> Text {
  deleted = audit.slots.count(slot => slot is :deleted)
  unreadable = audit.slots.count(slot => slot is :unreadable)
  withheld = all_entries.count(entry => entry.note is :withheld(_))
  classes = Class.all.map(class => "{audit.classes.count(other => other == class)} {class.name}")
  free_list = match audit.free_list.ending {
    :end_mark => "ends properly"
    :missing_block => "leads to a block that doesn't exist"
    :loops => "loops"
    :at_limit => panic("the free list's limit is the number of blocks")
  }

  """
    Contacts:  {all_entries.size} exported, {deleted} deleted, {unreadable} unreadable
    Notes:     {all_entries.size - withheld} match the old reader's, {withheld} withheld
    Blocks:    {classes.join(", ")}
    Free list: {free_list}
    """
}
