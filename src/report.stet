// Turns what the audit found into the export's files and a summary.
import codec
import json { Json }
import ./audit { Audit, Class }
import ./blocks
import ./entries { Entry }
import ./set_aside { Piece }

data ContactRow {
  slot: Size,
  name: Text,
  company: Text,
  phone: Text,
  email: Text,
  note: Text?,
  note_damage: Text?,
}

ContactRow is Json { writes_null = true }

data PieceRow {
  class: Text,
  claimed_by: List<Size>,
  blocks: List<Size>,
  text: Text,
  hex: Text?,  // the exact bytes, if they aren't valid UTF-8
}

PieceRow is Json

data AuditRow {
  used: List<Size>,
  free: List<Size>,
  orphaned: List<Size>,
  disputed: List<Size>,
  free_list_ending: Text,
  unreadable_slots: List<Size>,
}

AuditRow is Json

// Each file is a name and its contents.
pub fn files(audit: Audit, all_entries: [Entry]) -> List<(Text, Text)> {
  contacts = all_entries.map(entry => json.encode(contact_row(entry)))
  pieces = set_aside.pieces(audit, all_entries).map(piece => json.encode(piece_row(audit, piece)))
  [
    ("contacts.json", one_per_line(contacts)),
    ("set-aside.json", one_per_line(pieces)),
    ("audit.json", json.encode(audit_row(audit)) + "\n"),
  ]
}

fn contact_row(entry: Entry) -> ContactRow {
  details = entry.details
  ContactRow {
    slot: entry.slot,
    name: details.name,
    company: details.company,
    phone: details.phone,
    email: details.email,
    note: if entry.note is :undamaged(text) { text } else { none },
    note_damage: if entry.note is :withheld(damage) { damage.name } else { none },
  }
}

fn piece_row(audit: Audit, piece: Piece) -> PieceRow {
  first = piece.blocks[0]
  bytes = blocks.joined_text(audit.notes.blocks, piece.blocks)
  PieceRow {
    class: audit.classes[first].name,
    claimed_by: audit.claimants[first],
    blocks: piece.blocks,
    text: bytes.utf8_lossy(),
    hex: if bytes.utf8() is none { codec.hex(bytes) } else { none },
  }
}

fn audit_row(audit: Audit) -> AuditRow {
  AuditRow {
    used: positions_of(audit.classes, :used),
    free: positions_of(audit.classes, :free),
    orphaned: positions_of(audit.classes, :orphaned),
    disputed: positions_of(audit.classes, :disputed),
    free_list_ending: audit.free_list.ending.name,
    unreadable_slots: positions_of(audit.slots, :unreadable),
  }
}

fn positions_of<T: Equal>(items: [T], wanted: T) -> List<Size> {
  var positions = List<Size>()
  for at, item in items {
    if item == wanted { positions.push(at) }
  }

  positions
}

fn one_per_line(items: [Text]) -> Text {
  if items.is_empty() { "[]\n" } else { "[\n{items.join(",\n")}\n]\n" }
}

pub fn has_damage(audit: Audit, all_entries: [Entry]) -> Bool {
  audit.slots.has(:unreadable)
    or audit.free_list.ending is not :end_mark
    or audit.classes.any(class => class is :orphaned | :disputed)
    or all_entries.any(entry => entry.note is :withheld(_))
}

// It has only counts, so that nothing from the files reaches the terminal.
pub fn summary(audit: Audit, all_entries: [Entry]) -> Text {
  deleted = audit.slots.count(slot => slot is :deleted)
  unreadable = audit.slots.count(slot => slot is :unreadable)
  withheld = all_entries.count(entry => entry.note is :withheld(_))
  classes = Class.all.map(class => "{audit.classes.count(other => other == class)} {class.name}")
  free_list = match audit.free_list.ending {
    :end_mark => "ends properly"
    :missing_block => "leads to a block that doesn't exist"
    :loops => "loops"
    :at_limit => panic("the free list's limit is the number of blocks")
  }

  """
    Contacts:  {all_entries.size} exported, {deleted} deleted, {unreadable} unreadable
    Notes:     {all_entries.size - withheld} match the old reader's, {withheld} withheld
    Blocks:    {classes.join(", ")}
    Free list: {free_list}
    """
}
