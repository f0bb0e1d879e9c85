// Turns what the audit found into the export's files and a summary.
import codec
import json { Json }
import ./audit { Audit, Class }
import ./blocks
import ./entries { Entry }
import ./repair { Action, Repair }
import ./set_aside { Piece }

data ContactRow {
  slot: Size,
  name: Text,
  company: Text,
  phone: Text,
  email: Text,
  note: Text?,
  note_damage: Text?,
}

ContactRow is Json { writes_null = true }

data PieceRow {
  class: Text,
  claimed_by: List<Size>,
  blocks: List<Size>,
  text: Text,
  hex: Text?,       // the exact bytes, if they aren't valid UTF-8
  leftover: Text?,  // the last block's, since the others are full
  leftover_hex: Text?,
}

PieceRow is Json

data AuditRow {
  used: List<Size>,
  free: List<Size>,
  orphaned: List<Size>,
  disputed: List<Size>,
  free_list_ending: Text,
  unreadable_slots: List<Size>,
  garbled_slots: List<Size>,
}

AuditRow is Json

data RepairRow {
  slot: Size,
  name: Text?,
  action: Text,
  restorable: Bool,
  blocks: List<Size>,  // its chain in the given files
}

RepairRow is Json { writes_null = true }

// A name and its contents.
pub type File = (Text, List<u8>)

pub fn files(audit: Audit, all_entries: [Entry]) -> List<File> {
  claim are_files_of(audit, all_entries, result)

  [
    ("contacts.json", contacts_json(all_entries).into_bytes()),
    ("set-aside.json", set_aside_json(audit, all_entries).into_bytes()),
    ("audit.json", audit_json(audit).into_bytes()),
  ]
}

pub spec fn are_files_of(audit: Audit, all_entries: [Entry], export: [File]) -> Bool {
  export.size == 3
    and export[0].0 == "contacts.json"
    and lists_contacts(export[0].1, all_entries)
    and export[1].0 == "set-aside.json"
    and lists_pieces(export[1].1, audit, all_entries)
    and export[2].0 == "audit.json"
    and shows_audit(export[2].1, audit)
}

fn contacts_json(all_entries: [Entry]) -> Text {
  claim lists_contacts(result, all_entries)

  one_per_line(all_entries.map(entry => contact_line(entry)))
}

// The file has a line for each entry, and nothing else.
spec fn lists_contacts(file: [u8], all_entries: [Entry]) -> Bool {
  any lines: List<Text> {
    is_array_of(file, lines)
      and lines.size == all_entries.size
      and every at, line in lines { shows_contact(line, all_entries[at]) }
  }
}

// **A row has its own entry's note, and no note if that was withheld.**
spec fn shows_contact(line: Str, entry: Entry) -> Bool {
  any row: ContactRow {
    json.spells(line, row)
      and row.slot == entry.slot
      and row.name == entry.details.name
      and row.company == entry.details.company
      and row.phone == entry.details.phone
      and row.email == entry.details.email
      and match entry.note {
        :undamaged(text) => row.note == some(text) and row.note_damage is none
        :withheld(damage) =>
          row.note is none and row.note_damage is some(name) and name == damage.name
      }
  }
}

fn contact_line(entry: Entry) -> Text {
  claim shows_contact(result, entry)

  json.encode(contact_row(entry))
}

fn contact_row(entry: Entry) -> ContactRow {
  details = entry.details
  ContactRow {
    slot: entry.slot,
    name: details.name,
    company: details.company,
    phone: details.phone,
    email: details.email,
    note: if entry.note is :undamaged(text) { text } else { none },
    note_damage: if entry.note is :withheld(damage) { damage.name } else { none },
  }
}

fn set_aside_json(audit: Audit, all_entries: [Entry]) -> Text {
  claim lists_pieces(result, audit, all_entries)

  one_per_line(set_aside.pieces(audit, all_entries).map(piece => piece_line(audit, piece)))
}

// The file has a line for each piece, and nothing else.
spec fn lists_pieces(file: [u8], audit: Audit, all_entries: [Entry]) -> Bool {
  any pieces: List<Piece> {
    set_aside.are_pieces_of(audit, all_entries, pieces) and any lines: List<Text> {
      is_array_of(file, lines)
        and lines.size == pieces.size
        and every at, line in lines { shows_piece(line, audit, pieces[at]) }
    }
  }
}

// The labels are true of each of the piece's blocks, and none of its bytes is lost.
spec fn shows_piece(line: Str, audit: Audit, piece: Piece) -> Bool {
  bytes = blocks.text_of(audit.notes.blocks, piece.blocks)
  last = piece.blocks.last() else return false
  last_block = audit.notes.blocks.get(last) else return false
  any row: PieceRow {
    json.spells(line, row)
      and row.blocks == piece.blocks
      and (every block in piece.blocks { is_labeled(row, audit, block) })
      and shows_bytes(row.text, row.hex, bytes)
      and match row.leftover {
        none => last_block.leftover.is_empty() and row.leftover_hex is none
        some(text) => shows_bytes(text, row.leftover_hex, last_block.leftover)
      }
  }
}

spec fn shows_bytes(text: Str, hex: Text?, bytes: [u8]) -> Bool {
  text == bytes.utf8_lossy() and match hex {
    none => text.bytes == bytes
    some(digits) => bytes.utf8() is none and codec.hex_decoded(digits) == some(bytes)
  }
}

spec fn is_labeled(row: PieceRow, audit: Audit, block: Size) -> Bool {
  audit.classes.get(block) is some(class)
    and row.class == class.name
    and row.claimed_by == audit.claimants_of(block)
}

fn piece_line(audit: Audit, piece: Piece) -> Text {
  proved require set_aside.is_one_text(audit, piece.blocks)
  claim shows_piece(result, audit, piece)

  json.encode(piece_row(audit, piece))
}

fn piece_row(audit: Audit, piece: Piece) -> PieceRow {
  first = piece.blocks[0]
  bytes = blocks.joined_text(audit.notes.blocks, piece.blocks)
  leftover = audit.notes.blocks[piece.blocks[piece.blocks.size - 1]].leftover
  PieceRow {
    class: audit.classes[first].name,
    claimed_by: audit.claimants[first],
    blocks: piece.blocks,
    text: bytes.utf8_lossy(),
    hex: hex_unless_text(bytes),
    leftover: if leftover.is_empty() { none } else { leftover.utf8_lossy() },
    leftover_hex: hex_unless_text(leftover),
  }
}

fn hex_unless_text(bytes: [u8]) -> Text? {
  if bytes.utf8() is none { codec.hex(bytes) } else { none }
}

fn audit_json(audit: Audit) -> Text {
  claim shows_audit(result, audit)

  json.encode(audit_row(audit)) + "\n"
}

// **Each block is listed under its own class, once, and under no other.**
spec fn shows_audit(file: [u8], audit: Audit) -> Bool {
  is_garbled = audit.slots.map(slot => slot is :live(contact) and contact.is_garbled)
  any row: AuditRow {
    file.last() == some('\n')
      and json.spells(file[..file.size - 1], row)
      and are_positions_of(audit.classes, :used, row.used)
      and are_positions_of(audit.classes, :free, row.free)
      and are_positions_of(audit.classes, :orphaned, row.orphaned)
      and are_positions_of(audit.classes, :disputed, row.disputed)
      and are_positions_of(audit.slots, :unreadable, row.unreadable_slots)
      and are_positions_of(is_garbled, true, row.garbled_slots)
      and row.free_list_ending == audit.free_list.ending.name
  }
}

spec fn are_positions_of<T: Exact + Equal>(items: [T], wanted: T, positions: [Size]) -> Bool {
  positions == range_list(0, items.size).filter(at => items[at] == wanted)
}

fn audit_row(audit: Audit) -> AuditRow {
  AuditRow {
    used: positions_of(audit.classes, :used),
    free: positions_of(audit.classes, :free),
    orphaned: positions_of(audit.classes, :orphaned),
    disputed: positions_of(audit.classes, :disputed),
    free_list_ending: audit.free_list.ending.name,
    unreadable_slots: positions_of(audit.slots, :unreadable),
    garbled_slots: positions_of(audit.slots.map(slot => slot.is_garbled()), true),
  }
}

fn positions_of<T: Equal>(items: [T], wanted: T) -> List<Size> {
  claim are_positions_of(items, wanted, result)

  var positions = List<Size>()
  for at, item in items {
    if item == wanted { positions.push(at) }
  }

  positions
}

pub fn repair_files(audit: Audit, repaired: Repair) -> List<File> {
  claim are_repair_files_of(audit, repaired, result)

  [
    ("contacts.dat", repaired.pair.contacts_file),
    ("notes.dat", repaired.pair.notes_file),
    ("repairs.json", repairs_json(audit, repaired.actions).into_bytes()),
  ]
}

pub spec fn are_repair_files_of(audit: Audit, repaired: Repair, export: [File]) -> Bool {
  export.size == 3
    and export[0].0 == "contacts.dat"
    and export[0].1 == repaired.pair.contacts_file
    and export[1].0 == "notes.dat"
    and export[1].1 == repaired.pair.notes_file
    and export[2].0 == "repairs.json"
    and lists_repairs(export[2].1, audit, repaired.actions)
}

// The file has a line for each slot that needs following up, in order, and nothing else.
spec fn lists_repairs(file: [u8], audit: Audit, actions: [Action]) -> Bool {
  is_listed = actions.map(action => action is not :kept(_) | :wiped)
  any slots: List<Size> {
    are_positions_of(is_listed, true, slots) and any lines: List<Text> {
      is_array_of(file, lines) and lines.size == slots.size and every at, line in lines {
        actions.get(slots[at]) is some(action) and shows_repair(line, audit, slots[at], action)
      }
    }
  }
}

// Every field is accounted for, so a row has no note text.
spec fn shows_repair(line: Str, audit: Audit, slot: Size, action: Action) -> Bool {
  chain = audit.chains.get(slot) else return false
  any row: RepairRow {
    json.spells(line, row)
      and row.slot == slot
      and row.blocks == chain.blocks
      and match audit.slots.get(slot) {
        some(:live(contact)) => row.name == some(contact.details.name)
        else => row.name is none and row.blocks.is_empty()
      }
      and match action {
        :restored(_) => row.action == "restored" and row.restorable
        :removed(is_restorable) => row.action == "removed" and row.restorable == is_restorable
        :cleared => row.action == "cleared" and not row.restorable
        :kept(_) | :wiped => false
      }
  }
}

fn repairs_json(audit: Audit, actions: [Action]) -> Text {
  claim lists_repairs(result, audit, actions)

  slots = positions_of(actions.map(action => action is :restored(_) | :removed(_) | :cleared), true)
  one_per_line(slots.map(slot => repair_line(audit, slot, actions[slot])))
}

fn repair_line(audit: Audit, slot: Size, action: Action) -> Text {
  claim action is :kept(_) | :wiped or shows_repair(result, audit, slot, action)

  json.encode(RepairRow {
    slot,
    name: if audit.slots[slot] is :live(contact) { contact.details.name } else { none },
    action: action.name(),
    restorable: action is :restored(_) | :removed(true),
    blocks: audit.chains[slot].blocks,
  })
}

spec fn is_array_of(file: [u8], lines: [Text]) -> Bool {
  if lines.is_empty() { file == "[]\n" } else { file == "[\n" + lines.join(",\n") + "\n]\n" }
}

fn one_per_line(items: [Text]) -> Text {
  claim is_array_of(result, items)

  if items.is_empty() { "[]\n" } else { "[\n{items.join(",\n")}\n]\n" }
}

pub fn has_damage(audit: Audit, all_entries: [Entry]) -> Bool {
  // **If no damage is reported, nothing was left out of contacts.json, or garbled in it.**
  claim if entries.are_entries_of(audit, all_entries) and not result {
    (every slot in audit.slots { slot is :live(_) | :deleted })
      and (every slot in audit.slots {
        if slot is :live(contact) { not contact.is_garbled }
      })
      and (every entry in all_entries { entry.note is :undamaged(_) })
      and audit.free_list.ending is :end_mark
      and every block, class in audit.classes {
        class is :free or all_entries.any(entry => set_aside.exports(audit, entry, block))
      }
  }

  audit.slots.has(:unreadable)
    or audit.slots.any(slot => slot.is_garbled())
    or audit.free_list.ending is not :end_mark
    or audit.classes.any(class => class is :orphaned | :disputed)
    or all_entries.any(entry => entry.note is :withheld(_))
}

// It has only counts, so that nothing from the files reaches the terminal.
pub fn summary(audit: Audit, all_entries: [Entry]) -> Text {
  garbled = audit.slots.count(slot => slot.is_garbled())
  exported = "{all_entries.size} exported" + if garbled > 0 { " ({garbled} garbled)" } else { "" }
  deleted = audit.slots.count(slot => slot is :deleted)
  unreadable = audit.slots.count(slot => slot is :unreadable)
  withheld = all_entries.count(entry => entry.note is :withheld(_))
  classes = Class.all.map(class => "{audit.classes.count(other => other == class)} {class.name}")
  free_list = match audit.free_list.ending {
    :end_mark => "ends properly"
    :missing_block => "leads to a block that doesn't exist"
    :loops => "loops"
    :at_limit => panic("the free list's limit is the number of blocks")
  }

  """
    Contacts:  {exported}, {deleted} deleted, {unreadable} unreadable
    Notes:     {all_entries.size - withheld} match the old reader's, {withheld} withheld
    Blocks:    {classes.join(", ")}
    Free list: {free_list}
    """
}

pub fn repair_summary(actions: [Action]) -> Text {
  kept = actions.count(action => action is :kept(_))
  restored = actions.count(action => action is :restored(_))
  removed = actions.count(action => action is :removed(_))
  restorable = actions.count(action => action is :removed(true))
  cleared = actions.count(action => action is :cleared)
  notes = "{kept} kept, {restored} restored, {removed} removed ({restorable} restorable)"
  "Repair:    {notes}, {cleared} cleared"
}
