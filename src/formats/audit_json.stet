// audit.json has the blocks of each class, and the damage that belongs to no note.
import json { Json }
import /src/audit { Audit }
import ./lists { are_positions_of, positions_of }

data AuditRow {
  used: List<Size>,
  free: List<Size>,
  orphaned: List<Size>,
  disputed: List<Size>,
  free_list_ending: Text,
  unreadable_slots: List<Size>,
  garbled_slots: List<Size>,
}

AuditRow is Json

pub fn encode(audit: Audit) -> Text {
  claim shows_audit(result, audit)

  json.encode(audit_row(audit)) + "\n"
}

// **Each block is listed under its own class, once, and under no other.**
pub spec fn shows_audit(file: [u8], audit: Audit) -> Bool {
  is_garbled = audit.slots.map(slot => slot is :live(contact) and contact.is_garbled)
  any row: AuditRow {
    file.last() == some('\n')
      and json.spells(file[..file.size - 1], row)
      and are_positions_of(audit.classes, :used, row.used)
      and are_positions_of(audit.classes, :free, row.free)
      and are_positions_of(audit.classes, :orphaned, row.orphaned)
      and are_positions_of(audit.classes, :disputed, row.disputed)
      and are_positions_of(audit.slots, :unreadable, row.unreadable_slots)
      and are_positions_of(is_garbled, true, row.garbled_slots)
      and row.free_list_ending == audit.free_list.ending.name
  }
}

fn audit_row(audit: Audit) -> AuditRow {
  AuditRow {
    used: positions_of(audit.classes, :used),
    free: positions_of(audit.classes, :free),
    orphaned: positions_of(audit.classes, :orphaned),
    disputed: positions_of(audit.classes, :disputed),
    free_list_ending: audit.free_list.ending.name,
    unreadable_slots: positions_of(audit.slots, :unreadable),
    garbled_slots: positions_of(audit.slots.map(slot => slot.is_garbled()), true),
  }
}
