// repairs.json has a row for each slot that a person should follow up.
import json { Json }
import /src/audit { Audit }
import /src/repair { Action }
import ./lists { are_positions_of, is_array_of, one_per_line, positions_of }

data RepairRow {
  slot: Size,
  name: Text?,
  action: Text,
  restorable: Bool,
  blocks: List<Size>,  // its chain in the given files
}

RepairRow is Json { writes_null = true }

pub fn encode(audit: Audit, actions: [Action]) -> Text {
  claim lists_repairs(result, audit, actions)

  slots = positions_of(actions.map(action => action is :restored(_) | :removed(_) | :cleared), true)
  one_per_line(slots.map(slot => repair_line(audit, slot, actions[slot])))
}

// The file has a line for each slot that needs following up, in order, and nothing else.
pub spec fn lists_repairs(file: [u8], audit: Audit, actions: [Action]) -> Bool {
  is_listed = actions.map(action => action is not :kept(_) | :wiped)
  any slots: List<Size> {
    are_positions_of(is_listed, true, slots) and any lines: List<Text> {
      is_array_of(file, lines) and lines.size == slots.size and every at, line in lines {
        actions.get(slots[at]) is some(action) and shows_repair(line, audit, slots[at], action)
      }
    }
  }
}

// Every field is accounted for, so a row has no note text.
spec fn shows_repair(line: Str, audit: Audit, slot: Size, action: Action) -> Bool {
  chain = audit.chains.get(slot) else return false
  any row: RepairRow {
    json.spells(line, row)
      and row.slot == slot
      and row.blocks == chain.blocks
      and match audit.slots.get(slot) {
        some(:live(contact)) => row.name == some(contact.details.name)
        else => row.name is none and row.blocks.is_empty()
      }
      and match action {
        :restored(_) => row.action == "restored" and row.restorable
        :removed(is_restorable) => row.action == "removed" and row.restorable == is_restorable
        :cleared => row.action == "cleared" and not row.restorable
        :kept(_) | :wiped => false
      }
  }
}

fn repair_line(audit: Audit, slot: Size, action: Action) -> Text {
  claim action is :kept(_) | :wiped or shows_repair(result, audit, slot, action)

  json.encode(RepairRow {
    slot,
    name: if audit.slots[slot] is :live(contact) { contact.details.name } else { none },
    action: action.name(),
    restorable: action is :restored(_) | :removed(true),
    blocks: audit.chains[slot].blocks,
  })
}
