// Decides what a repair does with each slot.
import ./audit { Audit }
import ./entries { Entry }
import ./pair { Pair }

const removal_notice = "[Note removed by repair]"

pub type Action =
  | kept(Text)
  | restored(Text)
  | removed(is_restorable: Bool)
  | wiped    // the slot was deleted
  | cleared  // the slot was unreadable

pub fn Action.name(self) -> Str {
  match self {
    :kept(_) => "kept"
    :restored(_) => "restored"
    :removed(_) => "removed"
    :wiped => "wiped"
    :cleared => "cleared"
  }
}

// Returns the slot's note in the repaired pair, or none if it's a deleted slot there.
pub fn Action.note(self) -> Text? {
  match self {
    :kept(text) | :restored(text) => text
    :removed(_) => removal_notice
    :wiped | :cleared => none
  }
}

pub data Repair {
  actions: List<Action>,  // one for each slot
  pair: Pair,
}

// `audit` is that of `contacts_file` and its notes file. `named` has the slots to restore.
pub fn make(contacts_file: [u8], audit: Audit, named: Set<Size>) -> Repair {
  actions = List.filled_by(audit.slots.size, slot => action_for(audit, slot, named.has(slot)))
  Repair { pair: pair.write(contacts_file, actions.map(action => action.note())), actions }
}

fn action_for(audit: Audit, slot: Size, is_named: Bool) -> Action {
  match audit.slots[slot] {
    :deleted => :wiped
    :unreadable => :cleared
    :live(contact) => match entries.read_note(audit, slot, contact.note) {
      :undamaged(text) => :kept(text)
      :withheld(_) => match entries.restorable_text(audit, slot) {
        some(text) => if is_named { :restored(text) } else { :removed(true) }
        none => :removed(false)
      }
    }
  }
}

// Returns what a reader should find in the repaired pair. It doesn't look at the pair.
pub fn intended_entries(audit: Audit, actions: [Action]) -> List<Entry> {
  var intended = List<Entry>()
  for number, slot in audit.slots {
    if slot is :live(contact) and actions[number].note() is some(text) {
      intended.push(Entry { slot: number, details: contact.details, note: :undamaged(text) })
    }
  }

  intended
}
