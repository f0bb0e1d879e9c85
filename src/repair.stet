// Decides what a repair does with each slot.
import crc
import ./audit { Audit }
import ./entries { Entry }
import ./pair { Pair }

const removal_notice = "[Note removed by repair]"

pub type Action =
  | kept(Text)
  | restored(Text)
  | removed(is_restorable: Bool)
  | wiped    // the slot was deleted
  | cleared  // the slot was unreadable

pub fn Action.name(self) -> Str {
  match self {
    :kept(_) => "kept"
    :restored(_) => "restored"
    :removed(_) => "removed"
    :wiped => "wiped"
    :cleared => "cleared"
  }
}

// Returns the slot's note in the repaired pair, or none if it's a deleted slot there.
pub fn Action.note(self) -> Text? {
  match self {
    :kept(text) | :restored(text) => text
    :removed(_) => removal_notice
    :wiped | :cleared => none
  }
}

pub data Repair {
  actions: List<Action>,  // one for each slot
  pair: Pair,
}

// `audit` is that of `contacts_file` and its notes file. `named` has the slots to restore.
pub fn make(contacts_file: [u8], audit: Audit, named: Set<Size>) -> Repair {
  claim is_repair_of(contacts_file, audit, named, result)

  actions = List.filled_by(audit.slots.size, slot => action_for(audit, slot, named.has(slot)))
  Repair { pair: pair.write(contacts_file, actions.map(action => action.note())), actions }
}

pub spec fn is_repair_of(
  contacts_file: [u8],
  audit: Audit,
  named: Set<Size>,
  repair: Repair,
) -> Bool {
  notes = repair.actions.map(action => note_after(action))
  repair.actions.size == audit.slots.size
    and (every slot, action in repair.actions {
      is_right_action(audit, slot, named.has(slot), action)
    })
    and pair.is_sound(repair.pair, notes)
    and pair.has_details_of(repair.pair, contacts_file, notes)
}

spec fn is_right_action(audit: Audit, slot: Size, is_named: Bool, action: Action) -> Bool {
  match action {
    :kept(text) => has_undamaged_note(audit, slot, text)
    :restored(text) => is_named
      and entries.is_restorable(audit, slot)
      and text.bytes == entries.chain_text(audit, slot)
    :removed(is_restorable) => has_withheld_note(audit, slot)
      and is_restorable == entries.is_restorable(audit, slot)
      and not (is_restorable and is_named)
    :wiped => audit.slots.get(slot) is some(:deleted)
    :cleared => audit.slots.get(slot) is some(:unreadable)
  }
}

spec fn has_undamaged_note(audit: Audit, slot: Size, text: Text) -> Bool {
  audit.slots.get(slot) is some(:live(contact))
    and entries.is_right_note(audit, slot, contact.note, :undamaged(text))
}

spec fn has_withheld_note(audit: Audit, slot: Size) -> Bool {
  audit.slots.get(slot) is some(:live(contact)) and any damage: entries.Damage {
    entries.is_right_note(audit, slot, contact.note, :withheld(damage))
  }
}

spec fn note_after(action: Action) -> Text? {
  match action {
    :kept(text) | :restored(text) => text
    :removed(_) => "[Note removed by repair]"
    :wiped | :cleared => none
  }
}

// **What a repair must never do,** in terms of the files before and after, and not of its actions.
pub proof fn does_no_harm(
  contacts_file: [u8],
  before: Audit,
  named: Set<Size>,
  repair: Repair,
  after: Audit,
  slot: Size,
  text: Text,
) {
  require is_repair_of(contacts_file, before, named, repair), pair.is_audit_of(repair.pair, after)

  // Nobody is lost, and nobody comes back.
  claim (after.slots.get(slot) is some(:live(_))) == (before.slots.get(slot) is some(:live(_)))

  // No undamaged note is lost or changed.
  claim if has_undamaged_note(before, slot, text) { has_undamaged_note(after, slot, text) }

  // Any other text is the notice, or was asked for and fits that slot's own size and checksum.
  claim if has_undamaged_note(after, slot, text) and not has_undamaged_note(before, slot, text) {
    text == "[Note removed by repair]"
      or (named.has(slot)
        and before.slots.get(slot) is some(:live(contact))
        and text.size == contact.note.size
        and crc.crc32(0, text) == contact.note.checksum)
  }

  // Nothing is left for another repair to follow up.
  claim after.slots.get(slot) is not some(:unreadable) and not has_withheld_note(after, slot)

  if slot < repair.actions.size {
    prove pair.finds(after, slot, note_after(repair.actions[slot]))
  }
}

fn action_for(audit: Audit, slot: Size, is_named: Bool) -> Action {
  claim is_right_action(audit, slot, is_named, result)

  match audit.slots[slot] {
    :deleted => :wiped
    :unreadable => :cleared
    :live(contact) => match entries.read_note(audit, slot, contact.note) {
      :undamaged(text) => :kept(text)
      :withheld(_) => match entries.restorable_text(audit, slot) {
        some(text) => if is_named { :restored(text) } else { :removed(true) }
        none => :removed(false)
      }
    }
  }
}

// Returns what a reader should find in the repaired pair. It doesn't look at the pair.
pub fn intended_entries(audit: Audit, actions: [Action]) -> List<Entry> {
  claim are_intended(audit, actions, result)

  var intended = List<Entry>()
  for number, slot in audit.slots {
    if slot is :live(contact) and actions[number].note() is some(text) {
      intended.push(Entry { slot: number, details: contact.details, note: :undamaged(text) })
    }
  }

  intended
}

pub spec fn are_intended(audit: Audit, actions: [Action], intended: [Entry]) -> Bool {
  (every entry in intended { is_intended(audit, actions, entry) })
    and every number, slot in audit.slots {
      if slot is :live(_) and actions.get(number) is some(:kept(_) | :restored(_) | :removed(_)) {
        intended.any(entry => entry.slot == number)
      }
    }
}

spec fn is_intended(audit: Audit, actions: [Action], entry: Entry) -> Bool {
  audit.slots.get(entry.slot) is some(:live(contact))
    and entry.details == contact.details
    and actions.get(entry.slot) is some(action)
    and entry.note is :undamaged(text)
    and note_after(action) == some(text)
}
