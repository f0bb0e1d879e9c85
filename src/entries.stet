// Decides which contacts are exported, and which of them get their note.
import crc
import ./audit { Audit }
import ./blocks
import ./slots { Details, NoteLink }

pub data Entry { slot: Size, details: Details, note: Note }

pub type Note = undamaged(Text) | withheld(Damage)

// If a note has several kinds of damage, it's given the first.
pub type Damage =
  | disputed     // another chain, or the free list, has one of its blocks
  | loops        // its chain comes back to one of its own blocks
  | cut_short    // its chain holds less text than was saved
  | overwritten  // its chain holds other text than was saved

pub fn list(audit: Audit) -> List<Entry> {
  claim are_entries_of(audit, result)

  var entries = List<Entry>()
  for number, slot in audit.slots {
    :live(contact) = slot else continue
    note = read_note(audit, number, contact.note)
    entries.push(Entry { slot: number, details: contact.details, note })
  }

  entries
}

// **Deleted contacts stay deleted,** and each entry has its own slot's details. Every live contact
// is listed, once and in order.
pub spec fn are_entries_of(audit: Audit, entries: [Entry]) -> Bool {
  (every entry in entries { is_right(audit, entry) })
    and (every at in 1..entries.size { entries[at - 1].slot < entries[at].slot })
    and every number, slot in audit.slots {
      if slot is :live(_) { entries.any(entry => entry.slot == number) }
    }
}

spec fn is_right(audit: Audit, entry: Entry) -> Bool {
  some(:live(contact)) = audit.slots.get(entry.slot) else return false
  entry.details == contact.details and is_right_note(audit, entry.slot, contact.note, entry.note)
}

// **Disputed text is never exported as someone's note.** Nor is a sound note ever withheld.
pub spec fn is_right_note(audit: Audit, slot: Size, link: NoteLink, note: Note) -> Bool {
  chain = audit.chains.get(slot) else return false
  bytes = blocks.text_of(audit.notes.blocks, chain.blocks)
  is_unshared = every block in chain.blocks { is_only_in(audit, slot, block) }
  is_sound = is_unshared
    and bytes.size == link.size
    and crc.crc32(0, bytes) == link.checksum
    and bytes.utf8() is not none

  match note {
    :undamaged(text) => is_sound and text.bytes == bytes
    :withheld(:disputed) => not is_unshared
    :withheld(:loops) => is_unshared and bytes.size < link.size and chain.ending is :loops
    :withheld(:cut_short) => is_unshared and bytes.size < link.size and chain.ending is not :loops
    :withheld(:overwritten) => is_unshared and bytes.size >= link.size and not is_sound
  }
}

// This doesn't look at the block's class, so it would catch a mistake in the rule for classes.
spec fn is_only_in(audit: Audit, slot: Size, block: Size) -> Bool {
  not audit.free_list.blocks.has(block) and every other, chain in audit.chains {
    if chain.blocks.has(block) { other == slot }
  }
}

pub fn read_note(audit: Audit, slot: Size, link: NoteLink) -> Note {
  proved require slot < audit.slots.size
  claim is_right_note(audit, slot, link, result)

  if is_disputed(audit, slot) { :withheld(:disputed) } else { read_chain(audit, slot, link) }
}

// Returns a disputed note's text, if that's exactly what was saved. It's still withheld.
pub fn restorable_text(audit: Audit, slot: Size) -> Text? {
  claim (result is not none) == is_restorable(audit, slot)
  claim if result is some(text) { text.bytes == chain_text(audit, slot) }

  some(:live(contact)) = audit.slots.get(slot) else return none
  if not is_disputed(audit, slot) { return none }
  if read_chain(audit, slot, contact.note) is :undamaged(text) { text } else { none }
}

pub spec fn is_restorable(audit: Audit, slot: Size) -> Bool {
  some(:live(contact)) = audit.slots.get(slot) else return false
  bytes = chain_text(audit, slot)
  is_right_note(audit, slot, contact.note, :withheld(:disputed))
    and bytes.size == contact.note.size
    and crc.crc32(0, bytes) == contact.note.checksum
    and bytes.utf8() is not none
}

pub spec fn chain_text(audit: Audit, slot: Size) -> [u8] {
  chain = audit.chains.get(slot) else return []
  blocks.text_of(audit.notes.blocks, chain.blocks)
}

fn is_disputed(audit: Audit, slot: Size) -> Bool {
  audit.chains[slot].blocks.any(block => audit.classes[block] is :disputed)
}

// Judges a note by its own chain alone, whoever else claims those blocks.
fn read_chain(audit: Audit, slot: Size, link: NoteLink) -> Note {
  chain = audit.chains[slot]
  bytes = blocks.joined_text(audit.notes.blocks, chain.blocks)
  if bytes.size < link.size {
    return :withheld(if chain.ending is :loops { :loops } else { :cut_short })
  }

  // A stale chain can look sound and yet hold someone else's text. Only the checksum shows that.
  if bytes.size > link.size or crc.crc32(0, bytes) != link.checksum {
    return :withheld(:overwritten)
  }

  :undamaged(bytes.utf8() else return :withheld(:overwritten))
}
