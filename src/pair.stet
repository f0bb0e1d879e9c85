// Writes a new, sound pair of files.
import crc
import ./audit { Audit }
import ./blocks { Block }
import ./entries
import ./slots { NoteLink }

pub data Pair { contacts_file: List<u8>, notes_file: List<u8> }

// `notes` has the note for each slot of `given_contacts`, or none if that slot is to be deleted.
pub fn write(given_contacts: [u8], notes: [Text?]) -> Pair {
  claim is_sound(result, notes)
  claim has_details_of(result, given_contacts, notes)

  var all_blocks = List<Block>(), links = List<NoteLink?>()
  for number, note in notes {
    invariant is_layout(all_blocks, links, notes[..number])

    match note {
      some(text) => links.push(store(edit all_blocks, text))
      none => links.push(none)
    }
  }

  pair = Pair {
    contacts_file: slots.encode(given_contacts, links),
    notes_file: blocks.encode(all_blocks),
  }

  prove every audit: Audit {
    if is_audit_of(pair, audit) { finds_only(audit, notes) }
  } by {
    blocks.file_reads_back(all_blocks, pair.notes_file, audit.notes)
    layout_is_sound(audit, links, notes)
  }

  pair
}

// **The pair can be read, and its audit finds just these notes and no damage to any chain.**
pub spec fn is_sound(pair: Pair, notes: [Text?]) -> Bool {
  pair.contacts_file.starts_with("CONTACT1")
    and pair.notes_file.starts_with("NOTEBLK1")
    and pair.notes_file.size >= 12
    and every audit: Audit {
      if is_audit_of(pair, audit) { finds_only(audit, notes) }
    }
}

pub spec fn is_audit_of(pair: Pair, audit: Audit) -> Bool {
  slots.are_slots_in(pair.contacts_file, audit.slots)
    and blocks.are_notes_in(pair.notes_file, audit.notes)
}

spec fn finds_only(audit: Audit, notes: [Text?]) -> Bool {
  (every class in audit.classes { class is :used })
    and audit.free_list.blocks.is_empty()
    and audit.free_list.ending is :end_mark
    and audit.slots.size == notes.size
    and every number, note in notes { finds(audit, number, note) }
}

pub spec fn finds(audit: Audit, slot: Size, note: Text?) -> Bool {
  text = note else return audit.slots.get(slot) is some(:deleted)
  audit.slots.get(slot) is some(:live(contact))
    and entries.is_right_note(audit, slot, contact.note, :undamaged(text))
}

// **A live slot has its details byte for byte, and nothing is left in a deleted one.**
pub spec fn has_details_of(pair: Pair, given_contacts: [u8], notes: [Text?]) -> Bool {
  file = pair.contacts_file
  file.size == 8 + notes.size * 200 and every number, note in notes {
    start = 8 + number * 200
    if note is none {
      every byte in file[start..start + 199] { byte == 0 }
    } else {
      start + 189 <= given_contacts.size
        and file[start..start + 189] == given_contacts[start..start + 189]
    }
  }
}

fn store(edit all_blocks: List<Block>, note: Str) -> NoteLink {
  first_block = blocks.add_note(edit all_blocks, note)
  NoteLink { first_block, size: u16(note.size), checksum: crc.crc32(0, note) }
}

// Each link leads to its own note, and each block belongs to exactly one link.
spec fn is_layout(all_blocks: [Block], links: [NoteLink?], notes: [Text?]) -> Bool {
  links.size == notes.size
    and (every number, link in links { leads_to(all_blocks, link, notes[number]) })
    and (every block in all_blocks { blocks.is_writable(block) })
    and every block in 0..all_blocks.size { links.count(link => covers(link, block)) == 1 }
}

spec fn leads_to(all_blocks: [Block], link: NoteLink?, note: Text?) -> Bool {
  text = note else return link is none
  link is some(saved)
    and saved.size == text.size
    and saved.checksum == crc.crc32(0, text)
    and blocks.holds_note(all_blocks, saved.first_block, text)
}

spec fn covers(link: NoteLink?, block: Int) -> Bool {
  link is some(saved)
    and saved.first_block <= block < saved.first_block + blocks.needed_for(saved.size)
}

proof fn layout_is_sound(audit: Audit, links: [NoteLink?], notes: [Text?]) {
  require is_layout(audit.notes.blocks, links, notes), slots.have_links(audit.slots, links)
  require audit.notes.first_free == 0xffff_ffff
  claim finds_only(audit, notes)

  prove audit.free_list.blocks.is_empty()
  prove every slot, chain in audit.chains {
    every block: Size { chain.blocks.has(block) == covers(links[slot], block) }
  } by {
    chain_is_as_laid_out(audit, slot, links[slot], notes[slot])
  }

  prove every block in 0..audit.classes.size {
    audit.chains.count(chain => chain.blocks.has(block)) == links.count(link => covers(link, block))
  }

  prove every slot, note in notes { finds(audit, slot, note) } by {
    chain_is_as_laid_out(audit, slot, links[slot], notes[slot])
  }
}

proof fn chain_is_as_laid_out(audit: Audit, slot: Size, link: NoteLink?, note: Text?) {
  require slot < audit.slots.size, leads_to(audit.notes.blocks, link, note)
  require if audit.slots[slot] is :live(contact) {
    link == some(contact.note)
  } else {
    link is none
  }

  claim every block: Size { audit.chains[slot].blocks.has(block) == covers(link, block) }
  claim if note is some(text) {
    blocks.text_of(audit.notes.blocks, audit.chains[slot].blocks) == text.bytes
  }

  if link is some(saved) and note is some(text) {
    blocks.note_reads_back(audit.notes.blocks, saved.first_block, text, audit.chains[slot])
  }
}
