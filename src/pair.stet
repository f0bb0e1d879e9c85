// Writes a new, sound pair of files.
import crc
import ./blocks { Block }
import ./slots { NoteLink }

pub data Pair { contacts_file: List<u8>, notes_file: List<u8> }

// `notes` has the note for each slot of `given_contacts`, or none if that slot is to be deleted.
pub fn write(given_contacts: [u8], notes: [Text?]) -> Pair {
  var all_blocks = List<Block>(), links = List<NoteLink?>()
  for note in notes {
    match note {
      some(text) => links.push(store(edit all_blocks, text))
      none => links.push(none)
    }
  }

  Pair { contacts_file: slots.encode(given_contacts, links), notes_file: blocks.encode(all_blocks) }
}

fn store(edit all_blocks: List<Block>, note: Str) -> NoteLink {
  first_block = blocks.add_note(edit all_blocks, note)
  NoteLink { first_block, size: u16(note.size), checksum: crc.crc32(0, note) }
}
