// Reads the contacts file. legacy/contact_store.py describes the format.

const magic = "CONTACT1"
const header_size = 8
const slot_size = 200

// A deleted slot still holds a contact and a stale link to a note. Neither leaves this module.
pub type Slot = live(Contact) | deleted | unreadable

pub data Contact { details: Details, note: NoteLink }
pub data Details { name: Text, company: Text, phone: Text, email: Text }
pub data NoteLink { first_block: u32, size: u16, checksum: u32 }

pub data NotAContactsFile {}

// A last slot that the file ends inside is included, as unreadable.
pub fn parse(file: [u8]) -> List<Slot> {
  claim fails == not file.starts_with(magic)
  claim if succeeds { result.size == (file.size - 8).ceil_div(200) }

  // A slot is live or deleted exactly when its own status byte says so.
  claim if succeeds {
    every number, slot in result {
      (slot is :deleted) == (status_in(file, number) == some('D'))
        and (slot is :live(_)) == (status_in(file, number) == some('L'))
    }
  }

  if not file.starts_with(magic) { fail NotAContactsFile {} }

  List.filled_by((file.size - header_size).ceil_div(slot_size), number => {
    parse_slot(file[header_size + number * slot_size..].first_items(slot_size))
  })
}

spec fn status_in(file: [u8], slot: Int) -> u8? { file.get(8 + slot * 200 + 199) }

fn parse_slot(bytes: [u8]) -> Slot {
  if bytes.size < slot_size { return :unreadable }

  match bytes[199] {
    'L' => :live(Contact { details: parse_details(bytes), note: parse_note_link(bytes) })
    'D' => :deleted
    else => :unreadable
  }
}

fn parse_details(slot: [u8]) -> Details {
  require slot.size == slot_size

  Details {
    name: parse_field(slot[..50]),
    company: parse_field(slot[50..100]),
    phone: parse_field(slot[100..125]),
    email: parse_field(slot[125..189]),
  }
}

// A save that stops inside a character leaves invalid UTF-8, which shouldn't cost the contact.
fn parse_field(padded: [u8]) -> Text {
  last = padded.find_last_where(byte => byte != 0) else return ""
  padded[..last + 1].utf8_lossy()
}

fn parse_note_link(slot: [u8]) -> NoteLink {
  require slot.size == slot_size

  NoteLink {
    first_block: slot.le32(189) else never,
    size: slot.le16(193) else never,
    checksum: slot.le32(195) else never,
  }
}
