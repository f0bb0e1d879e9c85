// Reads and writes the contacts file. legacy/contact_store.py describes the format.
import ./padding { unpadded }

const magic = "CONTACT1"
const header_size = 8
const slot_size = 200

// Where each part of a slot starts. The name comes first, and each part ends where the next starts.
const company_offset = 50
const phone_offset = 100
const email_offset = 125
const first_block_offset = 189
const note_size_offset = 193
const checksum_offset = 195
const status_offset = 199

const details_size = first_block_offset

// A deleted slot still holds a contact and a stale link to a note. Neither leaves this module.
pub type Slot = live(Contact) | deleted | unreadable

pub data Contact {
  details: Details,
  is_garbled: Bool,  // no finished save could have written these details
  note: NoteLink,
}

pub data Details { name: Text, company: Text, phone: Text, email: Text }
pub data NoteLink { first_block: u32, size: u16, checksum: u32 }

pub data NotAContactsFile {}

pub fn Slot.is_garbled(self) -> Bool { self is :live(contact) and contact.is_garbled }

// A last slot that the file ends inside is included, as unreadable.
pub fn parse(file: [u8]) -> List<Slot> {
  claim fails == not file.starts_with(magic)
  claim if succeeds { are_slots_in(file, result) }

  if not file.starts_with(magic) { fail NotAContactsFile {} }

  List.filled_by((file.size - header_size).ceil_div(slot_size), number => {
    parse_slot(file[header_size + number * slot_size..].first_items(slot_size))
  })
}

// **Each slot is read from its own bytes.** The numbers in these spec functions come from the
// format's description, and not from the constants above, so that a slip there is caught.
pub spec fn are_slots_in(file: [u8], slots: [Slot]) -> Bool {
  file.starts_with("CONTACT1")
    and slots.size == (file.size - 8).ceil_div(200)
    and every number, slot in slots {
      start = 8 + number * 200
      is_slot_in(file[start..min(start + 200, file.size)], slot)
    }
}

// A slot is live or deleted exactly when its own status byte says so.
spec fn is_slot_in(bytes: [u8], slot: Slot) -> Bool {
  match slot {
    :live(contact) => bytes.get(199) == some('L') and is_contact_in(bytes, contact)
    :deleted => bytes.get(199) == some('D')
    :unreadable => bytes.get(199) is not some('L' | 'D')
  }
}

spec fn is_contact_in(bytes: [u8], contact: Contact) -> Bool {
  bytes.size == 200
    and is_field_in(bytes[0..50], contact.details.name)
    and is_field_in(bytes[50..100], contact.details.company)
    and is_field_in(bytes[100..125], contact.details.phone)
    and is_field_in(bytes[125..189], contact.details.email)
    and contact.is_garbled
      != (could_be_saved(bytes[0..50])
        and could_be_saved(bytes[50..100])
        and could_be_saved(bytes[100..125])
        and could_be_saved(bytes[125..189]))
    and contact.note.first_block == little_endian(bytes[189..193])
    and contact.note.size == little_endian(bytes[193..195])
    and contact.note.checksum == little_endian(bytes[195..199])
}

spec fn is_field_in(padded: [u8], field: Str) -> Bool { field == unpadded(padded).utf8_lossy() }

// The old module saves only text that has no zero byte.
spec fn could_be_saved(padded: [u8]) -> Bool {
  unpadded(padded).utf8() is not none and not unpadded(padded).has(0)
}

fn parse_slot(bytes: [u8]) -> Slot {
  require bytes.size <= slot_size
  claim is_slot_in(bytes, result)

  if bytes.size < slot_size { return :unreadable }

  match bytes[status_offset] {
    'L' => :live(parse_contact(bytes))
    'D' => :deleted
    else => :unreadable
  }
}

fn parse_contact(slot: [u8]) -> Contact {
  require slot.size == slot_size
  claim is_contact_in(slot, result)

  name = parse_field(slot[..company_offset])
  company = parse_field(slot[company_offset..phone_offset])
  phone = parse_field(slot[phone_offset..email_offset])
  email = parse_field(slot[email_offset..details_size])
  Contact {
    details: Details {
      name: name.text,
      company: company.text,
      phone: phone.text,
      email: email.text,
    },
    is_garbled: name.is_garbled or company.is_garbled or phone.is_garbled or email.is_garbled,
    note: parse_note_link(slot),
  }
}

type Field { text: Text, is_garbled: Bool }

// A save that stops inside a character leaves invalid UTF-8, and one that stops inside the padding
// leaves the end of a longer value after it. Neither should cost the contact.
fn parse_field(padded: [u8]) -> Field {
  claim is_field_in(padded, result.text) and result.is_garbled != could_be_saved(padded)

  bytes = padding.strip(padded)
  Field { text: bytes.utf8_lossy(), is_garbled: bytes.utf8() is none or bytes.has(0) }
}

fn parse_note_link(slot: [u8]) -> NoteLink {
  require slot.size == slot_size

  NoteLink {
    first_block: slot.le32(first_block_offset) else never,
    size: slot.le16(note_size_offset) else never,
    checksum: slot.le32(checksum_offset) else never,
  }
}

// Returns a file with a slot for each link. A live one gets its details from the same slot of
// `given_file`, as bytes, since a garbled detail's text has lost some. One with no link is deleted.
pub fn encode(given_file: [u8], links: [NoteLink?]) -> List<u8> {
  claim is_encoding_of(given_file, links, result)

  var file = copy magic.bytes
  for number, link in links {
    start = header_size + number * slot_size
    match link {
      some(note) => file.extend(live_slot(given_file[start..start + details_size], note))
      none => file.extend(deleted_slot())
    }
  }

  file
}

pub spec fn is_encoding_of(given_file: [u8], links: [NoteLink?], file: [u8]) -> Bool {
  file.size == 8 + links.size * 200
    and file.starts_with("CONTACT1")
    and every number, link in links {
      start = 8 + number * 200
      match link {
        some(note) => start + 189 <= given_file.size
          and is_live_slot(file[start..start + 200], given_file[start..start + 189], note)
        none => is_wiped_slot(file[start..start + 200])
      }
    }
}

spec fn is_live_slot(bytes: [u8], details: [u8], note: NoteLink) -> Bool {
  bytes.size == 200
    and bytes[..189] == details
    and little_endian(bytes[189..193]) == note.first_block
    and little_endian(bytes[193..195]) == note.size
    and little_endian(bytes[195..199]) == note.checksum
    and bytes[199] == 'L'
}

spec fn is_wiped_slot(bytes: [u8]) -> Bool {
  bytes.size == 200 and bytes[199] == 'D' and every byte in bytes[..199] { byte == 0 }
}

pub spec fn have_links(slots: [Slot], links: [NoteLink?]) -> Bool {
  slots.size == links.size and every number, slot in slots {
    match slot {
      :live(contact) => links[number] == some(contact.note)
      :deleted => links[number] is none
      :unreadable => false
    }
  }
}

fn live_slot(details: [u8], note: NoteLink) -> List<u8> {
  require details.size == details_size
  claim is_live_slot(result, details, note)

  var bytes = copy details
  bytes.put_le32(note.first_block)
  bytes.put_le16(note.size)
  bytes.put_le32(note.checksum)
  bytes.push('L')
  bytes
}

fn deleted_slot() -> List<u8> {
  claim is_wiped_slot(result)

  var bytes = List.filled(status_offset, u8(0))
  bytes.push('D')
  bytes
}
