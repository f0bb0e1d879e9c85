// Builds files by hand, so that a test can give them any damage it likes.
import crc
import ./audit { Audit }
import ./blocks
import ./slots

pub const end_mark: u32 = 0xffff_ffff
pub const missing_block: u32 = 99  // a link to a block that no sample has
pub const full = "x".repeat(122)   // the text of a full block

pub fn padded(bytes: [u8], size: Size) -> List<u8> {
  var result = copy bytes
  result.grow_to(size, 0)
  result
}

// The name comes first, so a name alone will also do for a slot's details.
pub fn details_bytes(name: Str, company: Str, phone: Str = "", email: Str = "") -> List<u8> {
  concat([padded(name, 50), padded(company, 50), padded(phone, 25), email])
}

// The slot records the size and checksum of `note`, whatever the blocks hold.
pub fn slot_bytes(status: u8, details: [u8], first_block: u32, note: [u8]) -> List<u8> {
  var bytes = padded(details, 189)
  bytes.put_le32(first_block)
  bytes.put_le16(u16(note.size))
  bytes.put_le32(crc.crc32(0, note))
  bytes.push(status)
  bytes
}

pub fn contacts_file(slots: [List<u8>]) -> List<u8> {
  var bytes = copy "CONTACT1".bytes
  for slot in slots { bytes.extend(slot) }
  bytes
}

pub fn block_bytes(next: u32, text: [u8]) -> List<u8> {
  var bytes = List<u8>()
  bytes.put_le32(next)
  bytes.put_le16(u16(text.size))
  bytes.extend(padded(text, 122))
  bytes
}

pub fn notes_file(first_free: u32, blocks: [List<u8>]) -> List<u8> {
  var bytes = copy "NOTEBLK1".bytes
  bytes.put_le32(first_free)
  for block in blocks { bytes.extend(block) }
  bytes
}

pub fn audit_of(slot_list: [List<u8>], first_free: u32, block_list: [List<u8>]) -> Audit {
  Audit(slots.parse(contacts_file(slot_list)), blocks.parse(notes_file(first_free, block_list)))
}

pub fn live(first_block: u32, note: [u8]) -> List<u8> { slot_bytes('L', "Ann", first_block, note) }

pub fn last(text: [u8]) -> List<u8> { block_bytes(end_mark, text) }
