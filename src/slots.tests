import ./samples { contacts_file, padded, slot_bytes }

fn name_in(slot: [u8]) -> Text? {
  [:live(contact)] = parse(contacts_file([copy slot])) else return none
  contact.details.name
}

test "every field is read to its full width" {
  details = Details {
    name: "n".repeat(50),
    company: "c".repeat(50),
    phone: "p".repeat(25),
    email: "e".repeat(64),
  }

  fields = concat([details.name, details.company, details.phone, details.email])
  note = NoteLink { first_block: 7, size: 9, checksum: 0xcbf4_3926 }
  expect parse(contacts_file([slot_bytes('L', fields, 7, "123456789")]))
    == [:live(Contact { details, is_garbled: false, note })]
}

test "only the padding is removed from a field" {
  expect name_in(slot_bytes('L', " Zoë\0x ", 0, "")) == " Zoë\0x "
  expect name_in(slot_bytes('L', "", 0, "")) == ""
}

test "a field that was torn inside a character keeps the rest" {
  expect name_in(slot_bytes('L', "Zoë".bytes[..3], 0, "")) == "Zo\u{fffd}"
}

test "a broken character or a zero byte inside any field garbles a slot" {
  (value, is_garbled) = each(
    (concat(["Zoë".bytes[..3]]), true),
    (concat(["Bo\0rt"]), true),
    (concat(["Zo\u{fffd}"]), false),
  )

  fields = concat([padded("", each(0, 50, 100, 125)), value])
  expect parse(contacts_file([slot_bytes('L', fields, 0, "")]))[0].is_garbled() == is_garbled
}

test "a slot with an unknown status, or none, is unreadable" {
  slots = [
    slot_bytes('D', "Ann", 0, "a"),
    slot_bytes('?', "Bob", 0, "b"),
    padded("Cy", each(2, 199)),
  ]

  expect parse(contacts_file(slots)) == [:deleted, :unreadable, :unreadable]
}

expect parse("CONTACT1") == []
expect parse("CONTACT") fails NotAContactsFile {}
expect parse("NOTEBLK1") fails NotAContactsFile {}
