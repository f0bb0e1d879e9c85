import ./samples {
  block_bytes, contacts_file, end_mark, full, last, live, missing_block, notes_file, padded,
  slot_bytes,
}

test "notes are stored in slot order, in as few blocks as they need" {
  long = "x".repeat(121) + "€"
  given = contacts_file(List.filled(4, live(missing_block, "stale")))
  expect write(given, [full, "", long, "a"]) == Pair {
    contacts_file: contacts_file([live(0, full), live(end_mark, ""), live(1, long), live(3, "a")]),
    notes_file: notes_file(end_mark, [
      last(full),
      block_bytes(2, long.bytes[..122]),
      last(long.bytes[122..]),
      last("a"),
    ]),
  }
}

test "details are copied byte for byte, even garbled ones" {
  details = concat(["Zoë".bytes[..3], "\0\0", "x".repeat(184)])
  given = contacts_file([slot_bytes('L', details, missing_block, "stale")])
  expect write(given, ["a"]).contacts_file == contacts_file([slot_bytes('L', details, 0, "a")])
}

test "a slot with no note is wiped, even one that the file ends inside" {
  wiped = concat([padded("", 199), "D"])
  given = contacts_file([slot_bytes('D', "Bob", 0, "b"), live(0, "a"), padded("Cy", 9)])
  expect write(given, [none, "a", none]).contacts_file
    == contacts_file([wiped, live(0, "a"), wiped])
}

expect write("CONTACT1", [])
  == Pair { contacts_file: contacts_file([]), notes_file: notes_file(end_mark, []) }
