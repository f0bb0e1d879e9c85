import ./samples { audit_of, block_bytes, end_mark, full, last, live, slot_bytes }

fn notes_of(slot_list: [List<u8>], first_free: u32, block_list: [List<u8>]) -> List<Note> {
  list(audit_of(slot_list, first_free, block_list)).map(entry => entry.note)
}

test "only live contacts are listed" {
  audit = audit_of(
    [
      slot_bytes('D', "Ann", end_mark, ""),
      slot_bytes('L', "Bob", end_mark, ""),
      slot_bytes('?', "Cy", end_mark, ""),
    ],
    end_mark,
    [],
  )

  details = Details { name: "Bob", company: "", phone: "", email: "" }
  expect list(audit) == [Entry { slot: 1, details, note: :undamaged("") }]
}

test "a note follows its links, and a character may span two blocks" {
  note = "x".repeat(121) + "€\r\n"
  block_list = [last(note.bytes[122..]), block_bytes(0, note.bytes[..122])]
  expect notes_of([live(1, note)], end_mark, block_list) == [:undamaged(note)]
}

test "neither contact gets a disputed note, even one whose checksum fits" {
  expect notes_of([live(0, "a"), live(0, "b")], end_mark, [last("b")])
    == [:withheld(:disputed), :withheld(:disputed)]
}

test "a note on the free list is withheld" {
  expect notes_of([live(0, "a")], 0, [last("a")]) == [:withheld(:disputed)]
}

test "a note is withheld if its chain ends early or leaves the file" {
  expect notes_of([live(0, full + "a")], end_mark, [block_bytes(each(end_mark, 1), full)])
    == [:withheld(:cut_short)]
}

test "a note is withheld if its chain loops" {
  expect notes_of([live(0, full + full)], end_mark, [block_bytes(0, full)]) == [:withheld(:loops)]
}

test "a chain that was refilled with other text is withheld" {
  expect notes_of([live(0, "Ann's")], end_mark, [last(each("Bob's", "Ann's too"))])
    == [:withheld(:overwritten)]
}

test "bytes that aren't text are withheld, even if the checksum fits" {
  expect notes_of([live(0, [0xff])], end_mark, [last([0xff])]) == [:withheld(:overwritten)]
}

test "a whole note is kept though its last block links onward" {
  expect notes_of([live(0, "a")], 1, [block_bytes(1, "a"), last("b")]) == [:undamaged("a")]
}
