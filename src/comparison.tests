import glue
import ./samples { audit_of, contacts_file, last, live, no_block, notes_file, slot_bytes }

const note = "\u{feff}Zoë\r\n\0 "

// Ann's note is undamaged, and Bob's, in the slot before hers, is cut short.
fn check_sample() {
  slot_list = [slot_bytes('L', "Bob", 9, "lost"), live(0, note)]
  all_entries = entries.list(audit_of(slot_list, no_block, [last(note)]))
  check(contacts_file(slot_list), notes_file(no_block, [last(note)]), all_entries)
}

test "the real old reader agrees, and is asked only about undamaged entries" {
  check_sample()
  expect OldReader.read.calls.map(call => call.args.slots) == [[1]]
}

test "any difference from the old reader is a mismatch" {
  ann = OldEntry { name: "Ann", company: "", phone: "", email: "", note }
  answer: List<OldEntry?> = each(
    [OldEntry { ..ann, note: note.replace("\r\n", "\n") }],
    [OldEntry { ..ann, note: note.replace("ë", "e\u{308}") }],
    [OldEntry { ..ann, name: "Ann " }],
    [OldEntry { ..ann, company: "x" }],
    [OldEntry { ..ann, phone: "x" }],
    [OldEntry { ..ann, email: "x" }],
    [none],
    [],
  )

  OldReader.read.answer_next(answer)
  expect check_sample() fails Mismatch { slot: 1 }
}

test "the old reader finds nobody in a deleted slot" {
  contacts = contacts_file([slot_bytes('D', "Ann", no_block, "")])
  expect OldReader.read(contacts, notes_file(no_block, []), [0, 1]) == [none, none]
}

expect OldReader.read("not a", "store", []) fails glue.LibraryError { .. }
