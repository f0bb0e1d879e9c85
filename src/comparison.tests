import glue
import ./audit
import ./blocks
import ./repair
import ./samples {
  audit_of, block_bytes, contacts_file, end_mark, last, live, missing_block, notes_file, slot_bytes,
}
import ./slots

const note = "\u{feff}Zoë\r\n\0 "

// Ann's note is undamaged, and Bob's, in the slot before hers, is cut short.
fn check_sample() {
  slot_list = [slot_bytes('L', "Bob", missing_block, "lost"), live(0, note)]
  all_entries = entries.list(audit_of(slot_list, end_mark, [last(note)]))
  check(contacts_file(slot_list), notes_file(end_mark, [last(note)]), all_entries)
}

test "the real old reader agrees, and is asked only about undamaged entries" {
  check_sample()
  expect OldReader.read.calls.map(call => call.args.slots) == [[1]]
}

test "any difference from the old reader is a mismatch" {
  ann = OldEntry { name: "Ann", company: "", phone: "", email: "", note }
  answer: List<OldEntry?> = each(
    [OldEntry { ..ann, note: note.replace("\r\n", "\n") }],
    [OldEntry { ..ann, note: note.replace("ë", "e\u{308}") }],
    [OldEntry { ..ann, name: "Ann " }],
    [OldEntry { ..ann, company: "x" }],
    [OldEntry { ..ann, phone: "x" }],
    [OldEntry { ..ann, email: "x" }],
    [none],
    [],
  )

  OldReader.read.answer_next(answer)
  expect check_sample() fails Mismatch { slot: 1 }
}

test "the old reader finds nobody in a deleted slot" {
  contacts = contacts_file([slot_bytes('D', "Ann", end_mark, "")])
  expect OldReader.read(contacts, notes_file(end_mark, []), [0, 1]) == [none, none]
}

// Only Ann, in slot 1, is intended to be live.
fn check_exactly_with(statuses: [u8]) {
  slot_list = statuses.map(status => slot_bytes(status, "Ann", end_mark, ""))
  details = slots.Details { name: "Ann", company: "", phone: "", email: "" }
  intended = [Entry { slot: 1, details, note: :undamaged("") }]
  check_exactly(contacts_file(slot_list), notes_file(end_mark, []), intended)
}

test "an exact check finds a contact that's missing, or that shouldn't be there" {
  check_exactly_with("DLD")
  expect check_exactly_with("LLD") fails Mismatch { slot: 0 }
  expect check_exactly_with("DDD") fails Mismatch { slot: 1 }
  expect check_exactly_with("DLDL") fails Mismatch { slot: 3 }

  OldReader.live_slots.answer_next([])
  expect check_exactly_with("DLD") fails Mismatch { slot: 1 }
}

expect OldReader.read("not a", "store", []) fails glue.LibraryError { .. }

// The claims say that a difference stops the export. These tests are for the other side: damage
// alone mustn't make the two readers differ, or it would cost the desk every contact. Nor may
// it make them differ about the repaired pair.
fn check_files(contacts: [u8], notes: [u8]) -> List<Entry> {
  given = audit.Audit(slots.parse(contacts), blocks.parse(notes))
  all_entries = entries.list(given)
  check(contacts, notes, all_entries)

  repaired = repair.make(contacts, given, Set())
  intended = repair.intended_entries(given, repaired.actions)
  check_exactly(repaired.pair.contacts_file, repaired.pair.notes_file, intended)
  all_entries
}

test "both readers show every kind of broken character alike" {
  // Each is at an edge of a range that UTF-8 treats differently.
  starts: List<u8> = [0, 'a', 0x80, 0xc1, 0xc2, 0xdf, 0xe0, 0xe1, 0xed, 0xef, 0xf0, 0xf4, 0xf5]
  followers: List<u8> = [0, 'a', 0x80, 0x8f, 0x90, 0x9f, 0xa0, 0xbf, 0xc2]
  var names = starts.map(byte => List.filled(1, byte))
  for _ in 0..3 {
    names = names.flat_map(name => followers.map(byte => name + [byte]))
  }

  contacts = contacts_file(names.map(name => slot_bytes('L', name, end_mark, "")))
  expect check_files(contacts, notes_file(end_mark, [])).size == 13 * 9 * 9 * 9
}

type Position = Int where 0 <= it < 600

type Harm =
  | contacts_byte(Position, u8)
  | notes_byte(Position, u8)
  | contacts_cut(Position)
  | notes_cut(Position)

test "no damage short of a wrong header makes the readers differ" (harms: List<Harm>) {
  long = "x".repeat(121) + "€"
  var contacts = contacts_file([live(1, long), slot_bytes('D', "Bob", 3, "b"), live(2, note)])
  var notes = notes_file(3, [
    last(long.bytes[122..]),
    block_bytes(0, long.bytes[..122]),
    last(note),
    block_bytes(4, "b"),
    last("c"),
  ])

  for harm in harms {
    match harm {
      :contacts_byte(at, byte) => if 8 + at < contacts.size { contacts[8 + at] = byte }
      :notes_byte(at, byte) => if 8 + at < notes.size { notes[8 + at] = byte }
      :contacts_cut(size) => contacts.truncate(8 + size)
      :notes_cut(size) => notes.truncate(12 + size)
    }

    expect check_files(contacts, notes) succeeds
  }
}
