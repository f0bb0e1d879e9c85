import ./samples {
  audit_of, block_bytes, contacts_file, end_mark, full, last, live, missing_block, notes_file,
  padded, slot_bytes,
}

fn repair_of(
  slot_list: [List<u8>],
  first_free: u32,
  block_list: [List<u8>],
  named: [Size] = [],
) -> Repair {
  make(contacts_file(slot_list), audit_of(slot_list, first_free, block_list), Set.of(named))
}

test "each kind of slot has its action" {
  slot_list = [
    live(1, "a"),
    live(missing_block, ""),
    live(missing_block, "lost"),
    slot_bytes('D', "Bob", 0, "b"),
    slot_bytes('?', "Cy", 0, "b"),
    padded("Dee", 199),
  ]

  repair = repair_of(slot_list, end_mark, [last("b"), last("a")])
  expect repair.actions == [:kept("a"), :kept(""), :removed(false), :wiped, :cleared, :cleared]
  expect repair.pair.notes_file
    == notes_file(end_mark, [last("a"), last("[Note removed by repair]")])
}

test "a disputed note is restorable only for a slot whose size and checksum it fits" {
  slot_list = [live(0, "Ann's"), live(0, "Bob's"), live(0, "Ann"), live(0, "Ann's too")]
  expect repair_of(slot_list, end_mark, [last("Ann's")]).actions
    == [:removed(true), :removed(false), :removed(false), :removed(false)]
}

test "a note is restorable if only its last block is on the free list" {
  expect repair_of([live(0, full + "a")], 1, [block_bytes(1, full), last("a")]).actions
    == [:removed(true)]
}

test "disputed bytes that aren't text aren't restorable, even if the checksum fits" {
  expect repair_of([live(0, [0xff])], 0, [last([0xff])]).actions == [:removed(false)]
}

test "only the named slots are restored, each in blocks of its own" {
  repair = repair_of(List.filled(3, live(0, "a")), end_mark, [last("a")], named: [2, 0])
  expect repair.actions == [:restored("a"), :removed(true), :restored("a")]
  expect repair.pair.notes_file
    == notes_file(end_mark, [last("a"), last("[Note removed by repair]"), last("a")])
}
