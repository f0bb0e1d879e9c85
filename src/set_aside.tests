import ./samples { audit_of, block_bytes, end_mark, full, last, live }

fn pieces_of(slot_list: [List<u8>], first_free: u32, block_list: [List<u8>]) -> List<List<Size>> {
  audit = audit_of(slot_list, first_free, block_list)
  pieces(audit, entries.list(audit)).map(piece => copy piece.blocks)
}

test "exported and free text isn't set aside" {
  expect pieces_of([live(0, "a")], 1, [last("a"), last("b"), last("c")]) == [[2]]
}

test "an orphaned note is one piece, in the order of its links" {
  expect pieces_of([], end_mark, [last("end"), block_bytes(0, full), block_bytes(1, full)])
    == [[2, 1, 0]]
}

test "a piece ends at a block that isn't full" {
  expect pieces_of([], end_mark, [block_bytes(1, "one note"), last("another")]) == [[0], [1]]
}

test "orphaned text stops where it runs into a note or the free list" {
  block_list = [block_bytes(2, full), block_bytes(3, full), last("a"), last("free")]
  expect pieces_of([live(2, "a")], 3, block_list) == [[0], [1]]
}

test "orphaned chains that loop or merge give each block once" {
  expect pieces_of([], end_mark, [block_bytes(1, full), block_bytes(0, full)]) == [[0, 1]]
  expect pieces_of([], end_mark, [block_bytes(2, full), block_bytes(2, full), last("a")])
    == [[0, 2], [1]]
}

test "crossed notes are split where their claimants change" {
  slot_list = [live(0, full + full + "a"), live(1, full + "a"), live(2, "a")]
  block_list = [block_bytes(1, full), block_bytes(2, full), last("a")]
  expect pieces_of(slot_list, end_mark, block_list) == [[0], [1], [2]]
}

test "what's left of a note that was cut short is set aside" {
  expect pieces_of([live(0, full + "a")], end_mark, [block_bytes(1, full)]) == [[0]]
}
