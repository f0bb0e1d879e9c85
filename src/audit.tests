import ./samples { audit_of, block_bytes, end_mark, full, last, live, slot_bytes }

test "blocks are used, free, orphaned or disputed" {
  audit = audit_of([live(0, "a"), live(3, "d"), live(3, "d")], 1, [
    last("a"),
    last("b"),
    last("c"),
    last("d"),
  ])

  expect audit.classes == [:used, :free, :orphaned, :disputed]
  expect audit.claimants == [[0], [], [], [1, 2]]
}

test "a block that's both in a note and on the free list is disputed" {
  expect audit_of([live(0, "a")], 0, [last("a")]).classes == [:disputed]
}

test "chains that merge are disputed from where they meet" {
  audit = audit_of([live(0, full + "a"), live(1, full + "a")], end_mark, [
    block_bytes(2, full),
    block_bytes(2, full),
    last("a"),
  ])

  expect audit.classes == [:used, :used, :disputed]
}

test "a deleted or unreadable slot claims nothing" {
  stale = slot_bytes(each('D', '?'), "Bob", 0, full + "b")
  audit = audit_of([live(0, "a"), stale], end_mark, [block_bytes(1, "a"), last("b")])
  expect audit.classes == [:used, :orphaned]
}

test "a chain that runs on past its note doesn't claim the free list" {
  expect audit_of([live(0, "a")], 1, [block_bytes(1, "a"), last("b")]).classes == [:used, :free]
}

test "a chain that loops doesn't dispute with itself" {
  audit = audit_of([live(0, full + full)], 1, [block_bytes(0, full), block_bytes(1, "")])
  expect audit.classes == [:used, :free]
  expect audit.free_list.ending == :loops
}

expect audit_of([], end_mark, []).classes == []
