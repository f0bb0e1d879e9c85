import ./samples { audit_of, end_mark, last, live, missing_block, slot_bytes }

// Only slots 1 and 2 have restorable notes.
fn named_in(list: Str) -> Set<Size> {
  slot_list = [
    live(0, "undamaged"),
    live(1, "fits"),
    live(1, "fits"),
    live(1, "else"),
    live(missing_block, "lost"),
    slot_bytes('D', "Bob", 1, "fits"),
    slot_bytes('?', "Cy", 1, "fits"),
    live(end_mark, ""),
  ]

  named_slots(audit_of(slot_list, end_mark, [last("undamaged"), last("fits")]), list)
}

test "a list is decimal numbers with single commas between them" {
  expect is_slot_list(each("0", "3,17", "007,7", "9".repeat(30)))
  expect not is_slot_list(
    each("", ",", "1,", ",1", "1,,2", "1, 2", " 1", "+1", "-1", "0x1", "1_0", "٣")
  )
}

test "order, repeats and leading zeros don't matter" {
  expect named_in(each("1,2", "2,1,2", "0".repeat(30) + "1,02")) == Set.of([1, 2])
}

test "the first slot that can't be restored is reported" {
  slot = each("0", "3", "4", "5", "6", "7", "8", "4294967297", "18446744073709551617")
  expect named_in("2,{each("", "00")}{slot},3,0") fails NotRestorable { slot }
}
