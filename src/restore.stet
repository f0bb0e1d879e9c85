// Reads the lists that a person gives to --restore.
import ./audit { Audit }
import ./entries

// The slot is kept as digits, since it may be too large for an Int.
pub data NotRestorable { slot: Text }

pub fn is_slot_list(text: Str) -> Bool {
  text.split(',').all(digits => not digits.is_empty() and digits.bytes.all(byte => byte.is_digit()))
}

// Returns the slots that the list names. Fails at the first that has no restorable note.
pub fn named_slots(audit: Audit, list: Str) -> Set<Size> {
  claim if succeeds {
    every slot in result { names(list, slot) }
  }

  claim succeeds == list.parts(',').all(digits => is_restorable(audit, digits))
  claim if succeeds {
    every digits in list.parts(',') { digits.parse_digits(10) is some(slot) and result.has(slot) }
  }

  var named = Set<Size>()
  for digits in list.split(',') {
    slot = restorable_slot(audit, digits) else fail NotRestorable { slot: shortest(digits) }
    named.add(slot)
  }

  named
}

pub spec fn names(list: [u8], slot: Int) -> Bool {
  list.parts(',').any(digits => digits.parse_digits(10) == some(slot))
}

spec fn is_restorable(audit: Audit, digits: [u8]) -> Bool {
  digits.parse_digits(10) is some(slot)
    and 0 <= slot < audit.slots.size
    and entries.is_restorable(audit, slot)
}

fn restorable_slot(audit: Audit, digits: Str) -> Size? {
  slot = try Size.of(try digits.parse_digits(10))
  if entries.restorable_text(audit, slot) is none { none } else { slot }
}

fn shortest(digits: Str) -> Str {
  significant = digits.trim_start_chars("0")
  if significant.is_empty() { "0" } else { significant }
}
