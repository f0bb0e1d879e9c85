// Reads the lists that a person gives to --restore.
import ./audit { Audit }
import ./entries

// The slot is kept as digits, since it may be too large for an Int.
pub data NotRestorable { slot: Text }

pub fn is_slot_list(text: Str) -> Bool {
  text.split(',').all(digits => not digits.is_empty() and digits.bytes.all(byte => byte.is_digit()))
}

// Returns the slots that the list names. Fails at the first that has no restorable note.
pub fn named_slots(audit: Audit, list: Str) -> Set<Size> {
  var named = Set<Size>()
  for digits in list.split(',') {
    slot = restorable_slot(audit, digits) else fail NotRestorable { slot: shortest(digits) }
    named.add(slot)
  }

  named
}

fn restorable_slot(audit: Audit, digits: Str) -> Size? {
  slot = try Size.of(try digits.parse_digits(10))
  if entries.restorable_text(audit, slot) is none { none } else { slot }
}

fn shortest(digits: Str) -> Str {
  significant = digits.trim_start_chars("0")
  if significant.is_empty() { "0" } else { significant }
}
