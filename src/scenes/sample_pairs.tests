// The pairs of given files that several subjects use.
import /src/main { with_files }
import /src/samples {
  block_bytes, contacts_file, details_bytes, full, last, missing_block, notes_file, slot_bytes,
}
import ./helpers { repair_command }

pub const short_note = "Prefers mornings, room 149."

// Ann has a note, and Bob was deleted properly.
pub fn with_sound_files(scene: fn()) {
  ann = details_bytes("Ann", "Acme", "555", "a@b")
  contacts = contacts_file([slot_bytes('L', ann, 0, "Zoë\r\n"), slot_bytes('D', "Bob", 1, "b")])
  with_files(contacts, notes_file(1, [last("Zoë\r\n"), last("b")]), scene)
}

pub const zoe = details_bytes("Zoë Adams", "Adams & Co", "555-0101")

pub const cys_note = "Owes us for March, invoice 54. "
  + "Promised to pay half by Friday and the rest with the next order. ".repeat(2)
  + "Ask for the accounts office, and not for the warehouse, since they never pass a message on "
  + "to anyone."

// Cy's note went into a block that Bob still claims. Dee was deleted, and Eve's slot has no status.
pub fn with_crossed_files(scene: fn()) {
  dees_note = "Asked us not to call before week 45."
  contacts = contacts_file([
    slot_bytes('L', zoe, 0, short_note),
    slot_bytes('L', "Bob Reyes", 1, "Wants a quote for 40 drills."),
    slot_bytes('D', "Dee Okafor", 2, dees_note),
    slot_bytes('L', "Cy Tanaka", 1, cys_note),
    slot_bytes(0, "Eve Lind", missing_block, ""),
    slot_bytes('L', "Flo Marsh", missing_block, ""),
  ])

  notes = notes_file(2, [
    block_bytes(missing_block, short_note),
    block_bytes(5, cys_note[..122]),
    block_bytes(missing_block, dees_note),
    block_bytes(missing_block, "Met at the trade fair."),
    block_bytes(missing_block, cys_note[244..]),
    block_bytes(4, cys_note[122..244]),
  ])

  with_files(contacts, notes, scene)
}

pub const crossed_summary = """
  Contacts:  4 exported, 1 deleted, 1 unreadable
  Notes:     2 match the old reader's, 2 withheld
  Blocks:    3 used, 1 free, 1 orphaned, 1 disputed
  Free list: leads to a block that doesn't exist
  """

pub const weber = details_bytes("Ann Weber", "Weber AG")
pub const webers_note = "Prefers mornings. Ref 81"
const catalog_note = "Asked about the spring catalog. ".repeat(8) + "Ref 12"

// Only Ann's note is undamaged. Eve and Flo share theirs, and each other has its own damage.
pub fn with_every_damage(scene: fn()) {
  contacts = contacts_file([
    slot_bytes('L', weber, 0, webers_note),
    slot_bytes('L', "Bob Reyes", 1, catalog_note),
    slot_bytes('L', "Cy Tanaka", 3, "Wants 40 drills. Ref 12"),
    slot_bytes('L', "Dee Okafor", 4, "Owes 4,000 for March. Ref 116"),
    slot_bytes('L', "Eve Lind", 5, "Call back in week 146."),
    slot_bytes('L', "Flo Marsh", 5, "Call back in week 146."),
  ])

  var shortened = block_bytes(missing_block, "Owes 4,000 for March")
  shortened[4] = 4
  notes = notes_file(missing_block, [
    block_bytes(missing_block, webers_note),
    block_bytes(2, catalog_note[..122]),
    block_bytes(1, catalog_note[122..244]),
    block_bytes(missing_block, "Wants 90 drills. Ref 12"),
    shortened,
    block_bytes(missing_block, "Call back in week 146."),
  ])

  with_files(contacts, notes, scene)
}

pub const restore_both_command = "{repair_command} --restore 005 --restore 4"

pub const anns_slot = slot_bytes('L', "Ann", 0, short_note)
pub const ann_and_bob = contacts_file([anns_slot, slot_bytes('D', "Bob", 1, "x".repeat(300))])

// Bob's deleted note left the free list 1, 2 and then `link`. Block 2 starts at byte 268.
pub fn notes_with_freed_blocks(link: u32) -> List<u8> {
  notes_file(1, [
    block_bytes(missing_block, short_note),
    block_bytes(2, full),
    block_bytes(link, full),
    block_bytes(missing_block, "x".repeat(56)),
  ])
}

pub fn summary_for_ann(deleted: Int, free: Int, free_list: Str) -> Text {
  """
    Contacts:  1 exported, {deleted} deleted, 0 unreadable
    Notes:     1 match the old reader's, 0 withheld
    Blocks:    1 used, {free} free, 0 orphaned, 0 disputed
    Free list: {free_list}
    """
}

pub const leads_nowhere = "leads to a block that doesn't exist"
