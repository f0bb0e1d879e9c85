// What an export has, and when it reports damage.
import server/scenarios { CommandResult, read_file, run_command }
import /src/main { with_files }
import /src/samples {
  block_bytes, contacts_file, end_mark, last, live, notes_file, padded, slot_bytes,
}
import ./helpers { command, printed }
import ./sample_pairs { restore_both_command, with_every_damage, with_sound_files }

test "sound files are exported" with scenarios {
  with_sound_files(() => {
    summary = """
      Contacts:  1 exported, 1 deleted, 0 unreadable
      Notes:     1 match the old reader's, 0 withheld
      Blocks:    1 used, 1 free, 0 orphaned, 0 disputed
      Free list: ends properly
      """

    expect run_command(command) == CommandResult { stdout: summary + "\n" }
    ann = `{"slot":0,"name":"Ann","company":"Acme","phone":"555","email":"a@b",`
      + `"note":"Zoë\r\n","note_damage":null}`

    expect read_file("export/contacts.json") == "[\n{ann}\n]\n"
    expect read_file("export/set-aside.json") == "[]\n"
  })
}

test "a contact with a disputed note is exported without it" with scenarios {
  with_files(contacts_file([live(0, "a")]), notes_file(0, [last("a")]), () => {
    expect run_command(command).exit_code == 1
    ann = `{"slot":0,"name":"Ann","company":"","phone":"","email":"",`
      + `"note":null,"note_damage":"disputed"}`

    expect read_file("export/contacts.json") == "[\n{ann}\n]\n"
  })
}

test "each withheld note names its damage, even one that's restored" with scenarios {
  with_every_damage(() => {
    expect run_command(restore_both_command) == printed(1, [
      "Contacts:  6 exported, 0 deleted, 0 unreadable",
      "Notes:     1 match the old reader's, 5 withheld",
      "Blocks:    5 used, 0 free, 0 orphaned, 1 disputed",
      "Free list: leads to a block that doesn't exist",
      "Repair:    1 kept, 2 restored, 3 removed (0 restorable), 0 cleared",
    ])

    rows = read_file("export/contacts.json") else panic("it was exported")
    for at, damage in ["loops", "overwritten", "cut_short", "disputed", "disputed"] {
      row = rows.lines()[at + 2]
      expect row.starts_with("\{\"slot\":{at + 1},")
      expect row.contains(`"note":null,"note_damage":"` + damage + `"`)
    }

    expect read_file("export/set-aside.json") is some(pieces)
      and pieces.contains(`"blocks":[4],"text":"Owes","leftover":" 4,000 for March"}`)
  })
}

test "damaged text is set aside, and every block is listed under its class" with scenarios {
  contacts = contacts_file([
    live(0, "shared"),
    live(0, "shared"),
    live(1, "cut short"),
    slot_bytes('D', "Bob", 2, "left behind"),
    padded("Cy", 9),
  ])

  notes = notes_file(4, [
    last("shared"),
    last("cut"),
    last("left behind"),
    last("€!".bytes[2..]),
    last("freed"),
  ])

  pieces = [
    `{"class":"disputed","claimed_by":[0,1],"blocks":[0],"text":"shared"}`,
    `{"class":"used","claimed_by":[2],"blocks":[1],"text":"cut"}`,
    `{"class":"orphaned","claimed_by":[],"blocks":[2],"text":"left behind"}`,
    `{"class":"orphaned","claimed_by":[],"blocks":[3],"text":"�!","hex":"ac21"}`,
  ]

  classes = `{"used":[1],"free":[4],"orphaned":[2,3],"disputed":[0],`
    + `"free_list_ending":"end_mark","unreadable_slots":[4],"garbled_slots":[]}`

  with_files(contacts, notes, () => {
    expect run_command(command).exit_code == 1
    expect read_file("export/set-aside.json") == "[\n{pieces.join(",\n")}\n]\n"
    expect read_file("export/audit.json") == classes + "\n"
  })
}

// An update stopped once it had written the size of its shorter note, so the old one is all there.
test "text beyond a block's size is set aside too" with scenarios {
  note = "Owes 4,000 for March"
  var block = last(note)
  block[4] = 4
  with_files(contacts_file([live(0, note)]), notes_file(end_mark, [block]), () => {
    expect run_command(command).exit_code == 1
    piece = `{"class":"used","claimed_by":[0],"blocks":[0],"text":"Owes",`
      + `"leftover":" 4,000 for March"}`

    expect read_file("export/set-aside.json") == "[\n{piece}\n]\n"
  })
}

test "a block's size may fall inside a character of its older text" with scenarios {
  var block = last("Zoë!")
  block[4] = 3
  with_files(contacts_file([]), notes_file(end_mark, [block]), () => {
    expect run_command(command).exit_code == 1
    piece = `{"class":"orphaned","claimed_by":[],"blocks":[0],"text":"Zo�","hex":"5a6fc3",`
      + `"leftover":"�!","leftover_hex":"ab21"}`

    expect read_file("export/set-aside.json") == "[\n{piece}\n]\n"
  })
}

// An update stopped while it was writing a shorter name, or inside a character of the new one.
test "a contact with garbled details is exported, but not called clean" with scenarios {
  (name, shown) = each(
    (concat(["Zoe Lee\0\0-Whitfield"]), `Zoe Lee\u0000\u0000-Whitfield`),
    (concat(["Mü".bytes[..2], "ams"]), "M\u{fffd}ams"),
  )

  with_files(contacts_file([slot_bytes('L', name, end_mark, "")]), notes_file(end_mark, []), () => {
    result = run_command(command)
    expect result.exit_code == 1
    expect result.stdout.starts_with("Contacts:  1 exported (1 garbled), 0 deleted, 0 unreadable\n")
    expect read_file("export/audit.json") is some(file) and file.contains(`"garbled_slots":[0]`)
    expect read_file("export/contacts.json") is some(rows) and rows.contains(shown)
  })
}

test "each kind of damage is enough for exit code 1" with scenarios {
  (contacts, notes, line) = each(
    (contacts_file([padded("A", 9)]), notes_file(end_mark, []), "0 deleted, 1 unreadable"),
    (
      contacts_file([live(0, "a")]),
      notes_file(end_mark, []),
      "0 match the old reader's, 1 withheld",
    ),
    (contacts_file([]), notes_file(end_mark, [last("a")]), "1 orphaned"),
    (contacts_file([]), notes_file(0, [block_bytes(0, "")]), "Free list: loops"),
    (contacts_file([]), notes_file(0, []), "Free list: leads to a block that doesn't exist"),
  )

  with_files(contacts, notes, () => {
    result = run_command(command)
    expect result.exit_code == 1 and result.stdout.contains(line)
  })
}
