// These tests run the real main, and the real old reader, on a simulated machine.
import file_details
import glue
import server/scenarios {
  CommandResult, check_all_or_nothing, check_concurrent, read_file, read_file_bytes, run_command,
  start_command, main_host, write_file,
}
import sim
import ./old_reader { OldEntry, OldReader }
import ./samples {
  block_bytes, contacts_file, details_bytes, last, live, missing_block, no_block, notes_file,
  padded, slot_bytes,
}

const command = "contacts notes --out export"
const repair_command = "{command} --repair"

fn with_files(contacts: [u8], notes: [u8], scene: fn()) {
  scenarios.run(main, autostart: false, files: [("contacts", contacts), ("notes", notes)], scene)
}

// Ann has a note, and Bob was deleted properly.
fn with_sound_files(scene: fn()) {
  ann = details_bytes("Ann", "Acme", "555", "a@b")
  contacts = contacts_file([slot_bytes('L', ann, 0, "Zoë\r\n"), slot_bytes('D', "Bob", 1, "b")])
  with_files(contacts, notes_file(1, [last("Zoë\r\n"), last("b")]), scene)
}

test "sound files are exported" with scenarios {
  with_sound_files(() => {
    summary = """
      Contacts:  1 exported, 1 deleted, 0 unreadable
      Notes:     1 match the old reader's, 0 withheld
      Blocks:    1 used, 1 free, 0 orphaned, 0 disputed
      Free list: ends properly
      """

    expect run_command(command) == CommandResult { stdout: summary + "\n" }
    ann = `{"slot":0,"name":"Ann","company":"Acme","phone":"555","email":"a@b",`
      + `"note":"Zoë\r\n","note_damage":null}`

    expect read_file("export/contacts.json") == "[\n{ann}\n]\n"
    expect read_file("export/set-aside.json") == "[]\n"
  })
}

test "a contact with a disputed note is exported without it" with scenarios {
  with_files(contacts_file([live(0, "a")]), notes_file(0, [last("a")]), () => {
    expect run_command(command).exit_code == 1
    ann = `{"slot":0,"name":"Ann","company":"","phone":"","email":"",`
      + `"note":null,"note_damage":"disputed"}`

    expect read_file("export/contacts.json") == "[\n{ann}\n]\n"
  })
}

test "damaged text is set aside, and every block is listed under its class" with scenarios {
  contacts = contacts_file([
    live(0, "shared"),
    live(0, "shared"),
    live(1, "cut short"),
    slot_bytes('D', "Bob", 2, "left behind"),
    padded("Cy", 9),
  ])

  notes = notes_file(4, [
    last("shared"),
    last("cut"),
    last("left behind"),
    last("€!".bytes[2..]),
    last("freed"),
  ])

  pieces = [
    `{"class":"disputed","claimed_by":[0,1],"blocks":[0],"text":"shared"}`,
    `{"class":"used","claimed_by":[2],"blocks":[1],"text":"cut"}`,
    `{"class":"orphaned","claimed_by":[],"blocks":[2],"text":"left behind"}`,
    `{"class":"orphaned","claimed_by":[],"blocks":[3],"text":"�!","hex":"ac21"}`,
  ]

  classes = `{"used":[1],"free":[4],"orphaned":[2,3],"disputed":[0],`
    + `"free_list_ending":"end_mark","unreadable_slots":[4],"garbled_slots":[]}`

  with_files(contacts, notes, () => {
    expect run_command(command).exit_code == 1
    expect read_file("export/set-aside.json") == "[\n{pieces.join(",\n")}\n]\n"
    expect read_file("export/audit.json") == classes + "\n"
  })
}

// An update stopped once it had written the size of its shorter note, so the old one is all there.
test "text beyond a block's size is set aside too" with scenarios {
  note = "Owes 4,000 for March"
  var block = last(note)
  block[4] = 4
  with_files(contacts_file([live(0, note)]), notes_file(no_block, [block]), () => {
    expect run_command(command).exit_code == 1
    piece = `{"class":"used","claimed_by":[0],"blocks":[0],"text":"Owes",`
      + `"leftover":" 4,000 for March"}`

    expect read_file("export/set-aside.json") == "[\n{piece}\n]\n"
  })
}

test "a block's size may fall inside a character of its older text" with scenarios {
  var block = last("Zoë!")
  block[4] = 3
  with_files(contacts_file([]), notes_file(no_block, [block]), () => {
    expect run_command(command).exit_code == 1
    piece = `{"class":"orphaned","claimed_by":[],"blocks":[0],"text":"Zo�","hex":"5a6fc3",`
      + `"leftover":"�!","leftover_hex":"ab21"}`

    expect read_file("export/set-aside.json") == "[\n{piece}\n]\n"
  })
}

test "each kind of damage is enough for exit code 1" with scenarios {
  (contacts, notes, line) = each(
    (contacts_file([padded("A", 9)]), notes_file(no_block, []), "0 deleted, 1 unreadable"),
    (
      contacts_file([live(0, "a")]),
      notes_file(no_block, []),
      "0 match the old reader's, 1 withheld",
    ),
    (contacts_file([]), notes_file(no_block, [last("a")]), "1 orphaned"),
    (contacts_file([]), notes_file(0, [block_bytes(0, "")]), "Free list: loops"),
    (contacts_file([]), notes_file(0, []), "Free list: leads to a block that doesn't exist"),
  )

  with_files(contacts, notes, () => {
    result = run_command(command)
    expect result.exit_code == 1 and result.stdout.contains(line)
  })
}

// An update stopped while it was writing a shorter name, or inside a character of the new one.
test "a contact with garbled details is exported, but not called clean" with scenarios {
  (name, shown) = each(
    (concat(["Zoe Lee\0\0-Whitfield"]), `Zoe Lee\u0000\u0000-Whitfield`),
    (concat(["Mü".bytes[..2], "ams"]), "M\u{fffd}ams"),
  )

  with_files(contacts_file([slot_bytes('L', name, no_block, "")]), notes_file(no_block, []), () => {
    result = run_command(command)
    expect result.exit_code == 1
    expect result.stdout.starts_with("Contacts:  1 exported (1 garbled), 0 deleted, 0 unreadable\n")
    expect read_file("export/audit.json") is some(file) and file.contains(`"garbled_slots":[0]`)
    expect read_file("export/contacts.json") is some(rows) and rows.contains(shown)
  })
}

test "files that are missing or of the wrong kind are refused" with scenarios {
  (arguments, message) = each(
    ("x notes", `"x": no such file or folder`),
    ("notes contacts", "notes isn't a contacts file"),
    ("contacts contacts", "contacts isn't a notes file"),
  )

  with_sound_files(() => {
    expect run_command("{arguments} --out export")
      == CommandResult { exit_code: 2, stderr: "contact-notes: {message}\n" }
  })
}

test "nothing is exported if the old reader disagrees" with scenarios {
  OldReader.read.answer_next([none])
  with_sound_files(() => {
    message = "contact-notes: nothing was exported: the old reader reads slot 0 differently\n"
    expect run_command(command) == CommandResult { exit_code: 3, stderr: message }
    expect read_file("export/contacts.json") is none
  })
}

test "nothing is exported if the old reader raises an exception" with scenarios {
  OldReader.read.answer_next(glue.LibraryError { message: "ValueError: bad slot" })
  with_sound_files(() => {
    problem = `the old reader failed with "ValueError: bad slot"`
    expect run_command(command)
      == CommandResult { exit_code: 3, stderr: "contact-notes: nothing was exported: {problem}\n" }

    expect has_saved_nothing()

    // It has left nothing that's in the way of another try.
    expect run_command(command).exit_code == 0
  })
}

test "a wrong command line is refused" with scenarios {
  with_sound_files(() => {
    expect run_command(each("contacts notes", "contacts --out export")).exit_code == 2
    expect read_file("export/contacts.json") is none
  })
}

test "an export never replaces an input or an earlier export" with scenarios {
  with_sound_files(() => {
    before = read_file_bytes("notes")
    expect run_command("contacts notes --out notes").exit_code == 4
    expect run_command(command).exit_code == 0
    expect run_command(command) == CommandResult {
      exit_code: 4,
      stderr: "contact-notes: can't create export: it already exists\n",
    }

    expect read_file_bytes("notes") == before
  })
}

test "a summary that can't be printed is reported, and the export is kept" with scenarios {
  with_sound_files(() => {
    process = start_command(command)
    process.close_output()
    expect process.wait_for_exit(1m) == 4
    expect read_file("export/contacts.json") is not none
  })
}

test "whatever fails, the export is whole or absent" with scenarios {
  with_sound_files(() => check_all_or_nothing(command))
}

test "two exports to one folder act as if one ran after the other" with scenarios {
  with_sound_files(() => check_concurrent(command, command, busy: ["in progress"]))
}

const notice = "[Note removed by repair]"
const usual_files = ["contacts.json", "set-aside.json", "audit.json"]
const repair_files = ["contacts.dat", "notes.dat", "repairs.json"]

fn has_saved_nothing() -> Bool {
  usual_files.all(name => read_file_bytes("export/{name}") is none)
    and repair_files.all(name => read_file_bytes("export/{name}") is none)
}

fn printed(exit_code: u8, lines: [Str]) -> CommandResult {
  CommandResult { exit_code, stdout: lines.join("\n") + "\n" }
}

const zoe = details_bytes("Zoë Adams", "Adams & Co", "555-0101")
const short_note = "Prefers mornings, room 149."

const cys_note = "Owes us for March, invoice 54. "
  + "Promised to pay half by Friday and the rest with the next order. ".repeat(2)
  + "Ask for the accounts office, and not for the warehouse, since they never pass a message on "
  + "to anyone."

// Cy's note went into a block that Bob still claims. Dee was deleted, and Eve's slot has no status.
fn with_crossed_files(scene: fn()) {
  dees_note = "Asked us not to call before week 45."
  contacts = contacts_file([
    slot_bytes('L', zoe, 0, short_note),
    slot_bytes('L', "Bob Reyes", 1, "Wants a quote for 40 drills."),
    slot_bytes('D', "Dee Okafor", 2, dees_note),
    slot_bytes('L', "Cy Tanaka", 1, cys_note),
    slot_bytes(0, "Eve Lind", missing_block, ""),
    slot_bytes('L', "Flo Marsh", missing_block, ""),
  ])

  notes = notes_file(2, [
    block_bytes(missing_block, short_note),
    block_bytes(5, cys_note[..122]),
    block_bytes(missing_block, dees_note),
    block_bytes(missing_block, "Met at the trade fair."),
    block_bytes(missing_block, cys_note[244..]),
    block_bytes(4, cys_note[122..244]),
  ])

  with_files(contacts, notes, scene)
}

const crossed_summary = """
  Contacts:  4 exported, 1 deleted, 1 unreadable
  Notes:     2 match the old reader's, 2 withheld
  Blocks:    3 used, 1 free, 1 orphaned, 1 disputed
  Free list: leads to a block that doesn't exist
  """

test "a repair adds a sound pair, and a list of what to follow up" with scenarios {
  wiped = concat([padded("", 199), "D"])
  contacts = contacts_file([
    slot_bytes('L', zoe, 0, short_note),
    slot_bytes('L', "Bob Reyes", 1, notice),
    wiped,
    slot_bytes('L', "Cy Tanaka", 2, notice),
    wiped,
    slot_bytes('L', "Flo Marsh", no_block, ""),
  ])

  rows = [
    `{"slot":1,"name":"Bob Reyes","action":"removed","restorable":false,"blocks":[1]}`,
    `{"slot":3,"name":"Cy Tanaka","action":"removed","restorable":true,"blocks":[1,5,4]}`,
    `{"slot":4,"name":null,"action":"cleared","restorable":false,"blocks":[]}`,
  ]

  with_crossed_files(() => {
    expect run_command(repair_command) == printed(1, [
      crossed_summary,
      "Repair:    2 kept, 0 restored, 2 removed (1 restorable), 1 cleared",
    ])

    expect read_file("export/repairs.json") == "[\n{rows.join(",\n")}\n]\n"
    expect read_file_bytes("export/contacts.dat") == contacts
    expect read_file_bytes("export/notes.dat")
      == notes_file(no_block, [last(short_note), last(notice), last(notice)])

    expect run_command("export/contacts.dat export/notes.dat --out again") == printed(0, [
      "Contacts:  4 exported, 2 deleted, 0 unreadable",
      "Notes:     4 match the old reader's, 0 withheld",
      "Blocks:    3 used, 0 free, 0 orphaned, 0 disputed",
      "Free list: ends properly",
    ])
  })
}

test "the usual files are the same with a repair as without" with scenarios {
  with_crossed_files(() => {
    expect run_command("contacts notes --out plain") == printed(1, [crossed_summary])
    expect run_command(repair_command).exit_code == 1
    for name in usual_files {
      expect read_file("export/{name}") == read_file("plain/{name}")
    }

    for name in repair_files { expect read_file_bytes("plain/{name}") is none }
  })
}

test "sound files leave nothing to follow up" with scenarios {
  with_sound_files(() => {
    result = run_command(repair_command)
    expect result.exit_code == 0
    expect result.stdout.ends_with("1 kept, 0 restored, 0 removed (0 restorable), 0 cleared\n")
    expect read_file("export/repairs.json") == "[]\n"
  })
}

test "nothing is saved if the old reader finds another note in the repaired pair" with scenarios {
  OldReader.read.answer_next([])  // for the given files, which have no undamaged note
  OldReader.read.answer_next([
    OldEntry { name: "Ann", company: "", phone: "", email: "", note: "a" },
  ])
  with_files(contacts_file([live(0, "a")]), notes_file(0, [last("a")]), () => {
    problem = "the old reader reads slot 0 differently in the repaired files"
    expect run_command(repair_command)
      == CommandResult { exit_code: 3, stderr: "contact-notes: nothing was exported: {problem}\n" }

    expect has_saved_nothing()
  })
}

test "nothing is saved if the old reader finds a deleted contact in the repaired pair"
    with scenarios {
  OldReader.live_slots.answer_next([0, 1])
  with_sound_files(() => {
    expect run_command(repair_command).exit_code == 3
    expect has_saved_nothing()
  })
}

test "whatever fails, a repair's six files are all there or all absent" with scenarios {
  with_crossed_files(() => check_all_or_nothing(repair_command))
}

test "a restored note is still withheld, until the repaired pair is exported" with scenarios {
  with_crossed_files(() => {
    expect run_command("{repair_command} --restore 3") == printed(1, [
      crossed_summary,
      "Repair:    2 kept, 1 restored, 1 removed (0 restorable), 1 cleared",
    ])

    cy = `{"slot":3,"name":"Cy Tanaka","action":"restored","restorable":true,"blocks":[1,5,4]}`
    expect read_file("export/repairs.json") is some(rows) and rows.contains(cy)
    expect read_file("export/contacts.json") is some(before) and not before.contains("Owes us")

    expect run_command("export/contacts.dat export/notes.dat --out again --repair") == printed(0, [
      "Contacts:  4 exported, 2 deleted, 0 unreadable",
      "Notes:     4 match the old reader's, 0 withheld",
      "Blocks:    5 used, 0 free, 0 orphaned, 0 disputed",
      "Free list: ends properly",
      "Repair:    4 kept, 0 restored, 0 removed (0 restorable), 0 cleared",
    ])

    expect read_file("again/contacts.json") is some(after) and after.contains(`"` + cys_note + `"`)
    for name in ["contacts.dat", "notes.dat"] {
      expect read_file_bytes("again/{name}") == read_file_bytes("export/{name}")
    }
  })
}

test "slots that share a block, or are on the free list, can all be restored" with scenarios {
  order = "Order 86: " + "forty boxes, ".repeat(20)
  contacts = contacts_file([
    slot_bytes('L', "Gil Novak", 0, "Call back in week 146."),
    slot_bytes('L', "Hal Ortiz", 0, "Call back in week 146."),
    slot_bytes('L', "Ivy Park", 1, "Sent price list 28."),
    slot_bytes('L', "Jo Lee\0\0-Whitfield", 2, order),
    padded("Kit Moss", 60),
  ])

  notes = notes_file(1, [
    block_bytes(missing_block, "Call back in week 146."),
    block_bytes(missing_block, "Sent price list 28."),
    block_bytes(missing_block, order[..122]),
  ])

  with_files(contacts, notes, () => {
    restore = each("--restore 1,0,2,1", "--restore 2 --restore 0,1")
    expect run_command("{repair_command} {restore}") == printed(1, [
      "Contacts:  4 exported (1 garbled), 0 deleted, 1 unreadable",
      "Notes:     0 match the old reader's, 4 withheld",
      "Blocks:    1 used, 0 free, 0 orphaned, 2 disputed",
      "Free list: leads to a block that doesn't exist",
      "Repair:    0 kept, 3 restored, 1 removed (0 restorable), 1 cleared",
    ])

    expect run_command("export/contacts.dat export/notes.dat --out again") == printed(1, [
      "Contacts:  4 exported (1 garbled), 1 deleted, 0 unreadable",
      "Notes:     4 match the old reader's, 0 withheld",
      "Blocks:    4 used, 0 free, 0 orphaned, 0 disputed",
      "Free list: ends properly",
    ])
  })
}

test "a slot that can't be restored stops everything" with scenarios {
  with_crossed_files(() => {
    expect run_command("{repair_command} --restore 3,2,1")
      == CommandResult { exit_code: 2, stderr: "contact-notes: slot 2 can't be restored\n" }

    expect has_saved_nothing()
  })
}

test "--restore needs --repair, and a list" with scenarios {
  (options, message) = each(
    ("--restore 3", "--restore needs --repair"),
    ("--restore x", "--restore needs --repair"),
    ("--repair --restore 3,", "single commas"),
    ("--repair --restore=", "single commas"),
    ("--repair --restore 9,x", "single commas"),
  )

  with_crossed_files(() => {
    result = run_command("{command} {options}")
    expect result.exit_code == 2 and result.stdout == "" and result.stderr.contains(message)
    expect has_saved_nothing()
  })
}

const replace_command = "{command} --replace"

// Every file on the machine, so that a copy in a partial folder would show.
fn all_files() -> Map<Text, List<u8>> { main_host().edit_disk(disk => disk.files) }

fn refused_as_no_export(name: Str) -> CommandResult {
  CommandResult {
    exit_code: 4,
    stderr: "contact-notes: {name} isn't an earlier export, so it wasn't replaced\n",
  }
}

test "one folder can be used for run after run" with scenarios {
  debt = "Owes us for March. " + "Call again about the invoice. ".repeat(9) + "Ref 116"
  contacts = contacts_file([
    slot_bytes('L', weber, 0, webers_note),
    slot_bytes('L', "Bob Reyes", 1, "Wants a quote for 400 drills."),
    slot_bytes('D', "Dee Okafor", missing_block, ""),
    slot_bytes('L', "Cy Tanaka", 1, debt),
  ])

  notes = notes_file(missing_block, [
    block_bytes(missing_block, webers_note),
    block_bytes(2, debt[..122]),
    block_bytes(3, debt[122..244]),
    block_bytes(missing_block, debt[244..]),
  ])

  summary = """
    Contacts:  3 exported, 1 deleted, 0 unreadable
    Notes:     1 match the old reader's, 2 withheld
    Blocks:    3 used, 0 free, 0 orphaned, 1 disputed
    Free list: leads to a block that doesn't exist
    """

  with_files(contacts, notes, () => {
    expect run_command("{replace_command} --repair")
      == printed(1, [summary, "Repair:    1 kept, 0 restored, 2 removed (1 restorable), 0 cleared"])

    expect run_command(command) == CommandResult {
      exit_code: 4,
      stderr: "contact-notes: can't create export: it already exists\n",
    }

    expect run_command("{replace_command} --repair --restore 3")
      == printed(1, [summary, "Repair:    1 kept, 1 restored, 1 removed (0 restorable), 0 cleared"])

    expect run_command("{replace_command} --repair --restore 1")
      == CommandResult { exit_code: 2, stderr: "contact-notes: slot 1 can't be restored\n" }

    expect run_command("export/contacts.dat export/notes.dat --out check") == printed(0, [
      "Contacts:  3 exported, 1 deleted, 0 unreadable",
      "Notes:     3 match the old reader's, 0 withheld",
      "Blocks:    5 used, 0 free, 0 orphaned, 0 disputed",
      "Free list: ends properly",
    ])

    expect run_command(replace_command) == printed(1, [summary])
    missing = `"export/contacts.dat": no such file or folder`
    expect run_command("export/contacts.dat export/notes.dat --out check-again")
      == CommandResult { exit_code: 2, stderr: "contact-notes: {missing}\n" }
  })
}

test "a replacement leaves just what the same run would in a new folder" with scenarios {
  options = each("", " --repair --restore 3")
  with_crossed_files(() => {
    supports_swaps = each(true, false)
    main_host().edit_disk(disk => { disk.supports_swaps = supports_swaps })
    fresh = run_command(command + options)
    fresh_files = all_files()
    for name in ["contacts.json", "notes.dat"] { write_file("export/{name}", "stale") }
    expect run_command(replace_command + options) == fresh
    expect all_files() == fresh_files
  })
}

test "nothing but an earlier export is replaced" with scenarios {
  with_sound_files(() => {
    write_earlier_export("mine")
    write_file("mine/todo.txt", "Ring Bob.\n")
    before = all_files()
    out = each("mine", "mine/todo.txt", "notes", ".")
    expect run_command("contacts notes --out {out} --replace") == refused_as_no_export(out)
    expect all_files() == before
  })
}

test "exit codes 2 and 3 come first, and leave the folder as it was" with scenarios {
  with_sound_files(() => {
    expect run_command(repair_command).exit_code == 0
    if each(false, true) { write_file("export/todo.txt", "Ring Bob.\n") }
    before = all_files()
    expect run_command("notes notes --out export --replace").exit_code == 2
    expect run_command("{replace_command} --repair --restore 0").exit_code == 2
    OldReader.read.answer_next([none])
    expect run_command(replace_command).exit_code == 3
    expect all_files() == before
  })
}

test "a full disk leaves the earlier export as it was" with scenarios {
  with_crossed_files(() => {
    expect run_command(repair_command).exit_code == 1
    before = all_files()
    main_host().edit_disk(disk => { disk.free_bytes = 600 })
    result = run_command(replace_command)
    expect result.exit_code == 4 and result.stdout == "" and result.stderr.contains("can't create")
    expect all_files() == before
  })
}

test "whatever fails, the folder has one run's files" with scenarios {
  with_sound_files(() => {
    write_earlier_export("export")
    for name in repair_files { write_file("export/{name}", "earlier") }
    check_all_or_nothing(replace_command)
  })
}

test "two replacements act as if one ran after the other" with scenarios {
  with_sound_files(() => {
    if each(false, true) { expect run_command(command).exit_code == 0 }
    check_concurrent(replace_command, "{replace_command} --repair", busy: ["it's busy"])
  })
}

test "a file that's added while the new export is being written isn't lost" with scenarios {
  with_sound_files(() => {
    if each(false, true) { write_earlier_export("export") }
    operation = each(1..=80)
    (result, was_added) = sim.pause_at_file_operation(
      operation,
      1m,
      () => run_command(replace_command),
      _ => {
        is_written =
          all_files().any((path, bytes) => path.ends_with("audit.json") and bytes.contains("used"))
        if not is_written { write_file("export/todo.txt", "Ring Bob.\n") }
        not is_written
      },
    )

    if operation == 1 { expect was_added == true }
    if operation == 80 { expect was_added != true }  // So no operation was left out.
    if was_added == true {
      expect result == refused_as_no_export("export")
      expect read_file("export/todo.txt") == "Ring Bob.\n"
    }
  })
}

test "an earlier export isn't replaced if it has a given file" with scenarios {
  (given, named) = each(
    ("export/contacts.dat export/notes.dat", "export/contacts.dat"),
    ("export/contacts.dat notes", "export/contacts.dat"),
    ("contacts export/notes.dat", "export/notes.dat"),
  )

  with_sound_files(() => {
    expect run_command(repair_command).exit_code == 0
    before = all_files()
    arguments = "{given} --out export --replace" + each("", " --repair")
    message = "{named} is in the earlier export to export, which this run would remove"
    expect run_command(arguments)
      == CommandResult { exit_code: 2, stderr: "contact-notes: {message}\n" }
    expect all_files() == before

    write_file("export/todo.txt", "Ring Bob.\n")
    expect run_command(arguments) == refused_as_no_export("export")
  })
}

test "on a disk that can't swap, the run after a kill puts the earlier export back" with scenarios {
  with_sound_files(() => {
    write_earlier_export("export")
    main_host().edit_disk(disk => { disk.supports_swaps = false })
    before = all_files()
    var operation = 0
    while read_file("export/audit.json") == "earlier" {
      expect all_files() == before
      operation += 1
      _ = kill_at(operation, replace_command)
      was_missing = has_saved_nothing()
      expect run_command(command).exit_code == 4
      if was_missing { break }
    }

    expect all_files() == before
  })
}

const anns_slot = slot_bytes('L', "Ann", 0, short_note)
const ann_and_bob = contacts_file([anns_slot, slot_bytes('D', "Bob", 1, "x".repeat(300))])

// Bob's deleted note left the free list 1, 2 and then `link`. Block 2 starts at byte 268.
fn notes_with_freed_blocks(link: u32) -> List<u8> {
  notes_file(1, [
    block_bytes(missing_block, short_note),
    block_bytes(2, samples.full),
    block_bytes(link, samples.full),
    block_bytes(missing_block, "x".repeat(56)),
  ])
}

fn summary_for_ann(deleted: Int, free: Int, free_list: Str) -> Text {
  """
    Contacts:  1 exported, {deleted} deleted, 0 unreadable
    Notes:     1 match the old reader's, 0 withheld
    Blocks:    1 used, {free} free, 0 orphaned, 0 disputed
    Free list: {free_list}
    """
}

const leads_nowhere = "leads to a block that doesn't exist"

test "a free list that's cut inside a block's first six bytes doesn't end properly" with scenarios {
  with_files(ann_and_bob, notes_with_freed_blocks(each(3, no_block))[..each(269..=273)], () => {
    expect run_command(command) == printed(1, [summary_for_ann(1, 2, leads_nowhere)])
    expect read_file("export/audit.json") is some(file)
      and file.contains(`"free_list_ending":"missing_block"`)
  })
}

test "the free list's first block may be the one that's cut" with scenarios {
  notes = notes_file(1, [block_bytes(missing_block, short_note), block_bytes(missing_block, "")])
  with_files(contacts_file([anns_slot]), notes[..141], () => {
    expect run_command(command) == printed(1, [summary_for_ann(0, 1, leads_nowhere)])
  })
}

test "a free block that's cut after six bytes still has its link" with scenarios {
  (link, exit_code, free_list) = each((u32(1), u8(1), "loops"), (no_block, u8(0), "ends properly"))
  with_files(ann_and_bob, notes_with_freed_blocks(link)[..274], () => {
    expect run_command(command) == printed(exit_code, [summary_for_ann(1, 2, free_list)])
  })
}

test "a repair mends a free list that's cut" with scenarios {
  with_files(ann_and_bob, notes_with_freed_blocks(1)[..273], () => {
    expect run_command(repair_command) == printed(1, [
      summary_for_ann(1, 2, leads_nowhere),
      "Repair:    1 kept, 0 restored, 0 removed (0 restorable), 0 cleared",
    ])

    expect run_command("export/contacts.dat export/notes.dat --out check")
      == printed(0, [summary_for_ann(1, 0, "ends properly")])
  })
}

test "a pair in the partial folder of a very long --out isn't removed" with scenarios {
  with_sound_files(() => {
    expect run_command(repair_command).exit_code == 0
    left = ".partial-tree-of-z/.partial-tree-11855506456517910399-914821264/.partial-tree-123"
    for name in ["contacts.dat", "notes.dat"] {
      write_file("{left}/{name}", all_files()["export/{name}"])
    }

    before = all_files()
    out = ".partial-tree-of-z/" + "x".repeat(239)
    result = run_command("{left}/contacts.dat {left}/notes.dat --out {out}")
    expect result.exit_code == 2 and result.stdout == ""
    expect all_files() == before
  })
}

// Returns false if the run ended before that file operation.
fn kill_at(operation: Int, arguments: Str) -> Bool {
  (_, kill) = sim.pause_at_file_operation(
    operation,
    1m,
    () => run_command(arguments),
    _ => main_host().kill(),
  )

  kill is not none
}

// Kills repairs later and later, until one leaves its pair behind. Returns the folder that has it.
fn leave_a_pair(out: Str) -> Text? {
  var operation = 1
  while kill_at(operation, "contacts notes --out {out} --repair") {
    if all_files().keys().first_where(path => path.ends_with("/repairs.json")) is some(path) {
      return path.trim_suffix("/repairs.json")
    }

    operation += 5
  }

  none
}

test "whatever --out is called, a pair that a killed run left survives being given" with scenarios {
  parent = each("desk", ".partial-tree-of-z", ".partial-tree-1-2")
  name = each("e", "e".repeat(238), "e".repeat(239), "é".repeat(127) + "e")
  ignores_case = each(false, true)
  with_sound_files(() => {
    main_host().edit_disk(disk => { disk.ignores_case = ignores_case })
    write_file("{parent}/other", "")
    left = leave_a_pair("{parent}/{name}") else {
      expect run_command("contacts notes --out {parent}/{name}").exit_code == 2
      return
    }

    before = all_files()
    given = each("{left}/contacts.dat notes", "contacts {left}/notes.dat")
    out = if ignores_case { "./{parent}/{name.upper_ascii()}/" } else { "{parent}/{name}" }
    result = run_command("{given} --out {out}")
    expect all_files() == before
    expect result.exit_code == 2
  })
}

const desk_command = "contacts notes --out desk/export"
const partial = "desk/.partial-tree-of-export"
const warning = "contact-notes: {partial} was left behind, and may hold private notes\n"

fn files_below(folder: Str) -> List<Text> {
  all_files().keys().filter(path => path.starts_with("{folder}/"))
}

fn write_earlier_export(folder: Str) {
  for name in usual_files { write_file("{folder}/{name}", "earlier") }
}

test "every run warns of notes that stay in a partial folder that others can read" with scenarios {
  with_files(ann_and_bob, notes_with_freed_blocks(3), () => {
    write_file(".partial-tree-of-export/.partial-tree-123/contacts.json", "Private.")
    warned = CommandResult {
      ..printed(1, [summary_for_ann(1, 3, leads_nowhere)]),
      stderr: "contact-notes: .partial-tree-of-export was left behind, and may hold private notes\n",
    }

    expect run_command(command) == warned
    expect run_command(replace_command) == warned
  })
}

test "a run warns of notes that stay after an export was put back by hand" with scenarios {
  with_sound_files(() => {
    write_earlier_export("desk/export")
    main_host().edit_disk(disk => { disk.supports_swaps = false })
    var operation = 1
    while not files_below("desk/export").is_empty() {
      expect kill_at(operation, "{desk_command} --replace")
      operation += 1
    }

    write_earlier_export("desk/export")
    result = run_command("{desk_command} --replace")
    expect result.exit_code == 0 and not files_below(partial).is_empty()
    expect result.stderr == warning
  })
}

fn expect_warning_only_of_files_left(result: CommandResult) {
  expect result.stderr == if files_below(partial).is_empty() { "" } else { warning }
}

type Meddling = nothing | opened_up | copied | put_back

fn meddle(how: Meddling) {
  if files_below(partial).is_empty() { return }

  match how {
    :nothing => {}
    :opened_up =>
      main_host().run_function(() => { file_details.chmod("desk/.partial-tree-of-export", 0o755) })
    :copied => {
      files = all_files()
      main_host().run_function(() => io.rename("desk", "original"))
      for path, contents in files { write_file(path, contents) }
    }
    :put_back => write_earlier_export("desk/export")
  }
}

test "whatever follows a kill, the next export warns exactly if files are left" with scenarios {
  supports_swaps = each(true, false)
  how = each(Meddling.all)
  operation = each(1..=200)
  with_sound_files(() => {
    write_earlier_export("desk/export")
    main_host().edit_disk(disk => { disk.supports_swaps = supports_swaps })
    was_killed = kill_at(operation, "{desk_command} --replace")
    if operation == 200 { expect not was_killed }  // So no operation was left out.
    meddle(how)
    result = run_command("{desk_command} --replace")
    expect result.exit_code == 0
    expect_warning_only_of_files_left(result)
  })
}

test "whichever call fails, a run that saves its export warns of files left" with scenarios {
  call = each(0..=300)
  with_sound_files(() => {
    write_earlier_export("desk/export")
    main_host().edit_disk(disk => { disk.failing_calls = [call] })
    result = run_command("{desk_command} --replace")
    if call == 300 {
      expect main_host().edit_disk(disk => not disk.failing_calls.is_empty())
    }

    is_saved = read_file("desk/export/audit.json") != "earlier"
    if is_saved and not files_below(partial).is_empty() { expect result.stderr.contains(warning) }
  })
}

test "an export isn't replaced on a disk where the new one can't be private" with scenarios {
  with_sound_files(() => {
    main_host().edit_disk(disk => { disk.fixed_mode = 0o755 })
    write_file("desk/other", "")
    expect run_command("{desk_command} --replace --repair").exit_code == 0  // Nothing is replaced.
    before = all_files()
    result = run_command("{desk_command} --replace")
    expect result.exit_code == 4 and result.stdout == ""
    expect result.stderr.contains("can't make the new desk/export private, so it wasn't replaced")
    expect all_files() == before
  })
}

const weber = details_bytes("Ann Weber", "Weber AG")
const webers_note = "Prefers mornings. Ref 81"
const catalog_note = "Asked about the spring catalog. ".repeat(8) + "Ref 12"

// Only Ann's note is undamaged. Eve and Flo share theirs, and the rest have one kind of damage
// each.
fn with_every_damage(scene: fn()) {
  contacts = contacts_file([
    slot_bytes('L', weber, 0, webers_note),
    slot_bytes('L', "Bob Reyes", 1, catalog_note),
    slot_bytes('L', "Cy Tanaka", 3, "Wants 40 drills. Ref 12"),
    slot_bytes('L', "Dee Okafor", 4, "Owes 4,000 for March. Ref 116"),
    slot_bytes('L', "Eve Lind", 5, "Call back in week 146."),
    slot_bytes('L', "Flo Marsh", 5, "Call back in week 146."),
  ])

  var shortened = block_bytes(missing_block, "Owes 4,000 for March")
  shortened[4] = 4
  notes = notes_file(missing_block, [
    block_bytes(missing_block, webers_note),
    block_bytes(2, catalog_note[..122]),
    block_bytes(1, catalog_note[122..244]),
    block_bytes(missing_block, "Wants 90 drills. Ref 12"),
    shortened,
    block_bytes(missing_block, "Call back in week 146."),
  ])

  with_files(contacts, notes, scene)
}

const restore_both_command = "{repair_command} --restore 005 --restore 4"

test "each withheld note names its damage, even one that's restored" with scenarios {
  with_every_damage(() => {
    expect run_command(restore_both_command) == printed(1, [
      "Contacts:  6 exported, 0 deleted, 0 unreadable",
      "Notes:     1 match the old reader's, 5 withheld",
      "Blocks:    5 used, 0 free, 0 orphaned, 1 disputed",
      "Free list: leads to a block that doesn't exist",
      "Repair:    1 kept, 2 restored, 3 removed (0 restorable), 0 cleared",
    ])

    rows = read_file("export/contacts.json") else panic("it was exported")
    for at, damage in ["loops", "overwritten", "cut_short", "disputed", "disputed"] {
      row = rows.lines()[at + 2]
      expect row.starts_with("\{\"slot\":{at + 1},")
      expect row.contains(`"note":null,"note_damage":"` + damage + `"`)
    }

    expect read_file("export/set-aside.json") is some(pieces)
      and pieces.contains(`"blocks":[4],"text":"Owes","leftover":" 4,000 for March"}`)
  })
}

// The run prints just that message, and leaves every file as it was.
fn expect_refusal(arguments: Str, exit_code: u8, message: Str) {
  before = all_files()
  expect run_command(arguments) == CommandResult { exit_code, stderr: "contact-notes: {message}\n" }
  expect all_files() == before
}

test "a replacement with bad input leaves an earlier repair as it was" with scenarios {
  (arguments, message) = each(
    (
      "contacts export/notes.dat",
      "export/notes.dat is in the earlier export to export, which this run would remove",
    ),
    (
      "contacts notes --repair --restore 4,0099999999999999999999",
      "slot 99999999999999999999 can't be restored",
    ),
    ("notes contacts", "notes isn't a contacts file"),
  )

  with_every_damage(() => {
    expect run_command(restore_both_command).exit_code == 1
    expect_refusal("{arguments} --out export --replace", 2, message)
  })
}

test "--out's own name can have 238 bytes" with scenarios {
  with_every_damage(() => {
    expect run_command(restore_both_command).exit_code == 1
    expect run_command("export/contacts.dat export/notes.dat --out {"é".repeat(119)}")
      == printed(0, [
        "Contacts:  6 exported, 0 deleted, 0 unreadable",
        "Notes:     6 match the old reader's, 0 withheld",
        "Blocks:    6 used, 0 free, 0 orphaned, 0 disputed",
        "Free list: ends properly",
      ])
  })
}

fn copy_given_files_to(folder: Str) {
  for name in ["contacts", "notes"] { write_file("{folder}/{name}.dat", all_files()[name]) }
}

test "a folder that isn't an export is refused as that, even with the given files in it"
    with scenarios {
  with_sound_files(() => {
    copy_given_files_to("mine")
    write_earlier_export("mine")
    write_file("mine/todo.txt", "Ring Bob.\n")
    arguments = "mine/contacts.dat mine/notes.dat --out mine --replace"
    expect_refusal(arguments, 4, "mine isn't an earlier export, so it wasn't replaced")
  })
}

test "a folder that isn't an export is refused as that, even if the disk is full" with scenarios {
  with_sound_files(() => {
    write_file("export/todo.txt", "Ring Bob.\n")
    main_host().edit_disk(disk => { disk.free_bytes = 0 })
    expect_refusal(replace_command, 4, "export isn't an earlier export, so it wasn't replaced")
  })
}

test "a given file is refused in a partial folder that's elsewhere, or named by a hash"
    with scenarios {
  partial_name = each("old/.partial-tree-of-export", ".partial-tree-12-34")
  left = "{partial_name}/.partial-tree-123"
  (given, named) = each(
    ("{left}/contacts.dat notes", "{left}/contacts.dat"),
    ("contacts {left}/notes.dat", "{left}/notes.dat"),
    ("{left}/contacts.dat {left}/notes.dat", "{left}/contacts.dat"),
  )

  with_sound_files(() => {
    copy_given_files_to(left)
    message = "{named} is in an unfinished export to export, which this run would remove"
    expect_refusal("{given} --out export", 2, message)
  })
}
