// --repair and --restore.
import server/scenarios { CommandResult, read_file, read_file_bytes, run_command }
import /src/main { with_files }
import /src/old_reader { OldEntry, OldReader }
import /src/samples {
  block_bytes, contacts_file, end_mark, last, live, missing_block, notes_file, padded, slot_bytes,
}
import ./helpers { command, has_saved_nothing, printed, repair_command, repair_files, usual_files }
import ./sample_pairs {
  crossed_summary, cys_note, short_note, with_crossed_files, with_sound_files, zoe,
}

const notice = "[Note removed by repair]"

test "a repair adds a sound pair, and a list of what to follow up" with scenarios {
  wiped = concat([padded("", 199), "D"])
  contacts = contacts_file([
    slot_bytes('L', zoe, 0, short_note),
    slot_bytes('L', "Bob Reyes", 1, notice),
    wiped,
    slot_bytes('L', "Cy Tanaka", 2, notice),
    wiped,
    slot_bytes('L', "Flo Marsh", end_mark, ""),
  ])

  rows = [
    `{"slot":1,"name":"Bob Reyes","action":"removed","restorable":false,"blocks":[1]}`,
    `{"slot":3,"name":"Cy Tanaka","action":"removed","restorable":true,"blocks":[1,5,4]}`,
    `{"slot":4,"name":null,"action":"cleared","restorable":false,"blocks":[]}`,
  ]

  with_crossed_files(() => {
    expect run_command(repair_command) == printed(1, [
      crossed_summary,
      "Repair:    2 kept, 0 restored, 2 removed (1 restorable), 1 cleared",
    ])

    expect read_file("export/repairs.json") == "[\n{rows.join(",\n")}\n]\n"
    expect read_file_bytes("export/contacts.dat") == contacts
    expect read_file_bytes("export/notes.dat")
      == notes_file(end_mark, [last(short_note), last(notice), last(notice)])

    expect run_command("export/contacts.dat export/notes.dat --out again") == printed(0, [
      "Contacts:  4 exported, 2 deleted, 0 unreadable",
      "Notes:     4 match the old reader's, 0 withheld",
      "Blocks:    3 used, 0 free, 0 orphaned, 0 disputed",
      "Free list: ends properly",
    ])
  })
}

test "the usual files are the same with a repair as without" with scenarios {
  with_crossed_files(() => {
    expect run_command("contacts notes --out plain") == printed(1, [crossed_summary])
    expect run_command(repair_command).exit_code == 1
    for name in usual_files {
      expect read_file("export/{name}") == read_file("plain/{name}")
    }

    for name in repair_files { expect read_file_bytes("plain/{name}") is none }
  })
}

test "sound files leave nothing to follow up" with scenarios {
  with_sound_files(() => {
    result = run_command(repair_command)
    expect result.exit_code == 0
    expect result.stdout.ends_with("1 kept, 0 restored, 0 removed (0 restorable), 0 cleared\n")
    expect read_file("export/repairs.json") == "[]\n"
  })
}

test "nothing is saved if the old reader finds another note in the repaired pair" with scenarios {
  OldReader.read.answer_next([])  // for the given files, which have no undamaged note
  OldReader.read.answer_next([
    OldEntry { name: "Ann", company: "", phone: "", email: "", note: "a" },
  ])
  with_files(contacts_file([live(0, "a")]), notes_file(0, [last("a")]), () => {
    problem = "the old reader reads slot 0 differently in the repaired files"
    expect run_command(repair_command)
      == CommandResult { exit_code: 3, stderr: "contact-notes: nothing was exported: {problem}\n" }

    expect has_saved_nothing()
  })
}

test "nothing is saved if the old reader finds a deleted contact in the repaired pair"
    with scenarios {
  OldReader.live_slots.answer_next([0, 1])
  with_sound_files(() => {
    expect run_command(repair_command).exit_code == 3
    expect has_saved_nothing()
  })
}

test "a restored note is still withheld, until the repaired pair is exported" with scenarios {
  with_crossed_files(() => {
    expect run_command("{repair_command} --restore 3") == printed(1, [
      crossed_summary,
      "Repair:    2 kept, 1 restored, 1 removed (0 restorable), 1 cleared",
    ])

    cy = `{"slot":3,"name":"Cy Tanaka","action":"restored","restorable":true,"blocks":[1,5,4]}`
    expect read_file("export/repairs.json") is some(rows) and rows.contains(cy)
    expect read_file("export/contacts.json") is some(before) and not before.contains("Owes us")

    expect run_command("export/contacts.dat export/notes.dat --out again --repair") == printed(0, [
      "Contacts:  4 exported, 2 deleted, 0 unreadable",
      "Notes:     4 match the old reader's, 0 withheld",
      "Blocks:    5 used, 0 free, 0 orphaned, 0 disputed",
      "Free list: ends properly",
      "Repair:    4 kept, 0 restored, 0 removed (0 restorable), 0 cleared",
    ])

    expect read_file("again/contacts.json") is some(after) and after.contains(`"` + cys_note + `"`)
    for name in ["contacts.dat", "notes.dat"] {
      expect read_file_bytes("again/{name}") == read_file_bytes("export/{name}")
    }
  })
}

test "slots that share a block, or are on the free list, can all be restored" with scenarios {
  order = "Order 86: " + "forty boxes, ".repeat(20)
  contacts = contacts_file([
    slot_bytes('L', "Gil Novak", 0, "Call back in week 146."),
    slot_bytes('L', "Hal Ortiz", 0, "Call back in week 146."),
    slot_bytes('L', "Ivy Park", 1, "Sent price list 28."),
    slot_bytes('L', "Jo Lee\0\0-Whitfield", 2, order),
    padded("Kit Moss", 60),
  ])

  notes = notes_file(1, [
    block_bytes(missing_block, "Call back in week 146."),
    block_bytes(missing_block, "Sent price list 28."),
    block_bytes(missing_block, order[..122]),
  ])

  with_files(contacts, notes, () => {
    restore = each("--restore 1,0,2,1", "--restore 2 --restore 0,1")
    expect run_command("{repair_command} {restore}") == printed(1, [
      "Contacts:  4 exported (1 garbled), 0 deleted, 1 unreadable",
      "Notes:     0 match the old reader's, 4 withheld",
      "Blocks:    1 used, 0 free, 0 orphaned, 2 disputed",
      "Free list: leads to a block that doesn't exist",
      "Repair:    0 kept, 3 restored, 1 removed (0 restorable), 1 cleared",
    ])

    expect run_command("export/contacts.dat export/notes.dat --out again") == printed(1, [
      "Contacts:  4 exported (1 garbled), 1 deleted, 0 unreadable",
      "Notes:     4 match the old reader's, 0 withheld",
      "Blocks:    4 used, 0 free, 0 orphaned, 0 disputed",
      "Free list: ends properly",
    ])
  })
}

test "a slot that can't be restored stops everything" with scenarios {
  with_crossed_files(() => {
    expect run_command("{repair_command} --restore 3,2,1")
      == CommandResult { exit_code: 2, stderr: "contact-notes: slot 2 can't be restored\n" }

    expect has_saved_nothing()
  })
}

test "--restore needs --repair, and a list" with scenarios {
  (options, message) = each(
    ("--restore 3", "--restore needs --repair"),
    ("--restore x", "--restore needs --repair"),
    ("--repair --restore 3,", "single commas"),
    ("--repair --restore=", "single commas"),
    ("--repair --restore 9,x", "single commas"),
  )

  with_crossed_files(() => {
    result = run_command("{command} {options}")
    expect result.exit_code == 2 and result.stdout == "" and result.stderr.contains(message)
    expect has_saved_nothing()
  })
}
