// What --replace replaces, and what it leaves when it refuses or fails.
import server/scenarios {
  CommandResult, check_all_or_nothing, check_concurrent, main_host, read_file, run_command,
  write_file,
}
import sim
import /src/main { with_files }
import /src/old_reader { OldReader }
import /src/samples { block_bytes, contacts_file, missing_block, notes_file, slot_bytes }
import ./helpers {
  all_files, command, desk_command, expect_refusal, has_saved_nothing, kill_at, printed,
  refused_as_no_export, repair_command, repair_files, replace_command, write_earlier_export,
}
import ./sample_pairs {
  restore_both_command, weber, webers_note, with_crossed_files, with_every_damage, with_sound_files,
}

test "one folder can be used for run after run" with scenarios {
  debt = "Owes us for March. " + "Call again about the invoice. ".repeat(9) + "Ref 116"
  contacts = contacts_file([
    slot_bytes('L', weber, 0, webers_note),
    slot_bytes('L', "Bob Reyes", 1, "Wants a quote for 400 drills."),
    slot_bytes('D', "Dee Okafor", missing_block, ""),
    slot_bytes('L', "Cy Tanaka", 1, debt),
  ])

  notes = notes_file(missing_block, [
    block_bytes(missing_block, webers_note),
    block_bytes(2, debt[..122]),
    block_bytes(3, debt[122..244]),
    block_bytes(missing_block, debt[244..]),
  ])

  summary = """
    Contacts:  3 exported, 1 deleted, 0 unreadable
    Notes:     1 match the old reader's, 2 withheld
    Blocks:    3 used, 0 free, 0 orphaned, 1 disputed
    Free list: leads to a block that doesn't exist
    """

  with_files(contacts, notes, () => {
    expect run_command("{replace_command} --repair")
      == printed(1, [summary, "Repair:    1 kept, 0 restored, 2 removed (1 restorable), 0 cleared"])

    expect run_command(command) == CommandResult {
      exit_code: 4,
      stderr: "contact-notes: can't create export: it already exists\n",
    }

    expect run_command("{replace_command} --repair --restore 3")
      == printed(1, [summary, "Repair:    1 kept, 1 restored, 1 removed (0 restorable), 0 cleared"])

    expect run_command("{replace_command} --repair --restore 1")
      == CommandResult { exit_code: 2, stderr: "contact-notes: slot 1 can't be restored\n" }

    expect run_command("export/contacts.dat export/notes.dat --out check") == printed(0, [
      "Contacts:  3 exported, 1 deleted, 0 unreadable",
      "Notes:     3 match the old reader's, 0 withheld",
      "Blocks:    5 used, 0 free, 0 orphaned, 0 disputed",
      "Free list: ends properly",
    ])

    expect run_command(replace_command) == printed(1, [summary])
    missing = `"export/contacts.dat": no such file or folder`
    expect run_command("export/contacts.dat export/notes.dat --out check-again")
      == CommandResult { exit_code: 2, stderr: "contact-notes: {missing}\n" }
  })
}

test "a replacement leaves just what the same run would in a new folder" with scenarios {
  options = each("", " --repair --restore 3")
  with_crossed_files(() => {
    supports_swaps = each(true, false)
    main_host().edit_disk(disk => { disk.supports_swaps = supports_swaps })
    fresh = run_command(command + options)
    fresh_files = all_files()
    for name in ["contacts.json", "notes.dat"] { write_file("export/{name}", "stale") }
    expect run_command(replace_command + options) == fresh
    expect all_files() == fresh_files
  })
}

test "nothing but an earlier export is replaced" with scenarios {
  with_sound_files(() => {
    write_earlier_export("mine")
    write_file("mine/todo.txt", "Ring Bob.\n")
    before = all_files()
    out = each("mine", "mine/todo.txt", "notes", ".")
    expect run_command("contacts notes --out {out} --replace") == refused_as_no_export(out)
    expect all_files() == before
  })
}

test "a folder that isn't an export is refused as that, even if the disk is full" with scenarios {
  with_sound_files(() => {
    write_file("export/todo.txt", "Ring Bob.\n")
    main_host().edit_disk(disk => { disk.free_bytes = 0 })
    expect_refusal(replace_command, 4, "export isn't an earlier export, so it wasn't replaced")
  })
}

test "a file that's added while the new export is being written isn't lost" with scenarios {
  with_sound_files(() => {
    if each(false, true) { write_earlier_export("export") }
    operation = each(1..=80)
    (result, was_added) = sim.pause_at_file_operation(
      operation,
      1m,
      () => run_command(replace_command),
      _ => {
        is_written =
          all_files().any((path, bytes) => path.ends_with("audit.json") and bytes.contains("used"))
        if not is_written { write_file("export/todo.txt", "Ring Bob.\n") }
        not is_written
      },
    )

    if operation == 1 { expect was_added == true }
    if operation == 80 { expect was_added != true }  // So no operation was left out.
    if was_added == true {
      expect result == refused_as_no_export("export")
      expect read_file("export/todo.txt") == "Ring Bob.\n"
    }
  })
}

test "exit codes 2 and 3 come first, and leave the folder as it was" with scenarios {
  with_sound_files(() => {
    expect run_command(repair_command).exit_code == 0
    if each(false, true) { write_file("export/todo.txt", "Ring Bob.\n") }
    before = all_files()
    expect run_command("notes notes --out export --replace").exit_code == 2
    expect run_command("{replace_command} --repair --restore 0").exit_code == 2
    OldReader.read.answer_next([none])
    expect run_command(replace_command).exit_code == 3
    expect all_files() == before
  })
}

test "a replacement with bad input leaves an earlier repair as it was" with scenarios {
  (arguments, message) = each(
    (
      "contacts export/notes.dat",
      "export/notes.dat is in the earlier export to export, which this run would remove",
    ),
    (
      "contacts notes --repair --restore 4,0099999999999999999999",
      "slot 99999999999999999999 can't be restored",
    ),
    ("notes contacts", "notes isn't a contacts file"),
  )

  with_every_damage(() => {
    expect run_command(restore_both_command).exit_code == 1
    expect_refusal("{arguments} --out export --replace", 2, message)
  })
}

test "an export isn't replaced on a disk where the new one can't be private" with scenarios {
  with_sound_files(() => {
    main_host().edit_disk(disk => { disk.fixed_mode = 0o755 })
    write_file("desk/other", "")
    expect run_command("{desk_command} --replace --repair").exit_code == 0  // Nothing is replaced.
    before = all_files()
    result = run_command("{desk_command} --replace")
    expect result.exit_code == 4 and result.stdout == ""
    expect result.stderr.contains("can't make the new desk/export private, so it wasn't replaced")
    expect all_files() == before
  })
}

test "a full disk leaves the earlier export as it was" with scenarios {
  with_crossed_files(() => {
    expect run_command(repair_command).exit_code == 1
    before = all_files()
    main_host().edit_disk(disk => { disk.free_bytes = 600 })
    result = run_command(replace_command)
    expect result.exit_code == 4 and result.stdout == "" and result.stderr.contains("can't create")
    expect all_files() == before
  })
}

test "whatever fails, the folder has one run's files" with scenarios {
  with_sound_files(() => {
    write_earlier_export("export")
    for name in repair_files { write_file("export/{name}", "earlier") }
    check_all_or_nothing(replace_command)
  })
}

test "on a disk that can't swap, the run after a kill puts the earlier export back" with scenarios {
  with_sound_files(() => {
    write_earlier_export("export")
    main_host().edit_disk(disk => { disk.supports_swaps = false })
    before = all_files()
    var operation = 0
    while read_file("export/audit.json") == "earlier" {
      expect all_files() == before
      operation += 1
      _ = kill_at(operation, replace_command)
      was_missing = has_saved_nothing()
      expect run_command(command).exit_code == 4
      if was_missing { break }
    }

    expect all_files() == before
  })
}

test "two replacements act as if one ran after the other" with scenarios {
  with_sound_files(() => {
    if each(false, true) { expect run_command(command).exit_code == 0 }
    check_concurrent(replace_command, "{replace_command} --repair", busy: ["it's busy"])
  })
}
