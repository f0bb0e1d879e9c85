// Saving into a new folder.
import server/scenarios {
  CommandResult, check_all_or_nothing, check_concurrent, read_file_bytes, run_command,
}
import ./helpers { command, printed, repair_command }
import ./sample_pairs {
  restore_both_command, with_crossed_files, with_every_damage, with_sound_files,
}

test "an export never replaces an input or an earlier export" with scenarios {
  with_sound_files(() => {
    before = read_file_bytes("notes")
    expect run_command("contacts notes --out notes").exit_code == 4
    expect run_command(command).exit_code == 0
    expect run_command(command) == CommandResult {
      exit_code: 4,
      stderr: "contact-notes: can't create export: it already exists\n",
    }

    expect read_file_bytes("notes") == before
  })
}

test "--out's own name can have 238 bytes" with scenarios {
  with_every_damage(() => {
    expect run_command(restore_both_command).exit_code == 1
    expect run_command("export/contacts.dat export/notes.dat --out {"é".repeat(119)}")
      == printed(0, [
        "Contacts:  6 exported, 0 deleted, 0 unreadable",
        "Notes:     6 match the old reader's, 0 withheld",
        "Blocks:    6 used, 0 free, 0 orphaned, 0 disputed",
        "Free list: ends properly",
      ])
  })
}

test "whatever fails, the export is whole or absent" with scenarios {
  with_sound_files(() => check_all_or_nothing(command))
}

test "whatever fails, a repair's six files are all there or all absent" with scenarios {
  with_crossed_files(() => check_all_or_nothing(repair_command))
}

test "two exports to one folder act as if one ran after the other" with scenarios {
  with_sound_files(() => check_concurrent(command, command, busy: ["in progress"]))
}
