// A run never removes a file that it was given.
import server/scenarios { CommandResult, main_host, run_command, write_file }
import ./helpers {
  all_files, expect_refusal, kill_at, refused_as_no_export, repair_command, write_earlier_export,
}
import ./sample_pairs { with_sound_files }

fn copy_given_files_to(folder: Str) {
  for name in ["contacts", "notes"] { write_file("{folder}/{name}.dat", all_files()[name]) }
}

// Kills repairs later and later, until one leaves its pair behind. Returns the folder that has it.
fn leave_a_pair(out: Str) -> Text? {
  var operation = 1
  while kill_at(operation, "contacts notes --out {out} --repair") {
    if all_files().keys().first_where(path => path.ends_with("/repairs.json")) is some(path) {
      return path.trim_suffix("/repairs.json")
    }

    operation += 5
  }

  none
}

test "an earlier export isn't replaced if it has a given file" with scenarios {
  (given, named) = each(
    ("export/contacts.dat export/notes.dat", "export/contacts.dat"),
    ("export/contacts.dat notes", "export/contacts.dat"),
    ("contacts export/notes.dat", "export/notes.dat"),
  )

  with_sound_files(() => {
    expect run_command(repair_command).exit_code == 0
    before = all_files()
    arguments = "{given} --out export --replace" + each("", " --repair")
    message = "{named} is in the earlier export to export, which this run would remove"
    expect run_command(arguments)
      == CommandResult { exit_code: 2, stderr: "contact-notes: {message}\n" }
    expect all_files() == before

    write_file("export/todo.txt", "Ring Bob.\n")
    expect run_command(arguments) == refused_as_no_export("export")
  })
}

test "a folder that isn't an export is refused as that, even with the given files in it"
    with scenarios {
  with_sound_files(() => {
    copy_given_files_to("mine")
    write_earlier_export("mine")
    write_file("mine/todo.txt", "Ring Bob.\n")
    arguments = "mine/contacts.dat mine/notes.dat --out mine --replace"
    expect_refusal(arguments, 4, "mine isn't an earlier export, so it wasn't replaced")
  })
}

test "a given file is refused in a partial folder that's elsewhere, or named by a hash"
    with scenarios {
  partial_name = each("old/.partial-tree-of-export", ".partial-tree-12-34")
  left = "{partial_name}/.partial-tree-123"
  (given, named) = each(
    ("{left}/contacts.dat notes", "{left}/contacts.dat"),
    ("contacts {left}/notes.dat", "{left}/notes.dat"),
    ("{left}/contacts.dat {left}/notes.dat", "{left}/contacts.dat"),
  )

  with_sound_files(() => {
    copy_given_files_to(left)
    message = "{named} is in an unfinished export to export, which this run would remove"
    expect_refusal("{given} --out export", 2, message)
  })
}

test "a pair in the partial folder of a very long --out isn't removed" with scenarios {
  with_sound_files(() => {
    expect run_command(repair_command).exit_code == 0
    left = ".partial-tree-of-z/.partial-tree-11855506456517910399-914821264/.partial-tree-123"
    for name in ["contacts.dat", "notes.dat"] {
      write_file("{left}/{name}", all_files()["export/{name}"])
    }

    before = all_files()
    out = ".partial-tree-of-z/" + "x".repeat(239)
    result = run_command("{left}/contacts.dat {left}/notes.dat --out {out}")
    expect result.exit_code == 2 and result.stdout == ""
    expect all_files() == before
  })
}

test "whatever --out is called, a pair that a killed run left survives being given" with scenarios {
  parent = each("desk", ".partial-tree-of-z", ".partial-tree-1-2")
  name = each("e", "e".repeat(238), "e".repeat(239), "é".repeat(127) + "e")
  ignores_case = each(false, true)
  with_sound_files(() => {
    main_host().edit_disk(disk => { disk.ignores_case = ignores_case })
    write_file("{parent}/other", "")
    left = leave_a_pair("{parent}/{name}") else {
      expect run_command("contacts notes --out {parent}/{name}").exit_code == 2
      return
    }

    before = all_files()
    given = each("{left}/contacts.dat notes", "contacts {left}/notes.dat")
    out = if ignores_case { "./{parent}/{name.upper_ascii()}/" } else { "{parent}/{name}" }
    result = run_command("{given} --out {out}")
    expect all_files() == before
    expect result.exit_code == 2
  })
}
