// These tests, and those in scenes/, run the real main and the real old reader on a simulated
// machine. The ones here are about what stops a run.
import glue
import server/scenarios { CommandResult, read_file, run_command, start_command }
import ./old_reader { OldReader }
import ./scenes/helpers { command, has_saved_nothing }
import ./scenes/sample_pairs { with_sound_files }

pub fn with_files(contacts: [u8], notes: [u8], scene: fn()) {
  scenarios.run(main, autostart: false, files: [("contacts", contacts), ("notes", notes)], scene)
}

test "a wrong command line is refused" with scenarios {
  with_sound_files(() => {
    expect run_command(each("contacts notes", "contacts --out export")).exit_code == 2
    expect read_file("export/contacts.json") is none
  })
}

test "files that are missing or of the wrong kind are refused" with scenarios {
  (arguments, message) = each(
    ("x notes", `"x": no such file or folder`),
    ("notes contacts", "notes isn't a contacts file"),
    ("contacts contacts", "contacts isn't a notes file"),
  )

  with_sound_files(() => {
    expect run_command("{arguments} --out export")
      == CommandResult { exit_code: 2, stderr: "contact-notes: {message}\n" }
  })
}

test "nothing is exported if the old reader disagrees" with scenarios {
  OldReader.read.answer_next([none])
  with_sound_files(() => {
    message = "contact-notes: nothing was exported: the old reader reads slot 0 differently\n"
    expect run_command(command) == CommandResult { exit_code: 3, stderr: message }
    expect read_file("export/contacts.json") is none
  })
}

test "nothing is exported if the old reader raises an exception" with scenarios {
  OldReader.read.answer_next(glue.LibraryError { message: "ValueError: bad slot" })
  with_sound_files(() => {
    problem = `the old reader failed with "ValueError: bad slot"`
    expect run_command(command)
      == CommandResult { exit_code: 3, stderr: "contact-notes: nothing was exported: {problem}\n" }

    expect has_saved_nothing()

    // It has left nothing that's in the way of another try.
    expect run_command(command).exit_code == 0
  })
}

test "a summary that can't be printed is reported, and the export is kept" with scenarios {
  with_sound_files(() => {
    process = start_command(command)
    process.close_output()
    expect process.wait_for_exit(1m) == 4
    expect read_file("export/contacts.json") is not none
  })
}
