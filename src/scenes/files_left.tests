// The warning about files that stay in the partial folder.
import file_details
import io
import server/scenarios { CommandResult, main_host, read_file, run_command, write_file }
import /src/main { with_files }
import ./helpers {
  all_files, command, desk_command, kill_at, printed, replace_command, write_earlier_export,
}
import ./sample_pairs {
  ann_and_bob, leads_nowhere, notes_with_freed_blocks, summary_for_ann, with_sound_files,
}

const partial = "desk/.partial-tree-of-export"
const warning = "contact-notes: {partial} was left behind, and may hold private notes\n"

fn files_below(folder: Str) -> List<Text> {
  all_files().keys().filter(path => path.starts_with("{folder}/"))
}

fn expect_warning_only_of_files_left(result: CommandResult) {
  expect result.stderr == if files_below(partial).is_empty() { "" } else { warning }
}

type Meddling = nothing | opened_up | copied | put_back

fn meddle(how: Meddling) {
  if files_below(partial).is_empty() { return }

  match how {
    :nothing => {}
    :opened_up =>
      main_host().run_function(() => { file_details.chmod("desk/.partial-tree-of-export", 0o755) })
    :copied => {
      files = all_files()
      main_host().run_function(() => io.rename("desk", "original"))
      for path, contents in files { write_file(path, contents) }
    }
    :put_back => write_earlier_export("desk/export")
  }
}

test "every run warns of notes that stay in a partial folder that others can read" with scenarios {
  with_files(ann_and_bob, notes_with_freed_blocks(3), () => {
    write_file(".partial-tree-of-export/.partial-tree-123/contacts.json", "Private.")
    warned = CommandResult {
      ..printed(1, [summary_for_ann(1, 3, leads_nowhere)]),
      stderr: "contact-notes: .partial-tree-of-export was left behind, and may hold private notes\n",
    }

    expect run_command(command) == warned
    expect run_command(replace_command) == warned
  })
}

test "a run warns of notes that stay after an export was put back by hand" with scenarios {
  with_sound_files(() => {
    write_earlier_export("desk/export")
    main_host().edit_disk(disk => { disk.supports_swaps = false })
    var operation = 1
    while not files_below("desk/export").is_empty() {
      expect kill_at(operation, "{desk_command} --replace")
      operation += 1
    }

    write_earlier_export("desk/export")
    result = run_command("{desk_command} --replace")
    expect result.exit_code == 0 and not files_below(partial).is_empty()
    expect result.stderr == warning
  })
}

test "whatever follows a kill, the next export warns exactly if files are left" with scenarios {
  supports_swaps = each(true, false)
  how = each(Meddling.all)
  operation = each(1..=200)
  with_sound_files(() => {
    write_earlier_export("desk/export")
    main_host().edit_disk(disk => { disk.supports_swaps = supports_swaps })
    was_killed = kill_at(operation, "{desk_command} --replace")
    if operation == 200 { expect not was_killed }  // So no operation was left out.
    meddle(how)
    result = run_command("{desk_command} --replace")
    expect result.exit_code == 0
    expect_warning_only_of_files_left(result)
  })
}

test "whichever call fails, a run that saves its export warns of files left" with scenarios {
  call = each(0..=300)
  with_sound_files(() => {
    write_earlier_export("desk/export")
    main_host().edit_disk(disk => { disk.failing_calls = [call] })
    result = run_command("{desk_command} --replace")
    if call == 300 {
      expect main_host().edit_disk(disk => not disk.failing_calls.is_empty())
    }

    is_saved = read_file("desk/export/audit.json") != "earlier"
    if is_saved and not files_below(partial).is_empty() { expect result.stderr.contains(warning) }
  })
}
