// Runs the command on a simulated machine, and looks at what it left there.
import sim
import server/scenarios { CommandResult, main_host, read_file_bytes, run_command, write_file }

pub const command = "contacts notes --out export"
pub const repair_command = "{command} --repair"
pub const replace_command = "{command} --replace"
pub const desk_command = "contacts notes --out desk/export"

pub const usual_files = ["contacts.json", "set-aside.json", "audit.json"]
pub const repair_files = ["contacts.dat", "notes.dat", "repairs.json"]

pub fn printed(exit_code: u8, lines: [Str]) -> CommandResult {
  CommandResult { exit_code, stdout: lines.join("\n") + "\n" }
}

pub fn refused_as_no_export(name: Str) -> CommandResult {
  CommandResult {
    exit_code: 4,
    stderr: "contact-notes: {name} isn't an earlier export, so it wasn't replaced\n",
  }
}

// The run prints just that message, and leaves every file as it was.
pub fn expect_refusal(arguments: Str, exit_code: u8, message: Str) {
  before = all_files()
  expect run_command(arguments) == CommandResult { exit_code, stderr: "contact-notes: {message}\n" }
  expect all_files() == before
}

// Every file on the machine, so that a copy in a partial folder would show.
pub fn all_files() -> Map<Text, List<u8>> { main_host().edit_disk(disk => disk.files) }

pub fn has_saved_nothing() -> Bool {
  usual_files.all(name => read_file_bytes("export/{name}") is none)
    and repair_files.all(name => read_file_bytes("export/{name}") is none)
}

pub fn write_earlier_export(folder: Str) {
  for name in usual_files { write_file("{folder}/{name}", "earlier") }
}

// Returns false if the run ended before that file operation.
pub fn kill_at(operation: Int, arguments: Str) -> Bool {
  (_, kill) = sim.pause_at_file_operation(
    operation,
    1m,
    () => run_command(arguments),
    _ => main_host().kill(),
  )

  kill is not none
}
