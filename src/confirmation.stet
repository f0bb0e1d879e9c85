// Stops the run unless the old reader agrees with what's about to be exported.
import glue
import tasks
import ./audit { Audit }
import ./comparison
import ./entries { Entry }
import ./outcome { Failure }
import ./repair { Repair }

// Which pair of files the old reader is asked about.
table Subject    | message_ending: Str {
  given_files    | ""
  repaired_files | " in the repaired files"
}

pub fn confirm_entries(contacts_file: [u8], notes_file: [u8], all_entries: [Entry]) {
  confirm(:given_files, () => comparison.check(contacts_file, notes_file, all_entries))
}

pub fn confirm_repair(audit: Audit, repaired: Repair) {
  intended = repair.intended_entries(audit, repaired.actions)
  confirm(:repaired_files, () => {
    comparison.check_exactly(repaired.pair.contacts_file, repaired.pair.notes_file, intended)
  })
}

fn confirm(subject: Subject, compare: fn() fails comparison.Mismatch | glue.LibraryError) {
  // If the old reader's process dies, the call to it panics.
  tasks.isolated(() => compare()) catch e {
    problem = match e {
      comparison.Mismatch(mismatch) => "reads slot {mismatch.slot} differently"
      glue.LibraryError(error) => "failed with \"{error.message}\""
      tasks.StopReport(_) => "crashed"
    }

    fail Failure {
      outcome: :not_confirmed,
      message: "nothing was exported: the old reader {problem}{subject.message_ending}",
    }
  }
}
