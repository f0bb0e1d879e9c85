// How a run can end.

pub table Outcome | exit_code: u8 {
  clean           | 0
  damage_found    | 1
  bad_input       | 2
  not_confirmed   | 3
  output_lost     | 4
}

// It stops the run, and main prints the message.
pub data Failure { outcome: Outcome, message: Text }
