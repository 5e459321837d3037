// How a command ends, and what it says when something has gone wrong.
import io
import system

// If two of these apply, the later row outranks the earlier.
pub table Status | code: u8 {
  done           | 0
  cut_short      | 1
  not_started    | 2
  case_failed    | 4  // A case is damaged, or couldn't be kept or removed.
  output_lost    | 3
}

pub fn worse_of(one: Status, other: Status) -> Status {
  if Int(other) > Int(one) { other } else { one }
}

// Prints the message on standard error, and returns the same status.
pub fn report(status: Status, message: Str) -> Status {
  _ = io.report(status.code, "intake: {system.unquoted_line(message)}")
  status
}

// Reports a problem that doesn't stop the command.
pub fn Status.note(edit self, problem: Status, message: Str) {
  self = worse_of(self, report(problem, message))
}
