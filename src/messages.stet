// How a run ends or complains.
import io

pub table Cause | exit_code: u8 {
  bad_input     | 1
  bad_arguments | 2
  write_failed  | 3
  check_failed  | 4
}

pub data Failure { cause: Cause, message: Text }

pub fn warn(message: Str) { io.print_error("inifactor: {message}") }

pub fn print_summary(text: Str) {
  io.write_stdout(text) catch e { warn("the output was saved, but its summary was lost: {e}") }
}
