// What the program says on standard error, and the exit code of each failure.
import system

pub type Failure = no_room(Text) | bad_input(Text) | write_failed(Text) | failed_after_saving(Text)

pub fn say(message: Str) { Log.line("framefit: {system.unquoted_line(message)}") }

// Says what went wrong, and returns the code to exit with.
pub fn Failure.report(self) -> u8 {
  (exit_code, message) = match self {
    :no_room(message) => (1, message)
    :bad_input(message) => (2, message)
    :write_failed(message) | :failed_after_saving(message) => (3, message)
  }

  say(message)
  u8(exit_code)
}
