// What the command says on standard error.
import cli
import system { unquoted_line }

pub const command_name = "nonogram-book"

// Prints a line, with any control characters escaped.
pub fn complain(message: Str) {
  Log.line("{unquoted_line(command_name)}: {unquoted_line(message)}")
}

// Returns the exit code for a wrong command line, after saying what's wrong with it.
pub fn report_wrong_command(reason: LogLine) -> u8 { cli.report(cli.invalid(command_name, reason)) }
