// Helpers for checking what a command answers.
import server/scenarios { CommandResult, run_command }

pub fn expect_success(command: Str) { expect run_command(command).exit_code == 0 }

// The whole answer of a command that's refused.
pub fn refused(message: Str) -> CommandResult {
  CommandResult { exit_code: 1, stderr: "spooler: {message}\n" }
}

// This is for a failure whose message has details that don't matter.
pub fn expect_failure(command: Str, reason: Str) {
  result = run_command(command)
  expect result.exit_code == 1 and result.stderr.contains(reason)
}
