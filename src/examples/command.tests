// Runs the command for the examples in this folder, which has a file for each rule.
import server/scenarios { CommandResult, run_command }
import ../main { with_tool }

pub const perfect = "--loss 0 --repeat 0 --delay 0s"

// Runs the command on standard input, and compares all that it prints.
pub fn check_output(input: Str, options: Str, output: Str) {
  with_tool(() => {
    expect run_command(options, input: input) == CommandResult { stdout: output }
  })
}

// Runs --waits on a perfect network, and compares all that follows the heading.
pub fn check_waits(input: Str, options: Str, rows: Str) {
  check_output(input, "--waits {perfect} {options}", "job machine waited evictions limit\n{rows}\n")
}
