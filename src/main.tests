// Ways to run the real main on a simulated machine. The tests in command/ use them.
import server/scenarios { CommandResult, run_command, write_file }

pub fn with_tool(scene: fn()) { scenarios.run(main, autostart: false, scene) }

// Runs it with a file of clients that holds these bytes.
pub fn run_clients(file: [u8], options: Str = "") -> CommandResult {
  write_file("day.txt", file)
  run_command("--clients day.txt {options}")
}

// The command succeeded, and printed just these lines.
pub fn expect_printed(ran: CommandResult, lines: Str) {
  expect ran == CommandResult { stdout: "{lines}\n" }
}

pub fn expect_answers(file: Str, options: Str, answers: Str) {
  expect_printed(run_clients(file, "--answers {options}"), answers)
}
