// Helpers for the tests that run the real main on a simulated machine, whose clock starts on
// 2027-03-01.
import server/scenarios { CommandResult, read_file, run_command }
import ./main as program

// Nothing is on the machine's disk at first.
pub fn with_program(scene: fn()) { scenarios.run(program.main, autostart: false, scene) }

// What a command prints. It has to succeed, with no warning.
pub fn output_of(command: Str) -> Text {
  run = run_command(command)
  expect run.exit_code == 0 and run.stderr == ""
  run.stdout
}

pub fn scanned(options: Str = "") -> Text { output_of("scan site state {options}") }

pub fn refusal(message: Str) -> CommandResult {
  CommandResult { exit_code: 1, stderr: "lastupdated: {message}\n" }
}

// A file in the state folder.
pub fn published(name: Str) -> Text { read_file("state/{name}") else panic("it has been written") }
