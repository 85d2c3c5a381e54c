// Runs the real main on a simulated machine.
import server/scenarios { CommandResult, HostProcess, becomes_true, run_command, start_command }
import /src/main

// The arguments for the files of `with_study`, without and with a decisions file.
pub const study_files = "specs.csv gauge.csv lot.csv"
pub const with_decisions = "--decisions decisions.csv {study_files}"

pub fn with_tool(files: [(Str, [u8])] = [], scene: fn()) {
  scenarios.run(main.main, autostart: false, files: files, scene)
}

pub fn with_study(specs: Str, gauge: Str, lot: Str, scene: fn()) {
  with_tool([("specs.csv", specs), ("gauge.csv", gauge), ("lot.csv", lot)], scene)
}

// How a run ends if it's stopped before the review.
pub fn refused(message: Str) -> CommandResult {
  CommandResult { exit_code: 2, stderr: "guardband: {message}\n" }
}

pub fn expect_transcript(arguments: Str, input: Str, exit_code: Int, output: Str) {
  result = run_command(arguments, input: input)
  expect result.stdout == output
  expect result.exit_code == exit_code
}

// Starts a review that saves, and whose input stays open, and waits for its opening.
pub fn start_review() -> HostProcess {
  app = start_command(with_decisions)
  expect becomes_true(1s, () => app.stdout().contains("Proposed"))
  app
}

// Sends the lines, and waits until what's printed for them has the text.
pub fn send(app: HostProcess, lines: Str, expected: Str) {
  start = app.stdout().size
  app.type_text(lines)
  _ = becomes_true(1s, () => app.stdout()[start..].contains(expected))
  expect app.stdout()[start..].contains(expected)
}
