// Runs the real main on a simulated machine, for the tests in command/, which has a file for each
// subject.
import server/scenarios { CommandResult, run_command }
import ./fixtures { Pulse, scan_file }

// Plays the scene on a machine that has the command, and a file named `setup`.
pub fn with_tool(setup_json: Str, scene: fn()) {
  scenarios.run(main, autostart: false, files: [("setup", setup_json)], scene)
}

// Pipes the shots to the command. Listing the samples too mustn't change its answer.
pub fn run_on(setup_json: Str, shots: [Pulse]) -> CommandResult {
  var result = CommandResult {}
  with_tool(setup_json, () => {
    result = run_command("setup -", input: scan_file(shots))
    expect run_command("setup - --samples list", input: scan_file(shots)) == result
  })

  result
}

pub fn refusal(message: Str) -> CommandResult {
  CommandResult { exit_code: 2, stderr: "weld-echoes: {message}\n" }
}

// `ending` is all of the report after the heading of its stretches.
pub fn expect_ending(setup_json: Str, shots: [Pulse], exit_code: u8, ending: Str) {
  result = run_on(setup_json, shots)
  samples = shots.sum(it => it.1.size).with_commas()
  expect result.exit_code == exit_code and result.stderr == ""
  expect result.stdout.starts_with("Shots: {shots.size}\nSamples: {samples}\n")
  expect result.stdout.cut_text("from  to  status\n").1 == "{ending}\n"
}

// `expected` leaves out blank lines, headings, and rows of the cross-section that have no echo.
pub fn expect_report(setup_json: Str, shots: [Pulse], exit_code: u8, expected: Str) {
  headings = ["Cross-section", "outer", "inner", "1-9", "Findings", "#", "Around", "from"]
  result = run_on(setup_json, shots)
  lines = result.stdout.lines().filter(line => {
    is_bare = line.size <= 5 or line[5..].trim_chars(ascii_set(" .")).is_empty()
    not is_bare and not headings.any(it => line.starts_with(it))
  })

  expect result.exit_code == exit_code and lines.join("\n") == expected
}
