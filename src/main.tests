// The helpers that the tests in command/ share. That folder has a file for each subject, and its
// tests run the real main, and the real Python, on a simulated machine.
import server/scenarios { CommandResult, run_command, write_file }
import ./command/samples { episode }
import ./drawn
import ./model

// Runs the scene on a machine that has the tool, and the sample script as the file "episode".
pub fn with_tool(scene: fn()) {
  scenarios.run(main, autostart: false, files: [("episode", episode().bytes)], scene)
}

pub fn refusal(message: Str) -> CommandResult {
  CommandResult { exit_code: 2, stderr: "eighths: {message}\n" }
}

// The rows of each page that --pages printed.
pub fn pages_in(stdout: Str) -> List<List<Text>> {
  var found = List<List<Text>>()
  for line in stdout.lines() {
    if line.trim_chars("-") == " page {found.size + 1} " {
      if not found.is_empty() { expect found[found.size - 1].pop() == "" }
      found.push([])
    } else {
      found[found.size - 1].push(line)
    }
  }

  found
}

// In these, `text` is one way to type the script.
pub fn expect_pages_of(script: drawn.Drawn, text: Str) {
  write_file("drawn", text)
  outcome = run_command("drawn --pages")
  expect outcome.exit_code == 0 and outcome.stderr == ""
  expect pages_in(outcome.stdout) == model.pages(script).map(rows => rows.map(row => row.text))
}

pub fn expect_report_of(script: drawn.Drawn, text: Str) {
  write_file("drawn", text)
  expect run_command("drawn") == CommandResult { stdout: model.scene_report(script) }
}

pub fn expect_pages_and_report_of(script: drawn.Drawn, text: Str) {
  expect_pages_of(script, text)
  expect_report_of(script, text)
}
