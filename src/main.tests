// Helpers that run the real main on a simulated machine. The tests that use them are in src/tests/,
// with a file for each subject.
import server/scenarios { CommandResult, run_command }

// The machine has one file, named script.
pub fn with_tool(scene: fn()) {
  scenarios.run(main, autostart: false, files: [("script", "offices hq\r\nshow")], scene)
}

// A transcript repeats each command after "> ", so it holds its own script.
pub fn expect_transcript(transcript: Str) {
  input = transcript.lines().filter_map(line => line.strip_prefix("> ")).join("\n")
  with_tool(() => {
    expect run_command("", input: input) == CommandResult { stdout: "{transcript}\n" }
  })
}

// Expects a script to print `printed`, and then to stop at a mistake.
pub fn expect_mistake(input: Str, line: Int, message: Str, printed: Str = "") {
  with_tool(() => {
    expect run_command("", input: input) == CommandResult {
      exit_code: 1,
      stdout: printed,
      stderr: "exhibits: line {line}: {message}\n",
    }
  })
}
