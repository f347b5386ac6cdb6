// Runs the real main on a simulated machine, for the tests that go through the command line.
import server/scenarios { CommandResult }
import ./main
import ./samples

// The machine starts with one file, crossing.job.
pub fn with_tool(scene: fn()) {
  scenarios.run(main.main, autostart: false, files: [("crossing.job", samples.crossing)], scene)
}

pub fn refusal(message: Str) -> CommandResult {
  CommandResult { exit_code: 2, stderr: "gantries: {message}\n" }
}
