// Runs the real main on a simulated machine, for the tests that go through the command line.
import server/scenarios { CommandResult, run_command, write_file }
import ./main
import ./samples

// golden/ has a folder for each subject. A case there is NAME.job, and NAME.out is what it prints.
const golden = embed "golden/"

// The machine starts with one file, crossing.job.
pub fn with_tool(scene: fn()) {
  scenarios.run(main.main, autostart: false, files: [("crossing.job", samples.crossing)], scene)
}

pub fn refusal(message: Str) -> CommandResult {
  CommandResult { exit_code: 2, stderr: "gantries: {message}\n" }
}

pub fn golden_file(path: Str) -> Text {
  file = golden.first_where(each => each.0 == path) else panic("golden/ has {path}")
  file.1.utf8_lossy()
}

// Runs a case such as "strokes/corner", both from a file and from standard input.
pub fn check_golden(name: Str, options: Str = "", exit_code: Int = 0) {
  job = golden_file("{name}.job")
  expected = CommandResult { exit_code, stdout: golden_file("{name}.out") }
  with_tool(() => {
    write_file("case.job", job)
    expect run_command("case.job {options}") == expected
    expect run_command("- {options}", input: job) == expected
  })
}
