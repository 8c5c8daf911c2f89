// Runs the real main on a simulated machine. A test that uses these needs `with scenarios`.
import server/scenarios { CommandResult, run_command }
import ../main
import ./designs { d_flute }

pub fn with_tool(scene: fn()) {
  scenarios.run(main.main, autostart: false, files: [("d-flute", d_flute.utf8_lossy())], scene)
}

// Expects a design to get just this report, with the default options.
pub fn expect_plan(design: Str, report: Str, exit_code: u8 = 0) {
  with_tool(() => {
    expect run_command("-", input: design) == CommandResult { exit_code, stdout: "{report}\n" }
  })
}

pub fn refusal(message: Str) -> CommandResult {
  CommandResult { exit_code: 2, stderr: "flute: {message}\n" }
}

pub fn refusal_of_at(line: Int, hole: Int) -> CommandResult {
  refusal("line {line}: the 'at' of hole {hole} leaves no room for the holes to fit on the tube")
}
