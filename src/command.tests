// Runs the real main on a simulated machine, for the tests that try the whole command.
import server/scenarios { CommandResult, run_command }
import ./main

pub const orbit: [u8] = embed "../examples/orbit.json"

// Each run has a new machine, with orbit.json and these files.
pub fn run_slip(arguments: Str, input: [u8] = [], files: [(Str, [u8])] = []) -> CommandResult {
  var outcome = CommandResult {}
  scenarios.run(main.main, autostart: false, files: [("orbit.json", orbit)] + files, () => {
    outcome = run_command(arguments, input: input)
  })

  outcome
}

pub fn run_forecast(timeline: [u8], progress: [u8], options: Str = "") -> CommandResult {
  arguments = "- --progress progress.json {options}"
  run_slip(arguments, input: timeline, files: [("progress.json", progress)])
}

// What a run gives if it prints only this message.
pub fn refusal(exit_code: Int, message: Str) -> CommandResult {
  CommandResult { exit_code, stderr: "slip: {message}\n" }
}
