// These tests run the real main on a simulated machine.
import server/scenarios { CommandResult, run_command }

const orbit: [u8] = embed "../examples/orbit.json"

fn with_tool(scene: fn()) {
  scenarios.run(main, autostart: false, files: [("orbit.json", orbit.utf8_lossy())], scene)
}

test "the example is read" with scenarios {
  with_tool(() => {
    expect run_command("orbit.json").stdout.starts_with("warm-camera\n")
  })
}

test "a file that's missing or makes no sense is refused" with scenarios {
  with_tool(() => {
    expect run_command("x")
      == CommandResult { exit_code: 2, stderr: "slip: \"x\": no such file or folder\n" }
    input =
      `{"horizon": 1, "equipment": {}, "activities": [{"name": "a", "start": 0, "duration": 2}]}`
    expect run_command("-", input: input) == CommandResult {
      exit_code: 1,
      stderr: "slip: \"a\" ends after the horizon, which is minute 1\n",
    }
  })
}
