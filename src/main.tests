// These tests run the real main on a simulated machine.
import glue
import sim
import server/scenarios { CommandResult }
import ./command { orbit, refusal, run_slip }
import ./network { Waits }
import ./old_module { Booking, OldModule }

const orbit_report: [u8] = embed "../examples/orbit.txt"

test "the example's report" with scenarios {
  expect run_slip("orbit.json") == CommandResult { stdout: orbit_report.utf8_lossy() }
}

test "a file that's missing or makes no sense is refused" with scenarios {
  expect run_slip("x") == refusal(2, `"x": no such file or folder`)
  input =
    `{"horizon": 1, "equipment": {}, "activities": [{"name": "a", "start": 0, "duration": 2}]}`
  expect run_slip("-", input: input) == refusal(1, `"a" ends after the horizon, which is minute 1`)
}

test "a timeline that overloads its equipment is refused" with scenarios {
  input = orbit.utf8_lossy().replace(`"antenna": 2, "heater": 2`, `"antenna": 2, "heater": 1`)
  expect run_slip("-", input: input)
    == refusal(1, `"heater" has 1 unit, but at minute 0 "warm-camera" uses 1, "warm-tanks" uses 1`)
}

test "delays can be chosen" with scenarios {
  lines = run_slip("orbit.json --delay ranging=35 --delay ranging=36").stdout
    .lines()
    .map(line => "{line}")
  expect lines.count(line => line.starts_with("ranging  ") and line.contains("moves nothing else"))
    == 1
  expect lines.count(line => line.contains("36  would miss north-pass")) == 1
  expect run_slip("orbit.json --delay nap=5")
    == refusal(2, "--delay nap=5: no activity has that name")
}

test "the comparison can be left out" with scenarios {
  output = run_slip("orbit.json --no-compare").stdout
  expect output.contains("New waits") and not output.contains("Old waits")
}

shared type BrokenModule {}

BrokenModule is OldModule {
  fn freeze(self, _bookings: [Booking]) -> List<List<Size>> fails glue.LibraryError {
    fail glue.LibraryError { message: "KeyError: 'antenna'" }
  }
}

fn blames_old_module(reason: Str) -> CommandResult {
  refusal(3, "the old module failed, which --no-compare avoids: {reason}")
}

test "an exception in the old module ends the run, unless it's left out"
    with scenarios, OldModule = BrokenModule {} {
  expect run_slip("orbit.json") == blames_old_module("KeyError: 'antenna'")
  expect run_slip("orbit.json --no-compare").exit_code == 0
}

// A call panics if the Python exits, is killed, or returns something that isn't a list of waits.
shared type CrashingModule {}

CrashingModule is OldModule {
  fn freeze(self, _bookings: [Booking]) -> List<List<Size>> fails glue.LibraryError {
    panic("the library's process ended")
  }
}

test "a crash in the old module ends the run as its other failures do"
    with scenarios, OldModule = CrashingModule {} {
  sim.allow_panics(1)
  expect run_slip("orbit.json")
    == blames_old_module("it crashed, or its answer wasn't a list of waits")
}

test "no report is printed if the old module's waits don't fit" with scenarios {
  all_wait_for_the_first: Waits = List.filled(13, [0])
  OldModule.freeze.answer_next(each(Waits(), all_wait_for_the_first))
  expect run_slip("orbit.json") == blames_old_module("its waits don't fit the timeline")
}

test "no report is printed if the old module lets an earlier user be overtaken" with scenarios {
  OldModule.freeze.answer_next(List.filled(13, List<Size>()))
  expect run_slip("orbit.json")
    == blames_old_module("it lets an activity go ahead of an earlier user of its equipment")
}

const no_progress = `{"now": 0, "activities": []}`

test "a forecast doesn't call the old module" with scenarios {
  expect run_slip("orbit.json --progress -", input: no_progress).exit_code == 0
  expect OldModule.freeze never called
}

test "a forecast needs two files that can be read" with scenarios {
  expect run_slip("- --progress -", input: no_progress)
    == refusal(2, "only one file can be - (see --help)")
  expect run_slip(each("x --progress -", "- --progress x"), input: "not JSON")
    == refusal(2, `"x": no such file or folder`)
}

test "progress that's malformed, or outgrows the numbers, is refused" with scenarios {
  expect run_slip("orbit.json --progress -", input: no_progress.replace("0", "-1"))
    == refusal(1, `--progress: "now": must be at least 0`)

  largest = "{Int.max_value()}"
  expect run_slip("orbit.json --progress -", input: no_progress.replace("0", largest))
    == refusal(1, "--progress: \"warm-camera\" would end after minute {largest}")
}

test "a second progress is refused, so it can't hide the first one's trouble" with scenarios {
  late = no_progress.replace("0", "71")
  files = [("late.json", late.bytes), ("fine.json", no_progress.bytes)]
  second = each("--progress fine.json", "--progress=late.json", "--progress -", "--progress x")
  expect run_slip("orbit.json --progress late.json {second}", input: no_progress, files: files)
    == refusal(2, "--progress was given twice (see --help)")
  expect run_slip("orbit.json --no-compare --no-compare").exit_code == 0
}

test "the help says that - is only for input" with scenarios {
  help = run_slip(each("--help", "-h"))
  expect (help.exit_code, help.stderr) == (0, "")
  expect help.stdout.contains("in place of the report (- for standard input)\n")
  expect not help.stdout.contains("output")
}

test "two names that differ by a space at the end are refused" with scenarios {
  input = `
    {"horizon": 120, "equipment": {"antenna": 2}, "activities": [
      {"name": "ranging", "start": 0, "duration": 30, "uses": {"antenna": 1}},
      {"name": "ranging ", "start": 0, "duration": 50, "uses": {"antenna": 1}}
    ]}
    `
  expect run_slip("-", input: input)
    == refusal(1, `"activities[1].name": can't begin or end with white space`)
}
