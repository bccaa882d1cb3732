// Refusals that were given by the owner: first of the options, then of the timeline, and then of
// the progress.
import server/scenarios
import ./command { refusal, run_forecast, run_slip }
import ./known_timelines { antenna_and_heater, one_antenna, one_hour }

test "a delay can't be tried on a forecast" with scenarios {
  progress = `{"now": 0, "activities": []}`
  expect run_forecast(one_antenna, progress, "--delay ranging=5")
    == refusal(2, "--delay can't be used with --progress (see --help)")
}

test "a delay has to name an activity" with scenarios {
  expect run_slip("- --delay nap=5", input: one_hour)
    == refusal(2, "--delay nap=5: no activity has that name")
}

test "a missing progress is reported ahead of a malformed timeline" with scenarios {
  expect run_slip("- --progress absent.json", input: `{"horizon": 60,`)
    == refusal(2, `"absent.json": no such file or folder`)
}

test "a timeline can't overload its equipment for even a minute" with scenarios {
  timeline = `
    {"horizon": 60, "equipment": {"heater": 2}, "activities": [
      {"name": "warm", "start": 0, "duration": 20, "uses": {"heater": 1}},
      {"name": "bake", "start": 19, "duration": 20, "uses": {"heater": 2}}
    ]}
    `
  expect run_slip("-", input: timeline)
    == refusal(1, `"heater" has 2 units, but at minute 19 "warm" uses 1, "bake" uses 2`)
}

test "cancelled has to be true or false" with scenarios {
  progress = `{"now": 20, "activities": [{"name": "warm", "cancelled": "yes"}]}`
  expect run_forecast(antenna_and_heater, progress)
    == refusal(1, `--progress: "activities[0].cancelled": must be true or false`)
}

test "a contact can't have started late" with scenarios {
  progress = `
    {"now": 55, "activities": [
      {"name": "ranging", "started": 0, "ended": 20},
      {"name": "upload", "started": 20, "ended": 40},
      {"name": "east-pass", "started": 52}
    ]}
    `
  expect run_forecast(one_antenna, progress)
    == refusal(1, `--progress: "east-pass" is a contact, so it can only start at minute 50`)
}

test "a cancelled contact still can't have a duration" with scenarios {
  progress = `{"now": 20, "activities": [{"name": "pass", "cancelled": true, "duration": 20}]}`
  expect run_forecast(antenna_and_heater, progress)
    == refusal(1, `--progress: "pass" is a contact, so it can't have a duration or a not_before`)
}

test "what has started can't be cancelled" with scenarios {
  progress = `{"now": 20, "activities": [{"name": "calibrate", "started": 10, "cancelled": true}]}`
  expect run_forecast(antenna_and_heater, progress)
    == refusal(1, `--progress: "calibrate" is cancelled, so it can't have started or ended`)
}

test "an activity can't have started ahead of what a missed contact waits for" with scenarios {
  progress = `
    {"now": 75, "activities": [
      {"name": "ranging", "started": 0, "ended": 20},
      {"name": "upload", "started": 30},
      {"name": "download", "started": 70}
    ]}
    `
  expect run_forecast(one_antenna, progress)
    == refusal(1, `--progress: "download" has started, but waits for "upload", which isn't done`)
}

test "nothing can be pushed past the largest minute" with scenarios {
  progress = `{"now": 0, "activities": [{"name": "ranging", "duration": 9223372036854775798}]}`
  expect run_forecast(one_hour, progress)
    == refusal(1, `--progress: "review" would end after minute 9223372036854775807`)
}
