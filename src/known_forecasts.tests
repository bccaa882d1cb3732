// Forecasts that were given by the owner, in which nothing is cancelled.
import server/scenarios { CommandResult }
import ./command { orbit, run_forecast, run_slip }
import ./known_timelines { one_antenna, one_hour }

test "with nothing reported at minute 0, the forecast is the plan" with scenarios {
  timeline = `
    {"horizon": 120, "equipment": {"antenna": 2, "heater": 1}, "activities": [
      {"name": "check", "start": 0, "duration": 5, "uses": {"antenna": 1}, "fixed": true},
      {"name": "warm", "start": 0, "duration": 30, "uses": {"heater": 1}},
      {"name": "pass", "start": 60, "duration": 20, "uses": {"antenna": 1}, "after": ["warm"],
       "fixed": true},
      {"name": "dump", "start": 80, "duration": 10, "uses": {"antenna": 2}}
    ]}
    `
  progress = `{"now": 0, "activities": []}`
  tables = `
    Activity  State    Planned  Start  End  Can slip  Held by
    check     waiting        0      0    5     fixed
    warm      waiting        0      0   30        30
    pass      waiting       60     60   80     fixed
    dump      waiting       80     80   90        30

    Activity  Trouble  By  Traced to

    `
  expect run_forecast(timeline, progress) == CommandResult { stdout: tables }
}

test "late starts and long runs spread, and the contacts are kept" with scenarios {
  progress = `
    {"now": 50, "activities": [
      {"name": "warm-camera", "started": 0, "ended": 42},
      {"name": "warm-tanks", "started": 5},
      {"name": "ranging", "started": 18, "ended": 40},
      {"name": "take-images", "started": 45, "duration": 60},
      {"name": "trim-burn", "not_before": 90},
      {"name": "bake-sensor", "duration": 70}
    ]}
    `
  tables = `
    Activity       State    Planned  Start  End  Can slip  Held by
    warm-camera    done           0      0   42
    warm-tanks     running        0      5   51        84
    ranging        done          10     18   40
    take-images    running       35     45  105        35
    load-commands  waiting       40     50   70        65
    bake-sensor    waiting       45     50  120        80
    north-pass     waiting       70     70   95     fixed
    trim-burn      waiting       75     90  110        45
    send-images    waiting      100    105  145        35  take-images
    check-orbit    waiting      105    110  135        45  trim-burn
    warm-battery   waiting      110    120  160        80  bake-sensor
    dump-logs      waiting      145    145  165        75
    south-pass     waiting      180    180  210     fixed

    Activity  Trouble  By  Traced to

    `
  expect run_forecast(orbit, progress) == CommandResult { stdout: tables }
}

test "an activity is pushed past the horizon" with scenarios {
  timeline = `
    {"horizon": 100, "equipment": {"heater": 2, "antenna": 1}, "activities": [
      {"name": "warm, port", "start": 0, "duration": 20, "uses": {"heater": 1}},
      {"name": "warm-aft", "start": 0, "duration": 30, "uses": {"heater": 1}},
      {"name": "ranging", "start": 10, "duration": 20, "uses": {"antenna": 1}},
      {"name": "bake", "start": 30, "duration": 40, "uses": {"heater": 2}},
      {"name": "pass", "start": 50, "duration": 10, "uses": {"antenna": 1}, "fixed": true},
      {"name": "cool", "start": 70, "duration": 20, "after": ["bake"]},
      {"name": "logs", "start": 75, "duration": 10, "after": ["bake"]}
    ]}
    `
  progress = `
    {"now": 25, "activities": [
      {"name": "warm-aft", "started": 15},
      {"name": "warm, port", "started": 5, "duration": 40},
      {"name": "ranging", "not_before": 30},
      {"name": "logs", "not_before": 85, "duration": 15}
    ]}
    `
  tables = `
    Activity    State    Planned  Start  End  Can slip  Held by
    warm, port  running        0      5   45        -5
    warm-aft    running        0     15   45        -5
    ranging     waiting       10     30   50         0
    bake        waiting       30     45   85        -5  warm, port
    pass        waiting       50     50   60     fixed
    cool        waiting       70     85  105        -5  bake
    logs        waiting       75     85  100         0

    Activity  Trouble           By  Traced to
    cool      past the horizon   5  warm, port

    `
  expect run_slip("timeline.json --progress -", input: progress, files: [
    ("timeline.json", timeline),
  ]) == CommandResult { exit_code: 4, stdout: tables }
}

test "whatever ends past the horizon is trouble, even if it's done" with scenarios {
  progress = `
    {"now": 70, "activities": [
      {"name": "ranging", "started": 0, "duration": 80},
      {"name": "logs", "started": 0, "ended": 65}
    ]}
    `
  tables = `
    Activity  State    Planned  Start  End  Can slip  Held by
    ranging   running        0      0   80       -30
    logs      done           0      0   65
    pass      missed        30     30   40     fixed  ranging
    review    waiting       40     80   90       -30  ranging

    Activity  Trouble           By  Traced to
    ranging   past the horizon  20  ranging
    logs      past the horizon   5  logs
    pass      missed            50  ranging
    review    past the horizon  30  ranging

    `
  expect run_forecast(one_hour, progress) == CommandResult { exit_code: 4, stdout: tables }
}

test "what waits for missed contacts still waits for their antenna" with scenarios {
  progress = `
    {"now": 10, "activities": [
      {"name": "ranging", "started": 5, "duration": 60}
    ]}
    `
  tables = `
    Activity    State    Planned  Start  End  Can slip  Held by
    ranging     running        0      5   65        35
    upload      waiting       20     65   85        35  ranging
    east-pass   missed        50     50   60     fixed  upload
    west-pass   missed        60     60   70     fixed  upload
    download    waiting       70     85  115        35  upload
    night-pass  waiting      150    150  170     fixed

    Activity   Trouble  By  Traced to
    east-pass  missed   35  ranging
    west-pass  missed   25  ranging

    `
  expect run_forecast(one_antenna, progress) == CommandResult { exit_code: 4, stdout: tables }
}

test "a broken wait is history once it's done" with scenarios {
  timeline = `
    {"horizon": 200, "equipment": {"antenna": 1, "console": 1}, "activities": [
      {"name": "ranging", "start": 0, "duration": 20, "uses": {"antenna": 1}},
      {"name": "logs", "start": 0, "duration": 10, "uses": {"console": 1}},
      {"name": "east-pass", "start": 20, "duration": 10, "uses": {"antenna": 1}, "fixed": true},
      {"name": "review", "start": 20, "duration": 20, "uses": {"console": 1}},
      {"name": "west-pass", "start": 40, "duration": 10, "uses": {"antenna": 1}, "fixed": true},
      {"name": "relay", "start": 50, "duration": 20, "uses": {"console": 1}, "fixed": true},
      {"name": "download", "start": 55, "duration": 30, "uses": {"antenna": 1}}
    ]}
    `
  progress = `
    {"now": 60, "activities": [
      {"name": "ranging", "started": 0, "ended": 24, "duration": 90},
      {"name": "east-pass", "started": 20},
      {"name": "logs", "started": 2, "ended": 7, "not_before": 30},
      {"name": "review", "started": 7, "ended": 50},
      {"name": "relay", "started": 50},
      {"name": "download", "started": 45}
    ]}
    `
  tables = `
    Activity   State    Planned  Start  End  Can slip  Held by
    ranging    done           0      0   24
    logs       done           0      2    7
    east-pass  done          20     20   30     fixed
    review     done          20      7   50
    west-pass  missed        40     40   50     fixed
    relay      running       50     50   70     fixed
    download   running       55     45   75       125

    Activity   Trouble  By  Traced to
    west-pass  missed   20  west-pass

    `
  expect run_forecast(timeline, progress, "--no-compare")
    == CommandResult { exit_code: 4, stdout: tables }
}
