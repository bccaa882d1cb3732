// Forecasts and refusals that were given by the owner.
import server/scenarios { CommandResult }
import ./command { orbit, refusal, run_forecast, run_slip }

const one_antenna = `
  {"horizon": 200, "equipment": {"antenna": 1}, "activities": [
    {"name": "ranging", "start": 0, "duration": 20, "uses": {"antenna": 1}},
    {"name": "upload", "start": 20, "duration": 20, "uses": {"antenna": 1}},
    {"name": "east-pass", "start": 50, "duration": 10, "uses": {"antenna": 1}, "fixed": true},
    {"name": "west-pass", "start": 60, "duration": 10, "uses": {"antenna": 1}, "fixed": true},
    {"name": "download", "start": 70, "duration": 30, "uses": {"antenna": 1}},
    {"name": "night-pass", "start": 150, "duration": 20, "uses": {"antenna": 1}, "fixed": true}
  ]}
  `

const antenna_and_heater = `
  {"horizon": 120, "equipment": {"antenna": 1, "heater": 1}, "activities": [
    {"name": "warm", "start": 0, "duration": 30, "uses": {"heater": 1}},
    {"name": "calibrate", "start": 10, "duration": 20, "uses": {"antenna": 1}},
    {"name": "image", "start": 35, "duration": 20, "after": ["warm"]},
    {"name": "pass", "start": 60, "duration": 20, "uses": {"antenna": 1}, "fixed": true},
    {"name": "bake", "start": 70, "duration": 30, "uses": {"heater": 1}}
  ]}
  `

test "late starts and long runs spread, and the contacts are kept" with scenarios {
  progress = `
    {"now": 50, "activities": [
      {"name": "warm-camera", "started": 0, "ended": 42},
      {"name": "warm-tanks", "started": 5},
      {"name": "ranging", "started": 18, "ended": 40},
      {"name": "take-images", "started": 45, "duration": 60},
      {"name": "trim-burn", "not_before": 90},
      {"name": "bake-sensor", "duration": 70}
    ]}
    `
  tables = `
    Activity       State    Planned  Start  End  Can slip  Held by
    warm-camera    done           0      0   42
    warm-tanks     running        0      5   51        84
    ranging        done          10     18   40
    take-images    running       35     45  105        35
    load-commands  waiting       40     50   70        65
    bake-sensor    waiting       45     50  120        80
    north-pass     waiting       70     70   95     fixed
    trim-burn      waiting       75     90  110        45
    send-images    waiting      100    105  145        35  take-images
    check-orbit    waiting      105    110  135        45  trim-burn
    warm-battery   waiting      110    120  160        80  bake-sensor
    dump-logs      waiting      145    145  165        75
    south-pass     waiting      180    180  210     fixed

    Activity  Trouble  By  Traced to

    `
  expect run_forecast(orbit, progress) == CommandResult { stdout: tables }
}

test "what waits for missed contacts still waits for their antenna" with scenarios {
  progress = `
    {"now": 10, "activities": [
      {"name": "ranging", "started": 5, "duration": 60}
    ]}
    `
  tables = `
    Activity    State    Planned  Start  End  Can slip  Held by
    ranging     running        0      5   65        35
    upload      waiting       20     65   85        35  ranging
    east-pass   missed        50     50   60     fixed  upload
    west-pass   missed        60     60   70     fixed  upload
    download    waiting       70     85  115        35  upload
    night-pass  waiting      150    150  170     fixed

    Activity   Trouble  By  Traced to
    east-pass  missed   35  ranging
    west-pass  missed   25  ranging

    `
  expect run_forecast(one_antenna, progress) == CommandResult { exit_code: 4, stdout: tables }
}

test "an activity is pushed past the horizon" with scenarios {
  timeline = `
    {"horizon": 100, "equipment": {"heater": 2, "antenna": 1}, "activities": [
      {"name": "warm, port", "start": 0, "duration": 20, "uses": {"heater": 1}},
      {"name": "warm-aft", "start": 0, "duration": 30, "uses": {"heater": 1}},
      {"name": "ranging", "start": 10, "duration": 20, "uses": {"antenna": 1}},
      {"name": "bake", "start": 30, "duration": 40, "uses": {"heater": 2}},
      {"name": "pass", "start": 50, "duration": 10, "uses": {"antenna": 1}, "fixed": true},
      {"name": "cool", "start": 70, "duration": 20, "after": ["bake"]},
      {"name": "logs", "start": 75, "duration": 10, "after": ["bake"]}
    ]}
    `
  progress = `
    {"now": 25, "activities": [
      {"name": "warm-aft", "started": 15},
      {"name": "warm, port", "started": 5, "duration": 40},
      {"name": "ranging", "not_before": 30},
      {"name": "logs", "not_before": 85, "duration": 15}
    ]}
    `
  tables = `
    Activity    State    Planned  Start  End  Can slip  Held by
    warm, port  running        0      5   45        -5
    warm-aft    running        0     15   45        -5
    ranging     waiting       10     30   50         0
    bake        waiting       30     45   85        -5  warm, port
    pass        waiting       50     50   60     fixed
    cool        waiting       70     85  105        -5  bake
    logs        waiting       75     85  100         0

    Activity  Trouble           By  Traced to
    cool      past the horizon   5  warm, port

    `
  expect run_slip("timeline.json --progress -", input: progress, files: [
    ("timeline.json", timeline),
  ]) == CommandResult { exit_code: 4, stdout: tables }
}

test "a broken wait is history once it's done" with scenarios {
  timeline = `
    {"horizon": 200, "equipment": {"antenna": 1, "console": 1}, "activities": [
      {"name": "ranging", "start": 0, "duration": 20, "uses": {"antenna": 1}},
      {"name": "logs", "start": 0, "duration": 10, "uses": {"console": 1}},
      {"name": "east-pass", "start": 20, "duration": 10, "uses": {"antenna": 1}, "fixed": true},
      {"name": "review", "start": 20, "duration": 20, "uses": {"console": 1}},
      {"name": "west-pass", "start": 40, "duration": 10, "uses": {"antenna": 1}, "fixed": true},
      {"name": "relay", "start": 50, "duration": 20, "uses": {"console": 1}, "fixed": true},
      {"name": "download", "start": 55, "duration": 30, "uses": {"antenna": 1}}
    ]}
    `
  progress = `
    {"now": 60, "activities": [
      {"name": "ranging", "started": 0, "ended": 24, "duration": 90},
      {"name": "east-pass", "started": 20},
      {"name": "logs", "started": 2, "ended": 7, "not_before": 30},
      {"name": "review", "started": 7, "ended": 50},
      {"name": "relay", "started": 50},
      {"name": "download", "started": 45}
    ]}
    `
  tables = `
    Activity   State    Planned  Start  End  Can slip  Held by
    ranging    done           0      0   24
    logs       done           0      2    7
    east-pass  done          20     20   30     fixed
    review     done          20      7   50
    west-pass  missed        40     40   50     fixed
    relay      running       50     50   70     fixed
    download   running       55     45   75       125

    Activity   Trouble  By  Traced to
    west-pass  missed   20  west-pass

    `
  expect run_forecast(timeline, progress, "--no-compare")
    == CommandResult { exit_code: 4, stdout: tables }
}

test "with nothing reported at minute 0, the forecast is the plan" with scenarios {
  timeline = `
    {"horizon": 120, "equipment": {"antenna": 2, "heater": 1}, "activities": [
      {"name": "check", "start": 0, "duration": 5, "uses": {"antenna": 1}, "fixed": true},
      {"name": "warm", "start": 0, "duration": 30, "uses": {"heater": 1}},
      {"name": "pass", "start": 60, "duration": 20, "uses": {"antenna": 1}, "after": ["warm"],
       "fixed": true},
      {"name": "dump", "start": 80, "duration": 10, "uses": {"antenna": 2}}
    ]}
    `
  progress = `{"now": 0, "activities": []}`
  tables = `
    Activity  State    Planned  Start  End  Can slip  Held by
    check     waiting        0      0    5     fixed
    warm      waiting        0      0   30        30
    pass      waiting       60     60   80     fixed
    dump      waiting       80     80   90        30

    Activity  Trouble  By  Traced to

    `
  expect run_forecast(timeline, progress) == CommandResult { stdout: tables }
}

test "an activity can't have started ahead of what a missed contact waits for" with scenarios {
  progress = `
    {"now": 75, "activities": [
      {"name": "ranging", "started": 0, "ended": 20},
      {"name": "upload", "started": 30},
      {"name": "download", "started": 70}
    ]}
    `
  expect run_forecast(one_antenna, progress)
    == refusal(1, `--progress: "download" has started, but waits for "upload", which isn't done`)
}

test "a contact can't have started late" with scenarios {
  progress = `
    {"now": 55, "activities": [
      {"name": "ranging", "started": 0, "ended": 20},
      {"name": "upload", "started": 20, "ended": 40},
      {"name": "east-pass", "started": 52}
    ]}
    `
  expect run_forecast(one_antenna, progress)
    == refusal(1, `--progress: "east-pass" is a contact, so it can only start at minute 50`)
}

test "a delay can't be tried on a forecast" with scenarios {
  progress = `{"now": 0, "activities": []}`
  expect run_forecast(one_antenna, progress, "--delay ranging=5")
    == refusal(2, "--delay can't be used with --progress (see --help)")
}

test "cancelling what a contact waits for saves it" with scenarios {
  progress = `
    {"now": 50, "activities": [
      {"name": "warm-camera", "started": 0, "ended": 42},
      {"name": "ranging", "cancelled": true},
      {"name": "trim-burn", "not_before": 90}
    ]}
    `
  tables = `
    Activity       State      Planned  Start  End  Can slip  Held by
    warm-camera    done             0      0   42
    warm-tanks     waiting          0     50   90        45
    ranging        cancelled       10
    take-images    waiting         35     50   80        60
    load-commands  waiting         40     50   70        65
    bake-sensor    waiting         45     50  100       100
    north-pass     waiting         70     70   95     fixed
    trim-burn      waiting         75     90  110        45
    send-images    waiting        100    100  140        40
    check-orbit    waiting        105    110  135        45  trim-burn
    warm-battery   waiting        110    110  150        90
    dump-logs      waiting        145    145  165        75
    south-pass     waiting        180    180  210     fixed

    Activity  Trouble  By  Traced to

    `
  expect run_forecast(orbit, progress) == CommandResult { stdout: tables }
}

test "nothing waits for a cancelled activity, even by its after" with scenarios {
  progress = `
    {"now": 20, "activities": [
      {"name": "warm", "cancelled": true},
      {"name": "calibrate", "started": 12, "cancelled": false}
    ]}
    `
  tables = `
    Activity   State      Planned  Start  End  Can slip  Held by
    warm       cancelled        0
    calibrate  running         10     12   32        28
    image      waiting         35     35   55        65
    pass       waiting         60     60   80     fixed
    bake       waiting         70     70  100        20

    Activity  Trouble  By  Traced to

    `
  expect run_forecast(antenna_and_heater, progress) == CommandResult { stdout: tables }
}

test "a contact that was called off is no trouble after its time" with scenarios {
  progress = `
    {"now": 85, "activities": [
      {"name": "warm", "started": 0, "ended": 30},
      {"name": "calibrate", "started": 10, "ended": 30},
      {"name": "image", "started": 35, "ended": 55},
      {"name": "pass", "cancelled": true},
      {"name": "bake", "started": 70}
    ]}
    `
  tables = `
    Activity   State      Planned  Start  End  Can slip  Held by
    warm       done             0      0   30
    calibrate  done            10     10   30
    image      done            35     35   55
    pass       cancelled       60
    bake       running         70     70  100        20

    Activity  Trouble  By  Traced to

    `
  expect run_forecast(antenna_and_heater, progress) == CommandResult { stdout: tables }
}

test "a cancelled activity's duration and not_before have no effect" with scenarios {
  progress = `
    {"now": 10, "activities": [
      {"name": "warm", "started": 0},
      {"name": "image", "cancelled": true, "not_before": 200, "duration": 500},
      {"name": "calibrate", "started": 10, "duration": 55},
      {"name": "bake", "cancelled": true}
    ]}
    `
  tables = `
    Activity   State      Planned  Start  End  Can slip  Held by
    warm       running          0      0   30        90
    calibrate  running         10     10   65        55
    image      cancelled       35
    pass       missed          60     60   80     fixed  calibrate
    bake       cancelled       70

    Activity  Trouble  By  Traced to
    pass      missed    5  calibrate

    `
  expect run_forecast(antenna_and_heater, progress)
    == CommandResult { exit_code: 4, stdout: tables }
}

test "a contact can have started once its wait is cancelled" with scenarios {
  progress = `
    {"now": 65, "activities": [
      {"name": "warm", "cancelled": true},
      {"name": "calibrate", "cancelled": true},
      {"name": "image", "started": 35, "ended": 50},
      {"name": "pass", "started": 60},
      {"name": "bake", "duration": 60}
    ]}
    `
  tables = `
    Activity   State      Planned  Start  End  Can slip  Held by
    warm       cancelled        0
    calibrate  cancelled       10
    image      done            35     35   50
    pass       running         60     60   80     fixed
    bake       waiting         70     70  130       -10

    Activity  Trouble           By  Traced to
    bake      past the horizon  10  bake

    `
  expect run_forecast(antenna_and_heater, progress)
    == CommandResult { exit_code: 4, stdout: tables }
}

test "what has started can't be cancelled" with scenarios {
  progress = `{"now": 20, "activities": [{"name": "calibrate", "started": 10, "cancelled": true}]}`
  expect run_forecast(antenna_and_heater, progress)
    == refusal(1, `--progress: "calibrate" is cancelled, so it can't have started or ended`)
}

test "a cancelled contact still can't have a duration" with scenarios {
  progress = `{"now": 20, "activities": [{"name": "pass", "cancelled": true, "duration": 20}]}`
  expect run_forecast(antenna_and_heater, progress)
    == refusal(1, `--progress: "pass" is a contact, so it can't have a duration or a not_before`)
}

test "cancelled has to be true or false" with scenarios {
  progress = `{"now": 20, "activities": [{"name": "warm", "cancelled": "yes"}]}`
  expect run_forecast(antenna_and_heater, progress)
    == refusal(1, `--progress: "activities[0].cancelled": must be true or false`)
}

test "a contact after a cancelled activity doesn't wait for that one's equipment" with scenarios {
  timeline = `
    {"horizon": 120, "equipment": {"heater": 1, "antenna": 1}, "activities": [
      {"name": "bake", "start": 0, "duration": 30, "uses": {"heater": 1}},
      {"name": "calibrate", "start": 30, "duration": 20, "uses": {"heater": 1}},
      {"name": "pass", "start": 60, "duration": 20, "uses": {"antenna": 1},
       "after": ["calibrate"], "fixed": true}
    ]}
    `
  progress = `
    {"now": 10, "activities": [
      {"name": "bake", "started": 0, "duration": 90},
      {"name": "calibrate", "cancelled": true}
    ]}
    `
  tables = `
    Activity   State      Planned  Start  End  Can slip  Held by
    bake       running          0      0   90        30
    calibrate  cancelled       30
    pass       waiting         60     60   80     fixed

    Activity  Trouble  By  Traced to

    `
  expect run_forecast(timeline, progress) == CommandResult { stdout: tables }
}

test "each unit of a cancelled activity goes to its own next user" with scenarios {
  timeline = `
    {"horizon": 150, "equipment": {"heater": 1, "antenna": 1}, "activities": [
      {"name": "bake", "start": 0, "duration": 30, "uses": {"heater": 1}},
      {"name": "calibrate", "start": 30, "duration": 20, "uses": {"heater": 1, "antenna": 1}},
      {"name": "pass", "start": 60, "duration": 20, "uses": {"antenna": 1}, "fixed": true},
      {"name": "dry", "start": 80, "duration": 20, "uses": {"heater": 1, "antenna": 1}}
    ]}
    `
  progress = `
    {"now": 65, "activities": [
      {"name": "bake", "started": 0, "duration": 110},
      {"name": "calibrate", "cancelled": true},
      {"name": "pass", "started": 60}
    ]}
    `
  tables = `
    Activity   State      Planned  Start  End  Can slip  Held by
    bake       running          0      0  110        20
    calibrate  cancelled       30
    pass       running         60     60   80     fixed
    dry        waiting         80    110  130        20  bake

    Activity  Trouble  By  Traced to

    `
  expect run_forecast(timeline, progress) == CommandResult { stdout: tables }
}

test "an after is followed through cancelled activities, but their equipment isn't" with scenarios {
  timeline = `
    {"horizon": 120, "equipment": {"heater": 1}, "activities": [
      {"name": "slew", "start": 0, "duration": 20},
      {"name": "bake", "start": 0, "duration": 30, "uses": {"heater": 1}},
      {"name": "calibrate", "start": 30, "duration": 20, "uses": {"heater": 1}, "after": ["slew"]},
      {"name": "focus", "start": 50, "duration": 10, "after": ["calibrate"]},
      {"name": "image", "start": 60, "duration": 20, "after": ["focus"]}
    ]}
    `
  progress = `
    {"now": 10, "activities": [
      {"name": "slew", "started": 0, "duration": 70},
      {"name": "bake", "started": 0, "duration": 90},
      {"name": "calibrate", "cancelled": true},
      {"name": "focus", "cancelled": true}
    ]}
    `
  tables = `
    Activity   State      Planned  Start  End  Can slip  Held by
    slew       running          0      0   70        30
    bake       running          0      0   90        30
    calibrate  cancelled       30
    focus      cancelled       50
    image      waiting         60     70   90        30  slew

    Activity  Trouble  By  Traced to

    `
  expect run_forecast(timeline, progress) == CommandResult { stdout: tables }
}

test "one unit more is a larger share, however many there are" with scenarios {
  timeline = `
    {"horizon": 200, "equipment": {"power": 2305843009213693954}, "activities": [
      {"name": "warm", "start": 0, "duration": 10, "uses": {"power": 1152921504606846976}},
      {"name": "lamp", "start": 0, "duration": 20, "uses": {"power": 1}},
      {"name": "bake", "start": 0, "duration": 30, "uses": {"power": 1152921504606846977}},
      {"name": "burn", "start": 30, "duration": 20, "uses": {"power": 1152921504606846977}}
    ]}
    `
  progress = `{"now": 0, "activities": [{"name": "warm", "duration": 100}]}`
  tables = `
    Activity  State    Planned  Start  End  Can slip  Held by
    warm      waiting        0      0  100       100
    lamp      waiting        0      0   20       180
    bake      waiting        0      0   30       150
    burn      waiting       30     30   50       150

    Activity  Trouble  By  Traced to

    `
  expect run_forecast(timeline, progress) == CommandResult { stdout: tables }
}
