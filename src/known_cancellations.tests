// Forecasts that were given by the owner, in which something is cancelled.
import server/scenarios { CommandResult }
import ./command { orbit, run_forecast }
import ./known_timelines { antenna_and_heater }

test "cancelling what a contact waits for saves it" with scenarios {
  progress = `
    {"now": 50, "activities": [
      {"name": "warm-camera", "started": 0, "ended": 42},
      {"name": "ranging", "cancelled": true},
      {"name": "trim-burn", "not_before": 90}
    ]}
    `
  tables = `
    Activity       State      Planned  Start  End  Can slip  Held by
    warm-camera    done             0      0   42
    warm-tanks     waiting          0     50   90        45
    ranging        cancelled       10
    take-images    waiting         35     50   80        60
    load-commands  waiting         40     50   70        65
    bake-sensor    waiting         45     50  100       100
    north-pass     waiting         70     70   95     fixed
    trim-burn      waiting         75     90  110        45
    send-images    waiting        100    100  140        40
    check-orbit    waiting        105    110  135        45  trim-burn
    warm-battery   waiting        110    110  150        90
    dump-logs      waiting        145    145  165        75
    south-pass     waiting        180    180  210     fixed

    Activity  Trouble  By  Traced to

    `
  expect run_forecast(orbit, progress) == CommandResult { stdout: tables }
}

test "a contact can have started once its wait is cancelled" with scenarios {
  progress = `
    {"now": 65, "activities": [
      {"name": "warm", "cancelled": true},
      {"name": "calibrate", "cancelled": true},
      {"name": "image", "started": 35, "ended": 50},
      {"name": "pass", "started": 60},
      {"name": "bake", "duration": 60}
    ]}
    `
  tables = `
    Activity   State      Planned  Start  End  Can slip  Held by
    warm       cancelled        0
    calibrate  cancelled       10
    image      done            35     35   50
    pass       running         60     60   80     fixed
    bake       waiting         70     70  130       -10

    Activity  Trouble           By  Traced to
    bake      past the horizon  10  bake

    `
  expect run_forecast(antenna_and_heater, progress)
    == CommandResult { exit_code: 4, stdout: tables }
}

test "a contact that was called off is no trouble after its time" with scenarios {
  progress = `
    {"now": 85, "activities": [
      {"name": "warm", "started": 0, "ended": 30},
      {"name": "calibrate", "started": 10, "ended": 30},
      {"name": "image", "started": 35, "ended": 55},
      {"name": "pass", "cancelled": true},
      {"name": "bake", "started": 70}
    ]}
    `
  tables = `
    Activity   State      Planned  Start  End  Can slip  Held by
    warm       done             0      0   30
    calibrate  done            10     10   30
    image      done            35     35   55
    pass       cancelled       60
    bake       running         70     70  100        20

    Activity  Trouble  By  Traced to

    `
  expect run_forecast(antenna_and_heater, progress) == CommandResult { stdout: tables }
}

test "a cancelled activity's duration and not_before have no effect" with scenarios {
  progress = `
    {"now": 10, "activities": [
      {"name": "warm", "started": 0},
      {"name": "image", "cancelled": true, "not_before": 200, "duration": 500},
      {"name": "calibrate", "started": 10, "duration": 55},
      {"name": "bake", "cancelled": true}
    ]}
    `
  tables = `
    Activity   State      Planned  Start  End  Can slip  Held by
    warm       running          0      0   30        90
    calibrate  running         10     10   65        55
    image      cancelled       35
    pass       missed          60     60   80     fixed  calibrate
    bake       cancelled       70

    Activity  Trouble  By  Traced to
    pass      missed    5  calibrate

    `
  expect run_forecast(antenna_and_heater, progress)
    == CommandResult { exit_code: 4, stdout: tables }
}

test "nothing waits for a cancelled activity, even by its after" with scenarios {
  progress = `
    {"now": 20, "activities": [
      {"name": "warm", "cancelled": true},
      {"name": "calibrate", "started": 12, "cancelled": false}
    ]}
    `
  tables = `
    Activity   State      Planned  Start  End  Can slip  Held by
    warm       cancelled        0
    calibrate  running         10     12   32        28
    image      waiting         35     35   55        65
    pass       waiting         60     60   80     fixed
    bake       waiting         70     70  100        20

    Activity  Trouble  By  Traced to

    `
  expect run_forecast(antenna_and_heater, progress) == CommandResult { stdout: tables }
}

test "an after is followed through cancelled activities, but their equipment isn't" with scenarios {
  timeline = `
    {"horizon": 120, "equipment": {"heater": 1}, "activities": [
      {"name": "slew", "start": 0, "duration": 20},
      {"name": "bake", "start": 0, "duration": 30, "uses": {"heater": 1}},
      {"name": "calibrate", "start": 30, "duration": 20, "uses": {"heater": 1}, "after": ["slew"]},
      {"name": "focus", "start": 50, "duration": 10, "after": ["calibrate"]},
      {"name": "image", "start": 60, "duration": 20, "after": ["focus"]}
    ]}
    `
  progress = `
    {"now": 10, "activities": [
      {"name": "slew", "started": 0, "duration": 70},
      {"name": "bake", "started": 0, "duration": 90},
      {"name": "calibrate", "cancelled": true},
      {"name": "focus", "cancelled": true}
    ]}
    `
  tables = `
    Activity   State      Planned  Start  End  Can slip  Held by
    slew       running          0      0   70        30
    bake       running          0      0   90        30
    calibrate  cancelled       30
    focus      cancelled       50
    image      waiting         60     70   90        30  slew

    Activity  Trouble  By  Traced to

    `
  expect run_forecast(timeline, progress) == CommandResult { stdout: tables }
}

test "a contact after a cancelled activity doesn't wait for that one's equipment" with scenarios {
  timeline = `
    {"horizon": 120, "equipment": {"heater": 1, "antenna": 1}, "activities": [
      {"name": "bake", "start": 0, "duration": 30, "uses": {"heater": 1}},
      {"name": "calibrate", "start": 30, "duration": 20, "uses": {"heater": 1}},
      {"name": "pass", "start": 60, "duration": 20, "uses": {"antenna": 1},
       "after": ["calibrate"], "fixed": true}
    ]}
    `
  progress = `
    {"now": 10, "activities": [
      {"name": "bake", "started": 0, "duration": 90},
      {"name": "calibrate", "cancelled": true}
    ]}
    `
  tables = `
    Activity   State      Planned  Start  End  Can slip  Held by
    bake       running          0      0   90        30
    calibrate  cancelled       30
    pass       waiting         60     60   80     fixed

    Activity  Trouble  By  Traced to

    `
  expect run_forecast(timeline, progress) == CommandResult { stdout: tables }
}

test "each unit of a cancelled activity goes to its own next user" with scenarios {
  timeline = `
    {"horizon": 150, "equipment": {"heater": 1, "antenna": 1}, "activities": [
      {"name": "bake", "start": 0, "duration": 30, "uses": {"heater": 1}},
      {"name": "calibrate", "start": 30, "duration": 20, "uses": {"heater": 1, "antenna": 1}},
      {"name": "pass", "start": 60, "duration": 20, "uses": {"antenna": 1}, "fixed": true},
      {"name": "dry", "start": 80, "duration": 20, "uses": {"heater": 1, "antenna": 1}}
    ]}
    `
  progress = `
    {"now": 65, "activities": [
      {"name": "bake", "started": 0, "duration": 110},
      {"name": "calibrate", "cancelled": true},
      {"name": "pass", "started": 60}
    ]}
    `
  tables = `
    Activity   State      Planned  Start  End  Can slip  Held by
    bake       running          0      0  110        20
    calibrate  cancelled       30
    pass       running         60     60   80     fixed
    dry        waiting         80    110  130        20  bake

    Activity  Trouble  By  Traced to

    `
  expect run_forecast(timeline, progress) == CommandResult { stdout: tables }
}
