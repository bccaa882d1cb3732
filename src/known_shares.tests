// Cases that were given by the owner, in which the share that each wait frees decides between them.
import server/scenarios { CommandResult }
import ./command { run_forecast, run_slip }

test "between equally useful waits, the one that ends first is chosen" with scenarios {
  timeline = `
    {"horizon": 100, "equipment": {"heater": 2}, "activities": [
      {"name": "bake", "start": 0, "duration": 50, "uses": {"heater": 1}},
      {"name": "warm", "start": 10, "duration": 10, "uses": {"heater": 1}},
      {"name": "thaw", "start": 50, "duration": 20, "uses": {"heater": 1}}
    ]}
    `
  report = `
    Activity  Planned  Earliest  Latest  Can slip  Waits for
    bake            0         0      50        50
    warm           10         0      70        60
    thaw           50        10      80        30  warm

    Equipment  Unit  Used in turn by
    heater     1     bake
    heater     2     warm > thaw

    In all    New waits  Old waits
    Waits             1          2
    Can slip        140        120

    Starts late  By  New waits           Old waits
    bake         10  moves nothing else  moves 1 other, 10 min in all

    `
  expect run_slip("- --delay bake=10", input: timeline) == CommandResult { stdout: report }
}

test "shares that are equal are a tie, however they add up" with scenarios {
  timeline = `
    {"horizon": 200, "equipment": {"heater": 11, "console": 3}, "activities": [
      {"name": "warm", "start": 0, "duration": 10, "uses": {"heater": 2, "console": 2}},
      {"name": "thaw", "start": 0, "duration": 20, "uses": {"heater": 4}},
      {"name": "bake", "start": 0, "duration": 60, "uses": {"heater": 5, "console": 1}},
      {"name": "burn", "start": 60, "duration": 20, "uses": {"heater": 6, "console": 2}},
      {"name": "pass", "start": 80, "duration": 20, "after": ["burn"], "fixed": true}
    ]}
    `
  report = `
    Activity  Planned  Earliest  Latest  Can slip  Waits for
    warm            0         0      50        50
    thaw            0         0      40        40
    bake            0         0     140       140
    burn           60        20      60         0  warm, thaw
    pass           80        80      80     fixed  burn

    Equipment  Unit  Used in turn by
    heater     1-2   warm > burn
    heater     3-6   thaw > burn
    heater     7-11  bake
    console    1-2   warm > burn
    console    3     bake

    In all    New waits  Old waits
    Waits             3          4
    Can slip        230         90

    Starts late  By  New waits           Old waits
    bake          1  moves nothing else  would miss pass

    `
  expect run_slip("- --delay bake=1", input: timeline) == CommandResult { stdout: report }
}

test "one unit more is a larger share, however many there are" with scenarios {
  timeline = `
    {"horizon": 200, "equipment": {"power": 2305843009213693954}, "activities": [
      {"name": "warm", "start": 0, "duration": 10, "uses": {"power": 1152921504606846976}},
      {"name": "lamp", "start": 0, "duration": 20, "uses": {"power": 1}},
      {"name": "bake", "start": 0, "duration": 30, "uses": {"power": 1152921504606846977}},
      {"name": "burn", "start": 30, "duration": 20, "uses": {"power": 1152921504606846977}}
    ]}
    `
  progress = `{"now": 0, "activities": [{"name": "warm", "duration": 100}]}`
  tables = `
    Activity  State    Planned  Start  End  Can slip  Held by
    warm      waiting        0      0  100       100
    lamp      waiting        0      0   20       180
    bake      waiting        0      0   30       150
    burn      waiting       30     30   50       150

    Activity  Trouble  By  Traced to

    `
  expect run_forecast(timeline, progress) == CommandResult { stdout: tables }
}
