// Timelines whose whole report was given by the owner.
import server/scenarios { CommandResult }
import ./command { run_slip }

test "a contact takes idle equipment, and not what's released just in time" with scenarios {
  timeline = `
    {"horizon": 200, "equipment": {"antenna": 2, "console": 2}, "activities": [
      {"name": "ranging", "start": 0, "duration": 20, "uses": {"antenna": 1}},
      {"name": "logs", "start": 0, "duration": 20, "uses": {"console": 1}},
      {"name": "upload", "start": 10, "duration": 90, "uses": {"antenna": 1, "console": 1}},
      {"name": "pass", "start": 100, "duration": 20, "uses": {"antenna": 1, "console": 1},
       "fixed": true}
    ]}
    `
  report = `
    Activity  Planned  Earliest  Latest  Can slip  Waits for
    ranging         0         0      80        80
    logs            0         0      80        80
    upload         10         0     110       100
    pass          100       100     100     fixed  ranging, logs

    Equipment  Unit  Used in turn by
    antenna    1     ranging > pass
    antenna    2     upload
    console    1     logs > pass
    console    2     upload

    In all    New waits  Old waits
    Waits             2          3
    Can slip        260        160

    Starts late   By  New waits           Old waits
    upload         1  moves nothing else  would miss pass
    upload       100  moves nothing else  would miss pass
    ranging       80  moves nothing else  moves nothing else
    ranging       81  would miss pass     would miss pass

    `
  arguments = "- --delay upload=1 --delay upload=100 --delay ranging=80 --delay ranging=81"
  expect run_slip(arguments, input: timeline) == CommandResult { stdout: report }
}

test "a contact waits for two activities to gain even one minute" with scenarios {
  timeline = `
    {"horizon": 150, "equipment": {"antenna": 4}, "activities": [
      {"name": "east", "start": 0, "duration": 20, "uses": {"antenna": 1}},
      {"name": "west", "start": 0, "duration": 59, "uses": {"antenna": 1}},
      {"name": "array", "start": 10, "duration": 50, "uses": {"antenna": 2}},
      {"name": "pass", "start": 60, "duration": 20, "uses": {"antenna": 2}, "fixed": true}
    ]}
    `
  report = `
    Activity  Planned  Earliest  Latest  Can slip  Waits for
    east            0         0      40        40
    west            0         0       1         1
    array          10         0     100        90
    pass           60        60      60     fixed  east, west

    Equipment  Unit  Used in turn by
    antenna    1     east > pass
    antenna    2     west > pass
    antenna    3-4   array

    In all    New waits  Old waits
    Waits             2          3
    Can slip        131         41

    Starts late  By  New waits           Old waits
    array        30  moves nothing else  would miss pass
    west          1  moves nothing else  moves nothing else
    west          2  would miss pass     would miss pass

    `
  expect run_slip("- --delay array=30 --delay west=1 --delay west=2", input: timeline)
    == CommandResult { stdout: report }
}

test "a contact has one cutoff for all of its equipment" with scenarios {
  timeline = `
    {"horizon": 200, "equipment": {"antenna": 2, "console": 2}, "activities": [
      {"name": "ranging", "start": 0, "duration": 20, "uses": {"antenna": 1}},
      {"name": "logs", "start": 0, "duration": 100, "uses": {"console": 1}},
      {"name": "upload", "start": 10, "duration": 90, "uses": {"antenna": 1, "console": 1}},
      {"name": "pass", "start": 100, "duration": 20, "uses": {"antenna": 1, "console": 1},
       "fixed": true}
    ]}
    `
  report = `
    Activity  Planned  Earliest  Latest  Can slip  Waits for
    ranging         0         0     180       180
    logs            0         0     100       100
    upload         10         0      10         0
    pass          100       100     100     fixed  upload

    Equipment  Unit  Used in turn by
    antenna    1     ranging
    antenna    2     upload > pass
    console    1     logs
    console    2     upload > pass

    In all    New waits  Old waits
    Waits             1          3
    Can slip        280         80

    Starts late  By  New waits           Old waits
    upload        1  would miss pass     would miss pass
    logs          1  moves nothing else  would miss pass

    `
  expect run_slip("- --delay upload=1 --delay logs=1", input: timeline)
    == CommandResult { stdout: report }
}

test "a unit that a contact used last counts as released from the start" with scenarios {
  timeline = `
    {"horizon": 200, "equipment": {"antenna": 2, "console": 2}, "activities": [
      {"name": "ranging", "start": 0, "duration": 20, "uses": {"antenna": 1}},
      {"name": "logs", "start": 0, "duration": 20, "uses": {"console": 1}},
      {"name": "upload", "start": 10, "duration": 90, "uses": {"antenna": 1, "console": 1},
       "fixed": true},
      {"name": "pass", "start": 100, "duration": 20, "uses": {"antenna": 1, "console": 1},
       "fixed": true}
    ]}
    `
  report = `
    Activity  Planned  Earliest  Latest  Can slip  Waits for
    ranging         0         0     180       180
    logs            0         0     180       180
    upload         10        10      10     fixed
    pass          100       100     100     fixed  upload

    Equipment  Unit  Used in turn by
    antenna    1     ranging
    antenna    2     upload > pass
    console    1     logs
    console    2     upload > pass

    In all    New waits  Old waits
    Waits             1          3
    Can slip        360        160

    Starts late  By  New waits           Old waits
    ranging      90  moves nothing else  would miss pass

    `
  expect run_slip("- --delay ranging=90", input: timeline) == CommandResult { stdout: report }
}

test "a unit counts as released from the start if the contact follows its user anyway"
    with scenarios {
  timeline = `
    {"horizon": 200, "equipment": {"antenna": 2, "console": 2}, "activities": [
      {"name": "ranging", "start": 0, "duration": 20, "uses": {"antenna": 1}},
      {"name": "logs", "start": 0, "duration": 20, "uses": {"console": 1}},
      {"name": "upload", "start": 10, "duration": 80, "uses": {"antenna": 1, "console": 1}},
      {"name": "verify", "start": 90, "duration": 5, "uses": {}, "after": ["upload"]},
      {"name": "pass", "start": 100, "duration": 20, "uses": {"antenna": 1, "console": 1},
       "fixed": true, "after": ["verify"]}
    ]}
    `
  report = `
    Activity  Planned  Earliest  Latest  Can slip  Waits for
    ranging         0         0     180       180
    logs            0         0     180       180
    upload         10         0      15         5
    verify         90        80      95         5  upload
    pass          100       100     100     fixed  verify

    Equipment  Unit  Used in turn by
    antenna    1     ranging
    antenna    2     upload > pass
    console    1     logs
    console    2     upload > pass

    In all    New waits  Old waits
    Waits             2          5
    Can slip        370        170

    Starts late  By  New waits                    Old waits
    upload        5  moves 1 other, 5 min in all  moves 1 other, 5 min in all
    ranging      90  moves nothing else           would miss pass

    `
  expect run_slip("- --delay upload=5 --delay ranging=90", input: timeline)
    == CommandResult { stdout: report }
}

test "a late `after` doesn't move a contact's cutoff" with scenarios {
  timeline = `
    {"horizon": 200, "equipment": {"antenna": 2, "console": 2}, "activities": [
      {"name": "ranging", "start": 0, "duration": 20, "uses": {"antenna": 1}},
      {"name": "logs", "start": 0, "duration": 20, "uses": {"console": 1}},
      {"name": "upload", "start": 10, "duration": 80, "uses": {"antenna": 1, "console": 1}},
      {"name": "slew", "start": 90, "duration": 10, "uses": {}},
      {"name": "pass", "start": 100, "duration": 20, "uses": {"antenna": 1, "console": 1},
       "fixed": true, "after": ["slew"]}
    ]}
    `
  report = `
    Activity  Planned  Earliest  Latest  Can slip  Waits for
    ranging         0         0      80        80
    logs            0         0      80        80
    upload         10         0     120       110
    slew           90         0      90         0
    pass          100       100     100     fixed  ranging, logs, slew

    Equipment  Unit  Used in turn by
    antenna    1     ranging > pass
    antenna    2     upload
    console    1     logs > pass
    console    2     upload

    In all    New waits  Old waits
    Waits             3          4
    Can slip        270        170

    Starts late  By  New waits           Old waits
    upload       30  moves nothing else  would miss pass
    slew          1  would miss pass     would miss pass

    `
  expect run_slip("- --delay upload=30 --delay slew=1", input: timeline)
    == CommandResult { stdout: report }
}

test "names with a comma, a `>` or a double quote are quoted in lists" with scenarios {
  timeline = `
    {"horizon": 60, "equipment": {"console": 1}, "activities": [
      {"name": "slew, settle", "start": 0, "duration": 10, "uses": {"console": 1}},
      {"name": "temp > 5", "start": 10, "duration": 10, "uses": {"console": 1}},
      {"name": "aim 12\" dish\\A", "start": 20, "duration": 10, "uses": {"console": 1}},
      {"name": "send\\B", "start": 30, "duration": 10, "uses": {"console": 1},
       "after": ["slew, settle"]}
    ]}
    `
  report = `
    Activity        Planned  Earliest  Latest  Can slip  Waits for
    slew, settle          0         0      20        20
    temp > 5             10        10      30        20  "slew, settle"
    aim 12" dish\A       20        20      40        20  "temp > 5"
    send\B               30        30      50        20  "slew, settle", "aim 12\" dish\\A"

    Equipment  Unit  Used in turn by
    console    1     "slew, settle" > "temp > 5" > "aim 12\" dish\\A" > send\B

    In all    New waits  Old waits
    Waits             4          6
    Can slip         80         80

    Starts late   By  New waits                      Old waits
    slew, settle   5  moves 3 others, 15 min in all  moves 3 others, 15 min in all

    `
  expect run_slip("- --delay 'slew, settle=5'", input: timeline) == CommandResult { stdout: report }
}

test "a name can have an `=` in it, or be the word that marks a spare unit" with scenarios {
  timeline = `
    {"horizon": 40, "equipment": {"heater": 3, "console": 1}, "activities": [
      {"name": "gain=2", "start": 20, "duration": 10, "uses": {"console": 1}},
      {"name": "aim", "start": 20, "duration": 5, "after": ["(spare)"]},
      {"name": "(spare)", "start": 0, "duration": 10, "uses": {"heater": 1}}
    ]}
    `
  report = `
    Activity  Planned  Earliest  Latest  Can slip  Waits for
    (spare)         0         0      25        25
    gain=2         20         0      30        10
    aim            20        10      35        15  (spare)

    Equipment  Unit  Used in turn by
    heater     1     "(spare)"
    heater     2-3   (spare)
    console    1     gain=2

    In all    New waits  Old waits
    Waits             1          1
    Can slip         50         50

    Starts late  By  New waits                    Old waits
    gain=2       11  would pass the horizon       would pass the horizon
    (spare)      15  moves 1 other, 5 min in all  moves 1 other, 5 min in all

    `
  expect run_slip("- --delay gain=2=11 --delay '(spare)=15'", input: timeline)
    == CommandResult { stdout: report }
}

test "a delay names the contact that it would miss, however large it is" with scenarios {
  timeline = `
    {"horizon": 120, "equipment": {"antenna": 1, "console": 1}, "activities": [
      {"name": "ranging", "start": 0, "duration": 20, "uses": {"antenna": 1}},
      {"name": "logs", "start": 10, "duration": 30, "uses": {"console": 1}},
      {"name": "east-pass", "start": 60, "duration": 20, "uses": {"antenna": 1}, "fixed": true},
      {"name": "west-pass", "start": 90, "duration": 10, "uses": {"antenna": 1}, "fixed": true}
    ]}
    `
  report = `
    Activity   Planned  Earliest  Latest  Can slip  Waits for
    ranging          0         0      40        40
    logs            10         0      90        80
    east-pass       60        60      60     fixed  ranging
    west-pass       90        90      90     fixed  east-pass

    Equipment  Unit  Used in turn by
    antenna    1     ranging > east-pass > west-pass
    console    1     logs

    In all    New waits  Old waits
    Waits             2          3
    Can slip        120        120

    Starts late                   By  New waits               Old waits
    ranging                      100  would miss east-pass    would miss east-pass
    ranging                      101  would miss east-pass    would miss east-pass
    ranging      9223372036854775807  would miss east-pass    would miss east-pass
    west-pass                     21  would miss west-pass    would miss west-pass
    logs                          81  would pass the horizon  would pass the horizon

    `
  delays = ["ranging=100", "ranging=101", "ranging={Int.max_value()}", "west-pass=21", "logs=81"]
  options = delays.map(delay => "--delay {delay}").join(" ")
  expect run_slip("- {options}", input: timeline) == CommandResult { stdout: report }
}

test "ten sample delays are taken from across a longer timeline" with scenarios {
  timeline = `
    {"horizon": 180, "equipment": {"console": 1}, "activities": [
      {"name": "step-1", "start": 0, "duration": 10, "uses": {"console": 1}},
      {"name": "step-2", "start": 15, "duration": 10, "uses": {"console": 1}},
      {"name": "step-3", "start": 30, "duration": 10, "uses": {"console": 1}},
      {"name": "step-4", "start": 45, "duration": 10, "uses": {"console": 1}},
      {"name": "step-5", "start": 60, "duration": 10, "uses": {"console": 1}},
      {"name": "step-6", "start": 75, "duration": 10, "uses": {"console": 1}},
      {"name": "step-7", "start": 90, "duration": 10, "uses": {"console": 1}},
      {"name": "step-8", "start": 105, "duration": 10, "uses": {"console": 1}},
      {"name": "step-9", "start": 120, "duration": 10, "uses": {"console": 1}},
      {"name": "step-10", "start": 135, "duration": 10, "uses": {"console": 1}},
      {"name": "step-11", "start": 150, "duration": 10, "uses": {"console": 1}},
      {"name": "step-12", "start": 165, "duration": 10, "uses": {"console": 1}}
    ]}
    `
  report = `
    Activity  Planned  Earliest  Latest  Can slip  Waits for
    step-1          0         0      60        60
    step-2         15        10      70        55  step-1
    step-3         30        20      80        50  step-2
    step-4         45        30      90        45  step-3
    step-5         60        40     100        40  step-4
    step-6         75        50     110        35  step-5
    step-7         90        60     120        30  step-6
    step-8        105        70     130        25  step-7
    step-9        120        80     140        20  step-8
    step-10       135        90     150        15  step-9
    step-11       150       100     160        10  step-10
    step-12       165       110     170         5  step-11

    Equipment  Unit  Used in turn by
    console    1     step-1 > step-2 > step-3 > step-4 > step-5 > step-6 > step-7 > step-8 > step-9 > step-10 > step-11 > step-12

    In all    New waits
    Waits            11
    Can slip        390

    Starts late  By  New waits
    step-1       10  moves 1 other, 5 min in all
    step-2       10  moves 1 other, 5 min in all
    step-3       10  moves 1 other, 5 min in all
    step-4       10  moves 1 other, 5 min in all
    step-5       10  moves 1 other, 5 min in all
    step-7       10  moves 1 other, 5 min in all
    step-8       10  moves 1 other, 5 min in all
    step-9       10  moves 1 other, 5 min in all
    step-10      10  moves 1 other, 5 min in all
    step-11      10  moves 1 other, 5 min in all

    `
  expect run_slip("- --no-compare", input: timeline) == CommandResult { stdout: report }
}

test "a timeline with nothing in it has just the headings" with scenarios {
  timeline = `{"horizon": 0, "equipment": {}, "activities": []}`
  report = `
    Activity  Planned  Earliest  Latest  Can slip  Waits for

    Equipment  Unit  Used in turn by

    In all    New waits  Old waits
    Waits             0          0
    Can slip          0          0

    Starts late  By  New waits  Old waits

    `
  expect run_slip("-", input: timeline) == CommandResult { stdout: report }
}
