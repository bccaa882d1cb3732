# slip

`slip` is for mission controllers who have a workable timeline of spacecraft activities that share
antennas, heaters and consoles. It chooses which activities have to wait for which, so that the timeline
can slip without overloading any equipment or moving a fixed contact. Its report says how early and how
late each activity can start. Given what has really happened so far, it also forecasts the rest of the day.

It replaces an old Python module that made every activity wait for all earlier users of its equipment, so
that one delay moved nearly everything. `slip` threads the activities through individual units instead, so
each waits only for those that hand it a unit. It still calls the old module, to show the difference. That
module wasn't supplied, so legacy/freeze_order.py stands in for it.

## Running it
You need Stet, Python 3.11 or later and a C compiler. From the top of the project, these commands build
the program and print the report for an example timeline:

    stet build
    tmp/main examples/orbit.json

If you move the program, keep tmp/main.foreign beside it.

## Writing a timeline
A timeline is a JSON file like this one. To give it on standard input, write `-` for the file's name.

    {
      "horizon": 120,
      "equipment": {"antenna": 2, "heater": 1},
      "activities": [
        {"name": "warm", "start": 0, "duration": 30, "uses": {"heater": 1}},
        {"name": "pass", "start": 60, "duration": 20, "uses": {"antenna": 1},
         "after": ["warm"], "fixed": true}
      ]
    }

Times are whole minutes from 0, and everything has to end by `horizon`. `equipment` says how many units
there are of each kind. Each activity has a `name`, a planned `start` and a `duration` of at least a minute.
Its other three fields are optional:
- `uses` gives the units that it holds throughout.
- `after` names the activities that it has to follow, whatever the equipment.
- `fixed` marks it as a *contact*, which can't move.

Names are unique, and can't begin or end with white space. Names that look alike in other ways are accepted,
so two can differ by just a soft hyphen, the kind of space inside them, or how an accent is encoded.

## Reading the report
The report has four tables, and examples/orbit.txt has the whole of the example's. Here is part of each:

    Activity       Planned  Earliest  Latest  Can slip  Waits for
    north-pass          70        70      70     fixed  ranging
    trim-burn           75        40     135        60  warm-tanks, load-commands

    Equipment  Unit  Used in turn by
    antenna    1     ranging > north-pass > send-images > south-pass

    In all    New waits  Old waits
    Waits            13         48
    Can slip        780        375

    Starts late    By  New waits                      Old waits
    warm-tanks     40  moves 1 other, 5 min in all    moves 3 others, 60 min in all
    ranging        25  moves nothing else             would miss north-pass

**The first table** gives each activity's earliest and latest start, and what it waits for. Activities are
listed by planned start, and in the file's order where they start together. "Can slip" is the latest start
less the planned one. Activities that wait for one another share that room.

**The second** gives the users of each unit. A unit that nothing uses shows `(spare)`, and one whose only
user has that name shows `"(spare)"`. Here and under "Waits for", a name that has a comma, a `>` or a double
quote is printed in double quotes, with a backslash before each double quote and backslash in it.

**The third** compares the totals with the old module's. They count each `after`, and every wait that the
old module gives, so its 48 include waits that follow from others. `--no-compare` leaves the old module out.

**The fourth** shows how far a delay spreads. Each row is one late start, tried by itself, and everything
else starts as planned unless a wait pushes it. Up to ten activities from across the timeline are each tried
late by their own duration, unless you choose the delays yourself:

    tmp/main examples/orbit.json --delay ranging=20 --delay trim-burn=45

A delay that doesn't fit names the first listed contact that it would miss, however large it is. It only
says "would pass the horizon" if it misses none.

### Room before a contact
For a contact, room comes before fewer waits. Apart from its `after`, it's given no wait for a movable
activity that's planned to end later than its *cutoff*. That's the earliest minute by which enough units of
every kind that it uses are released.

The units are taken as the activities listed before the contact left them, without any that are still in
use at its start. Each is released at the planned end of its last user. It counts as released at minute 0
if it's unused, if its last user is a contact, or if this contact follows that user anyway through its
`after`.

## Forecasting the rest of the day
`--progress FILE` prints a forecast in place of the report:

    tmp/main examples/orbit.json --progress examples/progress.json

That file gives the present minute, and what's known of some of the activities:

    {
      "now": 50,
      "activities": [
        {"name": "warm-camera", "started": 0, "ended": 42},
        {"name": "ranging", "started": 18, "duration": 60},
        {"name": "trim-burn", "not_before": 90}
      ]
    }

An entry needs only its name, and whatever isn't listed hasn't started. `duration` replaces the planned
one, `started` overrides `not_before`, and `ended` overrides `duration`. Times may pass the horizon.

Here `ranging` runs so long that a contact is missed, so the command exits with 4. examples/forecast.txt
has the whole forecast, and this is part of it:

    Activity       State    Planned  Start  End  Can slip  Held by
    warm-camera    done           0      0   42
    ranging        running       10     18   78        62
    north-pass     missed        70     70   95     fixed  ranging
    trim-burn      waiting       75     90  110        45
    check-orbit    waiting      105    110  135        45  trim-burn

    Activity    Trouble  By  Traced to
    north-pass  missed    8  ranging

A forecast goes by the waits that were chosen for the timeline alone. Each activity is in one of five states:
- A `done` activity has ended, and keeps its real times.
- A `running` one ends after its duration, but no sooner than `now` + 1. A started contact ends as planned,
  and is `done` from that minute.
- A `waiting` one starts at the latest of its planned start, `now`, `not_before` and the ends of its waits.
- A `missed` one is a contact that would start late by that rule. It keeps its planned times and uses no
  equipment. In every rule here, a wait for it stands for all of its own waits instead.
- A `cancelled` one never runs, as "Cancelling an activity" explains below.

Here "Can slip" is the latest end less the forecast end, and may be negative. Latest ends are worked back
through the waits from the horizon and the contacts that aren't missed or cancelled, with the forecast's
durations. "Held by" names the wait that ends last, if that's later than the planned start, `now` and
`not_before`. Between equals it's the one listed first.

The second table lists the trouble: each missed contact, with how late it would start, and each activity
that ends past the horizon, with how far. "Traced to" is where following "Held by" stops. Neither table
quotes names.

One of the two files may be `-`. `--progress` can only be given once, and not with `--delay`.

### Cancelling an activity
An entry such as `{"name": "ranging", "cancelled": true}` cancels an activity. Anything that hasn't started
can be cancelled, even a contact whose time has passed. It then uses no equipment and is never trouble, and
its row has only its planned start. Its `duration` and `not_before` are checked, but have no effect.
`"cancelled": false` is the same as leaving it out.

Once anything is cancelled, an activity's waits, in every rule of the forecast, are just these three kinds:
- It waits for its own waits that aren't cancelled.
- For each of its units under "Used in turn by", it waits for the nearest earlier user that isn't cancelled.
- Where its `after` names a cancelled activity, it waits for whatever that one's `after` names, and so on
  through any that are cancelled too.

### When progress is refused
Progress is refused if it's malformed, if the forecast would pass minute 2^63 - 1, or if an activity:
- has a name that's unknown or repeated;
- started or ended later than `now`, ended without starting, or ended no later than it started;
- is cancelled, and has `started` or `ended`;
- is a contact, and has a `duration`, a `not_before` or a time other than its planned one;
- has started, though one of its waits isn't done. Once that's done, the broken wait is history.

## Exit codes
| Code | Meaning |
|-|-|
| 0 | It printed a report, or a forecast with no trouble. |
| 1 | The timeline is invalid or is overloaded already, or the progress is refused. |
| 2 | An option is wrong, or a file can't be read. |
| 3 | The old module failed, or the output can't be written. |
| 4 | It printed a forecast that has trouble. |

## Speed
With `--no-compare`, a report of 100,000 activities takes a second or two. A forecast of them takes about a
second, however much is missed or cancelled. The old module's waits grow with the square of the timeline, so
with the comparison, just 10,000 activities take about 8 seconds and 800 MB.

Equipment that has thousands of units, shared out in uneven amounts, is slower. **With very fine units, time
and memory grow with the square of the timeline,** in a forecast too. These runs are without the old module:

| Units | Each activity uses | Activities | A forecast | A report |
|-|-|-|-|-|
| 5,000, as in watts | 1 to 1,500 | 100,000 | 8 s, 0.9 GB | 10 s, 2.2 GB |
| 1,000,000, as in milliwatts | 1 to 300,000 | 20,000 | 5 s, 0.8 GB | 7 s, 1.7 GB |
| 1,000,000 | 1 to 300,000 | 40,000 | 21 s, 3.1 GB | 29 s, 6.8 GB |

A report takes more because it lists each unit's users, which in these runs is 450 MB to 1.8 GB of output.
Tens of thousands of kinds of equipment can be slow as well.

## What's proved
These rules are proved for every input. They're about the waits that were chosen, and other waits might do
better. For example, a contact can be missed while a unit that it wasn't given stands idle. A timing is
*allowed* if it obeys the waits, ends by the horizon, moves no contact and cuts nothing short.

**Reading the files**
- Reading a timeline or its progress can't panic, whatever is in the file.

**The waits**
- Every workable timeline gets waits. The search for them ends and doesn't panic, memory permitting. If it
  refuses a timeline, the equipment that it names really is overloaded at that minute.
- Any timing that obeys the waits stays within every equipment limit, even if activities run long.
- The original timeline is allowed, every `after` is kept, and the waits never form a circle.
- Every unit has one list of users, and each activity is listed for as many units as it uses. Each user
  of a unit waits for the one before it, directly or through others.
- Apart from its `after`, a contact is never given a wait for a movable activity that ends later than
  its cutoff, as worked out from those lists. Its `after`, or a contact that it waits for, can still
  make it follow one.
- The shares of equipment that decide between waits are added and compared exactly, however many units
  there are.

**Earliest and latest starts, and delays**
- The earliest starts together are an allowed timing, and so are the latest. No allowed timing starts
  anything outside them.
- The timing after a delay is allowed, starts nothing before its planned start and moves nothing further
  than it has to. A delay is only said not to fit if there's no such timing.
- The figures in "moves 2 others, 40 min in all" are those of such a timing, and none has lower ones.
- A delay that would miss a contact always names the first that's listed, however large the delay is.
- The contact in "would miss" is the late activity or has to follow it, and can't be on time if the
  waits are obeyed. "Would pass the horizon" means that obeying them always ends something past it.

**The comparison**
- Each new wait is an `after`, or is for an earlier user of the same equipment. So it's one of the
  old module's, if that does what SPEC.md says.
- If all the new waits follow from the old, no earliest start is later and no latest start is earlier. A
  delay that fitted with the old waits still fits, and moves nothing further than it did.
- The old waits are just those that the Python returned, along with each `after`.

**The forecast**
- Its waits are the report's if nothing is cancelled. Otherwise they're just the three kinds above, with
  an `after` followed through cancelled activities as the times are worked out. Finding them can't panic.
- Each state, start and end follows the rules above, and so does the minute at which a missed contact would
  start. Every contact that isn't cancelled keeps its planned times.
- Working out those times can't panic. Once the progress has been read as valid, it's only refused if no
  forecast follows the rules.
- From `now` on, a forecast asks no equipment for more units than it has, even when contacts are missed or
  activities are cancelled.
- Nothing can start or end sooner than forecast, and no missed contact can be kept, even by giving up
  other contacts. That assumes that, from `now` on, nothing runs short, nothing starts before its planned
  start or `not_before`, and each of the forecast's waits is obeyed, even through a contact that's given up.
- Cancelling more activities makes nothing else start or end later, loses no kept contact, and makes no
  contact missed by more, so long as there's still a forecast.
- A cancelled activity is never trouble, nothing is held by one, and no trouble is traced to one.
- The latest ends behind "Can slip" are worked back as described above, and can't overflow.
- With nothing reported at minute 0, everything is waiting at its planned times, and can slip just as
  far as the report says.
- A forecast never calls the old module.

## What's checked on each run
Nothing is proved about the Python. A run checks that its waits allow the original timeline and that each
new wait follows from them, and otherwise exits with 3 and no report. It's proved that no comparison is
printed without that check. The Python runs in a sandbox with no access to your files or the network.

The search's own answer is checked for safety too, though it's proved always to pass.

## What's only tested
- **Reading.** Tests show that the files and `--delay` are read as they were meant, which files are refused
  as invalid, and that a second `--progress` is refused.
- **Choosing the waits.** Tests show what each wait frees, and which are chosen of those that a contact's
  cutoff allows or a movable activity could have. They also show that no added wait follows from the others,
  though the waits may not be the fewest possible. src/choice_of_waits.tests compares them with a slow model,
  and src/best_wait.tests tries shares of every size that tie or nearly do.
- **The report.** Tests cover the printing, the subtraction that gives "Can slip", the totals, the choice of
  sample delays, the users in an overload's message, and that each list of names reads back in just one way.
  src/whole_report.tests compares every printed cell with a slow model, and test/large.py reads back reports
  of up to 100,000 activities.
- **The old module.** Tests show that the Python is told the right equipment, and makes each activity wait
  for just its earlier users.
- **The forecast.** Tests cover the printing, "Can slip", "Held by", "By" and "Traced to", and which
  activities a refusal names. They show that all the real trouble is listed, and that cancelling more never
  turns a forecast into a refusal. src/whole_forecast.tests compares every printed cell with a slow model.
- **The exit codes.** Each is tested, including 4 for a forecast that has trouble.
- **The speed.** test/growth.py checks that, with ordinary equipment, the time grows in step with the
  timeline, for forecasts too.

## Changing the program
NOTES.md has the rules that must always hold, and the finer ones that this page leaves out. These commands
prove the claims and run the tests:

    stet prove --thorough
    stet test --thorough --scripts

src/main.stet is the command. From there, src/threading.stet chooses the waits, src/obstacles.stet says what
stops a delay, src/forecast.stet makes a forecast, and src/remaining_waits.stet explains cancelling. The
owner's own cases are in src/known_*.tests.
