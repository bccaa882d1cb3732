# slip

Takes a workable timeline of spacecraft activities and chooses which have to wait for which, so that
the timeline can slip without overloading its antennas, heaters or consoles.

The old Python module made every activity wait for all earlier users of its equipment. `slip` threads
the activities through individual units instead, so each waits only for those that hand it a unit.
It still calls the old module, to show the difference. legacy/freeze_order.py stands in for that
module, which wasn't supplied. Given what has really happened so far, it forecasts the rest of the day.

## Running it
Building needs Python 3.11 or later and a C compiler. Keep tmp/main.foreign beside the program.

    stet build
    tmp/main examples/orbit.json
    tmp/main examples/orbit.json --delay ranging=20 --delay trim-burn=45
    tmp/main examples/orbit.json --progress examples/progress.json

The report has four tables: each activity's earliest and latest start and its waits, each unit's users,
the totals, and how sample delays spread. examples/orbit.txt has the whole report. In part:

    Activity       Planned  Earliest  Latest  Can slip  Waits for
    north-pass          70        70      70     fixed  ranging
    trim-burn           75        40     135        60  warm-tanks, load-commands

    In all    New waits  Old waits
    Waits            13         48
    Can slip        780        375

    Starts late    By  New waits                      Old waits
    warm-tanks     40  moves 1 other, 5 min in all    moves 3 others, 60 min in all
    ranging        25  moves nothing else             would miss north-pass

The totals count every wait that the old module gives, so its 48 include waits that follow from others.

"Can slip" is the latest start less the planned one. Activities that wait for one another share that
room. With no `--delay`, up to ten activities from across the timeline are each tried late by their
own duration. A delay that doesn't fit names the first listed contact that it would miss, however large
it is. "Would pass the horizon" is only for one that misses none.

Under "Waits for" and "Used in turn by", a name that has a comma, a `>` or a double quote is printed in
double quotes, with a backslash before each double quote and backslash in it. A unit that nothing uses
shows `(spare)`, and one whose only user has that name shows `"(spare)"`.

The old module's waits grow with the square of the timeline: 10,000 activities take about 8 seconds
and 800 MB. With `--no-compare`, which leaves it out, 100,000 take a second or two. Equipment with
thousands of units takes longer, since each unit's users are listed. With 5,000 watts shared out in
uneven amounts, 100,000 activities can take 13 seconds and 2 GB, and print 560 MB.

It exits with 1 if the timeline is invalid or is overloaded already, or the progress is refused, 2 for
a wrong option or a file that can't be read, 3 if the old module fails or the output can't be written,
and 4 if a forecast has trouble.

## The timeline
A JSON file, or `-` for standard input. Times are whole minutes from 0, and everything has to end by
`horizon`. `equipment` says how many units there are of each kind.

    {
      "horizon": 120,
      "equipment": {"antenna": 2, "heater": 1},
      "activities": [
        {"name": "warm", "start": 0, "duration": 30, "uses": {"heater": 1}},
        {"name": "pass", "start": 60, "duration": 20, "uses": {"antenna": 1},
         "after": ["warm"], "fixed": true}
      ]
    }

Names are unique, and can't begin or end with white space. An activity lasts at least a minute. The other
three fields are optional: `uses` gives the units that it holds throughout, `after` names what it has to
follow whatever the equipment, and `fixed` marks a contact that can't move.

Names that look alike in other ways are accepted. Two can differ by just a soft hyphen, the kind of space
inside them, or how an accent is encoded.

## Room before a contact
For a fixed contact, room comes before fewer waits. Apart from its `after`, it's given no wait for a
movable activity that's planned to end later than its *cutoff*. That's the earliest minute by which
enough units of every kind that it uses are released.

The units are taken as the activities listed before the contact left them, without any that are still
in use at its start. Each is released at the planned end of its last user. It counts as released at
minute 0 if it's unused, if its last user is a fixed contact, or if the contact follows that user anyway
through its `after`.

## Forecasting the rest of the day
`--progress FILE` prints a forecast in place of the report. The waits are those chosen for the timeline
alone, and the old module isn't called. One of the two files may be `-`. `--progress` can only be given
once, and not with `--delay`.

    {"now": 50, "activities": [
      {"name": "warm-camera", "started": 0, "ended": 42},
      {"name": "ranging", "started": 18, "duration": 60},
      {"name": "trim-burn", "not_before": 90}]}

An entry needs only its name, and whatever isn't listed hasn't started. `duration` replaces the planned
one, `started` overrides `not_before`, and `ended` overrides `duration`. Times may pass the horizon.
For examples/orbit.json, that progress gives, in part:

    Activity       State    Planned  Start  End  Can slip  Held by
    warm-camera    done           0      0   42
    ranging        running       10     18   78        62
    north-pass     missed        70     70   95     fixed  ranging
    trim-burn      waiting       75     90  110        45
    check-orbit    waiting      105    110  135        45  trim-burn

    Activity    Trouble  By  Traced to
    north-pass  missed    8  ranging

- `done`: it has ended, and keeps its real times.
- `running`: it ends after its duration, but no sooner than `now` + 1. A started contact ends as
  planned, and is `done` from that minute.
- `waiting`: it starts at the latest of its planned start, `now`, `not_before` and the ends of its waits.
- `missed`: a contact that would start late by that rule. It keeps its planned times and uses no
  equipment. In every rule here, a wait for it stands for all of its own waits instead.
- `cancelled`: its entry is like `{"name": "ranging", "cancelled": true}`. Anything that hasn't started
  can be cancelled, even a contact whose time has passed. It never runs, uses no equipment and is never
  trouble, and its row has only its planned start. Its `duration` and `not_before` are checked, but have
  no effect. `"cancelled": false` is the same as leaving it out.

Once anything is cancelled, an activity's waits, in every rule here, are just these:
- its own waits that aren't cancelled;
- for each of its units under "Used in turn by", the nearest earlier user that isn't cancelled;
- where its `after` names a cancelled activity, whatever that one's `after` names, and so on through any
  that are cancelled too.

Here "Can slip" is the latest end less the forecast end, and may be negative. Latest ends are worked back
through the waits from the horizon and the contacts that aren't missed or cancelled, with the forecast's
durations. "Held by" names the wait that ends last, if that's later than the planned start, `now` and
`not_before`. Between equals it's the one listed first.

The second table has each missed contact, with how late it would start, and each activity that ends
past the horizon, with how far. "Traced to" is where following "Held by" stops. Neither quotes names.

Progress is refused if it's malformed or the forecast passes minute 2^63 - 1, and for an activity:
- whose name is unknown or repeated;
- that started or ended later than `now`, ended without starting, or ended no later than it started;
- that's cancelled, and has `started` or `ended`;
- that's a contact, and has a `duration`, a `not_before` or a time other than its planned one;
- that has started, though one of its waits isn't done. Once that's done, the broken wait is history.

A forecast of 100,000 activities takes about a second, however much is missed or cancelled. Nearly all of
that is choosing the waits, so with the 5,000 watts above it can take 11 seconds and 850 MB.

## What's proved
Reading a timeline or its progress can't panic, whatever is in the file. The rest of reading them, such
as which files are refused as invalid, is only tested. So is printing the answers, including the
subtraction that gives "Can slip".

A timing is *allowed* if it obeys the waits, ends by the horizon, moves no contact and cuts nothing short.
The rules below are about the waits that were chosen, and other waits might do better. For example, a
contact can be missed while a unit that it wasn't given stands idle.

**The waits.**
- Every workable timeline gets waits. The search for them ends and doesn't panic, memory permitting. If it
  refuses a timeline, the equipment that it names really is overloaded at that minute.
- Any timing that obeys the waits stays within every equipment limit, even if activities run long.
- The original timeline is allowed, every `after` is kept, and the waits never form a circle.
- Every unit has one list of users, and each activity is listed for as many units as it uses. Each user
  of a unit waits for the one before it, directly or through others.
- Apart from its `after`, a contact is never given a wait for a movable activity that ends later than
  its cutoff, as worked out from those lists. Its `after`, or a contact that it waits for, can still
  make it follow one.
- The shares that decide between waits are added and compared exactly, however many units there are.
  Working out what each wait frees, and choosing by those shares, is only tested.

**Windows and delays.**
- The earliest starts together are an allowed timing, and so are the latest. No allowed timing starts
  anything outside them.
- The timing after a delay is allowed, starts nothing before its planned start and moves nothing further
  than it has to. A delay is only said not to fit if there's no such timing.
- The figures in "moves 2 others, 40 min in all" are those of such a timing, and none has lower ones.
- The contact in "would miss" is the late activity or has to follow it, and can't be on time if the
  waits are obeyed. "Would pass the horizon" means that obeying them always ends something past it.
- A delay that would miss a contact always names the first that's listed, however large the delay is.

**The comparison.**
- Each new wait is an `after`, or is for an earlier user of the same equipment. So it's one of the
  old module's, if that does what SPEC.md says.
- If all the new waits follow from the old, as each comparison checks, no window is narrower. A delay that
  fitted with the old waits still fits, and moves nothing further than it did.
- The old waits are just those that the Python returned, along with each `after`.

**The forecast.**
- Its waits are the report's if nothing is cancelled. Otherwise they're just the three kinds above, with
  an `after` followed through cancelled activities as the times are worked out. Finding them can't panic.
- Each state, start and end follows the rules above, and so does how late a missed contact would start.
  Every contact that isn't cancelled keeps its planned times.
- Working out those times can't panic. Once the progress has been read as valid, it's only refused if no
  forecast follows the rules.
- From `now` on, a forecast asks no equipment for more units than it has, even when contacts are missed or
  activities are cancelled.
- Nothing can start or end sooner than forecast, and no missed contact can be kept, even by giving up
  other contacts. That assumes that, from `now` on, nothing runs short, nothing starts before its planned
  start or `not_before`, and each of the forecast's waits is obeyed, even through a contact that's given up.
- Cancelling more activities makes nothing else start or end later, loses no kept contact, and makes no
  contact missed by more. That there's still a forecast, and not a refusal, is only tested.
- A cancelled activity is never trouble, nothing is held by one, and no trouble is traced to one. That all
  the real trouble is listed, and gives exit code 4, is only tested.
- The latest ends behind "Can slip" are worked back as described above, and can't overflow.
- With nothing reported at minute 0, everything is waiting at its planned times, and can slip just as
  far as the report says.
- The old module isn't called.

## What's checked on each run
Nothing is proved about the Python. A run checks that its waits allow the original timeline and that
each new wait follows from them, and otherwise exits with 3. It's proved that no comparison is printed
without that. The Python runs in a sandbox with no access to your files or the network.

The search's own answer is checked for safety too, though it's proved always to pass.

## What else is only tested
- That `--delay` is read as it was meant, which sample delays are chosen, and that a second `--progress`
  is refused.
- The totals, the list of users in an overload's message, the printing and the exit codes.
  src/whole_report.tests reads every cell back and compares it with a slow model, and test/large.py
  reads back reports of up to 100,000 activities.
- In a forecast, that "Held by", "By" and "Traced to" are right, and which activities a refusal names.
  src/whole_forecast.tests compares every printed cell with a slow model.
- That progress which cancels nothing prints what it did before activities could be cancelled.
- That each list of names reads back in just one way.
- That the Python is told the right equipment, and makes each activity wait for just its earlier users.
- Which of the waits that a cutoff allows are chosen, and which a movable activity gets.
  src/choice_of_waits.tests compares them with a slow model, and src/threading.tests tries shares of
  every size that tie or nearly do.
- That no added wait follows from the others. They may not be the fewest possible.
- The speed. test/growth.py checks that the time grows in step with the timeline, for forecasts too.
