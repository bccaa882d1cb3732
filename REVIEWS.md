# Reviews

## 2027-01-09, at af43e3e: no bug found

### What was tried, on the built program
- All 24 of the owner's cases pass.
- 3,000 drawn timelines and about 23,000 forecasts, against a model written for this review. It checked
  every cell of the tables, the exit codes, the names in refusals, the equipment limits and the cutoffs,
  and that cancelling one more activity harms nothing. It took the choice of waits, units and sample
  delays from the report.
- Odd input: names with commas, quotes, `=`, outer spaces, emoji and control characters; repeated keys;
  files that are empty, cut short, swapped, reached through a link or piped from the program itself;
  minutes and units of 2^63 - 1; `cancelled` with wrong values, and beside each other field.
- 100,000 activities in a dozen shapes. With up to 900 units, a forecast took at most 1.2 seconds.

### For the owner to decide
Each of these follows README.md or NOTES.md, but could hurt a controller.

1. **A cancelled activity still ties together two that share nothing.** This is the open question in
   NOTES.md.

       {"horizon": 120, "equipment": {"heater": 1, "antenna": 1}, "activities": [
         {"name": "bake", "start": 0, "duration": 30, "uses": {"heater": 1}},
         {"name": "calibrate", "start": 30, "duration": 20, "uses": {"heater": 1}},
         {"name": "pass", "start": 60, "duration": 20, "uses": {"antenna": 1},
          "after": ["calibrate"], "fixed": true}]}

       {"now": 10, "activities": [
         {"name": "bake", "started": 0, "duration": 90}, {"name": "calibrate", "cancelled": true}]}

   `pass` is missed by 30, traced to `bake`, though it needs no heater and its only `after` is cancelled.
   So cancelling doesn't save the contact, which is what the ticket wanted it for. If controllers run
   `pass` anyway, and report `"started": 60` at minute 65, they get exit code 1 and no forecast until
   `bake` is done. Should a cancelled activity pass on only the waits that equipment needs?

2. **A unit that's freed by cancelling isn't offered to a contact.** Take two antennas, with `a` planned
   for 0-30, `b` for 0-50 and the contact `pass` for 60-80, each using one. At minute 10, `a` has started
   at 0 with a duration of 90, and `b` is cancelled. `pass` is missed by 30, while the other antenna is
   idle all day. The owner asked for the waits to stay as chosen, but nothing tells controllers that
   the contact could be kept. Should the forecast say so?

3. **Equipment that's counted in fine units makes time and memory grow with the square of the timeline.**
   The owner accepted slow forecasts for thousands of units, but has seen only README.md's 11 seconds and
   850 MB, which isn't the worst. These are forecasts with nothing reported. Each activity lasts 5 to 40
   minutes, and starts up to 10 minutes after the last, or as soon after that as it fits.

   | Units | Each uses | Activities | Seconds | Memory |
   |-|-|-|-|-|
   | 5,000 | 1 to 1,500 | 100,000 | 9 | 0.9 GB |
   | 5,000 | 1 to 5,000 | 100,000 | 19 | 2.6 GB |
   | 1,000,000, as in milliwatts | 1 to 300,000 | 20,000 | 5 | 0.8 GB |
   | 1,000,000 | 1 to 300,000 | 40,000 | 22 | 3.1 GB |
   | 1,000,000 | 1 to 300,000 | 60,000 | 57 | 6.7 GB |

   At that rate 100,000 would take minutes and about 19 GB, which wasn't run. Very many kinds are slow
   too: 50,000 of one unit, each used once in each half of 100,000 activities, took 19 seconds. Do
   timelines like these have to be fast?

4. **Names that differ only by a trailing space look the same.** `"a"` and `"a "` are both accepted. They
   print alike under "Activity", and at the end of a list only the unseen space tells them apart. A unit
   used by just `"(spare) "` looks spare. Should such names be refused, or quoted?

## 2027-01-09, at a76d15f: one bug

### Bug: a tie between waits can go to the activity that ends last, and cost a contact

    {"horizon": 200, "equipment": {"heater": 11, "console": 3}, "activities": [
      {"name": "warm", "start": 0, "duration": 10, "uses": {"heater": 2, "console": 2}},
      {"name": "thaw", "start": 0, "duration": 20, "uses": {"heater": 4}},
      {"name": "bake", "start": 0, "duration": 60, "uses": {"heater": 5, "console": 1}},
      {"name": "burn", "start": 60, "duration": 20, "uses": {"heater": 6, "console": 2}},
      {"name": "pass", "start": 80, "duration": 20, "after": ["burn"], "fixed": true}]}

Run it with `--delay bake=1`.

**The right answer.** `burn` waits for `warm, thaw`, so `bake` can slip 140, and the delay "moves nothing
else". NOTES.md says that the next wait is for whichever frees the largest share of what's still missing,
and between equals for the one that ends first. `warm` frees 2/6 + 2/2 and `bake` frees 5/6 + 1/2. Both
are 4/3, so `warm` is chosen. Then `thaw` and `bake` each free the 4 heaters that are missing, and `thaw`
ends first.

**What the program did.** `burn` waits for `warm, bake`, so `bake` can slip 0, and the delay "would miss
pass". The forecast has the same wait. With this progress it calls `pass` missed by 1, traced to `bake`,
and exits with 4, where there should be no trouble:

    {"now": 10, "activities": [{"name": "warm", "started": 0, "ended": 10},
      {"name": "thaw", "started": 0}, {"name": "bake", "started": 0, "duration": 61}]}

The waits that it chooses still protect the equipment. They differed from NOTES.md's rule in 7 of the 6,000
timelines below, each time after a tie.

### What was tried, on the built program
This review looked at what the last one took from the report or left out. Nothing else was wrong.
- 6,000 drawn timelines, with up to 5 kinds of up to 20 units, against a model of the choice of waits
  that was written for this review. It also checked the totals, the sample delays' figures, that no added
  wait follows from the others, and in 1,200 of them the "Old waits" column.
- `--delay` with signs, zeros, the largest numbers, contacts, repeats, names like `-x` and `a=5`, and
  1,000 delays at once.
- The old module: 24 runs at once, equipment with names that aren't ASCII, an empty environment, a
  `freeze_order.py` in the current folder, and the program moved or reached through a link. Killing the
  Python gives exit code 3 and no report, and killing the program leaves nothing running.
- Files with a byte-order mark, CRLF, UTF-16 or a million open brackets, and closed standard streams.
- Reports of up to 100,000 activities in 20 shapes, with many kinds in one activity, many waits for one
  activity or long-idle units. Each took under 6 seconds with `--no-compare`. With the old module, 10,000
  took 5 to 21 seconds, and 20,000 took 23 seconds and 3.6 GB.

### For the owner to decide
The last review's four questions are still open. These two are new.

1. **A second `--progress` silently replaces the first.** For examples/orbit.json, a progress at minute 0
   that gives `ranging` a duration of 90 shows `north-pass` missed by 30. Add a second `--progress` that
   only cancels `dump-logs`, and there's no trouble, with exit code 0. The first file isn't read, and
   needn't exist. Since `--delay` can be repeated, controllers may expect the files to add up. Should a
   second one be refused?

2. **"Would pass the horizon" can hide a missed contact.** NOTES.md says that a delay names just one of
   the things that it runs into. For examples/orbit.json, `--delay ranging=205` "would miss north-pass",
   but `ranging=206` only "would pass the horizon", though it loses the contact too. Should a contact
   always be named first?
