# Reviews

## 2027-01-09, at af43e3e: no bug found

### What was tried, on the built program
- All 24 of the owner's cases pass.
- 3,000 drawn timelines and about 23,000 forecasts, against a model written for this review. It checked
  every cell of the tables, the exit codes, the names in refusals, the equipment limits and the cutoffs,
  and that cancelling one more activity harms nothing. It took the choice of waits, units and sample
  delays from the report.
- Odd input: names with commas, quotes, `=`, outer spaces, emoji and control characters; repeated keys;
  files that are empty, cut short, swapped, reached through a link or piped from the program itself;
  minutes and units of 2^63 - 1; `cancelled` with wrong values, and beside each other field.
- 100,000 activities in a dozen shapes. With up to 900 units, a forecast took at most 1.2 seconds.

### For the owner to decide
Each of these follows README.md or NOTES.md, but could hurt a controller.

1. **A cancelled activity still ties together two that share nothing.** This is the open question in
   NOTES.md.

       {"horizon": 120, "equipment": {"heater": 1, "antenna": 1}, "activities": [
         {"name": "bake", "start": 0, "duration": 30, "uses": {"heater": 1}},
         {"name": "calibrate", "start": 30, "duration": 20, "uses": {"heater": 1}},
         {"name": "pass", "start": 60, "duration": 20, "uses": {"antenna": 1},
          "after": ["calibrate"], "fixed": true}]}

       {"now": 10, "activities": [
         {"name": "bake", "started": 0, "duration": 90}, {"name": "calibrate", "cancelled": true}]}

   `pass` is missed by 30, traced to `bake`, though it needs no heater and its only `after` is cancelled.
   So cancelling doesn't save the contact, which is what the ticket wanted it for. If controllers run
   `pass` anyway, and report `"started": 60` at minute 65, they get exit code 1 and no forecast until
   `bake` is done. Should a cancelled activity pass on only the waits that equipment needs?

2. **A unit that's freed by cancelling isn't offered to a contact.** Take two antennas, with `a` planned
   for 0-30, `b` for 0-50 and the contact `pass` for 60-80, each using one. At minute 10, `a` has started
   at 0 with a duration of 90, and `b` is cancelled. `pass` is missed by 30, while the other antenna is
   idle all day. The owner asked for the waits to stay as chosen, but nothing tells controllers that
   the contact could be kept. Should the forecast say so?

3. **Equipment that's counted in fine units makes time and memory grow with the square of the timeline.**
   The owner accepted slow forecasts for thousands of units, but has seen only README.md's 11 seconds and
   850 MB, which isn't the worst. These are forecasts with nothing reported. Each activity lasts 5 to 40
   minutes, and starts up to 10 minutes after the last, or as soon after that as it fits.

   | Units | Each uses | Activities | Seconds | Memory |
   |-|-|-|-|-|
   | 5,000 | 1 to 1,500 | 100,000 | 9 | 0.9 GB |
   | 5,000 | 1 to 5,000 | 100,000 | 19 | 2.6 GB |
   | 1,000,000, as in milliwatts | 1 to 300,000 | 20,000 | 5 | 0.8 GB |
   | 1,000,000 | 1 to 300,000 | 40,000 | 22 | 3.1 GB |
   | 1,000,000 | 1 to 300,000 | 60,000 | 57 | 6.7 GB |

   At that rate 100,000 would take minutes and about 19 GB, which wasn't run. Very many kinds are slow
   too: 50,000 of one unit, each used once in each half of 100,000 activities, took 19 seconds. Do
   timelines like these have to be fast?

4. **Names that differ only by a trailing space look the same.** `"a"` and `"a "` are both accepted. They
   print alike under "Activity", and at the end of a list only the unseen space tells them apart. A unit
   used by just `"(spare) "` looks spare. Should such names be refused, or quoted?
