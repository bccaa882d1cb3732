# Notes

## Open questions
- **The old Python module wasn't supplied.** The one here is written from SPEC.md's description.
  "All earlier users" is taken to mean those that are planned to end by the time the activity
  starts, since waiting for one that overlaps it would forbid the original timeline.
- **How few is "fewer waits"?** The waits are chosen one activity at a time. Each is one that the
  old module has too, but they may not be the fewest possible.
- **What is a delay?** It's taken to be one activity that starts late, while everything else starts
  as planned unless a wait pushes it.

## Rules that must always hold
1. However we shift things, as long as we obey the waits, no equipment is asked for more units than
   it has.
2. The timeline that we came with is still allowed.
3. Nothing ends up waiting for itself, directly or through others.
4. A fixed contact never moves. A delay that would move one is reported as not fitting.
5. The earliest and latest starts are true: each can be reached, and nothing outside them works.
6. A delay moves only what it has to, and never more than it did with the old module.

## Other rules
- Activities are listed by planned start, and in the file's order where they start together.
- A unit that's released at one minute can be taken at that same minute.
- Each sample delay is tried by itself, on the original timeline.
- A delay that runs into several things names just one of them.
- The totals count each `after`, and every wait that the old module gives, even one that follows
  from its others.
- The old module counts as failing, with exit code 3 and no report, if one of the new waits doesn't
  follow from its own. Rule 6 couldn't be promised against such waits.
