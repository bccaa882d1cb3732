# Notes

## Rules that must always hold
1. As long as the waits are obeyed, no equipment is asked for more units than it has. That goes for a
   forecast too, from `now` on, even when contacts are missed or activities are cancelled.
2. The timeline that we came with is still allowed.
3. Nothing ends up waiting for itself, directly or through others.
4. A fixed contact never moves. A delay that would move one always says that it would miss a contact,
   and a forecast calls the contact missed.
5. The earliest and latest starts are true: each can be reached, and nothing outside them works.
6. A delay moves only what it has to, and never more than it did with the old module.
7. Apart from its `after`, a contact is never given a wait for a movable activity that ends later
   than its cutoff, which README.md defines.
8. In choosing a wait, equal shares are always a tie, and unequal ones never are.
9. Every list of names in the report can be read back in just one way.
10. Nothing is forecast later than the forecast's rules force, so a contact is only called missed if
    obeying the waits can't keep it.
11. With nothing reported at minute 0, the forecast is the plan, with the report's own "Can slip".
12. Cancelling does no harm. It never makes anything else later or loses a contact that would have been
    kept, and a cancelled activity is never trouble or given as the cause of any.

## Other rules
**The files**
- White space, at either end of a name, is whatever would make a name blank. That includes the no-break
  spaces, and those of no width: U+200B to U+200D, U+2060 and U+FEFF.
- A progress file is as strict as a timeline: `now` and `activities` are required, and a `null` or an
  unknown field is refused. A field that's overridden still has to be well formed.
- With `--progress`, both files are read before either is judged, so exit code 2 comes before 1.

**Choosing the waits**
- A unit that's released at one minute can be taken at that same minute.
- The waits are chosen one activity at a time. Within a contact's cutoff, and for every movable activity,
  the next wait is for whichever frees the largest share of what's still missing. Between equals it's for
  a fixed contact, then for the one that ends first, and then for the one that's listed first.
- A wait that the later choices make needless is dropped. Of the units that then need no more waits,
  an activity takes those whose last users are listed last.
- The cutoff limits a contact's own waits. If it waits for another contact, it follows whatever that
  one does, and may take those activities' units however late they end.

**The report**
- The table of units is printed for all equipment, however many units it has.
- The old module's "earlier users" are those that are planned to end by the activity's start.
- The old module has no limit on its time or memory.

**The forecast**
- If a started activity has several waits that aren't done, the refusal names the one that ends last.
- In a forecast, what a kept contact waits for has until that contact's start, however late things run
  after the contact. Once anything is cancelled, the next user of one of its units can leave it less,
  since the wait for a unit's nearest earlier user is kept even where it follows from the others.
- An activity that's done is still trouble if it ended past the horizon.
- A missed contact is passed over even by an activity whose `after` names it.
- A cancelled activity's planned start holds nothing up, so what waited for it may have started sooner.
- Nothing moves to a different unit because cancelling has freed it.
