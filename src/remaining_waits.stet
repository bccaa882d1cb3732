// The waits that a forecast goes by, which are the plan's unless something is cancelled.
import ./network { Network }
import ./plan { Plan }
import ./progress { Progress }

// Each `after` stays, even one for a cancelled activity, and those are the only waits that such an
// activity keeps. The forecast looks through it to them, which is far cheaper than giving a copy of
// them to each activity that's after it.
pub fn find(plan: Plan, progress: Progress) -> Network {
  proved require progress.fits(plan.network.timeline)

  if not progress.cancels_any() { return plan.network }

  var kept = List<Set<Size>>()
  for at, others in plan.network.waits {
    kept.push(
      Set.of(others.filter(other => not progress.cancels(at) and not progress.cancels(other)))
    )
  }

  for of_kind in plan.threads {
    for thread in of_kind { add_handovers(edit kept, thread.activities, progress) }
  }

  Network.checked(plan.network.timeline, kept.map(others => others.keys()))
    else panic("a unit's users are out of order")
}

// Each user that isn't cancelled waits for the nearest earlier one that isn't.
fn add_handovers(edit waits: [Set<Size>], users: [Size], progress: Progress) {
  var last: Size? = none
  for user in users {
    if progress.cancels(user) { continue }
    if last is some(giver) { waits[user].add(giver) }
    last = user
  }
}
