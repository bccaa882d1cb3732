// What a contact's cutoff means, as claims state it. cutoffs.stet has the code that finds it.
import ./network { Waits, awaits }
import ./plan { Thread }
import ./timeline { Activity, Minutes, Timeline }

// During the search, only the first few activities have their waits.
pub spec fn every_cutoff_is_kept(
  activities: [Activity],
  waits: Waits,
  threads: [List<Thread>],
) -> Bool {
  every at in 0..waits.size { keeps_cutoff(activities, waits, threads, at) }
}

// A contact's cutoff is the earliest minute by which it has enough units. There is such a minute,
// and no movable activity that it's given a wait for ends after any of them.
pub spec fn keeps_cutoff(
  activities: [Activity],
  waits: Waits,
  threads: [List<Thread>],
  at: Size,
) -> Bool {
  at < waits.size <= activities.size
    and if activities[at].is_fixed {
      has_enough_by(activities, waits, threads, at, activities[at].planned.start)
        and every minute: Minutes {
          if has_enough_by(activities, waits, threads, at, minute) {
            every other in waits[at] {
              activities[at].after.has(other) or is_within(activities, other, minute)
            }
          }
        }
    }
}

// This cutoff allows a wait for the user.
pub spec fn is_within(activities: [Activity], user: Size, cutoff: Int) -> Bool {
  user < activities.size and (activities[user].is_fixed or activities[user].planned.end <= cutoff)
}

pub spec fn has_enough_by(
  activities: [Activity],
  waits: Waits,
  threads: [List<Thread>],
  at: Size,
  minute: Int,
) -> Bool {
  at < activities.size and every kind, units in activities[at].uses {
    kind < threads.size and units <= units_released(activities, waits, threads[kind], at, minute)
  }
}

// The units are taken as the activities listed before the one at `at` left them.
pub spec fn units_released(
  activities: [Activity],
  waits: Waits,
  threads: [Thread],
  at: Int,
  minute: Int,
) -> Int {
  threads.sum(thread => {
    if is_released(activities, waits, at, last_before(thread.activities, at), minute) {
      thread.units
    } else {
      0
    }
  })
}

pub spec fn last_before(users: [Size], at: Int) -> Size? {
  last = users.last() else return none
  if last < at { last } else { last_before(users[..users.size - 1], at) }
}

// Whether a unit with this last user counts as released by `minute`, for the activity at `at`.
pub spec fn is_released(
  activities: [Activity],
  waits: Waits,
  at: Int,
  last_user: Size?,
  minute: Int,
) -> Bool {
  last_user is not some(user)
    or (user < at < activities.size
      and activities[user].planned.end <= activities[at].planned.start
      and (activities[user].planned.end <= minute
        or activities[user].is_fixed
        or follows_anyway(waits, activities[at].after, user)))
}

pub spec fn follows_anyway(waits: Waits, after: [Size], user: Size) -> Bool {
  any other in after { other == user or awaits(waits, other, user) }
}
