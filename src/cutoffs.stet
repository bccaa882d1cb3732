// What a contact's cutoff means, for the search's claims. Nothing here is run.
import ./network { Waits, awaits }
import ./timeline { Activity }

// Whether a unit with this last user counts as released by `minute`, for the activity at `at`.
pub spec fn is_released(
  activities: [Activity],
  waits: Waits,
  at: Int,
  last_user: Size?,
  minute: Int,
) -> Bool {
  last_user is not some(user)
    or (user < at < activities.size
      and activities[user].planned.end <= activities[at].planned.start
      and (activities[user].planned.end <= minute
        or activities[user].is_fixed
        or follows_anyway(waits, activities[at].after, user)))
}

pub spec fn follows_anyway(waits: Waits, after: [Size], user: Size) -> Bool {
  any other in after { other == user or awaits(waits, other, user) }
}
