// Why the search finds the true cutoff, and why the waits that it allows are always enough.
part of threading

// The newest activity waits for just its `after`.
spec fn has_only_own_waits(activities: [Activity], waits: Waits) -> Bool {
  0 < waits.size <= activities.size and waits[waits.size - 1] == activities[waits.size - 1].after
}

spec fn are_free(activities: [Activity], at: Size, needs: [Need]) -> Bool {
  every need in needs { are_from_earlier_users(activities, at, need.offers) }
}

spec fn are_released(activities: [Activity], waits: Waits, needs: [Need], minute: Int) -> Bool {
  every need in needs {
    need.units <= released(activities, waits, need.offers, minute)
  }
}

// Enough is released by the newest activity's start. For a contact, this is the first such minute.
spec fn is_cutoff(activities: [Activity], waits: Waits, needs: [Need], cutoff: Int) -> Bool {
  0 < waits.size <= activities.size
    and are_released(activities, waits, needs, activities[waits.size - 1].planned.start)
    and are_released(activities, waits, needs, cutoff)
    and if activities[waits.size - 1].is_fixed {
      every minute: Minutes {
        if are_released(activities, waits, needs, minute) { cutoff <= minute }
      }
    }
}

spec fn units_by(releases: [Release], minute: Int) -> Int {
  releases.sum(release => if release.minute <= minute { release.units } else { 0 })
}

spec fn are_releases_of(
  activities: [Activity],
  need: Need,
  costless: Need,
  releases: [Release],
) -> Bool {
  releases.size == need.offers.size and every position, offer in need.offers {
    releases[position].units == offer.units
      and releases[position].minute
        == if offer.last_user is some(user)
            and user < activities.size
            and not is_offering(costless, user)
            and not activities[user].is_fixed {
              activities[user].planned.end
            } else {
              0
            }
  }
}

proof fn releases_are_true(
  activities: [Activity],
  waits: Waits,
  need: Need,
  costless: Need,
  releases: [Release],
) {
  require lead_up(waits), has_only_own_waits(activities, waits)
  require are_from_earlier_users(activities, waits.size - 1, need.offers)
  require costless.offers == costless_part(waits, need),
    are_releases_of(activities, need, costless, releases)
  claim releases.sum(release => release.units) == offered(need.offers)
  claim every minute: Minutes {
    units_by(releases, minute) == released(activities, waits, need.offers, minute)
  }

  prove every user: Size {
    awaits(waits, waits.size - 1, user)
      == follows_anyway(waits, activities[waits.size - 1].after, user)
  } by {
    awaits_by_first_step(waits, waits.size - 1, user)
  }

  prove every offer in need.offers {
    if offer.last_user is some(user) {
      is_offering(costless, user) == awaits(waits, waits.size - 1, user)
    }
  }
}

// When the releases are in order, those that have happened by any minute come first.
proof fn units_by_in_order(releases: [Release], at: Size, minute: Int) {
  require at < releases.size
  require every later, release in releases {
    every earlier in 0..later { releases[earlier].minute <= release.minute }
  }

  claim if releases[at].minute <= minute {
    units_by(releases, minute) >= releases[..at + 1].sum(release => release.units)
  } else {
    units_by(releases, minute) <= releases[..at].sum(release => release.units)
  }
}

// Once no wait helps, each offer that was released by the cutoff is costless, or the need is met.
proof fn released_offers_will_do(
  activities: [Activity],
  own: Waits,
  waits: Waits,
  need: Need,
  cutoff: Int,
) {
  require lead_up(own),
    has_only_own_waits(activities, own),
    own.size == waits.size,
    are_among(own, waits)
  require need.units <= released(activities, own, need.offers, cutoff)
  require need.units <= offered(costless_part(waits, need)) or every offer in need.offers {
    if offer.last_user is some(user) and is_within(activities, user, cutoff) {
      is_costless(waits, offer)
    }
  }

  claim need.units <= offered(costless_part(waits, need))

  at = waits.size - 1
  prove every user: Size {
    if follows_anyway(own, activities[at].after, user) { awaits(waits, at, user) }
  } by {
    awaits_by_first_step(own, at, user)
    still_awaits(own, waits, at, user)
  }
}

// `own` has just the newest activity's `after`, and `waits` also has those that it was given.
proof fn newest_keeps_cutoff(
  timeline: Timeline,
  past: Waits,
  own: Waits,
  waits: Waits,
  needs: [Need],
  threads: [List<Thread>],
  cutoff: Minutes,
) {
  spec activities = timeline.activities
  spec at = past.size

  require every_cutoff_is_kept(activities, past, threads), at < activities.size
  require own == past + [activities[at].after], have_same_past(waits, own)
  require are_needs_of(activities[at], needs), are_all_complete(activities, at, needs, threads)
  require is_cutoff(activities, own, needs, cutoff)
  require every other in waits[at] {
    activities[at].after.has(other) or is_within(activities, other, cutoff)
  }

  claim every_cutoff_is_kept(activities, waits, threads)

  kept_by_same_waits(timeline, past, waits, threads)
  same_cutoff(timeline, own, waits, threads, at)
  prove every minute: Int {
    has_enough_by(activities, own, threads, at, minute)
      == are_released(activities, own, needs, minute)
  }
}
