// Why the search finds the true cutoff, and why the waits that it allows are always enough.
part of threading

// The newest activity waits for just its `after`.
spec fn has_only_own_waits(activities: [Activity], waits: Waits) -> Bool {
  0 < waits.size <= activities.size and waits[waits.size - 1] == activities[waits.size - 1].after
}

spec fn are_free(activities: [Activity], at: Size, needs: [Need]) -> Bool {
  every need in needs { are_from_earlier_users(activities, at, need.offers) }
}

// How many of the offered units are released by `minute`, for the newest activity.
spec fn released(activities: [Activity], waits: Waits, offers: [Offer], minute: Int) -> Int {
  offers.sum(offer => {
    if is_released(activities, waits, waits.size - 1, offer.last_user, minute) {
      offer.units
    } else {
      0
    }
  })
}

spec fn are_released(activities: [Activity], waits: Waits, needs: [Need], minute: Int) -> Bool {
  every need in needs {
    need.units <= released(activities, waits, need.offers, minute)
  }
}

spec fn units_by(releases: [Release], minute: Int) -> Int {
  releases.sum(release => if release.minute <= minute { release.units } else { 0 })
}

spec fn are_releases_of(
  activities: [Activity],
  need: Need,
  costless: Need,
  releases: [Release],
) -> Bool {
  releases.size == need.offers.size and every position, offer in need.offers {
    releases[position].units == offer.units
      and releases[position].minute
        == if offer.last_user is some(user)
            and user < activities.size
            and not is_offering(costless, user)
            and not activities[user].is_fixed {
              activities[user].planned.end
            } else {
              0
            }
  }
}

proof fn releases_are_true(
  activities: [Activity],
  waits: Waits,
  need: Need,
  costless: Need,
  releases: [Release],
) {
  require lead_up(waits), has_only_own_waits(activities, waits)
  require are_from_earlier_users(activities, waits.size - 1, need.offers)
  require costless.offers == costless_part(waits, need),
    are_releases_of(activities, need, costless, releases)
  claim releases.sum(release => release.units) == offered(need.offers)
  claim every minute: Minutes {
    units_by(releases, minute) == released(activities, waits, need.offers, minute)
  }

  prove every user: Size {
    awaits(waits, waits.size - 1, user)
      == follows_anyway(waits, activities[waits.size - 1].after, user)
  } by {
    awaits_by_first_step(waits, waits.size - 1, user)
  }

  prove every offer in need.offers {
    if offer.last_user is some(user) {
      is_offering(costless, user) == awaits(waits, waits.size - 1, user)
    }
  }

  prove every minute: Minutes {
    units_by(releases, minute) == released(activities, waits, need.offers, minute)
  } by {
    prove every position, offer in need.offers {
      (releases[position].minute <= minute)
        == is_released(activities, waits, waits.size - 1, offer.last_user, minute)
    }
  }
}

// When the releases are in order, those that have happened by any minute come first.
proof fn units_by_in_order(releases: [Release], at: Size, minute: Int) {
  require at < releases.size
  require every later, release in releases {
    every earlier in 0..later { releases[earlier].minute <= release.minute }
  }

  claim if releases[at].minute <= minute {
    units_by(releases, minute) >= releases[..at + 1].sum(release => release.units)
  } else {
    units_by(releases, minute) <= releases[..at].sum(release => release.units)
  }

  prove units_by(releases, minute)
    == units_by(releases[..at], minute) + units_by(releases[at..], minute)
  prove units_by(releases, minute)
    == units_by(releases[..at + 1], minute) + units_by(releases[at + 1..], minute)
}

// Once no wait helps, each offer that was released by the cutoff is costless, or the need is met.
proof fn released_offers_will_do(
  activities: [Activity],
  own: Waits,
  waits: Waits,
  need: Need,
  cutoff: Int,
) {
  require lead_up(own),
    has_only_own_waits(activities, own),
    own.size == waits.size,
    are_among(own, waits)
  require need.units <= released(activities, own, need.offers, cutoff)
  require need.units <= offered(costless_part(waits, need)) or every offer in need.offers {
    if offer.last_user is some(user) and is_within(activities, user, cutoff) {
      is_costless(waits, offer)
    }
  }

  claim need.units <= offered(costless_part(waits, need))

  at = waits.size - 1
  prove every user: Size {
    if follows_anyway(own, activities[at].after, user) { awaits(waits, at, user) }
  } by {
    awaits_by_first_step(own, at, user)
    still_awaits(own, waits, at, user)
  }

  filter_sum(need.offers, offer => is_costless(waits, offer), offer => offer.units)
}
