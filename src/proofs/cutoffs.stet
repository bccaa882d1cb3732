// Why the cutoff that's found is the true one, why the waits that it allows are always enough, and
// why a contact that has kept its cutoff still does, whatever the search goes on to choose.
part of cutoffs

// The newest activity waits for just its `after`.
pub spec fn has_only_own_waits(activities: [Activity], waits: Waits) -> Bool {
  0 < waits.size <= activities.size and waits[waits.size - 1] == activities[waits.size - 1].after
}

spec fn are_free(activities: [Activity], at: Size, needs: [Need]) -> Bool {
  every need in needs { are_from_earlier_users(activities, at, need.offers) }
}

pub spec fn are_released(activities: [Activity], waits: Waits, needs: [Need], minute: Int) -> Bool {
  every need in needs {
    need.units <= released(activities, waits, need.offers, minute)
  }
}

// Enough is released by the newest activity's start. For a contact, this is the first such minute.
spec fn is_cutoff(activities: [Activity], waits: Waits, needs: [Need], cutoff: Int) -> Bool {
  0 < waits.size <= activities.size
    and are_released(activities, waits, needs, activities[waits.size - 1].planned.start)
    and are_released(activities, waits, needs, cutoff)
    and if activities[waits.size - 1].is_fixed {
      every minute: Minutes {
        if are_released(activities, waits, needs, minute) { cutoff <= minute }
      }
    }
}

spec fn units_by(releases: [Release], minute: Int) -> Int {
  releases.sum(release => if release.minute <= minute { release.units } else { 0 })
}

spec fn are_releases_of(
  activities: [Activity],
  need: Need,
  costless: Need,
  releases: [Release],
) -> Bool {
  releases.size == need.offers.size and every position, offer in need.offers {
    releases[position].units == offer.units
      and releases[position].minute
        == if offer.last_user is some(user)
            and user < activities.size
            and not is_offering(costless, user)
            and not activities[user].is_fixed {
              activities[user].planned.end
            } else {
              0
            }
  }
}

proof fn releases_are_true(
  activities: [Activity],
  waits: Waits,
  need: Need,
  costless: Need,
  releases: [Release],
) {
  require lead_up(waits), has_only_own_waits(activities, waits)
  require are_from_earlier_users(activities, waits.size - 1, need.offers)
  require costless.offers == costless_part(waits, need),
    are_releases_of(activities, need, costless, releases)
  claim releases.sum(release => release.units) == offered(need.offers)
  claim every minute: Minutes {
    units_by(releases, minute) == released(activities, waits, need.offers, minute)
  }

  prove every user: Size {
    awaits(waits, waits.size - 1, user)
      == follows_anyway(waits, activities[waits.size - 1].after, user)
  } by {
    awaits_by_first_step(waits, waits.size - 1, user)
  }

  prove every offer in need.offers {
    if offer.last_user is some(user) {
      is_offering(costless, user) == awaits(waits, waits.size - 1, user)
    }
  }
}

// When the releases are in order, those that have happened by any minute come first.
proof fn units_by_in_order(releases: [Release], at: Size, minute: Int) {
  require at < releases.size
  require every later, release in releases {
    every earlier in 0..later { releases[earlier].minute <= release.minute }
  }

  claim if releases[at].minute <= minute {
    units_by(releases, minute) >= releases[..at + 1].sum(release => release.units)
  } else {
    units_by(releases, minute) <= releases[..at].sum(release => release.units)
  }
}

// Once no wait helps, each offer that was released by the cutoff is costless, or the need is met.
pub proof fn released_offers_will_do(
  activities: [Activity],
  own: Waits,
  waits: Waits,
  need: Need,
  cutoff: Int,
) {
  require lead_up(own),
    has_only_own_waits(activities, own),
    own.size == waits.size,
    are_among(own, waits)
  require need.units <= released(activities, own, need.offers, cutoff)
  require need.units <= offered(costless_part(waits, need)) or every offer in need.offers {
    if offer.last_user is some(user) and is_within(activities, user, cutoff) {
      is_costless(waits, offer)
    }
  }

  claim need.units <= offered(costless_part(waits, need))

  at = waits.size - 1
  prove every user: Size {
    if follows_anyway(own, activities[at].after, user) { awaits(waits, at, user) }
  } by {
    awaits_by_first_step(own, at, user)
    still_awaits(own, waits, at, user)
  }
}

// `own` has just the newest activity's `after`, and `waits` also has those that it was given.
pub proof fn newest_keeps_cutoff(
  timeline: Timeline,
  past: Waits,
  own: Waits,
  waits: Waits,
  needs: [Need],
  threads: [List<Thread>],
  cutoff: Minutes,
) {
  spec activities = timeline.activities
  spec at = past.size

  require every_cutoff_is_kept(activities, past, threads), at < activities.size
  require own == past + [activities[at].after], have_same_past(waits, own)
  require are_needs_of(activities[at], needs), are_all_complete(activities, at, needs, threads)
  require is_cutoff(activities, own, needs, cutoff)
  require every other in waits[at] {
    activities[at].after.has(other) or is_within(activities, other, cutoff)
  }

  claim every_cutoff_is_kept(activities, waits, threads)

  kept_by_same_waits(timeline, past, waits, threads)
  same_cutoff(timeline, own, waits, threads, at)
  prove every minute: Int {
    has_enough_by(activities, own, threads, at, minute)
      == are_released(activities, own, needs, minute)
  }
}

// The threads differ only in what was handed to the activities from `end` on.
pub spec fn have_same_history(threads: [Thread], other: [Thread], end: Int) -> Bool {
  every activities: List<Activity> {
    every waits: Waits {
      every at in 0..end + 1 {
        every minute: Int {
          units_released(activities, waits, threads, at, minute)
            == units_released(activities, waits, other, at, minute)
        }
      }
    }
  }
}

pub proof fn new_user_keeps_history(
  before: [Thread],
  threads: [Thread],
  position: Size,
  user: Size,
) {
  require position < before.size
  require threads.size == before.size and every each, thread in threads {
    thread.units == before[each].units
      and thread.activities
        == if each == position { before[each].activities + [user] } else { before[each].activities }
  }

  claim have_same_history(threads, before, user)
}

// The activities before `end` have the same waits in both, in any order.
spec fn agree_before(waits: Waits, more: Waits, end: Int) -> Bool {
  end <= waits.size and end <= more.size and every at in 0..end {
    (every other in waits[at] { more[at].has(other) })
      and every other in more[at] { waits[at].has(other) }
  }
}

proof fn awaits_alike(waits: Waits, more: Waits, at: Size, other: Size) {
  require agree_before(waits, more, at + 1)
  claim awaits(waits, at, other) == awaits(more, at, other)
  decreases max(at - other, 0)

  prove every waiter in other + 1..at { awaits(waits, at, waiter) == awaits(more, at, waiter) } by {
    awaits_alike(waits, more, at, waiter)
  }
}

// A cutoff doesn't depend on the contact's own waits, or on anything that's chosen later.
proof fn same_cutoff(
  timeline: Timeline,
  waits: Waits,
  more: Waits,
  threads: [List<Thread>],
  at: Size,
) {
  require at < timeline.activities.size, agree_before(waits, more, at)
  claim every minute: Int {
    has_enough_by(timeline.activities, waits, threads, at, minute)
      == has_enough_by(timeline.activities, more, threads, at, minute)
  }

  activities = timeline.activities
  prove every user: Size {
    every other in activities[at].after { awaits(waits, other, user) == awaits(more, other, user) }
  } by {
    awaits_alike(waits, more, other, user)
  }

  prove every minute: Int {
    every of_kind in threads {
      units_released(activities, waits, of_kind, at, minute)
        == units_released(activities, more, of_kind, at, minute)
    }
  }
}

pub proof fn kept_by_same_waits(
  timeline: Timeline,
  waits: Waits,
  more: Waits,
  threads: [List<Thread>],
) {
  require every_cutoff_is_kept(timeline.activities, waits, threads),
    agree_before(waits, more, waits.size)
  require more.size <= timeline.activities.size
  claim every at in 0..waits.size { keeps_cutoff(timeline.activities, more, threads, at) } by {
    same_cutoff(timeline, waits, more, threads, at)
  }
}

pub proof fn kept_by_same_history(
  timeline: Timeline,
  waits: Waits,
  before: [List<Thread>],
  threads: [List<Thread>],
) {
  require every_cutoff_is_kept(timeline.activities, waits, before), threads.size == before.size
  require every kind, of_kind in threads {
    have_same_history(of_kind, before[kind], waits.size - 1)
  }

  claim every_cutoff_is_kept(timeline.activities, waits, threads)
}
