// What's true of an activity's needs and their offers, for the claims of the search's steps.
part of needs

// There's one need for each kind of equipment that the activity uses.
pub spec fn are_needs_of(activity: Activity, needs: [Need]) -> Bool {
  (every need in needs { activity.uses.get(need.kind) == need.units })
    and (every kind, _ in activity.uses {
      any need in needs { need.kind == kind }
    })
    and every later, need in needs {
      every earlier in 0..later { needs[earlier].kind != need.kind }
    }
}

pub spec fn offered(offers: [Offer]) -> Int { offers.sum(offer => offer.units) }

pub spec fn is_offering(need: Need, user: Size) -> Bool {
  any offer in need.offers { offer.last_user == user }
}

// The offers are enough, and their users come before the activity at `at`.
pub spec fn can_be_met(needs: [Need], at: Int) -> Bool {
  every need in needs {
    need.units <= offered(need.offers) <= Int.max_value() and every offer in need.offers {
      if offer.last_user is some(user) { user < at }
    }
  }
}

// Each offer describes a thread of its own.
pub spec fn describe(offers: [Offer], threads: [Thread]) -> Bool {
  (every offer in offers {
    offer.thread < threads.size
      and offer.units == threads[offer.thread].units
      and offer.last_user == threads[offer.thread].activities.last()
  })
    and every later, offer in offers {
      every earlier in 0..later { offers[earlier].thread != offer.thread }
    }
}

pub spec fn describe_all(needs: [Need], threads: [List<Thread>]) -> Bool {
  every need in needs {
    need.kind < threads.size and describe(need.offers, threads[need.kind])
  }
}

spec fn is_earlier_user(activities: [Activity], at: Size, user: Size) -> Bool {
  user < at < activities.size
    and activities[user].planned.end <= activities[at].planned.start
    and share_equipment(activities[at], activities[user])
}

pub spec fn are_from_earlier_users(activities: [Activity], at: Size, offers: [Offer]) -> Bool {
  every offer in offers {
    if offer.last_user is some(user) { is_earlier_user(activities, at, user) }
  }
}

// A thread's last user was given its units, so it uses that equipment.
proof fn offers_are_from_earlier_users(
  timeline: Timeline,
  waits: Waits,
  need: Need,
  threads: [Thread],
) {
  require serve(timeline, waits, need.kind, threads), describe(need.offers, threads)
  claim every offer in need.offers {
    if offer.last_user is some(user) {
      user < waits.size and timeline.activities[user].uses.has(need.kind)
    }
  }
}

// How many of the offered units are released by `minute`, for the newest activity.
pub spec fn released(activities: [Activity], waits: Waits, offers: [Offer], minute: Int) -> Int {
  offers.sum(offer => {
    if is_released(activities, waits, waits.size - 1, offer.last_user, minute) {
      offer.units
    } else {
      0
    }
  })
}

// The offers leave out no unit that could count as released for the activity at `at`.
spec fn are_complete(activities: [Activity], at: Size, offers: [Offer], threads: [Thread]) -> Bool {
  every waits: Waits {
    every minute: Int {
      if waits.size == at + 1 {
        released(activities, waits, offers, minute)
          == units_released(activities, waits, threads, at, minute)
      }
    }
  }
}

pub spec fn are_all_complete(
  activities: [Activity],
  at: Size,
  needs: [Need],
  threads: [List<Thread>],
) -> Bool {
  every need in needs {
    need.kind < threads.size and are_complete(activities, at, need.offers, threads[need.kind])
  }
}
