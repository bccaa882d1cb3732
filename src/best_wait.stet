// Which wait the search adds next, by the share of what's missing that each would free.
import ./cutoff_rules { is_within }
import ./needs { Need, can_be_met, is_offering, offered }
import ./share { Share }
import ./timeline { Activity, Minutes }

// Chooses the user that frees the largest share of what's still missing, over all kinds of
// equipment, so that one wait can do for several. Between equals, a fixed contact is best, as it
// passes on no delay, and then the one that ends first, as it leaves the longest gap.
pub fn most_useful_wait(
  activities: [Activity],
  needs: [Need],
  costless: [Need],
  cutoff: Minutes,
) -> Size? {
  proved require costless.size == needs.size and can_be_met(needs, activities.size)
  proved require every need in costless { offered(need.offers) <= Int.max_value() }
  claim never panics
  claim if result is some(user) {
    is_within(activities, user, cutoff) and any position, need in needs {
      is_offering(need, user) and not is_offering(costless[position], user)
    }
  }

  claim if result is none {
    every position, need in needs { no_wait_helps(activities, need, costless[position], cutoff) }
  }

  var shares = Map<Size, Share>()
  for position, need in needs {
    invariant every user, _ in shares {
      is_within(activities, user, cutoff) and any done, each in needs {
        is_offering(each, user) and not is_offering(costless[done], user)
      }
    }

    invariant if shares.is_empty() {
      every done in 0..position {
        no_wait_helps(activities, needs[done], costless[done], cutoff)
      }
    }

    missing = costless[position].shortfall()
    if missing == 0 { continue }

    held = held_back(need, costless[position])
    for user, units in held {
      invariant if shares.is_empty() {
        (every done in 0..position {
          no_wait_helps(activities, needs[done], costless[done], cutoff)
        })
          and every other, _ in held {
            _rest.has(other) or not is_within(activities, other, cutoff)
          }
      }

      if not activities[user].is_fixed and activities[user].planned.end > cutoff { continue }
      edit share = shares.get_or_insert(user, Share.zero())
      share = share.plus(min(units, missing), missing)
    }
  }

  var largest = Share.zero(), best: Size? = none
  for user, share in shares {
    invariant if best is some(other) { shares.has(other) }
    invariant best is not none or every other, _ in shares { _rest.has(other) }

    if best is some(rival) {
      order = share.compare(largest)
      if order < 0 or (order == 0 and tie_rank(activities, rival) < tie_rank(activities, user)) {
        continue
      }
    }

    largest = share
    best = user
  }

  best
}

// The need is met already, or all of its offers that the cutoff allows are costless.
spec fn no_wait_helps(activities: [Activity], need: Need, costless: Need, cutoff: Int) -> Bool {
  costless.units <= offered(costless.offers) or every offer in need.offers {
    if offer.last_user is some(user) and is_within(activities, user, cutoff) {
      is_offering(costless, user)
    }
  }
}

fn tie_rank(activities: [Activity], user: Size) -> (Bool, Minutes, Size) {
  (not activities[user].is_fixed, activities[user].planned.end, user)
}

// The units that would become costless by waiting for each user.
fn held_back(need: Need, costless: Need) -> Map<Size, Int> {
  proved require offered(need.offers) <= Int.max_value()
  claim never panics
  claim every _, units in result { units >= 0 }
  claim every user: Size {
    result.has(user) == (is_offering(need, user) and not is_offering(costless, user))
  }

  var held = Map<Size, Int>()
  for done, offer in need.offers {
    invariant every _, units in held { 0 <= units <= offered(need.offers[..done]) }
    invariant every user: Size {
      held.has(user) == any each in need.offers[..done] { each.last_user == user }
    }

    if offer.last_user is some(user) { held.get_or_insert(user, 0) += offer.units }
  }

  for done, offer in costless.offers {
    invariant every user: Size {
      held.has(user)
        == (is_offering(need, user)
          and not any each in costless.offers[..done] { each.last_user == user })
    }

    if offer.last_user is some(user) { _ = held.swap_remove(user) }
  }

  held
}
