// Finds a contact's cutoff, which limits the waits that it's given. cutoff_rules.stet defines it.
import ./costless { costless_offers, costless_part, is_costless }
import ./cutoff_rules {
  every_cutoff_is_kept, follows_anyway, has_enough_by, is_within, keeps_cutoff, units_released,
}
import ./followers { Followers }
import ./needs {
  Need, are_all_complete, are_from_earlier_users, are_needs_of, can_be_met, is_offering, offered,
  released,
}
import ./network {
  Waits, are_among, awaits, awaits_by_first_step, have_same_past, lead_up, still_awaits,
}
import ./plan { Thread }
import ./timeline { Activity, Minutes, Timeline, Units }

part proofs/cutoffs

// The latest that a movable activity may end, if the newest is to be given a wait for it. For a
// contact, that's as soon as enough units of every kind are released, so that it's left the most
// room. Its waits have to be just its `after` so far.
pub fn find_cutoff(
  waits: Waits,
  followers: Followers,
  activities: [Activity],
  needs: [Need],
) -> Minutes {
  proved require lead_up(waits) and has_only_own_waits(activities, waits)
  proved require can_be_met(needs, waits.size - 1) and are_free(activities, waits.size - 1, needs)
  proved require followers.are_true_to(waits, waits.size - 1)
  claim never panics
  claim is_cutoff(activities, waits, needs, result)

  newest = activities[waits.size - 1]
  prove are_released(activities, waits, needs, newest.planned.start)
  if not newest.is_fixed { return newest.planned.start }

  var cutoff: Minutes = 0
  for position, costless in costless_offers(waits, followers, needs) {
    invariant every minute: Minutes {
      (cutoff <= minute) == every need in needs[..position] {
        need.units <= released(activities, waits, need.offers, minute)
      }
    }

    releases = find_releases(activities, needs[position], costless)
    proof releases_are_true(activities, waits, needs[position], costless, releases)
    cutoff = max(cutoff, first_minute_with(releases, costless.units))
  }

  cutoff
}

data Release { units: Units, minute: Minutes }

// An offer counts as released at minute 0 if it's costless already, or comes from a fixed contact.
fn find_releases(activities: [Activity], need: Need, costless: Need) -> List<Release> {
  proved require every offer in need.offers {
    if offer.last_user is some(user) { user < activities.size }
  }

  claim never panics
  claim are_releases_of(activities, need, costless, result)

  followed = Set.of(costless.last_users())
  need.offers.map(offer => Release {
    units: offer.units,
    minute: match offer.last_user {
      some(user) if not followed.has(user) and not activities[user].is_fixed =>
        activities[user].planned.end
      else => 0
    },
  })
}

// The earliest minute by which this many units are released.
fn first_minute_with(releases: [Release], units: Units) -> Minutes {
  proved require units <= releases.sum(release => release.units)
  claim never panics
  claim every minute: Minutes { (result <= minute) == (units <= units_by(releases, minute)) }

  in_order = releases.sorted_by(release => release.minute)
  var missing: Int = units
  for done, release in in_order {
    invariant 0 < missing and missing == units - in_order[..done].sum(each => each.units)

    if release.units >= missing {
      prove every minute: Minutes {
        (release.minute <= minute) == (units <= units_by(in_order, minute))
      } by {
        units_by_in_order(in_order, done, minute)
      }

      return release.minute
    }

    missing -= release.units
  }

  panic("too few units are released")
}
