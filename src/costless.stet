// Which offers an activity can take with no more waits. A unit costs it nothing if it's unused, or
// if its last user is already awaited, directly or through others.
import ./followers { Followers }
import ./needs { Need, Offer, are_needs_of, can_be_met, describe_all, offered }
import ./network { Waits, awaits, lead_up, mark_awaited }
import ./plan { Thread }
import ./timeline { Activity }

pub spec fn is_costless(waits: Waits, offer: Offer) -> Bool {
  offer.last_user is not some(user) or awaits(waits, waits.size - 1, user)
}

pub spec fn costless_part(waits: Waits, need: Need) -> [Offer] {
  need.offers.filter(offer => is_costless(waits, offer))
}

spec fn are_costless_parts(waits: Waits, needs: [Need], parts: [Need]) -> Bool {
  parts.size == needs.size and every position, need in needs {
    parts[position].kind == need.kind
      and parts[position].units == need.units
      and parts[position].offers == costless_part(waits, need)
  }
}

pub spec fn are_met(waits: Waits, needs: [Need]) -> Bool {
  every need in needs { need.units <= offered(costless_part(waits, need)) }
}

// The newest activity's needs, with just the offers that its waits already make safe.
pub fn costless_offers(waits: Waits, followers: Followers, needs: [Need]) -> List<Need> {
  proved require waits.size > 0 and lead_up(waits) and can_be_met(needs, waits.size - 1)
  proved require followers.are_true_to(waits, waits.size - 1)
  claim never panics
  claim are_costless_parts(waits, needs, result)
  claim every need in result { offered(need.offers) <= Int.max_value() }

  at = waits.size - 1
  first = followers.look_back_limit(needs, at, waits[at].size)
  is_awaited = mark_awaited(waits, first, at)
  needs.map(need => Need {
    kind: need.kind,
    units: need.units,
    offers: need.offers.filter(offer => {
      user = offer.last_user else return true
      if user < first { followers.is_awaited(waits, user) } else { is_awaited[user - first] }
    }),
  })
}

pub proof fn costless_offers_will_do(
  activity: Activity,
  waits: Waits,
  needs: [Need],
  costless: [Need],
  threads: [List<Thread>],
) {
  require are_needs_of(activity, needs), describe_all(needs, threads)
  require are_met(waits, needs), are_costless_parts(waits, needs, costless)
  claim are_needs_of(activity, costless) and describe_all(costless, threads)
  claim every need in costless {
    need.units <= offered(need.offers) and every offer in need.offers { is_costless(waits, offer) }
  }
}
