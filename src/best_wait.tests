import big
import random
import ./needs { Offer }
import ./samples { task }

// Each of the users holds some twelfths of what's missing, give or take a unit, so that shares
// often tie or nearly do. There may be a few units, or nearly as many as there can be.
fn draw_need(kind: Size, users: Size, edit rng: random.Rng) -> Need {
  step = [1, 1, 1_000_003, (1 << 31) + 1, Int.max_value() / 64][rng.below(5)]
  steps = [1, 2, 3, 4, 6, 12][rng.below(6)]
  var offers = List<Offer>()
  for user in 0..users {
    units = rng.below(steps + 1) * step + if rng.below(8) == 0 { rng.below(3) - 1 } else { 0 }
    if units > 0 {
      offers.push(Offer { thread: offers.size, units, last_user: user })
    }
  }

  Need { kind, units: steps * step, offers }
}

// The user's share, multiplied by all that's missing of every kind, so that it's a whole number.
fn scaled_share(needs: [Need], user: Size) -> big.Integer {
  var total = big.Integer.from_int(0)
  for need in needs {
    held = need.offers.first_where(offer => offer.last_user == user)?.units else 0
    var term = big.Integer.from_int(min(held, need.units))
    for other in needs.filter(each => each.kind != need.kind) { term = term.mul_int(other.units) }
    total = total.add(term)
  }

  total
}

test "the largest share wins, and only equal ones go to the first to end" (seed: Int) {
  var rng = random.new(seed)
  activities = [task(0, 40), task(0, 10), task(0, 30), task(0, 20)]
  for _ in 0..20 {
    needs = List.filled_by(1 + rng.below(5), kind => draw_need(kind, activities.size, edit rng))
    costless = needs.map(need => Need { ..need, offers: [] })
    chosen = most_useful_wait(activities, needs, costless, 40) else {
      expect needs.all(need => need.offers.is_empty())
      continue
    }

    for user, activity in activities {
      order = scaled_share(needs, chosen).compare(scaled_share(needs, user))
      expect order > 0 or (order == 0 and activities[chosen].planned.end <= activity.planned.end)
    }
  }
}
