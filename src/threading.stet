// Threads the activities through the units of equipment, in order of their planned starts.
//
// A unit costs an activity nothing if it's unused, or if its last user is already awaited, directly
// or through others. Waits are only added until enough units are like that. Nothing here is proved,
// since `Plan.checked` decides whether the outcome is safe.
import ./network { Network, Waits, mark_awaited }
import ./plan { Plan, Thread }
import ./timeline { Activity, Timeline, Units }

// The timeline itself asks for too much of this equipment, when this activity starts.
pub data Overload { kind: Size, activity: Size }

// What an activity uses of one kind of equipment, and the threads that are free when it starts.
data Need { kind: Size, units: Units, offers: List<Offer> }
data Offer { thread: Size, units: Units, last_user: Size? }

pub fn make_plan(take timeline: Timeline) -> Plan {
  claim if succeeds { identical(result.network.timeline, old timeline) }

  (waits, threads) = propose(timeline)
  network = Network.checked(timeline, waits) else panic("a new wait breaks the original timeline")
  Plan.checked(network, threads) else panic("the new waits don't protect the equipment")
}

fn propose(timeline: Timeline) -> (Waits, List<List<Thread>>) {
  var waits = Waits(), threads = List<List<Thread>>()
  for equipment in timeline.equipment {
    threads.push([Thread { units: equipment.units, activities: [] }])
  }

  for at, activity in timeline.activities {
    needs = find_needs(timeline.activities, at, threads)
    waits.push(activity.after)
    add_waits(edit waits, timeline.activities, needs)
    drop_needless_waits(edit waits, activity.after.size, needs)
    for need in costless_offers(waits, needs) { hand_over(edit threads[need.kind], need, at) }
  }

  (waits, threads)
}

fn find_needs(activities: [Activity], at: Size, threads: [List<Thread>]) -> List<Need> {
  var needs = List<Need>()
  for kind, units in activities[at].uses {
    var need = Need { kind, units, offers: [] }
    for position, thread in threads[kind] {
      last_user = thread.activities.last()
      if last_user is some(user) and activities[user].planned.end > activities[at].planned.start {
        continue
      }

      need.offers.push(Offer { thread: position, units: thread.units, last_user })
    }

    if need.shortfall() > 0 { fail Overload { kind, activity: at } }
    needs.push(need)
  }

  needs
}

fn Need.shortfall(self) -> Int { max(@units - @offers.sum(offer => offer.units), 0) }

// The newest activity's needs, with just the offers that its waits already make safe.
fn costless_offers(waits: Waits, needs: [Need]) -> List<Need> {
  at = waits.size - 1
  first = needs.flat_map(need => need.offers.filter_map(offer => offer.last_user)).min() else at
  is_awaited = mark_awaited(waits, first, at)
  needs.map(need => Need {
    kind: need.kind,
    units: need.units,
    offers: need.offers.filter(
      offer => offer.last_user is not some(user) or is_awaited[user - first]
    ),
  })
}

// Adds waits for the newest activity until all its needs are met.
fn add_waits(edit waits: Waits, activities: [Activity], needs: [Need]) {
  while most_useful_wait(activities, needs, costless_offers(waits, needs)) is some(user) {
    waits[waits.size - 1].push(user)
  }
}

// Chooses the user that frees the largest share of what's still missing, over all kinds of
// equipment, so that one wait can do for several. Between equals, a fixed contact is best, as it
// passes on no delay, and then the one that ends first, as it leaves the longest gap.
fn most_useful_wait(activities: [Activity], needs: [Need], costless: [Need]) -> Size? {
  var shares = Map<Size, F64>()
  for position, need in needs {
    missing = costless[position].shortfall()
    if missing == 0 { continue }

    var held = Map<Size, Int>()
    for offer in need.offers {
      if offer.last_user is some(user) { held.get_or_insert(user, 0) += offer.units }
    }

    for offer in costless[position].offers {
      if offer.last_user is some(user) { _ = held.swap_remove(user) }
    }

    for user, units in held {
      shares.get_or_insert(user, 0.0) += F64(min(units, missing)) / F64(missing)
    }
  }

  shares.keys().min_by(user => {
    (-shares[user], not activities[user].is_fixed, activities[user].planned.end, user)
  })
}

// A later choice can make an earlier one needless. The first `own` waits are the timeline's.
fn drop_needless_waits(edit waits: Waits, own: Size, needs: [Need]) {
  at = waits.size - 1
  for position in reverse own..waits[at].size {
    user = waits[at].remove(position)
    if costless_offers(waits, needs).any(need => need.shortfall() > 0) {
      waits[at].insert(position, user)
    }
  }
}

// Puts the activity on enough of the offered threads. It takes those that were used last, since
// the ones that have been idle longer cost other activities less.
fn hand_over(edit threads: List<Thread>, need: Need, at: Size) {
  var missing: Int = need.units
  for offer in reverse need.offers.sorted_by(
    offer => offer.last_user.map(user => Int(user)) else -1
  ) {
    if offer.units > missing {
      threads.insert(offer.thread + 1, Thread {
        ..threads[offer.thread],
        units: offer.units - missing,
      })

      threads[offer.thread].units = missing
    }

    threads[offer.thread].activities.push(at)
    missing -= threads[offer.thread].units
    if missing == 0 { return }
  }
}
