// Threads the activities through the units of equipment, in order of their planned starts.
//
// For each activity, the search:
// 1. finds what it needs, and the units that are free when it starts (needs.stet);
// 2. works out its cutoff, if it's a contact (cutoffs.stet);
// 3. adds the most useful wait that the cutoff allows (best_wait.stet), until enough of those units
//    need no more (costless.stet);
// 4. drops any wait that a later one has made needless, and hands the units over.
//
// `Plan.checked` decides whether the outcome is safe. The claims here show that it always passes,
// whichever wait is thought best.
import ./best_wait { most_useful_wait }
import ./costless { are_met, costless_offers, costless_offers_will_do, costless_part, is_costless }
import ./cutoff_rules { every_cutoff_is_kept, is_within }
import ./cutoffs {
  are_released, find_cutoff, has_only_own_waits, have_same_history, kept_by_same_history,
  kept_by_same_waits, new_user_keeps_history, newest_keeps_cutoff, released_offers_will_do,
}
import ./followers { Followers }
import ./needs { Need, can_be_met, describe, find_needs, is_offering, offered }
import ./network { Network, Waits, are_among, awaits, have_same_past, lead_up }
import ./overload { Overload, is_overloaded }
import ./plan {
  Plan, Thread, have_reasons, is_line, is_on, serve, serve_all, still_serve, units_given,
}
import ./timeline { Activity, Minutes, Timeline }

part proofs/threading

pub fn make_plan(take timeline: Timeline) -> Plan {
  // **Every workable timeline gets waits.**
  claim never panics
  claim terminates
  claim if fails Overload(overload) { is_overloaded(old timeline, overload) }
  claim if succeeds { identical(result.network.timeline, old timeline) }

  // **Apart from its `after`, no contact waits for a movable activity that ends after its cutoff.**
  claim if succeeds {
    every_cutoff_is_kept(result.network.timeline.activities, result.network.waits, result.threads)
  }

  (waits, threads) = propose(timeline)
  network = Network.checked(timeline, waits) else panic("a new wait breaks the original timeline")
  proof still_serve(network.timeline, waits, network.waits, threads)
  proof kept_by_same_waits(network.timeline, waits, network.waits, threads)
  Plan.checked(network, threads) else panic("the new waits don't protect the equipment")
}

fn propose(timeline: Timeline) -> (Waits, List<List<Thread>>) {
  claim never panics
  claim terminates
  claim if fails Overload(overload) { is_overloaded(timeline, overload) }
  claim if succeeds {
    result.0.size == timeline.activities.size
      and are_proper(timeline, result.0)
      and serve_all(timeline, result.0, result.1)
      and every_cutoff_is_kept(timeline.activities, result.0, result.1)
  }

  var waits = Waits(), threads = List<List<Thread>>()
  for kind, equipment in timeline.equipment {
    invariant threads.size == kind

    threads.push([Thread { units: equipment.units, activities: [] }])
  }

  var followers = Followers(timeline.activities.size)
  for at, activity in timeline.activities {
    invariant waits.size == at
      and are_proper(timeline, waits)
      and serve_all(timeline, waits, threads)

    // The marks stay true as waits are added.
    invariant followers.size() == timeline.activities.size and followers.are_true_to(waits, at)

    // Each contact so far keeps its cutoff, however its units are handed on later.
    invariant every_cutoff_is_kept(timeline.activities, waits, threads)

    needs = find_needs(timeline, waits, threads)
    followers.track_distant_users(waits, needs)
    spec past = waits
    waits.push(activity.after)
    spec own = waits
    cutoff = find_cutoff(waits, followers, timeline.activities, needs)
    add_waits(edit waits, followers, timeline.activities, needs, cutoff)
    drop_needless_waits(edit waits, followers, activity.after.size, needs)
    prove are_proper(timeline, waits) and are_among(past, waits)
    proof newest_keeps_cutoff(timeline, past, own, waits, needs, threads, cutoff)

    costless = costless_offers(waits, followers, needs)
    proof newest_has_no_units(timeline, past, waits, threads)
    proof costless_offers_will_do(activity, waits, needs, costless, threads)
    spec before = threads
    for done, need in costless {
      // Handing over adds and loses no kind of equipment.
      invariant threads.size == before.size
      invariant every kind, of_kind in threads {
        if any each in costless[..done] { each.kind == kind } {
          serve(timeline, waits, kind, of_kind)
        } else {
          of_kind == before[kind]
        }
      }

      hand_over(edit threads[need.kind], need, waits)
    }

    proof kept_by_same_history(timeline, waits, before, threads)
    followers.forget_replaced_users(waits, costless, threads)
  }

  (waits, threads)
}

// Adds waits for the newest activity until all its needs are met.
fn add_waits(
  edit waits: Waits,
  followers: Followers,
  activities: [Activity],
  needs: [Need],
  cutoff: Minutes,
) {
  proved require 0 < waits.size <= activities.size
    and lead_up(waits)
    and can_be_met(needs, waits.size - 1)
  proved require followers.are_true_to(waits, waits.size - 1)
  proved require has_only_own_waits(activities, waits)
    and are_released(activities, waits, needs, cutoff)
  claim never panics
  claim terminates
  claim have_same_past(waits, old waits) and lead_up(waits) and are_met(waits, needs)
  claim (old waits)[waits.size - 1].is_prefix_of(waits[waits.size - 1])
  claim every other in waits[waits.size - 1] {
    (old waits)[waits.size - 1].has(other)
      or (is_within(activities, other, cutoff) and any need in needs { is_offering(need, other) })
  }

  while most_useful_wait(activities, needs, costless_offers(waits, followers, needs), cutoff)
      is some(user) {
    decreases left_out(waits[waits.size - 1], waits.size)

    prove not awaits(waits, waits.size - 1, user)
    spec before = waits[waits.size - 1]
    waits[waits.size - 1].push(user)
    proof one_fewer_left(before, user, waits.size)
  }

  prove every need in needs { need.units <= offered(costless_part(waits, need)) } by {
    released_offers_will_do(activities, old waits, waits, need, cutoff)
  }
}

// A later choice can make an earlier one needless. The first `own` waits are the timeline's.
fn drop_needless_waits(edit waits: Waits, followers: Followers, own: Size, needs: [Need]) {
  proved require waits.size > 0 and lead_up(waits) and can_be_met(needs, waits.size - 1)
  proved require own <= waits[waits.size - 1].size and are_met(waits, needs)
  proved require followers.are_true_to(waits, waits.size - 1)
  claim never panics
  claim have_same_past(waits, old waits) and are_met(waits, needs)
  claim (old waits)[waits.size - 1][..own].is_prefix_of(waits[waits.size - 1])
  claim are_among(waits, old waits)

  at = waits.size - 1
  for position in reverse own..waits[at].size {
    spec before = waits
    user = waits[at].remove(position)
    if costless_offers(waits, followers, needs).any(need => need.shortfall() > 0) {
      waits[at].insert(position, user)
      prove waits == before
    }
  }
}

// Puts the activity on enough of the offered threads. It takes those that were used last, since
// the ones that have been idle longer cost other activities less.
fn hand_over(edit threads: List<Thread>, need: Need, waits: Waits) {
  spec newest = waits.size - 1
  proved require waits.size > 0
    and describe(need.offers, threads)
    and need.units <= offered(need.offers)
  proved require every offer in need.offers { is_costless(waits, offer) }
  proved require every thread in threads {
    is_line(waits, thread.activities) and not is_on(thread, newest)
  }

  claim never panics
  claim threads.sum(thread => thread.units) == (old threads).sum(thread => thread.units)
  claim every thread in threads { is_line(waits, thread.activities) }
  claim units_given(threads, newest) == need.units
  claim every other in 0..newest {
    units_given(threads, other) == units_given(old threads, other)
  }

  claim have_same_history(threads, old threads, newest)

  at = waits.size - 1
  offers = need.offers.sorted_by(offer => offer.last_user.map(user => Int(user)) else -1)
  prove describe(offers, threads)
  var missing: Int = need.units
  for left, offer in reverse offers {
    invariant 0 < missing <= offered(offers[..left])
    invariant threads.size == (old threads).size
      and every each in offers[..left] { threads[each.thread] == (old threads)[each.thread] }
    invariant units_given(threads, at) == need.units - missing
    invariant have_same_history(threads, old threads, at)

    if offer.units > missing {
      threads.insert(offer.thread + 1, Thread {
        ..threads[offer.thread],
        units: offer.units - missing,
      })

      threads[offer.thread].units = missing
    }

    spec before = threads
    threads[offer.thread].activities.push(at)
    proof new_user_keeps_history(before, threads, offer.thread, at)
    missing -= threads[offer.thread].units
    if missing == 0 { return }
  }
}
