// What the search's next activity needs of each kind of equipment, and the units that are on offer.
import ./cutoff_rules { is_released, units_released }
import ./network { Waits }
import ./overload { Overload, is_overloaded }
import ./plan { Thread, busy_units, busy_units_are_in_use, serve, serve_all, share_equipment }
import ./timeline { Activity, Timeline, Units }

part proofs/needs

// What an activity uses of one kind of equipment, and the threads that are free when it starts.
pub data Need { kind: Size, units: Units, offers: List<Offer> }
pub data Offer { thread: Size, units: Units, last_user: Size? }

// The needs of the first activity that has no waits yet.
pub fn find_needs(timeline: Timeline, waits: Waits, threads: [List<Thread>]) -> List<Need> {
  proved require waits.size < timeline.activities.size and serve_all(timeline, waits, threads)
  claim never panics
  claim if fails Overload(overload) { is_overloaded(timeline, overload) }
  claim if succeeds {
    are_needs_of(timeline.activities[waits.size], result)
      and can_be_met(result, waits.size)
      and describe_all(result, threads)
      and are_all_complete(timeline.activities, waits.size, result, threads)
      and every need in result {
        are_from_earlier_users(timeline.activities, waits.size, need.offers)
      }
  }

  at = waits.size
  var needs = List<Need>()
  uses = timeline.activities[at].uses
  for kind, units in uses {
    invariant every need in needs {
      uses.get(need.kind) == need.units and not _rest.has(need.kind)
    }

    need = Need { kind, units, offers: free_threads(timeline, at, threads[kind]) }
    proof busy_units_are_in_use(timeline, waits, kind, threads[kind])
    if need.shortfall() > 0 { fail Overload { kind, activity: at } }

    // This is why any wait that's added is one of the old module's.
    proof offers_are_from_earlier_users(timeline, waits, need, threads[kind])
    needs.push(need)
  }

  needs
}

fn free_threads(timeline: Timeline, at: Size, threads: [Thread]) -> List<Offer> {
  proved require at < timeline.activities.size
  proved require every thread in threads {
    every user in thread.activities { user < at }
  }

  claim never panics
  claim describe(result, threads)
  claim are_complete(timeline.activities, at, result, threads)
  claim every offer in result {
    if offer.last_user is some(user) {
      user < at and timeline.activities[user].planned.end <= timeline.activities[at].planned.start
    }
  }

  claim offered(result)
      + busy_units(threads, timeline.original(), timeline.activities[at].planned.start)
    == threads.sum(thread => thread.units)

  activities = timeline.activities
  var offers = List<Offer>()
  for position, thread in threads {
    last_user = thread.activities.last()
    if last_user is some(user) and activities[user].planned.end > activities[at].planned.start {
      continue
    }

    offers.push(Offer { thread: position, units: thread.units, last_user })
  }

  offers
}

pub fn Need.shortfall(self) -> Int {
  proved require offered(@offers) <= Int.max_value()
  claim never panics
  claim result == max(@units - offered(@offers), 0)

  max(@units - @offers.sum(offer => offer.units), 0)
}

pub fn Need.last_users(self) -> List<Size> { @offers.filter_map(offer => offer.last_user) }
