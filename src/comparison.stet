// Why the new waits are never worse than the old module's.
import ./delays { Delay, spread, timing_after }
import ./network { Network, awaited_precedes, awaits, precedes }
import ./plan { Plan, share_equipment }
import ./timeline { Span }
import ./windows { earliest, is_no_later, latest }

// What SPEC.md says of the old module: each activity waits for all earlier users of its equipment.
pub spec fn freezes_order(network: Network) -> Bool {
  every at, activity in network.timeline.activities {
    every other, earlier in network.timeline.activities {
      if share_equipment(activity, earlier) and earlier.planned.end <= activity.planned.start {
        network.waits[at].has(other)
      }
    }
  }
}

// They're for the same timeline, and each threaded wait follows from the frozen ones.
pub spec fn is_as_loose(threaded: Network, frozen: Network) -> Bool {
  identical(threaded.timeline, frozen.timeline) and every at, others in threaded.waits {
    every other in others { awaits(frozen.waits, at, other) }
  }
}

// Any plan is as loose as any waits that fit the description, whether or not the Python is called.
pub proof fn plan_is_as_loose(plan: Plan, frozen: Network) {
  require identical(plan.network.timeline, frozen.timeline), freezes_order(frozen)
  claim is_as_loose(plan.network, frozen)
}

// The Python isn't proved to fit the description, so a run checks the waits that it really gave.
pub fn check_as_loose(threaded: Network, frozen: Network) -> Bool {
  proved require identical(threaded.timeline, frozen.timeline)
  claim result == is_as_loose(threaded, frozen)

  for at, others in threaded.waits {
    if not others.all(other => frozen.is_awaiting(at, other)) { return false }
  }

  true
}

pub proof fn allows_as_much(threaded: Network, frozen: Network) {
  require is_as_loose(threaded, frozen)
  claim every timing: List<Span> {
    if frozen.allows(timing) { threaded.allows(timing) }
  }

  prove every at, others in threaded.waits {
    every other in others { precedes(frozen.waits, other, at) }
  } by {
    awaited_precedes(frozen.waits, at, other)
  }
}

// **A delay never spreads further than with the old waits.** If it fitted then it fits now, and
// nothing starts later than it did.
pub proof fn delay_spreads_no_further(threaded: Network, frozen: Network, delay: Delay) {
  require is_as_loose(threaded, frozen), delay.activity < frozen.waits.size
  claim if timing_after(frozen, delay) returns before {
    is_no_later(timing_after(threaded, delay), before)
  }

  // The same goes for the figures in the report.
  claim if spread(frozen, delay) returns before {
    spread(threaded, delay).moved <= before.moved
      and spread(threaded, delay).minutes <= before.minutes
  }

  allows_as_much(threaded, frozen)
}

pub proof fn no_window_is_narrower(threaded: Network, frozen: Network) {
  require is_as_loose(threaded, frozen)
  claim is_no_later(earliest(threaded), earliest(frozen))
  claim is_no_later(latest(frozen), latest(threaded))

  allows_as_much(threaded, frozen)
}
