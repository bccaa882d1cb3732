// The waits that a forecast goes by, and what cancelling does to them.
//
// With nothing cancelled, they're the plan's. Otherwise each cancelled activity is taken out of the
// plan's waits, and each of its units goes straight from the user before it to the user after it.
//
// All that's left of a cancelled activity is a link in the chains of `after`: whatever is after it
// is still after what it was after. Copying those waits to each such activity could take the square
// of the timeline, so the link stays, and a forecast passes through it in no time.
import ./network { Waits, are_valid_waits, original_is_allowed, precedes }
import ./plan { Plan, Thread, is_rising, users_are_in_order }
import ./progress { Progress }
import ./timeline { Timeline }

pub type RemainingWaits {
  pub readonly timeline: Timeline,
  pub readonly progress: Progress,
  pub readonly waits: Waits,
}
  claim @progress.fits(@timeline) and are_valid_waits(@timeline, @waits)

  // Only an `after` leads to or from a cancelled activity.
  claim every at, others in @waits {
    every other in others {
      @timeline.activities[at].after.has(other)
        or not (@progress.cancels(at) or @progress.cancels(other))
    }
  }

// These are the waits that the progress leaves of that plan's.
pub spec fn RemainingWaits.come_from(self, plan: Plan) -> Bool {
  identical(@timeline, plan.network.timeline)
    and if @progress.cancels_any() {
      every at, others in @waits {
        every other: Size { others.has(other) == remains(plan, @progress, at, other) }
      }
    } else {
      @waits == plan.network.waits
    }
}

// Whether the activity at `at` waits for `other`, once something is cancelled.
pub spec fn remains(plan: Plan, progress: Progress, at: Size, other: Size) -> Bool {
  at < plan.network.waits.size
    and (stays(plan, progress, at, other)
      or any of_kind in plan.threads { one_hands_over(of_kind, progress, other, at) })
}

// It's an `after`, or one of the plan's waits between two activities that aren't cancelled.
spec fn stays(plan: Plan, progress: Progress, at: Size, other: Size) -> Bool {
  at < plan.network.waits.size
    and (plan.network.timeline.activities[at].after.has(other)
      or (plan.network.waits[at].has(other)
        and not progress.cancels(at)
        and not progress.cancels(other)))
}

spec fn one_hands_over(threads: [Thread], progress: Progress, giver: Size, taker: Size) -> Bool {
  any thread in threads { hands_over(thread.activities, progress, giver, taker) }
}

// Both use the unit and aren't cancelled, but each of its users between them is.
pub spec fn hands_over(users: [Size], progress: Progress, giver: Size, taker: Size) -> Bool {
  giver < taker
    and users.has(giver)
    and users.has(taker)
    and not progress.cancels(giver)
    and not progress.cancels(taker)
    and every user in users {
      if giver < user < taker { progress.cancels(user) }
    }
}

pub fn find(plan: Plan, take progress: Progress) -> RemainingWaits {
  proved require progress.fits(plan.network.timeline)
  claim never panics
  claim result.come_from(plan) and result.progress == old progress

  waits = if progress.cancels_any() {
    without_cancelled(plan, progress)
  } else {
    plan.network.waits
  }

  RemainingWaits { timeline: plan.network.timeline, progress, waits }
}

fn without_cancelled(plan: Plan, progress: Progress) -> Waits {
  claim never panics
  claim are_valid_waits(plan.network.timeline, result)
  claim every at, others in result {
    every other: Size { others.has(other) == remains(plan, progress, at, other) }
  }

  var kept = List<Set<Size>>()
  for at, others in plan.network.waits {
    invariant kept.size == at and every done, own in kept {
      every other: Size { own.has(other) == stays(plan, progress, done, other) }
    }

    uncancelled = others.filter(other => not progress.cancels(at) and not progress.cancels(other))
    kept.push(Set.of(plan.network.timeline.activities[at].after + uncancelled))
  }

  spec own = kept
  for kind, of_kind in plan.threads {
    invariant kept.size == own.size and every at, others in kept {
      every other: Size {
        others.has(other)
          == (own[at].has(other)
            or any each in plan.threads[..kind] { one_hands_over(each, progress, other, at) })
      }
    }

    spec before = kept
    for done, thread in of_kind {
      invariant kept.size == before.size and every at, others in kept {
        every other: Size {
          others.has(other)
            == (before[at].has(other) or one_hands_over(of_kind[..done], progress, other, at))
        }
      }

      proof users_are_in_order(plan.network, thread.activities)
      add_handovers(edit kept, thread.activities, progress)
    }
  }

  prove every at, others in kept {
    every other in others { precedes(plan.network.waits, other, at) and other < at }
  } by {
    remaining_is_planned(plan, progress, at, other)
  }

  proof original_is_allowed(plan.network)
  kept.map(others => others.keys())
}

// Each user that isn't cancelled waits for the nearest earlier one that isn't.
fn add_handovers(edit waits: [Set<Size>], users: [Size], progress: Progress) {
  proved require is_rising(users) and every user in users { user < waits.size }
  claim never panics
  claim every at, others in waits {
    every other: Size {
      others.has(other) == ((old waits)[at].has(other) or hands_over(users, progress, other, at))
    }
  }

  var last: Size? = none
  for done, user in users {
    invariant if last is some(giver) { users[..done].has(giver) and not progress.cancels(giver) }
    invariant every each in users[..done] {
      progress.cancels(each) or (last is some(giver) and each <= giver)
    }

    invariant every at, others in waits {
      every other: Size {
        others.has(other)
          == ((old waits)[at].has(other)
            or (users[..done].has(at) and hands_over(users, progress, other, at)))
      }
    }

    if progress.cancels(user) { continue }
    if last is some(giver) { waits[user].add(giver) }
    last = user
  }
}

// No wait is new: each follows from the plan's.
proof fn remaining_is_planned(plan: Plan, progress: Progress, at: Size, other: Size) {
  require remains(plan, progress, at, other)
  claim other < at and precedes(plan.network.waits, other, at)

  prove every of_kind in plan.threads {
    every thread in of_kind {
      if hands_over(thread.activities, progress, other, at) {
        precedes(plan.network.waits, other, at)
      }
    }
  } by {
    users_are_in_order(plan.network, thread.activities)
  }
}

// The users of a unit that aren't cancelled still take it in turn.
pub proof fn turns_are_kept(
  plan: Plan,
  remaining: RemainingWaits,
  thread: Thread,
  earlier: Size,
  later: Size,
) {
  spec progress = remaining.progress

  require remaining.come_from(plan), any of_kind in plan.threads { of_kind.has(thread) }
  require earlier < later, thread.activities.has(earlier), thread.activities.has(later)
  require not progress.cancels(earlier), not progress.cancels(later)

  claim precedes(remaining.waits, earlier, later)

  decreases later - earlier

  users_are_in_order(plan.network, thread.activities)
  if thread.activities.first_where(user => earlier < user < later and not progress.cancels(user))
      is some(between) {
    turns_are_kept(plan, remaining, thread, earlier, between)
    turns_are_kept(plan, remaining, thread, between, later)
  } else if progress.cancels_any() {
    prove remains(plan, progress, later, earlier)
  }
}
