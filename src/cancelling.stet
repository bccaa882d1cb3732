// Cancelling an activity does no harm to the others.
import ./forecast { Outlook }
import ./forecast_rules { clears_at, is_forecast, times_from }
import ./network { obeys, precedes }
import ./plan { Plan }
import ./progress { Progress }
import ./remaining_waits { RemainingWaits, hands_over, turns_are_kept }

// `changed` is the same progress, but any number of the activities that haven't started are
// cancelled.
pub spec fn only_cancels(progress: Progress, changed: Progress) -> Bool {
  changed.now == progress.now
    and changed.statuses.size == progress.statuses.size
    and every at, status in progress.statuses {
      changed.statuses[at] == status
        or (status is :pending(_, _) and changed.statuses[at] is :cancelled)
    }
}

// **Nothing else starts or ends later, and a contact is only missed if it already was.**
pub proof fn harms_nothing(
  plan: Plan,
  remaining: RemainingWaits,
  loosened: RemainingWaits,
  forecast: [Outlook],
  revised: [Outlook],
  at: Size,
) {
  require only_cancels(remaining.progress, loosened.progress), at < forecast.size
  require remaining.come_from(plan), is_forecast(remaining, forecast)
  require loosened.come_from(plan), is_forecast(loosened, revised)

  claim if revised[at].span() is some(span) {
    forecast[at].span() is some(was) and span.start <= was.start and span.end <= was.end
  }

  claim if revised[at] is :missed(_, hold) {
    forecast[at] is :missed(_, was) and hold.until <= was.until
  }

  // A contact that's saved may clear later than when it was missed, but its waiters are planned
  // later still.
  claim clears_at(revised[at])
    <= max(clears_at(forecast[at]), remaining.timeline.activities[at].planned.end)

  decreases at

  rest = times_from(forecast, remaining.progress.now)
  prove obeys(remaining.waits, rest)
  prove every wait in loosened.waits[at] { rest[wait].end <= rest[at].start } by {
    adds_no_wait(plan, remaining, loosened, at, wait)
  }

  prove every wait in loosened.waits[at] {
    clears_at(revised[wait])
      <= max(clears_at(forecast[wait]), remaining.timeline.activities[at].planned.start)
  } by {
    harms_nothing(plan, remaining, loosened, forecast, revised, wait)
  }
}

// Each wait that remains follows from those that there were before.
proof fn adds_no_wait(
  plan: Plan,
  remaining: RemainingWaits,
  loosened: RemainingWaits,
  at: Size,
  wait: Size,
) {
  require only_cancels(remaining.progress, loosened.progress),
    at < loosened.waits.size,
    loosened.waits[at].has(wait)
  require remaining.come_from(plan), loosened.come_from(plan)
  claim precedes(remaining.waits, wait, at)

  prove every of_kind in plan.threads {
    every thread in of_kind {
      if hands_over(thread.activities, loosened.progress, wait, at) {
        precedes(remaining.waits, wait, at)
      }
    }
  } by {
    turns_are_kept(plan, remaining, thread, wait, at)
  }
}
