// With nothing reported at minute 0, the forecast is the plan, with the report's own "Can slip".
import ./forecast { Outlook }
import ./forecast_rules { is_forecast }
import ./latest_ends { are_worked_back }
import ./plan { Plan }
import ./progress { Progress }
import ./remaining_waits { RemainingWaits }
import ./timeline { Span, Timeline }
import ./windows

pub spec fn is_untouched(timeline: Timeline, progress: Progress) -> Bool {
  progress.now == 0
    and progress.statuses.size == timeline.activities.size
    and every at, status in progress.statuses {
      status is :pending(0, duration) and duration == timeline.activities[at].planned.duration()
    }
}

pub spec fn is_as_planned(timeline: Timeline, forecast: [Outlook]) -> Bool {
  forecast.size == timeline.activities.size and every at, outlook in forecast {
    outlook is :waiting(span, _) and span == timeline.activities[at].planned
  }
}

// **The plan follows the rules, so it isn't refused, and no other forecast does.**
pub proof fn forecast_is_the_plan(remaining: RemainingWaits, forecast: [Outlook]) {
  require is_untouched(remaining.timeline, remaining.progress)
  claim is_forecast(remaining, remaining.timeline.activities.map(activity => {
    Outlook.waiting(activity.planned, none)
  }))

  claim if is_forecast(remaining, forecast) { is_as_planned(remaining.timeline, forecast) }

  if is_forecast(remaining, forecast) {
    prove every at, outlook in forecast {
      outlook is :waiting(span, _) and span == remaining.timeline.activities[at].planned
    }
  }
}

// **A movable activity can then slip just as far as the report says.**
pub proof fn can_slip_as_reported(
  plan: Plan,
  remaining: RemainingWaits,
  forecast: [Outlook],
  ends: [Int],
  at: Size,
) {
  require remaining.come_from(plan), is_untouched(remaining.timeline, remaining.progress)
  require is_as_planned(remaining.timeline, forecast), are_worked_back(remaining, forecast, ends, 0)
  require at < forecast.size, not remaining.timeline.activities[at].is_fixed
  claim forecast[at].span() is some(span)
    and ends[at] - span.end
      == windows.latest(plan.network)[at].start - remaining.timeline.activities[at].planned.start

  activities = remaining.timeline.activities
  prove every each, activity in activities { activity.planned.end <= ends[each] } by {
    ends_no_later(plan, remaining, forecast, ends, remaining.timeline.original(), each)
  }

  // Ending everything at its latest end is allowed, so the report's latest is no earlier.
  timing = range_list(0, activities.size).map(each => {
    planned = activities[each].planned
    if activities[each].is_fixed {
      planned
    } else {
      Span { start: ends[each] - planned.duration(), end: ends[each] }
    }
  })

  prove plan.network.allows(timing)

  // Nor is it later, since it's an allowed timing too.
  ends_no_later(plan, remaining, forecast, ends, windows.latest(plan.network), at)
}

proof fn ends_no_later(
  plan: Plan,
  remaining: RemainingWaits,
  forecast: [Outlook],
  ends: [Int],
  timing: [Span],
  at: Size,
) {
  require remaining.come_from(plan), is_untouched(remaining.timeline, remaining.progress)
  require is_as_planned(remaining.timeline, forecast), are_worked_back(remaining, forecast, ends, 0)
  require plan.network.allows(timing), at < forecast.size
  claim timing[at].end <= ends[at]
  decreases forecast.size - at

  prove every waiter in at + 1..forecast.size { timing[waiter].end <= ends[waiter] } by {
    ends_no_later(plan, remaining, forecast, ends, timing, waiter)
  }
}
