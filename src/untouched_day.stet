// With nothing reported at minute 0, the forecast is the plan, with the report's own "Can slip".
import ./forecast { Outlook }
import ./forecast_rules { is_forecast }
import ./latest_ends { are_worked_back }
import ./network { Network }
import ./progress { Progress }
import ./timeline { Span, Timeline }
import ./windows

pub spec fn is_untouched(timeline: Timeline, progress: Progress) -> Bool {
  progress.now == 0
    and progress.statuses.size == timeline.activities.size
    and every at, status in progress.statuses {
      status is :pending(0, duration) and duration == timeline.activities[at].planned.duration()
    }
}

pub spec fn is_as_planned(timeline: Timeline, forecast: [Outlook]) -> Bool {
  forecast.size == timeline.activities.size and every at, outlook in forecast {
    outlook.state is :waiting and outlook.span == timeline.activities[at].planned
  }
}

// **The plan follows the rules, so it isn't refused, and no other forecast does.**
pub proof fn forecast_is_the_plan(network: Network, progress: Progress, forecast: [Outlook]) {
  require is_untouched(network.timeline, progress)
  claim is_forecast(network, progress, network.timeline.activities.map(activity => {
    Outlook { state: :waiting, span: activity.planned }
  }))

  claim if is_forecast(network, progress, forecast) { is_as_planned(network.timeline, forecast) }

  if is_forecast(network, progress, forecast) {
    prove every at, outlook in forecast {
      outlook.state is :waiting and outlook.span == network.timeline.activities[at].planned
    }
  }
}

// **A movable activity can then slip just as far as the report says.**
pub proof fn can_slip_as_reported(network: Network, forecast: [Outlook], ends: [Int], at: Size) {
  require is_as_planned(network.timeline, forecast), are_worked_back(network, forecast, ends, 0)
  require at < forecast.size, not network.timeline.activities[at].is_fixed
  claim ends[at] - forecast[at].span.end
    == windows.latest(network)[at].start - network.timeline.activities[at].planned.start

  activities = network.timeline.activities
  prove every each, activity in activities { activity.planned.end <= ends[each] } by {
    ends_no_later(network, forecast, ends, network.timeline.original(), each)
  }

  // Ending everything at its latest end is allowed, so the report's latest is no earlier.
  timing = range_list(0, activities.size).map(each => {
    planned = activities[each].planned
    if activities[each].is_fixed {
      planned
    } else {
      Span { start: ends[each] - planned.duration(), end: ends[each] }
    }
  })

  prove network.allows(timing)

  // Nor is it later, since it's an allowed timing too.
  ends_no_later(network, forecast, ends, windows.latest(network), at)
}

proof fn ends_no_later(
  network: Network,
  forecast: [Outlook],
  ends: [Int],
  timing: [Span],
  at: Size,
) {
  require is_as_planned(network.timeline, forecast), are_worked_back(network, forecast, ends, 0)
  require network.allows(timing), at < forecast.size
  claim timing[at].end <= ends[at]
  decreases forecast.size - at

  prove every waiter in at + 1..forecast.size { timing[waiter].end <= ends[waiter] } by {
    ends_no_later(network, forecast, ends, timing, waiter)
  }
}
