// The rules of a forecast, as claims state them.
import ./forecast { Outlook }
import ./network { Network }
import ./progress { Progress, Status }
import ./timeline { Activity, Minutes }

// When an activity stops holding up those that wait for it. A missed contact takes no time, so it
// clears when it would have started. That's how it stands for all of its own waits.
pub spec fn clears_at(outlook: Outlook) -> Int {
  if outlook.state is :missed { outlook.span.start + outlook.missed_by } else { outlook.span.end }
}

pub spec fn are_cleared_by(forecast: [Outlook], waits: [Size], minute: Int) -> Bool {
  every wait in waits { wait < forecast.size and clears_at(forecast[wait]) <= minute }
}

pub spec fn one_clears_at(forecast: [Outlook], waits: [Size], minute: Int) -> Bool {
  any wait in waits { wait < forecast.size and clears_at(forecast[wait]) == minute }
}

pub spec fn follows_rules(
  outlook: Outlook,
  activity: Activity,
  status: Status,
  now: Minutes,
  waits: [Size],
  forecast: [Outlook],
) -> Bool {
  (state, span) = (outlook.state, outlook.span)
  (not activity.is_fixed or span == activity.planned) and match status {
    :ended(real) => are_cleared_by(forecast, waits, now) and state is :done and span == real
    :started(start, duration) => are_cleared_by(forecast, waits, now)
      and span.start == start
      and (activity.is_fixed or span.end == max(start + duration, now + 1))
      and if span.end <= now { state is :done } else { state is :running }
    :pending(not_before, duration) => {
      floor = max(activity.planned.start, max(now, not_before))
      start = span.start + outlook.missed_by
      floor <= start
        and are_cleared_by(forecast, waits, start)
        and (start == floor or one_clears_at(forecast, waits, start))
        and span.end == span.start + duration
        and if outlook.missed_by > 0 {
          state is :missed and activity.is_fixed
        } else {
          state is :waiting
        }
    }
  }
}

// The forecast may be of just the first few activities.
pub spec fn follow_rules(network: Network, progress: Progress, forecast: [Outlook]) -> Bool {
  progress.fits(network.timeline)
    and forecast.size <= network.waits.size
    and every at, outlook in forecast {
      activity = network.timeline.activities[at]
      follows_rules(
        outlook,
        activity,
        progress.statuses[at],
        progress.now,
        network.waits[at],
        forecast,
      )
    }
}

pub spec fn is_forecast(network: Network, progress: Progress, forecast: [Outlook]) -> Bool {
  forecast.size == network.waits.size and follow_rules(network, progress, forecast)
}
