// The rules of a forecast, as claims state them, and what follows from them.
import ./forecast { Outlook }
import ./network { obeys }
import ./plan { Plan, is_unshared, units_in_use, unshared_threads_keep_limit }
import ./progress { Status }
import ./remaining_waits { RemainingWaits, turns_are_kept }
import ./timeline { Activity, Minutes, Span }

// When an activity stops holding up those that wait for it. A missed contact takes no time, so it
// clears when it would have started. That's how it stands for all of its own waits. A cancelled
// activity does the same, by its empty span.
pub spec fn clears_at(outlook: Outlook) -> Int {
  if outlook.state is :missed { outlook.span.start + outlook.missed_by } else { outlook.span.end }
}

pub spec fn are_cleared_by(forecast: [Outlook], waits: [Size], minute: Int) -> Bool {
  every wait in waits { wait < forecast.size and clears_at(forecast[wait]) <= minute }
}

pub spec fn one_clears_at(forecast: [Outlook], waits: [Size], minute: Int) -> Bool {
  any wait in waits { wait < forecast.size and clears_at(forecast[wait]) == minute }
}

pub spec fn is_outlook_for(
  outlook: Outlook,
  activity: Activity,
  status: Status,
  now: Minutes,
  waits: [Size],
  forecast: [Outlook],
) -> Bool {
  (state, span) = (outlook.state, outlook.span)
  (not activity.is_fixed or status is :cancelled or span == activity.planned) and match status {
    :ended(real) => are_cleared_by(forecast, waits, now) and state is :done and span == real
    :started(start, duration) => are_cleared_by(forecast, waits, now)
      and span.start == start
      and (activity.is_fixed or span.end == max(start + duration, now + 1))
      and if span.end <= now { state is :done } else { state is :running }
    :pending(not_before, duration) => {
      floor = max(activity.planned.start, max(now, not_before))
      start = span.start + outlook.missed_by
      floor <= start
        and are_cleared_by(forecast, waits, start)
        and (start == floor or one_clears_at(forecast, waits, start))
        and span.end == span.start + duration
        and if outlook.missed_by > 0 {
          state is :missed and activity.is_fixed
        } else {
          state is :waiting
        }
    }
    :cancelled => state is :cancelled
      and now <= span.start == span.end
      and are_cleared_by(forecast, waits, span.end)
      and (span.end == now or one_clears_at(forecast, waits, span.end))
  }
}

// The forecast may be of just the first few activities.
pub spec fn is_forecast_so_far(remaining: RemainingWaits, forecast: [Outlook]) -> Bool {
  progress = remaining.progress
  forecast.size <= remaining.waits.size and every at, outlook in forecast {
    activity = remaining.timeline.activities[at]
    is_outlook_for(
      outlook,
      activity,
      progress.statuses[at],
      progress.now,
      remaining.waits[at],
      forecast,
    )
  }
}

pub spec fn is_forecast(remaining: RemainingWaits, forecast: [Outlook]) -> Bool {
  forecast.size == remaining.waits.size and is_forecast_so_far(remaining, forecast)
}

// Nothing is held by a cancelled activity.
pub spec fn blames_none_cancelled(forecast: [Outlook]) -> Bool {
  every at, outlook in forecast {
    if outlook.held_by is some(wait) { wait < at and forecast[wait].state is not :cancelled }
  }
}

// When each activity has its equipment. A missed contact never does, and nor does an empty span.
pub spec fn times_in_use(forecast: [Outlook]) -> [Span] {
  forecast.map(outlook => if outlook.state is :missed {
    Span { start: 0, end: 0 }
  } else {
    outlook.span
  })
}

// **From now on, no equipment is asked for more units than it has.**
pub proof fn stays_within_limits(
  plan: Plan,
  remaining: RemainingWaits,
  forecast: [Outlook],
  kind: Size,
  minute: Minutes,
) {
  spec (timeline, progress) = (remaining.timeline, remaining.progress)

  require remaining.come_from(plan), is_forecast(remaining, forecast)
  require kind < timeline.equipment.size, minute >= progress.now

  claim units_in_use(timeline.activities, kind, times_in_use(forecast), minute)
    <= timeline.equipment[kind].units

  // The past may have broken the waits, but what's left of the day obeys them.
  rest = forecast.map(outlook => part_from(outlook, progress.now))
  prove obeys(remaining.waits, rest)
  prove every thread in plan.threads[kind] {
    every later in thread.activities {
      every earlier in thread.activities {
        if earlier < later and not progress.cancels(earlier) and not progress.cancels(later) {
          rest[earlier].end <= rest[later].start
        }
      }
    }
  } by {
    turns_are_kept(plan, remaining, thread, earlier, later)
  }

  // A cancelled user never runs, so no unit is shared.
  prove every thread in plan.threads[kind] { is_unshared(thread, rest, minute) }
  unshared_threads_keep_limit(plan.network, kind, plan.threads[kind], rest, minute)
  prove units_in_use(timeline.activities, kind, times_in_use(forecast), minute)
    == units_in_use(timeline.activities, kind, rest, minute)
}

pub spec fn part_from(outlook: Outlook, now: Minutes) -> Span {
  end = max(clears_at(outlook), now)
  Span { start: if outlook.state is :missed { end } else { max(outlook.span.start, now) }, end }
}

// A way for the day to go on, in which whatever hasn't started obeys its waits. Any contact that
// hasn't started may be given up, and then takes no time, as a cancelled activity does.
pub spec fn could_happen(remaining: RemainingWaits, timing: [Span]) -> Bool {
  progress = remaining.progress
  timing.size == remaining.waits.size and every at, span in timing {
    activity = remaining.timeline.activities[at]
    match progress.statuses[at] {
      :ended(real) => span == real
      :started(start, duration) => span.start == start
        and span.end >= start + duration
        and (activity.is_fixed or span.end > progress.now)
      :pending(not_before, duration) => span.start
          >= max(activity.planned.start, max(progress.now, not_before))
        and (every wait in remaining.waits[at] { timing[wait].end <= span.start })
        and (activity.is_fixed or span.end >= span.start + duration)
      :cancelled => span.start >= progress.now
        and every wait in remaining.waits[at] { timing[wait].end <= span.start }
    }
  }
}

// The forecast itself is one such way, with the missed contacts given up.
pub proof fn forecast_could_happen(remaining: RemainingWaits, forecast: [Outlook]) {
  require is_forecast(remaining, forecast)
  claim could_happen(remaining, forecast.map(outlook => {
    if outlook.state is :missed { part_from(outlook, remaining.progress.now) } else { outlook.span }
  }))
}

// **Nothing is forecast later than it has to be, and there's no way to keep a missed contact.**
pub proof fn is_no_later_than_forced(
  remaining: RemainingWaits,
  forecast: [Outlook],
  timing: [Span],
  at: Size,
) {
  require is_forecast(remaining, forecast), could_happen(remaining, timing)
  require at < forecast.size

  spec (activity, outlook) = (remaining.timeline.activities[at], forecast[at])
  claim if remaining.progress.statuses[at] is :cancelled {
    // It has no times of its own, and whatever waits for it is planned later than it was.
    clears_at(outlook) <= max(timing[at].end, activity.planned.start)
  } else if activity.is_fixed {
    outlook.span.start <= timing[at].start and outlook.span == activity.planned
  } else {
    outlook.span.start <= timing[at].start and outlook.span.end <= timing[at].end
  }

  claim if outlook.state is :missed {
    activity.planned.start < activity.planned.start + outlook.missed_by <= timing[at].start
  }

  decreases at

  prove every wait in remaining.waits[at] {
    clears_at(forecast[wait]) <= max(timing[wait].end, activity.planned.start)
  } by {
    is_no_later_than_forced(remaining, forecast, timing, wait)
  }
}
