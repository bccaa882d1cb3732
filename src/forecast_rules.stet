// The rules of a forecast, as claims state them, and what follows from them.
import ./forecast { Outlook }
import ./network { obeys }
import ./plan { Plan, is_unshared, units_in_use, unshared_threads_keep_limit }
import ./progress { Status }
import ./remaining_waits { RemainingWaits, turns_are_kept }
import ./timeline { Activity, Minutes, Span }

pub spec fn never_runs(outlook: Outlook) -> Bool { outlook is :missed(_, _) | :cancelled(_) }

// When an activity stops holding up those that wait for it. One that never runs takes no time, so
// a wait for a missed contact stands for all of that contact's own waits.
pub spec fn clears_at(outlook: Outlook) -> Minutes {
  match outlook {
    :done(span) | :running(span) | :waiting(span, _) => span.end
    :missed(_, hold) | :cancelled(hold) => hold.until
  }
}

spec fn are_cleared_by(forecast: [Outlook], waits: [Size], minute: Int) -> Bool {
  every wait in waits { wait < forecast.size and clears_at(forecast[wait]) <= minute }
}

// This is the first minute, from the floor on, by which all of the waits have cleared.
pub spec fn is_first_clear_minute(
  forecast: [Outlook],
  waits: [Size],
  floor: Int,
  minute: Int,
) -> Bool {
  floor <= minute
    and are_cleared_by(forecast, waits, minute)
    and (minute == floor or any wait in waits { clears_at(forecast[wait]) == minute })
}

// The outlook follows the rules, for an activity with this status and these waits.
pub spec fn is_outlook_for(
  outlook: Outlook,
  activity: Activity,
  status: Status,
  now: Minutes,
  waits: [Size],
  forecast: [Outlook],
) -> Bool {
  (not activity.is_fixed or status is :cancelled or outlook.span() == activity.planned)
    and match status {
      :ended(real) => are_cleared_by(forecast, waits, now) and outlook == :done(real)
      :started(start, duration) => are_cleared_by(forecast, waits, now)
        and outlook is :done(span) | :running(span)
        and span.start == start
        and (activity.is_fixed or span.end == max(start + duration, now + 1))
        and (outlook is :done(_)) == (span.end <= now)
      :pending(not_before, duration) => {
        floor = max(activity.planned.start, max(now, not_before))
        match outlook {
          :waiting(span, _) => is_first_clear_minute(forecast, waits, floor, span.start)
            and span.end == span.start + duration
          :missed(_, hold) => is_first_clear_minute(forecast, waits, floor, hold.until)
            and activity.is_fixed
            and hold.until > activity.planned.start
          :done(_) | :running(_) | :cancelled(_) => false
        }
      }
      :cancelled =>
        outlook is :cancelled(hold) and is_first_clear_minute(forecast, waits, now, hold.until)
    }
}

// The forecast may be of just the first few activities.
pub spec fn is_forecast_so_far(remaining: RemainingWaits, forecast: [Outlook]) -> Bool {
  progress = remaining.progress
  forecast.size <= remaining.waits.size and every at, outlook in forecast {
    activity = remaining.timeline.activities[at]
    is_outlook_for(
      outlook,
      activity,
      progress.statuses[at],
      progress.now,
      remaining.waits[at],
      forecast,
    )
  }
}

pub spec fn is_forecast(remaining: RemainingWaits, forecast: [Outlook]) -> Bool {
  forecast.size == remaining.waits.size and is_forecast_so_far(remaining, forecast)
}

// Nothing is held by a cancelled activity.
pub spec fn blames_none_cancelled(forecast: [Outlook]) -> Bool {
  every at, outlook in forecast {
    if outlook.held_by() is some(wait) { wait < at and forecast[wait] is not :cancelled(_) }
  }
}

// When each activity has its equipment. For one that never runs, that's an empty span.
pub spec fn times_in_use(forecast: [Outlook]) -> [Span] {
  forecast.map(outlook => match outlook {
    :done(span) | :running(span) | :waiting(span, _) => span
    :missed(_, hold) | :cancelled(hold) => Span { start: hold.until, end: hold.until }
  })
}

// **From now on, no equipment is asked for more units than it has.**
pub proof fn stays_within_limits(
  plan: Plan,
  remaining: RemainingWaits,
  forecast: [Outlook],
  kind: Size,
  minute: Minutes,
) {
  spec (timeline, progress) = (remaining.timeline, remaining.progress)

  require remaining.come_from(plan), is_forecast(remaining, forecast)
  require kind < timeline.equipment.size, minute >= progress.now

  claim units_in_use(timeline.activities, kind, times_in_use(forecast), minute)
    <= timeline.equipment[kind].units

  // The past may have broken the waits, but what's left of the day obeys them.
  rest = times_from(forecast, progress.now)
  prove obeys(remaining.waits, rest)
  prove every thread in plan.threads[kind] {
    every later in thread.activities {
      every earlier in thread.activities {
        if earlier < later and not progress.cancels(earlier) and not progress.cancels(later) {
          rest[earlier].end <= rest[later].start
        }
      }
    }
  } by {
    turns_are_kept(plan, remaining, thread, earlier, later)
  }

  // A cancelled user never runs, so no unit is shared.
  prove every thread in plan.threads[kind] { is_unshared(thread, rest, minute) }
  unshared_threads_keep_limit(plan.network, kind, plan.threads[kind], rest, minute)
  prove units_in_use(timeline.activities, kind, times_in_use(forecast), minute)
    == units_in_use(timeline.activities, kind, rest, minute)
}

// The part of each activity's time in use that's still to come.
pub spec fn times_from(forecast: [Outlook], now: Minutes) -> [Span] {
  times_in_use(forecast).map(span => Span { start: max(span.start, now), end: max(span.end, now) })
}

// A way for the day to go on, in which whatever hasn't started obeys its waits. Any contact that
// hasn't started may be given up, and then takes no time, as a cancelled activity does.
pub spec fn could_happen(remaining: RemainingWaits, timing: [Span]) -> Bool {
  progress = remaining.progress
  timing.size == remaining.waits.size and every at, span in timing {
    activity = remaining.timeline.activities[at]
    match progress.statuses[at] {
      :ended(real) => span == real
      :started(start, duration) => span.start == start
        and span.end >= start + duration
        and (activity.is_fixed or span.end > progress.now)
      :pending(not_before, duration) => span.start
          >= max(activity.planned.start, max(progress.now, not_before))
        and (every wait in remaining.waits[at] { timing[wait].end <= span.start })
        and (activity.is_fixed or span.end >= span.start + duration)
      :cancelled => span.start >= progress.now
        and every wait in remaining.waits[at] { timing[wait].end <= span.start }
    }
  }
}

// The forecast itself is one such way, with the missed contacts given up.
pub proof fn forecast_could_happen(remaining: RemainingWaits, forecast: [Outlook]) {
  require is_forecast(remaining, forecast)
  claim could_happen(remaining, times_in_use(forecast))
}

// **Nothing is forecast later than it has to be, and there's no way to keep a missed contact.**
pub proof fn is_no_later_than_forced(
  remaining: RemainingWaits,
  forecast: [Outlook],
  timing: [Span],
  at: Size,
) {
  require is_forecast(remaining, forecast), could_happen(remaining, timing)
  require at < forecast.size

  spec (activity, outlook) = (remaining.timeline.activities[at], forecast[at])
  claim if outlook.span() is some(span) {
    span.start <= timing[at].start
      and if activity.is_fixed { span == activity.planned } else { span.end <= timing[at].end }
  }

  claim if outlook is :missed(_, hold) { activity.planned.start < hold.until <= timing[at].start }

  // Whatever is after a cancelled activity is planned later than it was.
  claim if outlook is :cancelled(hold) { hold.until <= max(timing[at].end, activity.planned.start) }

  decreases at

  prove every wait in remaining.waits[at] {
    clears_at(forecast[wait]) <= max(timing[wait].end, activity.planned.start)
  } by {
    is_no_later_than_forced(remaining, forecast, timing, wait)
  }
}
