// When each activity will start and end, given what has really happened.
import ./forecast_rules {
  are_cleared_by, blames_none_cancelled, clears_at, is_forecast_so_far, is_outlook_for, is_forecast,
  one_clears_at,
}
import ./progress { Status, is_possible }
import ./remaining_waits { RemainingWaits }
import ./timeline { Activity, Length, Minutes, Span, Timeline }

pub type State = done | running | waiting | missed | cancelled

// What's forecast for one activity. A cancelled one has an empty span, at the minute when its waits
// have ended or else now, and passes on to its waiters whatever holds it.
pub data Outlook {
  state: State,
  span: Span,
  held_by: Size? = none,
  missed_by: Minutes = 0,  // how late a missed contact would start
} where missed_by <= Int.max_value() - span.start

pub type Refusal =
  | out_of_turn(activity: Size, wait: Size)  // It has started, but that wait isn't done.
  | too_large(activity: Size)                // It would end after the largest minute.

pub fn Refusal.message(self, timeline: Timeline) -> Text {
  match self {
    :out_of_turn(at, wait) => {
      (name, other) = (timeline.activities[at].name, timeline.activities[wait].name)
      "\"{name}\" has started, but waits for \"{other}\", which isn't done"
    }
    :too_large(at) => "\"{timeline.activities[at].name}\" would end after minute {Int.max_value()}"
  }
}

pub fn make_forecast(remaining: RemainingWaits) -> List<Outlook> {
  claim never panics
  claim if succeeds { is_forecast(remaining, result) }
  claim if succeeds { blames_none_cancelled(result) }

  // It's only refused if no forecast follows the rules.
  claim every other: List<Outlook> {
    if is_forecast(remaining, other) { succeeds }
  }

  progress = remaining.progress
  var forecast = List<Outlook>()
  for at, activity in remaining.timeline.activities {
    invariant forecast.size == at and is_forecast_so_far(remaining, forecast)

    // This is why `last_wait` needn't look through the waits of what it passes over.
    invariant are_held_until_cleared(forecast, progress.now)
    invariant every other: List<Outlook> {
      if is_forecast(remaining, other) { clear_together(forecast, other) }
    }

    forecast.push(
      next_outlook(forecast, activity, remaining.waits[at], progress.statuses[at], progress.now)
    )
  }

  forecast
}

// The outlook for the first activity that has none yet.
fn next_outlook(
  earlier: [Outlook],
  activity: Activity,
  waits: [Size],
  status: Status,
  now: Minutes,
) -> Outlook {
  proved require activity.planned.start < activity.planned.end
    and is_possible(status, activity, now)
  proved require are_held_until_cleared(earlier, now)
    and every wait in waits { wait < earlier.size }
  claim never panics
  claim if succeeds {
    is_outlook_for(result, activity, status, now, waits, earlier)
      and is_held_until_cleared(result, earlier, now)
  }

  claim if succeeds and result.held_by is some(wait) {
    wait < earlier.size and earlier[wait].state is not :cancelled
  }

  claim every other: List<Outlook> {
    if earlier.size < other.size
        and clear_together(earlier, other)
        and is_outlook_for(other[earlier.size], activity, status, now, waits, other) {
      succeeds and clears_at(result) == clears_at(other[earlier.size])
    }
  }

  at = earlier.size

  // An activity is done if it has ended by now, and otherwise its forecast ends later.
  if status is :started(_, _) | :ended(_) and last_wait(earlier, waits, now) is some(wait) {
    fail Refusal.out_of_turn(at, wait)
  }

  match status {
    :ended(span) => Outlook { state: :done, span }
    :started(start, duration) => {
      span = span_from(start, duration, at)
      if span.end > now { return Outlook { state: :running, span } }
      if activity.is_fixed { return Outlook { state: :done, span } }
      Outlook { state: :running, span: Span { start, end: span_from(now, 1, at).end } }
    }
    :pending(not_before, duration) => {
      floor = max(activity.planned.start, max(now, not_before))
      held_by = last_wait(earlier, waits, floor)
      start = if held_by is some(wait) { earlier[wait].span.end } else { floor }
      if activity.is_fixed and start > activity.planned.start {
        missed_by = start - activity.planned.start
        return Outlook { state: :missed, span: activity.planned, held_by, missed_by }
      }

      Outlook { state: :waiting, span: span_from(start, duration, at), held_by }
    }
    :cancelled => {
      held_by = last_wait(earlier, waits, now)
      end = if held_by is some(wait) { earlier[wait].span.end } else { now }
      Outlook { state: :cancelled, span: Span { start: end, end }, held_by }
    }
  }
}

fn span_from(start: Minutes, duration: Length, at: Size) -> Span {
  Span { start, end: start.checked_add(duration) else fail Refusal.too_large(at) }
}

// The wait that ends last, if that's later than the floor. Between equals it's the one listed
// first.
//
// A missed contact or a cancelled activity is passed over, and stands for all of its own waits. But
// only the one that held it can matter. If none did, they're all done, and no floor is earlier than
// now. So nothing is looked through twice.
fn last_wait(forecast: [Outlook], waits: [Size], floor: Minutes) -> Size? {
  proved require every wait in waits { wait < forecast.size }
  proved require any now: Minutes { now <= floor and are_held_until_cleared(forecast, now) }
  claim never panics
  claim is_last(forecast, waits, floor, result)

  var last: Size? = none, last_end = floor
  for wait in waits {
    invariant last_end == if last is some(other) { forecast[other].span.end } else { floor }

    other = if forecast[wait].state is :missed | :cancelled {
      forecast[wait].held_by else continue
    } else {
      wait
    }

    end = forecast[other].span.end
    if end > last_end or (end == last_end and last is some(rival) and other < rival) {
      last = other
      last_end = end
    }
  }

  last
}

spec fn is_last(forecast: [Outlook], waits: [Size], floor: Minutes, last: Size?) -> Bool {
  match last {
    none => are_cleared_by(forecast, waits, floor)
    some(other) => other < forecast.size
      and forecast[other].state is not :missed | :cancelled
      and forecast[other].span.end > floor
      and are_cleared_by(forecast, waits, forecast[other].span.end)
      and one_clears_at(forecast, waits, forecast[other].span.end)
  }
}

// What's passed over clears when the wait that held it ends, or now if none did.
spec fn is_held_until_cleared(outlook: Outlook, forecast: [Outlook], now: Minutes) -> Bool {
  outlook.state is not :missed | :cancelled or match outlook.held_by {
    none => clears_at(outlook) == now
    some(other) => other < forecast.size
      and forecast[other].state is not :missed | :cancelled
      and forecast[other].span.end == clears_at(outlook)
  }
}

spec fn are_held_until_cleared(forecast: [Outlook], now: Minutes) -> Bool {
  every outlook in forecast { is_held_until_cleared(outlook, forecast, now) }
}

spec fn clear_together(forecast: [Outlook], other: [Outlook]) -> Bool {
  forecast.size <= other.size
    and every at, outlook in forecast { clears_at(outlook) == clears_at(other[at]) }
}
