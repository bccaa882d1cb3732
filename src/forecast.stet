// When each activity will start and end, given what has really happened.
import ./network { Network }
import ./progress { Progress, Status }
import ./timeline { Activity, Length, Minutes, Span }

pub type State = done | running | waiting | missed

// What's forecast for one activity.
pub data Outlook {
  state: State,
  span: Span,
  held_by: Size? = none,
  missed_by: Minutes = 0,  // how late a missed contact would start
}

pub type Refusal =
  | out_of_turn(activity: Size, wait: Size)  // It has started, but that wait isn't done.
  | too_large(activity: Size)                // It would end after the largest minute.

pub fn make_forecast(network: Network, progress: Progress) -> List<Outlook> {
  require progress.statuses.size == network.waits.size

  var forecast = List<Outlook>()
  for at, activity in network.timeline.activities {
    forecast.push(
      next_outlook(forecast, activity, network.waits[at], progress.statuses[at], progress.now)
    )
  }

  forecast
}

// The outlook for the first activity that has none yet.
fn next_outlook(
  earlier: [Outlook],
  activity: Activity,
  waits: [Size],
  status: Status,
  now: Minutes,
) -> Outlook {
  at = earlier.size

  // An activity is done if it has ended by now, and otherwise its forecast ends later.
  if status is not :pending(_, _) and last_wait(earlier, waits, now) is some(wait) {
    fail Refusal.out_of_turn(at, wait)
  }

  match status {
    :ended(span) => Outlook { state: :done, span }
    :started(start, duration) => {
      span = span_from(start, duration, at)
      if span.end > now { return Outlook { state: :running, span } }
      if activity.is_fixed { return Outlook { state: :done, span } }
      Outlook { state: :running, span: Span { start, end: span_from(now, 1, at).end } }
    }
    :pending(not_before, duration) => {
      floor = max(activity.planned.start, max(now, not_before))
      held_by = last_wait(earlier, waits, floor)
      start = if held_by is some(wait) { earlier[wait].span.end } else { floor }
      if activity.is_fixed and start > activity.planned.start {
        missed_by = start - activity.planned.start
        return Outlook { state: :missed, span: activity.planned, held_by, missed_by }
      }

      Outlook { state: :waiting, span: span_from(start, duration, at), held_by }
    }
  }
}

fn span_from(start: Minutes, duration: Length, at: Size) -> Span {
  Span { start, end: start.checked_add(duration) else fail Refusal.too_large(at) }
}

// The wait that ends last, if that's later than the floor. Between equals it's the one listed
// first.
//
// A missed contact stands for all of its own waits, but only the one that held it can matter. If
// none did, they're all done, and no floor is earlier than now. So nothing is looked through twice.
fn last_wait(forecast: [Outlook], waits: [Size], floor: Minutes) -> Size? {
  var last: Size? = none, last_end = floor
  for wait in waits {
    other = if forecast[wait].state is :missed {
      forecast[wait].held_by else continue
    } else {
      wait
    }

    end = forecast[other].span.end
    if end > last_end or (end == last_end and last is some(rival) and other < rival) {
      last = other
      last_end = end
    }
  }

  last
}
