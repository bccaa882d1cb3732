// When each activity will start and end, given what has really happened.
import ./forecast_rules {
  blames_none_cancelled, clears_at, is_first_clear_minute, is_forecast, is_forecast_so_far,
  is_outlook_for, never_runs,
}
import ./progress { Status, is_possible }
import ./remaining_waits { RemainingWaits }
import ./timeline { Activity, Length, Minutes, Span, Timeline }

// What's forecast for one activity.
pub type Outlook =
  | done(Span)
  | running(Span)
  | waiting(Span, held_by: Size?)
  | missed(planned: Span, Hold)  // The hold lasts past the contact's start.
  | cancelled(after: Hold)       // It's only a link, as remaining_waits.stet explains.

// How long an activity is held by its waits, and by which. It's held by none if they all end by the
// minute at which it could start anyway, and then `until` is that minute.
pub data Hold { until: Minutes, by: Size? = none }

// The "Start" and "End" that are printed.
pub fn Outlook.span(self) -> Span? {
  claim (result is none) == (self is :cancelled(_))

  match self {
    :done(span) | :running(span) | :waiting(span, _) | :missed(span, _) => span
    :cancelled(_) => none
  }
}

pub fn Outlook.held_by(self) -> Size? {
  match self {
    :waiting(_, held_by) => held_by
    :missed(_, hold) => hold.by
    :done(_) | :running(_) | :cancelled(_) => none
  }
}

pub type Refusal =
  | out_of_turn(activity: Size, wait: Size)  // It has started, but that wait isn't done.
  | too_large(activity: Size)                // It would end after the largest minute.

pub fn Refusal.message(self, timeline: Timeline) -> Text {
  match self {
    :out_of_turn(at, wait) => {
      (name, other) = (timeline.activities[at].name, timeline.activities[wait].name)
      "\"{name}\" has started, but waits for \"{other}\", which isn't done"
    }
    :too_large(at) => "\"{timeline.activities[at].name}\" would end after minute {Int.max_value()}"
  }
}

pub fn make_forecast(remaining: RemainingWaits) -> List<Outlook> {
  claim never panics
  claim if succeeds { is_forecast(remaining, result) }
  claim if succeeds { blames_none_cancelled(result) }

  // It's only refused if no forecast follows the rules.
  claim every other: List<Outlook> {
    if is_forecast(remaining, other) { succeeds }
  }

  progress = remaining.progress
  var forecast = List<Outlook>()
  for at, activity in remaining.timeline.activities {
    invariant forecast.size == at and is_forecast_so_far(remaining, forecast)

    // This is why `find_hold` needn't look past an activity that never runs.
    invariant are_holds_true(forecast, progress.now)
    invariant every other: List<Outlook> {
      if is_forecast(remaining, other) { clear_together(forecast, other) }
    }

    forecast.push(
      next_outlook(forecast, activity, remaining.waits[at], progress.statuses[at], progress.now)
    )
  }

  forecast
}

// The outlook for the first activity that has none yet.
fn next_outlook(
  earlier: [Outlook],
  activity: Activity,
  waits: [Size],
  status: Status,
  now: Minutes,
) -> Outlook {
  proved require activity.planned.start < activity.planned.end
    and is_possible(status, activity, now)
  proved require are_holds_true(earlier, now) and every wait in waits { wait < earlier.size }
  claim never panics
  claim if succeeds {
    is_outlook_for(result, activity, status, now, waits, earlier)
      and is_hold_true(result, earlier, now)
  }

  claim if succeeds and result.held_by() is some(wait) {
    wait < earlier.size and earlier[wait] is not :cancelled(_)
  }

  claim every other: List<Outlook> {
    if earlier.size < other.size
        and clear_together(earlier, other)
        and is_outlook_for(other[earlier.size], activity, status, now, waits, other) {
      succeeds and clears_at(result) == clears_at(other[earlier.size])
    }
  }

  at = earlier.size

  // An activity is done if it has ended by now, and otherwise its forecast ends later.
  if status is :started(_, _) | :ended(_) and find_hold(earlier, waits, now).by is some(wait) {
    fail Refusal.out_of_turn(at, wait)
  }

  match status {
    :ended(span) => :done(span)
    :started(start, duration) => {
      span = span_from(start, duration, at)
      if span.end > now { return :running(span) }
      if activity.is_fixed { return :done(span) }
      :running(Span { start, end: span_from(now, 1, at).end })
    }
    :pending(not_before, duration) => {
      hold = find_hold(earlier, waits, max(activity.planned.start, max(now, not_before)))
      if activity.is_fixed and hold.until > activity.planned.start {
        return :missed(activity.planned, hold)
      }

      :waiting(span_from(hold.until, duration, at), hold.by)
    }
    :cancelled => :cancelled(find_hold(earlier, waits, now))
  }
}

fn span_from(start: Minutes, duration: Length, at: Size) -> Span {
  Span { start, end: start.checked_add(duration) else fail Refusal.too_large(at) }
}

// How long these waits hold an activity that could otherwise start at the floor. Between waits that
// end together, it's held by the one listed first.
fn find_hold(forecast: [Outlook], waits: [Size], floor: Minutes) -> Hold {
  proved require every wait in waits { wait < forecast.size }
  proved require any now: Minutes { now <= floor and are_holds_true(forecast, now) }
  claim never panics
  claim is_first_clear_minute(forecast, waits, floor, result.until)
  claim if result.by is none { result.until == floor } else { result.until > floor }
  claim if result.by is some(other) { runs_until(forecast, other, result.until) }

  var last = Hold { until: floor }
  for wait in waits {
    // What never runs passes on its own hold, so nothing is looked through twice.
    hold = match forecast[wait] {
      :done(span) | :running(span) | :waiting(span, _) => Hold { until: span.end, by: wait }
      :missed(_, passed_on) | :cancelled(passed_on) => passed_on
    }

    other = hold.by else continue
    if hold.until > last.until
        or (hold.until == last.until and last.by is some(rival) and other < rival) {
      last = hold
    }
  }

  last
}

spec fn runs_until(forecast: [Outlook], at: Size, minute: Int) -> Bool {
  at < forecast.size and not never_runs(forecast[at]) and clears_at(forecast[at]) == minute
}

// A hold that's passed on lasts until the activity that it names ends, or until now if it names
// none.
spec fn is_hold_true(outlook: Outlook, forecast: [Outlook], now: Minutes) -> Bool {
  if outlook is :missed(_, hold) | :cancelled(hold) {
    if hold.by is some(other) { runs_until(forecast, other, hold.until) } else { hold.until == now }
  }
}

spec fn are_holds_true(forecast: [Outlook], now: Minutes) -> Bool {
  every outlook in forecast { is_hold_true(outlook, forecast, now) }
}

spec fn clear_together(forecast: [Outlook], other: [Outlook]) -> Bool {
  forecast.size <= other.size
    and every at, outlook in forecast { clears_at(outlook) == clears_at(other[at]) }
}
