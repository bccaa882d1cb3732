// How late each activity of a forecast could end, without more trouble.
import ./forecast { Outlook }
import ./forecast_rules { clears_at, is_forecast }
import ./remaining_waits { RemainingWaits }

// Works back through the waits from the horizon and the contacts that are kept, with the forecast's
// durations. It stops at whatever has started, so an end means nothing for an activity that's done.
// For a missed contact or a cancelled activity, it's when its own waits have to end.
pub fn work_back(remaining: RemainingWaits, forecast: [Outlook]) -> List<Int> {
  proved require is_forecast(remaining, forecast)
  claim never panics
  claim are_worked_back(remaining, forecast, result, 0)
  claim every at, end in result { end - clears_at(forecast[at]) >= -Int.max_value() }

  var ends: List<Int> = List.filled(forecast.size, remaining.timeline.horizon)
  for at, outlook in reverse forecast {
    invariant are_worked_back(remaining, forecast, ends, at)
    invariant every each, end in ends { end - clears_at(forecast[each]) >= -Int.max_value() }

    latest_start = match outlook.state {
      :done | :running => continue
      :missed | :cancelled => ends[at]
      :waiting if remaining.timeline.activities[at].is_fixed => outlook.span.start
      :waiting => ends[at] - outlook.span.duration()
    }

    spec before = ends
    for done, wait in remaining.waits[at] {
      invariant ends.size == before.size and every each, end in ends {
        end
          == if remaining.waits[at][..done].has(each) {
            min(before[each], latest_start)
          } else {
            before[each]
          }
      }

      ends[wait] = min(ends[wait], latest_start)
    }
  }

  ends
}

// The minute by which an activity needs its waits to end.
pub spec fn needs_waits_by(
  remaining: RemainingWaits,
  outlook: Outlook,
  is_fixed: Bool,
  end: Int,
) -> Int {
  match outlook.state {
    :done | :running => remaining.timeline.horizon
    :missed | :cancelled => end
    :waiting if is_fixed => outlook.span.start
    :waiting => end - (outlook.span.end - outlook.span.start)
  }
}

// Each end is the least of the horizon and what its waiters need, counting those from `first` on.
pub spec fn are_worked_back(
  remaining: RemainingWaits,
  forecast: [Outlook],
  ends: [Int],
  first: Size,
) -> Bool {
  activities = remaining.timeline.activities
  forecast.size == activities.size
    and ends.size == activities.size
    and (every waiter in first..ends.size {
      every wait in remaining.waits[waiter] {
        ends[wait]
          <= needs_waits_by(remaining, forecast[waiter], activities[waiter].is_fixed, ends[waiter])
      }
    })
    and every at, end in ends {
      end <= remaining.timeline.horizon
        and (end == remaining.timeline.horizon or any waiter in first..ends.size {
          remaining.waits[waiter].has(at)
            and end == needs_waits_by(
              remaining,
              forecast[waiter],
              activities[waiter].is_fixed,
              ends[waiter],
            )
        })
    }
}
