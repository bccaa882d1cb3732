// How late each activity of a forecast could end, without more trouble.
import ./forecast { Outlook }
import ./forecast_rules { clears_at, is_forecast }
import ./remaining_waits { RemainingWaits }

// Works back through the waits from the horizon and the contacts that are kept, with the forecast's
// durations. It stops at whatever has started, so an end means nothing for an activity that's done.
// One that never runs takes no time, so it just passes its latest end back.
pub fn work_back(remaining: RemainingWaits, forecast: [Outlook]) -> List<Int> {
  proved require is_forecast(remaining, forecast)
  claim never panics
  claim are_worked_back(remaining, forecast, result, 0)
  claim every at, end in result { end - clears_at(forecast[at]) >= -Int.max_value() }

  var ends: List<Int> = List.filled(forecast.size, remaining.timeline.horizon)
  for at, outlook in reverse forecast {
    invariant are_worked_back(remaining, forecast, ends, at)
    invariant every each, end in ends { end - clears_at(forecast[each]) >= -Int.max_value() }

    latest_start = match outlook {
      :done(_) | :running(_) => continue
      :missed(_, _) | :cancelled(_) => ends[at]
      :waiting(span, _) if remaining.timeline.activities[at].is_fixed => span.start
      :waiting(span, _) => ends[at] - span.duration()
    }

    spec before = ends
    for done, wait in remaining.waits[at] {
      invariant ends.size == before.size and every each, end in ends {
        end
          == if remaining.waits[at][..done].has(each) {
            min(before[each], latest_start)
          } else {
            before[each]
          }
      }

      ends[wait] = min(ends[wait], latest_start)
    }
  }

  ends
}

// The minute by which an activity needs its waits to end.
pub spec fn needs_waits_by(
  remaining: RemainingWaits,
  outlook: Outlook,
  is_fixed: Bool,
  end: Int,
) -> Int {
  match outlook {
    :done(_) | :running(_) => remaining.timeline.horizon
    :missed(_, _) | :cancelled(_) => end
    :waiting(span, _) if is_fixed => span.start
    :waiting(span, _) => end - (span.end - span.start)
  }
}

// Each end is the least of the horizon and what its waiters need, counting those from `first` on.
pub spec fn are_worked_back(
  remaining: RemainingWaits,
  forecast: [Outlook],
  ends: [Int],
  first: Size,
) -> Bool {
  activities = remaining.timeline.activities
  forecast.size == activities.size
    and ends.size == activities.size
    and (every waiter in first..ends.size {
      every wait in remaining.waits[waiter] {
        ends[wait]
          <= needs_waits_by(remaining, forecast[waiter], activities[waiter].is_fixed, ends[waiter])
      }
    })
    and every at, end in ends {
      end <= remaining.timeline.horizon
        and (end == remaining.timeline.horizon or any waiter in first..ends.size {
          remaining.waits[waiter].has(at)
            and end == needs_waits_by(
              remaining,
              forecast[waiter],
              activities[waiter].is_fixed,
              ends[waiter],
            )
        })
    }
}
