// How late each activity of a forecast could end, without more trouble.
import ./forecast { Outlook }
import ./forecast_rules { clears_at, is_forecast }
import ./network { Network }
import ./progress { Progress }

// Works back through the waits from the horizon and the contacts that are kept, with the forecast's
// durations. It stops at whatever has started, so an end means nothing for an activity that's done.
// For a missed contact or a cancelled activity, it's when its own waits have to end.
pub fn work_back(network: Network, forecast: [Outlook]) -> List<Int> {
  proved require any progress: Progress { is_forecast(network, progress, forecast) }
  claim never panics
  claim are_worked_back(network, forecast, result, 0)
  claim every at, end in result { end - clears_at(forecast[at]) >= -Int.max_value() }

  var ends: List<Int> = List.filled(forecast.size, network.timeline.horizon)
  for at, outlook in reverse forecast {
    invariant are_worked_back(network, forecast, ends, at)
    invariant every each, end in ends { end - clears_at(forecast[each]) >= -Int.max_value() }

    latest_start = match outlook.state {
      :done | :running => continue
      :missed | :cancelled => ends[at]
      :waiting if network.timeline.activities[at].is_fixed => outlook.span.start
      :waiting => ends[at] - outlook.span.duration()
    }

    spec before = ends
    for done, wait in network.waits[at] {
      invariant ends.size == before.size and every each, end in ends {
        end
          == if network.waits[at][..done].has(each) {
            min(before[each], latest_start)
          } else {
            before[each]
          }
      }

      ends[wait] = min(ends[wait], latest_start)
    }
  }

  ends
}

// The minute by which an activity needs its waits to end.
pub spec fn needs_waits_by(network: Network, outlook: Outlook, is_fixed: Bool, end: Int) -> Int {
  match outlook.state {
    :done | :running => network.timeline.horizon
    :missed | :cancelled => end
    :waiting if is_fixed => outlook.span.start
    :waiting => end - (outlook.span.end - outlook.span.start)
  }
}

// Each end is the least of the horizon and what its waiters need, counting those from `first` on.
pub spec fn are_worked_back(
  network: Network,
  forecast: [Outlook],
  ends: [Int],
  first: Size,
) -> Bool {
  activities = network.timeline.activities
  forecast.size == activities.size
    and ends.size == activities.size
    and (every waiter in first..ends.size {
      every wait in network.waits[waiter] {
        ends[wait]
          <= needs_waits_by(network, forecast[waiter], activities[waiter].is_fixed, ends[waiter])
      }
    })
    and every at, end in ends {
      end <= network.timeline.horizon
        and (end == network.timeline.horizon or any waiter in first..ends.size {
          network.waits[waiter].has(at)
            and end == needs_waits_by(
              network,
              forecast[waiter],
              activities[waiter].is_fixed,
              ends[waiter],
            )
        })
    }
}
