// How late each activity of a forecast could end, without more trouble.
import ./forecast { Outlook }
import ./network { Network }

// Works back through the waits from the horizon and the contacts that are kept, with the forecast's
// durations. It stops at whatever has started, so an end means nothing for an activity that's done.
// For a missed contact, it's when that contact's waits have to end.
pub fn work_back(network: Network, forecast: [Outlook]) -> List<Int> {
  require forecast.size == network.waits.size

  var ends: List<Int> = List.filled(forecast.size, network.timeline.horizon)
  for at, outlook in reverse forecast {
    latest_start = match outlook.state {
      :done | :running => continue
      :missed => ends[at]
      :waiting if network.timeline.activities[at].is_fixed => outlook.span.start
      :waiting => ends[at] - outlook.span.duration()
    }

    for wait in network.waits[at] { ends[wait] = min(ends[wait], latest_start) }
  }

  ends
}
