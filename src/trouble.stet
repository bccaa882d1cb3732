// What goes wrong in a forecast, and where that comes from.
import ./forecast { Outlook }
import ./timeline { Minutes }

pub table Kind | label: Str {
  missed       | "missed"
  past_horizon | "past the horizon"
}

pub data Trouble { activity: Size, kind: Kind, minutes: Minutes, traced_to: Size }

pub fn find(forecast: [Outlook], horizon: Minutes) -> List<Trouble> {
  var found = List<Trouble>()
  var sources = List<Size>()  // For each activity, where following `held_by` stops.
  for activity, outlook in forecast {
    traced_to = if outlook.held_by is some(wait) { sources[wait] } else { activity }
    sources.push(traced_to)

    if outlook.state is :missed {
      found.push(Trouble { activity, kind: :missed, minutes: outlook.missed_by, traced_to })
    } else if outlook.state is not :cancelled and outlook.span.end > horizon {
      minutes = outlook.span.end - horizon
      found.push(Trouble { activity, kind: :past_horizon, minutes, traced_to })
    }
  }

  found
}
