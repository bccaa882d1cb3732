// What goes wrong in a forecast, and where that comes from.
import ./forecast { Outlook }
import ./forecast_rules { blames_none_cancelled }
import ./timeline { Minutes }

pub table Kind | label: Str {
  missed       | "missed"
  past_horizon | "past the horizon"
}

pub data Trouble { activity: Size, kind: Kind, minutes: Minutes, traced_to: Size }

pub fn find(forecast: [Outlook], horizon: Minutes) -> List<Trouble> {
  proved require blames_none_cancelled(forecast)

  // **A cancelled activity is never trouble, and no trouble is traced to one.**
  claim involve_none_cancelled(result, forecast)

  var found = List<Trouble>()
  var sources = List<Size>()  // For each activity, where following `held_by` stops.
  for activity, outlook in forecast {
    invariant sources.size == activity and every at, source in sources {
      source <= at and (forecast[at] is :cancelled(_) or forecast[source] is not :cancelled(_))
    }

    traced_to = if outlook.held_by() is some(wait) { sources[wait] } else { activity }
    sources.push(traced_to)

    if outlook is :missed(planned, hold) {
      minutes = hold.until - planned.start
      found.push(Trouble { activity, kind: :missed, minutes, traced_to })
    } else if outlook.span() is some(span) and span.end > horizon {
      found.push(Trouble { activity, kind: :past_horizon, minutes: span.end - horizon, traced_to })
    }
  }

  found
}

spec fn involve_none_cancelled(troubles: [Trouble], forecast: [Outlook]) -> Bool {
  every trouble in troubles {
    trouble.traced_to <= trouble.activity < forecast.size
      and forecast[trouble.activity] is not :cancelled(_)
      and forecast[trouble.traced_to] is not :cancelled(_)
  }
}
