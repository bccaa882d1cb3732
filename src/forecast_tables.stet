// The forecast's two tables: each activity's outlook, and the trouble.
import unicode
import ./forecast { Outlook }
import ./forecast_rules { is_forecast }
import ./latest_ends { are_worked_back }
import ./remaining_waits { RemainingWaits }
import ./timeline { Timeline }
import ./trouble { Trouble }

pub fn full(
  remaining: RemainingWaits,
  forecast: [Outlook],
  latest_ends: [Int],
  troubles: [Trouble],
) -> Text {
  // Nothing is printed that doesn't follow the rules.
  proved require is_forecast(remaining, forecast)
  proved require are_worked_back(remaining, forecast, latest_ends, 0)

  timeline = remaining.timeline
  outlooks_table(timeline, forecast, latest_ends) + "\n" + troubles_table(timeline, troubles)
}

fn outlooks_table(timeline: Timeline, forecast: [Outlook], latest_ends: [Int]) -> Text {
  activities = timeline.activities
  var rows: List<List<Text>> = [
    ["Activity", "State", "Planned", "Start", "End", "Can slip", "Held by"],
  ]
  for at, outlook in forecast {
    span = outlook.span() else {
      rows.push([activities[at].name, state_of(outlook), "{activities[at].planned.start}"])
      continue
    }

    can_slip: Text = if activities[at].is_fixed {
      "fixed"
    } else if outlook is :done(_) {
      ""
    } else {
      "{latest_ends[at] - span.end}"
    }

    rows.push([
      activities[at].name,
      state_of(outlook),
      "{activities[at].planned.start}",
      "{span.start}",
      "{span.end}",
      can_slip,
      if outlook.held_by() is some(wait) { activities[wait].name } else { "" },
    ])
  }

  unicode.format_table(rows, [:left, :left, :right, :right, :right, :right])
}

table state_of(outlook: Outlook) -> Str {
  :done(_)       => "done"
  :running(_)    => "running"
  :waiting(_, _) => "waiting"
  :missed(_, _)  => "missed"
  :cancelled(_)  => "cancelled"
}

fn troubles_table(timeline: Timeline, troubles: [Trouble]) -> Text {
  var rows: List<List<Text>> = [["Activity", "Trouble", "By", "Traced to"]]
  for trouble in troubles {
    rows.push([
      timeline.activities[trouble.activity].name,
      trouble.kind.label,
      "{trouble.minutes}",
      timeline.activities[trouble.traced_to].name,
    ])
  }

  unicode.format_table(rows, [:left, :left, :right])
}
