// What the command prints.
import unicode
import ./comparison { is_as_loose }
import ./delays { Delay }
import ./forecast { Outlook, Refusal }
import ./forecast_rules { is_forecast }
import ./latest_ends
import ./network { Network }
import ./plan { Plan }
import ./progress { Progress }
import ./threading { Overload }
import ./timeline { Timeline }
import ./trouble { Trouble }
import ./windows

// If the old module's waits are given, the last two tables have them beside the new ones.
pub fn full(plan: Plan, frozen: Network?, samples: [Delay]) -> Text {
  // No comparison is printed in which the new waits could come out worse.
  proved require if frozen is some(network) { is_as_loose(plan.network, network) }

  var columns: List<Column> = [Column { heading: "New waits", network: plan.network }]
  if frozen is some(network) { columns.push(Column { heading: "Old waits", network }) }

  tables = [
    windows_table(plan.network),
    threads_table(plan),
    totals_table(columns),
    delays_table(plan.network.timeline, samples, columns),
  ]
  tables.join("\n")
}

fn windows_table(network: Network) -> Text {
  earliest = windows.earliest(network)
  latest = windows.latest(network)
  var rows: List<List<Text>> = [
    ["Activity", "Planned", "Earliest", "Latest", "Can slip", "Waits for"],
  ]
  for at, activity in network.timeline.activities {
    rows.push([
      activity.name,
      "{activity.planned.start}",
      "{earliest[at].start}",
      "{latest[at].start}",
      if activity.is_fixed { "fixed" } else { "{latest[at].start - activity.planned.start}" },
      names_in_list(network.timeline, network.waits[at].sorted()).join(", "),
    ])
  }

  unicode.format_table(rows, [:left, :right, :right, :right, :right])
}

fn threads_table(plan: Plan) -> Text {
  timeline = plan.network.timeline
  var rows: List<List<Text>> = [["Equipment", "Unit", "Used in turn by"]]
  for kind, equipment in timeline.equipment {
    var listed = 0
    for thread in plan.threads[kind] {
      first = listed + 1
      listed += thread.units
      rows.push([
        equipment.name,
        if first == listed { "{first}" } else { "{first}-{listed}" },
        users_in_turn(timeline, thread.activities),
      ])
    }
  }

  unicode.format_table(rows, [])
}

fn users_in_turn(timeline: Timeline, users: [Size]) -> Text {
  spare = "(spare)"
  if users.is_empty() { return spare }

  list = names_in_list(timeline, users).join(" > ")
  if list == spare { quoted(list) } else { list }  // Its only user has that name.
}

// A set of waits, and the heading of its column in the comparison.
data Column { heading: Str, network: read Network }

fn totals_table(columns: [Column]) -> Text {
  rows: List<List<Text>> = [
    ["In all"] + columns.map(column => "{column.heading}"),
    ["Waits"] + columns.map(column => "{column.network.waits.sum(others => others.size)}"),
    ["Can slip"] + columns.map(column => "{total_slip(column.network)}"),
  ]

  unicode.format_table(rows, [:left, :right, :right])
}

fn total_slip(network: Network) -> i128 {
  var total: i128 = 0
  for at, span in windows.latest(network) {
    total += span.start - network.timeline.activities[at].planned.start
  }

  total
}

fn delays_table(timeline: Timeline, samples: [Delay], columns: [Column]) -> Text {
  var rows: List<List<Text>> = [["Starts late", "By"] + columns.map(column => "{column.heading}")]
  for delay in samples {
    labels: List<Text> = [timeline.activities[delay.activity].name, "{delay.minutes}"]
    rows.push(labels + columns.map(column => outcome(column.network, delay)))
  }

  unicode.format_table(rows, [:left, :right])
}

fn outcome(network: Network, delay: Delay) -> Text {
  spread = delays.spread(network, delay) catch obstacle {
    return match obstacle {
      :contact(at) => "would miss {network.timeline.activities[at].name}"
      :horizon => "would pass the horizon"
    }
  }

  if spread.moved == 0 { return "moves nothing else" }
  "moves {spread.moved.with_noun("other", "others")}, {spread.minutes} min in all"
}

pub fn overload_message(timeline: Timeline, overload: Overload) -> Text {
  equipment = timeline.equipment[overload.kind]
  minute = timeline.activities[overload.activity].planned.start
  var users = List<Text>()
  for activity in timeline.activities {
    if activity.uses.get(overload.kind) is some(units)
        and activity.planned.start <= minute < activity.planned.end {
      users.push("\"{activity.name}\" uses {units}")
    }
  }

  limit = equipment.units.with_noun("unit", "units")
  "\"{equipment.name}\" has {limit}, but at minute {minute} {users.join(", ")}"
}

pub fn forecast_tables(network: Network, forecast: [Outlook], troubles: [Trouble]) -> Text {
  proved require any progress: Progress { is_forecast(network, progress, forecast) }

  outlooks_table(network, forecast) + "\n" + troubles_table(network.timeline, troubles)
}

fn outlooks_table(network: Network, forecast: [Outlook]) -> Text {
  proved require any progress: Progress { is_forecast(network, progress, forecast) }

  activities = network.timeline.activities
  latest = latest_ends.work_back(network, forecast)
  var rows: List<List<Text>> = [
    ["Activity", "State", "Planned", "Start", "End", "Can slip", "Held by"],
  ]
  for at, outlook in forecast {
    if outlook.state is :cancelled {
      rows.push([activities[at].name, outlook.state.name, "{activities[at].planned.start}"])
      continue
    }

    can_slip: Text = if activities[at].is_fixed {
      "fixed"
    } else if outlook.state is :done {
      ""
    } else {
      "{latest[at] - outlook.span.end}"
    }

    rows.push([
      activities[at].name,
      outlook.state.name,
      "{activities[at].planned.start}",
      "{outlook.span.start}",
      "{outlook.span.end}",
      can_slip,
      if outlook.held_by is some(wait) { activities[wait].name } else { "" },
    ])
  }

  unicode.format_table(rows, [:left, :left, :right, :right, :right, :right])
}

fn troubles_table(timeline: Timeline, troubles: [Trouble]) -> Text {
  var rows: List<List<Text>> = [["Activity", "Trouble", "By", "Traced to"]]
  for trouble in troubles {
    rows.push([
      timeline.activities[trouble.activity].name,
      trouble.kind.label,
      "{trouble.minutes}",
      timeline.activities[trouble.traced_to].name,
    ])
  }

  unicode.format_table(rows, [:left, :left, :right])
}

pub fn refusal_message(timeline: Timeline, refusal: Refusal) -> Text {
  match refusal {
    :out_of_turn(at, wait) => {
      (name, other) = (timeline.activities[at].name, timeline.activities[wait].name)
      "\"{name}\" has started, but waits for \"{other}\", which isn't done"
    }
    :too_large(at) => "\"{timeline.activities[at].name}\" would end after minute {Int.max_value()}"
  }
}

const list_marks = ascii_set(`,>"`)

// A name is quoted if part of it could be taken for the list's own punctuation.
fn names_in_list(timeline: Timeline, activities: [Size]) -> List<Text> {
  activities.map(at => {
    name = timeline.activities[at].name
    if name.find_in(list_marks) is none { name } else { quoted(name) }
  })
}

fn quoted(name: Str) -> Text {
  escaped = name.replace(`\`, `\\`).replace(`"`, `\"`)
  "\"{escaped}\""
}
