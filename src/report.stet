// The report's four tables: windows, units, totals and delays.
import unicode
import ./comparison { is_as_loose }
import ./delays { Delay }
import ./network { Network }
import ./plan { Plan }
import ./timeline { Timeline }
import ./windows

// If the old module's waits are given, the last two tables have them beside the new ones.
pub fn full(plan: Plan, frozen: Network?, samples: [Delay]) -> Text {
  // No comparison is printed in which the new waits could come out worse.
  proved require if frozen is some(network) { is_as_loose(plan.network, network) }

  var columns: List<Column> = [Column { heading: "New waits", network: plan.network }]
  if frozen is some(network) { columns.push(Column { heading: "Old waits", network }) }

  tables = [
    windows_table(plan.network),
    threads_table(plan),
    totals_table(columns),
    delays_table(plan.network.timeline, samples, columns),
  ]
  tables.join("\n")
}

fn windows_table(network: Network) -> Text {
  earliest = windows.earliest(network)
  latest = windows.latest(network)
  var rows: List<List<Text>> = [
    ["Activity", "Planned", "Earliest", "Latest", "Can slip", "Waits for"],
  ]
  for at, activity in network.timeline.activities {
    rows.push([
      activity.name,
      "{activity.planned.start}",
      "{earliest[at].start}",
      "{latest[at].start}",
      if activity.is_fixed { "fixed" } else { "{latest[at].start - activity.planned.start}" },
      names_in_list(network.timeline, network.waits[at].sorted()).join(", "),
    ])
  }

  unicode.format_table(rows, [:left, :right, :right, :right, :right])
}

fn threads_table(plan: Plan) -> Text {
  timeline = plan.network.timeline
  var rows: List<List<Text>> = [["Equipment", "Unit", "Used in turn by"]]
  for kind, equipment in timeline.equipment {
    var listed = 0
    for thread in plan.threads[kind] {
      first = listed + 1
      listed += thread.units
      rows.push([
        equipment.name,
        if first == listed { "{first}" } else { "{first}-{listed}" },
        users_in_turn(timeline, thread.activities),
      ])
    }
  }

  unicode.format_table(rows, [])
}

fn users_in_turn(timeline: Timeline, users: [Size]) -> Text {
  spare = "(spare)"
  if users.is_empty() { return spare }

  list = names_in_list(timeline, users).join(" > ")
  if list == spare { quoted(list) } else { list }  // Its only user has that name.
}

const list_marks = ascii_set(`,>"`)

// A name is quoted if part of it could be taken for the list's own punctuation.
fn names_in_list(timeline: Timeline, activities: [Size]) -> List<Text> {
  activities.map(at => {
    name = timeline.activities[at].name
    if name.find_in(list_marks) is none { name } else { quoted(name) }
  })
}

fn quoted(name: Str) -> Text {
  escaped = name.replace(`\`, `\\`).replace(`"`, `\"`)
  "\"{escaped}\""
}

// A set of waits, and the heading of its column in the comparison.
data Column { heading: Str, network: read Network }

fn totals_table(columns: [Column]) -> Text {
  rows: List<List<Text>> = [
    ["In all"] + columns.map(column => "{column.heading}"),
    ["Waits"] + columns.map(column => "{column.network.waits.sum(others => others.size)}"),
    ["Can slip"] + columns.map(column => "{total_slip(column.network)}"),
  ]

  unicode.format_table(rows, [:left, :right, :right])
}

fn total_slip(network: Network) -> i128 {
  var total: i128 = 0
  for at, span in windows.latest(network) {
    total += span.start - network.timeline.activities[at].planned.start
  }

  total
}

fn delays_table(timeline: Timeline, samples: [Delay], columns: [Column]) -> Text {
  var rows: List<List<Text>> = [["Starts late", "By"] + columns.map(column => "{column.heading}")]
  for delay in samples {
    labels: List<Text> = [timeline.activities[delay.activity].name, "{delay.minutes}"]
    rows.push(labels + columns.map(column => outcome(column.network, delay)))
  }

  unicode.format_table(rows, [:left, :right])
}

fn outcome(network: Network, delay: Delay) -> Text {
  spread = delays.spread(network, delay) catch obstacle {
    return match obstacle {
      :contact(at) => "would miss {network.timeline.activities[at].name}"
      :horizon => "would pass the horizon"
    }
  }

  if spread.moved == 0 { return "moves nothing else" }
  "moves {spread.moved.with_noun("other", "others")}, {spread.minutes} min in all"
}
