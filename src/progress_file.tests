import ./samples { contact, task, timeline_of }

fn read_file(source: Str) -> Progress {
  parse(source, timeline_of(100, [], [task(5, 15), contact(20, 30)]))
}

fn with_entries(entries: Str) -> Progress {
  read_file(`{"now": 50, "activities": [` + entries + "]}")
}

fn first_status(entries: Str) -> Status { with_entries(entries).statuses[0] }

fn complaint(entries: Str) -> Text {
  _ = with_entries(entries) catch e { return e.message }
  "accepted"
}

test "entries are found by name, and whatever isn't listed hasn't started" {
  expect with_entries(`{"name": "at-20", "started": 20}`)
    == Progress { now: 50, statuses: [:pending(0, 10), :started(20, 10)] }
}

test first_status {
  `{"name": "at-5"}`                                   => :pending(0, 10)
  `{"name": "at-5", "not_before": 500, "duration": 3}` => :pending(500, 3)
  `{"name": "at-5", "started": 50, "not_before": 60}`  => :started(50, 10)
  `{"name": "at-5", "started": 0, "duration": 500}`    => :started(0, 500)
  `{"name": "at-5", "started": 49, "ended": 50, "duration": 9}` => :ended(Span { start: 49, end: 50 })
}

test complaint {
  `{"name": "nap"}`                               => `"nap" isn't an activity`
  `{"name": "at-5"}, {"name": "at-5"}`            => `"at-5" is listed twice`
  `{"name": "at-5", "started": 51}`               => `"at-5" started later than now, which is minute 50`
  `{"name": "at-5", "started": 5, "ended": 51}`   => `"at-5" ended later than now, which is minute 50`
  `{"name": "at-5", "ended": 15}`                 => `"at-5" has ended, but hasn't started`
  `{"name": "at-5", "started": 5, "ended": 5}`    => `"at-5" has to end later than it started`
  `{"name": "at-20", "started": 20, "ended": 30}` => "accepted"
  `{"name": "at-20", "duration": 10}`             => `"at-20" is a contact, so it can't have a duration or a not_before`
  `{"name": "at-20", "not_before": 0}`            => `"at-20" is a contact, so it can't have a duration or a not_before`
  `{"name": "at-20", "started": 19}`              => `"at-20" is a contact, so it can only start at minute 20`
  `{"name": "at-20", "started": 20, "ended": 29}` => `"at-20" is a contact, so it can only end at minute 30`
  `{"name": "at-20", "ended": 30}`                => `"at-20" has ended, but hasn't started`
}

test "cancelling overrides a duration and a not_before, and false is the same as leaving it out" {
  rest = each("", `, "duration": 3, "not_before": 500`)
  expect first_status(`{"name": "at-5", "cancelled": true` + rest + "}") == :cancelled
  expect with_entries(`{"name": "at-20", "cancelled": true}`).statuses[1] == :cancelled

  entry = `{"name": "at-5"` + rest + each("", `, "started": 5`, `, "started": 5, "ended": 6`)
  expect first_status(entry + `, "cancelled": false}`) == first_status(entry + "}")
}

test "what's cancelled can't have started or ended" {
  name = each("at-5", "at-20")
  times = each(`"started": 20`, `"ended": 30`, `"started": 20, "ended": 30`)
  expect complaint(`{"cancelled": true, "name": ` + "\"{name}\", {times}}")
    == "\"{name}\" is cancelled, so it can't have started or ended"
}

test "cancelled is true or false, and the fields beside it are still checked" {
  value = each("null", "0", "1", `"true"`, "[]", `true, "cancelled": true`)
  expect complaint(`{"name": "at-5", "cancelled": ` + "{value}}").contains("cancelled")
  expect complaint(`{"name": "at-5", "cancelled": true, "duration": 0}`).contains("duration")
  expect complaint(`{"name": "at-5", "cancelled": true, "not_before": -1}`).contains("not_before")
  expect complaint(`{"name": "at-20", "cancelled": true, "not_before": 0}`).contains("is a contact")
}

test "a field that's out of range, null, misspelled or repeated is named" {
  field = each("started", "ended", "duration", "not_before")
  value = each("-1", "null", "1.5", `"1"`, "9223372036854775808", "1, \"{field}\": 1")
  expect complaint(`{"name": "at-5", "` + "{field}\": {value}}").contains(field)
  expect complaint(`{"name": "at-5", "start": 5}`).contains("start")
  expect complaint(`{"name": "at-5", "started": 5, "ended": 6, "duration": 0}`).contains("duration")
  expect complaint(`{"name": "at-5\n"}`).contains("control characters")
}

test "the file needs its minute and its list, and nothing else" {
  expect read_file(
    each(
      "",
      `{"now": 0}`,
      `{"activities": []}`,
      `{"now": -1, "activities": []}`,
      `{"now": 0, "activities": null}`,
      `{"now": 0, "activities": [{}]}`,
      `{"now": 0, "activities": [], "horizon": 5}`,
    )
  ) fails Invalid { .. }
}
