fn with_activities(activities: Str) -> Timeline {
  parse(
    `{"horizon": 100, "equipment": {"dish": 2, "heater": 1}, "activities": [` + activities + "]}"
  )
}

fn complaint(activities: Str) -> Text {
  _ = with_activities(activities) catch e { return e.message }
  "accepted"
}

test "activities are put in order of their starts, and names become positions" {
  timeline = with_activities(
    `{"name": "pass", "start": 60, "duration": 40, "fixed": true, "after": ["warm", "warm"]},`
      + `{"name": "warm", "start": 0, "duration": 60, "uses": {"heater": 1}},`
      + `{"name": "aim", "start": 0, "duration": 5}`
  )

  expect timeline.activities.map(activity => activity.name) == ["warm", "aim", "pass"]
  expect timeline.activities[0].uses == Map.of_pairs([(1, 1)])
  expect timeline.equipment[1] == Equipment { name: "heater", units: 1 }
  expect timeline.activities[2] == Activity {
    name: "pass",
    planned: Span { start: 60, end: 100 },
    is_fixed: true,
    uses: Map(),
    after: [0],
  }
}

test complaint {
  "" => "accepted"
  `{"name": "a", "start": 0, "duration": 1}, {"name": "a", "start": 5, "duration": 1}` => `"a" is the name of two activities`
  `{"name": "a", "start": 60, "duration": 41}` => `"a" ends after the horizon, which is minute 100`
  `{"name": "a", "start": 9223372036854775807, "duration": 9223372036854775807}` => `"a" ends after the horizon, which is minute 100`
  `{"name": "a", "start": 0, "duration": 1, "uses": {"arm": 1}}` => `"a" uses "arm", which isn't equipment`
  `{"name": "a", "start": 0, "duration": 1, "after": ["b"]}` => `"a" is after "b", which isn't an activity`
  `{"name": "a", "start": 0, "duration": 1, "after": ["a"]}` => `"a" is after "a", but starts before that ends`
}

test "a field that's out of range, misspelled or repeated is named" {
  expect complaint(`{"name": "a", "start": -1, "duration": 1}`).contains("activities[0].start")
  expect complaint(`{"name": "a", "start": 0, "duration": 0}`).contains("activities[0].duration")
  expect complaint(`{"name": " ", "start": 0, "duration": 1}`).contains("can't be blank")
  expect complaint(`{"name": "a\n", "start": 0, "duration": 1}`).contains("control characters")
  expect complaint(`{"name": "a", "start": 0, "duration": 1, "fixd": true}`).contains("fixd")
  expect complaint(`{"name": "a", "start": 0, "duration": 1, "uses": {"dish": 0}}`)
    .contains("activities[0].uses")
  expect complaint(`{"name": "a", "start": 0, "duration": 1, "uses": {"dish": 2, "dish": 1}}`)
    .contains("activities[0].uses")
}
