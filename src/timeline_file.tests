fn with_activities(activities: Str) -> Timeline {
  parse(
    `{"horizon": 100, "equipment": {"dish": 2, "heater": 1}, "activities": [` + activities + "]}"
  )
}

fn complaint(activities: Str) -> Text {
  _ = with_activities(activities) catch e { return e.message }
  "accepted"
}

test "activities are put in order of their starts, and names become positions" {
  timeline = with_activities(
    `{"name": "pass", "start": 60, "duration": 40, "fixed": true, "after": ["warm", "warm"]},`
      + `{"name": "warm", "start": 0, "duration": 60, "uses": {"heater": 1}},`
      + `{"name": "aim", "start": 0, "duration": 5}`
  )

  expect timeline.activities.map(activity => activity.name) == ["warm", "aim", "pass"]
  expect timeline.activities[0].uses == Map.of_pairs([(1, 1)])
  expect timeline.equipment[1] == Equipment { name: "heater", units: 1 }
  expect timeline.activities[2] == Activity {
    name: "pass",
    planned: Span { start: 60, end: 100 },
    is_fixed: true,
    uses: Map(),
    after: [0],
  }
}

test complaint {
  "" => "accepted"
  `{"name": "a", "start": 0, "duration": 1}, {"name": "a", "start": 5, "duration": 1}` => `"a" is the name of two activities`
  `{"name": "a", "start": 60, "duration": 41}` => `"a" ends after the horizon, which is minute 100`
  `{"name": "a", "start": 9223372036854775807, "duration": 9223372036854775807}` => `"a" ends after the horizon, which is minute 100`
  `{"name": "a", "start": 0, "duration": 1, "uses": {"arm": 1}}` => `"a" uses "arm", which isn't equipment`
  `{"name": "a", "start": 0, "duration": 1, "after": ["b"]}` => `"a" is after "b", which isn't an activity`
  `{"name": "a", "start": 0, "duration": 1, "after": ["a"]}` => `"a" is after "a", but starts before that ends`
}

test "a field that's out of range, misspelled or repeated is named" {
  expect complaint(`{"name": "a", "start": -1, "duration": 1}`).contains("activities[0].start")
  expect complaint(`{"name": "a", "start": 0, "duration": 0}`).contains("activities[0].duration")
  expect complaint(`{"name": " ", "start": 0, "duration": 1}`).contains("can't be blank")
  expect complaint(`{"name": "a\n", "start": 0, "duration": 1}`).contains("control characters")
  expect complaint(`{"name": "a", "start": 0, "duration": 1, "fixd": true}`).contains("fixd")
  expect complaint(`{"name": "a", "start": 0, "duration": 1, "uses": {"dish": 0}}`)
    .contains("activities[0].uses")
  expect complaint(`{"name": "a", "start": 0, "duration": 1, "uses": {"dish": 2, "dish": 1}}`)
    .contains("activities[0].uses")
}

// Unicode's White_Space, and then the spaces of no width, which also make a name blank.
const white_space = "\t\n\u{b}\u{c}\r \u{85}\u{a0}\u{1680}\u{2000}\u{2001}\u{2002}\u{2003}\u{2004}"
  + "\u{2005}\u{2006}\u{2007}\u{2008}\u{2009}\u{200a}\u{2028}\u{2029}\u{202f}\u{205f}\u{3000}"
  + "\u{200b}\u{200c}\u{200d}\u{2060}\u{feff}"

// What's said of the name as an activity's, and as equipment's.
fn complaints_about(name: Text) -> (Text, Text) {
  quoted = json.encode(name)
  of_activity = complaint(`{"start": 0, "duration": 1, "name": ` + "{quoted}}")
  _ = parse(`{"horizon": 0, "activities": [], "equipment": {` + "{quoted}: 1}}") catch e {
    return (of_activity, e.message)
  }

  (of_activity, "accepted")
}

test "no name begins or ends with white space of any kind, and the refusal says where it is" {
  space = each(white_space.char_list())
  (of_activity, of_equipment) = complaints_about(each("{space}é", "é{space}", "{space}a b{space}"))
  expect of_activity.starts_with(`"activities[0].name": can't `)
  expect of_equipment.starts_with(`"equipment.*": its name can't `)
}

test "white space inside a name is fine, unless it's a control character" {
  for space in white_space.chars {
    if space.is_unsafe_to_print() { continue }
    expect complaints_about("à{space}à") == ("accepted", "accepted")
  }
}
