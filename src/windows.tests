import ./samples { contact, network_of, task, timeline_of }

// Two tasks lead up to a contact, one follows it, and one waits for nothing.
fn around_a_contact() -> Network {
  activities = [task(5, 15), task(6, 9), task(20, 25), contact(40, 50), task(60, 80)]
  network_of(timeline_of(100, [], activities), [[], [], [0], [2], [3]])
}

fn starts(timing: [Span]) -> List<Int> { timing.map(span => span.start) }

test "windows are bounded by minute 0, the contacts and the horizon" {
  expect starts(earliest(around_a_contact())) == [0, 0, 10, 40, 50]
  expect starts(latest(around_a_contact())) == [25, 97, 35, 40, 80]
}

test "a floor pushes what waits, until it meets a contact or the horizon" {
  expect starts(soonest(around_a_contact(), [25, 0, 0, 0, 0])) == [25, 0, 35, 40, 50]
  expect soonest(around_a_contact(), [26, 0, 0, 0, 0]) fails :contact(3)
  expect soonest(around_a_contact(), [0, 0, 0, 41, 0]) fails :contact(3)
  expect soonest(around_a_contact(), [0, 98, 0, 0, 0]) fails :horizon
  expect soonest(around_a_contact(), [0, u64.max_value(), 0, 0, 0]) fails :horizon
}

test "a contact is named even if something that's listed before it passes the horizon" {
  expect soonest(around_a_contact(), [each(26, 91, u64.max_value()), 98, 0, 0, 0]) fails :contact(3)
}
