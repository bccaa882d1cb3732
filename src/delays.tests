import ./samples { Sketch, contact, sketched, task, timeline_of }
import ./threading { make_plan }

fn line_to_a_contact() -> Network {
  activities = [
    task(0, 10, [1]),
    task(12, 20, [1]),
    task(25, 30, [1]),
    contact(40, 50, [1]),
    task(50, 60, [1]),
  ]
  make_plan(timeline_of(100, [1], activities)).network
}

fn spread_of(activity: Size, minutes: Minutes) -> Spread {
  spread(line_to_a_contact(), Delay { activity, minutes })
}

test "gaps soak up a delay" {
  expect spread_of(0, 2) == Spread { moved: 0, minutes: 0 }
  expect spread_of(0, 7) == Spread { moved: 1, minutes: 5 }
  expect spread_of(0, 17) == Spread { moved: 2, minutes: 25 }
}

test "a delay never moves a contact or passes the horizon" {
  expect spread_of(0, 18) fails :contact(3)
  expect spread_of(3, 1) fails :contact(3)
  expect spread_of(4, 41) fails :horizon
  expect spread_of(4, Int.max_value()) fails :horizon
}

test "a delay fits up to the latest start, and no further" (sketches: List<Sketch>) {
  network = make_plan(sketched(sketches, 0)).network
  for activity, span in windows.latest(network) {
    minutes = span.start - network.timeline.activities[activity].planned.start
    expect timing_after(network, Delay { activity, minutes })[activity] == span
    expect timing_after(network, Delay { activity, minutes: minutes + 1 }) fails _
  }
}

test "a delay is read from a name and a number" {
  timeline = line_to_a_contact().timeline
  expect parse(timeline, "at-12=5") == Delay { activity: 1, minutes: 5 }
  expect parse(
    timeline,
    each("at-12", "at-12=", "at-12=-1", "at-12=1.5", "at-13=5"),
  ) fails InvalidDelay { .. }
}

test "the samples leave out contacts, and are spread along the timeline" {
  expect samples(line_to_a_contact().timeline).map(delay => (delay.activity, delay.minutes))
    == [(0, 10), (1, 8), (2, 5), (4, 10)]
  expect samples(timeline_of(100, [], List.filled_by(30, at => task(at, at + 1))))
      .map(delay => delay.activity)
    == [0, 3, 6, 9, 12, 15, 18, 21, 24, 27]
  expect samples(timeline_of(100, [], [contact(0, 5)])).is_empty()
}
