import ./progress { unreported }
import ./samples { task, timeline_of }
import ./threading { make_plan }

// Activity 3 takes a unit from activity 0, which it only follows through activity 2.
fn waits_without(cancelled: [Size]) -> List<List<Size>> {
  activities = [
    task(0, 10, [1, 0]),
    task(0, 10),
    task(10, 20, [0, 1], after: [0]),
    task(20, 30, [1, 1], after: [1]),
    task(30, 40, [0, 1], after: [3]),
  ]
  var statuses = activities.map(activity => unreported(activity))
  for at in cancelled { statuses[at] = :cancelled }
  remaining = find(make_plan(timeline_of(100, [1, 1], activities)), Progress { now: 0, statuses })
  remaining.waits.map(others => others.sorted())
}

test "with nothing cancelled, the waits are the plan's" {
  expect waits_without([]) == [[], [], [0], [1, 2], [3]]
}

test "a cancelled activity keeps just its after, and its units skip it" {
  expect waits_without([3]) == [[], [], [0], [1], [2, 3]]
}

test "a unit stays in turn even if what's cancelled never used it" {
  expect waits_without([2]) == [[], [], [0], [0, 1], [3]]
}
