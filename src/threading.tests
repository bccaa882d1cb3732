import ./samples { Sketch, contact, peak_use, sketched, task, timeline_of }
import ./timeline { Span }

fn waits_for(units: [Int], activities: [Activity]) -> Waits {
  make_plan(timeline_of(100, units, activities)).network.waits
}

test "an unused unit needs no wait, and then the longest gap is chosen" {
  expect waits_for([2], [task(0, 10, [1]), task(10, 20, [1]), task(30, 40, [1]), task(40, 50, [1])])
    == [[], [], [0], [1]]
}

test "a unit is passed down a line that's already there, which saves the unused one" {
  activities = [
    task(0, 10, [1]),
    task(10, 20, after: [0]),
    task(20, 30, [1], after: [1]),
    task(30, 40, [1]),
  ]
  expect waits_for([2], activities) == [[], [0], [1], []]
}

test "one wait does for two kinds of equipment" {
  activities = [task(0, 5, [1, 0]), task(0, 5, [0, 1]), task(0, 10, [1, 1]), task(20, 30, [1, 1])]
  expect waits_for([2, 2], activities)[3] == [2]
}

test "a wait that a later one implies is dropped" {
  activities = [task(0, 10, [1, 0]), task(10, 20, [0, 1], after: [0]), task(20, 30, [1, 1])]
  expect waits_for([1, 1], activities)[2] == [1]
}

test "a contact is waited for in place of something that can slip" {
  expect waits_for([2], [task(0, 10, [1]), contact(0, 20, [1]), task(30, 40, [1])])[2] == [1]
}

test "a late user that a contact follows anyway doesn't move its cutoff" {
  activities = [
    task(0, 10, [0, 1]),
    task(0, 10, [0, 1]),
    task(0, 20, [0, 2]),
    task(0, 30, [1, 0]),
    task(30, 40, after: [3]),
  ]
  followed: Size = each(3, 4)
  expect waits_for([1, 4], activities + [contact(40, 50, [1, 2], after: [followed])])[5]
    == [followed, 0, 1]
}

test "a unit that's released after a contact's cutoff is still taken if it needs no wait" {
  activities = [
    task(0, 10, [1, 0]),
    task(0, 20, [1, 0]),
    contact(20, 30, [0, 1], after: [1]),
    contact(30, 40, [1, 1]),
  ]
  expect waits_for([2, 1], activities)[3] == [2]
}

test "a unit that was left long ago is free just for those that follow its last user" {
  var activities: List<Activity> = [task(0, 1, [1]), task(0, 1, [1])]
  for at in 2..50 {
    activities.push(task(at, at + 1, after: [if at == 2 { 1 } else { at - 1 }]))
  }

  expect waits_for([2], activities + [task(50, 51, [1], after: [49])])[50] == [49]
  expect waits_for([2], activities + [task(50, 51, [2], after: [49])])[50] == [49, 0]
}

test "any number of units can be threaded" {
  most = Int.max_value()
  activities = [task(0, 10, [most - 1]), task(0, 10, [1]), task(10, 20, [most]), task(20, 30, [5])]
  expect waits_for([most], activities) == [[], [], [0, 1], [2]]
  expect waits_for([most], [task(0, 10, [most]), task(9, 20, [most])]) fails Overload {
    kind: 0,
    activity: 1,
  }
}

type Spare = Int where -1 <= it <= 2

test "a timeline is refused just when it's overloaded itself" (
  sketches: List<Sketch>,
  spare: Spare,
) {
  timeline = sketched(sketches, spare)
  planned = timeline.activities.map(activity => activity.planned)
  if [0, 1].all(
    kind => peak_use(timeline.activities, kind, planned) <= timeline.equipment[kind].units
  ) {
    expect make_plan(timeline) succeeds
  } else {
    expect make_plan(timeline) fails Overload { .. }
  }
}

test "late starts and overruns that obey the waits overload nothing" (
  slips: List<(Sketch, u8, u8)>,
  has_spare: Bool,
) {
  timeline = sketched(slips.map(slip => slip.0), if has_spare { 1 } else { 0 })
  var timing = List<Span>()
  for at, others in make_plan(timeline).network.waits {
    start = (others.map(other => timing[other].end).max() else 0) + Int(slips[at].1) % 4
    timing.push(Span { start, end: start + 1 + Int(slips[at].2) % 20 })
  }

  for kind, equipment in timeline.equipment {
    expect peak_use(timeline.activities, kind, timing) <= equipment.units
  }
}

test "no new wait follows from the others" (sketches: List<Sketch>) {
  timeline = sketched(sketches, 0)
  var awaited = List<Set<Size>>()
  for at, others in make_plan(timeline).network.waits {
    var indirect = Set<Size>()
    for other in others { indirect.add_all(awaited[other]) }
    expect others.all(other => timeline.activities[at].after.has(other) or not indirect.has(other))
    indirect.extend(others)
    awaited.push(indirect)
  }
}
