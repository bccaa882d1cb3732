import ./samples { network_of, task, timeline_of }

fn thread(units: Units, activities: List<Size>) -> Thread { Thread { units, activities } }

// Of two units, the first and third activities use one, and the last uses both. The second uses
// none, but uses consoles as its neighbors do, so it can be in a line of waits.
fn is_accepted(added: Waits, threads: List<Thread>) -> Bool {
  activities = [task(0, 10, [1, 1]), task(10, 20, [0, 1]), task(20, 30, [1, 1]), task(30, 40, [2])]
  network = network_of(timeline_of(50, [2, 3], activities), added)
  consoles: List<Thread> = [thread(1, [0]), thread(1, [1]), thread(1, [2])]
  Plan.checked(network, [threads, consoles]) is not none
}

const in_line: Waits = [[], [0], [1], [2]]

test "a unit can be handed over by a wait, or by a line of waits" {
  expect is_accepted([[], [], [], [0, 2]], [thread(1, [0, 3]), thread(1, [2, 3])])
  expect is_accepted(in_line, [thread(1, [0, 2, 3]), thread(1, [3])])
}

test "a handover with no wait is refused" {
  expect not is_accepted([[], [], [], [2]], [thread(1, [0, 3]), thread(1, [2, 3])])
  expect not is_accepted([[], [], [1], [2]], [thread(1, [0, 2, 3]), thread(1, [3])])
}

test "threads that have too many units, or give the wrong number, are refused" {
  expect not is_accepted(in_line, [thread(1, [0]), thread(1, [2, 3]), thread(1, [3])])
  expect not is_accepted(in_line, [thread(1, [0, 2, 3])])
  expect not is_accepted(in_line, [thread(2, [0, 2, 3])])
}

test "a thread that repeats an activity, runs backward or names none is refused" {
  expect not is_accepted(in_line, [thread(1, [0, 2, 3, 3])])
  expect not is_accepted(in_line, [thread(1, [2, 0, 3]), thread(1, [3])])
  expect not is_accepted(in_line, [thread(1, [0, 2, 3]), thread(1, [3, 4])])
}

test "threads that leave out a unit, or a kind of equipment, are refused" {
  network = network_of(timeline_of(50, [2], [task(0, 10, [1])]), [[]])
  expect Plan.checked(network, [[thread(1, [0]), thread(1, [])]]) is not none
  expect Plan.checked(network, [[thread(1, [0])]]) is none
  expect Plan.checked(network, []) is none
}

test "a wait for an activity that shares no equipment is refused" {
  expect not is_accepted([[], [], [], [0, 1, 2]], [thread(1, [0, 3]), thread(1, [2, 3])])
}
