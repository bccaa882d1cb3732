import ./samples { task, timeline_of }

fn waits_with(added: Waits) -> Waits? {
  timeline = timeline_of(50, [], [task(0, 10), task(5, 20), task(20, 30, after: [0])])
  Network.checked(timeline, added)?.waits
}

test "waits are added to the timeline's own, and don't repeat them" {
  expect waits_with([[], [], []]) == some([[], [], [0]])
  expect waits_with([[], [], [1, 0]]) == some([[], [], [0, 1]])
}

test "a wait that the original timeline would break is refused" {
  expect waits_with([[], [0], []]) is none
  expect waits_with([[2], [], []]) is none
  expect waits_with([[], [1], []]) is none
}

test "waits for some other timeline are refused" {
  expect waits_with([[], [], [3]]) is none
  expect waits_with([[], []]) is none
}
