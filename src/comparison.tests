import ./network { Waits }
import ./samples { network_of, task, timeline_of }

fn network_with(added: Waits) -> Network {
  timeline = timeline_of(50, [], [task(0, 10), task(10, 20), task(20, 30)])
  network_of(timeline, added)
}

test "a new wait has to follow from the old ones, directly or through others" {
  threaded = network_with([[], [], [0]])
  expect check_as_loose(threaded, network_with([[], [], [0, 1]]))
  expect check_as_loose(threaded, network_with([[], [0], [1]]))
  expect not check_as_loose(threaded, network_with([[], [], [1]]))
  expect not check_as_loose(threaded, network_with([[], [0], []]))
}
