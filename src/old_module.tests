// These tests call the real Python, unless they set its answer.
import ./delays { Delay }
import ./samples { Sketch, sketched, task, timeline_of }
import ./threading { make_plan }
import ./windows

fn busy_timeline() -> Timeline {
  activities = [
    task(0, 10, [1, 0]),
    task(5, 15, [1, 1]),
    task(10, 20, [1, 0]),
    task(20, 30, [0, 1]),
    task(30, 40, [1, 1]),
  ]
  timeline_of(50, [2, 1], activities)
}

test "everything waits for all earlier users of its equipment" {
  expect frozen_network(busy_timeline()).waits == [[], [], [0], [1], [0, 1, 2, 3]]
}

test "an answer that doesn't fit the timeline is refused" {
  OldModule.freeze.answer_next([[], [0], [], [], []])
  expect frozen_network(busy_timeline()) fails Unusable { .. }
}

test "the new waits are never worse than the old" (
  sketches: List<Sketch>,
  has_spare: Bool,
  minutes: u8,
) {
  timeline = sketched(sketches, if has_spare { 1 } else { 0 })
  frozen = frozen_network(timeline)
  threaded = make_plan(timeline).network
  for at in 0..timeline.activities.size {
    expect threaded.waits[at].all(other => frozen.waits[at].has(other))
    expect windows.earliest(threaded)[at].start <= windows.earliest(frozen)[at].start
    expect windows.latest(threaded)[at].start >= windows.latest(frozen)[at].start

    delay = Delay { activity: at, minutes: Int(minutes) % 4 }
    before = delays.spread(frozen, delay) catch _ { continue }
    now = delays.spread(threaded, delay)
    expect now.moved <= before.moved and now.minutes <= before.minutes
  }
}
