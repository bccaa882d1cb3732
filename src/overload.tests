import ./samples { task, timeline_of }

test "an overload names what's using the equipment at that minute" {
  timeline = timeline_of(100, [2], [task(0, 5, [1]), task(1, 9, [1]), task(2, 9), task(5, 9, [2])])
  expect (Overload { kind: 0, activity: 3 }).message(timeline)
    == `"kit-0" has 2 units, but at minute 5 "at-1" uses 1, "at-5" uses 2`
}
