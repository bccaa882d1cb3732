import ./forecast { make_forecast }
import ./progress { Progress, Status }
import ./samples { contact, remaining_of, task }
import ./timeline { Minutes, Span }

// Two tasks, a contact and two more tasks, each after the last.
fn ends_of_line(now: Minutes, statuses: [Status]) -> List<Int> {
  activities = [
    task(0, 10),
    task(10, 20, after: [0]),
    contact(40, 50, after: [1]),
    task(50, 60, after: [2]),
    task(60, 70, after: [3]),
  ]
  remaining = remaining_of(activities, Progress { now, statuses })
  work_back(remaining, make_forecast(remaining))
}

fn ends_with_durations(durations: [Int]) -> List<Int> {
  ends_of_line(0, durations.map(duration => Status.pending(0, duration)))
}

test "a kept contact bounds what it waits for, whatever comes after it" {
  expect ends_with_durations([10, 30, 10, 10, 5]) == [10, 40, 85, 95, 100]
  expect ends_with_durations([10, 30, 10, 10, 500]) == [10, 40, -410, -400, 100]
}

test "a missed contact passes on the bound of whatever waits for it" {
  expect ends_with_durations([10, 31, 10, 10, 5]) == [54, 85, 85, 95, 100]
}

test "a cancelled task or contact passes on the bound of whatever is after it" {
  ten: Status = :pending(0, 10)
  expect ends_of_line(0, [ten, :cancelled, ten, ten, ten])[0] == 40
  expect ends_of_line(0, [ten, ten, :cancelled, ten, ten])[..2] == [70, 80]
}

test "the longest durations don't overflow, even if broken waits let them overlap" {
  largest = Int.max_value()
  expect ends_with_durations([1, largest - 13, 10, 1, 1])[0] == 98 - (largest - 13)

  long: Status = :ended(Span { start: 0, end: largest })
  expect ends_of_line(largest, [long, long, :pending(0, 10), long, long]).size == 5
}
