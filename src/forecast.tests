import ./samples { contact, remaining_of, task }
import ./progress { Progress, unreported }

// Any activity past the given statuses is unreported.
fn forecast_of(activities: [Activity], now: Minutes, reported: [Status]) -> List<Outlook> {
  statuses = reported + activities[reported.size..].map(activity => unreported(activity))
  make_forecast(remaining_of(activities, Progress { now, statuses }))
}

fn done(start: Int, end: Int) -> Outlook { :done(Span { start, end }) }

fn running(start: Int, end: Int) -> Outlook { :running(Span { start, end }) }

fn waiting(start: Int, end: Int, held_by: Size? = none) -> Outlook {
  :waiting(Span { start, end }, held_by)
}

fn missed(start: Int, end: Int, missed_by: Minutes, held_by: Size? = none) -> Outlook {
  :missed(Span { start, end }, Hold { until: start + missed_by, by: held_by })
}

fn ended(start: Int, end: Int) -> Status { :ended(Span { start, end }) }

fn task_at(now: Minutes, status: Status) -> Outlook {
  forecast_of([task(10, 20)], now, [status])[0]
}

fn contact_at(now: Minutes, status: Status) -> Outlook {
  forecast_of([contact(10, 20)], now, [status])[0]
}

test "a task starts no sooner than planned, and runs until it's reported to have ended" {
  expect task_at(5, :pending(7, 3)) == waiting(10, 13)
  expect task_at(12, :pending(7, 10)) == waiting(12, 22)
  expect task_at(12, :pending(200, 10)) == waiting(200, 210)
  expect task_at(each(2, 11), :started(2, 10)) == running(2, 12)
  expect task_at(12, :started(2, 10)) == running(2, 13)
  expect task_at(12, ended(2, 3)) == done(2, 3)
}

test "a contact keeps its times, whether it's kept or missed" {
  expect contact_at(10, :pending(0, 10)) == waiting(10, 20)
  expect contact_at(11, :pending(0, 10)) == missed(10, 20, 1)
  expect contact_at(19, :started(10, 10)) == running(10, 20)
  expect contact_at(each(20, 50), :started(10, 10)) == done(10, 20)
}

// The last task waits for the second, and through two contacts for the first.
fn past_two_contacts() -> List<Activity> {
  [
    task(0, 10),
    task(0, 10),
    contact(20, 25, after: [0]),
    contact(25, 30, after: [2]),
    task(30, 40, after: [1, 3]),
  ]
}

test "a wait for a missed contact stands for its own waits" {
  expect forecast_of(past_two_contacts(), 0, [:started(0, 50)])[2..]
    == [missed(20, 25, 30, 0), missed(25, 30, 25, 0), waiting(50, 60, 0)]
  expect forecast_of(past_two_contacts(), 0, [:started(0, 25)])[2..]
    == [missed(20, 25, 5, 0), waiting(25, 30), waiting(30, 40)]
}

test "between waits that end together, it's held by the one listed first" {
  expect forecast_of(past_two_contacts(), 0, [:started(0, 50), :started(0, 50)])[4].held_by() == 0
  expect forecast_of(past_two_contacts(), 0, [:started(0, 50), :started(0, 51)])[4].held_by() == 1
}

test "an activity can't have started until its waits are done" {
  rest: List<Status> = [
    ended(0, 10),
    :pending(0, 5),
    :pending(0, 5),
    each(:started(30, 10), ended(30, 31)),
  ]
  expect forecast_of(
    past_two_contacts(),
    35,
    [each(:pending(0, 10), :started(0, 10))] + rest,
  ) fails :out_of_turn(4, 0)
  expect forecast_of(past_two_contacts(), 35, [ended(0, 35)] + rest)[4].span()?.start == 30
}

test "a cancelled task or contact takes no time, before or after its planned start" {
  now = each(0, 15, 50, Int.max_value())
  expect task_at(now, :cancelled) == :cancelled(Hold { until: now })
  expect contact_at(now, :cancelled) == :cancelled(Hold { until: now })
}

test "an after is followed through cancelled activities" {
  between: List<Status> = [:cancelled, each(:cancelled, :pending(0, 5))]
  expect forecast_of(past_two_contacts(), 0, [:started(0, 50), :cancelled] + between)[4]
    == waiting(50, 60, 0)
  expect forecast_of(past_two_contacts(), 0, [:cancelled, :cancelled] + between)[4]
    == waiting(30, 40)
}

test "an activity can have started before a cancelled one, but not ahead of that one's after" {
  rest: List<Status> = [:cancelled, :cancelled, :cancelled, :started(5, 10)]
  expect forecast_of(past_two_contacts(), 5, [ended(0, 5)] + rest)[4] == running(5, 15)
  expect forecast_of(past_two_contacts(), 5, [:started(0, 5)] + rest) fails :out_of_turn(4, 0)
}

test "a forecast may reach the largest minute, but not pass it" {
  largest = Int.max_value()
  expect task_at(0, :pending(largest - 1, 1)).span()?.end == largest
  expect task_at(largest - 1, :started(0, 1)).span()?.end == largest
  expect task_at(largest, ended(0, largest)) is :done(_)
  expect contact_at(largest, :started(10, 10)) is :done(_)
  expect contact_at(largest, :pending(0, 10)) == missed(10, 20, largest - 10)

  expect task_at(0, :pending(largest, 1)) fails :too_large(0)
  expect task_at(1, :started(1, largest)) fails :too_large(0)
  expect task_at(largest, :started(0, 1)) fails :too_large(0)
  expect forecast_of(past_two_contacts(), 0, [:started(0, largest)]) fails :too_large(4)
}
