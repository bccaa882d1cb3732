import ./forecast { Hold }
import ./timeline { Span }

test "trouble is traced along what held it, and may be its own source" {
  forecast: List<Outlook> = [
    :done(Span { start: 0, end: 101 }),
    :running(Span { start: 0, end: 100 }),
    :waiting(Span { start: 100, end: 130 }, 1),
    :missed(Span { start: 50, end: 60 }, Hold { until: 130, by: 2 }),
  ]

  expect find(forecast, 100) == [
    Trouble { activity: 0, kind: :past_horizon, minutes: 1, traced_to: 0 },
    Trouble { activity: 2, kind: :past_horizon, minutes: 30, traced_to: 1 },
    Trouble { activity: 3, kind: :missed, minutes: 80, traced_to: 1 },
  ]
  expect find(forecast[..3], 130).is_empty()
}

test "a cancelled activity isn't trouble, even if its after ends past the horizon" {
  forecast: List<Outlook> = [
    :running(Span { start: 0, end: 130 }),
    :cancelled(Hold { until: 130, by: 0 }),
  ]

  expect find(forecast, 100)
    == [Trouble { activity: 0, kind: :past_horizon, minutes: 30, traced_to: 0 }]
}
