import ./timeline { Span }

test "trouble is traced along what held it, and may be its own source" {
  forecast = [
    Outlook { state: :done, span: Span { start: 0, end: 101 } },
    Outlook { state: :running, span: Span { start: 0, end: 100 } },
    Outlook { state: :waiting, span: Span { start: 100, end: 130 }, held_by: 1 },
    Outlook { state: :missed, span: Span { start: 50, end: 60 }, held_by: 2, missed_by: 80 },
  ]

  expect find(forecast, 100) == [
    Trouble { activity: 0, kind: :past_horizon, minutes: 1, traced_to: 0 },
    Trouble { activity: 2, kind: :past_horizon, minutes: 30, traced_to: 1 },
    Trouble { activity: 3, kind: :missed, minutes: 80, traced_to: 1 },
  ]
  expect find(forecast[..3], 130).is_empty()
}

test "a cancelled activity isn't trouble, even if its waits end past the horizon" {
  forecast = [
    Outlook { state: :running, span: Span { start: 0, end: 130 } },
    Outlook { state: :cancelled, span: Span { start: 130, end: 130 }, held_by: 0 },
  ]

  expect find(forecast, 100)
    == [Trouble { activity: 0, kind: :past_horizon, minutes: 30, traced_to: 0 }]
}
