// Cancelling an activity does no harm to the others.
import ./forecast { Outlook }
import ./forecast_rules { clears_at, is_forecast }
import ./network { Network }
import ./progress { Progress }

// `changed` is the same progress, but any number of the activities that haven't started are
// cancelled.
pub spec fn only_cancels(progress: Progress, changed: Progress) -> Bool {
  changed.now == progress.now
    and changed.statuses.size == progress.statuses.size
    and every at, status in progress.statuses {
      changed.statuses[at] == status
        or (status is :pending(_, _) and changed.statuses[at] is :cancelled)
    }
}

// **Nothing else starts or ends later, and a contact is only missed if it already was.**
pub proof fn harms_nothing(
  network: Network,
  progress: Progress,
  changed: Progress,
  before: [Outlook],
  after: [Outlook],
  at: Size,
) {
  require only_cancels(progress, changed), at < before.size
  require is_forecast(network, progress, before), is_forecast(network, changed, after)

  claim if changed.statuses[at] is not :cancelled {
    after[at].span.start <= before[at].span.start and after[at].span.end <= before[at].span.end
  }

  claim if after[at].state is :missed {
    before[at].state is :missed and after[at].missed_by <= before[at].missed_by
  }

  // A contact that's saved may clear later than when it was missed, but its waiters are planned
  // later still.
  claim clears_at(after[at])
    <= max(clears_at(before[at]), network.timeline.activities[at].planned.end)

  decreases at

  prove every wait in network.waits[at] {
    clears_at(after[wait])
      <= max(clears_at(before[wait]), network.timeline.activities[at].planned.start)
  } by {
    harms_nothing(network, progress, changed, before, after, wait)
  }
}
