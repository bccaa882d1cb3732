// What has really happened so far, and what's now expected of the rest.
import ./timeline { Activity, Length, Minutes, Span }

pub type Status =
  | pending(not_before: Minutes, duration: Length)
  | started(start: Minutes, duration: Length)
  | ended(Span)

// There's a status for each of the timeline's activities, in the same order.
pub data Progress { now: Minutes, statuses: List<Status> }

// The status of an activity that the progress doesn't list.
pub fn unreported(activity: Activity) -> Status {
  require activity.planned.start < activity.planned.end

  :pending(0, activity.planned.duration())
}
