// What has really happened so far, and what's now expected of the rest.
import ./timeline { Activity, Length, Minutes, Span, Timeline }

pub type Status =
  | pending(not_before: Minutes, duration: Length)
  | started(start: Minutes, duration: Length)
  | ended(Span)
  | cancelled

// There's a status for each of the timeline's activities, in the same order.
pub data Progress { now: Minutes, statuses: List<Status> }

pub fn Progress.cancels(self, at: Size) -> Bool { @statuses.get(at) is some(:cancelled) }

pub fn Progress.cancels_any(self) -> Bool { @statuses.any(status => status is :cancelled) }

// The status of an activity that the progress doesn't list.
pub fn unreported(activity: Activity) -> Status {
  proved require activity.planned.start < activity.planned.end

  :pending(0, activity.planned.duration())
}

pub spec fn Progress.fits(self, timeline: Timeline) -> Bool {
  @statuses.size == timeline.activities.size
    and every at, status in @statuses { is_possible(status, timeline.activities[at], @now) }
}

// Nothing has happened later than now, and a contact has just its planned times.
pub spec fn is_possible(status: Status, activity: Activity, now: Minutes) -> Bool {
  planned = activity.planned
  match status {
    :pending(not_before, duration) =>
      not activity.is_fixed or (not_before == 0 and duration == planned.end - planned.start)
    :started(start, duration) => start <= now
      and (not activity.is_fixed or (start == planned.start and start + duration == planned.end))
    :ended(span) => span.start < span.end <= now and (not activity.is_fixed or span == planned)
    :cancelled => true
  }
}
