// Reads a timeline's progress from JSON, and says what's wrong with one that doesn't make sense.
import json { Json }
import ./input { Invalid, Name, invalid }
import ./progress { Progress, Status, is_possible, unreported }
import ./timeline { Activity, Length, Minutes, Span, Timeline }

data File is Json { now: Minutes, activities: List<Entry> }

data Entry {
  name: Name,
  started: Minutes?,
  ended: Minutes?,
  duration: Length?,
  not_before: Minutes?,
  cancelled: Bool = false,
}

Entry is Json { null_is_none = false }  // A timeline can't have a null either.

pub fn parse(source: [u8], timeline: Timeline) -> Progress {
  claim never panics
  claim if succeeds { result.fits(timeline) }

  file = json.decode_strict<File>(source) catch e { fail Invalid { message: "{e}" } }

  var activity_at = Map<Text, Size>()
  for at, activity in timeline.activities {
    invariant every _, position in activity_at { position < at }

    activity_at[activity.name] = at
  }

  var statuses = timeline.activities.map(activity => unreported(activity))
  var listed = Set<Size>()
  for entry in file.activities {
    invariant statuses.size == timeline.activities.size
    invariant every each, status in statuses {
      is_possible(status, timeline.activities[each], file.now)
    }

    at = activity_at.get(entry.name) else fail invalid(entry.name, "isn't an activity")
    if listed.has(at) { fail invalid(entry.name, "is listed twice") }
    listed.add(at)

    activity = timeline.activities[at]
    if activity.is_fixed { entry.check_as_planned(activity.planned) }
    statuses[at] = entry.status(activity, file.now)
  }

  Progress { now: file.now, statuses }
}

fn Entry.check_as_planned(self, planned: Span) {
  if @duration is not none or @not_before is not none {
    fail invalid(@name, "is a contact, so it can't have a duration or a not_before")
  }

  if @started is some(start) and start != planned.start {
    fail invalid(@name, "is a contact, so it can only start at minute {planned.start}")
  }

  if @ended is some(end) and end != planned.end {
    fail invalid(@name, "is a contact, so it can only end at minute {planned.end}")
  }
}

fn Entry.status(self, activity: Activity, now: Minutes) -> Status {
  if @cancelled {
    if @started is none and @ended is none { return :cancelled }
    fail invalid(@name, "is cancelled, so it can't have started or ended")
  }

  duration = @duration else activity.planned.duration()
  start = @started else {
    if @ended is not none { fail invalid(@name, "has ended, but hasn't started") }
    return :pending(@not_before else 0, duration)
  }

  if start > now {
    fail invalid(@name, "started later than now, which is minute {now}")
  }

  end = @ended else return :started(start, duration)
  if end > now {
    fail invalid(@name, "ended later than now, which is minute {now}")
  }

  if end <= start { fail invalid(@name, "has to end later than it started") }
  :ended(Span { start, end })
}
