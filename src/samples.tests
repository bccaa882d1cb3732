// Timelines and their waits, for the tests.
import ./network { Network, Waits }
import ./progress { Progress }
import ./remaining_waits { RemainingWaits }
import ./threading { make_plan }
import ./timeline { Activity, Equipment, Span, Timeline, Units }

// An activity that uses the given units of equipment 0, 1 and so on.
pub fn task(start: Int, end: Int, units: [Int] = [], after: [Size] = []) -> Activity {
  var needs = Map<Size, Units>()
  for at, count in units {
    if count > 0 { needs[at] = count }
  }

  Activity { name: "at-{start}", planned: Span { start, end }, is_fixed: false, uses: needs, after }
}

pub fn contact(start: Int, end: Int, units: [Int] = [], after: [Size] = []) -> Activity {
  Activity { ..task(start, end, units, after), is_fixed: true }
}

pub fn timeline_of(horizon: Int, units: [Int], activities: [Activity]) -> Timeline {
  equipment = List.filled_by(units.size, at => Equipment { name: "kit-{at}", units: units[at] })
  Timeline(horizon, equipment, activities)
}

// The timeline's own waits, along with these.
pub fn network_of(timeline: Timeline, added: Waits) -> Network {
  Network.checked(timeline, added) else panic("the timeline breaks one of these waits")
}

// There's no equipment, so the waits are just each activity's `after`.
pub fn remaining_of(activities: [Activity], progress: Progress) -> RemainingWaits {
  remaining_waits.find(make_plan(timeline_of(100, [], activities)), progress)
}

type Small = Int where 0 <= it <= 3

// Generated activities are short and close together, so that they often meet and tie.
pub data Sketch { start: u8, extra: Small, units: [Small; 2], is_fixed: Bool, after: u8? }

// Each kind of equipment has as many units as the timeline ever uses at once, plus `spare`, which
// may be negative.
pub fn sketched(sketches: [Sketch], spare: Int, starts: Int = 12) -> Timeline {
  var activities = List<Activity>()
  for sketch in sketches.sorted_by(sketch => Int(sketch.start) % starts) {
    start = Int(sketch.start) % starts
    var activity = task(start, start + 1 + sketch.extra, [sketch.units[0], sketch.units[1]])
    activity.name = "task-{activities.size}"
    activity.is_fixed = sketch.is_fixed and sketch.extra % 2 == 0
    if sketch.after is some(number) and not activities.is_empty() {
      other = Int(number) % activities.size
      if activities[other].planned.end <= start { activity.after.push(other) }
    }

    activities.push(activity)
  }

  planned = activities.map(activity => activity.planned)
  units = List.filled_by(2, kind => max(peak_use(activities, kind, planned) + spare, 1))
  timeline_of(starts + 4, units, activities)
}

// The most units that a timing uses at once, which it does as something starts.
pub fn peak_use(activities: [Activity], kind: Size, timing: [Span]) -> Int {
  var peak = 0
  for moment in timing {
    var used = 0
    for at, span in timing {
      if span.start <= moment.start < span.end { used += activities[at].uses.get(kind) else 0 }
    }

    peak = max(peak, used)
  }

  peak
}
