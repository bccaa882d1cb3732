// Timelines for the tests.
import ./timeline { Activity, Equipment, Span, Timeline, Units }

// An activity that uses the given units of equipment 0, 1 and so on.
pub fn task(start: Int, end: Int, units: [Int] = [], after: [Size] = []) -> Activity {
  var needs = Map<Size, Units>()
  for at, count in units {
    if count > 0 { needs[at] = count }
  }

  Activity { name: "at-{start}", planned: Span { start, end }, is_fixed: false, uses: needs, after }
}

pub fn contact(start: Int, end: Int, units: [Int] = [], after: [Size] = []) -> Activity {
  Activity { ..task(start, end, units, after), is_fixed: true }
}

pub fn timeline_of(horizon: Int, units: [Int], activities: [Activity]) -> Timeline {
  equipment = List.filled_by(units.size, at => Equipment { name: "kit-{at}", units: units[at] })
  Timeline(horizon, equipment, activities)
}
