// Reads a timeline from JSON, and says what's wrong with one that doesn't make sense.
import json { Json }
import ./input { Invalid, Name, invalid }
import ./timeline { Activity, Equipment, Length, Minutes, Span, Timeline, Units }

data File is Json { horizon: Minutes, equipment: Map<Name, Units>, activities: List<Entry> }

data Entry is Json {
  name: Name,
  start: Minutes,
  duration: Length,
  fixed: Bool = false,
  uses: Map<Name, Units> = Map(),
  after: List<Name> = [],
}

pub fn parse(source: [u8]) -> Timeline {
  claim never panics

  var file = json.decode_strict<File>(source) catch e { fail Invalid { message: "{e}" } }
  file.activities.sort_by(entry => entry.start)

  var equipment = List<Equipment>(), equipment_at = Map<Text, Size>()
  for name, units in file.equipment {
    invariant every _, kind in equipment_at { kind < equipment.size }

    equipment_at[name] = equipment.size
    equipment.push(Equipment { name, units })
  }

  var activity_at = Map<Text, Size>()
  for at, entry in file.activities {
    invariant every _, position in activity_at { position < at }
    invariant every done in 0..at {
      file.activities[done].start + file.activities[done].duration <= file.horizon
    }

    if activity_at.has(entry.name) { fail invalid(entry.name, "is the name of two activities") }
    if entry.duration > file.horizon - entry.start {
      fail invalid(entry.name, "ends after the horizon, which is minute {file.horizon}")
    }

    activity_at[entry.name] = at
  }

  var activities = List<Activity>()
  for at, entry in file.activities {
    invariant activities.size == at
    invariant every done, activity in activities {
      activity.planned.start == file.activities[done].start
        and activity.planned.end == file.activities[done].start + file.activities[done].duration
        and (every kind, _ in activity.uses { kind < equipment.size })
        and every other in activity.after {
          other < done and activities[other].planned.end <= activity.planned.start
        }
    }

    activities.push(Activity {
      name: entry.name,
      planned: entry.span(),
      is_fixed: entry.fixed,
      uses: entry.find_equipment(equipment_at),
      after: entry.find_earlier(file.activities, activity_at),
    })
  }

  Timeline(file.horizon, equipment, activities)
}

fn Entry.span(self) -> Span { Span { start: @start, end: @start + @duration } }

fn Entry.find_equipment(self, equipment_at: Map<Text, Size>) -> Map<Size, Units> {
  claim if succeeds {
    every kind, _ in result {
      any _, known in equipment_at { known == kind }
    }
  }

  var found = Map<Size, Units>()
  for name, units in @uses {
    at = equipment_at.get(name) else fail invalid(@name, "uses \"{name}\", which isn't equipment")
    found[at] = units
  }

  found
}

fn Entry.find_earlier(self, entries: [Entry], activity_at: Map<Text, Size>) -> List<Size> {
  claim if succeeds {
    every other in result {
      other < entries.size and entries[other].start + entries[other].duration <= @start
    }
  }

  var found = Set<Size>()
  for name in @after {
    at = activity_at.get(name)
      else fail invalid(@name, "is after \"{name}\", which isn't an activity")
    if entries[at].span().end > @start {
      fail invalid(@name, "is after \"{name}\", but starts before that ends")
    }

    found.add(at)
  }

  found.keys()
}
