// Why a timeline can't be given waits.
import ./plan { units_in_use }
import ./timeline { Timeline }

// The timeline itself asks for too much of this equipment, when this activity starts.
pub data Overload { kind: Size, activity: Size }

pub spec fn is_overloaded(timeline: Timeline, overload: Overload) -> Bool {
  overload.kind < timeline.equipment.size
    and overload.activity < timeline.activities.size
    and units_in_use(
      timeline.activities,
      overload.kind,
      timeline.original(),
      timeline.activities[overload.activity].planned.start,
    ) > timeline.equipment[overload.kind].units
}

pub fn Overload.message(self, timeline: Timeline) -> Text {
  equipment = timeline.equipment[@kind]
  minute = timeline.activities[@activity].planned.start
  var users = List<Text>()
  for activity in timeline.activities {
    if activity.uses.get(@kind) is some(units)
        and activity.planned.start <= minute < activity.planned.end {
      users.push("\"{activity.name}\" uses {units}")
    }
  }

  limit = equipment.units.with_noun("unit", "units")
  "\"{equipment.name}\" has {limit}, but at minute {minute} {users.join(", ")}"
}
