// The controllers' timeline: the activities, when they're planned, and the equipment they share.

pub type Minutes = Int where it >= 0
pub type Length = Int where it >= 1
pub type Units = Int where it >= 1

// The minutes from `start` up to `end`, but not `end` itself.
pub data Span { start: Minutes, end: Minutes } where start <= end

pub data Equipment { name: Text, units: Units }

// Activities and equipment refer to each other by their positions in the Timeline's lists.
pub data Activity {
  name: Text,
  planned: Span,
  is_fixed: Bool,
  uses: Map<Size, Units>,
  after: List<Size>,  // what it has to wait for, whatever the equipment
}

pub type Timeline {
  pub readonly horizon: Minutes,
  pub readonly equipment: List<Equipment>,
  pub readonly activities: List<Activity>,
}
  claim every activity in @activities { activity.planned.start < activity.planned.end <= @horizon }
  claim every at, activity in @activities { are_done_before(@activities, activity.after, at) }
  claim every activity in @activities {
    every kind, _ in activity.uses { kind < @equipment.size }
  }
  claim every at, activity in @activities {
    every earlier in 0..at { @activities[earlier].planned.start <= activity.planned.start }
  }

// Each of `others` is listed before the activity at `at`, and is planned to end by its start.
pub fn are_done_before(activities: [Activity], others: [Size], at: Size) -> Bool {
  require at < activities.size

  others.all(other => other < at and activities[other].planned.end <= activities[at].planned.start)
}

pub fn Span.duration(self) -> Int { @end - @start }

pub fn Span.ending_at(self, end: Minutes) -> Span { Span { start: end - @duration(), end } }

pub spec fn Timeline.original(self) -> [Span] { @activities.map(activity => activity.planned) }

pub fn Activity.units_of(self, equipment: Size) -> Int { @uses.get(equipment) else 0 }

// The activities have to be in order of their planned starts.
pub fn Timeline.new(
  horizon: Minutes,
  take equipment: List<Equipment>,
  take activities: List<Activity>,
) -> Timeline {
  require every activity in activities { activity.planned.start < activity.planned.end <= horizon }
  require every at, activity in activities { are_done_before(activities, activity.after, at) }
  require every activity in activities {
    every kind, _ in activity.uses { kind < equipment.size }
  }

  require every at in 1..activities.size {
    activities[at - 1].planned.start <= activities[at].planned.start
  }

  Timeline { horizon, equipment, activities }
}
