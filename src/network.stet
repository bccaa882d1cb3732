// A timeline with its waits, and what it means to obey them.
import ./timeline { Span, Timeline, are_done_before }

// For each activity, the activities that have to end before it starts.
pub type Waits = List<List<Size>>

pub type Network { pub readonly timeline: Timeline, pub readonly waits: Waits }
  claim @waits.size == @timeline.activities.size
  claim every at, others in @waits { are_done_before(@timeline.activities, others, at) }

  // No `after` is lost.
  claim every at, activity in @timeline.activities {
    every other in activity.after { @waits[at].has(other) }
  }

// Adds waits to the timeline's own. Returns none unless each is for an activity that's listed
// earlier and is planned to end in time.
pub fn Network.checked(take timeline: Timeline, added: Waits) -> Network? {
  claim (result is not none) == are_valid_waits(old timeline, added)
  claim if result is some(network) {
    identical(network.timeline, old timeline) and network.is_made_of(added)
  }

  if added.size != timeline.activities.size { return none }

  var waits = Waits()
  for at, activity in timeline.activities {
    invariant waits.size == at
    invariant every done, others in waits {
      are_merged(others, timeline.activities[done].after, added[done])
    }

    if not are_done_before(timeline.activities, added[at], at) { return none }
    own = Set.of(activity.after)
    proof filter_same(
      added[at],
      other => not own.has(other),
      other => not activity.after.has(other),
    )
    waits.push(activity.after + added[at].filter(other => not own.has(other)))
  }

  Network { timeline, waits }
}

pub spec fn are_valid_waits(timeline: Timeline, waits: Waits) -> Bool {
  waits.size == timeline.activities.size and every at, others in waits {
    every other in others {
      other < at and timeline.activities[other].planned.end <= timeline.activities[at].planned.start
    }
  }
}

// It has every one of these waits and the timeline's own, and no others.
pub spec fn Network.is_made_of(self, added: Waits) -> Bool {
  added.size == @waits.size and every at, others in @waits {
    are_merged(others, @timeline.activities[at].after, added[at])
  }
}

// The totals count the waits, so one that's in both lists mustn't be there twice.
pub spec fn are_merged(all: [Size], own: [Size], added: [Size]) -> Bool {
  (every other in own { all.has(other) })
    and (every other in added { all.has(other) })
    and (every other in all { own.has(other) or added.has(other) })
    and all.size == own.size + added.count(other => not own.has(other))
}

// A timing has a span for each activity.
pub spec fn obeys(waits: Waits, timing: [Span]) -> Bool {
  timing.size == waits.size and every at, others in waits {
    every other in others {
      other < timing.size and timing[other].end <= timing[at].start
    }
  }
}

// An allowed timing obeys the waits, ends by the horizon and leaves the fixed contacts alone. The
// other activities may run long, but aren't cut short.
pub spec fn Network.allows(self, timing: [Span]) -> Bool {
  obeys(@waits, timing) and every at, activity in @timeline.activities {
    timing[at].end <= @timeline.horizon
      and timing[at].end - timing[at].start >= activity.planned.end - activity.planned.start
      and (not activity.is_fixed or timing[at] == activity.planned)
  }
}

// Like `allows`, but contacts may be late and the horizon may be passed.
pub spec fn Network.could_run(self, timing: [Span]) -> Bool {
  obeys(@waits, timing) and every at, activity in @timeline.activities {
    timing[at].end - timing[at].start >= activity.planned.end - activity.planned.start
      and (not activity.is_fixed or timing[at].start >= activity.planned.start)
  }
}

// **The original timeline is always allowed.**
pub proof fn original_is_allowed(network: Network) {
  claim network.allows(network.timeline.original())
}

// Each activity on the path waits for the next one.
pub spec fn is_path(waits: Waits, path: [Size]) -> Bool {
  every step in 1..path.size {
    path[step - 1] < waits.size and waits[path[step - 1]].has(path[step])
  }
}

// **The waits never form a circle.** Following them only ever leads up the list.
pub proof fn no_circle(network: Network, path: [Size]) {
  require path.size >= 2, is_path(network.waits, path)
  claim path[path.size - 1] < path[0]

  if path.size > 2 { no_circle(network, path[..path.size - 1]) }
}

// However the waits are obeyed, `first` ends before `second` starts.
pub spec fn precedes(waits: Waits, first: Size, second: Size) -> Bool {
  first < waits.size and second < waits.size and every timing: List<Span> {
    if obeys(waits, timing) { timing[first].end <= timing[second].start }
  }
}

pub spec fn lead_up(waits: Waits) -> Bool {
  every at, others in waits {
    every other in others { other < at }
  }
}

// The activity at `at` waits for `other`, directly or through others.
pub spec fn awaits(waits: Waits, at: Int, other: Int) -> Bool {
  decreases max(at - other, 0)

  0 <= other < at < waits.size and any waiter in other + 1..at + 1 {
    waits[waiter].has(other) and (waiter == at or awaits(waits, at, waiter))
  }
}

// `awaits` is defined by the last wait on the way. The first one will do as well.
pub proof fn awaits_by_first_step(waits: Waits, at: Size, user: Size) {
  require lead_up(waits), at < waits.size
  claim awaits(waits, at, user)
    == any other in waits[at] { other == user or awaits(waits, other, user) }

  decreases max(at - user, 0)

  prove every waiter in user + 1..at {
    awaits(waits, at, waiter)
      == any other in waits[at] { other == waiter or awaits(waits, other, waiter) }
  } by {
    awaits_by_first_step(waits, at, waiter)
  }
}

pub proof fn awaited_precedes(waits: Waits, at: Size, other: Size) {
  require awaits(waits, at, other)
  claim precedes(waits, other, at)
  decreases max(at - other, 0)

  prove every waiter in other + 1..at {
    if awaits(waits, at, waiter) { precedes(waits, waiter, at) }
  } by {
    if awaits(waits, at, waiter) { awaited_precedes(waits, at, waiter) }
  }
}

pub fn Network.is_awaiting(self, at: Size, other: Size) -> Bool {
  require at < @waits.size
  claim result == awaits(@waits, at, other)

  other < at and (@waits[at].has(other) or mark_awaited(@waits, other, at)[0])
}

// Adding waits takes away none of the order that was there.
pub proof fn still_awaits(waits: Waits, more: Waits, at: Size, other: Size) {
  require awaits(waits, at, other), are_among(waits, more)
  claim awaits(more, at, other)
  decreases max(at - other, 0)

  prove every waiter in other + 1..at {
    if awaits(waits, at, waiter) { awaits(more, at, waiter) }
  } by {
    still_awaits(waits, more, at, waiter)
  }
}

pub spec fn are_among(waits: Waits, more: Waits) -> Bool {
  waits.size <= more.size and every at, others in waits {
    every other in others { more[at].has(other) }
  }
}

// Only the last activity's waits differ.
pub spec fn have_same_past(waits: Waits, other: Waits) -> Bool {
  waits.size == other.size and every at in 0..waits.size - 1 { waits[at] == other[at] }
}

// Marks what the activity at `at` waits for, directly or through others. It only looks back as far
// as `first`, so mark 0 is for that activity.
pub fn mark_awaited(waits: Waits, first: Size, at: Size) -> List<Bool> {
  require first <= at < waits.size
  claim result.size == at - first
  claim if lead_up(waits) {
    every other in first..at { result[other - first] == awaits(waits, at, other) }
  }

  var marks = List.filled(at - first, false)
  for waiter in reverse first + 1..at + 1 {
    invariant marks.size == at - first
    invariant if lead_up(waits) {
      every other in first..at {
        marks[other - first] == awaits_through(waits, at, other, waiter)
      }
    }

    if waiter < at and not marks[waiter - first] { continue }
    spec before = marks
    for step, other in waits[waiter] {
      invariant marks.size == at - first
      invariant every each in first..at {
        marks[each - first] == (before[each - first] or waits[waiter][..step].has(each))
      }

      if other >= first { marks[other - first] = true }
    }
  }

  marks
}

// Like `awaits`, but the last wait on the way has to be that of an activity from `from` on.
spec fn awaits_through(waits: Waits, at: Size, other: Size, from: Size) -> Bool {
  at < waits.size and any waiter in from..at + 1 {
    waits[waiter].has(other) and (waiter == at or awaits(waits, at, waiter))
  }
}
