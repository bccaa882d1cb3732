// How early and how late each activity can start.
import ./network { Network, original_is_allowed }
import ./obstacles { Floor, Obstacle, first_obstacle, starts_after, starts_from }
import ./timeline { Minutes, Span }

pub spec fn is_no_later(timing: [Span], other: [Span]) -> Bool {
  timing.size <= other.size and every at, span in timing { span.start <= other[at].start }
}

// Starts each activity as soon as its floor and its waits let it.
pub fn soonest(network: Network, floors: [Floor]) -> List<Span> {
  require floors.size == network.waits.size
  claim if succeeds { network.allows(result) and starts_from(result, floors) }

  // It fails only if no timing would do, and otherwise none is sooner.
  claim every other: List<Span> {
    if network.allows(other) and starts_from(other, floors) {
      succeeds and is_no_later(result, other)
    }
  }

  claim if fails Obstacle(obstacle) { first_obstacle(network, floors) == obstacle }
  claim if succeeds { first_obstacle(network, floors) is none }

  activities = network.timeline.activities
  var ends = List<i128>()
  for at, activity in activities {
    invariant ends.size == at
    invariant every done, end in ends {
      start = end - activities[done].planned.duration()
      floors[done] <= start <= activities[done].planned.start + u64.max_value()
        and (not activities[done].is_fixed or start == activities[done].planned.start)
        and every other in network.waits[done] { ends[other] <= start }
    }

    invariant every other: List<Span> {
      if network.could_run(other) and starts_from(other, floors) {
        every done, end in ends {
          end - activities[done].planned.duration() <= other[done].start
        }
      }
    }

    invariant every done, end in ends {
      every minute: Int {
        starts_after(network, floors, done, minute)
          == (end - activities[done].planned.duration() > minute)
      }
    }

    var start = last_end(ends, network.waits[at], floors[at])
    if activity.is_fixed {
      if start > activity.planned.start { fail Obstacle.contact(at) }
      start = activity.planned.start
    }

    ends.push(start + activity.planned.duration())
  }

  if ends.any(end => end > network.timeline.horizon) { fail Obstacle.horizon }
  List.filled_by(ends.size, at => activities[at].planned.ending_at(Minutes(ends[at])))
}

// When the last of `others` ends, or the floor if that's later.
fn last_end(ends: [i128], others: [Size], floor: Floor) -> i128 {
  proved require every other in others { other < ends.size }
  claim floor <= result and every other in others { ends[other] <= result }
  claim result == floor or any other in others { ends[other] == result }

  var last: i128 = floor
  for other in others { last = max(last, ends[other]) }
  last
}

// The allowed timing in which everything starts as early as it can.
pub fn earliest(network: Network) -> List<Span> {
  claim never panics
  claim network.allows(result)
  claim every other: List<Span> {
    if network.allows(other) { is_no_later(result, other) }
  }

  proof original_is_allowed(network)
  soonest(network, List.filled(network.waits.size, Floor(0))) catch _ {
    panic("the original timeline is always allowed")
  }
}

// The allowed timing in which everything starts as late as it can.
pub fn latest(network: Network) -> List<Span> {
  claim never panics
  claim network.allows(result)
  claim every other: List<Span> {
    if network.allows(other) { is_no_later(other, result) }
  }

  activities = network.timeline.activities
  var timing = activities.map(activity => {
    if activity.is_fixed {
      activity.planned
    } else {
      activity.planned.ending_at(network.timeline.horizon)
    }
  })

  for at in reverse 0..activities.size {
    invariant bounds_every_timing(network, timing)
    invariant every done in at..activities.size {
      every other in network.waits[done] { timing[other].end <= timing[done].start }
    }

    start = timing[at].start
    for step, other in network.waits[at] {
      invariant bounds_every_timing(network, timing) and timing[at].start == start
      invariant every done in at + 1..activities.size {
        every each in network.waits[done] { timing[each].end <= timing[done].start }
      }

      invariant every each in network.waits[at][..step] { timing[each].end <= start }

      if timing[other].end > start { timing[other] = timing[other].ending_at(start) }
    }
  }

  timing
}

// The timing is allowed, apart from its waits, and no allowed timing ends anything later.
spec fn bounds_every_timing(network: Network, timing: [Span]) -> Bool {
  timing.size == network.waits.size
    and (every at, activity in network.timeline.activities {
      activity.planned.end <= timing[at].end <= network.timeline.horizon
        and timing[at].duration() == activity.planned.duration()
        and (not activity.is_fixed or timing[at] == activity.planned)
    })
    and every other: List<Span> {
      if network.allows(other) {
        every at, span in timing { other[at].end <= span.end }
      }
    }
}
