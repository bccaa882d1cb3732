// What stops a delay.
//
// `first_obstacle` is the whole rule: `soonest`, `timing_after` and `spread` each claim to fail
// with just that. The lemmas below it show that the rule never raises a false alarm.
import ./network { Network, precedes }
import ./timeline { Span, Timeline }

pub type Obstacle = contact(Size) | horizon

// The minute before which an activity can't start. A delay can put it past the largest Int.
pub type Floor = u64

pub spec fn starts_from(timing: [Span], floors: [Floor]) -> Bool {
  timing.size == floors.size and every at, floor in floors { floor <= timing[at].start }
}

// Its floor or its waits keep the activity at `at` from starting by this minute. These minutes are
// exact, so they may pass the largest Int.
pub spec fn starts_after(network: Network, floors: [Floor], at: Size, minute: Int) -> Bool {
  decreases at

  activities = network.timeline.activities
  at < floors.size
    and at < activities.size
    and (floors[at] > minute
      or (activities[at].is_fixed and activities[at].planned.start > minute)
      or any other in network.waits[at] {
        other < at
          and starts_after(network, floors, other, minute - activities[other].planned.duration())
      })
}

// The activity at `at` is a contact that can't be on time.
spec fn would_miss(network: Network, floors: [Floor], at: Size) -> Bool {
  at < network.waits.size
    and network.timeline.activities[at].is_fixed
    and starts_after(network, floors, at, network.timeline.activities[at].planned.start)
}

spec fn would_pass_horizon(network: Network, floors: [Floor]) -> Bool {
  any at, activity in network.timeline.activities {
    starts_after(network, floors, at, network.timeline.horizon - activity.planned.duration())
  }
}

// It's the first listed contact that would be missed, even if something has passed the horizon by
// then. The horizon only counts if no contact would be.
pub spec fn first_obstacle(network: Network, floors: [Floor]) -> Obstacle? {
  if range_list(0, network.waits.size).find_where(at => would_miss(network, floors, at))
      is some(at) {
    return Obstacle.contact(at)
  }

  if would_pass_horizon(network, floors) { Obstacle.horizon } else { none }
}

pub spec fn runs_into(timeline: Timeline, timing: [Span], obstacle: Obstacle) -> Bool {
  match obstacle {
    :contact(at) => at < timing.size
      and at < timeline.activities.size
      and timeline.activities[at].is_fixed
      and timing[at].start > timeline.activities[at].planned.start
    :horizon => any span in timing { span.end > timeline.horizon }
  }
}

// **There's no way around the obstacle that's named.**
pub proof fn is_unavoidable(network: Network, floors: [Floor], obstacle: Obstacle) {
  require first_obstacle(network, floors) == obstacle
  claim every timing: List<Span> {
    if network.could_run(timing) and starts_from(timing, floors) {
      runs_into(network.timeline, timing, obstacle)
    }
  } by {
    prove every at, activity in network.timeline.activities {
      every minute: Int {
        if starts_after(network, floors, at, minute) { timing[at].start > minute }
      }
    } by {
      never_starts_sooner(network, floors, timing, at, minute)
    }
  }
}

proof fn never_starts_sooner(
  network: Network,
  floors: [Floor],
  timing: [Span],
  at: Size,
  minute: Int,
) {
  require network.could_run(timing), starts_from(timing, floors)
  require starts_after(network, floors, at, minute)
  claim timing[at].start > minute
  decreases at

  activities = network.timeline.activities
  prove every other in network.waits[at] {
    if starts_after(network, floors, other, minute - activities[other].planned.duration()) {
      timing[other].end > minute
    }
  } by {
    never_starts_sooner(
      network,
      floors,
      timing,
      other,
      minute - activities[other].planned.duration(),
    )
  }
}

// **Only a late floor makes an activity late:** its own, or that of one that it has to follow.
pub proof fn comes_from_a_floor(network: Network, floors: [Floor], at: Size, minute: Int) {
  spec activities = network.timeline.activities

  require floors.size == activities.size, starts_after(network, floors, at, minute)
  require minute >= activities[at].planned.start

  claim any source, floor in floors {
    floor > activities[source].planned.start
      and (source == at or precedes(network.waits, source, at))
  }

  decreases at

  if network.waits[at].first_where(other => {
    starts_after(network, floors, other, minute - activities[other].planned.duration())
  }) is some(other) {
    comes_from_a_floor(network, floors, other, minute - activities[other].planned.duration())
  }
}
