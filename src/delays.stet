// Sample delays, and how far they spread.
import ./network { Network, precedes }
import ./obstacles {
  Floor, Obstacle, comes_from_a_floor, first_obstacle, is_unavoidable, runs_into,
}
import ./timeline { Minutes, Span, Timeline }
import ./windows { is_no_later }

pub data Delay { activity: Size, minutes: Minutes }

// How many other activities a delay moves, and by how many minutes in all.
pub data Spread { moved: Size, minutes: i128 }

pub data InvalidDelay { message: Text }

const sample_count = 10

// Reads a delay such as "trim-burn=15".
pub fn parse(timeline: Timeline, text: Str) -> Delay {
  (name, some(digits)) = text.cut_last('=') else fail invalid(text, "expected NAME=MINUTES")
  number = digits.to_int() else fail invalid(text, "expected a whole number of minutes")
  minutes = Minutes.of(number) else fail invalid(text, "a delay can't be negative")
  activity = timeline.activities.find_where(each => each.name == name)
    else fail invalid(text, "no activity has that name")
  Delay { activity, minutes }
}

fn invalid(text: Str, problem: Str) -> InvalidDelay {
  InvalidDelay { message: "--delay {text}: {problem}" }
}

// Takes activities evenly from those that can move, and makes each late by its own duration.
pub fn samples(timeline: Timeline) -> List<Delay> {
  var movable = List<Delay>()
  for at, activity in timeline.activities {
    if not activity.is_fixed {
      movable.push(Delay { activity: at, minutes: activity.planned.duration() })
    }
  }

  count = min(movable.size, sample_count)
  List.filled_by(count, sample => movable[sample * movable.size / count])
}

// The delayed activity is at least that late, and nothing starts before it was planned to.
pub spec fn has_delay(timeline: Timeline, timing: [Span], delay: Delay) -> Bool {
  timing.size == timeline.activities.size and every at, activity in timeline.activities {
    timing[at].start
      >= activity.planned.start + if at == delay.activity { delay.minutes } else { 0 }
  }
}

spec fn delayed_starts(timeline: Timeline, delay: Delay) -> [Floor] {
  range_list(0, timeline.activities.size).map(at => {
    Floor(timeline.activities[at].planned.start)
      + if at == delay.activity { Floor(delay.minutes) } else { 0 }
  })
}

// What stops this delay, if anything does.
pub spec fn obstacle_to(network: Network, delay: Delay) -> Obstacle? {
  first_obstacle(network, delayed_starts(network.timeline, delay))
}

// **Every way of running the delayed timeline meets the obstacle.** If that's a contact, it's the
// late activity itself, or has to follow it.
pub proof fn obstacle_is_real(network: Network, delay: Delay, obstacle: Obstacle) {
  require obstacle_to(network, delay) == obstacle
  claim every timing: List<Span> {
    if network.could_run(timing) and has_delay(network.timeline, timing, delay) {
      runs_into(network.timeline, timing, obstacle)
    }
  }

  claim if obstacle is :contact(at) {
    at < network.waits.size
      and network.timeline.activities[at].is_fixed
      and (at == delay.activity or precedes(network.waits, delay.activity, at))
  }

  floors = delayed_starts(network.timeline, delay)
  is_unavoidable(network, floors, obstacle)
  if obstacle is :contact(at) {
    comes_from_a_floor(network, floors, at, network.timeline.activities[at].planned.start)
  }
}

// Starts one activity late, and pushes back whatever has to wait for it.
pub fn timing_after(network: Network, delay: Delay) -> List<Span> {
  require delay.activity < network.timeline.activities.size
  claim if succeeds {
    network.allows(result) and has_delay(network.timeline, result, delay)
  }

  // It's only refused if no timing has room for it, and nothing moves further than it has to.
  claim every other: List<Span> {
    if network.allows(other) and has_delay(network.timeline, other, delay) {
      succeeds and is_no_later(result, other)
    }
  }

  claim if fails Obstacle(obstacle) { obstacle_to(network, delay) == obstacle }
  claim if succeeds { obstacle_to(network, delay) is none }

  var floors = network.timeline.activities.map(activity => Floor(activity.planned.start))
  floors[delay.activity] += Floor(delay.minutes)
  windows.soonest(network, floors)
}

// How late each activity starts, leaving out the one that was delayed.
pub spec fn lateness(timeline: Timeline, timing: [Span], delay: Delay, at: Int) -> Int {
  if 0 <= at < timing.size and at < timeline.activities.size and at != delay.activity {
    timing[at].start - timeline.activities[at].planned.start
  } else {
    0
  }
}

pub spec fn others_moved(timeline: Timeline, timing: [Span], delay: Delay) -> Int {
  range_list(0, timing.size).count(at => lateness(timeline, timing, delay, at) != 0)
}

pub spec fn minutes_lost(timeline: Timeline, timing: [Span], delay: Delay) -> Int {
  range_list(0, timing.size).sum(at => lateness(timeline, timing, delay, at))
}

pub fn spread(network: Network, delay: Delay) -> Spread {
  require delay.activity < network.timeline.activities.size

  claim never panics

  // The figures are those of an allowed timing that has the delay.
  claim if succeeds {
    any timing: List<Span> {
      network.allows(timing)
        and has_delay(network.timeline, timing, delay)
        and result.moved == others_moved(network.timeline, timing, delay)
        and result.minutes == minutes_lost(network.timeline, timing, delay)
    }
  }

  // No such timing has lower ones.
  claim every other: List<Span> {
    if network.allows(other) and has_delay(network.timeline, other, delay) {
      succeeds
        and result.moved <= others_moved(network.timeline, other, delay)
        and result.minutes <= minutes_lost(network.timeline, other, delay)
    }
  }

  // **A delay that would miss a contact always says so, and names the first that's listed.**
  claim if fails Obstacle(obstacle) { obstacle_to(network, delay) == obstacle }
  claim if succeeds { obstacle_to(network, delay) is none }

  timing = timing_after(network, delay)
  var moved = 0, minutes: i128 = 0
  for at, span in timing {
    invariant moved
      == range_list(0, at).count(done => lateness(network.timeline, timing, delay, done) != 0)
    invariant minutes
      == range_list(0, at).sum(done => lateness(network.timeline, timing, delay, done))

    late_by = span.start - network.timeline.activities[at].planned.start
    if at != delay.activity and late_by > 0 {
      moved += 1
      minutes += late_by
    }
  }

  Spread { moved, minutes }
}
