// A network whose waits keep the equipment within its limits. The threads are the evidence: a unit
// that's passed along a line of activities, each waiting for the last, is never in two places.
import ./network {
  Network, Waits, awaited_precedes, are_among, awaits, obeys, precedes, still_awaits,
}
import ./timeline { Activity, Span, Timeline, Units }

part proofs/plan

// Some units of one kind of equipment, and the activities that use them all, in turn.
pub data Thread { units: Units, activities: List<Size> }

pub type Plan { pub readonly network: Network, pub readonly threads: List<List<Thread>> }
  // **Any timing that obeys the waits stays within every equipment limit.**
  claim every kind in 0..@network.timeline.equipment.size { stays_within_limit(@network, kind) }

  // The threads that it keeps, which the report prints, are true to those waits.
  claim serve_all(@network.timeline, @network.waits, @threads)

  // Nothing waits for an activity that it has no business with.
  claim have_reasons(@network.timeline, @network.waits)

pub spec fn stays_within_limit(network: Network, kind: Size) -> Bool {
  kind < network.timeline.equipment.size and every timing: List<Span> {
    every minute: Int {
      if obeys(network.waits, timing) {
        units_in_use(network.timeline.activities, kind, timing, minute)
          <= network.timeline.equipment[kind].units
      }
    }
  }
}

pub spec fn units_in_use(activities: [Activity], kind: Size, timing: [Span], minute: Int) -> Int {
  range_list(0, activities.size).sum(at => {
    if is_running(timing, at, minute) { activities[at].uses.get(kind) else 0 } else { 0 }
  })
}

pub spec fn is_running(timing: [Span], at: Int, minute: Int) -> Bool {
  0 <= at < timing.size and timing[at].start <= minute < timing[at].end
}

pub spec fn serve_all(timeline: Timeline, waits: Waits, threads: [List<Thread>]) -> Bool {
  threads.size == timeline.equipment.size
    and every kind, of_kind in threads { serve(timeline, waits, kind, of_kind) }
}

// Every unit of this kind is on one thread, each thread is in order, and together they give every
// activity just what it uses. During the search, only the first few activities have their waits.
pub spec fn serve(timeline: Timeline, waits: Waits, kind: Size, threads: [Thread]) -> Bool {
  kind < timeline.equipment.size
    and waits.size <= timeline.activities.size
    and threads.sum(thread => thread.units) == timeline.equipment[kind].units
    and (every thread in threads { is_line(waits, thread.activities) })
    and every at in 0..waits.size {
      units_given(threads, at) == (timeline.activities[at].uses.get(kind) else 0)
    }
}

// Each activity waits for the one before it, directly or through others.
pub spec fn is_line(waits: Waits, activities: [Size]) -> Bool {
  (every at in activities { at < waits.size })
    and every step in 1..activities.size { awaits(waits, activities[step], activities[step - 1]) }
}

pub spec fn units_given(threads: [Thread], at: Int) -> Int {
  threads.sum(thread => if is_on(thread, at) { thread.units } else { 0 })
}

pub spec fn is_on(thread: Thread, at: Int) -> Bool {
  any each in thread.activities { each == at }
}

// Each wait is an `after`, or is for another user of the activity's equipment.
pub spec fn have_reasons(timeline: Timeline, waits: Waits) -> Bool {
  waits.size <= timeline.activities.size and every at, others in waits {
    every other in others {
      other < at
        and (timeline.activities[at].after.has(other)
          or share_equipment(timeline.activities[at], timeline.activities[other]))
    }
  }
}

pub spec fn share_equipment(activity: Activity, other: Activity) -> Bool {
  any kind, _ in activity.uses { other.uses.has(kind) }
}

// Takes a list of threads for each kind of equipment. Returns none unless they show that the waits
// are enough, and each wait has a reason.
pub fn Plan.checked(take network: Network, take threads: List<List<Thread>>) -> Plan? {
  claim (result is not none)
    == (serve_all((old network).timeline, (old network).waits, old threads)
      and have_reasons((old network).timeline, (old network).waits))
  claim if result is some(plan) {
    identical(plan.network, old network) and plan.threads == old threads
  }

  if threads.size != network.timeline.equipment.size or not has_no_stray_wait(network) {
    return none
  }

  for kind, of_kind in threads {
    if not are_sound(network, kind, of_kind) { return none }
  }

  Plan { network, threads }
}

fn are_sound(network: Network, kind: Size, threads: [Thread]) -> Bool {
  require kind < network.timeline.equipment.size
  claim result == serve(network.timeline, network.waits, kind, threads)
  claim if result { stays_within_limit(network, kind) }

  var spare: Int = network.timeline.equipment[kind].units
  var given = List.filled(network.waits.size, 0)
  for done, thread in threads {
    invariant every at, units in given { units == units_given(threads[..done], at) }
    invariant every each in threads[..done] { is_line(network.waits, each.activities) }
    invariant 0
      <= spare
      == network.timeline.equipment[kind].units - threads[..done].sum(each => each.units)

    if thread.units > spare or not is_in_order(network, thread.activities) { return false }
    spare -= thread.units
    give(edit given, thread)
  }

  if spare > 0 { return false }
  for at, activity in network.timeline.activities {
    if given[at] != activity.units_of(kind) { return false }
  }

  proof threads_keep_limit(network, kind, threads)
  true
}

fn give(edit given: [Int], thread: Thread) {
  proved require is_rising(thread.activities) and every at in thread.activities { at < given.size }
  proved require every units in given { units + thread.units <= Int.max_value() }
  claim never panics
  claim every at, units in given {
    units == (old given)[at] + if is_on(thread, at) { thread.units } else { 0 }
  }

  for done, at in thread.activities {
    invariant every each, units in given {
      units
        == (old given)[each] + if thread.activities[..done].has(each) { thread.units } else { 0 }
    }

    given[at] += thread.units
  }
}

fn is_in_order(network: Network, activities: [Size]) -> Bool {
  claim result == is_line(network.waits, activities)
  claim if result { is_rising(activities) }

  for step, at in activities {
    if at >= network.waits.size { return false }
    if step == 0 { continue }
    if not network.is_awaiting(at, activities[step - 1]) { return false }
  }

  true
}

fn has_no_stray_wait(network: Network) -> Bool {
  claim result == have_reasons(network.timeline, network.waits)

  activities = network.timeline.activities
  for at, activity in activities {
    own = Set.of(activity.after)
    for other in network.waits[at] {
      is_shared = activity.uses.any((kind, _) => activities[other].uses.has(kind))
      if not is_shared and not own.has(other) { return false }
    }
  }

  true
}
