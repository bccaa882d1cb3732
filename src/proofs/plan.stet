// Why sound threads keep equipment within its limit. At any minute, at most one activity of a
// thread is running, so those that are running have been given at most all the threads' units.
part of plan

pub spec fn is_rising(activities: [Size]) -> Bool {
  every later in 0..activities.size {
    every earlier in 0..later { activities[earlier] < activities[later] }
  }
}

// How many units the first `count` activities are using from these threads.
spec fn given_and_running(threads: [Thread], timing: [Span], minute: Int, count: Size) -> Int {
  range_list(0, count)
    .sum(at => if is_running(timing, at, minute) { units_given(threads, at) } else { 0 })
}

spec fn running_on(thread: Thread, timing: [Span], minute: Int, count: Size) -> Int {
  range_list(0, count).sum(at => {
    if is_running(timing, at, minute) and is_on(thread, at) { thread.units } else { 0 }
  })
}

// No two of the thread's activities are running at that minute.
pub spec fn is_unshared(thread: Thread, timing: [Span], minute: Int) -> Bool {
  every later in thread.activities {
    every earlier in thread.activities {
      not (earlier < later
        and is_running(timing, earlier, minute)
        and is_running(timing, later, minute))
    }
  }
}

proof fn one_runs_at_a_time(thread: Thread, timing: [Span], minute: Int, count: Size) {
  require is_unshared(thread, timing, minute)
  claim running_on(thread, timing, minute, count) <= thread.units

  if count > 0 { one_runs_at_a_time(thread, timing, minute, count - 1) }
}

proof fn threads_bound_use(threads: [Thread], timing: [Span], minute: Int, count: Size) {
  require every thread in threads { is_unshared(thread, timing, minute) }
  claim given_and_running(threads, timing, minute, count) <= threads.sum(thread => thread.units)

  if threads.last() is some(last) {
    rest = threads[..threads.size - 1]
    threads_bound_use(rest, timing, minute, count)

    // The last thread's units are in use at most once.
    one_runs_at_a_time(last, timing, minute, count)

    // Each thread's units are counted apart from the others'.
    prove given_and_running(threads, timing, minute, count)
      == given_and_running(rest, timing, minute, count) + running_on(last, timing, minute, count)
  }
}

pub proof fn unshared_threads_keep_limit(
  network: Network,
  kind: Size,
  threads: [Thread],
  timing: [Span],
  minute: Int,
) {
  require serve(network.timeline, network.waits, kind, threads)
  require every thread in threads { is_unshared(thread, timing, minute) }

  spec activities = network.timeline.activities
  claim units_in_use(activities, kind, timing, minute) <= network.timeline.equipment[kind].units

  threads_bound_use(threads, timing, minute, activities.size)

  // The activities use just what the threads give them.
  prove units_in_use(activities, kind, timing, minute)
    == given_and_running(threads, timing, minute, activities.size)
}

proof fn threads_keep_limit(network: Network, kind: Size, threads: [Thread]) {
  require serve(network.timeline, network.waits, kind, threads)
  claim stays_within_limit(network, kind)

  prove every timing: List<Span> {
    every minute: Int {
      if obeys(network.waits, timing) {
        units_in_use(network.timeline.activities, kind, timing, minute)
          <= network.timeline.equipment[kind].units
      }
    }
  } by {
    if obeys(network.waits, timing) {
      prove every thread in threads { is_unshared(thread, timing, minute) } by {
        users_are_in_order(network, thread.activities)
      }

      unshared_threads_keep_limit(network, kind, threads, timing, minute)
    }
  }
}

// The thread's last user is running at that minute.
pub spec fn is_busy(thread: Thread, timing: [Span], minute: Int) -> Bool {
  thread.activities.last() is some(user) and is_running(timing, user, minute)
}

pub spec fn busy_units(threads: [Thread], timing: [Span], minute: Int) -> Int {
  threads.sum(thread => if is_busy(thread, timing, minute) { thread.units } else { 0 })
}

proof fn running_user_counts(thread: Thread, timing: [Span], minute: Int, count: Size, user: Size) {
  require user < count, is_on(thread, user), is_running(timing, user, minute)
  claim running_on(thread, timing, minute, count) >= thread.units

  if user < count - 1 { running_user_counts(thread, timing, minute, count - 1, user) }
}

proof fn busy_units_are_given(threads: [Thread], timing: [Span], minute: Int, count: Size) {
  require every thread in threads {
    every at in thread.activities { at < count }
  }

  claim busy_units(threads, timing, minute) <= given_and_running(threads, timing, minute, count)

  if threads.last() is some(last) {
    rest = threads[..threads.size - 1]
    busy_units_are_given(rest, timing, minute, count)
    if last.activities.last() is some(user) and is_running(timing, user, minute) {
      running_user_counts(last, timing, minute, count, user)
    }

    prove given_and_running(threads, timing, minute, count)
      == given_and_running(rest, timing, minute, count) + running_on(last, timing, minute, count)
  }
}

// When the next activity starts, the timeline uses its units and all of the busy threads'.
pub proof fn busy_units_are_in_use(
  timeline: Timeline,
  waits: Waits,
  kind: Size,
  threads: [Thread],
) {
  require serve(timeline, waits, kind, threads), waits.size < timeline.activities.size

  spec next = timeline.activities[waits.size]
  claim busy_units(threads, timeline.original(), next.planned.start) + (next.uses.get(kind) else 0)
    <= units_in_use(timeline.activities, kind, timeline.original(), next.planned.start)

  timing = timeline.original()
  minute = next.planned.start
  busy_units_are_given(threads, timing, minute, waits.size)
  prove given_and_running(threads, timing, minute, waits.size)
    == units_in_use(timeline.activities[..waits.size], kind, timing, minute)
}

pub proof fn still_serve(timeline: Timeline, waits: Waits, more: Waits, threads: [List<Thread>]) {
  require serve_all(timeline, waits, threads), are_among(waits, more)
  claim every of_kind in threads {
    every thread in of_kind { is_line(more, thread.activities) }
  }

  prove every of_kind in threads {
    every thread in of_kind { is_line(more, thread.activities) }
  } by {
    still_a_line(waits, more, thread.activities)
  }
}

proof fn still_a_line(waits: Waits, more: Waits, activities: [Size]) {
  require is_line(waits, activities), are_among(waits, more)
  claim is_line(more, activities)

  prove every step in 1..activities.size {
    awaits(more, activities[step], activities[step - 1])
  } by {
    still_awaits(waits, more, activities[step], activities[step - 1])
  }
}

// Any two users of a unit keep their order, and not just those that are next to each other.
pub proof fn users_are_in_order(network: Network, users: [Size]) {
  require is_line(network.waits, users)
  claim is_rising(users)
  claim every later in users {
    every earlier in users {
      if earlier < later { precedes(network.waits, earlier, later) }
    }
  }

  prove every step in 1..users.size { precedes(network.waits, users[step - 1], users[step]) } by {
    awaited_precedes(network.waits, users[step], users[step - 1])
  }
}
