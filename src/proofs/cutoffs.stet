// Why a contact that has kept its cutoff still does, whatever the search goes on to choose.
part of cutoffs

// The threads differ only in what was handed to the activities from `end` on.
pub spec fn have_same_history(threads: [Thread], other: [Thread], end: Int) -> Bool {
  every activities: List<Activity> {
    every waits: Waits {
      every at in 0..end + 1 {
        every minute: Int {
          units_released(activities, waits, threads, at, minute)
            == units_released(activities, waits, other, at, minute)
        }
      }
    }
  }
}

pub proof fn new_user_keeps_history(
  before: [Thread],
  threads: [Thread],
  position: Size,
  user: Size,
) {
  require position < before.size
  require threads.size == before.size and every each, thread in threads {
    thread.units == before[each].units
      and thread.activities
        == if each == position { before[each].activities + [user] } else { before[each].activities }
  }

  claim have_same_history(threads, before, user)
}

// The activities before `end` have the same waits in both, in any order.
pub spec fn agree_before(waits: Waits, more: Waits, end: Int) -> Bool {
  end <= waits.size and end <= more.size and every at in 0..end {
    (every other in waits[at] { more[at].has(other) })
      and every other in more[at] { waits[at].has(other) }
  }
}

proof fn awaits_alike(waits: Waits, more: Waits, at: Size, other: Size) {
  require agree_before(waits, more, at + 1)
  claim awaits(waits, at, other) == awaits(more, at, other)
  decreases max(at - other, 0)

  prove every waiter in other + 1..at { awaits(waits, at, waiter) == awaits(more, at, waiter) } by {
    awaits_alike(waits, more, at, waiter)
  }
}

// A cutoff doesn't depend on the contact's own waits, or on anything that's chosen later.
pub proof fn same_cutoff(
  timeline: Timeline,
  waits: Waits,
  more: Waits,
  threads: [List<Thread>],
  at: Size,
) {
  require at < timeline.activities.size, agree_before(waits, more, at)
  claim every minute: Int {
    has_enough_by(timeline.activities, waits, threads, at, minute)
      == has_enough_by(timeline.activities, more, threads, at, minute)
  }

  activities = timeline.activities
  prove every user: Size {
    every other in activities[at].after { awaits(waits, other, user) == awaits(more, other, user) }
  } by {
    awaits_alike(waits, more, other, user)
  }

  prove every minute: Int {
    every of_kind in threads {
      units_released(activities, waits, of_kind, at, minute)
        == units_released(activities, more, of_kind, at, minute)
    }
  }
}

pub proof fn kept_by_same_waits(
  timeline: Timeline,
  waits: Waits,
  more: Waits,
  threads: [List<Thread>],
) {
  require every_cutoff_is_kept(timeline.activities, waits, threads),
    agree_before(waits, more, waits.size)
  require more.size <= timeline.activities.size
  claim every at in 0..waits.size { keeps_cutoff(timeline.activities, more, threads, at) } by {
    same_cutoff(timeline, waits, more, threads, at)
  }
}

pub proof fn kept_by_same_history(
  timeline: Timeline,
  waits: Waits,
  before: [List<Thread>],
  threads: [List<Thread>],
) {
  require every_cutoff_is_kept(timeline.activities, waits, before), threads.size == before.size
  require every kind, of_kind in threads {
    have_same_history(of_kind, before[kind], waits.size - 1)
  }

  claim every_cutoff_is_kept(timeline.activities, waits, threads)
}
