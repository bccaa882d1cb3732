// Remembers what waits for an activity, directly or through others, as the search goes on. This is
// only for speed: which activities are tracked never changes an answer.
//
// Following the newest activity's waits back answers for all recent activities at once. But a unit
// can lie idle for the rest of the timeline, and going back to its last user every time would take
// far too long. So what waits for such a user is worked out forwards, and just once.
import ./needs { Need, Offer, can_be_met }
import ./network { Waits, awaits, awaits_by_first_step, lead_up }
import ./plan { Thread }

// For each activity that's tracked, a mark for itself, and then one for each later activity, which
// says whether that waits for it.
pub type Followers { marks: List<List<Bool>> }

// The marks are right for these waits, and say nothing yet of the activities from `end` on.
pub spec fn Followers.are_true_to(self, waits: Waits, end: Int) -> Bool {
  end <= waits.size and end <= @marks.size and every user, marks in @marks {
    marks.is_empty() or (user + marks.size <= end and are_marks_of(waits, user, marks))
  }
}

spec fn are_marks_of(waits: Waits, user: Size, marks: [Bool]) -> Bool {
  user + marks.size <= waits.size and every step, mark in marks {
    mark == (step == 0 or has_marked(waits[user + step], user, marks[..step]))
  }
}

spec fn has_marked(others: [Size], user: Size, marks: [Bool]) -> Bool {
  any other in others { user <= other < user + marks.size and marks[other - user] }
}

pub spec fn Followers.size(self) -> Int { @marks.size }

pub fn Followers.new(activities: Size) -> Followers {
  Followers { marks: List.filled(activities, List<Bool>()) }
}

// Brings the marks for `user` up to the end of the waits.
fn Followers.track(edit self, waits: Waits, user: Size) {
  proved require user < waits.size and lead_up(waits) and @are_true_to(waits, waits.size)
  claim never panics
  claim @are_true_to(waits, waits.size) and @size() == (old self).size()

  edit marks = @marks[user]
  if marks.is_empty() { marks.push(true) }
  for at in user + marks.size..waits.size {
    invariant marks.size == at - user and are_marks_of(waits, user, marks)

    marks.push(is_any_marked(waits[at], user, marks))
  }
}

fn Followers.forget(edit self, user: Size) {
  proved require user < @size()

  @marks[user] = []
}

// The first activity that has no mark for `user`.
pub spec fn Followers.reach(self, user: Size) -> Int {
  user + if user < @marks.size { @marks[user].size } else { 0 }
}

// It has been tracked up to the activity at `at`.
fn Followers.is_tracked(self, user: Size, at: Size) -> Bool {
  proved require user < at <= @size()
  claim never panics
  claim result == (@reach(user) == at)

  @marks[user].size == at - user
}

// Whether the newest activity waits for `user`, directly or through others.
pub fn Followers.is_awaited(self, waits: Waits, user: Size) -> Bool {
  proved require user < waits.size - 1 and lead_up(waits) and @are_true_to(waits, waits.size - 1)
  proved require @reach(user) == waits.size - 1
  claim never panics
  claim result == awaits(waits, waits.size - 1, user)

  proof marks_are_true(waits, user, @marks[user])
  is_any_marked(waits[waits.size - 1], user, @marks[user])
}

// Looking back this far for each offer costs about as much as weighing the offers does.
const look_back_per_offer = 4

// Tracks the users that are too far to look back to.
pub fn Followers.track_distant_users(edit self, waits: Waits, needs: [Need]) {
  proved require lead_up(waits) and can_be_met(needs, waits.size)
  proved require @are_true_to(waits, waits.size)
  claim never panics
  claim @are_true_to(waits, waits.size) and @size() == (old self).size()

  users = needs.flat_map(need => need.last_users())
  for user in users {
    if (waits.size - user) / look_back_per_offer > users.size { @track(waits, user) }
  }
}

// Frees the marks of the users from whom the newest activity took their last units of some kind.
pub fn Followers.forget_replaced_users(
  edit self,
  waits: Waits,
  needs: [Need],
  threads: [List<Thread>],
) {
  proved require waits.size > 0 and @are_true_to(waits, waits.size - 1)
  proved require can_be_met(needs, waits.size - 1)
    and every need in needs { need.kind < threads.size }
  claim never panics
  claim @are_true_to(waits, waits.size - 1) and @size() == (old self).size()

  for need in needs {
    tracked = need.last_users().filter(user => @is_tracked(user, waits.size - 1))
    if tracked.is_empty() { continue }

    holders = Set.of(threads[need.kind].filter_map(thread => thread.activities.last()))
    for user in tracked {
      if not holders.has(user) { @forget(user) }
    }
  }
}

// How far the activity at `at` looks back. Marks cost a step for each offer and each of its waits,
// so with many of both, looking back is quicker even for a user that's tracked.
pub fn Followers.look_back_limit(self, needs: [Need], at: Size, wait_count: Size) -> Size {
  proved require can_be_met(needs, at) and at <= @size()
  claim never panics
  claim result <= at and every need in needs { @are_tracked_before(need.offers, result, at) }

  var first = at
  for need in needs {
    for offer in need.offers {
      user = offer.last_user else continue
      if user >= first { continue }
      if not @is_tracked(user, at) or (at - user) / need.offers.size < wait_count { first = user }
    }
  }

  first
}

pub spec fn Followers.are_tracked_before(self, offers: [Offer], first: Size, at: Size) -> Bool {
  every offer in offers {
    if offer.last_user is some(user) and user < first { @reach(user) == at }
  }
}

fn is_any_marked(others: [Size], user: Size, marks: [Bool]) -> Bool {
  proved require every other in others { other < user + marks.size }
  claim result == has_marked(others, user, marks)

  others.any(other => other >= user and marks[other - user])
}

// The next activity waits for `user` just if it waits for one that's marked.
proof fn marks_are_true(waits: Waits, user: Size, marks: [Bool]) {
  require lead_up(waits), user < user + marks.size < waits.size, are_marks_of(waits, user, marks)
  claim has_marked(waits[user + marks.size], user, marks) == awaits(waits, user + marks.size, user)
  decreases marks.size

  prove every step in 1..marks.size { marks[step] == awaits(waits, user + step, user) } by {
    marks_are_true(waits, user, marks[..step])
  }

  awaits_by_first_step(waits, user + marks.size, user)
}
