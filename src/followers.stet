// Remembers what waits for an activity, directly or through others, as the search goes on.
//
// Following the newest activity's waits back answers for all recent activities at once. But a unit
// can lie idle for the rest of the timeline, and going back to its last user every time would take
// far too long. So what waits for such a user is worked out forwards, and just once.
import ./network { Waits, awaits, awaits_by_first_step, lead_up }

// For each activity that's tracked, a mark for itself, and then one for each later activity, which
// says whether that waits for it.
pub type Followers { marks: List<List<Bool>> }

// The marks are right for these waits, and say nothing yet of the activities from `end` on.
pub spec fn Followers.are_true_to(self, waits: Waits, end: Int) -> Bool {
  end <= waits.size and end <= @marks.size and every user, marks in @marks {
    marks.is_empty() or (user + marks.size <= end and are_marks_of(waits, user, marks))
  }
}

spec fn are_marks_of(waits: Waits, user: Size, marks: [Bool]) -> Bool {
  user + marks.size <= waits.size and every step, mark in marks {
    mark == (step == 0 or has_marked(waits[user + step], user, marks[..step]))
  }
}

spec fn has_marked(others: [Size], user: Size, marks: [Bool]) -> Bool {
  any other in others { user <= other < user + marks.size and marks[other - user] }
}

pub spec fn Followers.size(self) -> Int { @marks.size }

pub fn Followers.new(activities: Size) -> Followers {
  Followers { marks: List.filled(activities, List<Bool>()) }
}

// Brings the marks for `user` up to the end of the waits.
pub fn Followers.track(edit self, waits: Waits, user: Size) {
  proved require user < waits.size and lead_up(waits) and @are_true_to(waits, waits.size)
  claim never panics
  claim @are_true_to(waits, waits.size) and @size() == (old self).size()

  edit marks = @marks[user]
  if marks.is_empty() { marks.push(true) }
  for at in user + marks.size..waits.size {
    invariant marks.size == at - user and are_marks_of(waits, user, marks)

    marks.push(is_any_marked(waits[at], user, marks))
  }
}

pub fn Followers.forget(edit self, user: Size) {
  proved require user < @size()

  @marks[user] = []
}

// The first activity that has no mark for `user`.
pub spec fn Followers.reach(self, user: Size) -> Int {
  user + if user < @marks.size { @marks[user].size } else { 0 }
}

// It has been tracked up to the activity at `at`.
pub fn Followers.is_tracked(self, user: Size, at: Size) -> Bool {
  proved require user < at <= @size()
  claim never panics
  claim result == (@reach(user) == at)

  @marks[user].size == at - user
}

// Whether the newest activity waits for `user`, directly or through others.
pub fn Followers.is_awaited(self, waits: Waits, user: Size) -> Bool {
  proved require user < waits.size - 1 and lead_up(waits) and @are_true_to(waits, waits.size - 1)
  proved require @reach(user) == waits.size - 1
  claim never panics
  claim result == awaits(waits, waits.size - 1, user)

  proof marks_are_true(waits, user, @marks[user])
  is_any_marked(waits[waits.size - 1], user, @marks[user])
}

fn is_any_marked(others: [Size], user: Size, marks: [Bool]) -> Bool {
  proved require every other in others { other < user + marks.size }
  claim result == has_marked(others, user, marks)

  others.any(other => other >= user and marks[other - user])
}

// The next activity waits for `user` just if it waits for one that's marked.
proof fn marks_are_true(waits: Waits, user: Size, marks: [Bool]) {
  require lead_up(waits), user < user + marks.size < waits.size, are_marks_of(waits, user, marks)
  claim has_marked(waits[user + marks.size], user, marks) == awaits(waits, user + marks.size, user)
  decreases marks.size

  prove every step in 1..marks.size { marks[step] == awaits(waits, user + step, user) } by {
    marks_are_true(waits, user, marks[..step])
  }

  awaits_by_first_step(waits, user + marks.size, user)
}
