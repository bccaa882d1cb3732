// What's true between the steps of the search. Each activity so far has waits that fit and have a
// reason, and the threads serve those activities. That's just what the checks ask for at the end.
part of threading

// The waits of the first few activities.
spec fn are_proper(timeline: Timeline, waits: Waits) -> Bool {
  have_reasons(timeline, waits) and every at, others in waits {
    (every other in timeline.activities[at].after { others.has(other) }) and every other in others {
      timeline.activities[other].planned.end <= timeline.activities[at].planned.start
    }
  }
}

// How many of the first `count` activities aren't among these.
spec fn left_out(others: [Size], count: Size) -> Int {
  range_list(0, count).count(at => not any other in others { other == at })
}

proof fn one_fewer_left(others: [Size], added: Size, count: Size) {
  require not others.has(added)
  claim left_out(others + [added], count)
    == left_out(others, count) - if added < count { 1 } else { 0 }

  if count > 0 { one_fewer_left(others, added, count - 1) }
}

// The threads are still in order once the newest activity has its waits, and it's on none of them.
proof fn newest_has_no_units(
  timeline: Timeline,
  past: Waits,
  waits: Waits,
  threads: [List<Thread>],
) {
  require serve_all(timeline, past, threads), are_among(past, waits)
  claim every of_kind in threads {
    units_given(of_kind, past.size) == 0 and every thread in of_kind {
      is_line(waits, thread.activities) and not is_on(thread, past.size)
    }
  }

  still_serve(timeline, past, waits, threads)
}
