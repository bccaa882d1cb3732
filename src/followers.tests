import ./network { mark_awaited }

type Action = track(u8) | forget(u8)

data Step { actions: List<Action>, waits_for: List<u8> }

test "marks that were brought up to date at any time agree with looking back" (steps: List<Step>) {
  var waits: Waits = [[]], followers = Followers(steps.size + 1)
  for step in steps {
    at = waits.size
    var tracked = Set<Size>()
    for action in step.actions {
      match action {
        :track(number) => {
          followers.track(waits, Int(number) % at)
          tracked.add(Int(number) % at)
        }
        :forget(number) => {
          followers.forget(Int(number) % at)
          _ = tracked.swap_remove(Int(number) % at)
        }
      }
    }

    waits.push(step.waits_for.first_items(2).map(number => Int(number) % at))
    for user, is_awaited in mark_awaited(waits, 0, at) {
      expect followers.is_tracked(user, at) == tracked.has(user)
      if tracked.has(user) { expect followers.is_awaited(waits, user) == is_awaited }
    }
  }
}
