// Compares the waits that are chosen with those of a slow model, which keeps each unit by itself.
// The model is written from README.md and NOTES.md, and shares no code with the search.
import random
import ./samples { peak_use, task, timeline_of }
import ./threading { make_plan }
import ./timeline { Activity, Timeline }

data Model {
  activities: List<Activity>,
  last_users: List<List<Size?>>,  // of each unit of each kind
  waits: List<List<Size>> = [],
}

fn Model.next(self) -> Activity { @activities[@waits.size] }

fn Model.follows(self, waits: [Size], user: Size) -> Bool {
  waits.any(other => other == user or @follows(@waits[other], user))
}

fn Model.free_units(self, kind: Size) -> List<Size?> {
  @last_users[kind].filter(last => {
    last is not some(user) or @activities[user].planned.end <= @next().planned.start
  })
}

fn Model.ready_units(self, kind: Size, waits: [Size]) -> List<Size?> {
  @free_units(kind).filter(last => last is not some(user) or @follows(waits, user))
}

fn Model.missing(self, kind: Size, waits: [Size]) -> Int {
  max(@next().units_of(kind) - @ready_units(kind, waits).size, 0)
}

fn Model.is_enough(self, waits: [Size]) -> Bool {
  @next().uses.all((kind, _) => @missing(kind, waits) == 0)
}

fn Model.release(self, last: Size?) -> Int {
  user = last else return 0
  if @activities[user].is_fixed or @follows(@next().after, user) { return 0 }
  @activities[user].planned.end
}

fn Model.cutoff(self) -> Int {
  enough_at = @next().uses.map((kind, units) => {
    @free_units(kind).map(last => @release(last)).sorted()[units - 1]
  })

  enough_at.max() else 0
}

// The share of what's missing that a wait for `user` frees, in sixtieths.
fn Model.share(self, waits: [Size], user: Size) -> Int {
  if @follows(waits, user) { return 0 }
  @next().uses.keys().sum(kind => {
    missing = @missing(kind, waits)
    held = @free_units(kind).count(last => last == user)
    if missing == 0 { 0 } else { 60 * min(held, missing) / missing }
  })
}

fn Model.choose_waits(self) -> List<Size> {
  allowed = List.filled_by(@waits.size, user => Size(user)).filter(user => {
    not @next().is_fixed or @activities[user].is_fixed or @activities[user].planned.end <= @cutoff()
  })

  var waits = copy @next().after
  while not @is_enough(waits) {
    best = allowed.min_by(user => {
      (-@share(waits, user), not @activities[user].is_fixed, @activities[user].planned.end)
    })

    waits.push(best else panic("nothing to wait for"))
  }

  for position in reverse @next().after.size..waits.size {
    if @is_enough(waits[..position] + waits[position + 1..]) { _ = waits.remove(position) }
  }

  waits
}

// The next activity takes the units that were used last, of those that are ready for it.
fn Model.add_next(edit self) {
  waits = @choose_waits()
  for kind, units in copy @next().uses {
    ready = @ready_units(kind, waits).sorted_by(last => last.map(user => Int(user)) else -1)
    for last in ready.last_items(units) {
      unit = @last_users[kind].find(last) else panic("no such unit")
      @last_users[kind][unit] = @waits.size
    }
  }

  @waits.push(waits)
}

// Nothing uses more than six units of either kind, so every share is a whole number of sixtieths.
fn draw_timeline(edit rng: random.Rng) -> Timeline {
  most = [3, 6][rng.below(2)]
  var activities = List<Activity>(), start = 0
  for _ in 0..24 {
    start += rng.below(3)
    var activity = task(start, start + 1 + rng.below(8), [rng.below(most + 1), rng.below(most + 1)])
    activity.is_fixed = rng.below(4) == 0
    for at, other in activities {
      if other.planned.end <= start and rng.below(16) == 0 { activity.after.push(at) }
    }

    activities.push(activity)
  }

  planned = activities.map(activity => activity.planned)
  units = List.filled_by(2, kind => peak_use(activities, kind, planned) + 1 + rng.below(2))
  timeline_of(start + 8, units, activities)
}

test "the waits are those that the model chooses" (seed: Int) {
  var rng = random.new(seed)
  timeline = draw_timeline(edit rng)
  var model = Model {
    activities: timeline.activities,
    last_users: timeline.equipment.map(equipment => List<Size?>.filled(equipment.units, none)),
  }

  for _ in timeline.activities { model.add_next() }
  expect make_plan(timeline).network.waits == model.waits
}
