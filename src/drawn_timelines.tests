// Random timelines, as their files have them. These types share nothing with the program's own.
import json { Json }
import random

pub data File is Json { horizon: Int, equipment: Map<Text, Int>, activities: List<Entry> }

pub data Entry is Json {
  name: Text,
  start: Int,
  duration: Int,
  fixed: Bool,
  uses: Map<Text, Int>,
  after: List<Text>,
}

pub fn Entry.end(self) -> Int { @start + @duration }

pub fn Entry.is_running(self, minute: Int) -> Bool { @start <= minute < @end() }

// A workable timeline, in no order, with up to five kinds of equipment. Times are multiples of one
// step, so that activities often meet and tie however long they are.
pub fn draw_file(edit rng: random.Rng) -> File {
  step = [1, 7, 1_000_000_007][rng.below(3)]
  kinds = rng.below(6)
  var activities = List<Entry>()
  for number in 0..1 + rng.below(16) {
    var uses = Map<Text, Int>()
    for kind in 0..kinds {
      if rng.below(2) == 0 { uses["kit{kind}"] = 1 + rng.below(1 + 2 * kind) }
    }

    start = rng.below(30) * step
    after = activities.filter(other => other.end() <= start and rng.below(8) == 0)
    activities.push(Entry {
      name: "task{number}",
      start,
      duration: (1 + rng.below(6)) * step,
      fixed: rng.below(5) == 0,
      uses,
      after: after.map(other => other.name),
    })
  }

  var equipment = Map<Text, Int>()
  for kind in reverse 0..kinds {
    equipment["kit{kind}"] = max(peak_use(activities, "kit{kind}") + rng.below(3) / 2, 1)
  }

  rng.shuffle(edit activities)
  last_end = activities.map(entry => entry.end()).max() else 0
  File { horizon: last_end + rng.below(10) * step, equipment, activities }
}

pub fn use_at(activities: [Entry], kit: Str, minute: Int) -> Int {
  activities.filter(entry => entry.is_running(minute)).sum(entry => entry.uses.get(kit) else 0)
}

pub fn peak_use(activities: [Entry], kit: Str) -> Int {
  activities.map(entry => use_at(activities, kit, entry.start)).max() else 0
}

pub fn File.in_order(self) -> List<Entry> { @activities.sorted_by(entry => entry.start) }
